// A radix sort's digit, made from bits that differ among its entries. So it skips the bytes that
// all of them share, and also the unused bits of each byte, such as the top four of a decimal
// digit.
import ./entries { Entry }

// Moves a run of neighboring bits down to its position in a digit.
type BitRun { shift: Int where 0 <= it < 64, mask: u64 }

// A digit joins up to three runs of bits from one half of an entry.
pub type Digit { is_in_high: Bool, runs: [BitRun; 3], pub readonly buckets: Int }

// Picks up to `max_bits` of the highest bits that are set in `bits_to_use`.
pub fn Digit.new(bits_to_use: Entry, max_bits: Int) -> Digit {
  is_in_high = bits_to_use.high != 0
  var differing = if is_in_high { bits_to_use.high } else { bits_to_use.low }, room = max_bits
  var starts = [0; 3], widths = [0; 3]
  for run in 0..3 {
    if differing == 0 { break }
    widths[run] = min((~(differing << differing.leading_zeros())).leading_zeros(), room)
    starts[run] = differing.bit_width() - widths[run]
    room -= widths[run]
    if room == 0 { break }
    differing &= (u64(1) << starts[run]) - 1
  }

  var runs = [BitRun { shift: 0, mask: 0 }; 3], bits = 0
  for run in reverse 0..3 {
    if widths[run] == 0 { continue }
    runs[run] = BitRun { shift: starts[run] - bits, mask: ((u64(1) << widths[run]) - 1) << bits }
    bits += widths[run]
  }

  Digit { is_in_high, runs, buckets: 1 << bits }
}

pub fn Digit.of(self, entry: Entry) -> Int {
  half = if @is_in_high { entry.high } else { entry.low }
  var digit = u64(0)
  for run in @runs { digit |= (half >> run.shift) & run.mask }
  Int(digit)
}
