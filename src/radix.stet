// A stable radix sort of entries by their abbreviations, from the most significant digit down.
// Each pass makes its digit from bits that differ among its entries. So it skips the bytes that all
// of them share, and also the unused bits of each byte, such as the top four of a decimal digit.
import ./entries { Entry, record_bits }

// This was measured on a million entries. The buckets' bounds still fit the first-level cache.
const max_digit_bits = 12

// An insertion sort is faster up to here.
const max_inserted = 24

// `bounds` is a stack, which has the buckets of each pass that's under way.
pub type RadixSorter { bounds: List<Int> }

pub fn RadixSorter.new() -> RadixSorter { RadixSorter { bounds: [] } }

// Entries that are tied have to start in order of record number, and they stay in that order.
pub fn RadixSorter.sort(edit self, edit group: [Entry], edit scratch: [Entry]) {
  require scratch.size == group.size

  if is_sorted(group) { return }

  digit = Digit.for_group(group)
  first = @bounds.size
  @bounds.grow_by(digit.buckets, 0)
  distribute(group, digit, edit @bounds[first..], edit scratch)
  group.copy_from(scratch)

  // Small buckets are left for one insertion sort over each stretch of them, which saves a call and
  // a mispredicted branch for each.
  var start = 0, sorted_to = 0
  for bucket in 0..digit.buckets {
    end = @bounds[first + bucket]
    if end - start > max_inserted {
      insertion_sort(edit group[sorted_to..start])

      // allow(may-not-terminate): a bucket's entries agree on the digit's bits, and an abbreviation
      // has only 88.
      @sort(edit group[start..end], edit scratch[start..end])
      sorted_to = end
    }

    start = end
  }

  insertion_sort(edit group[sorted_to..])
  @bounds.truncate(first)
}

// Moves a run of neighboring bits down to its position in a digit.
type BitRun { shift: Int where 0 <= it < 64, mask: u64 }

// A digit joins up to three runs of bits from one half of an entry.
type Digit { is_in_high: Bool, runs: [BitRun; 3], buckets: Int }

// Picks the highest bits that differ, and about enough for each entry to have its own bucket.
fn Digit.for_group(group: [Entry]) -> Digit {
  first = group[0]
  var high = u64(0), low = u64(0)
  for entry in group {
    high |= entry.high ^ first.high
    low |= entry.low ^ first.low
  }

  var differing = if high != 0 { high } else { low >> record_bits << record_bits }
  var room = min(group.size.bit_width(), max_digit_bits)
  var starts = [0; 3], widths = [0; 3]
  for run in 0..3 {
    if differing == 0 { break }
    widths[run] = min((~(differing << differing.leading_zeros())).leading_zeros(), room)
    starts[run] = differing.bit_width() - widths[run]
    room -= widths[run]
    if room == 0 { break }
    differing &= (u64(1) << starts[run]) - 1
  }

  var runs = [BitRun { shift: 0, mask: 0 }; 3], bits = 0
  for run in reverse 0..3 {
    if widths[run] == 0 { continue }
    runs[run] = BitRun { shift: starts[run] - bits, mask: ((u64(1) << widths[run]) - 1) << bits }
    bits += widths[run]
  }

  Digit { is_in_high: high != 0, runs, buckets: 1 << bits }
}

fn Digit.of(self, entry: Entry) -> Int {
  half = if @is_in_high { entry.high } else { entry.low }
  var digit = u64(0)
  for run in @runs { digit |= (half >> run.shift) & run.mask }
  Int(digit)
}

// Copies the entries to their buckets, and leaves in `bounds` where each bucket ends.
fn distribute(group: [Entry], digit: Digit, edit bounds: [Int], edit buckets: [Entry]) {
  for entry in group { bounds[digit.of(entry)] += 1 }

  var start = 0
  for edit bound in bounds { (bound, start) = (start, start + bound) }

  for entry in group {
    edit next = bounds[digit.of(entry)]
    buckets[next] = entry
    buckets.prefetch(next + 4)  // The processor can't follow this many streams by itself.
    next += 1
  }
}

fn is_sorted(group: [Entry]) -> Bool {
  for at in 1..group.size {
    if group[at].is_before(group[at - 1]) { return false }
  }

  true
}

fn insertion_sort(edit group: [Entry]) {
  for next in 1..group.size {
    entry = group[next]
    var at = next
    while at > 0 and entry.is_before(group[at - 1]) {
      group[at] = group[at - 1]
      at -= 1
    }

    group[at] = entry
  }
}
