// A radix sort's digit, made from bits that differ among its entries. So it skips the bytes that
// all of them share, and also the unused bits of each byte, such as the top four of a decimal
// digit.
import ./entries { Entry }

// Moves a run of neighboring bits down to its position in a digit.
type BitRun { shift: Int where 0 <= it < 64, mask: u64 }

// A digit joins up to three runs of bits from one half of an entry.
pub type Digit { is_in_high: Bool, runs: [BitRun; 3], pub readonly buckets: Int }

// Picks up to `max_bits` of the highest bits that are set in `bits_to_use`.
pub fn Digit.new(bits_to_use: Entry, max_bits: Int) -> Digit {
  claim result.is_top_of(bits_to_use)

  is_in_high = bits_to_use.high != 0
  bits = if is_in_high { bits_to_use.high } else { bits_to_use.low }
  first = highest_run(bits, max_bits)
  second = highest_run(bits & ~first, max_bits - first.count_ones())
  third = highest_run(bits & ~first & ~second, max_bits - (first | second).count_ones())
  proof runs_descend(bits, first, second, third)

  low = BitRun(third, 0)
  middle = BitRun(second, low.mask)
  high = BitRun(first, middle.mask | low.mask)
  Digit {
    is_in_high,
    runs: [high, middle, low],
    buckets: Int(high.mask | middle.mask | low.mask) + 1,
  }
}

// Returns up to `max_width` neighboring bits, from the highest that's set.
fn highest_run(bits: u64, max_width: Int) -> u64 {
  require 0 <= max_width < 64
  claim result & ~bits == 0, is_above(result, bits & ~result) by bits

  if bits == 0 or max_width == 0 { return 0 }
  width = min((~(bits << bits.leading_zeros())).leading_zeros(), max_width)
  ((u64(1) << width) - 1) << (bits.bit_width() - width)
}

// Moves the bits of `source` down to just above those that are `taken`.
fn BitRun.new(source: u64, taken: u64) -> BitRun {
  claim result.source() == source, source >> result.shift == result.mask by bits
  claim is_above(result.mask, taken)

  shift = if source == 0 { 0 } else { source.trailing_zeros() - taken.bit_width() }
  run = BitRun { shift, mask: source >> shift }
  proof if source != 0 { moved_above(source, taken, shift, taken.bit_width()) }
  run
}

pub fn Digit.of(self, entry: Entry) -> Int {
  claim result == @value(entry)

  Int(@of_half(if @is_in_high { entry.high } else { entry.low }))
}

inline fn Digit.of_half(self, half: u64) -> u64 {
  @runs[0].of(half) | (@runs[1].of(half) | @runs[2].of(half))
}

inline fn BitRun.of(self, half: u64) -> u64 { (half >> @shift) & @mask }

// The rest is for proofs.

pub spec fn Digit.value(self, entry: Entry) -> Int {
  opaque

  Int(@of_half(@half(entry)))
}

spec fn Digit.half(self, entry: Entry) -> u64 {
  if @is_in_high { entry.high } else { entry.low }
}

// Returns the bits of a half that the run reads.
spec fn BitRun.source(self) -> u64 { @mask <<% @shift }

// Whether every bit of `upper` is above every bit of `lower`.
spec fn is_above(upper: u64, lower: u64) -> Bool { lower & ~((upper -% 1) & ~upper) == 0 }

// Whether the digit has the highest of these bits, in their order.
pub spec fn Digit.is_top_of(self, bits: Entry) -> Bool {
  opaque

  (a, b, c) = (@runs[0], @runs[1], @runs[2])
  sources = a.source() | b.source() | c.source()
  (@is_in_high or bits.high == 0)
    and a.source() >> a.shift == a.mask
    and b.source() >> b.shift == b.mask
    and c.source() >> c.shift == c.mask
    and is_above(a.mask, b.mask | c.mask)
    and is_above(b.mask, c.mask)
    and is_above(a.source(), b.source() | c.source())
    and is_above(b.source(), c.source())
    and is_above(sources, @half(bits) & ~sources)
}

// Of two entries that only differ in the bits that a digit was made from, the lesser digit is
// first.
pub proof fn lesser_digit_is_first(digit: Digit, bits: Entry, x: Entry, y: Entry) {
  require digit.is_top_of(bits), x.differs_only_in(bits, y)
  claim if digit.value(x) < digit.value(y) { x.is_before(y) }

  spec (a, b, c) = (digit.runs[0], digit.runs[1], digit.runs[2])
  spec (p, q) = (digit.half(x), digit.half(y))
  run_keeps_order(a, p, q)
  run_keeps_order(b, p, q)
  run_keeps_order(c, p, q)
  masks_decide(
    a.mask,
    b.mask,
    c.mask,
    [p >> a.shift, p >> b.shift, p >> c.shift],
    [q >> a.shift, q >> b.shift, q >> c.shift],
  )
  sources_decide(a.source(), b.source(), c.source(), digit.half(bits), p, q)
  prove digit.is_in_high or x.high == y.high
}

proof fn moved_above(source: u64, taken: u64, shift: Int, width: Int) {
  require 0 <= shift < 64,
    0 <= width < 64,
    shift + width == source.trailing_zeros(),
    taken >> width == 0
  claim is_above(source >> shift, taken) by bits
}

proof fn runs_descend(bits: u64, a: u64, b: u64, c: u64) {
  require is_above(a, bits & ~a), is_above(b, bits & ~a & ~b), is_above(c, bits & ~a & ~b & ~c)
  require b & ~(bits & ~a) == 0, c & ~(bits & ~a & ~b) == 0
  claim is_above(a, b | c), is_above(b, c), is_above(a | b | c, bits & ~(a | b | c)) by bits
}

proof fn run_keeps_order(run: BitRun, p: u64, q: u64) {
  require run.source() >> run.shift == run.mask
  claim (run.of(p) < run.of(q)) == (p & run.source() < q & run.source()) by bits
  claim (run.of(p) == run.of(q)) == (p & run.source() == q & run.source()) by bits
}

proof fn masks_decide(a: u64, b: u64, c: u64, p: [u64; 3], q: [u64; 3]) {
  require is_above(a, b | c), is_above(b, c)
  claim ((p[0] & a) | ((p[1] & b) | (p[2] & c)) < (q[0] & a) | ((q[1] & b) | (q[2] & c)))
    == ((p[0] & a, p[1] & b, p[2] & c) < (q[0] & a, q[1] & b, q[2] & c)) by bits
}

proof fn sources_decide(a: u64, b: u64, c: u64, bits: u64, p: u64, q: u64) {
  require is_above(a, b | c), is_above(b, c), is_above(a | b | c, bits & ~(a | b | c))
  require (p ^ q) & ~bits == 0
  claim if (p & a, p & b, p & c) < (q & a, q & b, q & c) { p < q } by bits
}
