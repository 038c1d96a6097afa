// The logarithm that limits the fetches. This is only for proofs.

// Returns ⌈log₈ n⌉, or 0 if n is 0.
pub spec fn log8(n: Int) -> Int {
  decreases n
  claim result >= 0, (result > 0) == (n > 1)

  if n <= 1 { 0 } else { 1 + log8((n + 7) / 8) }
}

pub proof fn log8_rises(a: Int, b: Int) {
  require 0 <= a <= b
  decreases b
  claim log8(a) <= log8(b)

  if a > 1 { log8_rises((a + 7) / 8, (b + 7) / 8) }
}
