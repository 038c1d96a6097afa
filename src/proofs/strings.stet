// How two keys compare, in terms of the bytes and the digits that they share. This is only for
// proofs.

// Returns how many bytes are the same at the start of both.
pub spec fn shared_bytes(a: [u8], b: [u8]) -> Int {
  opaque

  claim 0 <= result <= min(a.size, b.size)
  claim every i in 0..result { a[i] == b[i] }
  claim result == min(a.size, b.size) or a[result] != b[result]

  range_list(0, min(a.size, b.size)).find_where(i => a[i] != b[i]) else min(a.size, b.size)
}

// The first byte that isn't shared decides the order.
pub proof fn next_byte_decides(a: [u8], b: [u8]) {
  spec shared = shared_bytes(a, b)
  claim shared_bytes(b, a) == shared
  claim a.less(b) == (shared < b.size and (shared == a.size or a[shared] < b[shared]))
}

// Whether `a` comes before `b`, and isn't the start of it.
pub spec fn parts_before(a: [u8], b: [u8]) -> Bool {
  shared = shared_bytes(a, b)
  shared < min(a.size, b.size) and a[shared] < b[shared]
}

// The outer two of three keys in order share only what both share with the middle one.
pub proof fn between(a: [u8], b: [u8], c: [u8]) {
  require not b.less(a), not c.less(b)
  claim shared_bytes(a, c) == min(shared_bytes(a, b), shared_bytes(b, c))
  claim shared_bytes(b, a) == shared_bytes(a, b), shared_bytes(c, b) == shared_bytes(b, c)
  claim shared_bytes(c, a) == shared_bytes(a, c)
}

// Returns a key's digit at a depth, as prefixes.stet counts them, or -1 if it has none there.
pub spec fn digit_at(key: [u8], depth: Int) -> Int {
  claim -1 <= result < 32, (result >= 0) == (1 <= depth <= 2 * key.size)

  if not (1 <= depth <= 2 * key.size) { return -1 }
  byte = Int(key[(depth - 1) / 2])
  if depth % 2 == 1 { byte / 32 } else { byte % 32 }
}

pub spec fn shared_digits(a: [u8], b: [u8]) -> Int {
  opaque

  claim 2 * shared_bytes(a, b) <= result <= 2 * shared_bytes(a, b) + 1
  claim result <= 2 * min(a.size, b.size)
  claim every depth in 1..result + 1 { digit_at(a, depth) == digit_at(b, depth) }
  claim digit_at(a, result + 1) != digit_at(b, result + 1) or digit_at(a, result + 1) == -1

  shared = shared_bytes(a, b)
  2 * shared + Int(shared < min(a.size, b.size) and a[shared] / 32 == b[shared] / 32)
}

pub proof fn next_digit_decides(a: [u8], b: [u8]) {
  spec depth = shared_digits(a, b) + 1
  claim shared_digits(b, a) == depth - 1
  claim a.less(b) == (digit_at(a, depth) < digit_at(b, depth))
}

// Of the three pairs of three keys, the two that share the fewest digits share the same number.
pub proof fn triangle(a: [u8], b: [u8], c: [u8]) {
  spec (ab, bc, ac) = (shared_digits(a, b), shared_digits(b, c), shared_digits(a, c))
  claim ac >= min(ab, bc), ab >= min(ac, bc), bc >= min(ab, ac)
}
