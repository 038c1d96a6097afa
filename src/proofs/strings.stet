// How two keys compare, in terms of the bytes and the digits that they share. This is only for
// proofs.

// Returns how many bytes are the same at the start of both.
pub spec fn shared_bytes(a: [u8], b: [u8]) -> Int {
  opaque

  claim 0 <= result <= min(a.size, b.size)
  claim every i in 0..result { a[i] == b[i] }
  claim result == min(a.size, b.size) or a[result] != b[result]

  range_list(0, min(a.size, b.size)).find_where(i => a[i] != b[i]) else min(a.size, b.size)
}

// The first byte that isn't shared decides the order.
pub proof fn next_byte_decides(a: [u8], b: [u8]) {
  spec shared = shared_bytes(a, b)
  claim shared_bytes(b, a) == shared
  claim a.less(b) == (shared < b.size and (shared == a.size or a[shared] < b[shared]))

  less_past(a, b, shared)
}

// Whether `a` comes before `b`, and isn't the start of it.
pub spec fn parts_before(a: [u8], b: [u8]) -> Bool {
  shared = shared_bytes(a, b)
  shared < min(a.size, b.size) and a[shared] < b[shared]
}

// The outer two of three keys in order share only what both share with the middle one.
pub proof fn between(a: [u8], b: [u8], c: [u8]) {
  require not b.less(a), not c.less(b)
  claim shared_bytes(a, c) == min(shared_bytes(a, b), shared_bytes(b, c))
  claim shared_bytes(b, a) == shared_bytes(a, b), shared_bytes(c, b) == shared_bytes(b, c)
  claim shared_bytes(c, a) == shared_bytes(a, c)

  next_byte_decides(b, a)
  next_byte_decides(c, b)
  next_byte_decides(c, a)
}
