// This file is only here for its proofs. They're about two keys once each has been given a place,
// and `a` and `b` are the keys' bytes from there on. That places are in their keys' order is only
// tested, in src/prefixes.tests.
import ./src/entries { Entry, Layout }

// Sorting the entries puts the keys in order, apart from ties that are known to need more bytes.
pub proof fn abbreviations_agree_with_keys(
  layout: Layout,
  p: Size,
  q: Size,
  a: [u8],
  b: [u8],
  i: Size,
  j: Size,
) {
  require max(p, q) < layout.places(), max(i, j) < 1 << layout.record_bits

  spec first = layout.pack(p, a, i)
  spec second = layout.pack(q, b, j)
  spec are_tied = layout.are_tied(first, second)
  claim layout.record(first) == i
  claim if not are_tied { first.is_before(second) == (p < q or (p == q and a.less(b))) }
  claim if are_tied { first.is_before(second) == (i < j) }
  claim if are_tied and layout.is_whole_key(first) { p == q and a == b }

  fields_decide(layout, first, second)
  if a.less(b) { lesser_bytes_have_no_greater_word(a, b) }
  if b.less(a) { lesser_bytes_have_no_greater_word(b, a) }
}

// Only ties are fetched again. Two keys don't tie if they differ within eight bytes of their place.
pub proof fn ties_share_eight_more_bytes(
  layout: Layout,
  p: Size,
  q: Size,
  a: [u8],
  b: [u8],
  i: Size,
  j: Size,
) {
  require max(p, q) < layout.places(), max(i, j) < 1 << layout.record_bits

  spec first = layout.pack(p, a, i)
  spec second = layout.pack(q, b, j)
  claim if layout.are_tied(first, second) { p == q and (a == b or a.common_prefix(b).size >= 8) }

  fields_decide(layout, first, second)
  if layout.are_tied(first, second) { equal_words_have_equal_bytes(a, b) }
}

proof fn equal_words_have_equal_bytes(a: [u8], b: [u8]) {
  require a.load_le64_padded().swap_bytes() == b.load_le64_padded().swap_bytes()
  claim every k in 0..8 {
    if k < a.size and k < b.size { a[k] == b[k] }
  }
}

spec fn fields(layout: Layout, entry: Entry) -> (u64, u64, u64) {
  (layout.place(entry), layout.word(entry), layout.length(entry))
}

proof fn fields_decide(layout: Layout, a: Entry, b: Entry) {
  claim layout.are_tied(a, b) == (fields(layout, a) == fields(layout, b))
  claim a.is_before(b)
    == (fields(layout, a) < fields(layout, b)
      or (fields(layout, a) == fields(layout, b) and layout.record(a) < layout.record(b)))
  claim layout.is_whole_key(a) == (layout.length(a) != 9)
}

proof fn lesser_bytes_have_no_greater_word(a: [u8], b: [u8]) {
  require a.less(b)

  spec x = a.load_le64_padded()
  spec y = b.load_le64_padded()
  claim x.swap_bytes() <= y.swap_bytes()
  claim if x.swap_bytes() == y.swap_bytes() { a.size < b.size or b.size > 8 }

  // Within the word, either `a` ends and is padded with zeros, or its first other byte is less.
  spec m = a.common_prefix(b).size
  if m < 8 {
    if m == a.size { no_greater_bytes(x, y) } else { bytes_decide(x, y, m) }
  }
}

spec fn byte_of(word: u64, k: Int) -> u8 { u8.wrap(word >> (8 * k)) }

proof fn bytes_decide(x: u64, y: u64, m: Int) {
  require 0 <= m < 8
  require every k in 0..8 {
    if k < m { byte_of(x, k) == byte_of(y, k) }
  }

  require byte_of(x, m) < byte_of(y, m)
  claim x.swap_bytes() < y.swap_bytes()
}

proof fn no_greater_bytes(x: u64, y: u64) {
  require every k in 0..8 { byte_of(x, k) <= byte_of(y, k) }
  claim x.swap_bytes() <= y.swap_bytes()
}
