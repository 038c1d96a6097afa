// The one law of abbreviations that the sort rests on, and its lemmas. This is only for proofs.
import ../entries { Entry, Layout }
import ../prefixes { Prefixes }
import ./strings { shared_bytes }

// No prefixes, however many and however misleading, can make abbreviations disagree with keys.
// That covers `Layout.abbreviate` too, by `one_prefix_needs_no_lookup`.
pub proof fn any_prefixes_keep_the_order(
  set: Prefixes,
  first: Entry,
  second: Entry,
  a: [u8],
  b: [u8],
  i: Int,
  j: Int,
) {
  require set.abbreviates(first, a, i), set.abbreviates(second, b, j)

  spec are_tied = set.layout.are_tied(first, second)
  claim if not are_tied { first.is_before(second) == a.less(b) and a != b }
  claim if are_tied { first.is_before(second) == (i < j) }
  claim if are_tied and set.layout.is_whole_key(first) { a == b }

  // Only ties are fetched again, and different keys only tie if they share eight more bytes.
  claim if are_tied { a == b or shared_bytes(a, b) >= set.skipped(a) + 8 }

  spec p = set.skipped(a)
  unfold set.abbreviates(first, a, i)
  unfold set.abbreviates(second, b, j)
  fields_decide(set.layout, first, second)
  if not b.less(a) { prefixes.places_agree_with_keys(set, a, b) }
  if not a.less(b) { prefixes.places_agree_with_keys(set, b, a) }
  if set.place_of(a) == set.place_of(b) {
    less_past(a, b, p)
    less_past(b, a, p)
    if a.less(b) { lesser_bytes_have_no_greater_word(a[p..], b[p..]) }
    if b.less(a) { lesser_bytes_have_no_greater_word(b[p..], a[p..]) }
    if are_tied { equal_words_have_equal_bytes(a[p..], b[p..]) }
  }
}

proof fn equal_words_have_equal_bytes(a: [u8], b: [u8]) {
  require a.load_le64_padded().swap_bytes() == b.load_le64_padded().swap_bytes()
  claim every k in 0..8 {
    if k < a.size and k < b.size { a[k] == b[k] }
  }
}

spec fn fields(layout: Layout, entry: Entry) -> (u64, u64, u64) {
  (layout.place(entry), layout.word(entry), layout.length(entry))
}

proof fn fields_decide(layout: Layout, a: Entry, b: Entry) {
  claim layout.are_tied(a, b) == (fields(layout, a) == fields(layout, b))
  claim a.is_before(b)
    == (fields(layout, a) < fields(layout, b)
      or (fields(layout, a) == fields(layout, b) and layout.record(a) < layout.record(b)))
  claim layout.is_whole_key(a) == (layout.length(a) != 9)
}

proof fn lesser_bytes_have_no_greater_word(a: [u8], b: [u8]) {
  require a.less(b)

  spec x = a.load_le64_padded()
  spec y = b.load_le64_padded()
  claim x.swap_bytes() <= y.swap_bytes()
  claim if x.swap_bytes() == y.swap_bytes() { a.size < b.size or b.size > 8 }

  // Within the word, either `a` ends and is padded with zeros, or its first other byte is less.
  spec m = a.common_prefix(b).size
  if m < 8 {
    if m == a.size { no_greater_bytes(x, y) } else { bytes_decide(x, y, m) }
  }
}

spec fn byte_of(word: u64, k: Int) -> u8 { u8.wrap(word >> (8 * k)) }

proof fn bytes_decide(x: u64, y: u64, m: Int) {
  require 0 <= m < 8
  require every k in 0..8 {
    if k < m { byte_of(x, k) == byte_of(y, k) }
  }

  require byte_of(x, m) < byte_of(y, m)
  claim x.swap_bytes() < y.swap_bytes()
}

proof fn no_greater_bytes(x: u64, y: u64) {
  require every k in 0..8 { byte_of(x, k) <= byte_of(y, k) }
  claim x.swap_bytes() <= y.swap_bytes()
}
