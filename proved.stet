// This file is only here for its proofs. They hold for every prefix, so no sample, however
// misleading, can make the abbreviations disagree with the keys.
import ./src/entries { Entry, Record, max_prefix_size }

// Sorting the entries puts the keys in order, apart from ties that are known to need more bytes.
pub proof fn abbreviations_agree_with_keys(a: [u8], b: [u8], prefix: [u8], i: Record, j: Record) {
  require prefix.size <= max_prefix_size

  spec first = Entry.abbreviate(i, a, prefix)
  spec second = Entry.abbreviate(j, b, prefix)
  claim first.record() == i
  claim if not first.is_tied_with(second) { first.is_before(second) == a.less(b) }
  claim if first.is_tied_with(second) { first.is_before(second) == (i < j) }
  claim if first.is_tied_with(second) and first.is_whole_key() { a == b }

  fields_decide(first, second)
  if a.less(b) { lesser_key_is_not_later(a, b, prefix, i, j) }
  if b.less(a) { lesser_key_is_not_later(b, a, prefix, j, i) }
}

// Only ties are fetched again. Two keys don't tie if they differ within eight bytes of where one
// of them leaves the prefix, even if the prefix is wrong for both.
pub proof fn ties_share_eight_more_bytes(a: [u8], b: [u8], prefix: [u8], i: Record, j: Record) {
  require prefix.size <= max_prefix_size

  spec first = Entry.abbreviate(i, a, prefix)
  spec second = Entry.abbreviate(j, b, prefix)
  spec p = a.common_prefix(prefix).size
  claim if first.is_tied_with(second) { a == b or a.common_prefix(b).size >= p + 8 }

  fields_decide(first, second)
  if first.is_tied_with(second) {
    prove p == b.common_prefix(prefix).size
    equal_words_have_equal_bytes(a[p..], b[p..])
  }
}

proof fn equal_words_have_equal_bytes(a: [u8], b: [u8]) {
  require a.load_le64_padded().swap_bytes() == b.load_le64_padded().swap_bytes()
  claim every k in 0..8 {
    if k < a.size and k < b.size { a[k] == b[k] }
  }
}

spec fn is_field_before(a: Entry, b: Entry) -> Bool {
  a.place() < b.place()
    or (a.place() == b.place()
      and (a.word() < b.word() or (a.word() == b.word() and a.length() < b.length())))
}

spec fn has_same_fields(a: Entry, b: Entry) -> Bool {
  a.place() == b.place() and a.word() == b.word() and a.length() == b.length()
}

proof fn fields_decide(a: Entry, b: Entry) {
  claim a.is_tied_with(b) == has_same_fields(a, b)
  claim a.is_before(b)
    == (is_field_before(a, b) or (has_same_fields(a, b) and a.record() < b.record()))
  claim a.is_whole_key() == (a.length() != 9)
}

proof fn lesser_key_is_not_later(a: [u8], b: [u8], prefix: [u8], i: Record, j: Record) {
  require prefix.size <= max_prefix_size, a.less(b)

  spec first = Entry.abbreviate(i, a, prefix)
  spec second = Entry.abbreviate(j, b, prefix)
  claim is_field_before(first, second) or (has_same_fields(first, second) and first.length() == 9)

  spec p = a.common_prefix(prefix).size
  if first.place() == second.place() {
    less_past(a, b, p)
    lesser_bytes_have_no_greater_word(a[p..], b[p..])
  }
}

proof fn lesser_bytes_have_no_greater_word(a: [u8], b: [u8]) {
  require a.less(b)

  spec x = a.load_le64_padded()
  spec y = b.load_le64_padded()
  claim x.swap_bytes() <= y.swap_bytes()
  claim if x.swap_bytes() == y.swap_bytes() { a.size < b.size or b.size > 8 }

  // Within the word, either `a` ends and is padded with zeros, or its first other byte is less.
  spec m = a.common_prefix(b).size
  if m < 8 {
    if m == a.size { no_greater_bytes(x, y) } else { bytes_decide(x, y, m) }
  }
}

spec fn byte_of(word: u64, k: Int) -> u8 { u8.wrap(word >> (8 * k)) }

proof fn bytes_decide(x: u64, y: u64, m: Int) {
  require 0 <= m < 8
  require every k in 0..8 {
    if k < m { byte_of(x, k) == byte_of(y, k) }
  }

  require byte_of(x, m) < byte_of(y, m)
  claim x.swap_bytes() < y.swap_bytes()
}

proof fn no_greater_bytes(x: u64, y: u64) {
  require every k in 0..8 { byte_of(x, k) <= byte_of(y, k) }
  claim x.swap_bytes() <= y.swap_bytes()
}
