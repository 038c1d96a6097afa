// An entry is all that the sorter keeps of a record: an abbreviation of its key, and its number.
//
// A key is abbreviated against a prefix that most keys are expected to have. The abbreviation is
// the eight bytes that follow as much of the prefix as the key really has. So a key that lacks the
// prefix still gets a word of its own, and a wrong prefix can't put two keys in the wrong order.

// An entry is one signed number, so that comparing two compares these fields, from the top down.
//
//   place   20 bits  0 if the key has the prefix. Otherwise, the number of the prefix's bytes that
//                    are left where the key departs from it, negated if the key sorts before it.
//   word    64 bits  The key's next eight bytes, big-endian, padded with zeros.
//   length   4 bits  How many bytes the key has from there on, or 9 for more than eight. This tells
//                    padding from real zeros.
//   record  40 bits  The record's number, which keeps equal keys in their first order.
pub type Entry { pub readonly bits: i128 }

pub const record_bits = 40
const word_shift = record_bits + 4
const place_shift = word_shift + 64

const word_size = 8
const longer_than_word = word_size + 1

// This is the longest prefix whose places fit their field.
pub const max_prefix_size = (1 << 19) - 1

pub type Record = Int where 0 <= it < 1 << record_bits
type Place = Int where -max_prefix_size <= it <= max_prefix_size

// Returns an entry whose key hasn't been fetched yet.
pub fn Entry.new(record: Record) -> Entry { Entry { bits: record } }

pub fn Entry.abbreviate(record: Record, key: [u8], prefix: [u8]) -> Entry {
  require prefix.size <= max_prefix_size

  if key.starts_with(prefix) { return pack(0, key[prefix.size..], record) }

  matched = key.common_prefix(prefix).size
  left = prefix.size - matched
  is_before = matched == key.size or key[matched] < prefix[matched]
  pack(if is_before { -left } else { left }, key[matched..], record)
}

fn pack(place: Place, rest: [u8], record: Record) -> Entry {
  word = rest.load_le64_padded().swap_bytes()
  length = min(rest.size, longer_than_word)
  low = (length << record_bits) + record
  Entry { bits: i128(place) * (1 << place_shift) + i128(word) * (1 << word_shift) + low }
}

pub fn Entry.record(self) -> Record { Int(@bits & ((1 << record_bits) - 1)) }

// Returns the entry without its record number. Two records are tied if these are equal.
pub fn Entry.abbreviation(self) -> i128 { @bits >> record_bits }

// Whether the abbreviation reaches the end of the key, so that records tied on it have equal keys.
pub fn Entry.is_whole_key(self) -> Bool { (@abbreviation() & 0xf) != longer_than_word }
