// An entry is all that the sorter keeps of a record: an abbreviation of its key, and its number.
//
// A key is abbreviated against a prefix that most keys are expected to have. The abbreviation is
// the eight bytes that follow as much of the prefix as the key really has. So a key that lacks the
// prefix still gets a word of its own, and a wrong prefix can't put two keys in the wrong order.

// An entry is a 128-bit number, so that comparing two compares these fields, from the top down.
//
//   place   20 bits  How many of the prefix's bytes the key has. For a key that sorts after all
//                    those with the prefix, it's the prefix's size plus the bytes that it lacks.
//   word    64 bits  The key's next eight bytes, big-endian, padded with zeros.
//   length   4 bits  How many bytes the key has from there on, or 9 for more than eight. This tells
//                    padding from real zeros.
//   record  40 bits  The record's number, which keeps equal keys in their first order.
//
// It's kept as two halves, since the same code on an i128 is much slower. A group of entries is two
// lists, one of each half. The low halves start as the records' numbers and end as the order, so
// the caller's result takes no more memory.
pub type Entry { pub readonly high: u64, pub readonly low: u64 }

const place_bits = 20
pub const record_bits = 40

const word_size = 8
const longer_than_word = word_size + 1

// This is the longest prefix whose places fit their field.
pub const max_prefix_size = (1 << (place_bits - 1)) - 1

pub type Record = Int where 0 <= it < 1 << record_bits
type Place = Int where 0 <= it < 1 << place_bits

pub fn Entry.at(highs: [Int], lows: [Int], at: Int) -> Entry {
  Entry { high: u64.wrap(highs[at]), low: u64.wrap(lows[at]) }
}

pub fn Entry.store(self, edit highs: [Int], edit lows: [Int], at: Int) {
  highs[at] = Int.wrap(@high)
  lows[at] = Int.wrap(@low)
}

pub fn Entry.abbreviate(record: Record, key: [u8], prefix: [u8]) -> Entry {
  require prefix.size <= max_prefix_size

  spec shared = key.common_prefix(prefix).size
  spec is_after = shared < min(key.size, prefix.size) and key[shared] > prefix[shared]
  claim result.holds(
    if is_after { 2 * prefix.size - shared } else { shared },
    key[shared..],
    record,
  )

  if key.starts_with(prefix) { return pack(prefix.size, key[prefix.size..], record) }

  matched = key.common_prefix(prefix).size
  is_before = matched == key.size or key[matched] < prefix[matched]
  pack(if is_before { matched } else { 2 * prefix.size - matched }, key[matched..], record)
}

fn pack(place: Place, rest: [u8], record: Record) -> Entry {
  claim result.holds(place, rest, record)

  word = rest.load_le64_padded().swap_bytes()
  length = min(rest.size, longer_than_word)
  Entry {
    high: (u64(place) << (64 - place_bits)) | (word >> place_bits),
    low: (word <<% (64 - place_bits)) | (u64(length) << record_bits) | u64(record),
  }
}

pub fn Entry.record(self) -> Record { Int(@low & ((1 << record_bits) - 1)) }

// Compares the abbreviations, and then the record numbers.
pub fn Entry.is_before(self, other: Entry) -> Bool {
  (@high < other.high) | ((@high == other.high) & (@low < other.low))
}

// Whether the two abbreviations are equal.
pub fn Entry.is_tied_with(self, other: Entry) -> Bool {
  @high == other.high and @low >> record_bits == other.low >> record_bits
}

// Whether the abbreviation reaches the end of the key, so that records tied on it have equal keys.
pub fn Entry.is_whole_key(self) -> Bool { ((@low >> record_bits) & 0xf) != longer_than_word }

// The claims are written in terms of these definitions, which are never compiled.

pub spec fn Entry.place(self) -> u64 { @high >> 44 }
pub spec fn Entry.word(self) -> u64 { (@high <<% 20) | (@low >> 44) }
pub spec fn Entry.length(self) -> u64 { (@low >> 40) & 0xf }

pub spec fn Entry.holds(self, place: Int, rest: [u8], record: Int) -> Bool {
  @place() == place
    and @word() == rest.load_le64_padded().swap_bytes()
    and @length() == min(rest.size, 9)
    and @record() == record
}
