// An entry is all that the sorter keeps of a record: an abbreviation of its key, and its number.
//
// A key is abbreviated against some prefixes that keys are expected to have. The abbreviation is
// the eight bytes that follow as much of a prefix as the key really has. So a key that lacks them
// all still gets a word of its own, and a wrong prefix can't put two keys in the wrong order.

// An entry is a 128-bit number, so that comparing two compares these fields, from the top down.
//
//   place   20 to 32 bits  Where the key parts from the prefixes, as prefixes.stet numbers it.
//   word    64 bits        The key's next eight bytes, big-endian, padded with zeros.
//   length  4 bits         How many bytes the key has from there on, or 9 for more than eight. This
//                          tells padding from real zeros.
//   record  40 to 28 bits  The record's number, which keeps equal keys in their first order.
//
// It's kept as two halves, since the same code on an i128 is much slower. A group of entries is two
// lists, one of each half. The low halves start as the records' numbers and end as the order, so
// the caller's result takes no more memory.
pub type Entry { pub readonly high: u64, pub readonly low: u64 }

pub const word_size = 8
const longer_than_word = word_size + 1

const min_record_bits = 28
pub const max_record_bits = 40

pub type Record = Int where 0 <= it < 1 << max_record_bits

// Bits that a sort's record numbers don't need go to its places.
pub data Layout { record_bits: Int where min_record_bits <= it <= max_record_bits }

pub fn Layout.new(count: Size) -> Layout {
  Layout { record_bits: max(max(count - 1, 0).bit_width(), min_record_bits) }
}

// Returns how many places fit their field.
pub fn Layout.places(self) -> Int { 1 << (60 - @record_bits) }

// Abbreviates a key against just one prefix. Its place is how many of the prefix's bytes it has. If
// it sorts after all the keys with the prefix, it's the prefix's size plus the bytes that it lacks.
pub inline fn Layout.abbreviate(self, key: [u8], prefix: [u8], record: Int) -> Entry {
  require 2 * prefix.size < @places(), 0 <= record < 1 << @record_bits
  claim @holds_past(result, key, prefix, record)

  if key.starts_with(prefix) { return @pack(prefix.size, key[prefix.size..], record) }

  matched = key.common_prefix(prefix).size
  is_before = matched == key.size or key[matched] < prefix[matched]
  @pack(if is_before { matched } else { 2 * prefix.size - matched }, key[matched..], record)
}

// `rest` is the key from its place on.
pub fn Layout.pack(self, place: Int, rest: [u8], record: Int) -> Entry {
  require 0 <= place < @places(), 0 <= record < 1 << @record_bits
  claim @holds(result, place, rest, record)

  word = rest.load_le64_padded().swap_bytes()
  @join(u64(place), word, u64(min(rest.size, longer_than_word)), u64(record))
}

inline fn Layout.join(self, place: u64, word: u64, length: u64, record: u64) -> Entry {
  proved require place >> (60 - @record_bits) == 0, length < 16, record >> @record_bits == 0
  claim @place(result) == place by bits
  claim @word(result) == word by bits
  claim @length(result) == length by bits
  claim @record(result) == record by bits

  below_word = @record_bits + 4
  Entry {
    high: (place << below_word) | (word >> (64 - below_word)),
    low: (word <<% below_word) | (length << @record_bits) | record,
  }
}

pub fn Layout.record(self, entry: Entry) -> Int { Int(entry.low & ((u64(1) << @record_bits) - 1)) }

// Whether the two abbreviations are equal.
pub fn Layout.are_tied(self, a: Entry, b: Entry) -> Bool {
  a.high == b.high and a.low >> @record_bits == b.low >> @record_bits
}

// Whether the abbreviation reaches the end of the key, so that records tied on it have equal keys.
pub fn Layout.is_whole_key(self, entry: Entry) -> Bool {
  ((entry.low >> @record_bits) & 0xf) != longer_than_word
}

// Compares the abbreviations, and then the record numbers.
pub fn Entry.is_before(self, other: Entry) -> Bool {
  (@high < other.high) | ((@high == other.high) & (@low < other.low))
}

pub fn Entry.zero() -> Entry { Entry { high: 0, low: 0 } }

// Also sets the bits in which `a` and `b` differ.
pub fn Entry.with_differences(self, a: Entry, b: Entry) -> Entry {
  Entry { high: @high | (a.high ^ b.high), low: @low | (a.low ^ b.low) }
}

pub fn Entry.leading_zeros(self) -> Int {
  if @high != 0 { @high.leading_zeros() } else { 64 + @low.leading_zeros() }
}

// Returns the 64 bits that follow the top `skipped`, padded with zeros.
pub fn Entry.bits_from(self, skipped: Int) -> u64 {
  require 0 <= skipped < 128

  if skipped >= 64 { return @low <<% (skipped - 64) }
  (@high <<% skipped) | (@low >> 1 >> (63 - skipped))
}

// The lists hold a half's bits as an Int, since that's what the order is a list of.
pub fn Entry.of_halves(high: Int, low: Int) -> Entry {
  Entry { high: u64.wrap(high), low: u64.wrap(low) }
}

pub fn Entry.at(highs: [Int], lows: [Int], at: Int) -> Entry {
  Entry.of_halves(highs[at], lows[at])
}

pub fn Entry.store(self, edit highs: [Int], edit lows: [Int], at: Int) {
  highs[at] = Int.wrap(@high)
  lows[at] = Int.wrap(@low)
}

// The claims are written in terms of these definitions, which are never compiled.

pub spec fn Layout.place(self, entry: Entry) -> u64 { entry.high >> (@record_bits + 4) }
pub spec fn Layout.length(self, entry: Entry) -> u64 { (entry.low >> @record_bits) & 0xf }

pub spec fn Layout.word(self, entry: Entry) -> u64 {
  (entry.high <<% (60 - @record_bits)) | (entry.low >> (@record_bits + 4))
}

pub spec fn Layout.holds(self, entry: Entry, place: Int, rest: [u8], record: Int) -> Bool {
  @place(entry) == place
    and @word(entry) == rest[..min(rest.size, 8)].load_le64_padded().swap_bytes()
    and @length(entry) == min(rest.size, 9)
    and @record(entry) == record
}

pub spec fn Layout.holds_past(self, entry: Entry, key: [u8], prefix: [u8], record: Int) -> Bool {
  shared = key.common_prefix(prefix).size
  is_after = shared < min(key.size, prefix.size) and key[shared] > prefix[shared]
  @holds(entry, if is_after { 2 * prefix.size - shared } else { shared }, key[shared..], record)
}

pub spec fn Entry.differs_only_in(self, bits: Entry, other: Entry) -> Bool {
  (@high ^ other.high) & ~bits.high == 0 and (@low ^ other.low) & ~bits.low == 0
}

// Returns the entries that two lists of halves stand for.
pub spec fn entries_of(highs: [Int], lows: [Int]) -> [Entry] {
  opaque

  require highs.size == lows.size
  decreases lows.size
  claim result.size == lows.size
  claim every i in 0..lows.size { result[i] == entry_of(highs[i], lows[i]) }

  last = lows.size - 1
  if last < 0 { return [] }
  entries_of(highs[..last], lows[..last]) + [entry_of(highs[last], lows[last])]
}

// A proof's numbers have no limit, and an importer has to prove that this has a value for them all.
spec fn entry_of(high: Int, low: Int) -> Entry {
  if is_int(high) and is_int(low) { Entry.of_halves(high, low) } else { Entry.zero() }
}

spec fn is_int(number: Int) -> Bool { Int.min_value() <= number <= Int.max_value() }
