// Sorts entries from their most significant bits down. A large group is split in place by radix,
// and a part that fits the processor's cache is finished by a vector sort. Neither has to be
// stable, since an entry ends with its record's number.
import sorted/numbers { sort_u64s }
import ./digit { Digit }
import ./entries { Entry }

// These were measured on one to five million entries. An entry takes 24 bytes of the buffers, and 8
// more if `sort_u64s` has no vectors to use, and all that has to stay under 1 MB.
pub const max_buffered = 30_000
const digit_bits = 9

// An insertion sort is faster up to here.
const max_inserted = 6

pub type RadixSorter { part: List<Entry>, numbers: List<u64> }

pub fn RadixSorter.new() -> RadixSorter { RadixSorter { part: [], numbers: [] } }

pub fn RadixSorter.sort(edit self, edit highs: [Int], edit lows: [Int]) {
  require highs.size == lows.size

  if lows.size <= max_inserted { return insertion_sort(edit highs, edit lows) }
  if is_sorted(highs, lows) { return }

  differing = differing_bits(highs, lows)

  // allow(may-not-terminate): each level's entries agree on more bits, and they have only 128.
  if lows.size <= max_buffered { return @sort_in_buffers(edit highs, edit lows, differing) }

  var start = 0
  for end in split_in_place(edit highs, edit lows, Digit(differing, digit_bits)) {
    @sort(edit highs[start..end], edit lows[start..end])
    start = end
  }
}

// Sorts a number for each entry, which has the entry's bits from the first that differs, and then
// its position. Entries that agree on all the bits that fit are sorted again.
fn RadixSorter.sort_in_buffers(edit self, edit highs: [Int], edit lows: [Int], differing: Entry) {
  require highs.size == lows.size, lows.size > 1

  @part.reserve_exact(max(lows.size - @part.size, 0))  // Doubling could take them past 1 MB.
  @numbers.reserve_exact(max(lows.size - @numbers.size, 0))
  @part.grow_to(lows.size, Entry.zero())
  @numbers.grow_to(lows.size, 0)
  edit part = @part[..lows.size]
  edit numbers = @numbers[..lows.size]
  position_mask = (u64(1) << (lows.size - 1).bit_width()) - 1
  shared_bits = differing.leading_zeros()
  for at in 0..lows.size {
    part[at] = Entry.at(highs, lows, at)
    numbers[at] = (part[at].bits_from(shared_bits) & ~position_mask) | u64(at)
  }

  sort_u64s(edit numbers)
  for at, number in numbers {
    part[Int(number & position_mask)].store(edit highs, edit lows, at)
  }

  var start = 0
  while start < lows.size - 1 {
    var end = start + 1
    while end < lows.size and (@numbers[end] ^ @numbers[start]) <= position_mask { end += 1 }

    // This reuses the buffers, but no further than `end`.
    if end - start > 1 { @sort(edit highs[start..end], edit lows[start..end]) }
    start = end
  }
}

// Moves the entries to their buckets, and returns where each bucket ends.
fn split_in_place(edit highs: [Int], edit lows: [Int], digit: Digit) -> List<Int> {
  require highs.size == lows.size

  var ends = List.filled(digit.buckets, 0), heads = List.filled(digit.buckets, 0)
  for at in 0..lows.size { ends[digit.of(Entry.at(highs, lows, at))] += 1 }
  for bucket in 1..digit.buckets {
    heads[bucket] = ends[bucket - 1]
    ends[bucket] += ends[bucket - 1]
  }

  // Each swap settles one entry. The one that it displaces waits for the next sweep, so that no
  // swap has to wait for the one before it.
  var left = lows.size
  while left > 0 {
    for bucket, end in ends {
      start = heads[bucket]
      left -= end - start
      for at in start..end {
        edit head = heads[digit.of(Entry.at(highs, lows, at))]
        highs.swap(at, head)
        lows.swap(at, head)
        highs.prefetch(head + 8)  // The processor can't follow this many streams by itself.
        lows.prefetch(head + 8)
        head += 1
      }
    }
  }

  ends
}

fn is_sorted(highs: [Int], lows: [Int]) -> Bool {
  require highs.size == lows.size

  for at in 1..lows.size {
    if Entry.at(highs, lows, at).is_before(Entry.at(highs, lows, at - 1)) { return false }
  }

  true
}

// Returns an entry with the bits set that aren't the same in all of these.
fn differing_bits(highs: [Int], lows: [Int]) -> Entry {
  require highs.size == lows.size, lows.size > 0

  var high = 0, low = 0
  for at in 0..lows.size {
    high |= highs[at] ^ highs[0]
    low |= lows[at] ^ lows[0]
  }

  Entry.of_halves(high, low)
}

fn insertion_sort(edit highs: [Int], edit lows: [Int]) {
  require highs.size == lows.size

  for next in 1..lows.size {
    entry = Entry.at(highs, lows, next)
    var at = next
    while at > 0 and entry.is_before(Entry.at(highs, lows, at - 1)) {
      (highs[at], lows[at]) = (highs[at - 1], lows[at - 1])
      at -= 1
    }

    entry.store(edit highs, edit lows, at)
  }
}
