// Sorts entries from their most significant bits down. A large group is split in place by radix,
// and a part that fits the processor's cache is finished by a vector sort. Neither has to be
// stable, since an entry ends with its record's number.
part proofs/buckets

import sorted/numbers { sort_u64s }
import ./digit { Digit, lesser_digit_is_first }
import ./entries { Entry, entries_of }
import ./proofs/lists

// These were measured on one to five million entries. An entry takes 24 bytes of the buffers, and 8
// more if `sort_u64s` has no vectors to use, and all that has to stay under 1 MB.
pub const max_buffered = 30_000
const digit_bits = 9

// An insertion sort is faster up to here.
const max_inserted = 6

pub type RadixSorter { part: List<Entry>, numbers: List<u64> }

pub fn RadixSorter.new() -> RadixSorter { RadixSorter { part: [], numbers: [] } }

pub fn RadixSorter.sort(edit self, edit highs: [Int], edit lows: [Int]) {
  require highs.size == lows.size
  claim is_sorted_from(entries_of(highs, lows), entries_of(old highs, old lows))
  claim keeps_from(@numbers, old @numbers, lows.size)

  if lows.size <= max_inserted { return insertion_sort(edit highs, edit lows) }
  if is_sorted(highs, lows) { return }

  differing = differing_bits(highs, lows)

  // allow(may-not-terminate): each level's entries agree on more bits, and they have only 128.
  if lows.size <= max_buffered { return @sort_in_buffers(edit highs, edit lows, differing) }

  digit = Digit(differing, digit_bits)
  ends = split_in_place(edit highs, edit lows, digit)
  spec split = entries_of(highs, lows)

  var start = 0
  for bucket, end in ends {
    invariant start == bucket_start(ends, bucket), are_sorted_up_to(entries_of(highs, lows), start)
    invariant entries_of(highs, lows)[start..] == split[start..]
    invariant is_permutation(entries_of(highs, lows), entries_of(old highs, old lows))

    spec (were_highs, were_lows) = (highs, lows)
    @sort(edit highs[start..end], edit lows[start..end])
    proof cut_is_in_order(split, digit, differing, end)
    proof window_sorted(highs, lows, were_highs, were_lows, start, end)
    start = end
  }
}

// Sorts a number for each entry, which has the entry's bits from the first that differs, and then
// its position. Entries that agree on all the bits that fit are sorted again.
fn RadixSorter.sort_in_buffers(edit self, edit highs: [Int], edit lows: [Int], differing: Entry) {
  require highs.size == lows.size, lows.size > 1
  proved require differ_only_in(entries_of(highs, lows), differing)
  claim is_sorted_from(entries_of(highs, lows), entries_of(old highs, old lows))
  claim keeps_from(@numbers, old @numbers, lows.size)

  @part.reserve_exact(max(lows.size - @part.size, 0))  // Doubling could take them past 1 MB.
  @numbers.reserve_exact(max(lows.size - @numbers.size, 0))
  @part.grow_to(lows.size, Entry.zero())
  @numbers.grow_to(lows.size, 0)
  position_mask = sort_by_numbers(
    edit highs,
    edit lows,
    differing,
    edit @part[..lows.size],
    edit @numbers[..lows.size],
  )
  spec numbers = @numbers[..lows.size]
  spec split = entries_of(highs, lows)

  var start = 0
  while start < lows.size - 1 {
    invariant are_sorted_up_to(entries_of(highs, lows), start)
    invariant entries_of(highs, lows)[start..] == split[start..]
    invariant is_permutation(entries_of(highs, lows), entries_of(old highs, old lows))
    invariant keeps_from(@numbers, old @numbers, lows.size), keeps_from(@numbers, numbers, start)

    var end = start + 1
    while end < lows.size and (@numbers[end] ^ @numbers[start]) <= position_mask {
      invariant start < end <= lows.size,
        numbers[end - 1] | position_mask == numbers[start] | position_mask

      end += 1
    }

    proof if end < lows.size {
      mask_keeps_order(numbers[end], numbers[start], position_mask)
    }

    proof numbers_cut(split, numbers, position_mask, end)
    spec (were_highs, were_lows) = (highs, lows)

    // This reuses the buffers, but no further than `end`.
    if end - start > 1 { @sort(edit highs[start..end], edit lows[start..end]) }
    proof window_sorted(highs, lows, were_highs, were_lows, start, end)
    start = end
  }
}

// Leaves the entries in the order of their numbers, and returns the mask of a number's position.
inline fn sort_by_numbers(
  edit highs: [Int],
  edit lows: [Int],
  differing: Entry,
  edit part: [Entry],
  edit numbers: [u64],
) -> u64 {
  require highs.size == lows.size == part.size == numbers.size, lows.size > 1

  spec was = entries_of(old highs, old lows)
  proved require differ_only_in(was, differing)
  claim result & (result +% 1) == 0, is_permutation(entries_of(highs, lows), was)
  claim are_in_order_of(entries_of(highs, lows), numbers, result)

  position_mask = (u64(1) << (lows.size - 1).bit_width()) - 1
  shared_bits = differing.leading_zeros()
  for at in 0..lows.size {
    invariant every i in 0..at {
      part[i] == was[i]
        and is_number_of(numbers[i], was, shared_bits, position_mask)
        and numbers[i] & position_mask == i
    }

    part[at] = Entry.at(highs, lows, at)
    numbers[at] = (part[at].bits_from(shared_bits) & ~position_mask) | u64(at)
    proof number_has_both(part[at].bits_from(shared_bits), u64(at), position_mask)
  }

  spec unsorted = numbers
  sort_u64s(edit numbers)
  for at, number in numbers {
    part[Int(number & position_mask)].store(edit highs, edit lows, at)
  }

  proof numbers_sorted(entries_of(highs, lows), was, numbers, unsorted, differing, position_mask)
  position_mask
}

// Moves the entries to their buckets, and returns where each bucket ends.
fn split_in_place(edit highs: [Int], edit lows: [Int], digit: Digit) -> List<Int> {
  require highs.size == lows.size

  spec was = entries_of(old highs, old lows)
  claim is_permutation(entries_of(highs, lows), was), bucket_start(result, result.size) == lows.size
  claim every end in result { is_cut(digits_of(entries_of(highs, lows), digit), end) }

  var (heads, ends) = bucket_bounds(highs, lows, digit)

  // Each swap settles one entry. The one that it displaces waits for the next sweep, so that no
  // swap has to wait for the one before it.
  var left = lows.size
  while left > 0 {
    invariant is_splitting(entries_of(highs, lows), was, digit, heads, ends),
      left == ends.sum() - heads.sum()

    for bucket, end in ends {
      start = heads[bucket]
      left -= end - start
      for at in start..end {
        invariant is_splitting(entries_of(highs, lows), was, digit, heads, ends),
          heads[bucket] <= at <= end
        invariant left + end - at == ends.sum() - heads.sum()

        spec (entries, were_heads) = (entries_of(highs, lows), heads)
        edit head = heads[digit.of(Entry.at(highs, lows, at))]
        highs.swap(at, head)
        lows.swap(at, head)
        highs.prefetch(head + 8)  // The processor can't follow this many streams by itself.
        lows.prefetch(head + 8)
        head += 1
        proof split_goes_on(entries, was, digit, were_heads, ends, bucket, at)
      }
    }
  }

  proof split_is_done(entries_of(highs, lows), was, digit, heads, ends)
  ends
}

// Returns where each bucket will start, and where it will end.
fn bucket_bounds(highs: [Int], lows: [Int], digit: Digit) -> (List<Int>, List<Int>) {
  require highs.size == lows.size

  spec digits = digits_of(entries_of(highs, lows), digit)
  claim is_filling(digits, result.0, result.1), result.1.sum() - result.0.sum() == lows.size
  claim every b in 0..result.0.size { result.0[b] == bucket_start(result.1, b) }

  var ends = List.filled(digit.buckets, 0), heads = List.filled(digit.buckets, 0)
  for at in 0..lows.size {
    invariant ends.size == digit.buckets, ends.sum() == at
    invariant every b in 0..ends.size { ends[b] == digits[..at].count_of(b) }

    ends[digit.of(Entry.at(highs, lows, at))] += 1
  }

  spec counts = ends
  prove every b in 0..ends.size { counts[b] == digits.count_of(b) >= 0 }
  var total = 0
  for bucket in 0..digit.buckets {
    invariant ends.size == heads.size == counts.size, ends[bucket..] == counts[bucket..]
    invariant total == bucket_start(ends, bucket) == counts[..bucket].sum(), total >= 0
    invariant ends.sum() - heads.sum() == lows.size, every b in bucket..heads.size { heads[b] == 0 }
    invariant every b in 0..bucket {
      0 <= heads[b] == bucket_start(ends, b) and ends[b] == heads[b] + counts[b] <= total
    }

    heads[bucket] = total
    total += ends[bucket]
    ends[bucket] = total
  }

  (heads, ends)
}

fn is_sorted(highs: [Int], lows: [Int]) -> Bool {
  require highs.size == lows.size
  claim if result { are_sorted_up_to(entries_of(highs, lows), lows.size) }

  for at in 1..lows.size {
    if Entry.at(highs, lows, at).is_before(Entry.at(highs, lows, at - 1)) { return false }
  }

  true
}

// Returns an entry with the bits set that aren't the same in all of these.
fn differing_bits(highs: [Int], lows: [Int]) -> Entry {
  require highs.size == lows.size, lows.size > 0
  claim differ_only_in(entries_of(highs, lows), result)

  spec entries = entries_of(highs, lows)
  first = Entry.at(highs, lows, 0)
  var differing = Entry.zero()
  for at in 0..lows.size {
    invariant every i in 0..at { entries[i].differs_only_in(differing, first) }

    prove entries[at] == Entry.at(highs, lows, at)  // An importer's search needs this.
    differing = differing.with_differences(Entry.at(highs, lows, at), first)
  }

  differing
}

fn insertion_sort(edit highs: [Int], edit lows: [Int]) {
  require highs.size == lows.size

  spec was = entries_of(old highs, old lows)
  claim is_sorted_from(entries_of(highs, lows), was)

  for next in 1..lows.size {
    invariant every j in 0..min(next, lows.size) {
      every i in 0..j {
        not entries_of(highs, lows)[j].is_before(entries_of(highs, lows)[i])
      }
    }

    entry = Entry.at(highs, lows, next)
    var at = next
    while at > 0 and entry.is_before(Entry.at(highs, lows, at - 1)) {
      spec entries = entries_of(highs, lows).with_item_at(at, entry)

      invariant 0 <= at <= next, is_permutation(entries, was)
      invariant every j in 0..next + 1 {
        every i in 0..j { j == at or not entries[j].is_before(entries[i]) }
      }

      spec before = entries_of(highs, lows).with_item_at(at, entry)
      (highs[at], lows[at]) = (highs[at - 1], lows[at - 1])
      at -= 1
      prove entries_of(highs, lows).with_item_at(at, entry) == before.swapped(at, at + 1)
    }

    spec inserted = entries_of(highs, lows).with_item_at(at, entry)
    entry.store(edit highs, edit lows, at)
    prove entries_of(highs, lows) == inserted
  }
}

// The claims are written in terms of these definitions, which are never compiled.

pub spec fn is_sorted_from(entries: [Entry], was: [Entry]) -> Bool {
  is_permutation(entries, was) and are_sorted_up_to(entries, entries.size)
}

pub spec fn are_sorted_up_to(entries: [Entry], count: Int) -> Bool {
  lists.is_sorted_up_to(entries, count, (a, b) => not b.is_before(a))
}
