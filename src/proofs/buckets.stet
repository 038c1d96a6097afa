// Why the radix sort's steps keep every entry, and put them in order.
part of radix

// Whether a buffer still has what it had from `start` on.
spec fn keeps_from(now: [u64], was: [u64], start: Int) -> Bool {
  now.size >= was.size and start >= 0 and every i in start..was.size { now[i] == was[i] }
}

spec fn differ_only_in(entries: [Entry], bits: Entry) -> Bool {
  every a in entries {
    every b in entries { a.differs_only_in(bits, b) }
  }
}

// A part of the two lists was sorted, and nothing after it belongs before any of it.
proof fn window_sorted(
  highs: [Int],
  lows: [Int],
  old_highs: [Int],
  old_lows: [Int],
  start: Int,
  end: Int,
) {
  require 0 <= start <= end <= lows.size, lows.size == highs.size == old_lows.size == old_highs.size
  require highs[..start] == old_highs[..start], highs[end..] == old_highs[end..]
  require lows[..start] == old_lows[..start], lows[end..] == old_lows[end..]

  spec now = entries_of(highs, lows)
  spec was = entries_of(old_highs, old_lows)
  spec part = entries_of(highs[start..end], lows[start..end])

  require is_sorted_from(part, entries_of(old_highs[start..end], old_lows[start..end]))
  require are_sorted_up_to(was, start)
  require every i in start..end {
    every j in end..was.size { was[i].is_before(was[j]) }
  }

  claim is_permutation(now, was), are_sorted_up_to(now, end), now[end..] == was[end..]

  prove part == now[start..end]
  prove entries_of(old_highs[start..end], old_lows[start..end]) == was[start..end]
  lists.part_reordered(now, was, start, end)
}

spec fn entry_for(number: u64, entries: [Entry], mask: u64) -> Entry {
  entries.get(Int.wrap(number & mask)) else Entry.zero()
}

// Whether a number has an entry's position, under that entry's bits.
spec fn is_number_of(number: u64, entries: [Entry], skipped: Int, mask: u64) -> Bool {
  0 <= skipped < 128
    and number & mask < entries.size
    and number | mask == entry_for(number, entries, mask).bits_from(skipped) | mask
}

proof fn number_has_both(bits: u64, position: u64, mask: u64) {
  require mask & (mask +% 1) == 0, position <= mask

  spec number = (bits & ~mask) | position
  claim number & mask == position, number | mask == bits | mask by bits
}

// Whether the numbers are in order, and so are any two entries whose numbers' top bits differ.
spec fn are_in_order_of(entries: [Entry], numbers: [u64], mask: u64) -> Bool {
  entries.size == numbers.size and every j in 0..numbers.size {
    every i in 0..j {
      numbers[i] | mask <= numbers[j] | mask
        and (numbers[i] | mask == numbers[j] | mask or entries[i].is_before(entries[j]))
    }
  }
}

proof fn numbers_sorted(
  entries: [Entry],
  was: [Entry],
  numbers: [u64],
  unsorted: [u64],
  differing: Entry,
  mask: u64,
) {
  require entries.size == was.size == numbers.size == unsorted.size, was.size <= Size.max_items()
  require mask & (mask +% 1) == 0
  require differ_only_in(was, differing), is_permutation(numbers, unsorted)
  require every i in 1..numbers.size { numbers[i - 1] <= numbers[i] }
  require every i in 0..was.size {
    is_number_of(unsorted[i], was, differing.leading_zeros(), mask) and unsorted[i] & mask == i
  }

  require every i in 0..was.size { entries[i] == entry_for(numbers[i], was, mask) }
  claim is_permutation(entries, was), are_in_order_of(entries, numbers, mask)

  prove entries == numbers.map(number => entry_for(number, was, mask))

  // Without this step, an importer's search runs out before it proves the next.
  prove every i in 0..was.size { was[i] == entry_for(unsorted[i], was, mask) }

  prove was == unsorted.map(number => entry_for(number, was, mask))

  prove every j in 0..numbers.size {
    every i in 0..j { numbers[i] <= numbers[j] }
  }

  prove every j in 0..numbers.size {
    every i in 0..j {
      numbers[i] | mask <= numbers[j] | mask
        and (numbers[i] | mask == numbers[j] | mask or entries[i].is_before(entries[j]))
    }
  } by {
    lesser_bits_are_first(entries[i], entries[j], differing, mask)
  }
}

// Whether all the entries before `end` come before all those after it.
spec fn is_in_order_at(entries: [Entry], end: Int) -> Bool {
  0 <= end <= entries.size and every i in 0..end {
    every j in end..entries.size { entries[i].is_before(entries[j]) }
  }
}

proof fn numbers_cut(entries: [Entry], numbers: [u64], mask: u64, end: Int) {
  require are_in_order_of(entries, numbers, mask), 0 < end <= numbers.size
  require end == numbers.size or numbers[end - 1] | mask != numbers[end] | mask
  claim is_in_order_at(entries, end)
}

// A number's top bits are in the order of the entries that they're taken from.
proof fn lesser_bits_are_first(a: Entry, b: Entry, differing: Entry, mask: u64) {
  require a.differs_only_in(differing, b), differing.leading_zeros() < 128, mask & (mask +% 1) == 0

  spec skipped = differing.leading_zeros()
  claim if a.bits_from(skipped) | mask < b.bits_from(skipped) | mask { a.is_before(b) }

  mask_keeps_order(b.bits_from(skipped), a.bits_from(skipped), mask)
  if differing.high != 0 {
    high_bits_decide(a, b, skipped)
  } else {
    low_bits_decide(a.low, b.low, skipped - 64)
  }
}

proof fn high_bits_decide(a: Entry, b: Entry, skipped: Int) {
  require 0 <= skipped < 64, (a.high ^ b.high) >> (63 - skipped) <= 1
  claim if a.bits_from(skipped) < b.bits_from(skipped) { a.is_before(b) } by bits
}

proof fn low_bits_decide(a: u64, b: u64, skipped: Int) {
  require 0 <= skipped < 64, (a ^ b) >> (63 - skipped) <= 1
  claim if a <<% skipped < b <<% skipped { a < b } by bits
}

proof fn mask_keeps_order(a: u64, b: u64, mask: u64) {
  require mask & (mask +% 1) == 0
  claim if a <= b { a | mask <= b | mask } by bits
  claim (a ^ b <= mask) == (a | mask == b | mask) by bits
}

spec fn digits_of(entries: [Entry], digit: Digit) -> [Int] {
  entries.map(entry => digit.value(entry))
}

spec fn bucket_start(ends: [Int], bucket: Int) -> Int {
  require 0 <= bucket <= ends.size

  if bucket == 0 { 0 } else { ends[bucket - 1] }
}

// Each bucket has just the room for its digits, and is filled up to its head.
spec fn is_filling(digits: [Int], heads: [Int], ends: [Int]) -> Bool {
  heads.size == ends.size
    and bucket_start(ends, ends.size) == digits.size
    and (every b in 0..ends.size {
      every a in 0..b { ends[a] <= ends[b] }
    })
    and every b in 0..ends.size {
      0 <= bucket_start(ends, b) <= heads[b] <= ends[b] <= digits.size
        and ends[b] - bucket_start(ends, b) == digits.count_of(b)
        and every i in bucket_start(ends, b)..heads[b] { digits[i] == b }
    }
}

proof fn run_is_counted(digits: [Int], start: Int, end: Int, other: Int, digit: Int) {
  require 0 <= start <= end <= digits.size, every i in start..end { digits[i] == digit }
  require 0 <= other < start or end <= other < digits.size, digits[other] == digit
  claim digits.count_of(digit) > end - start

  prove digits[start..end].count_of(digit) == end - start
  prove if other < start { digits[..start].count_of(digit) > 0 }
}

// An entry that isn't settled has room in its bucket.
proof fn swap_settles(digits: [Int], heads: [Int], ends: [Int], bucket: Int, at: Int) {
  require is_filling(digits, heads, ends),
    0 <= bucket < ends.size,
    heads[bucket] <= at < ends[bucket]

  spec digit = digits[at]

  require 0 <= digit < ends.size

  claim 0 <= heads[digit] < ends[digit] <= digits.size
  claim is_filling(
    digits.swapped(at, heads[digit]),
    heads.with_item_at(digit, heads[digit] + 1),
    ends,
  )

  if heads[digit] == ends[digit] {
    run_is_counted(digits, bucket_start(ends, digit), ends[digit], at, digit)
  }
}

// Whether all the digits before `end` are less than all those after it.
spec fn is_cut(digits: [Int], end: Int) -> Bool {
  0 <= end <= digits.size and every i in 0..end {
    every j in end..digits.size { digits[i] < digits[j] }
  }
}

proof fn full_buckets_are_cut(digits: [Int], ends: [Int], bucket: Int) {
  require is_filling(digits, ends, ends), 0 <= bucket < ends.size
  claim is_cut(digits, ends[bucket])

  prove every b in 0..bucket + 1 {
    every i in 0..ends[b] { digits[i] <= bucket }
  }

  prove every b in bucket..ends.size {
    every i in ends[bucket]..ends[b] { digits[i] > bucket }
  }
}

spec fn is_splitting(
  entries: [Entry],
  was: [Entry],
  digit: Digit,
  heads: [Int],
  ends: [Int],
) -> Bool {
  opaque

  claim if result {
    heads.size == ends.size and every b in 0..ends.size { heads[b] <= ends[b] }
  }

  is_permutation(entries, was) and is_filling(digits_of(entries, digit), heads, ends)
}

proof fn split_goes_on(
  entries: [Entry],
  was: [Entry],
  digit: Digit,
  heads: [Int],
  ends: [Int],
  bucket: Int,
  at: Int,
) {
  require is_splitting(entries, was, digit, heads, ends), 0 <= bucket < ends.size
  require heads[bucket] <= at < ends[bucket], 0 <= at < entries.size

  spec own = digit.value(entries[at])

  require 0 <= own < ends.size, 0 <= heads[own] < entries.size

  claim is_splitting(
    entries.swapped(at, heads[own]),
    was,
    digit,
    heads.with_item_at(own, heads[own] + 1),
    ends,
  )

  swap_settles(digits_of(entries, digit), heads, ends, bucket, at)
}

proof fn split_is_done(entries: [Entry], was: [Entry], digit: Digit, heads: [Int], ends: [Int]) {
  require is_splitting(entries, was, digit, heads, ends), ends.sum() <= heads.sum()
  claim is_permutation(entries, was), bucket_start(ends, ends.size) == entries.size
  claim every b in 0..ends.size { is_cut(digits_of(entries, digit), ends[b]) } by {
    full_buckets_are_cut(digits_of(entries, digit), ends, b)
  }
}

proof fn cut_is_in_order(entries: [Entry], digit: Digit, differing: Entry, end: Int) {
  require digit.is_top_of(differing), differ_only_in(entries, differing)
  require is_cut(digits_of(entries, digit), end)
  claim is_in_order_at(entries, end)

  prove every i in 0..end {
    every j in end..entries.size { entries[i].is_before(entries[j]) }
  } by {
    lesser_digit_is_first(digit, differing, entries[i], entries[j])
  }
}
