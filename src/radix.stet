// A radix sort of entries, from the most significant digit down. A large group is split in place,
// and a part that fits the processor's cache is finished in two small buffers. It needn't be
// stable, since an entry ends with its record's number.
import ./digit { Digit }
import ./entries { Entry }

// These were measured on one to five million entries.
const max_buffered = 1 << 14
const in_place_digit_bits = 10
const buffered_digit_bits = 12

// An insertion sort is faster up to here.
const max_inserted = 24

// `bounds` is a stack, which has the buckets of each pass that's under way.
pub type RadixSorter { bounds: List<Int>, part: List<Entry>, scratch: List<Entry> }

pub fn RadixSorter.new() -> RadixSorter { RadixSorter { bounds: [], part: [], scratch: [] } }

// No two entries may have the same record number.
pub fn RadixSorter.sort(edit self, edit highs: [Int], edit lows: [Int]) {
  require highs.size == lows.size

  if is_sorted(lows.size, at => Entry.at(highs, lows, at)) { return }
  if lows.size <= max_buffered { return @sort_in_buffers(edit highs, edit lows) }

  digit = Digit(lows.size, at => Entry.at(highs, lows, at), in_place_digit_bits)
  var start = 0
  for end in split_in_place(edit highs, edit lows, digit) {
    // allow(may-not-terminate): a bucket's entries agree on the digit's bits, and have only 128.
    @sort(edit highs[start..end], edit lows[start..end])
    start = end
  }
}

fn RadixSorter.sort_in_buffers(edit self, edit highs: [Int], edit lows: [Int]) {
  require highs.size == lows.size

  @part.grow_to(lows.size, Entry.zero())
  @scratch.grow_to(lows.size, Entry.zero())
  edit part = @part[..lows.size]
  for at, edit entry in part { entry = Entry.at(highs, lows, at) }
  sort_part(edit part, edit @scratch[..lows.size], edit @bounds)
  for at, entry in part { entry.store(edit highs, edit lows, at) }
}

// Moves the entries to their buckets, and returns where each bucket ends.
fn split_in_place(edit highs: [Int], edit lows: [Int], digit: Digit) -> List<Int> {
  require highs.size == lows.size

  var heads = List.filled(digit.buckets, 0)
  for at in 0..lows.size { heads[digit.of(Entry.at(highs, lows, at))] += 1 }

  var ends = copy heads
  counts_to_starts(edit heads)
  for bucket, edit end in ends { end += heads[bucket] }

  // Each swap settles one entry. The one that it displaces waits for the next sweep, so that no
  // swap has to wait for the one before it.
  var left = lows.size
  while left > 0 {
    for bucket, end in ends {
      start = heads[bucket]
      left -= end - start
      for at in start..end {
        edit head = heads[digit.of(Entry.at(highs, lows, at))]
        highs.swap(at, head)
        lows.swap(at, head)
        highs.prefetch(head + 8)  // The processor can't follow this many streams by itself.
        lows.prefetch(head + 8)
        head += 1
      }
    }
  }

  ends
}

fn sort_part(edit part: [Entry], edit scratch: [Entry], edit bounds: List<Int>) {
  require scratch.size == part.size

  if is_sorted(part.size, at => part[at]) { return }

  // There are about enough buckets for each entry to have its own.
  digit = Digit(part.size, at => part[at], min(part.size.bit_width(), buffered_digit_bits))
  first = bounds.size
  bounds.grow_by(digit.buckets, 0)
  distribute(part, digit, edit bounds[first..], edit scratch)
  part.copy_from(scratch)

  // Small buckets are left for one insertion sort over each stretch of them, which saves a call and
  // a mispredicted branch for each.
  var start = 0, sorted_to = 0
  for bucket in 0..digit.buckets {
    end = bounds[first + bucket]
    if end - start > max_inserted {
      insertion_sort(edit part[sorted_to..start])

      // allow(may-not-terminate): a bucket's entries agree on the digit's bits, and have only 128.
      sort_part(edit part[start..end], edit scratch[start..end], edit bounds)
      sorted_to = end
    }

    start = end
  }

  insertion_sort(edit part[sorted_to..])
  bounds.truncate(first)
}

// Copies the entries to their buckets, and leaves in `bounds` where each bucket ends.
fn distribute(part: [Entry], digit: Digit, edit bounds: [Int], edit buckets: [Entry]) {
  for entry in part { bounds[digit.of(entry)] += 1 }
  counts_to_starts(edit bounds)
  for entry in part {
    edit next = bounds[digit.of(entry)]
    buckets[next] = entry
    next += 1
  }
}

fn counts_to_starts(edit counts: [Int]) {
  var start = 0
  for edit count in counts { (count, start) = (start, start + count) }
}

inline fn is_sorted(count: Int, entry_at: fn(Int) -> Entry) -> Bool {
  for at in 1..count {
    if entry_at(at).is_before(entry_at(at - 1)) { return false }
  }

  true
}

fn insertion_sort(edit part: [Entry]) {
  for next in 1..part.size {
    entry = part[next]
    var at = next
    while at > 0 and entry.is_before(part[at - 1]) {
      part[at] = part[at - 1]
      at -= 1
    }

    part[at] = entry
  }
}
