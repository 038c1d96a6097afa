// Why a round puts its records in order, once each of its ties is sorted.
part of sorter

spec fn records_of(layout: Layout, entries: [Entry]) -> [Int] {
  entries.map(entry => layout.record(entry))
}

// Entries that aren't tied are in the order of their keys, and finished ties have equal keys.
spec fn agree(layout: Layout, keys: [List<u8>], a: Entry, b: Entry) -> Bool {
  (key_a, key_b) = (key_of(keys, layout.record(a)), key_of(keys, layout.record(b)))
  if layout.are_tied(a, b) {
    key_a == key_b or not layout.is_whole_key(a)
  } else {
    b.is_before(a) or key_a.less(key_b)
  }
}

spec fn all_agree(layout: Layout, keys: [List<u8>], entries: [Entry]) -> Bool {
  opaque

  every a in entries {
    every b in entries { agree(layout, keys, a, b) }
  }
}

proof fn entries_agree(prefixes: Prefixes, keys: [List<u8>], sorted: [Entry], unsorted: [Entry]) {
  require is_permutation(sorted, unsorted),
    every entry in unsorted { is_entry(prefixes, keys, entry) }
  claim all_agree(prefixes.layout, keys, sorted)

  spec layout = prefixes.layout
  prove every a in sorted {
    every b in sorted { agree(layout, keys, a, b) }
  } by {
    (i, j) = (layout.record(a), layout.record(b))
    any_prefixes_keep_the_order(prefixes, a, b, key_of(keys, i), key_of(keys, j), i, j)
  }
}

// Whether the entries from `start` to `end` are tied, and the next isn't tied with them.
spec fn is_tie(layout: Layout, entries: [Entry], start: Int, end: Int) -> Bool {
  0 <= start < end <= entries.size
    and (every at in start..end { layout.are_tied(entries[at], entries[start]) })
    and (end == entries.size or not layout.are_tied(entries[end], entries[start]))
}

proof fn tie_is_rising(layout: Layout, entries: [Entry], start: Int, end: Int) {
  require are_sorted_up_to(entries, entries.size), is_tie(layout, entries, start, end)
  claim are_rising(records_of(layout, entries)[start..end])
}

proof fn finished_tie_is_in_order(
  layout: Layout,
  keys: [List<u8>],
  entries: [Entry],
  start: Int,
  end: Int,
) {
  require are_sorted_up_to(entries, entries.size), is_tie(layout, entries, start, end)
  require all_agree(layout, keys, entries), end - start == 1 or layout.is_whole_key(entries[start])
  claim are_in_order(keys, records_of(layout, entries)[start..end])
}

// Returns the records that are done, and then those of the entries that are left.
spec fn so_far(group: [Int], records: [Int], done: Int) -> [Int] {
  opaque

  require 0 <= done <= group.size == records.size
  claim result.size == records.size,
    if done == 0 { result == records },
    if done == group.size { result == group }

  group[..done] + records[done..]
}

proof fn tie_reordered(
  group: [Int],
  unpacked: [Int],
  was: [Int],
  records: [Int],
  start: Int,
  end: Int,
) {
  require group.size == unpacked.size == was.size == records.size, 0 <= start <= end <= group.size
  require group[..start] == was[..start], unpacked[start..end] == records[start..end]
  require is_permutation(group[start..end], unpacked[start..end])

  spec before = so_far(was, records, start)
  spec now = so_far(group, records, end)
  claim lists.is_reordered(now, before, start, end), is_permutation(now, before)
  claim now[start..end] == group[start..end], before[start..] == records[start..]
}

// `was` and `now` are the round's records before and after one of its ties was sorted.
proof fn tie_sorted(
  layout: Layout,
  keys: [List<u8>],
  entries: [Entry],
  now: [Int],
  was: [Int],
  start: Int,
  end: Int,
) {
  require are_sorted_up_to(entries, entries.size), is_tie(layout, entries, start, end)
  require all_agree(layout, keys, entries), lists.is_reordered(now, was, start, end)
  require was[start..] == records_of(layout, entries)[start..]
  require are_in_order_up_to(keys, was, start), are_in_order(keys, now[start..end])
  claim are_in_order_up_to(keys, now, end)

  prove every i in start..end {
    every j in end..was.size { precedes(keys, was[i], was[j]) }
  }
}

// The most fetches that a group can take for each of its records.
spec fn max_fetches(size: Int, poor_rounds: Int) -> Int {
  if size <= max_held { 1 } else { 2 + log8(size) - poor_rounds }
}

proof fn merge_is_within_limit(size: Int, poor_rounds: Int) {
  require size >= 0, poor_rounds <= max_poor_rounds
  claim max_fetches(size, poor_rounds) >= 1
  claim size * merge.passes(size) <= size * max_fetches(size, poor_rounds)
}

// A tie has either had another poor round, or is at most an eighth of its group.
proof fn tie_is_within_limit(size: Int, poor_rounds: Int, tied: Int, poor: Int) {
  require size > max_held, poor_rounds < max_poor_rounds, 0 <= tied <= size
  require poor == poor_rounds + Int(tied * poor_share > size)
  claim tied * max_fetches(tied, poor) <= tied * (max_fetches(size, poor_rounds) - 1)
}

proof fn fetches_add_up(start: Int, end: Int, each: Int, more: Int) {
  require start <= end, each >= 0, more == 0 or more <= (end - start) * each
  claim start * each + more <= end * each
}
