// Why a merge marks just the records that repeat a key.
part of merge

spec fn without_mark(merged: Int) -> Int {
  opaque
  merged.floor_div(2)
}

spec fn has_mark(merged: Int) -> Bool {
  opaque
  merged.floor_mod(2) == 1
}

spec fn unmarked(merged: [Int]) -> [Int] {
  opaque

  claim result.size == merged.size
  claim every i in 0..merged.size { result[i] == without_mark(merged[i]) }

  merged.map(item => without_mark(item))
}

spec fn starts_unmarked(merged: [Int], count: Int) -> Bool {
  count == 0 or (merged.size > 0 and not has_mark(merged[0]))
}

// `order` is the records that have been merged.
spec fn are_marked(keys: [List<u8>], order: [Int], merged: [Int]) -> Bool {
  order.size <= merged.size
    and every at in 0..order.size { has_mark(merged[at]) == is_repeat_at(keys, order, at) }
}

// The next record is a repeat just when the last one's key is still held.
spec fn is_marked_so_far(
  keys: [List<u8>],
  order: [Int],
  merged: [Int],
  held: HeldKeys,
  is_repeat: Bool,
) -> Bool {
  opaque

  are_marked(keys, order, merged)
    and is_repeat == (order.last() is some(last) and held.has_key(key_of(keys, last)))
}

proof fn mark_added(
  keys: [List<u8>],
  order: [Int],
  record: Int,
  was: [Int],
  now: [Int],
  was_held: HeldKeys,
  held: HeldKeys,
  was_repeat: Bool,
  is_repeat: Bool,
) {
  require is_marked_so_far(keys, order, was, was_held, was_repeat),
    order.size < now.size == was.size
  require now[..order.size] == was[..order.size], has_mark(now[order.size]) == was_repeat
  require is_repeat == held.has_key(key_of(keys, record))
  require if order.last() is some(last) {
    was_held.has_key(key_of(keys, last)) == (key_of(keys, last) == key_of(keys, record))
  }

  claim is_marked_so_far(keys, order + [record], now, held, is_repeat)
}

// Runs of one record are in order as they're ranked, and their repeats are the ranking's.
proof fn ranking_is_merged(
  keys: [List<u8>],
  runs: [Int],
  held: HeldKeys,
  merged: [Int],
  needs_repeats: Bool,
) {
  require has_runs(keys, runs, 1), held.has_keys(keys, runs.size, runs, 1)
  require merged.size == runs.size == held.ranking.size
  require every i in 0..merged.size {
    held.ranking[i] < runs.size
      and without_mark(merged[i]) == runs[held.ranking[i]]
      and has_mark(merged[i]) == (needs_repeats and held.is_repeat(i))
  }

  spec order = unmarked(merged)
  claim are_in_order(keys, order), are_marked(keys, order, merged) or not needs_repeats
}
