// Why a lookup finds the plain version's place.
part of prefixes

// Each side has the depth where its prefix parts from the neighbor there.
spec fn has_depths(words: [List<u8>], prefixes: [Prefix]) -> Bool {
  words.size == prefixes.size
    and words.size > 0
    and prefixes[0].sides[before].depth == 0
    and prefixes[words.size - 1].sides[after].depth == 0
    and every i in 1..words.size {
      prefixes[i].sides[before].depth == shared_digits(words[i - 1], words[i]) + 1
        and prefixes[i - 1].sides[after].depth == prefixes[i].sides[before].depth
    }
}

// Whether `to` is on one side of `from`, and no two neighbors between them part until past `depth`.
spec fn agree_past(prefixes: [Prefix], from: Int, to: Int, side: Int, depth: Int) -> Bool {
  if side == after {
    0 <= from <= to < prefixes.size
      and every i in from..to { prefixes[i].sides[after].depth > depth }
  } else {
    0 <= to <= from < prefixes.size
      and every i in to + 1..from + 1 { prefixes[i].sides[before].depth > depth }
  }
}

// The skips on one side of these prefixes don't pass any that part sooner than their own neighbors.
spec fn are_linked(prefixes: [Prefix], side: Int, from: Int, to: Int) -> Bool {
  0 <= from and to <= prefixes.size and 0 <= side <= 1 and every at in from..to {
    own = prefixes[at].sides[side]
    own.depth == 0 or agree_past(prefixes, at, own.skip, side, own.depth - 1)
  }
}

// Only the skips may differ, and only on one side.
spec fn are_relinked(now: [Prefix], was: [Prefix], side: Int) -> Bool {
  now.size == was.size and 0 <= side <= 1 and every i in 0..now.size {
    now[i].start == was[i].start
      and now[i].size == was[i].size
      and now[i].sides[1 - side] == was[i].sides[1 - side]
      and now[i].sides[side].depth == was[i].sides[side].depth
      and now[i].sides[side].place == was[i].sides[side].place
  }
}

proof fn ends_agree(words: [List<u8>], prefixes: [Prefix], low: Int, high: Int, depth: Int) {
  require has_depths(words, prefixes), agree_past(prefixes, low, high, after, depth), low < high
  decreases high - low
  claim shared_digits(words[low], words[high]) >= depth

  if low < high - 1 { ends_agree(words, prefixes, low, high - 1, depth) }
}

// Whether a key's digits lead to the prefixes from `low` to `high`, at each fork above them.
spec fn leads_to(words: [List<u8>], prefixes: [Prefix], key: [u8], low: Int, high: Int) -> Bool {
  0 <= low <= high < words.size == prefixes.size
    and (every i in high..words.size - 1 {
      depth = prefixes[i].sides[after].depth
      if agree_past(prefixes, high, i, after, depth) {
        digit_at(key, depth) < digit_at(words[i + 1], depth)
      }
    })
    and every i in 1..low + 1 {
      depth = prefixes[i].sides[before].depth
      if agree_past(prefixes, low, i, before, depth) and depth <= 2 * key.size {
        digit_at(key, depth) >= digit_at(words[i], depth)
      }
    }
}

// A key that parts from the prefix that it leads to, or ends within it, is next to the last prefix
// that it passes on that side.
proof fn passed_prefix_is_next(
  words: [List<u8>],
  prefixes: [Prefix],
  key: [u8],
  nearest: Int,
  passed: Int,
  side: Int,
  depth: Int,
) {
  require is_walk(words, prefixes), has_depths(words, prefixes)
  require leads_to(words, prefixes, key, nearest, nearest)

  spec shared = shared_bytes(key, words[nearest])

  require shared < words[nearest].size, side == Int(not key.less(words[nearest]))
  require depth == shared_digits(key, words[nearest]) + Int(shared < key.size)
  require agree_past(prefixes, nearest, passed, side, depth)
  require prefixes[passed].sides[side].depth <= depth

  claim is_gap(words, key, passed + side)
  claim shared_with(words, key, passed) == shared
  claim shared_with(words, key, passed + 2 * side - 1) <= shared

  spec neighbor = passed + 2 * side - 1
  next_digit_decides(key, words[nearest])
  next_digit_decides(key, words[passed])
  if passed != nearest {
    ends_agree(words, prefixes, min(nearest, passed), max(nearest, passed), depth)
  }

  prove shared_digits(key, words[passed]) == shared_digits(key, words[nearest])
  prove key.less(words[passed]) == key.less(words[nearest])
  if 0 <= neighbor < words.size {
    next_byte_decides(words[passed + side - 1], words[passed + side])
    next_digit_decides(words[passed], words[neighbor])
    next_digit_decides(words[neighbor], words[passed])
    next_digit_decides(key, words[neighbor])
    triangle(key, words[passed], words[neighbor])
    prove shared_digits(key, words[neighbor]) == prefixes[passed].sides[side].depth - 1
  }
}

// A key that starts with a prefix is just after it.
proof fn whole_prefix_is_next(words: [List<u8>], prefixes: [Prefix], key: [u8], at: Int) {
  require is_walk(words, prefixes), 0 <= at < words.size
  require shared_bytes(key, words[at]) == words[at].size
  claim is_gap(words, key, at + 1)
  claim shared_with(words, key, at + 1) < words[at].size

  if at + 1 < words.size { next_byte_decides(key, words[at + 1]) }
}

// A key's place can be counted from whichever neighbor it has most of.
proof fn place_from_neighbor(set: Prefixes, key: [u8], neighbor: Int, side: Int) {
  require set.is_valid(), 0 <= neighbor < set.words.size, 0 <= side <= 1
  require is_gap(set.words, key, neighbor + side)

  spec shared = shared_bytes(key, set.words[neighbor])

  require shared_with(set.words, key, neighbor + 2 * side - 1) <= shared

  claim set.skipped(key) == shared
  claim set.place_of(key) == set.prefixes[neighbor].sides[side].place + shared * (1 - 2 * side)

  spec gap = gap_of(set.words, key)
  gaps_rise(set.words, set.prefixes, key, key, gap, neighbor + side)
  gaps_rise(set.words, set.prefixes, key, key, neighbor + side, gap)
  if 0 < gap < set.words.size { between(set.words[gap - 1], key, set.words[gap]) }
}
