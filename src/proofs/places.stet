// The plain version of a key's place, and why places agree with keys. `words` are the prefixes'
// bytes, and a gap is the number of them that don't come after a key.
part of prefixes

// The prefixes are in order, and their places are those of the walk.
spec fn is_walk(words: [List<u8>], prefixes: [Prefix]) -> Bool {
  words.size == prefixes.size
    and words.size > 0
    and prefixes[0].sides[before].place == 0
    and (every i in 0..words.size {
      prefixes[i].sides[after].place == prefixes[i].sides[before].place + 2 * words[i].size
    })
    and every i in 1..words.size {
      parts_before(words[i - 1], words[i])
        and prefixes[i].sides[before].place
          == prefixes[i - 1].sides[after].place - 2 * shared_bytes(words[i - 1], words[i])
    }
}

spec fn is_gap(words: [List<u8>], key: [u8], gap: Int) -> Bool {
  0 <= gap <= words.size
    and (gap == 0 or not key.less(words[gap - 1]))
    and (gap == words.size or key.less(words[gap]))
}

spec fn gap_of(words: [List<u8>], key: [u8]) -> Int {
  opaque

  claim is_gap(words, key, result)

  words.find_where(word => key.less(word)) else words.size
}

// Returns how much a key has of one prefix, or -1 if there's no such prefix.
spec fn shared_with(words: [List<u8>], key: [u8], at: Int) -> Int {
  if 0 <= at < words.size { shared_bytes(key, words[at]) } else { -1 }
}

spec fn skipped_in(words: [List<u8>], key: [u8], gap: Int) -> Int {
  max(shared_with(words, key, gap - 1), shared_with(words, key, gap))
}

// The walk is either on its way back from the prefix before the gap, or on its way to the next.
spec fn place_in(words: [List<u8>], prefixes: [Prefix], key: [u8], gap: Int) -> Int {
  require 0 <= gap <= words.size, words.size == prefixes.size, words.size > 0

  left = shared_with(words, key, gap - 1)
  right = shared_with(words, key, gap)
  if left >= right {
    prefixes[gap - 1].sides[after].place - left
  } else {
    prefixes[gap].sides[before].place + right
  }
}

// Returns the place of the keys that start with a prefix.
spec fn tip(words: [List<u8>], prefixes: [Prefix], at: Int) -> Int {
  require 0 <= at < words.size, words.size == prefixes.size

  prefixes[at].sides[before].place + words[at].size
}

proof fn prefixes_rise(words: [List<u8>], prefixes: [Prefix], low: Int, high: Int) {
  require is_walk(words, prefixes), 0 <= low <= high < words.size
  decreases high - low
  claim not words[high].less(words[low])
  claim tip(words, prefixes, low) <= tip(words, prefixes, high)

  if low < high {
    prefixes_rise(words, prefixes, low, high - 1)
    next_byte_decides(words[high - 1], words[high])
  }
}

proof fn gaps_rise(words: [List<u8>], prefixes: [Prefix], a: [u8], b: [u8], i: Int, j: Int) {
  require is_walk(words, prefixes), is_gap(words, a, i), is_gap(words, b, j), not b.less(a)
  claim i <= j

  if j < i { prefixes_rise(words, prefixes, j, i - 1) }
}

proof fn places_lie_between_tips(words: [List<u8>], prefixes: [Prefix], key: [u8], gap: Int) {
  require is_walk(words, prefixes), is_gap(words, key, gap)
  claim gap == 0 or tip(words, prefixes, gap - 1) <= place_in(words, prefixes, key, gap)
  claim gap == words.size or place_in(words, prefixes, key, gap) < tip(words, prefixes, gap)

  // The key comes before the next prefix, so it can't have all of it.
  if gap < words.size { next_byte_decides(key, words[gap]) }
}

proof fn places_rise(words: [List<u8>], prefixes: [Prefix], a: [u8], b: [u8], i: Int, j: Int) {
  require is_walk(words, prefixes), is_gap(words, a, i), is_gap(words, b, j), not b.less(a)

  spec skipped = skipped_in(words, a, i)
  claim place_in(words, prefixes, a, i) <= place_in(words, prefixes, b, j)
  claim if place_in(words, prefixes, a, i) == place_in(words, prefixes, b, j) {
    skipped == skipped_in(words, b, j) and skipped <= shared_bytes(a, b)
  }

  gaps_rise(words, prefixes, a, b, i, j)
  if i < j {
    // Keys in different gaps have a prefix's tip between their places.
    places_lie_between_tips(words, prefixes, a, i)
    prefixes_rise(words, prefixes, i, j - 1)

    // The later key's place may be that tip, but the earlier key's is below it.
    places_lie_between_tips(words, prefixes, b, j)
  } else {
    if i > 0 { between(words[i - 1], a, b) }
    if i < words.size { between(a, b, words[i]) }
    if 0 < i < words.size {
      between(words[i - 1], a, words[i])
      between(words[i - 1], b, words[i])
    }
  }
}

spec fn are_stored(words: [List<u8>], prefixes: [Prefix], bytes: [u8]) -> Bool {
  words.size == prefixes.size and every i in 0..words.size {
    (i > 0 or prefixes[i].start == 0)
      and prefixes[i].size == words[i].size
      and appears_at(bytes, words[i], prefixes[i].start)
  }
}
