// Sorts a sample, and works out from neighboring keys which prefixes are worth skipping.
import ./entries { Layout, word_size }
import ./key_list { KeyList }
import ./prefixes { Builder, Prefixes, bytes_per_prefix, max_prefix_size }

// Two neighbors in the sample stand for many keys between them, which need the rest of the word. So
// their prefix is kept if it skips just this many more bytes.
const min_gain = 2

// A cluster is a set of keys that share this many more bytes with each other than with the rest,
// such as a folder's files. That leaves too little of the word to tell them apart.
const cluster_size = 5

// More prefixes slow every lookup, so those of lone keys have to spare this share of the records.
const min_lone_share = 0.03

// Looking keys up among several prefixes costs about as much as fetching this share of them again.
const lookup_cost = 0.04

// `shared` is how many bytes a key has of the next one. Both sizes leave out the bytes that no
// prefix can reach.
type Ranked { number: u32, size: u32, shared: u32 }

// The sample's keys, least first.
pub type Survey { ranking: List<Ranked> }

pub fn Survey.new(keys: KeyList) -> Survey {
  var numbers = List.filled_by(keys.count(), number => u32(number))
  numbers.sort_by(number => keys.key(number))
  Survey {
    ranking: List.filled_by(numbers.size, rank => {
      key = keys.key(numbers[rank]).first_items(max_prefix_size + word_size)
      shared = if numbers.get(rank + 1) is some(next) {
        key.common_prefix(keys.key(next)).size
      } else {
        0
      }

      Ranked {
        number: numbers[rank],
        size: u32(key.size),
        shared: u32(min(shared, max_prefix_size)),
      }
    }),
  }
}

// Estimates the share of all records whose clusters have just one key in the sample. By Good and
// Turing's rule, that's the share of the sample whose clusters have two.
pub fn Survey.lone_share(self) -> F64 {
  var pairs = 0, before = 0
  for rank in 1..@ranking.size {
    first = @ranking[rank - 1]
    outside = max(before, Int(@ranking[rank].shared))
    pairs += Int((first.shared >= outside + cluster_size) & (first.size > outside + word_size))
    before = first.shared
  }

  2.0 * F64(pairs) / F64(@ranking.size)
}

// Returns the size of the prefix that all the keys have, if it's the only one worth skipping. A
// pair of records is seldom in the sample, so that takes a large sample with hardly any ties.
fn Survey.sufficient_prefix(self, group_size: Int) -> Int? {
  var common = max_prefix_size
  for key in @ranking[..@ranking.size - 1] { common = min(common, Int(key.shared)) }

  ties = @ranking.count(key => key.shared >= common + word_size)
  tied_share = 2.0 * F64(ties + 1) * F64(group_size) / F64(@ranking.size).powi(2)
  if tied_share <= lookup_cost { common } else { none }
}

// Picks the prefixes that neighbors share. If many records are in clusters that were sampled only
// once, it adds those of lone keys, as far as `max_memory` allows. The keys that go on longest past
// their neighbors come first, since they're the likeliest to start a cluster.
pub fn Survey.prefixes(
  self,
  keys: KeyList,
  group_size: Int,
  layout: Layout,
  max_memory: Int,
) -> Prefixes {
  claim result.is_valid(), result.layout == layout

  var builder = Builder(layout)
  if @sufficient_prefix(group_size) is some(size) {
    builder.add(keys.key(0)[..size])
    return builder.finish()
  }

  var longest = 0
  for key in @ranking { longest = max(longest, Int(key.size)) }

  var min_lone_gain = if @lone_share() >= min_lone_share { min_gain } else { longest }
  var total = @total(min_lone_gain)
  while min_lone_gain < longest and total.memory() > max_memory {
    min_lone_gain += 1 + min_lone_gain / 8
    total = @total(min_lone_gain)
  }

  // The total also counts prefixes that later ones take over from. If it's still too much, they're
  // all neighbors' prefixes, and each one that stays has two keys of its own.
  if total.memory() > max_memory {
    total.count = min(total.count, keys.count() / 2)
    total.bytes = min(total.bytes, keys.byte_count() / 2)
  }

  builder.reserve(total.count, total.bytes)

  // allow(slow-guard): checking a prefix's order costs no more than adding it.
  @each_prefix(min_lone_gain, (number, size) => builder.add(keys.key(number)[..size]))
  builder.finish()
}

type Total { count: Int = 0, bytes: Int = 0 }

fn Total.memory(self) -> Int { @bytes + @count * bytes_per_prefix }

fn Survey.total(self, min_lone_gain: Int) -> Total {
  var total = Total {}
  @each_prefix(min_lone_gain, (_, size) => {
    total.count += 1
    total.bytes += size
  })

  total
}

// Visits each prefix in order, as a key's number and a size.
fn Survey.each_prefix(self, min_lone_gain: Int, visit: fn(Int, Int)) {
  // `covered` is how much of this key the last prefix has. The first prefix is kept however short
  // it is, so that a prefix that all the keys share is always skipped.
  var covered = -min_gain
  for key in @ranking {
    shared = Int(key.shared)
    all_but_a_word = Int(key.size) - word_size
    size = max(
      if shared >= covered + min_gain { shared } else { covered },
      if all_but_a_word >= max(covered, 0) + min_lone_gain { all_but_a_word } else { covered },
    )

    if size > covered { visit(key.number, size) }
    covered = min(size, shared)
  }
}
