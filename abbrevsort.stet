// Sorts records whose keys are costly to get, and asks for each key as few times as it can.

pub module

part src/proofs/pages

import ./src/entries { max_record_bits }
import ./src/fetcher { Fetcher, call_fetch, gave }
import ./src/goal { Goal }
import ./src/proofs/levels { log8 }
import ./src/proofs/lists
import ./src/proofs/order { could_be_repeats, key_of }
import ./src/proofs/ranks { are_ranked_up_to }
import ./src/sorter

// A record's number is stored in 40 bits. Sorting this many would take 16 TiB of memory.
pub type RecordCount = Int where 0 <= it <= 1 << max_record_bits

// `:ascending` puts the smallest key first, and `:descending` the largest.
//
// This has to be declared here, though src/proofs/ranks.stet then imports it back. If it were an
// alias of a private module's type, an importer couldn't export it to most languages.
pub type Direction = ascending | descending

// `order` lists the records' numbers, sorted by key. `fetches` counts the calls of `fetch`.
pub data Sorted { order: List<Int>, fetches: Int }

// Sorts the records numbered from 0 up to `count` by their keys, which compare as unsigned bytes.
// Records with equal keys stay in order, in either direction.
//
// `fetch` is given a record's number and an empty list, and adds that record's whole key to the
// list. It should give the same bytes each time. If it fails, the sort stops with that failure.
pub fn sort<E>(
  count: RecordCount,
  fetch: fn(Int, edit List<u8>) fails E,
  direction: Direction = :ascending,
) -> Sorted fails E {
  // These hold whatever keys `fetch` gives. `call_fetch` is the one line that calls it.
  claim before call_fetch(record, _, _) { 0 <= record < count }
  claim never uses call_fetch except [Fetcher.get]
  claim if succeeds { is_permutation(result.order, range_list(0, count)) }
  claim if succeeds { result.fetches == call_fetch.calls.size }
  claim if succeeds { result.fetches <= count * (2 + log8(count)) }

  // If `fetch` gave each record its key from some list, the order is that list's.
  claim if succeeds {
    every keys: List<List<u8>> {
      if keys.size == count and gave(keys) { is_stable_order_in(direction, keys, result.order) }
    }
  }

  outcome = sort_for(:order, count, direction, fetch)
  Sorted { order: outcome.records, fetches: outcome.fetches }
}

// How many records to skip or to take. It may be more than there are.
pub type Amount = Int where it >= 0

// `records` is a stretch of the order. `ranks` has a number for each of them, which is how many of
// all the records have smaller keys, or larger ones if descending. `fetches` counts the calls of
// `fetch`.
pub data Page { records: List<Int>, ranks: List<Int>, fetches: Int }

// Returns up to `limit` records of the order that `sort` gives, from position `skip` on. It takes
// `count`, `fetch` and `direction` as `sort` does, and fetches no record more often.
//
// If `with_ties`, the page goes on to every later record whose key equals its last one's.
pub fn sort_page<E>(
  count: RecordCount,
  fetch: fn(Int, edit List<u8>) fails E,
  skip: Amount,
  limit: Amount,
  with_ties: Bool = false,
  direction: Direction = :ascending,
) -> Page fails E {
  // These hold whatever keys `fetch` gives.
  claim before call_fetch(record, _, _) { 0 <= record < count }
  claim never uses call_fetch except [Fetcher.get]
  claim if succeeds { result.fetches == call_fetch.calls.size }
  claim if succeeds { result.fetches <= count * (2 + log8(count)) }
  claim if skip >= count or limit == 0 { call_fetch never called }
  claim if succeeds { is_possible_page(count, skip, result) }

  // If `fetch` gave each record its key from some list, the page and its ranks are that list's.
  claim if succeeds {
    every keys: List<List<u8>> {
      if keys.size == count and gave(keys) {
        are_ranks_in(direction, keys, result.records, result.ranks) and every order: List<Int> {
          if is_stable_order_in(direction, keys, order) {
            is_page_of(keys, order, skip, limit, with_ties, result.records)
          }
        }
      }
    }
  }

  if skip >= count or limit == 0 { return Page { records: [], ranks: [], fetches: 0 } }

  cut = skip + min(limit, count - skip)
  Outcome { records, repeats, fetches } = sort_for(:ranked(skip, cut), count, direction, fetch)
  end = if with_ties { end_of_ties(repeats, cut) } else { cut }
  ranks = List.filled_by(end - skip, at => skip + at - repeats[skip + at])
  proof page_is_cut_out(direction, records, repeats, ranks, skip, limit, with_ties, end)
  Page { records: copy records[skip..end], ranks, fetches }
}

// `repeats` only means something if the goal needs them.
type Outcome { records: List<Int>, repeats: List<Int>, fetches: Int }

// Sorts as far as the goal needs, with its positions counted along the direction. The rounds always
// ascend, so that both directions sample and fetch the same keys.
fn sort_for<E>(
  goal: Goal,
  count: RecordCount,
  direction: Direction,
  fetch: fn(Int, edit List<u8>) fails E,
) -> Outcome fails E {
  proved require if goal is :ranked(start, end) { start <= end }
  claim before call_fetch(record, _, _) { 0 <= record < count }
  claim if succeeds { is_permutation(result.records, range_list(0, count)) }
  claim if succeeds {
    result.fetches == call_fetch.calls.size <= count * (2 + log8(count))
  }

  claim if succeeds and goal.needs_repeats() {
    result.repeats.size == count and could_be_repeats(result.repeats, count)
  }

  claim if succeeds {
    every keys: List<List<u8>> {
      if keys.size == count and gave(keys) { result.meets(goal, direction, keys) }
    }
  }

  ascending_goal = if direction is :descending { goal.before_turning(count) } else { goal }
  var counter = Fetcher()
  var (records, repeats) = sorter.sorted_records(count, ascending_goal, edit counter, fetch)
  if direction is :descending { sorter.turn_round(edit records, edit repeats) }
  Outcome { records, repeats, fetches: counter.fetches }
}

// Equal keys are in the same tie in every round, so those past the cut were sorted with the page.
fn end_of_ties(repeats: [Int], cut: Int) -> Int {
  require 0 <= cut <= repeats.size
  claim cut <= result <= repeats.size, every at in cut..result { repeats[at] > 0 }
  claim result == repeats.size or repeats[result] <= 0

  var end = cut
  while end < repeats.size and repeats[end] > 0 { end += 1 }
  end
}

// Whether key `a` comes strictly before `b`. This is only for claims.
pub spec fn Direction.is_before(self, a: [u8], b: [u8]) -> Bool {
  match self {
    :ascending => a.less(b)
    :descending => b.less(a)
  }
}

// Whether `order` lists each record once, least key first, and the earlier of two equal keys first.
pub spec fn is_stable_order(keys: [List<u8>], order: [Int]) -> Bool {
  is_stable_order_in(:ascending, keys, order)
}

// The same in either direction. The earlier of two equal keys is first in both.
pub spec fn is_stable_order_in(direction: Direction, keys: [List<u8>], order: [Int]) -> Bool {
  is_permutation(order, range_list(0, keys.size))
    and (every record in order { 0 <= record < keys.size })
    and every j in 0..order.size {
      every i in 0..j {
        (a, b) = (order[i], order[j])
        direction.is_before(keys[a], keys[b]) or (keys[a] == keys[b] and a < b)
      }
    }
}

// Whether `records` is the order from position `skip` on. It goes past `limit` records just for
// those that tie with the last of them, and only if `with_ties`.
pub spec fn is_page_of(
  keys: [List<u8>],
  order: [Int],
  skip: Int,
  limit: Int,
  with_ties: Bool,
  records: [Int],
) -> Bool {
  (start, cut) = (min(skip, order.size), min(skip + limit, order.size))
  end = start + records.size
  0 <= start <= cut <= end <= order.size
    and records == order[start..end]
    and every at in cut..order.size {
      (at < end) == (with_ties and start < cut and keys.get(order[at]) == keys.get(order[cut - 1]))
    }
}

// Whether each record's rank is the number of keys that are smaller than its own. Nothing in this
// package uses it, but it stays for importers whose claims do.
pub spec fn are_ranks(keys: [List<u8>], records: [Int], ranks: [Int]) -> Bool {
  are_ranks_in(:ascending, keys, records, ranks)
}

// The same in either direction. A descending rank is the number of keys that are larger.
pub spec fn are_ranks_in(
  direction: Direction,
  keys: [List<u8>],
  records: [Int],
  ranks: [Int],
) -> Bool {
  ranks.size == records.size and every at, record in records {
    0 <= record < keys.size
      and ranks[at] == keys.count(key => direction.is_before(key, keys[record]))
  }
}

// Whether the page lists real records, none of them twice, and no rank is above its position.
pub spec fn is_possible_page(count: Int, skip: Int, page: Page) -> Bool {
  page.records.all_distinct(record => record)
    and (every record in page.records { 0 <= record < count })
    and page.ranks.size == page.records.size
    and every at, rank in page.ranks { 0 <= rank <= skip + at }
}
