// Why turning the ranked records round leaves them ranked from the largest key. This is only for
// proofs.
import ./lists
import ./ranks { are_ranked_up_to }

// Whether the first `count` records are turned round, if the lists began as `were` and `had`. Any
// stretch that was ranked is then ranked descending, as far from the end as it was from the start.
pub spec fn are_turned_up_to(
  records: [Int],
  repeats: [Int],
  were: [Int],
  had: [Int],
  count: Int,
) -> Bool {
  opaque

  size = were.size
  every keys: List<List<u8>>, from: Int, to: Int {
    if from <= to and are_ranked_up_to(:ascending, keys, were, had, from, to, size) {
      are_ranked_up_to(:descending, keys, records, repeats, size - to, size - from, count)
    }
  }
}

// Whether `now` is still `first` backward, from `start` on.
pub spec fn is_reversed_from(now: [Int], first: [Int], start: Int) -> Bool {
  0 <= start
    and now.size == first.size
    and every at in start..now.size { now[at] == first[first.size - 1 - at] }
}

// `was` and `counted` are the lists just before the run from `start` to `end` was put back in
// order.
pub proof fn run_turned(
  now: [Int],
  repeats: [Int],
  was: [Int],
  counted: [Int],
  were: [Int],
  had: [Int],
  start: Int,
  end: Int,
) {
  require 0 <= start <= end <= was.size, start < was.size, was.size == counted.size == repeats.size
  require is_reversed_from(was, were, start), is_reversed_from(counted, had, start)
  require end == start + counted[start] + 1
  require lists.is_reordered(now, was, start, end),
    every at in start..end { now[at] == was[start + end - 1 - at] }
  require repeats[..start] == counted[..start], every at in start..end { repeats[at] == at - start }
  require are_turned_up_to(was, counted, were, had, start)
  claim are_turned_up_to(now, repeats, were, had, end)
}
