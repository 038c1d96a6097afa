// Why turning the ranked records round leaves them ranked from the largest key. This is only for
// proofs.
import ./lists
import ./order { could_be_repeats, key_of }
import ./ranks { are_ranked_in, part_ranked }

// Whether the first `count` records are turned round, if the lists began as `were` and `had`. Any
// page that was ranked is then ranked descending, as far from the end as it was from the start.
pub spec fn are_turned_up_to(
  records: [Int],
  repeats: [Int],
  were: [Int],
  had: [Int],
  count: Int,
) -> Bool {
  opaque

  size = were.size
  every keys: List<List<u8>>, from: Int, to: Int {
    if from <= to and are_ranked_in(:ascending, keys, were, had, from, to, size) {
      are_ranked_in(:descending, keys, records, repeats, size - to, size - from, count)
    }
  }
}

// Whether `now` is still `first` backward, from `start` on.
pub spec fn is_reversed_from(now: [Int], first: [Int], start: Int) -> Bool {
  0 <= start
    and now.size == first.size
    and every at in start..now.size { now[at] == first[first.size - 1 - at] }
}

// `was` and `counted` are the lists just before the run from `start` to `end` was put back in
// order.
pub proof fn run_turned(
  now: [Int],
  repeats: [Int],
  was: [Int],
  counted: [Int],
  were: [Int],
  had: [Int],
  start: Int,
  end: Int,
) {
  require 0 <= start <= end <= was.size, start < was.size, was.size == counted.size == repeats.size
  require is_reversed_from(was, were, start), is_reversed_from(counted, had, start)
  require end == start + counted[start] + 1
  require lists.is_reordered(now, was, start, end),
    every at in start..end { now[at] == was[start + end - 1 - at] }
  require repeats[..start] == counted[..start], every at in start..end { repeats[at] == at - start }
  require are_turned_up_to(was, counted, were, had, start)
  claim are_turned_up_to(now, repeats, were, had, end)

  spec size = were.size
  prove every keys: List<List<u8>>, from: Int, to: Int {
    if from <= to and are_ranked_in(:ascending, keys, were, had, from, to, size) {
      are_ranked_in(:descending, keys, now, repeats, size - to, size - from, end)
    }
  } by {
    run_is_a_block(keys, were, had, from, to, size - end, size - start)
    prove every at in start..end { now[at] == were[size - end + at - start] }
    part_ranked(:descending, keys, now, was, repeats, counted, size - to, size - from, start, end)
  }
}

// The records that one's repeats count are rising, and their keys are greater than all before them.
// If they reach the page, their keys are equal.
proof fn run_is_a_block(
  keys: [List<u8>],
  records: [Int],
  repeats: [Int],
  from: Int,
  to: Int,
  start: Int,
  end: Int,
) {
  require from <= to, are_ranked_in(:ascending, keys, records, repeats, from, to, records.size)
  require 0 <= start <= end <= records.size, end > 0, repeats[end - 1] == end - 1 - start
  claim every j in start..end {
    every i in 0..start { key_of(keys, records[i]).less(key_of(keys, records[j])) }
  }

  claim every j in start..end {
    every i in start..j { records[i] <= records[j] }
  }

  claim if start < to and from < end {
    every at in start..end { key_of(keys, records[at]) == key_of(keys, records[start]) }
  }

  prove every at in start..end { repeats[at] == at - start }
}
