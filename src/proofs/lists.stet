// Facts about reordering a list a part at a time. This is only for proofs.

// Whether the two only differ in the order of the items from `start` to `end`.
pub spec fn is_reordered<T: Exact>(now: [T], was: [T], start: Int, end: Int) -> Bool {
  0 <= start <= end <= was.size == now.size
    and identical(now[..start], was[..start])
    and identical(now[end..], was[end..])
    and is_permutation(now[start..end], was[start..end])
}

pub proof fn part_reordered<T: Exact>(now: [T], was: [T], start: Int, end: Int) {
  require is_reordered(now, was, start, end)
  claim is_permutation(now, was)
  claim every i in start..end {
    any j in start..end { identical(now[i], was[j]) }
  }
}

// Whether the first `count` items are where a sort would leave them.
pub spec fn is_sorted_up_to<T: Exact>(items: [T], count: Int, in_order: fn(T, T) -> Bool) -> Bool {
  0 <= count <= items.size and every i in 0..count {
    every j in i + 1..items.size { in_order(items[i], items[j]) }
  }
}

// Whether each of these is a position in a list of that size, and none is repeated.
pub spec fn are_distinct_positions(positions: [Int], size: Int) -> Bool {
  positions.all_distinct(at => at) and every at in positions { 0 <= at < size }
}

// Taking the item at each position once reorders a list.
pub proof fn gathered(now: [Int], was: [Int], positions: [Int]) {
  require now.size == was.size == positions.size, are_distinct_positions(positions, was.size)
  require every i in 0..now.size { now[i] == was[positions[i]] }
  claim is_permutation(now, was)

  spec all = range_list(0, was.size)
  pigeonhole_in_range(positions, at => at, 0, was.size)
  prove every at in positions + all { positions.count_of(at) == all.count_of(at) } by {
    prove all[at] == at, positions.has(at)
  }

  prove now == positions.map(at => was.get(at) else 0), was == all.map(at => was.get(at) else 0)
  permutation_map(positions, all, at => was.get(at) else 0)
}

// If just the first few items pass a test, that's how many do in any order.
pub proof fn count_is_cut(items: [Int], reordered: [Int], cut: Int, test: fn(Int) -> Bool) {
  require is_permutation(items, reordered), 0 <= cut <= items.size
  require every at in 0..items.size { test(items[at]) == (at < cut) }
  claim reordered.count(test) == cut

  prove items[..cut].count(test) == cut, items[cut..].count(test) == 0
}
