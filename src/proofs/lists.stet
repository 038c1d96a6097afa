// Facts about reordering a list a part at a time. This is only for proofs.

// Whether the two only differ in the order of the items from `start` to `end`.
pub spec fn is_reordered<T: Exact>(now: [T], was: [T], start: Int, end: Int) -> Bool {
  0 <= start <= end <= was.size == now.size
    and identical(now[..start], was[..start])
    and identical(now[end..], was[end..])
    and is_permutation(now[start..end], was[start..end])
}

pub proof fn part_reordered<T: Exact>(now: [T], was: [T], start: Int, end: Int) {
  require is_reordered(now, was, start, end)
  claim is_permutation(now, was)
  claim every i in start..end {
    any j in start..end { identical(now[i], was[j]) }
  }

  prove identical(now, now[..start] + now[start..end] + now[end..])
  prove identical(was, was[..start] + was[start..end] + was[end..])

  permutation_has_same_items(now[start..end], was[start..end])
  prove every i in start..end {
    any j in start..end { identical(now[i], was[j]) }
  } by {
    prove identical(now[i], now[start..end][i - start])
  }
}

// Whether the first `count` items are where a sort would leave them.
pub spec fn is_sorted_up_to<T: Exact>(items: [T], count: Int, in_order: fn(T, T) -> Bool) -> Bool {
  0 <= count <= items.size and every i in 0..count {
    every j in i + 1..items.size { in_order(items[i], items[j]) }
  }
}

// Sorting the next part gets further, if nothing after it belongs before any of it.
pub proof fn part_sorted<T: Exact>(
  now: [T],
  was: [T],
  start: Int,
  end: Int,
  in_order: fn(T, T) -> Bool,
) {
  require is_reordered(now, was, start, end), is_sorted_up_to(was, start, in_order)
  require is_sorted_up_to(now[start..end], end - start, in_order)
  require every i in start..end {
    every j in end..was.size { in_order(was[i], was[j]) }
  }

  claim is_sorted_up_to(now, end, in_order)

  part_reordered(now, was, start, end)
}
