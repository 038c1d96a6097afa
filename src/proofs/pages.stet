// Why the positions that were ranked are a page of the stable order.
part of abbrevsort

spec fn Outcome.meets(self, goal: Goal, direction: Direction, keys: [List<u8>]) -> Bool {
  match goal {
    :order => is_stable_order_in(direction, keys, @records)
    :ranked(start, end) =>
      are_ranked_up_to(direction, keys, @records, @repeats, start, end, keys.size)
  }
}

// Whether these are all the records, and are ranked from `start` to `end`.
spec fn is_ranked(
  direction: Direction,
  keys: [List<u8>],
  records: [Int],
  repeats: [Int],
  start: Int,
  end: Int,
) -> Bool {
  is_permutation(records, range_list(0, keys.size))
    and 0 <= start < end <= records.size == keys.size
    and could_be_repeats(repeats, records.size)
    and are_ranked_up_to(direction, keys, records, repeats, start, end, records.size)
}

// `end` is where the page ends, with any ties.
proof fn page_is_cut_out(
  direction: Direction,
  records: [Int],
  repeats: [Int],
  ranks: [Int],
  skip: Int,
  limit: Int,
  with_ties: Bool,
  end: Int,
) {
  spec (count, cut) = (records.size, min(skip + limit, records.size))

  require is_permutation(records, range_list(0, count)),
    0 <= skip < cut <= end <= count == repeats.size
  require could_be_repeats(repeats, count), every at in cut..end { repeats[at] > 0 }
  require if with_ties { end == count or repeats[end] <= 0 } else { end == cut }
  require ranks.size == end - skip,
    every at in 0..ranks.size { ranks[at] == skip + at - repeats[skip + at] }

  spec page = records[skip..end]
  claim lists.are_distinct_positions(page, count)
  claim every keys: List<List<u8>> {
    if keys.size == count
        and are_ranked_up_to(direction, keys, records, repeats, skip, cut, count) {
      are_ranks_in(direction, keys, page, ranks) and every order: List<Int> {
        if is_stable_order_in(direction, keys, order) {
          is_page_of(keys, order, skip, limit, with_ties, page)
        }
      }
    }
  } by {
    ties_are_ranked(direction, keys, records, repeats, skip, cut, end)
    ranks_are_right(direction, keys, records, repeats, ranks, skip, end)
    prove every order: List<Int> {
      if is_stable_order_in(direction, keys, order) {
        is_page_of(keys, order, skip, limit, with_ties, page)
      }
    } by {
      page_is_right(direction, keys, order, records, repeats, skip, limit, with_ties, end)
    }
  }
}

// The repeats that follow a page are ranked too, and have its last key.
proof fn ties_are_ranked(
  direction: Direction,
  keys: [List<u8>],
  records: [Int],
  repeats: [Int],
  start: Int,
  cut: Int,
  end: Int,
) {
  require is_ranked(direction, keys, records, repeats, start, cut), cut <= end <= records.size
  require every at in cut..end { repeats[at] > 0 }
  decreases end
  claim is_ranked(direction, keys, records, repeats, start, end)
  claim every at in cut..end { key_of(keys, records[at]) == key_of(keys, records[cut - 1]) }

  if cut < end {
    ties_are_ranked(direction, keys, records, repeats, start, cut, end - 1)
    prove repeats[end - 2] == repeats[end - 1] - 1
  }
}

proof fn ranks_are_right(
  direction: Direction,
  keys: [List<u8>],
  records: [Int],
  repeats: [Int],
  ranks: [Int],
  start: Int,
  end: Int,
) {
  require is_ranked(direction, keys, records, repeats, start, end), ranks.size == end - start
  require every at in 0..ranks.size { ranks[at] == start + at - repeats[start + at] }
  claim are_ranks_in(direction, keys, records[start..end], ranks)

  prove every at in 0..ranks.size {
    ranks[at] == keys.count(key => direction.is_before(key, keys[records[start + at]]))
  } by {
    rank_is_right(
      direction,
      keys,
      records,
      repeats,
      start + at,
      start,
      end,
      keys[records[start + at]],
    )
  }
}

proof fn rank_is_right(
  direction: Direction,
  keys: [List<u8>],
  records: [Int],
  repeats: [Int],
  at: Int,
  start: Int,
  end: Int,
  own: [u8],
) {
  require is_ranked(direction, keys, records, repeats, start, end),
    start <= at < end,
    own == key_of(keys, records[at])
  claim keys.count(key => direction.is_before(key, own)) == at - repeats[at]

  spec all = range_list(0, keys.size)
  lists.count_is_cut(
    records,
    all,
    at - repeats[at],
    record => direction.is_before(key_of(keys, record), own),
  )
}

// Whether a stable sort would put record `a` before `b`.
spec fn is_ahead(direction: Direction, keys: [List<u8>], a: Int, b: Int) -> Bool {
  direction.is_before(key_of(keys, a), key_of(keys, b))
    or (key_of(keys, a) == key_of(keys, b) and a < b)
}

// Both lists have the same number of records ahead of this one.
proof fn position_is_right(
  direction: Direction,
  keys: [List<u8>],
  order: [Int],
  records: [Int],
  repeats: [Int],
  at: Int,
  start: Int,
  end: Int,
) {
  require is_stable_order_in(direction, keys, order),
    is_ranked(direction, keys, records, repeats, start, end),
    start <= at < end
  claim order.size == records.size and order[at] == records[at]

  spec (all, record) = (range_list(0, keys.size), records[at])
  lists.count_is_cut(records, all, at, other => is_ahead(direction, keys, other, record))
  if order.find(record) is some(position) {
    lists.count_is_cut(order, all, position, other => is_ahead(direction, keys, other, record))
  }
}

proof fn page_is_right(
  direction: Direction,
  keys: [List<u8>],
  order: [Int],
  records: [Int],
  repeats: [Int],
  skip: Int,
  limit: Int,
  with_ties: Bool,
  end: Int,
) {
  spec cut = min(skip + limit, keys.size)

  require is_stable_order_in(direction, keys, order),
    is_ranked(direction, keys, records, repeats, skip, end),
    skip < cut <= end
  require every at in cut..end { key_of(keys, records[at]) == key_of(keys, records[cut - 1]) }
  require if with_ties { end == records.size or repeats[end] <= 0 } else { end == cut }

  claim is_page_of(keys, order, skip, limit, with_ties, records[skip..end])

  prove every at in skip..end { order[at] == records[at] } by {
    position_is_right(direction, keys, order, records, repeats, at, skip, end)
  }

  // The page stopped at a record that isn't a repeat, so no later key is equal.
  if with_ties and end < records.size {
    no_tie_is_left(direction, keys, order, records, repeats, skip, end)
  }
}

// Both lists have the same number of keys that come no later than the page's last.
proof fn no_tie_is_left(
  direction: Direction,
  keys: [List<u8>],
  order: [Int],
  records: [Int],
  repeats: [Int],
  start: Int,
  end: Int,
) {
  require is_stable_order_in(direction, keys, order),
    is_ranked(direction, keys, records, repeats, start, end)
  require end < records.size == order.size, repeats[end] <= 0

  spec last = key_of(keys, records.get(end - 1) else 0)
  claim every at in end..order.size { direction.is_before(last, key_of(keys, order[at])) }

  spec all = range_list(0, keys.size)
  prove every at in end..records.size { repeats[at] <= at - end }
  lists.count_is_cut(
    records,
    all,
    end,
    record => not direction.is_before(last, key_of(keys, record)),
  )
  spec found =
    order.find_where(record => direction.is_before(last, key_of(keys, record))) else order.size
  lists.count_is_cut(
    order,
    all,
    found,
    record => not direction.is_before(last, key_of(keys, record)),
  )
}
