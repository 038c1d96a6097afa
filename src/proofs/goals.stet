// Why a round meets its goal, once each of its ties has.
part of sorter

proof fn merge_meets_goal(goal: Goal, keys: [List<u8>], records: [Int], repeats: [Int]) {
  require are_in_order(keys, records), could_be_repeats(repeats, repeats.size)
  require goal is :order or are_repeats(keys, records, repeats)
  claim goal.is_met(keys, records, repeats)

  if goal is :ranked(start, end) { repeats_give_ranks(keys, records, repeats, start, end) }
}

// Whether a tie that begins at `start` is as sorted as its group's goal needs.
spec fn is_met_from(goal: Goal, keys: [List<u8>], tie: [Int], repeats: [Int], start: Int) -> Bool {
  opaque

  match goal {
    :order => are_in_order(keys, tie)
    :ranked(goal_start, goal_end) => could_be_repeats(repeats, tie.size)
      and are_ranked_up_to(
        :ascending,
        keys,
        tie,
        repeats,
        goal_start - start,
        goal_end - start,
        tie.size,
      )
  }
}

proof fn sorted_tie_meets_goal(
  goal: Goal,
  part: Goal,
  keys: [List<u8>],
  tie: [Int],
  repeats: [Int],
  start: Int,
) {
  require part.is_part_of(goal, start),
    part.is_met(keys, tie, repeats),
    part.has_repeats(repeats, tie.size)
  claim is_met_from(goal, keys, tie, repeats, start)
}

// A tie needs no sorting if its keys are equal, or if it's outside the goal.
proof fn unsorted_tie_meets_goal(
  goal: Goal,
  layout: Layout,
  keys: [List<u8>],
  entries: [Entry],
  repeats: [Int],
  start: Int,
  end: Int,
) {
  require are_sorted_up_to(entries, entries.size), is_tie(layout, entries, start, end)
  require all_agree(layout, keys, entries), repeats.size == end - start
  require end - start == 1
    or layout.is_whole_key(entries[start])
    or (goal is :ranked(goal_start, goal_end) and (end <= goal_start or goal_end <= start))
  require goal is :order or every at in 0..repeats.size { repeats[at] == at }

  spec tie = records_of(layout, entries)[start..end]
  claim is_met_from(goal, keys, tie, repeats, start)

  tie_is_rising(layout, entries, start, end)

  // A finished tie's keys are equal. Of any other, the goal only needs its records to be rising.
  if end - start == 1 or layout.is_whole_key(entries[start]) {
    finished_tie_is_in_order(layout, keys, entries, start, end)
  }
}

// `had` and `repeats` are the scratch list, before and after the tie was sorted.
proof fn tie_meets_goal(
  goal: Goal,
  layout: Layout,
  keys: [List<u8>],
  entries: [Entry],
  now: [Int],
  was: [Int],
  repeats: [Int],
  had: [Int],
  start: Int,
  end: Int,
) {
  require are_sorted_up_to(entries, entries.size), is_tie(layout, entries, start, end)
  require all_agree(layout, keys, entries), lists.is_reordered(now, was, start, end)
  require was.size == entries.size, was[start..] == records_of(layout, entries)[start..]
  require repeats.size == had.size == was.size, repeats[..start] == had[..start]
  require goal.is_met_up_to(keys, was, had, start)
  require is_met_from(goal, keys, now[start..end], repeats[start..end], start)
  claim goal.is_met_up_to(keys, now, repeats, end)

  // Later ties have strictly greater keys, so no repeats run on from this one.
  if goal is :ranked(goal_start, goal_end) {
    tie_is_less(layout, keys, entries, was, start, end)
    part_ranked(keys, now, was, repeats, had, goal_start, goal_end, start, end)
  } else {
    tie_sorted(layout, keys, entries, now, was, start, end)
  }
}

proof fn tie_is_less(
  layout: Layout,
  keys: [List<u8>],
  entries: [Entry],
  was: [Int],
  start: Int,
  end: Int,
) {
  require are_sorted_up_to(entries, entries.size), is_tie(layout, entries, start, end)
  require all_agree(layout, keys, entries)
  require was.size == entries.size, was[start..] == records_of(layout, entries)[start..]
  claim every i in start..end {
    every j in end..was.size { key_of(keys, was[i]).less(key_of(keys, was[j])) }
  }
}

proof fn repeats_go_on(goal: Goal, repeats: [Int], had: [Int], start: Int, end: Int) {
  require 0 <= start <= end <= repeats.size == had.size, repeats[..start] == had[..start]
  require goal.has_repeats(had, start),
    goal is :order or could_be_repeats(repeats[start..end], end - start)
  claim goal.has_repeats(repeats, end)
}
