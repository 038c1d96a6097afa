// Sorts in rounds. A round abbreviates a group's keys and sorts the abbreviations. Each set of
// records that's still tied then becomes a group of its own, unless the goal doesn't need it.
part proofs/goals, proofs/rounds

import ./abbreviate { Plan, is_entry }
import ./entries { Entry, Layout, entries_of }
import ./fetcher { Fetcher, call_fetch, gave }
import ./goal { Goal }
import ./held_keys { HeldKeys, max_held }
import ./merge
import ./prefixes { Prefixes }
import ./proofs/abbreviations { any_prefixes_keep_the_order }
import ./proofs/levels { log8 }
import ./proofs/lists
import ./proofs/order {
  are_in_order, are_in_order_up_to, are_repeats, are_rising, could_be_repeats, key_of, precedes,
}
import ./proofs/ranks { are_ranked_up_to, repeats_give_ranks, part_ranked }
import ./proofs/turns { are_turned_up_to, is_reversed_from, run_turned }
import ./radix { RadixSorter, are_sorted_up_to }

// A round is poor for the records of a tie that's more than an eighth of its group. A pass of the
// merge costs as many fetches as a round and does the work of a 64-way split, so records that have
// had three poor rounds are merged instead. Giving up sooner would lose on paths and URLs, whose
// first parts have few values.
const poor_share = 8
const max_poor_rounds = 3

// A round's sample and prefixes may take this many bytes for each of its records. The first round's
// may take more, since its sample is freed before the scratch list is made.
const spare_bytes = 12
const first_spare_bytes = 18

// The buffers that every group of a sort reuses.
type Sorter { layout: Layout, held: HeldKeys, radix: RadixSorter }

// Returns the records' numbers, in the order of their keys as far as the goal needs, and then the
// scratch list, which has any repeats that it needs.
pub fn sorted_records<E>(
  count: Size,
  goal: Goal,
  edit fetcher: Fetcher,
  fetch: fn(Int, edit List<u8>) fails E,
) -> (List<Int>, List<Int>) fails E {
  claim before call_fetch(asked, _, _) { 0 <= asked < count }
  claim if succeeds { fetcher.since(old fetcher) <= count * (2 + log8(count)) }
  claim if succeeds {
    fetcher.has_counted(old fetcher) and is_permutation(result.0, range_list(0, count))
  }

  claim if succeeds {
    every keys: List<List<u8>> {
      if gave(keys) { goal.is_met(keys, result.0, result.1) }
    }
  }

  claim if succeeds { result.1.size == count and goal.has_repeats(result.1, count) }

  var records = List.filled_by(count, record => record)
  var sorter = Sorter { layout: Layout(count), held: HeldKeys(), radix: RadixSorter() }
  if count <= max_held {
    var scratch = List.filled(count, 0)
    sorter.sort(edit records, edit scratch, goal, 0, edit fetcher, fetch)
    (records, scratch)
  } else {
    plan = Plan(records, sorter.layout, first_spare_bytes * count, edit fetcher, fetch)
    var scratch = List.filled(count, 0)
    sorter.run_round(plan, edit records, edit scratch, goal, 0, edit fetcher, fetch)
    (records, scratch)
  }
}

// Sorts a group of records by their keys. They have to start in order of record number.
fn Sorter.sort<E>(
  edit self,
  edit group: [Int],
  edit scratch: [Int],
  goal: Goal,
  poor_rounds: Int,
  edit fetcher: Fetcher,
  fetch: fn(Int, edit List<u8>) fails E,
) fails E {
  require scratch.size == group.size
  proved require are_rising(group), 0 <= poor_rounds <= max_poor_rounds
  claim before call_fetch(asked, _, _) { (old group).has(asked) }
  claim if succeeds {
    fetcher.since(old fetcher) <= group.size * max_fetches(group.size, poor_rounds)
  }

  claim if succeeds {
    fetcher.has_counted(old fetcher) and is_permutation(group, old group)
  }

  claim if succeeds {
    every keys: List<List<u8>> {
      if gave(keys) { goal.is_met(keys, group, scratch) }
    }
  }

  claim if succeeds { goal.has_repeats(scratch, scratch.size) }
  claim @layout == old @layout

  // A group whose keys can all be held is merged too, since one fetch of each then settles it.
  if group.size <= max_held or poor_rounds >= max_poor_rounds {
    merge.sort(edit group, edit scratch, goal.needs_repeats(), edit @held, edit fetcher, fetch)
    prove every keys: List<List<u8>> {
      if gave(keys) { goal.is_met(keys, group, scratch) }
    } by {
      merge_meets_goal(goal, keys, group, scratch)
    }

    return
  }

  @held = HeldKeys()  // This frees the last merge's keys, which may be long.
  plan = Plan(group, @layout, spare_bytes * group.size, edit fetcher, fetch)

  // allow(may-not-terminate): each level is one of three poor rounds or an eighth of the last, so
  // there are at most 16.
  @run_round(plan, edit group, edit scratch, goal, poor_rounds, edit fetcher, fetch)
}

fn Sorter.run_round<E>(
  edit self,
  take plan: Plan,
  edit group: [Int],
  edit scratch: [Int],
  goal: Goal,
  poor_rounds: Int,
  edit fetcher: Fetcher,
  fetch: fn(Int, edit List<u8>) fails E,
) fails E {
  require scratch.size == group.size
  proved require are_rising(group), plan.is_for(group), plan.prefixes.layout == @layout
  proved require group.size > max_held, 0 <= poor_rounds < max_poor_rounds
  claim before call_fetch(asked, _, _) { (old group).has(asked) }
  claim if succeeds {
    fetcher.since(old fetcher)
      <= group.size * max_fetches(group.size, poor_rounds) - plan.sample_size()
  }

  claim if succeeds {
    fetcher.has_counted(old fetcher) and is_permutation(group, old group)
  }

  claim if succeeds {
    every keys: List<List<u8>> {
      if gave(keys) and plan.has_keys(keys) { goal.is_met(keys, group, scratch) }
    }
  }

  claim if succeeds { goal.has_repeats(scratch, scratch.size) }
  claim @layout == old @layout

  spec (layout, planned) = (@layout, plan)
  plan.abbreviate(edit scratch, edit group, edit fetcher, fetch)
  spec unsorted = entries_of(scratch, group)
  @radix.sort(edit scratch, edit group)
  spec entries = entries_of(scratch, group)
  spec records = records_of(layout, entries)
  prove records_of(layout, unsorted) == old group
  proof permutation_map(entries, unsorted, entry => layout.record(entry))
  prove every keys: List<List<u8>> {
    if gave(keys) and planned.has_keys(keys) { all_agree(layout, keys, entries) }
  } by {
    entries_agree(planned.prefixes, keys, entries, unsorted)
  }

  spec each = max_fetches(group.size, poor_rounds) - 1
  proof merge_is_within_limit(group.size, poor_rounds)
  var start = 0
  while start < group.size {
    invariant fetcher.since(old fetcher) <= group.size - planned.sample_size() + start * each
    invariant 0 <= start <= group.size, @layout == layout, goal.has_repeats(scratch, start)
    invariant is_permutation(so_far(group, records, start), old group)
    invariant every at in start..group.size { Entry.at(scratch, group, at) == entries[at] }
    invariant every keys: List<List<u8>> {
      if gave(keys) and planned.has_keys(keys) {
        all_agree(layout, keys, entries)
          and goal.is_met_up_to(keys, so_far(group, records, start), scratch, start)
      }
    }

    spec (was, had, fetched) = (group, scratch, fetcher)
    first = Entry.at(scratch, group, start)
    end = unpack_tie(@layout, scratch, edit group, start)
    prove is_tie(layout, entries, start, end), group[start..end] == records[start..end]
    proof tie_is_rising(layout, entries, start, end)
    spec unpacked = group
    if end - start > 1 and not @layout.is_whole_key(first) and goal.needs(start, end) {
      poor = poor_rounds + Int((end - start) * poor_share > group.size)
      proof tie_is_within_limit(group.size, poor_rounds, end - start, poor)
      @sort(
        edit group[start..end],
        edit scratch[start..end],
        goal.from(start),
        poor,
        edit fetcher,
        fetch,
      )
      prove every keys: List<List<u8>> {
        if gave(keys) {
          is_met_from(goal, keys, group[start..end], scratch[start..end], start)
        }
      } by {
        sorted_tie_meets_goal(
          goal,
          goal.from(start),
          keys,
          group[start..end],
          scratch[start..end],
          start,
        )
      }
    } else {
      if goal.needs_repeats() { count_up(edit scratch[start..end]) }
      prove every keys: List<List<u8>> {
        if gave(keys) and planned.has_keys(keys) {
          is_met_from(goal, keys, group[start..end], scratch[start..end], start)
        }
      } by {
        unsorted_tie_meets_goal(goal, layout, keys, entries, scratch[start..end], start, end)
      }
    }

    proof fetches_add_up(start, end, each, fetcher.since(fetched))
    proof repeats_go_on(goal, scratch, had, start, end)
    proof tie_reordered(group, unpacked, was, records, start, end)
    prove every keys: List<List<u8>> {
      if gave(keys) and planned.has_keys(keys) {
        goal.is_met_up_to(keys, so_far(group, records, end), scratch, end)
      }
    } by {
      tie_meets_goal(
        goal,
        layout,
        keys,
        entries,
        so_far(group, records, end),
        so_far(was, records, start),
        scratch,
        had,
        start,
        end,
      )
    }

    start = end
  }

  prove so_far(group, records, start) == group
}

// Puts the largest keys first, and leaves the repeats true of the new order. The records that a
// run of repeats joins aren't reversed, so equal keys stay in order.
pub fn turn_round(edit records: [Int], edit repeats: [Int]) {
  require repeats.size == records.size
  claim is_permutation(records, old records), could_be_repeats(repeats, repeats.size)
  claim are_turned_up_to(records, repeats, old records, old repeats, records.size)

  records.reverse()
  repeats.reverse()

  // Each run now begins with its last record, whose repeats count the rest of it.
  var start = 0
  while start < records.size {
    invariant 0 <= start <= records.size,
      is_permutation(records, old records),
      could_be_repeats(repeats, start)

    // The rest is still plainly reversed.
    invariant is_reversed_from(records, old records, start),
      is_reversed_from(repeats, old repeats, start)

    // The runs so far are ranked from the largest key.
    invariant are_turned_up_to(records, repeats, old records, old repeats, start)

    spec (was, counted) = (records, repeats)
    end = start + repeats[start] + 1
    records[start..end].reverse()
    count_up(edit repeats[start..end])
    proof run_turned(records, repeats, was, counted, old records, old repeats, start, end)
    start = end
  }
}

fn count_up(edit repeats: [Int]) {
  claim every at in 0..repeats.size { repeats[at] == at }

  for at in 0..repeats.size { repeats[at] = at }
}

// Turns the entries that share the abbreviation at `start` back into their records' numbers, and
// returns where they end.
fn unpack_tie(layout: Layout, highs: [Int], edit lows: [Int], start: Int) -> Int {
  require 0 <= start < lows.size, highs.size == lows.size

  spec entries = entries_of(highs, old lows)
  claim start < result <= lows.size
  claim is_tie(layout, entries, start, result)
  claim every at in 0..lows.size {
    lows[at] == if start <= at < result { layout.record(entries[at]) } else { (old lows)[at] }
  }

  first = Entry.at(highs, lows, start)
  lows[start] = layout.record(first)
  for at in start + 1..lows.size {
    entry = Entry.at(highs, lows, at)
    if not layout.are_tied(entry, first) { return at }
    lows[at] = layout.record(entry)
  }

  lows.size
}
