// A stable merge sort on whole keys. It merges 64 runs at a time and holds the first key of each,
// so a record is fetched once in each pass, and not once for each comparison.
part proofs/marks, proofs/runs

import ./fetcher { Fetcher, call_fetch, gave }
import ./held_keys { HeldKeys, max_held }
import ./proofs/levels { log8, log8_rises }
import ./proofs/lists
import ./proofs/order {
  are_in_order, are_repeats, are_rising, could_be_repeats, is_repeat_at, key_of, precedes,
}

// Sorts a group of records by their keys. If `needs_repeats`, it leaves a number in `scratch` for
// each position, which is how many of the records before it have the same key.
pub fn sort<E>(
  edit group: [Int],
  edit scratch: [Int],
  needs_repeats: Bool,
  edit held: HeldKeys,
  edit fetcher: Fetcher,
  fetch: fn(Int, edit List<u8>) fails E,
) fails E {
  require scratch.size == group.size
  claim before call_fetch(asked, _, _) { (old group).has(asked) }
  claim if succeeds {
    fetcher.since(old fetcher) <= group.size * passes(group.size)
  }

  claim if succeeds {
    fetcher.has_counted(old fetcher) and is_permutation(group, old group)
  }

  claim if succeeds and are_rising(old group) {
    every keys: List<List<u8>> {
      if gave(keys) {
        are_in_order(keys, group) and (are_repeats(keys, group, scratch) or not needs_repeats)
      }
    }
  }

  claim if succeeds { could_be_repeats(scratch, scratch.size) }

  if group.size < 2 { return scratch.fill(0) }

  proof runs_of_one(group.size)
  var run_size = 1
  spec var done = 0
  while run_size * max_held < group.size {
    invariant log8(run_size + 1) == 2 * done + 1, done <= passes(group.size)
    invariant fetcher.since(old fetcher) <= group.size * done
    invariant run_size > 0, is_permutation(group, old group)
    invariant every keys: List<List<u8>> {
      if gave(keys) and are_rising(old group) { has_runs(keys, group, run_size) }
    }

    merge_pass(edit group, run_size, edit scratch, edit held, edit fetcher, fetch)
    proof pass_is_needed(run_size, group.size)
    run_size *= max_held
    spec done += 1
  }

  // Only the last pass sees all the records that have one key.
  proof pass_is_needed(run_size, group.size)
  merge_runs(edit group, run_size, edit scratch, needs_repeats, edit held, edit fetcher, fetch)
}

fn merge_pass<E>(
  edit group: [Int],
  run_size: Int,
  edit scratch: [Int],
  edit held: HeldKeys,
  edit fetcher: Fetcher,
  fetch: fn(Int, edit List<u8>) fails E,
) fails E {
  require run_size > 0, scratch.size == group.size
  claim before call_fetch(asked, _, _) { (old group).has(asked) }
  claim if succeeds { fetcher.since(old fetcher) <= group.size }
  claim if succeeds {
    fetcher.has_counted(old fetcher) and is_permutation(group, old group)
  }

  claim if succeeds {
    every keys: List<List<u8>> {
      if gave(keys) and has_runs(keys, old group, run_size) {
        has_runs(keys, group, run_size * max_held)
      }
    }
  }

  // A last run that has nothing to merge with stays where it is, and isn't fetched.
  var start = 0
  spec var merges = 0
  while start < group.size - run_size {
    invariant fetcher.since(old fetcher) <= min(start, group.size)
    invariant 0 <= start == merges * max_held * run_size, is_permutation(group, old group)
    invariant every keys: List<List<u8>> {
      if gave(keys) and has_runs(keys, old group, run_size) {
        has_merged(keys, group, run_size, start)
      }
    }

    end = min(start + run_size * max_held, group.size)
    spec was = group
    merge_runs(
      edit group[start..end],
      run_size,
      edit scratch[start..end],
      needs_repeats: false,
      edit held,
      edit fetcher,
      fetch,
    )
    proof lists.part_reordered(group, was, start, end)
    prove every keys: List<List<u8>> {
      if gave(keys) and has_runs(keys, old group, run_size) {
        has_merged(keys, group, run_size, start + run_size * max_held)
      }
    } by {
      next_runs(keys, was, run_size, merges, start, end)
      runs_merged(keys, group, was, run_size, merges, start, end)
    }

    start += run_size * max_held
    spec merges += 1
  }

  prove every keys: List<List<u8>> {
    if gave(keys) and has_runs(keys, old group, run_size) {
      has_runs(keys, group, run_size * max_held)
    }
  } by {
    pass_ends(keys, group, run_size, merges, start)
  }
}

// Merges up to 64 runs into one, and counts repeats as `sort` does.
fn merge_runs<E>(
  edit runs: [Int],
  run_size: Int,
  edit scratch: [Int],
  needs_repeats: Bool,
  edit held: HeldKeys,
  edit fetcher: Fetcher,
  fetch: fn(Int, edit List<u8>) fails E,
) fails E {
  require run_size > 0, scratch.size == runs.size
  claim before call_fetch(asked, _, _) { (old runs).has(asked) }
  claim if succeeds { fetcher.since(old fetcher) <= runs.size }
  claim if succeeds {
    fetcher.has_counted(old fetcher) and is_permutation(runs, old runs)
  }

  claim if succeeds { could_be_repeats(scratch, scratch.size) }
  claim if succeeds {
    every keys: List<List<u8>> {
      if gave(keys) and has_runs(keys, old runs, run_size) {
        are_in_order(keys, runs) and (are_repeats(keys, runs, scratch) or not needs_repeats)
      }
    }
  }

  merge_marked(runs, run_size, edit scratch, needs_repeats, edit held, edit fetcher, fetch)
  take_marks(edit scratch, edit runs)
}

// Moves the records out of `merged`, and leaves the number of marks in a row that end at each one.
fn take_marks(edit merged: [Int], edit records: [Int]) {
  require records.size == merged.size
  proved require starts_unmarked(merged, merged.size)
  claim records == unmarked(old merged), could_be_repeats(merged, merged.size)
  claim every keys: List<List<u8>> {
    if are_marked(keys, records, old merged) { are_repeats(keys, records, merged) }
  }

  var repeats = 0
  for at in 0..merged.size {
    invariant repeats == if at == 0 { 0 } else { merged[at - 1] }
    invariant every i in 0..at {
      merged[i] == if i > 0 and has_mark((old merged)[i]) { merged[i - 1] + 1 } else { 0 }
    }

    records[at] = record_of(merged[at])
    repeats = if is_marked(merged[at]) { repeats + 1 } else { 0 }
    merged[at] = repeats
  }
}

// Both lists are in use during a merge, so a record's lowest bit marks it as a repeat.
fn with_mark(record: Int, is_repeat: Bool) -> Int {
  claim without_mark(result) == record, has_mark(result) == is_repeat

  2 * record + Int(is_repeat)
}

fn record_of(merged: Int) -> Int { merged.floor_div(2) }
fn is_marked(merged: Int) -> Bool { merged.floor_mod(2) == 1 }

// If `needs_repeats`, it marks each record whose key equals the one before it. Each run uses the
// slot of its own number, so the earlier run wins a tie.
fn merge_marked<E>(
  runs: [Int],
  run_size: Int,
  edit merged: [Int],
  needs_repeats: Bool,
  edit held: HeldKeys,
  edit fetcher: Fetcher,
  fetch: fn(Int, edit List<u8>) fails E,
) fails E {
  require run_size > 0, merged.size == runs.size
  claim before call_fetch(asked, _, _) { runs.has(asked) }
  claim if succeeds { fetcher.since(old fetcher) <= runs.size }
  claim if succeeds {
    fetcher.has_counted(old fetcher) and is_permutation(unmarked(merged), runs)
  }

  claim if succeeds { starts_unmarked(merged, merged.size) }

  claim if succeeds {
    every keys: List<List<u8>> {
      if gave(keys) and has_runs(keys, runs, run_size) {
        are_in_order(keys, unmarked(merged))
          and (are_marked(keys, unmarked(merged), merged) or not needs_repeats)
      }
    }
  }

  run_count = runs.size.ceil_div(run_size)
  held.hold_all(run_count, runs, run_size, edit fetcher, fetch)

  // Runs of one record are merged as soon as they're ranked. Most ties take only this path.
  if run_size == 1 {
    for at, run in held.ranking {
      invariant every i in 0..at {
        held.ranking[i] < runs.size
          and without_mark(merged[i]) == runs[held.ranking[i]]
          and has_mark(merged[i]) == (needs_repeats and held.is_repeat(i))
      }

      merged[at] = with_mark(runs[run], needs_repeats and held.is_repeat(at))
    }

    prove every keys: List<List<u8>> {
      if gave(keys) and has_runs(keys, runs, run_size) {
        are_in_order(keys, unmarked(merged))
          and (are_marked(keys, unmarked(merged), merged) or not needs_repeats)
      }
    } by {
      ranking_is_merged(keys, runs, held, merged, needs_repeats)
    }

    proof lists.gathered(unmarked(merged), runs, held.ranking.map(run => Int(run)))
    return
  }

  var heads = [0; max_held]
  for run in 0..run_count { heads[run] = run * run_size }

  proof merge_starts(runs.size, run_size, run_count, heads, held)
  spec var sources: [Int] = []
  spec var order: [Int] = []
  var is_repeat = false
  for at in 0..merged.size {
    invariant fetcher.since(old fetcher) == at + held.ranking.size
    invariant sources.size == at, is_merging(runs.size, run_size, heads, held, sources)
    invariant order.size == at, every i in 0..at { order[i] == runs[sources[i]] }
    invariant every i in 0..at { without_mark(merged[i]) == order[i] }
    invariant starts_unmarked(merged, at), at > 0 or not is_repeat
    invariant every keys: List<List<u8>> {
      if gave(keys) and has_runs(keys, runs, run_size) {
        holds_heads(keys, runs, heads, held)
          and is_merged_so_far(keys, order, runs, run_size, heads)
          and (is_marked_so_far(keys, order, merged, held, is_repeat) or not needs_repeats)
      }
    }

    spec (were_heads, was_held, was, was_repeat) = (heads, held, merged, is_repeat)
    is_held_twice = needs_repeats and held.is_repeat(1)
    run = held.release_least() else panic("a run has records left until all are merged")
    merged[at] = with_mark(runs[heads[run]], is_repeat)
    heads[run] += 1
    run_end = min((Int(run) + 1) * run_size, runs.size)
    is_next_in_run =
      heads[run] < run_end and held.hold(run, runs[heads[run]], needs_repeats, edit fetcher, fetch)

    // If any record that's left has this key, it heads another run or is next in this one.
    is_repeat = is_held_twice or is_next_in_run

    proof merge_goes_on(runs.size, run_size, were_heads, was_held, sources, held)
    spec record = runs[were_heads[run]]
    prove every keys: List<List<u8>> {
      if gave(keys) and has_runs(keys, runs, run_size) {
        holds_heads(keys, runs, heads, held)
          and is_merged_so_far(keys, order + [record], runs, run_size, heads)
          and (is_marked_so_far(keys, order + [record], merged, held, is_repeat)
            or not needs_repeats)
      }
    } by {
      least_is_next(keys, runs, run_size, were_heads, was_held, sources, order)
      if needs_repeats {
        mark_added(keys, order, record, was, merged, was_held, held, was_repeat, is_repeat)
      }
    }

    spec sources += [were_heads[run]]
    spec order += [record]
  }

  // Each position was taken once, so no record is lost and no fetch was wasted.
  prove unmarked(merged) == order
  proof lists.gathered(order, runs, sources)
  proof none_is_held(runs.size, run_size, heads, held, sources)
}

// Returns how many passes a group takes, which is ⌈log₆₄ size⌉. This is only for claims.
pub spec fn passes(size: Int) -> Int { (log8(size) + 1) / 2 }
