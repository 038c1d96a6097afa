// A stable merge sort on whole keys. It merges 64 runs at a time and holds the first key of each,
// so a record is fetched once in each pass, and not once for each comparison.
import ./fetcher { Fetcher }
import ./held_keys { HeldKeys, max_held }

// Sorts a group of records by their keys.
pub fn sort<E>(
  edit group: [Int],
  edit scratch: [Int],
  edit held: HeldKeys,
  edit fetcher: Fetcher,
  fetch: fn(Int, edit List<u8>) fails E,
) fails E {
  require scratch.size == group.size
  claim if succeeds { fetcher.has_counted(old fetcher) }

  var run_size = 1
  while run_size < group.size {
    merged_size = run_size * max_held

    // A last run that has nothing to merge with stays where it is, and isn't fetched.
    for start in 0..group.size - run_size by merged_size {
      end = min(start + merged_size, group.size)
      merge_runs(
        group[start..end],
        run_size,
        edit scratch[start..end],
        edit held,
        edit fetcher,
        fetch,
      )
      group[start..end].copy_from(scratch[start..end])
    }

    run_size = merged_size
  }
}

// Each run uses the slot of its own number, so the earlier run wins a tie.
fn merge_runs<E>(
  runs: [Int],
  run_size: Int,
  edit merged: [Int],
  edit held: HeldKeys,
  edit fetcher: Fetcher,
  fetch: fn(Int, edit List<u8>) fails E,
) fails E {
  require run_size > 0, merged.size == runs.size
  claim if succeeds { fetcher.has_counted(old fetcher) }

  run_count = runs.size.ceil_div(run_size)
  held.hold_all(run_count, run => runs[run * run_size], edit fetcher, fetch)

  // Runs of one record are merged as soon as they're ranked. Most ties take only this path.
  if run_size == 1 {
    for at, run in held.ranking { merged[at] = runs[run] }
    return
  }

  var heads = [0; max_held]
  for run in 0..run_count { heads[run] = run * run_size }

  for edit record in merged {
    run = held.release_least() else panic("a run has records left until all are merged")
    record = runs[heads[run]]
    heads[run] += 1
    run_end = min((Int(run) + 1) * run_size, runs.size)
    if heads[run] < run_end { held.hold(run, runs[heads[run]], edit fetcher, fetch) }
  }
}
