// Why merging runs keeps every record, and puts them in order.
part of merge

// Returns the number of the run that a position is in.
spec fn run_at(position: Int, run_size: Int) -> Int {
  opaque

  require run_size > 0

  position / run_size
}

proof fn run_bounds(position: Int, run_size: Int, run: Int) {
  require run_size > 0, position >= 0
  claim run_at(position, run_size) >= 0
  claim (run_at(position, run_size) < run) == (position < run * run_size)
  claim (run_at(position, run_size) <= run) == (position < run * run_size + run_size)
}

proof fn runs_rise(i: Int, j: Int, run_size: Int) {
  about run_at(i, run_size), run_at(j, run_size)

  require run_size > 0, 0 <= i <= j

  claim run_at(i, run_size) <= run_at(j, run_size)
}

// Each run is in order, and has lesser record numbers than those after it.
spec fn has_runs(keys: [List<u8>], records: [Int], run_size: Int) -> Bool {
  run_size > 0 and every j in 0..records.size {
    every i in 0..j {
      if run_at(i, run_size) == run_at(j, run_size) {
        precedes(keys, records[i], records[j])
      } else {
        records[i] <= records[j]
      }
    }
  }
}

// A pass has merged the runs before `done`, which is where a merged run ends.
spec fn has_merged(keys: [List<u8>], records: [Int], run_size: Int, done: Int) -> Bool {
  opaque

  run_size > 0 and every j in 0..records.size {
    every i in 0..j {
      size = if i < done { run_size * max_held } else { run_size }
      if run_at(i, size) == run_at(j, size) {
        precedes(keys, records[i], records[j])
      } else {
        records[i] <= records[j]
      }
    }
  }
}

proof fn pass_starts(keys: [List<u8>], records: [Int], run_size: Int) {
  about has_runs(keys, records, run_size)

  require has_runs(keys, records, run_size)

  claim has_merged(keys, records, run_size, 0)
}

proof fn next_runs(
  keys: [List<u8>],
  records: [Int],
  run_size: Int,
  merges: Int,
  start: Int,
  end: Int,
) {
  require has_merged(keys, records, run_size, start), start == merges * max_held * run_size
  require 0 <= start <= end <= records.size
  claim has_runs(keys, records[start..end], run_size)

  prove every i in 0..end - start {
    run_at(start + i, run_size) == merges * max_held + run_at(i, run_size)
  }
}

proof fn runs_merged(
  keys: [List<u8>],
  now: [Int],
  was: [Int],
  run_size: Int,
  merges: Int,
  start: Int,
  end: Int,
) {
  spec size = run_size * max_held

  require has_merged(keys, was, run_size, start), start == merges * max_held * run_size
  require lists.is_reordered(now, was, start, end), end == min(start + size, was.size)
  require are_in_order(keys, now[start..end])

  claim has_merged(keys, now, run_size, start + size)

  prove every i in 0..now.size {
    (run_at(i, size) < merges) == (i < start) and (run_at(i, size) <= merges) == (i < end)
  }

  prove every i in 0..now.size { (run_at(i, run_size) < (merges + 1) * max_held) == (i < end) }
}

// What's left is at most one run, which is a merged run already.
proof fn pass_ends(keys: [List<u8>], records: [Int], run_size: Int, merges: Int, start: Int) {
  require has_merged(keys, records, run_size, start), start == merges * max_held * run_size
  require start >= 0, records.size <= start + run_size
  claim has_runs(keys, records, run_size * max_held)
}

proof fn runs_of_one(size: Int) {
  claim every i in 0..size { run_at(i, 1) == i }
}

// `sources` are the positions that have been merged, which are all before their runs' heads. The
// runs that have records left are the ones that are held.
spec fn is_merging(size: Int, run_size: Int, heads: [Int], held: HeldKeys, sources: [Int]) -> Bool {
  run_size > 0
    and heads.size == max_held
    and (every at in 0..size { 0 <= run_at(at, run_size) < max_held })
    and lists.are_distinct_positions(sources, size)
    and (every at in sources { at < heads[run_at(at, run_size)] })
    and (every run in held.ranking {
      0 <= heads[run] < size and run_at(heads[run], run_size) == run
    })
    and every at in 0..size {
      at < heads[run_at(at, run_size)] or held.is_in_use(run_at(at, run_size))
    }
}

spec fn holds_heads(keys: [List<u8>], runs: [Int], heads: [Int], held: HeldKeys) -> Bool {
  every run in held.ranking {
    held.key(run) == key_of(keys, runs.get(heads.get(run) else 0) else 0)
  }
}

proof fn merge_starts(size: Int, run_size: Int, count: Int, heads: [Int], held: HeldKeys) {
  require run_size > 0,
    0 <= count <= max_held == heads.size,
    count * run_size - run_size < size <= count * run_size
  require every run in 0..count { heads[run] == run * run_size }
  require every run in 0..max_held { held.is_in_use(run) == (run < count) }
  claim is_merging(size, run_size, heads, held, [])

  prove every at in 0..size { 0 <= run_at(at, run_size) < count } by {
    run_bounds(at, run_size, count)
  }

  prove every run in 0..count {
    0 <= heads[run] < size and run_at(heads[run], run_size) == run
  } by {
    run_bounds(run * run_size, run_size, run)
  }
}

proof fn merge_goes_on(
  size: Int,
  run_size: Int,
  heads: [Int],
  was: HeldKeys,
  sources: [Int],
  now: HeldKeys,
) {
  require is_merging(size, run_size, heads, was, sources), was.ranking.size > 0

  spec run = Int(was.ranking[0])
  spec next = heads[run] + 1

  require every other in 0..max_held {
    now.is_in_use(other)
      == if other == run { next < min((run + 1) * run_size, size) } else { was.is_in_use(other) }
  }

  claim is_merging(size, run_size, heads.with_item_at(run, next), now, sources + [heads[run]])

  prove every other in now.ranking { other == run or was.is_in_use(other) }
}

// What's been merged is in order, and precedes all that hasn't.
spec fn is_merged_so_far(
  keys: [List<u8>],
  merged: [Int],
  runs: [Int],
  run_size: Int,
  heads: [Int],
) -> Bool {
  run_size > 0 and are_in_order(keys, merged) and every record in merged {
    every at in 0..runs.size {
      at < (heads.get(run_at(at, run_size)) else 0) or precedes(keys, record, runs[at])
    }
  }
}

// The least key that's held is the next in order, and so it's the only one that a repeat could be.
proof fn least_is_next(
  keys: [List<u8>],
  runs: [Int],
  run_size: Int,
  heads: [Int],
  held: HeldKeys,
  sources: [Int],
  order: [Int],
) {
  require is_merging(runs.size, run_size, heads, held, sources), held.ranking.size > 0
  require has_runs(keys, runs, run_size), holds_heads(keys, runs, heads, held)
  require is_merged_so_far(keys, order, runs, run_size, heads)

  spec run = Int(held.ranking[0])
  spec record = runs[heads[run]]
  claim is_merged_so_far(
    keys,
    order + [record],
    runs,
    run_size,
    heads.with_item_at(run, heads[run] + 1),
  )
  claim held.key(held.ranking[0]) == key_of(keys, record)
  claim if order.last() is some(last) {
    held.has_key(key_of(keys, last)) == (key_of(keys, last) == key_of(keys, record))
  }

  // It precedes each run's head, and so all that's left of each run.
  prove every other in held.ranking { precedes(keys, record, runs[heads[other]]) }
  prove every at in 0..runs.size {
    at < heads[run_at(at, run_size)] or precedes(keys, record, runs[at])
  }
}

proof fn none_is_held(size: Int, run_size: Int, heads: [Int], held: HeldKeys, sources: [Int]) {
  require is_merging(size, run_size, heads, held, sources), sources.size == size
  claim held.ranking.is_empty()

  pigeonhole_in_range(sources, at => at, 0, size)
  if held.ranking.size > 0 { prove sources.has(heads[held.ranking[0]]) }
}

proof fn pass_is_needed(run_size: Int, size: Int) {
  require 0 < run_size < size
  claim log8(run_size + 1) <= log8(size), log8(run_size * max_held + 1) == log8(run_size + 1) + 2

  log8_rises(run_size + 1, size)
}
