// Why no record is sampled twice.
part of sample

// This is `run_start`, with no limits on its numbers.
spec fn first_sampled(stretch: Int, stretches: Int, size: Int) -> Int {
  opaque

  require 0 <= stretch < stretches <= size

  each = size / stretches
  hash = (stretch + 1) * 0x9e37_79b9_7f4a_7c15 % (1 << 64)
  stretch * each
    + min(stretch, size % stretches)
    + hash * (each - max(each / growth, 1) + 1) / (1 << 64)
}

proof fn runs_are_apart(a: Int, b: Int, stretches: Int, size: Int) {
  require 0 <= a < b < stretches <= size
  claim first_sampled(a, stretches, size) + max(size / stretches / growth, 1)
    <= first_sampled(b, stretches, size)

  unfold first_sampled(b, stretches, size)
}

// Whether each stretch is listed once.
spec fn is_order(order: [Int], stretches: Int) -> Bool {
  order.size == stretches
    and order.all_distinct(stretch => stretch)
    and every stretch in order { 0 <= stretch < stretches }
}

// Whether `order` has just the stretches that are marked, once each, and those before `first` lead.
spec fn is_order_so_far(order: [Int], is_listed: [Bool], stretches: Int, first: Int) -> Bool {
  is_listed.size == stretches
    and first <= order.size == is_listed.count(mark => mark)
    and order.all_distinct(stretch => stretch)
    and (every at in 0..first { order[at] == at })
    and (every stretch in 0..stretches { is_listed[stretch] == order.has(stretch) })
    and every stretch in order { 0 <= stretch < stretches }
}

// Whether the positions are distinct, and each is among the first `run` that its stretch samples.
spec fn are_in_runs(positions: [Int], size: Int, stretches: Int, run: Int) -> Bool {
  0 < stretches <= size
    and 0 <= run
    and positions.all_distinct(at => at)
    and every at in positions {
      any stretch in 0..stretches { 0 <= at - first_sampled(stretch, stretches, size) < run }
    }
}

// How far a pass over the stretches has got. Those that are `finished` have had `next_run` records
// sampled at most, `stretch` has had `taken`, and the others have had `run`.
spec data Progress {
  stretches: Int,
  finished: List<Int>,
  stretch: Int,
  taken: Int,
  run: Int,
  next_run: Int,
}

spec fn is_within(positions: [Int], size: Int, done: Progress) -> Bool {
  0 < done.stretches <= size
    and 0 <= done.run <= done.taken <= done.next_run <= max(size / done.stretches / growth, 1)
    and positions.all_distinct(at => at)
    and every at in positions {
      any stretch in 0..done.stretches {
        taken = if done.finished.has(stretch) {
          done.next_run
        } else if stretch == done.stretch {
          done.taken
        } else {
          done.run
        }

        0 <= at - first_sampled(stretch, done.stretches, size) < taken
      }
    }
}

proof fn next_is_new(positions: [Int], size: Int, done: Progress, next: Int) {
  require is_within(positions, size, done),
    0 <= done.stretch < done.stretches,
    done.taken < done.next_run
  require not done.finished.has(done.stretch)
  require next == first_sampled(done.stretch, done.stretches, size) + done.taken
  claim is_within(positions + [next], size, Progress { ..done, taken: done.taken + 1 })

  prove every other in 0..done.stretches {
    other == done.stretch
      or not (0 <= next - first_sampled(other, done.stretches, size) < done.next_run)
  } by {
    if other != done.stretch {
      runs_are_apart(min(other, done.stretch), max(other, done.stretch), done.stretches, size)
    }
  }
}

// None of a stretch's next positions, from `start` to `end`, has been sampled yet.
proof fn run_is_new(positions: [Int], size: Int, done: Progress, start: Int, end: Int) {
  require is_within(positions, size, done), 0 <= done.stretch < done.stretches
  require not done.finished.has(done.stretch)
  require start == first_sampled(done.stretch, done.stretches, size) + done.taken
  require 0 <= end - start <= done.next_run - done.taken
  decreases end - start

  spec taken = done.taken + end - start
  claim is_within(positions + range_list(start, end), size, Progress { ..done, taken })

  if start < end {
    spec before = positions + range_list(start, end - 1)
    run_is_new(positions, size, done, start, end - 1)
    next_is_new(before, size, Progress { ..done, taken: taken - 1 }, end - 1)
  }
}
