import random
import /test/fetch_log { FetchLog }
import /tests/helpers { keys_of }

// Returns each record's fetches. The keys repeat, so that a merge has ties to keep in order.
fn checked_merge(count: Int, needs_repeats: Bool = false, copies: Int = 3) -> List<Int> {
  var rng = random.new(count)
  keys = keys_of(count, _ => "{rng.below(count / copies + 1)}")
  var group = List.filled_by(count, record => record)
  var scratch = copy group, held = HeldKeys(), fetcher = Fetcher(), log = FetchLog(count)
  sort(
    edit group,
    edit scratch,
    needs_repeats,
    edit held,
    edit fetcher,
    (record, edit key) => log.fetch(keys, record, edit key),
  )

  expect group == keys.sorted_indexes((a, b) => a < b)
  if needs_repeats {
    var seen = Map<List<u8>, Int>()
    for at, record in group {
      expect scratch[at] == (seen.get(keys[record]) else 0)
      seen.increment(keys[record])
    }
  }

  log.counts
}

test "each pass is stable, and fetches a record at most once" {
  (count, passes) = each((2, 1), (64, 1), (65, 2), (129, 2), (4096, 2), (4097, 3), (4200, 3))
  expect checked_merge(count).max() == passes
}

test "a last run with nothing to merge with isn't fetched" {
  expect checked_merge(4097).last() == 1
}

test "repeats are counted within runs and across them, and take no fetches" {
  (count, copies) = (each(1, 2, 64, 65, 129, 4096, 4097), each(1, 40, 5000))
  expect checked_merge(count, needs_repeats: true, copies) == checked_merge(count, false, copies)
}
