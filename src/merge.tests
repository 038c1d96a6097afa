import random

// Returns each record's fetches. The keys repeat, so that a merge has ties to keep in order.
fn checked_merge(count: Int) -> List<Int> {
  var rng = random.new(count)
  keys = List.filled_by(count, _ => "{rng.below(count / 3 + 1)}")
  var group = List.filled_by(count, record => record)
  var scratch = copy group, held = HeldKeys(), fetcher = Fetcher(), fetches = List.filled(count, 0)
  sort(edit group, edit scratch, edit held, edit fetcher, (record, edit key) => {
    fetches[record] += 1
    key.extend(keys[record])
  })

  expect group == keys.sorted_indexes((a, b) => a < b)
  fetches
}

test "each pass is stable, and fetches a record at most once" {
  (count, passes) = each((2, 1), (64, 1), (65, 2), (129, 2), (4096, 2), (4097, 3), (4200, 3))
  expect checked_merge(count).max() == passes
}

test "a last run with nothing to merge with isn't fetched" {
  expect checked_merge(4097).last() == 1
}
