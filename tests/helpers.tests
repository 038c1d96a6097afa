import abbrevsort { Direction, Page }
import runtime
import sim
import tasks
import /test/fetch_log { FetchLog }

// The plain version: the prelude's stable sort, comparing full keys.
pub fn plain_order(keys: [List<u8>], direction: Direction = :ascending) -> List<Int> {
  var order = List.filled_by(keys.size, record => record)
  order.sort_with((a, b) => is_before(keys[a], keys[b], direction))
  order
}

fn is_before(a: [u8], b: [u8], direction: Direction) -> Bool {
  if direction is :descending { a > b } else { a < b }
}

fn plain_page(
  keys: [List<u8>],
  skip: Int,
  limit: Int,
  with_ties: Bool,
  direction: Direction,
) -> List<Int> {
  order = plain_order(keys, direction)
  rest = order[min(skip, keys.size)..]
  var page = copy rest.first_items(limit)
  if with_ties and page.last() is some(last) {
    page.extend(rest[page.size..].filter(record => keys[record] == keys[last]))
  }

  page
}

// Sorts the keys, checks the order and the count of fetches, and returns each record's fetches.
pub fn checked_sort(keys: [List<u8>], direction: Direction = :ascending) -> List<Int> {
  var log = FetchLog(keys.size)
  sorted =
    abbrevsort.sort(keys.size, (record, edit key) => log.fetch(keys, record, edit key), direction)

  expect sorted.order == plain_order(keys, direction)
  expect sorted.fetches == log.records.size
  if direction is :descending { expect log.counts == checked_sort(keys) }
  log.counts
}

// Returns a page, once it's checked against the plain version and against the fetches of an
// ascending `sort`.
pub fn checked_page(
  keys: [List<u8>],
  skip: Int,
  limit: Int,
  with_ties: Bool = false,
  direction: Direction = :ascending,
) -> Page {
  var log = FetchLog(keys.size)
  page = abbrevsort.sort_page(
    keys.size,
    (record, edit key) => log.fetch(keys, record, edit key),
    skip,
    limit,
    with_ties,
    direction,
  )

  sorted_keys = if direction is :descending { keys.sorted().reversed() } else { keys.sorted() }
  expect page.records == plain_page(keys, skip, limit, with_ties, direction)
  expect page.ranks == page.records.map(
    record => sorted_keys.partition_point(key => is_before(key, keys[record], direction))
  )
  expect page.fetches == log.records.size
  for record, most in checked_sort(keys) { expect log.counts[record] <= most }
  page
}

pub fn keys_of(count: Int, key: fn(Int) -> Text) -> List<List<u8>> {
  List.filled_by(count, record => key(record).into_bytes())
}

// Returns 70 keys that only differ in their last byte, which is 0 and 1 by turns. It's just past
// the longest prefix that's skipped and a word more, so abbreviation is abandoned.
pub fn unskippable_keys() -> List<List<u8>> {
  prefix = List.filled(524_295, u8('p'))
  List.filled_by(70, record => prefix + [u8(record % 2)])
}

// Expects a call to panic, as it should for a caller's mistake.
pub fn expect_refused(call: concurrent fn()) {
  sim.allow_panics(1)
  tasks.isolated(() => call()) catch tasks.StopReport(report) {
    expect report.reason is :panic
    return
  }

  expect false
}

// Returns the work that a call takes, as the test runner counts it. It's the same on any machine.
pub fn steps_of(work: fn()) -> Int {
  at_start = steps_so_far()
  work()
  steps_so_far() - at_start
}

fn steps_so_far() -> Int {
  runtime.read(:test_steps) else panic("a test counts its steps")
}
