// Checks of sorts and pages, for the scripts and the tests. A script can't use `expect`, so these
// fail with `Wrong`.
import abbrevsort { Direction, Page }
import tasks
import ./fetch_log { FetchLog }
import ./plain { plain_order, plain_page }

pub data Wrong { what: Text }

pub fn check(is_right: Bool, what: Str) {
  if not is_right { fail Wrong { what } }
}

// Checks a sort against the plain version, and returns each record's fetches. Those have to be the
// same in either direction.
pub fn checked_sort(keys: [List<u8>], direction: Direction = :ascending) -> List<Int> {
  fetches = checked_one_way(keys, direction)
  if direction is :descending {
    check(fetches == checked_one_way(keys, :ascending), "a record's fetches when descending")
  }

  fetches
}

fn checked_one_way(keys: [List<u8>], direction: Direction) -> List<Int> {
  var log = FetchLog(keys.size)
  sorted =
    abbrevsort.sort(keys.size, (record, edit key) => log.fetch(keys, record, edit key), direction)
  check(sorted.order == plain_order(keys, direction), "the {direction.name} order")
  check(sorted.fetches == log.records.size, "the sort's count of fetches")
  log.counts
}

// Returns a page, once it's checked against the plain version and against the fetches of an
// ascending `sort`.
pub fn checked_page(
  keys: [List<u8>],
  skip: Int,
  limit: Int,
  with_ties: Bool = false,
  direction: Direction = :ascending,
) -> Page {
  var log = FetchLog(keys.size)
  page = abbrevsort.sort_page(keys.size, (record, edit key) => {
    log.fetch(keys, record, edit key)
  }, skip, limit, with_ties, direction)

  plain = plain_page(keys, skip, limit, with_ties, direction)
  check(page.records == plain.records, "the page's records")
  check(page.ranks == plain.ranks, "the page's ranks")
  check(page.fetches == log.records.size, "the page's count of fetches")
  for record, most in checked_sort(keys) { check(log.counts[record] <= most, "a record's fetches") }
  page
}

// Works under a limit on the heap, which counts the room that's allocated and not just the pages
// that are touched. So it's the same on any machine. Returns none if the work needed more.
pub fn within_heap<R: Copy + Owned>(bytes: Int, work: concurrent fn() -> R) -> R? {
  tasks.isolated(tasks.Limits { memory: bytes }, f: () => work()) catch tasks.StopReport(report) {
    if report.reason is not :memory { panic("the work was stopped") }
    return none
  }
}

// If each pair of neighbors is strictly in order, then no record is listed twice either.
pub fn is_stable_order<E>(
  order: [Int],
  count: Int,
  add_key: fn(Int, edit List<u8>) fails E,
  direction: Direction = :ascending,
) -> Bool fails E {
  var previous = List<u8>(), key = List<u8>()
  for at, record in order {
    if not (0 <= record < count) { return false }
    key.clear()
    add_key(record, edit key)
    (lesser, greater) = if direction is :descending {
      (key[..], previous[..])
    } else {
      (previous[..], key[..])
    }

    if at > 0 and (lesser, order[at - 1]) >= (greater, record) { return false }
    swap(edit previous, edit key)
  }

  order.size == count
}
