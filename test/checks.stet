// Checks for sorts whose keys are too many or too long to keep.
import abbrevsort { Direction }
import tasks

// Works under a limit on the heap, which counts the room that's allocated and not just the pages
// that are touched. So it's the same on any machine. Returns none if the work needed more.
pub fn within_heap<R: Copy + Owned>(bytes: Int, work: concurrent fn() -> R) -> R? {
  tasks.isolated(tasks.Limits { memory: bytes }, f: () => work()) catch tasks.StopReport(report) {
    if report.reason is not :memory { panic("the work was stopped") }
    return none
  }
}

// If each pair of neighbors is strictly in order, then no record is listed twice either.
pub fn is_stable_order<E>(
  order: [Int],
  count: Int,
  add_key: fn(Int, edit List<u8>) fails E,
  direction: Direction = :ascending,
) -> Bool fails E {
  var previous = List<u8>(), key = List<u8>()
  for at, record in order {
    if not (0 <= record < count) { return false }
    key.clear()
    add_key(record, edit key)
    (lesser, greater) = if direction is :descending {
      (key[..], previous[..])
    } else {
      (previous[..], key[..])
    }

    if at > 0 and (lesser, order[at - 1]) >= (greater, record) { return false }
    swap(edit previous, edit key)
  }

  order.size == count
}
