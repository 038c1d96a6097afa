// Holds pages to the memory that README.md promises, both at the peak and in what's returned.
import abbrevsort { Direction }
import runtime
import ./checks { within_heap }
import ./scatter { hash }

// Short keys take a tiny sample, so their sort is held to 16 bytes a record. A list that doubled
// would have nearly twice the room that `ties_fill_page` needs.
table Case       | count: Int | key_size: Int | values: Int | skip: Int | limit: Int | size: Int {
  few_of_many    | 1_000_000  | 8             | 1_000_000   | 500_000   | 10         | 10
  half           | 1_000_000  | 8             | 1_000_000   | 250_000   | 500_000    | 500_000
  whole          | 1_000_000  | 8             | 1_000_000   | 0         | 1 << 60    | 1_000_000
  ties_fill_page | 1_100_000  | 8             | 1           | 0         | 1          | 1_100_000
  // These share too much to skip, so they're abandoned. Finding the equal ones holds no more keys.
  long_merged    | 200        | 2_000_000     | 50          | 0         | 200        | 200
}

// The allocator takes room for small lists in blocks, which count against the limit.
const allocator_bytes = 1 << 16

fn add_key(case: Case, record: Int, edit key: List<u8>) {
  key.reserve_exact(case.key_size)
  key.grow_by(case.key_size - 8, '-')
  key.put_be64(hash(record % case.values))
}

fn memory_left() -> Int {
  runtime.read(:memory_left) else panic("the task has a limit")
}

// Returns the page's size and the bytes that it keeps.
fn measure_page(case: Case, direction: Direction) -> (Int, Int) {
  at_start = memory_left()
  page = abbrevsort.sort_page(
    case.count,
    (record, edit key) => add_key(case, record, edit key),
    case.skip,
    case.limit,
    with_ties: true,
    direction,
  )
  kept = at_start - memory_left()
  (min(page.records.size, page.ranks.size), kept)
}

fn check(case: Case, direction: Direction) {
  name = "{case.name}, {direction.name}"
  promised = 16 * case.count + 65 * case.key_size + 1_000_000 + 16 * case.size
  (size, kept) = within_heap(promised, () => measure_page(case, direction))
    else panic("{name} took too much memory")
  Console.print("{name}: {size} records keep {kept} bytes")
  if size != case.size { panic("{name} has the wrong size") }
  if kept > 16 * size + allocator_bytes { panic("{name} keeps room past its end") }
}

fn main() {
  for case in Case.all {
    for direction in Direction.all { check(case, direction) }
  }
}
