// Sorts tables whose clusters are stored one after another, and whose samples run short of memory.
// A cluster that the sample doesn't reach takes two fetches for each of its records.
import abbrevsort
import ./checks { is_stable_order }
import ./scatter { scatter }

// Each key is `width` copies of its cluster's letter, and then eight bytes of its own. The key of
// `long_record` goes on for 2 MB more.
data Table { count: Int, width: Int, long_record: Int? = none }

fn Table.add_key(self, record: Int, edit key: List<u8>) {
  key.grow_by(@width, u8(97 + 8 * record / @count))
  key.put_be64(scatter(record))
  if @long_record == record { key.grow_by(2_000_000, 'x') }
}

fn Table.check_fetches(self, fetches: Int) {
  if fetches > @count + @count / 20 {
    Log.line("{self} took {fetches} fetches")
    panic("too many fetches")
  }
}

fn Table.check_sort(self, first: [Int], last: Int) {
  sorted = abbrevsort.sort(@count, (record, edit key) => @add_key(record, edit key))
  if sorted.order[..first.size] != first
      or sorted.order.last() != last
      or not is_stable_order(
        sorted.order,
        @count,
        (record, edit key) => @add_key(record, edit key),
      ) {
    panic("the order is wrong")
  }

  @check_fetches(sorted.fetches)
}

fn main() {
  for long_record in List.filled_by(300, record => record) + [99_999] {
    Table { count: 100_000, width: 40, long_record }.check_sort([0, 10946, 4181], 92736)
  }

  table = Table { count: 100_000, width: 40, long_record: 59 }
  page = abbrevsort.sort_page(
    table.count,
    (record, edit key) => table.add_key(record, edit key),
    skip: 0,
    limit: 3,
    direction: :descending,
  )
  if page.records != [92736, 99501, 88555] or page.ranks != [0, 1, 2] { panic("the page is wrong") }
  table.check_fetches(page.fetches)

  Table { count: 100_000, width: 8000 }.check_sort([0, 10946, 4181], 92736)
  Table { count: 10_000_000, width: 608 }.check_sort([0, 514229, 1028458], 9545276)
}
