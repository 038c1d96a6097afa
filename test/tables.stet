// Compares the sorter with a plain stable sort on the benchmark's tables, at a size where samples
// grow and groups are split in place. It also holds each table to a number of fetches.
import abbrevsort
import /bench/tables { Kind, Table }

const count = 200_000

table max_fetches_each(kind: Kind) -> F64 {
  :uuids or :numbers                          => 1.01
  :timestamps or :nearly_in_order or :tenants => 1.1
  :names or :urls                             => 1.2
  :paths                                      => 1.8
}

fn main() {
  for kind in Kind.all {
    table = Table(kind, count)
    sorted = abbrevsort.sort(count, (record, edit key) => table.add_key(record, edit key))
    keys = List.filled_by(count, record => {
      var key = List<u8>()
      table.add_key(record, edit key)
      key
    })

    Console.print("{kind.name}: {sorted.fetches} fetches")
    if sorted.order != keys.sorted_indexes((a, b) => a < b) { panic("the order is wrong") }
    if F64(sorted.fetches) > F64(count) * max_fetches_each(kind) { panic("too many fetches") }
  }
}
