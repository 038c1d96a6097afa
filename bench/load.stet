// Times the sorter on the tables of stored records in tables.stet. Its arguments name the tables,
// which are all of them by default, and may give one number of records for them all.
import abbrevsort
import /test/checks { is_stable_order }
import ./tables { Kind, Table }

const repeats = 3

fn main() -> u8 {
  var kinds = List<Kind>(), count: Int? = none
  for argument in Env.args() {
    if argument.to_int() is some(number) and number >= 2 {
      count = number
    } else {
      kinds.push(Kind.from_name(argument) else return usage())
    }
  }

  if kinds.is_empty() { kinds.extend(Kind.all) }

  Console.print("keys               records    sort   fetches  one fetch of each")
  var total = 0s
  for kind in kinds { total += time_table(kind, count else kind.count) }
  Console.print("{"all".pad_end(26)}{in_ms(total)}")
  0
}

// Prints and returns the best time of a few. The time to fetch each key once, in the order that
// they're stored, is the least that any sort could take.
fn time_table(kind: Kind, count: Int) -> Duration {
  table = Table(kind, count)
  var best = 24h, best_scan = 24h, fetches = 0
  for repeat in 0..repeats {
    start = Clock.monotonic()
    sorted = abbrevsort.sort(count, (record, edit key) => table.add_key(record, edit key))
    best = min(best, Clock.monotonic() - start)
    best_scan = min(best_scan, time_scan(table, count))
    fetches = sorted.fetches
    if repeat == 0 { check_order(table, sorted.order, count) }
  }

  each_record = (F64(fetches) / F64(count)).to_fixed(2).pad_start(10)
  size = count.with_commas().pad_start(10)
  Console.print("{kind.name.pad_end(16)}{size}{in_ms(best)}{each_record}{in_ms(best_scan)}")
  best
}

fn time_scan(table: Table, count: Int) -> Duration {
  start = Clock.monotonic()
  var key = List<u8>()
  for record in 0..count {
    key.clear()
    table.add_key(record, edit key)
  }

  Clock.monotonic() - start
}

fn check_order(table: Table, order: [Int], count: Int) {
  is_right = is_stable_order(order, count, (record, edit key) => table.add_key(record, edit key))
  if not is_right { panic("the order is wrong") }
}

fn in_ms(time: Duration) -> Text { "{time.ms()} ms".pad_start(9) }

fn usage() -> u8 {
  Log.line("give tables, such as paths, or a number of records, such as 1000000")
  2
}
