// Forces a million records to be abandoned, and checks the order, each record's fetches and the
// memory. Going on with rounds would take about ten fetches each, and keeping the keys 200 MB.
import abbrevsort
import ./checks { is_stable_order, within_heap }
import ./decoys { Decoys }
import ./fetch_log { logged_sort }
import ./scatter { hash }

const count = 1_000_000

// Three poor rounds, and then four passes, since 64³ is less than the count.
const abandoned_fetches = 3 + 4

// Each key has about three copies, far apart, so that every pass has ties to keep in order.
fn add_key(decoys: Decoys, record: Int, edit key: List<u8>) {
  decoys.add_key(record, edit key, (edit tail) => {
    tail.put_be64(hash(Int(hash(record) % (count / 3))))
    tail.grow_to(200, '-')
  })
}

fn main() {
  decoys = Decoys(count, rounds: 8)
  (sorted, log) = logged_sort(count, (record, edit key) => add_key(decoys, record, edit key))
  Console.print("{sorted.fetches} fetches")
  if not is_stable_order(
    sorted.order,
    count,
    (record, edit key) => add_key(decoys, record, edit key),
  ) {
    panic("the order is wrong")
  }

  if sorted.fetches != log.records.size { panic("the count of fetches is wrong") }
  for record, each_record in log.counts {
    expected = if decoys.sampled_in[record] < 3 {
      decoys.sampled_in[record] + 1
    } else {
      abandoned_fetches
    }

    if each_record != expected { panic("record {record} was fetched {each_record} times") }
  }

  // A round's sample is small here, and the merge needs nothing more for each record.
  again = within_heap(18 * count, () => {
    abbrevsort.sort(count, (record, edit key) => add_key(decoys, record, edit key))
  })

  if again != sorted { panic("too much memory") }
}
