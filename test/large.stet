// Sorts a million records whose keys are made on demand, and checks the order, the fetches and the
// peak memory. Keeping the long keys would take over 200 MB.
import abbrevsort
import unix { Process }
import ./checks { is_stable_order }
import ./scatter { scatter }

const count = 1_000_000

// This covers the held keys, and the allocator's rounding to huge pages.
const spare_bytes = 6 << 20

// The peak never falls, so the shapes that need a large sample come last.
table Shape      | max_fetches_each: Int | bytes_per_record: Int {
  shared_prefix  | 1                     | 16
  duplicates     | 1                     | 16
  one_bit_a_word | 2                     | 26
}

const filler = [u8('-'); 200]

fn add_key(shape: Shape, record: Int, edit key: List<u8>) {
  word = scatter(record)
  match shape {
    :shared_prefix => {
      key.extend(filler)
      key.put_be64(word)
      key.extend("tail")
    }
    :duplicates => {
      key.put_be64(word % 1000)
      key.extend(filler)
    }
    :one_bit_a_word => for bit in 0..19 { key.put_le64((word >> (63 - bit)) & 1) }
  }
}

fn peak_memory() -> Int {
  :ok(_, _, peak) = Process.resource_usage() else panic("can't read the peak memory")
  peak
}

fn main() {
  at_start = peak_memory()
  for shape in Shape.all {
    sorted = abbrevsort.sort(count, (record, edit key) => add_key(shape, record, edit key))
    used = peak_memory() - at_start
    Console.print("{shape.name}: {sorted.fetches} fetches, {used} bytes")
    is_right =
      is_stable_order(sorted.order, count, (record, edit key) => add_key(shape, record, edit key))
    if not is_right { panic("the order is wrong") }
    if sorted.fetches > count * shape.max_fetches_each { panic("too many fetches") }
    if used > count * shape.bytes_per_record + spare_bytes { panic("too much memory") }
  }
}
