// Holds sorts of long keys to the memory that README.md promises. Each case leans on one of the
// things that keep memory fixed, and needs more than the promise if that's taken away.
import abbrevsort { Direction }
import /src/radix { max_buffered }
import ./checks { is_stable_order, within_heap }
import ./decoys { Decoys }
import ./scatter { hash }

// Keys in one cluster only differ at their ends. A case with a misled round does its work in the
// second, which has less memory to spare.
table Case           | count: Int | key_size: Int | clusters: Int | misled_rounds: u8 {
  // A sample stops at its budget.
  long_sample        | 100_000    | 8000          | 8             | 0
  long_later_sample  | 100_000    | 8000          | 8             | 1
  // The sample's buffer would double just before it's full, and most of its keys give a prefix.
  full_sample        | 360_000    | 2000          | 722           | 0
  full_later_sample  | 540_000    | 2000          | 1082          | 1
  // The sample grows, to find many small clusters.
  grown_sample       | 400_000    | 40            | 20_000        | 0
  grown_later_sample | 400_000    | 40            | 20_000        | 1
  // A batch doesn't hold a key in every lane, on top of the prefixes.
  long_batches       | 300        | 500_000       | 6             | 0
  // These prefixes are too long to skip. So the first 64 keys are held whole, and have to be freed
  // before the next cluster is sampled. That one is abandoned, and merged.
  held_then_sampled  | 200        | 1_000_000     | 2             | 0
  // The budget stops growing, even though each key's prefix takes over from the one before.
  nested_prefixes    | 4_000_000  | 1000          | 1500          | 1
}

fn add_key(case: Case, decoys: Decoys, record: Int, edit key: List<u8>) {
  decoys.add_key(record, edit key, (edit tail) => {
    tail.put_be64(
      if case is :held_then_sampled { u64(record >= 64) } else { hash(record) % u64(case.clusters) }
    )
    if case is :nested_prefixes {
      return tail.grow_to(case.key_size - Int(hash(record) >> 56), 0)
    }

    tail.grow_to(case.key_size - 8, '-')
    tail.put_be64(hash(record))
  })
}

// `spare_room` is the most that a key's list has past its end.
fn promised_bytes(count: Int, key_size: Int, spare_room: Int) -> Int {
  16 * count + min(16 * count, 42 << 20) + 65 * key_size + spare_room + 1_000_000
}

// Whether the sort is right in both directions, and neither needs more than `bytes`.
fn is_sorted_within(bytes: Int, count: Int, add: concurrent fn(Int, edit List<u8>)) -> Bool {
  Direction.all.all(direction => {
    sorted = within_heap(bytes, () => abbrevsort.sort(count, add, direction)) else return false
    is_stable_order(sorted.order, count, add, direction)
  })
}

// The room that the caller's function leaves in a key's list, in keys. A list may double by itself.
table Room | reserved_keys: Int | spare_keys: Int {
  exact    | 1                  | 0
  doubled  | 0                  | 1
  generous | 4                  | 3
}

fn keeps_promise(case: Case, decoys: Decoys, room: Room) -> Bool {
  bytes = promised_bytes(case.count, case.key_size, room.spare_keys * case.key_size)
  is_sorted_within(bytes, case.count, (record, edit key) => {
    key.reserve_exact(room.reserved_keys * case.key_size)
    add_key(case, decoys, record, edit key)
  })
}

fn main() -> u8 {
  var failures = 0
  for case in Case.all {
    decoys = Decoys(case.count, case.misled_rounds)
    for room in Room.all {
      // These keys are so short that 64 lists' spare room would fit the 1 MB for buffers.
      if room is not :exact and case.key_size <= 2000 { continue }

      if not keeps_promise(case, decoys, room) {
        Log.line("{case.name} took too much memory with {room.name} room")
        failures += 1
      }
    }
  }

  // The radix sort's buffers fill up, and then need one more entry, where a list would double. The
  // sample is tiny, so all that's past 16 bytes a record is buffers.
  count = 2 * max_buffered - 1
  if not is_sorted_within(
    16 * count + (1 << 20),
    count,
    (record, edit key) => key.push(u8(1 - record % 2)),
  ) {
    Log.line("the buffers took over 1 MB")
    failures += 1
  }

  // Turning the order round has no room for a third list, whether the keys are all equal or none
  // is.
  for values in [1, 1_000_000] {
    if not is_sorted_within(
      17_000_000,
      1_000_000,
      (record, edit key) => key.put_be64(hash(record % values)),
    ) {
      Log.line("short keys took over 16 bytes a record")
      failures += 1
    }
  }

  // Only a few huge keys are held besides the budget, however many a growing sample meets.
  huge_size = 200_000
  for one_in in [2, 20, 200] {
    if not is_sorted_within(promised_bytes(20_000, huge_size, 0), 20_000, (record, edit key) => {
      key.reserve_exact(huge_size)
      key.put_be64(hash(Int(hash(record) % 500)))
      key.put_be64(hash(record))
      if hash(record + 20_000) % u64(one_in) == 0 { key.grow_to(huge_size, '-') }
    }) {
      Log.line("a sample took too much memory with one huge key in {one_in}")
      failures += 1
    }
  }

  // Two ties are held in turn, and each key of the second is a little longer than its slot's last.
  filler = List.filled(1_000_000, u8('-'))
  if not is_sorted_within(
    promised_bytes(128, filler.size, filler.size),
    128,
    (record, edit key) => {
      key.push(u8(record / 64))
      key.extend(filler[128 - record..])
    },
  ) {
    Log.line("the held keys took more than their own size")
    failures += 1
  }

  u8(failures)
}
