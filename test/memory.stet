// Holds sorts of long keys to the memory that README.md promises. Each case leans on one of the
// things that keep memory fixed, and needs more than the promise if that's taken away.
import abbrevsort { Direction }
import /src/radix { max_buffered }
import ./checks { Wrong, check, is_stable_order, within_heap }
import ./decoys { Decoys }
import ./scatter { hash }

// Keys in one cluster only differ at their ends. A case with a misled round does its work in the
// second, which has less memory to spare.
table Case           | count: Int | key_size: Int | clusters: Int | misled_rounds: u8 {
  // A sample stops at its budget.
  long_sample        | 100_000    | 8000          | 8             | 0
  long_later_sample  | 100_000    | 8000          | 8             | 1
  // The sample's buffer would double just before it's full, and most of its keys give a prefix.
  full_sample        | 360_000    | 2000          | 722           | 0
  full_later_sample  | 540_000    | 2000          | 1082          | 1
  // The sample grows, to find many small clusters.
  grown_sample       | 400_000    | 40            | 20_000        | 0
  grown_later_sample | 400_000    | 40            | 20_000        | 1
  // A batch doesn't hold a key in every lane, on top of the prefixes.
  long_batches       | 300        | 500_000       | 6             | 0
  // These prefixes are too long to skip. So the first 64 keys are held whole, and have to be freed
  // before the next cluster is sampled. That one is abandoned, and merged.
  held_then_sampled  | 200        | 1_000_000     | 2             | 0
  // The budget stops growing, even though each key's prefix takes over from the one before.
  nested_prefixes    | 4_000_000  | 1000          | 1500          | 1
}

fn add_key(case: Case, decoys: Decoys, record: Int, edit key: List<u8>) {
  decoys.add_key(record, edit key, (edit tail) => {
    tail.put_be64(
      if case is :held_then_sampled { u64(record >= 64) } else { hash(record) % u64(case.clusters) }
    )
    if case is :nested_prefixes {
      return tail.grow_to(case.key_size - Int(hash(record) >> 56), 0)
    }

    tail.grow_to(case.key_size - 8, '-')
    tail.put_be64(hash(record))
  })
}

// `spare_room` is the most that a key's list has past its end.
fn promised_bytes(count: Int, key_size: Int, spare_room: Int) -> Int {
  16 * count + min(16 * count, 42 << 20) + 65 * key_size + spare_room + 1_000_000
}

// Checks that the sort is right in both directions, and that neither needs more than `bytes`.
fn check_within(name: Str, bytes: Int, count: Int, add: concurrent fn(Int, edit List<u8>)) {
  for direction in Direction.all {
    sorted = within_heap(bytes, () => abbrevsort.sort(count, add, direction))
      else fail Wrong { what: "the memory of {name}, {direction.name}" }
    check(is_stable_order(sorted.order, count, add, direction), "the order of {name}")
  }
}

// The room that the caller's function leaves in a key's list, in keys. A list may double by itself.
table Room | reserved_keys: Int | spare_keys: Int {
  exact    | 1                  | 0
  doubled  | 0                  | 1
  generous | 4                  | 3
}

fn check_case(case: Case) {
  decoys = Decoys(case.count, case.misled_rounds)
  for room in Room.all {
    // These keys are so short that 64 lists' spare room would fit the 1 MB for buffers.
    if room is not :exact and case.key_size <= 2000 { continue }

    bytes = promised_bytes(case.count, case.key_size, room.spare_keys * case.key_size)
    check_within("{case.name} with {room.name} room", bytes, case.count, (record, edit key) => {
      key.reserve_exact(room.reserved_keys * case.key_size)
      add_key(case, decoys, record, edit key)
    })
  }
}

// The radix sort's buffers fill up, and then need one more entry, where a list would double. The
// sample is tiny, so all that's past 16 bytes a record is buffers.
fn check_full_buffers() {
  count = 2 * max_buffered - 1
  check_within("full buffers", 16 * count + (1 << 20), count, (record, edit key) => {
    key.push(u8(1 - record % 2))
  })
}

// Turning the order round has no room for a third list, whether the keys are all equal or none is.
fn check_turning_in_place() {
  for values in [1, 1_000_000] {
    check_within("short keys with {values} values", 17_000_000, 1_000_000, (record, edit key) => {
      key.put_be64(hash(record % values))
    })
  }
}

// Only a few huge keys are held besides the budget, however many a growing sample meets.
fn check_huge_keys() {
  (count, huge_size) = (20_000, 200_000)
  bytes = promised_bytes(count, huge_size, 0)
  for one_in in [2, 20, 200] {
    check_within("one huge key in {one_in}", bytes, count, (record, edit key) => {
      key.reserve_exact(huge_size)
      key.put_be64(hash(Int(hash(record) % 500)))
      key.put_be64(hash(record))
      if hash(record + count) % u64(one_in) == 0 { key.grow_to(huge_size, '-') }
    })
  }
}

// Two ties are held in turn, and each key of the second is a little longer than its slot's last.
fn check_growing_held_keys() {
  filler = List.filled(1_000_000, u8('-'))
  bytes = promised_bytes(128, filler.size, filler.size)
  check_within("held keys that grow", bytes, 128, (record, edit key) => {
    key.push(u8(record / 64))
    key.extend(filler[128 - record..])
  })
}

fn main() {
  for case in Case.all { check_case(case) }
  check_full_buffers()
  check_turning_in_place()
  check_huge_keys()
  check_growing_held_keys()
}
