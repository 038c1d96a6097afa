// The order that records should end up in, if `keys` are their keys. This is only for proofs.
import ./lists

pub spec fn key_of(keys: [List<u8>], record: Int) -> [u8] { keys.get(record) else [] }

// Whether a stable sort would put record `a` no later than `b`.
pub spec fn precedes(keys: [List<u8>], a: Int, b: Int) -> Bool {
  key_of(keys, a).less(key_of(keys, b)) or (key_of(keys, a) == key_of(keys, b) and a <= b)
}

pub spec fn are_in_order_up_to(keys: [List<u8>], records: [Int], count: Int) -> Bool {
  lists.is_sorted_up_to(records, count, (a, b) => precedes(keys, a, b))
}

pub spec fn are_in_order(keys: [List<u8>], records: [Int]) -> Bool {
  are_in_order_up_to(keys, records, records.size)
}

// Whether these are records' numbers, in order.
pub spec fn are_rising(records: [Int]) -> Bool {
  every j in 0..records.size {
    records[j] >= 0 and every i in 0..j { records[i] <= records[j] }
  }
}

// Whether the record at this position has the same key as the one before it.
pub spec fn is_repeat_at(keys: [List<u8>], records: [Int], at: Int) -> Bool {
  0 < at < records.size and key_of(keys, records[at]) == key_of(keys, records[at - 1])
}

// Whether each number counts the records just before its own that have the same key.
pub spec fn are_repeats(keys: [List<u8>], records: [Int], repeats: [Int]) -> Bool {
  opaque

  repeats.size == records.size and every at in 0..records.size {
    repeats[at] == if is_repeat_at(keys, records, at) { repeats[at - 1] + 1 } else { 0 }
  }
}

// Whether the first `count` numbers could be repeats, whatever the keys are.
pub spec fn could_be_repeats(repeats: [Int], count: Int) -> Bool {
  count <= repeats.size and every at in 0..count { 0 <= repeats[at] <= at }
}
