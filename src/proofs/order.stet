// The order that records should end up in, if `keys` are their keys. This is only for proofs.
import ./lists

pub spec fn key_of(keys: [List<u8>], record: Int) -> [u8] { keys.get(record) else [] }

// Whether a stable sort would put record `a` no later than `b`.
pub spec fn precedes(keys: [List<u8>], a: Int, b: Int) -> Bool {
  key_of(keys, a).less(key_of(keys, b)) or (key_of(keys, a) == key_of(keys, b) and a <= b)
}

pub spec fn are_in_order_up_to(keys: [List<u8>], records: [Int], count: Int) -> Bool {
  lists.is_sorted_up_to(records, count, (a, b) => precedes(keys, a, b))
}

pub spec fn are_in_order(keys: [List<u8>], records: [Int]) -> Bool {
  are_in_order_up_to(keys, records, records.size)
}

// Whether these are records' numbers, in order.
pub spec fn are_rising(records: [Int]) -> Bool {
  every j in 0..records.size {
    records[j] >= 0 and every i in 0..j { records[i] <= records[j] }
  }
}
