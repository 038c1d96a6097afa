// What the records' repeats say about their keys. This is only for proofs.
import ../../abbrevsort { Direction }  // Its comment says why it's declared there.
import ./lists
import ./order { are_in_order, are_repeats, could_be_repeats, key_of }

// The repeats cut the first `count` records into blocks. A block's keys come before all that
// follow it, and its records are rising. If it reaches the positions from `start` to `end`, its
// keys are equal.
pub spec fn are_ranked_up_to(
  direction: Direction,
  keys: [List<u8>],
  records: [Int],
  repeats: [Int],
  start: Int,
  end: Int,
  count: Int,
) -> Bool {
  0 <= count <= records.size == repeats.size and every i in 0..count {
    every j in i + 1..records.size {
      (a, b) = (key_of(keys, records[i]), key_of(keys, records[j]))
      if j >= count or repeats[j] < j - i {
        direction.is_before(a, b)
      } else {
        repeats[i] == repeats[j] - (j - i)
          and records[i] <= records[j]
          and (a == b or j < start or end <= i)
      }
    }
  }
}

// A whole order and its repeats are ranked between any two positions.
pub proof fn repeats_give_ranks(
  keys: [List<u8>],
  records: [Int],
  repeats: [Int],
  start: Int,
  end: Int,
) {
  require are_in_order(keys, records), are_repeats(keys, records, repeats)
  require could_be_repeats(repeats, repeats.size)
  claim are_ranked_up_to(:ascending, keys, records, repeats, start, end, records.size)

  prove every i in 0..records.size {
    every j in i + 1..records.size {
      if key_of(keys, records[i]) == key_of(keys, records[j]) {
        repeats[j] == repeats[i] + j - i
      } else {
        repeats[j] < j - i
      }
    }
  }
}

// Ranking the next part, from `from` to `to`, gets further if its keys are less than all the rest.
pub proof fn part_ranked(
  keys: [List<u8>],
  now: [Int],
  was: [Int],
  repeats: [Int],
  had: [Int],
  start: Int,
  end: Int,
  from: Int,
  to: Int,
) {
  require lists.is_reordered(now, was, from, to),
    are_ranked_up_to(:ascending, keys, was, had, start, end, from)
  require repeats.size == had.size, repeats[..from] == had[..from]
  require could_be_repeats(repeats[from..to], to - from)
  require are_ranked_up_to(
    :ascending,
    keys,
    now[from..to],
    repeats[from..to],
    start - from,
    end - from,
    to - from,
  )
  require every i in from..to {
    every j in to..was.size { key_of(keys, was[i]).less(key_of(keys, was[j])) }
  }

  claim are_ranked_up_to(:ascending, keys, now, repeats, start, end, to)
}
