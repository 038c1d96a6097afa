import abbrevsort { Sorted }
import random
import /test/checks { checked_sort }
import /test/fetch_log { log_of }
import /test/scatter { scatter }
import ./helpers { keys_of }

test "keys that differ in their first eight bytes are fetched once" {
  var rng = random.new(1)
  keys = List.filled_by(5000, _ => rng.bytes(20))
  expect checked_sort(keys).all(fetches => fetches == 1)
}

test "the eighth byte counts" {
  keys = List.filled_by(600, n => concat([[u8(n % 3)], "------", [u8(255 - n / 3)], "tail"]))
  expect checked_sort(keys).all(fetches => fetches == 1)
}

test "short keys are fetched once, even if they're equal or end in zeros" {
  keys = keys_of(1000, n => "\0".repeat(n * 7 % 9))
  expect checked_sort(keys).all(fetches => fetches == 1)
}

test "only the tied records are fetched again" {
  keys =
    keys_of(1000, n => if n % 100 == 7 { "555-tied-on-eight-{1000 - n}" } else { "{n}-unique" })
  for record, fetches in checked_sort(keys) {
    expect fetches == if record % 100 == 7 { 2 } else { 1 }
  }
}

test "the same keys are always fetched in the same order" {
  keys = keys_of(3000, n => "{n % 700}-a-long-shared-part-{n * 7919 % 10_007}")
  first = log_of(keys).records
  expect first.size > keys.size
  expect log_of(keys).records == first
}

// Sorts 100,000 keys of 16 bytes, whose copies are stored together.
fn sort_copies(copies: Int) -> Sorted {
  abbrevsort.sort(100_000, (record, edit key) => {
    half = scatter(record / copies)
    key.put_be64(half)
    key.put_be64(half)
  })
}

test "keys that each appear twice take at most two fetches each" {
  sorted = sort_copies(2)
  expect sorted.order[..4] == [0, 1, 57314, 57315] and sorted.order.last() == 92737
  expect sorted.fetches <= 200_000
}

test "keys with enough copies for the sample to find are fetched once" {
  sorted = sort_copies(300)
  expect sorted.order[..4] == [0, 1, 2, 3] and sorted.order.last() == 43499
  expect sorted.fetches == 100_000
}
