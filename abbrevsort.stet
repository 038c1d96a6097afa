// Sorts records whose keys are costly to get, and asks for each key as few times as it can.

pub module

import ./src/entries { max_record_bits }
import ./src/fetcher { Fetcher }
import ./src/sorter

// A record's number is stored in 40 bits. Sorting this many would take 16 TiB of memory.
pub type RecordCount = Int where 0 <= it <= 1 << max_record_bits

// `order` lists the records' numbers, least key first. `fetches` counts the calls of `fetch`.
pub data Sorted { order: List<Int>, fetches: Int }

// Sorts the records numbered from 0 up to `count` by their keys, which compare as unsigned bytes.
// Records with equal keys stay in order.
//
// `fetch` is given a record's number and an empty list, and adds that record's whole key to the
// list. It should give the same bytes each time. If it fails, the sort stops with that failure.
pub fn sort<E>(count: RecordCount, fetch: fn(Int, edit List<u8>) fails E) -> Sorted fails E {
  claim if succeeds { result.fetches == fetcher.call_fetch.calls.size }

  var counter = Fetcher()
  order = sorter.sorted_records(count, edit counter, fetch)
  Sorted { order, fetches: counter.fetches }
}
