// Watches which records a sort fetches.
import abbrevsort { Sorted }

// `records` has the record of each fetch in turn, and `counts` has each record's fetches.
pub type FetchLog { pub readonly records: List<Int>, pub readonly counts: List<Int> }

pub fn FetchLog.new(count: Int) -> FetchLog {
  FetchLog { records: [], counts: List.filled(count, 0) }
}

fn FetchLog.add(edit self, record: Int) {
  @records.push(record)
  @counts[record] += 1
}

// Gives a record its key from `keys`, and logs that.
pub fn FetchLog.fetch(edit self, keys: [List<u8>], record: Int, edit key: List<u8>) {
  if not key.is_empty() { panic("a fetch wasn't given an empty list") }
  @add(record)
  key.extend(keys[record])
}

// Sorts keys that are made on demand, and logs the fetches.
pub fn logged_sort(count: Int, add_key: fn(Int, edit List<u8>)) -> (Sorted, FetchLog) {
  var log = FetchLog(count)
  sorted = abbrevsort.sort(count, (record, edit key) => {
    log.add(record)
    add_key(record, edit key)
  })

  (sorted, log)
}

// Returns the log of an ascending sort.
pub fn log_of(keys: [List<u8>]) -> FetchLog {
  logged_sort(keys.size, (record, edit key) => key.extend(keys[record])).1
}

// Returns the records that a round samples, if only one group gets that far. Rounds count from 0.
//
// A sample starts a few records into its group. It may sweep or grow, but it never goes back before
// that start, as the round then does for the rest. A merge's first pass doesn't go back at all, and
// has no sample.
pub fn FetchLog.sample(self, round: Int) -> List<Int>? {
  var fetches_so_far = List.filled(@counts.size, 0), sampled = List<Int>()
  for record in @records {
    if fetches_so_far[record] == round {
      if sampled.first() is some(first) and record < first { return sampled }
      sampled.push(record)
    }

    fetches_so_far[record] += 1
  }

  none
}
