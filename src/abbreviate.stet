// Turns a group of records into entries, and fetches each record exactly once to do so.
import ./entries { Entry, Layout, Record }
import ./fetcher { Fetcher }
import ./key_list { KeyList }
import ./prefixes { Prefixes, lanes }
import ./sample

// Stands in a group for a record that was sampled, and so mustn't be fetched again.
const sampled_mark = -1

// A batch of very long keys ends early, so that it doesn't hold one for every lane.
const max_batch_bytes = 1 << 16

// What's left of a sample once its keys are freed: its prefixes, and its records' entries.
pub type Plan { prefixes: Prefixes, positions: List<Int>, highs: List<Int>, lows: List<Int> }
  claim @prefixes.is_valid()

// Samples the group, with about `spare_bytes` of memory at most.
pub fn Plan.new<E>(
  group: [Int],
  layout: Layout,
  spare_bytes: Int,
  edit fetcher: Fetcher,
  fetch: fn(Int, edit List<u8>) fails E,
) -> Plan fails E {
  claim if succeeds { fetcher.has_counted(old fetcher) }

  (taken, prefixes) = sample.take_sample(group, layout, spare_bytes, edit fetcher, fetch)
  var lows = taken.positions.map(at => group[at]), highs = List.filled(lows.size, 0)
  abbreviate_keys(prefixes, taken.keys, edit highs, edit lows)
  Plan { prefixes, positions: taken.positions, highs, lows }
}

// Replaces each record in `group` with its entry's low half.
pub fn Plan.abbreviate<E>(
  take self,
  edit highs: [Int],
  edit group: [Int],
  edit fetcher: Fetcher,
  fetch: fn(Int, edit List<u8>) fails E,
) fails E {
  require highs.size == group.size
  claim if succeeds { fetcher.has_counted(old fetcher) }

  for at in @positions { group[at] = sampled_mark }
  if @prefixes.only_prefix() is some(prefix) {
    abbreviate_past(prefix, @prefixes.layout, edit highs, edit group, edit fetcher, fetch)
  } else {
    abbreviate_in_batches(@prefixes, edit highs, edit group, edit fetcher, fetch)
  }

  for number, at in @positions {
    Entry.at(@highs, @lows, number).store(edit highs, edit group, at)
  }
}

fn abbreviate_past<E>(
  prefix: [u8],
  layout: Layout,
  edit highs: [Int],
  edit group: [Int],
  edit fetcher: Fetcher,
  fetch: fn(Int, edit List<u8>) fails E,
) fails E {
  require highs.size == group.size
  claim if succeeds { fetcher.has_counted(old fetcher) }

  var key = List<u8>()
  for at in 0..group.size {
    if group[at] == sampled_mark { continue }
    fetcher.get(group[at], edit key, fetch)
    layout.abbreviate(key, prefix, group[at]).store(edit highs, edit group, at)
  }
}

fn abbreviate_in_batches<E>(
  prefixes: Prefixes,
  edit highs: [Int],
  edit group: [Int],
  edit fetcher: Fetcher,
  fetch: fn(Int, edit List<u8>) fails E,
) fails E {
  require highs.size == group.size
  proved require prefixes.is_valid()
  claim if succeeds { fetcher.has_counted(old fetcher) }

  var batch = KeyList(), key = List<u8>(), start = 0
  while start < group.size {
    batch.clear()
    for edit record in group[start..min(start + lanes, group.size)] {
      if batch.byte_count() >= max_batch_bytes { break }

      // A sampled record gets a blank entry, which is replaced later.
      if record == sampled_mark {
        record = 0
        key.clear()
      } else {
        fetcher.get(record, edit key, fetch)
      }

      batch.push(key)
    }

    end = start + batch.count()
    abbreviate_keys(prefixes, batch, edit highs[start..end], edit group[start..end])
    start = end
  }
}

// Replaces each key's record in `lows` with its entry's low half.
fn abbreviate_keys(prefixes: Prefixes, keys: KeyList, edit highs: [Int], edit lows: [Int]) {
  require highs.size == keys.count(), lows.size == keys.count()
  proved require prefixes.is_valid()

  for start in 0..lows.size by lanes {
    end = min(start + lanes, lows.size)
    prefixes.abbreviate(keys, start, edit highs[start..end], edit lows[start..end])
  }
}
