// Turns a group of records into entries, and fetches each record exactly once to do so.
import ./entries { Entry, Layout, Record }
import ./fetcher { Fetcher, call_fetch, gave }
import ./key_list { KeyList }
import ./prefixes { Prefixes, lanes, one_prefix_needs_no_lookup }
import ./proofs/order { key_of }
import ./sample

// Stands in a group for a record that was sampled, and so mustn't be fetched again.
const sampled_mark = -1

// A batch of very long keys ends early, so that it doesn't hold one for every lane.
const max_batch_bytes = 1 << 16

// What's left of a sample once its keys are freed: its prefixes, and its records' entries.
pub type Plan {
  pub readonly prefixes: Prefixes,
  positions: List<Int>,
  highs: List<Int>,
  lows: List<Int>,
}
  claim @prefixes.is_valid(), @highs.size == @lows.size == @positions.size
  claim @positions.all_distinct(at => at)

// Samples the group, with about `spare_bytes` of memory at most.
pub fn Plan.new<E>(
  group: [Int],
  layout: Layout,
  spare_bytes: Int,
  edit fetcher: Fetcher,
  fetch: fn(Int, edit List<u8>) fails E,
) -> Plan fails E {
  claim if succeeds { fetcher.has_counted(old fetcher) }
  claim if succeeds { fetcher.since(old fetcher) == result.sample_size() }
  claim if succeeds { result.prefixes.layout == layout and result.is_for(group) }
  claim if succeeds {
    every keys: List<List<u8>> {
      if gave(keys) { result.has_keys(keys) }
    }
  }

  (taken, prefixes) = sample.take_sample(group, layout, spare_bytes, edit fetcher, fetch)
  var lows = taken.positions.map(at => group[at]), highs = List.filled(lows.size, 0)
  abbreviate_keys(prefixes, taken.keys, edit highs, edit lows)
  Plan { prefixes, positions: taken.positions, highs, lows }
}

// Replaces each record in `group` with its entry's low half.
internal fn Plan.abbreviate<E>(
  take self,
  edit highs: [Int],
  edit group: [Int],
  edit fetcher: Fetcher,
  fetch: fn(Int, edit List<u8>) fails E,
) fails E {
  require highs.size == group.size
  proved require @is_for(group), every record in group { record >= 0 }
  claim before call_fetch(asked, _, _) { (old group).has(asked) }
  claim if succeeds { fetcher.has_counted(old fetcher) }
  claim if succeeds { fetcher.since(old fetcher) == group.size - @sample_size() }
  claim if succeeds {
    every at in 0..group.size {
      @prefixes.layout.record(Entry.at(highs, group, at)) == (old group)[at]
    }
  }

  claim if succeeds {
    every keys: List<List<u8>> {
      if gave(keys) and @has_keys(keys) {
        every at in 0..group.size {
          is_entry(@prefixes, keys, Entry.of_halves(highs[at], group[at]))
        }
      }
    }
  }

  for number, at in @positions {
    invariant unsampled(group) == group.size - number
    invariant every i in 0..group.size {
      group[i] == (old group)[i]
        or (group[i] == sampled_mark and any n in 0..number { @positions[n] == i })
    }

    group[at] = sampled_mark
  }

  if @prefixes.only_prefix() is some(prefix) {
    abbreviate_past(@prefixes, prefix, edit highs, edit group, edit fetcher, fetch)
  } else {
    abbreviate_in_batches(@prefixes, edit highs, edit group, edit fetcher, fetch)
  }

  for number, at in @positions {
    invariant every i in 0..group.size {
      @prefixes.layout.record(Entry.at(highs, group, i)) == (old group)[i] or @samples(i, number)
    }

    invariant every keys: List<List<u8>> {
      if gave(keys) and @has_keys(keys) {
        every i in 0..group.size {
          is_entry(@prefixes, keys, Entry.at(highs, group, i)) or @samples(i, number)
        }
      }
    }

    Entry.at(@highs, @lows, number).store(edit highs, edit group, at)
  }
}

fn abbreviate_past<E>(
  prefixes: Prefixes,
  prefix: [u8],
  edit highs: [Int],
  edit group: [Int],
  edit fetcher: Fetcher,
  fetch: fn(Int, edit List<u8>) fails E,
) fails E {
  require highs.size == group.size
  proved require prefixes.is_just(prefix)
  claim before call_fetch(asked, _, _) { asked != sampled_mark and (old group).has(asked) }
  claim if succeeds { fetcher.has_counted(old fetcher) }
  claim if succeeds { fetcher.since(old fetcher) == unsampled(old group) }
  claim if succeeds {
    have_records(prefixes.layout, highs, group, old group, group.size)
  }

  claim if succeeds {
    every keys: List<List<u8>> {
      if gave(keys) {
        have_keys(prefixes, keys, highs, group, old group, group.size)
      }
    }
  }

  layout = prefixes.layout
  var key = List<u8>()
  for at in 0..group.size {
    invariant group[at..] == (old group)[at..], have_records(layout, highs, group, old group, at)

    if group[at] == sampled_mark { continue }
    fetcher.get(group[at], edit key, fetch)
    entry = layout.abbreviate(key, prefix, group[at])
    proof one_prefix_needs_no_lookup(prefixes, prefix, key, group[at], entry)
    entry.store(edit highs, edit group, at)
  }
}

fn abbreviate_in_batches<E>(
  prefixes: Prefixes,
  edit highs: [Int],
  edit group: [Int],
  edit fetcher: Fetcher,
  fetch: fn(Int, edit List<u8>) fails E,
) fails E {
  require highs.size == group.size
  proved require prefixes.is_valid()
  claim before call_fetch(asked, _, _) { asked != sampled_mark and (old group).has(asked) }
  claim if succeeds { fetcher.has_counted(old fetcher) }
  claim if succeeds { fetcher.since(old fetcher) == unsampled(old group) }
  claim if succeeds {
    have_records(prefixes.layout, highs, group, old group, group.size)
  }

  claim if succeeds {
    every keys: List<List<u8>> {
      if gave(keys) {
        have_keys(prefixes, keys, highs, group, old group, group.size)
      }
    }
  }

  var batch = KeyList(), key = List<u8>(), start = 0
  while start < group.size {
    invariant group[start..] == (old group)[start..]
    invariant every keys: List<List<u8>> {
      if gave(keys) { have_keys(prefixes, keys, highs, group, old group, start) }
    }

    fetch_batch(
      edit batch,
      edit group[start..min(start + lanes, group.size)],
      edit key,
      edit fetcher,
      fetch,
    )
    end = start + batch.count()
    abbreviate_keys(prefixes, batch, edit highs[start..end], edit group[start..end])
    start = end
  }
}

// Replaces the batch with the keys of the first few records.
inline fn fetch_batch<E>(
  edit batch: KeyList,
  edit records: [Int],
  edit key: List<u8>,
  edit fetcher: Fetcher,
  fetch: fn(Int, edit List<u8>) fails E,
) fails E {
  claim if succeeds {
    fetcher.has_counted(old fetcher)
      and batch.keys.size <= records.size
      and fetcher.since(old fetcher) == unsampled((old records)[..batch.keys.size])
  }

  claim if succeeds {
    every i in 0..records.size {
      records[i] == (old records)[i] or (i < batch.keys.size and (old records)[i] == sampled_mark)
    }
  }

  claim if succeeds {
    every keys: List<List<u8>> {
      if gave(keys) { is_batch_of(batch, keys, old records) }
    }
  }

  batch.clear()
  for at, edit record in records {
    invariant batch.keys.size == at, fetcher.since(old fetcher) == unsampled((old records)[..at])
    invariant every i in 0..records.size {
      records[i] == (old records)[i] or (i < at and (old records)[i] == sampled_mark)
    }

    if batch.byte_count() >= max_batch_bytes { break }

    // A sampled record gets a blank entry, which is replaced later.
    if record == sampled_mark {
      record = 0
      key.clear()
    } else {
      fetcher.get(record, edit key, fetch)
    }

    batch.push(key)
  }
}

// Replaces each key's record in `lows` with its entry's low half.
fn abbreviate_keys(prefixes: Prefixes, keys: KeyList, edit highs: [Int], edit lows: [Int]) {
  require highs.size == keys.count(), lows.size == keys.count()
  proved require prefixes.is_valid()
  claim every i in 0..lows.size {
    prefixes.abbreviates(Entry.at(highs, lows, i), keys.keys[i], (old lows)[i])
  }

  var start = 0
  while start < lows.size {
    invariant 0 <= start <= lows.size, lows[start..] == (old lows)[start..]
    invariant every i in 0..start {
      prefixes.abbreviates(Entry.at(highs, lows, i), keys.keys[i], (old lows)[i])
    }

    end = min(start + lanes, lows.size)
    prefixes.abbreviate(keys, start, edit highs[start..end], edit lows[start..end])
    start = end
  }
}

// The claims are written in terms of these definitions, which are never compiled.

// Whether an entry abbreviates its own record's key.
pub spec fn is_entry(prefixes: Prefixes, keys: [List<u8>], entry: Entry) -> Bool {
  record = prefixes.layout.record(entry)
  key = key_of(keys, record)
  key.size <= Size.max_items() and prefixes.abbreviates(entry, key, record)
}

// Whether the plan's entries are for the records that are at their positions in this group.
pub spec fn Plan.is_for(self, group: [Int]) -> Bool {
  every n in 0..@positions.size {
    group.get(@positions[n]) == @prefixes.layout.record(Entry.of_halves(@highs[n], @lows[n]))
  }
}

pub spec fn Plan.has_keys(self, keys: [List<u8>]) -> Bool {
  every n in 0..@positions.size {
    is_entry(@prefixes, keys, Entry.of_halves(@highs[n], @lows[n]))
  }
}

pub spec fn Plan.sample_size(self) -> Int { @positions.size }

spec fn unsampled(group: [Int]) -> Int { group.count(record => record != sampled_mark) }

// Whether a position is among the sample's, from number `first` on.
spec fn Plan.samples(self, position: Int, first: Int) -> Bool {
  any n in max(first, 0)..@positions.size { @positions[n] == position }
}

// Whether the first `count` entries are for these records, apart from those that were sampled.
spec fn have_records(
  layout: Layout,
  highs: [Int],
  lows: [Int],
  records: [Int],
  count: Int,
) -> Bool {
  highs.size == lows.size == records.size and count <= records.size and every i in 0..count {
    records[i] == sampled_mark or layout.record(Entry.of_halves(highs[i], lows[i])) == records[i]
  }
}

spec fn have_keys(
  prefixes: Prefixes,
  keys: [List<u8>],
  highs: [Int],
  lows: [Int],
  records: [Int],
  count: Int,
) -> Bool {
  highs.size == lows.size == records.size and count <= records.size and every i in 0..count {
    records[i] == sampled_mark or is_entry(prefixes, keys, Entry.of_halves(highs[i], lows[i]))
  }
}

spec fn is_batch_of(batch: KeyList, keys: [List<u8>], records: [Int]) -> Bool {
  batch.keys.size <= records.size and every i in 0..batch.keys.size {
    records[i] == sampled_mark or batch.keys[i] == key_of(keys, records[i])
  }
}
