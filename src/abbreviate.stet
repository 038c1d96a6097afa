// Turns a group of records into entries, and fetches each record exactly once to do so.
import ./entries { Entry, Layout, Record }
import ./prefixes { Prefixes, batch_size }
import ./sample

// Stands in a group for a record that was sampled, and so mustn't be fetched again.
const sampled_mark = -1

// Replaces each record in `group` with its entry's low half.
pub fn abbreviate<E>(
  edit highs: [Int],
  edit group: [Int],
  layout: Layout,
  spare_bytes: Int,
  edit keys: [List<u8>],
  fetch: fn(Record, edit List<u8>) fails E,
) fails E {
  require highs.size == group.size, keys.size == batch_size

  (prefixes, sampled) = abbreviate_sample(group, layout, spare_bytes, edit keys, fetch)
  for (at, _) in sampled { group[at] = sampled_mark }

  var positions = [0; batch_size], records = [0; batch_size], entries = [Entry.zero(); batch_size]
  var at = 0
  while at < group.size {
    var count = 0
    while count < batch_size and at < group.size {
      if group[at] != sampled_mark {
        (positions[count], records[count]) = (at, group[at])
        fetch(group[at], edit keys[count])
        count += 1
      }

      at += 1
    }

    prefixes.abbreviate(keys[..count], records[..count], edit entries[..count])
    for lane in 0..count { entries[lane].store(edit highs, edit group, positions[lane]) }
  }

  for (position, entry) in sampled { entry.store(edit highs, edit group, position) }
}

// Returns the prefixes, and each sampled record's position and entry. The entries aren't stored
// yet, so that the sampled keys are freed before the high halves first take up memory.
fn abbreviate_sample<E>(
  group: [Int],
  layout: Layout,
  spare_bytes: Int,
  edit keys: [List<u8>],
  fetch: fn(Record, edit List<u8>) fails E,
) -> (Prefixes, List<(Int, Entry)>) fails E {
  require keys.size == batch_size

  (taken, prefixes) = sample.take_sample(group, layout, spare_bytes, fetch)
  var sampled = List<(Int, Entry)>(), records = [0; batch_size]
  var entries = [Entry.zero(); batch_size]
  for positions in taken.positions.chunks(batch_size) {
    for lane, at in positions {
      records[lane] = group[at]
      keys[lane].clear()
      keys[lane].extend(taken.key(sampled.size + lane))
    }

    count = positions.size
    prefixes.abbreviate(keys[..count], records[..count], edit entries[..count])
    for lane, at in positions { sampled.push((at, entries[lane])) }
  }

  (prefixes, sampled)
}
