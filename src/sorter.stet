// Sorts the abbreviations of a group's keys, and then only the records that are still tied.
import ./entries { Entry, Record }
import ./held_keys { HeldKeys, max_held }
import ./merge
import ./sample

// The buffers that every group of a sort reuses.
pub type Sorter { held: HeldKeys, key: List<u8> }

pub fn Sorter.new() -> Sorter { Sorter { held: HeldKeys(), key: [] } }

// Sorts the entries by their records' keys. They have to start in order of record number.
pub fn Sorter.sort<E>(
  edit self,
  edit group: [Entry],
  edit scratch: [Entry],
  fetch: fn(Record, edit List<u8>) fails E,
) fails E {
  require scratch.size == group.size

  // A group whose keys can all be held is settled by one fetch of each.
  if group.size <= max_held {
    return merge.sort(edit group, edit scratch, edit @held, fetch)
  }

  sample.abbreviate(edit group, edit @held, edit @key, fetch)
  group.sort_with((a, b) => a.bits < b.bits)

  var start = 0
  while start < group.size {
    end = end_of_tie(group, start)
    if end - start > 1 and not group[start].is_whole_key() {
      merge.sort(edit group[start..end], edit scratch[start..end], edit @held, fetch)
    }

    start = end
  }
}

// Returns where the entries that share the abbreviation at `start` end.
fn end_of_tie(group: [Entry], start: Int) -> Int {
  require 0 <= start < group.size
  claim start < result <= group.size

  abbreviation = group[start].abbreviation()
  var end = start + 1
  while end < group.size and group[end].abbreviation() == abbreviation { end += 1 }
  end
}
