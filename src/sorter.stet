// Sorts in rounds. A round abbreviates a group's keys and sorts the abbreviations. Each set of
// records that's still tied then becomes a group of its own.
import ./entries { Entry, Record }
import ./held_keys { HeldKeys, max_held }
import ./merge
import ./radix { RadixSorter }
import ./sample

// A round is poor for the records of a tie that's more than an eighth of its group. A pass of the
// merge costs as many fetches as a round and does the work of a 64-way split, so records that have
// had three poor rounds are merged instead. Giving up sooner would lose on paths and URLs, whose
// first parts have few values.
const poor_share = 8
const max_poor_rounds = 3

// The buffers that every group of a sort reuses.
type Sorter { held: HeldKeys, key: List<u8>, radix: RadixSorter }

// Returns an entry for each record, in the order of their keys. The scratch list is freed on
// return, so it's never alive together with the order that the caller builds.
pub fn sorted_entries<E>(count: Size, fetch: fn(Record, edit List<u8>) fails E) -> List<Entry>
    fails E {
  var entries = List.filled_by(count, record => Entry(record))
  var scratch = List.filled(count, Entry(0))
  var sorter = Sorter { held: HeldKeys(), key: [], radix: RadixSorter() }
  sorter.sort(edit entries, edit scratch, 0, fetch)
  entries
}

// Sorts the entries by their records' keys. They have to start in order of record number.
fn Sorter.sort<E>(
  edit self,
  edit group: [Entry],
  edit scratch: [Entry],
  poor_rounds: Int,
  fetch: fn(Record, edit List<u8>) fails E,
) fails E {
  require scratch.size == group.size

  // A group whose keys can all be held is merged too, since one fetch of each then settles it.
  if group.size <= max_held or poor_rounds >= max_poor_rounds {
    return merge.sort(edit group, edit scratch, edit @held, fetch)
  }

  sample.abbreviate(edit group, edit @held, edit @key, fetch)
  @radix.sort(edit group, edit scratch)

  var start = 0
  while start < group.size {
    end = end_of_tie(group, start)
    if end - start > 1 and not group[start].is_whole_key() {
      was_poor = (end - start) * poor_share > group.size

      // allow(may-not-terminate): each level is one of three poor rounds or an eighth of the last,
      // so there are at most 16.
      @sort(edit group[start..end], edit scratch[start..end], poor_rounds + Int(was_poor), fetch)
    }

    start = end
  }
}

// Returns where the entries that share the abbreviation at `start` end.
fn end_of_tie(group: [Entry], start: Int) -> Int {
  require 0 <= start < group.size
  claim start < result <= group.size

  var end = start + 1
  while end < group.size and group[end].is_tied_with(group[start]) { end += 1 }
  end
}
