// Sorts in rounds. A round abbreviates a group's keys and sorts the abbreviations. Each set of
// records that's still tied then becomes a group of its own.
import ./abbreviate { Plan }
import ./entries { Entry, Layout, Record }
import ./fetcher { Fetcher }
import ./held_keys { HeldKeys, max_held }
import ./merge
import ./radix { RadixSorter }

// A round is poor for the records of a tie that's more than an eighth of its group. A pass of the
// merge costs as many fetches as a round and does the work of a 64-way split, so records that have
// had three poor rounds are merged instead. Giving up sooner would lose on paths and URLs, whose
// first parts have few values.
const poor_share = 8
const max_poor_rounds = 3

// A round's sample and prefixes may take this many bytes for each of its records. The first round's
// may take more, since its sample is freed before the scratch list is made.
const spare_bytes = 12
const first_spare_bytes = 18

// The buffers that every group of a sort reuses.
type Sorter { layout: Layout, held: HeldKeys, radix: RadixSorter }

// Returns the records' numbers, in the order of their keys.
pub fn sorted_records<E>(
  count: Size,
  edit fetcher: Fetcher,
  fetch: fn(Int, edit List<u8>) fails E,
) -> List<Int> fails E {
  claim if succeeds { fetcher.has_counted(old fetcher) }

  var records = List.filled_by(count, record => record)
  var sorter = Sorter { layout: Layout(count), held: HeldKeys(), radix: RadixSorter() }
  if count <= max_held {
    var scratch = List.filled(count, 0)
    sorter.sort(edit records, edit scratch, 0, edit fetcher, fetch)
  } else {
    plan = Plan(records, sorter.layout, first_spare_bytes * count, edit fetcher, fetch)
    var scratch = List.filled(count, 0)
    sorter.run_round(plan, edit records, edit scratch, 0, edit fetcher, fetch)
  }

  records
}

// Sorts a group of records by their keys. They have to start in order of record number.
fn Sorter.sort<E>(
  edit self,
  edit group: [Int],
  edit scratch: [Int],
  poor_rounds: Int,
  edit fetcher: Fetcher,
  fetch: fn(Int, edit List<u8>) fails E,
) fails E {
  require scratch.size == group.size
  claim if succeeds { fetcher.has_counted(old fetcher) }

  // A group whose keys can all be held is merged too, since one fetch of each then settles it.
  if group.size <= max_held or poor_rounds >= max_poor_rounds {
    return merge.sort(edit group, edit scratch, edit @held, edit fetcher, fetch)
  }

  @held = HeldKeys()  // This frees the last merge's keys, which may be long.
  plan = Plan(group, @layout, spare_bytes * group.size, edit fetcher, fetch)

  // allow(may-not-terminate): each level is one of three poor rounds or an eighth of the last, so
  // there are at most 16.
  @run_round(plan, edit group, edit scratch, poor_rounds, edit fetcher, fetch)
}

fn Sorter.run_round<E>(
  edit self,
  take plan: Plan,
  edit group: [Int],
  edit scratch: [Int],
  poor_rounds: Int,
  edit fetcher: Fetcher,
  fetch: fn(Int, edit List<u8>) fails E,
) fails E {
  require scratch.size == group.size
  claim if succeeds { fetcher.has_counted(old fetcher) }

  plan.abbreviate(edit scratch, edit group, edit fetcher, fetch)
  @radix.sort(edit scratch, edit group)

  var start = 0
  while start < group.size {
    first = Entry.at(scratch, group, start)
    end = unpack_tie(@layout, scratch, edit group, start)
    if end - start > 1 and not @layout.is_whole_key(first) {
      was_poor = (end - start) * poor_share > group.size
      @sort(
        edit group[start..end],
        edit scratch[start..end],
        poor_rounds + Int(was_poor),
        edit fetcher,
        fetch,
      )
    }

    start = end
  }
}

// Turns the entries that share the abbreviation at `start` back into their records' numbers, and
// returns where they end.
fn unpack_tie(layout: Layout, highs: [Int], edit lows: [Int], start: Int) -> Int {
  require 0 <= start < lows.size, highs.size == lows.size
  claim start < result <= lows.size

  first = Entry.at(highs, lows, start)
  lows[start] = layout.record(first)
  for at in start + 1..lows.size {
    entry = Entry.at(highs, lows, at)
    if not layout.are_tied(entry, first) { return at }
    lows[at] = layout.record(entry)
  }

  lows.size
}
