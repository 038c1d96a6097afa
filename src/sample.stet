// Abbreviates a group's keys past the prefix that a sample of them suggests.
import ./entries { Entry, Record, max_prefix_size }
import ./held_keys { HeldKeys, Slot }

const sample_size = 16

// Replaces each record in `group` with its entry's low half, and fetches it exactly once. The
// sampled keys are held until the prefix is known, so that they needn't be fetched again.
pub fn abbreviate<E>(
  edit highs: [Int],
  edit group: [Int],
  edit held: HeldKeys,
  edit key: List<u8>,
  fetch: fn(Record, edit List<u8>) fails E,
) fails E {
  require group.size >= sample_size

  held.hold_all(sample_size, slot => group[sampled_position(slot, group.size)], fetch)
  prefix = likely_prefix(held)
  for slot in 0..sample_size {
    sampled = sampled_position(slot, group.size)
    for at in stretch_start(slot, group.size)..stretch_start(slot + 1, group.size) {
      record = group[at]
      if at == sampled {
        Entry.abbreviate(record, held.key(Slot(slot)), prefix).store(edit highs, edit group, at)
      } else {
        fetch(record, edit key)
        Entry.abbreviate(record, key, prefix).store(edit highs, edit group, at)
      }
    }
  }
}

// Returns the prefix that the middle half of the sample shares. The keys at either end are left
// out, so that a few odd ones, such as empty keys, don't hide a prefix that the others have.
fn likely_prefix(sample: HeldKeys) -> [u8] {
  low = sample.key(sample.ranking[sample_size / 4])
  high = sample.key(sample.ranking[sample_size - 1 - sample_size / 4])
  low.common_prefix(high).first_items(max_prefix_size)
}

// A group is cut into stretches of about the same size, and one record of each is sampled.
fn stretch_start(stretch: Int, group_size: Int) -> Int { stretch * group_size / sample_size }

// The position within the stretch is a hash, since even steps could fall in with a pattern in the
// records. It isn't random, so that the same keys always take the same fetches.
fn sampled_position(stretch: Int, group_size: Int) -> Int {
  start = stretch_start(stretch, group_size)
  size = stretch_start(stretch + 1, group_size) - start
  hash = u64(stretch + 1) *% 0x9e37_79b9_7f4a_7c15
  start + Int(hash.mul_high(u64(size)))
}
