// The only place where whole keys are kept: a fixed number of slots, ranked by their keys.
import ./entries { Record }
import ./fetcher { Fetcher }

pub const max_held = 64

pub type Slot = u8 where it < max_held

// `ranking` lists the slots in use, least key first. Of two equal keys, the lower slot comes first.
// A slot keeps its buffer when it's released, so that most fetches don't allocate.
pub type HeldKeys { keys: [List<u8>; max_held], pub readonly ranking: List<Slot> }

pub fn HeldKeys.new() -> HeldKeys { HeldKeys { keys: [List<u8>(); max_held], ranking: [] } }

// Fetches a record's key into a slot that isn't in use, and ranks it.
pub fn HeldKeys.hold<E>(
  edit self,
  slot: Slot,
  record: Record,
  edit fetcher: Fetcher,
  fetch: fn(Int, edit List<u8>) fails E,
) fails E {
  claim if succeeds { fetcher.has_counted(old fetcher) }

  fetcher.get(record, edit @keys[slot], fetch)
  @rank(slot)
}

// Releases every slot, and fills the first `count` of them. All the keys are fetched before any is
// compared, so that the processor can overlap the fetches' cache misses.
pub fn HeldKeys.hold_all<E>(
  edit self,
  count: Int,
  record_for: fn(Int) -> Record,
  edit fetcher: Fetcher,
  fetch: fn(Int, edit List<u8>) fails E,
) fails E {
  require 0 <= count <= max_held
  claim if succeeds { fetcher.has_counted(old fetcher) }

  @ranking.clear()
  for slot in 0..count { fetcher.get(record_for(slot), edit @keys[slot], fetch) }
  for slot in 0..count { @rank(Slot(slot)) }
}

fn HeldKeys.rank(edit self, slot: Slot) {
  at = @ranking.partition_point(other => @is_before(other, slot))
  @ranking.insert(at, slot)
}

pub fn HeldKeys.key(self, slot: Slot) -> [u8] { @keys[slot] }

fn HeldKeys.is_before(self, a: Slot, b: Slot) -> Bool {
  if a < b { not @keys[b].less(@keys[a]) } else { @keys[a].less(@keys[b]) }
}

// Releases the slot that has the least key, and returns it.
pub fn HeldKeys.release_least(edit self) -> Slot? {
  if @ranking.is_empty() { none } else { @ranking.remove(0) }
}
