// The whole keys that a merge compares: a fixed number of slots, ranked by their keys.
import ./entries { Record }
import ./fetcher { Fetcher, gave }
import ./proofs/order { key_of }

pub const max_held = 64

pub type Slot = u8 where it < max_held

// `ranking` lists the slots in use, least key first. Of two equal keys, the lower slot comes first.
// A slot keeps its buffer when it's released, so that most fetches don't allocate.
pub type HeldKeys {
  keys: [List<u8>; max_held],
  fetched: List<u8>,
  pub readonly ranking: List<Slot>,
}
  claim every j in 0..@ranking.size {
    every i in 0..j { is_before(@keys, @ranking[i], @ranking[j]) }
  }

pub fn HeldKeys.new() -> HeldKeys {
  HeldKeys { keys: [List<u8>(); max_held], fetched: [], ranking: [] }
}

// Fetches a record's key into a slot that isn't in use, and ranks it. If `needs_repeats`, it
// returns whether that's the key that the slot last had, so that the caller needn't keep a copy.
internal fn HeldKeys.hold<E>(
  edit self,
  slot: Slot,
  record: Record,
  needs_repeats: Bool,
  edit fetcher: Fetcher,
  fetch: fn(Int, edit List<u8>) fails E,
) -> Bool fails E {
  proved require not @is_in_use(slot)
  claim if succeeds {
    fetcher.has_counted(old fetcher) and fetcher.since(old fetcher) == 1
  }

  claim if succeeds { @ranking.size == old @ranking.size + 1 }
  claim if succeeds {
    every other in 0..max_held {
      @is_in_use(other) == (other == slot or (old self).is_in_use(other))
    }
  }

  claim every other: Slot { other == slot or @key(other) == (old self).key(other) }
  claim if succeeds {
    every keys: List<List<u8>> {
      if gave(keys) { @key(slot) == key_of(keys, record) }
    }
  }

  spec last_key = (old self).key(slot)
  claim if succeeds and needs_repeats {
    @has_key(last_key) == (result or (old self).has_key(last_key))
  }

  fetcher.get(record, edit @fetched, fetch)
  is_same = needs_repeats and @fetched == @keys[slot]
  copy_exactly(@fetched, edit @keys[slot])
  @rank(slot)
  is_same
}

// Releases every slot, and fills the first `count` of them, from records that are `step` apart. All
// the keys are fetched before any is compared, so that the processor can overlap the fetches' cache
// misses.
pub fn HeldKeys.hold_all<E>(
  edit self,
  count: Int,
  records: [Int],
  step: Int,
  edit fetcher: Fetcher,
  fetch: fn(Int, edit List<u8>) fails E,
) fails E {
  require 0 <= count <= max_held
  claim if succeeds {
    fetcher.has_counted(old fetcher) and fetcher.since(old fetcher) == count
  }

  claim if succeeds {
    @ranking.size == count and every slot in 0..max_held { @is_in_use(slot) == (slot < count) }
  }

  claim if succeeds {
    every keys: List<List<u8>> {
      if gave(keys) { @has_keys(keys, count, records, step) }
    }
  }

  @ranking.clear()
  for slot in 0..count {
    invariant @ranking.is_empty(),
      every keys: List<List<u8>> {
        if gave(keys) { @has_keys(keys, slot, records, step) }
      }

    fetcher.get(records[slot * step], edit @fetched, fetch)
    copy_exactly(@fetched, edit @keys[slot])
  }

  for slot in 0..count {
    invariant @ranking.size == slot,
      every other in 0..max_held { @is_in_use(other) == (other < slot) }

    @rank(Slot(slot))
  }
}

// Keys aren't fetched straight into their slots, since each slot would keep whatever spare room the
// caller's function left in it.
inline fn copy_exactly(key: [u8], edit buffer: List<u8>) {
  buffer.clear()
  buffer.reserve_exact(key.size)
  buffer.extend(key)
}

fn HeldKeys.rank(edit self, slot: Slot) {
  proved require not @is_in_use(slot)
  claim @ranking.size == old @ranking.size + 1
  claim every other in 0..max_held {
    @is_in_use(other) == (other == slot or (old self).is_in_use(other))
  }

  at = @ranking.partition_point(other => is_before(@keys, other, slot))
  @ranking.insert(at, slot)
}

pub fn HeldKeys.key(self, slot: Slot) -> [u8] { @keys[slot] }

// Whether there's a key at this place in the ranking, and it equals the one before it.
pub fn HeldKeys.is_repeat(self, at: Int) -> Bool {
  0 < at < @ranking.size and @keys[@ranking[at]] == @keys[@ranking[at - 1]]
}

fn is_before(keys: [List<u8>; max_held], a: Slot, b: Slot) -> Bool {
  if a < b { not keys[b].less(keys[a]) } else { keys[a].less(keys[b]) }
}

// Releases the slot that has the least key, and returns it.
pub fn HeldKeys.release_least(edit self) -> Slot? {
  claim result == (old @ranking).first(), @ranking.size == max(old @ranking.size - 1, 0)
  claim every slot in 0..max_held {
    @is_in_use(slot) == ((old self).is_in_use(slot) and result != Slot(slot))
  }

  claim if result is some(slot) { @has_key(@key(slot)) == (old self).is_repeat(1) }

  if @ranking.is_empty() { none } else { @ranking.remove(0) }
}

// The claims are written in terms of these definitions, which are never compiled.

pub spec fn HeldKeys.is_in_use(self, slot: Int) -> Bool {
  any other in @ranking { other == slot }
}

pub spec fn HeldKeys.has_key(self, key: [u8]) -> Bool {
  opaque

  any slot in @ranking { @keys[slot] == key }
}

pub spec fn HeldKeys.has_keys(
  self,
  keys: [List<u8>],
  count: Int,
  records: [Int],
  step: Int,
) -> Bool {
  every slot in 0..min(count, max_held) {
    @keys[slot] == key_of(keys, records.get(slot * step) else 0)
  }
}
