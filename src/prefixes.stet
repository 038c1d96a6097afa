// A sorted set of prefixes, which finds the one that a key has the most of.
//
// Picture the prefixes as a tree with a byte on each edge, and a walk around it that goes down and
// back up every edge, in order. A key follows the tree for some bytes and then parts from it. Its
// place is the number of steps that the walk takes to get there. So keys with different places are
// in the order of their places, and keys with the same place agree up to it.
part proofs/places, proofs/lookup

import masks
import ./entries { Entry, Layout }
import ./key_list { KeyList, block_size, shared_size }
import ./proofs/strings {
  between, digit_at, next_byte_decides, next_digit_decides, parts_before, shared_bytes,
  shared_digits, triangle,
}

// This is the longest prefix whose places fit every layout.
pub const max_prefix_size = (1 << 19) - 1

// This many keys are looked up side by side, so that their cache misses overlap.
pub const lanes = 64

// A byte is two digits: its top three bits and its low five, which tell letters apart in one step.
// A depth counts digits from the start of a key, whose first digit is at depth 1. This returns the
// depth where two keys part, given how many bytes they share and their next bytes.
fn parting_depth(shared: Int, a: u8, b: u8) -> Int {
  claim result == 2 * shared + 1 + Int(a / 32 == b / 32)

  2 * shared + 1 + Int((a ^ b) < 32)
}

// What lies on one side of a prefix. `depth` is where it parts from its neighbor there, or 0.
// `skip` is the nearest prefix on that side that parts from its own neighbor sooner. `place` is for
// a key that passes on this side without sharing a byte. Each shared byte moves it one step nearer.
type Side { depth: u32, skip: u32, place: u32 }

const before = 0
const after = 1

type Prefix { start: u32, size: u32, sides: [Side; 2] }

// A node branches on one digit of the byte at `offset`. Its children are together from `first`, and
// it has a bit for the digit of each but the first. So a leaf has no bits, and its `first` is the
// number of its prefix.
type Node { digits: u32, first: u32, offset: u32, shift: u32 where it <= 5 }

// No prefix starts with another. `words` has each one's bytes, for the proofs.
pub type Prefixes {
  pub readonly layout: Layout,
  bytes: List<u8>,
  prefixes: List<Prefix>,
  nodes: List<Node>,
  words: ProofOnly<List<List<u8>>> = proof_only([[]]),
}

// This covers a Prefix, and up to two Nodes.
pub const bytes_per_prefix = 64

pub type Builder { set: Prefixes }
  claim is_walk(@set.words, @set.prefixes), has_depths(@set.words, @set.prefixes)
  claim are_stored(@set.words, @set.prefixes, @set.bytes)
  claim @set.prefixes.last() is some(last) and last.start + last.size == @set.bytes.size

pub fn Builder.new(layout: Layout) -> Builder {
  empty = Prefix { start: 0, size: 0, sides: [Side { depth: 0, skip: 0, place: 0 }; 2] }
  Builder { set: Prefixes { layout, bytes: [], prefixes: [empty], nodes: [] } }
}

// Lists that grow bit by bit would leave behind about as much memory again.
pub fn Builder.reserve(edit self, count: Int, bytes: Int) {
  @set.bytes.reserve_exact(bytes + block_size)
  @set.prefixes.reserve_exact(count)
  @set.nodes.reserve_exact(2 * count)
}

// Adds a prefix that's no less than the last one, unless there are too few places left for it.
// Leaving one out only costs fetches.
pub fn Builder.add(edit self, prefix: [u8]) {
  require prefix.size <= max_prefix_size

  edit last = @set.prefixes[@set.prefixes.size - 1]
  last_bytes = @set.bytes[last.start..]
  if prefix.less(last_bytes) { panic("prefixes are added in order") }
  shared = prefix.common_prefix(last_bytes).size
  end_place = Int(last.sides[after].place) + 2 * (prefix.size - shared)
  start = u32.of(@set.bytes.size) else return
  if end_place >= @set.layout.places() { return }

  // A prefix that starts with the last one takes over from it.
  if shared == last.size {
    last.size = u32(prefix.size)
    last.sides[after].place = u32(end_place)
    @set.words = proof_only(@set.words.with_item_at(@set.words.size - 1, prefix))
    return @set.bytes.extend(prefix[shared..])
  }

  depth = u32(parting_depth(shared, prefix[shared], last_bytes[shared]))
  last.sides[after].depth = depth
  sides = [
    Side { depth, skip: 0, place: u32(end_place - 2 * prefix.size) },
    Side { depth: 0, skip: 0, place: u32(end_place) },
  ]

  @set.prefixes.push(Prefix { start, size: u32(prefix.size), sides })
  @set.bytes.extend(prefix)
  @set.words = proof_only(@set.words + [prefix])
}

pub fn Builder.finish(take self) -> Prefixes {
  claim result.is_valid(), result.layout == @set.layout

  var set = take @set
  link_before(edit set.prefixes)
  link_after(edit set.prefixes)
  set.add_nodes()
  set.bytes.grow_by(block_size, 0)
  set
}

fn link_before(edit prefixes: [Prefix]) {
  proved require prefixes.size > 0 and prefixes[0].sides[before].depth == 0
  claim are_relinked(prefixes, old prefixes, before), are_linked(prefixes, before, 0, prefixes.size)

  for at in 1..prefixes.size {
    invariant are_relinked(prefixes, old prefixes, before), are_linked(prefixes, before, 0, at)

    link(edit prefixes, at, before, at - 1)
  }
}

fn link_after(edit prefixes: [Prefix]) {
  proved require prefixes.last() is some(last) and last.sides[after].depth == 0
  claim are_relinked(prefixes, old prefixes, after), are_linked(prefixes, after, 0, prefixes.size)

  for at in reverse 0..prefixes.size - 1 {
    invariant are_relinked(prefixes, old prefixes, after),
      are_linked(prefixes, after, at, prefixes.size)

    link(edit prefixes, at, after, at + 1)
  }
}

inline fn link(edit prefixes: [Prefix], at: Int, side: Int, neighbor: Int) {
  depth = Int(prefixes[at].sides[side].depth)
  if depth > 0 {
    prefixes[at].sides[side].skip = u32(outermost(prefixes, neighbor, side, depth - 1))
  }
}

// Returns the farthest prefix on one side of `from` that agrees with it past a depth.
fn outermost(prefixes: [Prefix], from: Int, side: Int, depth: Int) -> Int {
  spec is_linked = depth >= 0
    and if side == after {
      are_linked(prefixes, after, from, prefixes.size)
    } else {
      are_linked(prefixes, before, 0, from + 1)
    }

  claim 0 <= result < prefixes.size, 0 <= side <= 1, prefixes[result].sides[side].depth <= depth
  claim if is_linked { agree_past(prefixes, from, result, side, depth) }

  var at = from
  while prefixes[at].sides[side].depth > depth {
    invariant if is_linked and 0 <= from < prefixes.size {
      agree_past(prefixes, from, at, side, depth)
    }

    at = prefixes[at].sides[side].skip
  }

  at
}

// Builds the tree a level at a time, which keeps its busiest nodes together.
fn Prefixes.add_nodes(edit self) {
  var ranges = Deque<(Int, Int)>()
  ranges.push_back((0, @prefixes.size - 1))
  while ranges.pop_front() is some((first, last)) {
    if first == last {
      @nodes.push(Node { digits: 0, first: u32(first), offset: 0, shift: 0 })
      continue
    }

    var depth = u32.max_value()
    for prefix in @prefixes[first..last] { depth = min(depth, prefix.sides[after].depth) }

    children = u32(@nodes.size + 1 + ranges.size)
    var node = Node { digits: 0, first: children, offset: (depth - 1) / 2, shift: depth % 2 * 5 }
    var start = first
    while start <= last {
      end = outermost(@prefixes, start, after, depth)
      digit = (@bytes[@prefixes[start].start + node.offset] >> node.shift) & 31
      if start > first { node.digits |= u32(1) << digit }
      ranges.push_back((start, end))
      start = end + 1
    }

    @nodes.push(node)
  }
}

// Returns the prefix if there's only one, so that there's no need to look keys up.
pub fn Prefixes.only_prefix(self) -> [u8]? {
  if @prefixes.size == 1 { @bytes[..@prefixes[0].size] } else { none }
}

// Abbreviates the keys from number `first` on, one for each record in `lows`, and replaces those
// records with their entries' low halves.
pub simd fn Prefixes.abbreviate(
  self,
  keys: KeyList,
  first: Int,
  edit highs: [Int],
  edit lows: [Int],
) {
  require 0 < lows.size <= lanes, highs.size == lows.size

  starts = keys.starts[first..first + lows.size + 1]
  nearest = @nearest(keys.bytes, starts[..lows.size])
  for lane in 0..lows.size {
    prefix = @prefixes[nearest[lane]]
    @bytes.prefetch(prefix.start)
    @bytes.prefetch(Int(prefix.start) + (prefix.size + block_size) / 2)
    @bytes.prefetch(Int(prefix.start) + prefix.size + block_size - 1)
  }

  for lane in 0..lows.size {
    padded = keys.bytes[starts[lane]..]
    size = starts[lane + 1] - starts[lane]
    (place, shared) = @place(padded, size, nearest[lane])
    @layout.pack(place, padded[shared..size], lows[lane]).store(edit highs, edit lows, lane)
  }
}

// Finds a prefix for each key that shares as many digits with it as any does. This only reads the
// digits where the tree branches. If a node lacks the key's digit, it takes the one before, or else
// its first. Once a key has ended, any branch will do, so it doesn't matter what's read.
inline fn Prefixes.nearest(self, bytes: [u8], starts: [Int]) -> [u32; lanes] {
  require 0 < starts.size <= lanes, bytes.size > 0

  var offsets = [Size(0); lanes]
  for lane, start in starts { offsets[lane] = start }

  // The lanes that are still searching are a mask and not a list, since a store to an address that
  // depends on a node would hold up the next lanes' loads.
  var reached = [u32(0); lanes], searching = u64.max_value() >> (64 - starts.size)
  while searching != 0 {
    var waiting = searching
    while waiting != 0 {
      lane = masks.first_set_bit(waiting)
      waiting = masks.clear_first_set_bit(waiting)
      node = @nodes[reached[lane]]
      byte = bytes[min(offsets[lane] + node.offset, bytes.size - 1)]
      next = node.first + u32((node.digits <<% (~(u32(byte) >> node.shift) & 31)).count_ones())
      reached[lane] = next
      @nodes.prefetch(next)
      searching ^= u64(node.digits == 0) << lane
    }
  }

  reached
}

// Returns a key's place, and how many of its bytes come before that.
inline fn Prefixes.place(self, padded_key: [u8], key_size: Int, nearest: Int) -> (Int, Int) {
  spec is_nearest = @is_valid()
    and 0 <= key_size <= padded_key.size
    and leads_to(@words, @prefixes, padded_key[..key_size], nearest, nearest)
  claim if is_nearest {
    result.0 == @place_of(padded_key[..key_size]) and result.1 == @skipped(padded_key[..key_size])
  }

  prefix = @prefixes[nearest]
  padded_prefix = @bytes[prefix.start..]
  shared = shared_size(padded_key, padded_prefix, min(key_size, prefix.size))
  (ours, theirs) = (padded_key[shared], padded_prefix[shared])

  // A key that has ended comes before every prefix that starts with it. If the prefix has ended,
  // both sides give the same place, and it has no neighbor that deep.
  goes_on = shared < key_size
  side = Int(goes_on & (ours > theirs))
  depth = if goes_on { parting_depth(shared, ours, theirs) } else { 2 * shared }

  // The key passes all the prefixes that agree with the nearest one past that depth.
  passed = outermost(@prefixes, nearest, side, depth)
  proof if is_nearest {
    spec key = padded_key[..key_size]
    prove shared == shared_bytes(key, @words[nearest])
    if shared == prefix.size {
      prove passed == nearest
      whole_prefix_is_next(@words, @prefixes, key, nearest)
      place_from_neighbor(self, key, nearest, after)
    } else {
      next_byte_decides(key, @words[nearest])
      unfold shared_digits(key, @words[nearest])
      passed_prefix_is_next(@words, @prefixes, key, nearest, passed, side, depth)
      place_from_neighbor(self, key, passed, side)
    }
  }

  (Int(@prefixes[passed].sides[side].place) + shared * (1 - 2 * side), shared)
}

// The claims are written in terms of these definitions, which are never compiled.

pub spec fn Prefixes.is_valid(self) -> Bool {
  is_walk(@words, @prefixes)
    and has_depths(@words, @prefixes)
    and are_stored(@words, @prefixes, @bytes)
    and are_linked(@prefixes, before, 0, @prefixes.size)
    and are_linked(@prefixes, after, 0, @prefixes.size)
}

// Returns the most bytes that a key has of any prefix.
pub spec fn Prefixes.skipped(self, key: [u8]) -> Int {
  claim 0 <= result <= key.size or @words.is_empty()

  skipped_in(@words, key, gap_of(@words, key))
}

pub spec fn Prefixes.place_of(self, key: [u8]) -> Int {
  require @is_valid()

  place_in(@words, @prefixes, key, gap_of(@words, key))
}

// Places are in the order of their keys, and keys with the same place agree up to it.
pub proof fn places_agree_with_keys(set: Prefixes, a: [u8], b: [u8]) {
  require set.is_valid(), not b.less(a)
  claim set.place_of(a) <= set.place_of(b)
  claim if set.place_of(a) == set.place_of(b) {
    set.skipped(a) == set.skipped(b) <= shared_bytes(a, b)
  }

  places_rise(set.words, set.prefixes, a, b, gap_of(set.words, a), gap_of(set.words, b))
}
