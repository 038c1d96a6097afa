// A sorted set of prefixes, which finds the one that a key has the most of.
//
// Picture the prefixes as a tree with a byte on each edge, and a walk around it that goes down and
// back up every edge, in order. A key follows the tree for some bytes and then parts from it. Its
// place is the number of steps that the walk takes to get there. So keys with different places are
// in the order of their places, and keys with the same place agree up to it.
import masks
import ./entries { Entry, Layout }
import ./key_list { KeyList }

// This is the longest prefix whose places fit every layout.
pub const max_prefix_size = (1 << 19) - 1

// This many keys are looked up side by side, so that their cache misses overlap.
pub const lanes = 64

// A byte is two digits: its top three bits and its low five, which tell letters apart in one step.
// A depth counts digits from the start of a key.
fn digit_at(key: [u8], depth: Int) -> Int {
  byte = Int(key.get(depth >> 1) else 0)
  (byte >> (5 * (~depth & 1))) & 31
}

// The depth where two keys part, given how many bytes they share and their next bytes.
fn parting_depth(shared: Int, a: u8, b: u8) -> Int { 2 * shared + Int((a ^ b) < 32) }

// What lies on one side of a prefix. `depth` is where it parts from its neighbor there, and `skip`
// is the nearest prefix on that side that parts from its own neighbor sooner. `place` is for a key
// that passes on this side without sharing a byte. Each shared byte moves it one step nearer.
type Side { depth: u32, skip: u32, place: u32 }

const before = 0
const after = 1

type Prefix { start: u32, size: u32, sides: [Side; 2] }

// A node has a bit for each digit that its prefixes have at `depth`, and its children are together
// from `first`. A leaf has no bits, and its `first` is the number of its prefix.
type Node { digits: u32, depth: u32, first: u32 }

// No prefix starts with another.
pub type Prefixes { layout: Layout, bytes: List<u8>, prefixes: List<Prefix>, nodes: List<Node> }

// This covers a Prefix, and up to two Nodes.
pub const bytes_per_prefix = 56

pub type Builder { set: Prefixes }

pub fn Builder.new(layout: Layout) -> Builder {
  empty = Prefix { start: 0, size: 0, sides: [Side { depth: 0, skip: 0, place: 0 }; 2] }
  Builder { set: Prefixes { layout, bytes: [], prefixes: [empty], nodes: [] } }
}

// Adds a prefix that's no less than the last one, unless there are too few places left for it.
// Leaving one out only costs fetches.
pub fn Builder.add(edit self, prefix: [u8]) {
  require prefix.size <= max_prefix_size

  edit last = @set.prefixes[@set.prefixes.size - 1]
  last_bytes = @set.bytes[last.start..]
  if prefix.less(last_bytes) { panic("prefixes are added in order") }
  shared = prefix.common_prefix(last_bytes).size
  end_place = Int(last.sides[after].place) + 2 * (prefix.size - shared)
  start = u32.of(@set.bytes.size) else return
  if end_place >= @set.layout.places() { return }

  // A prefix that starts with the last one takes over from it.
  if shared == last.size {
    last.size = u32(prefix.size)
    last.sides[after].place = u32(end_place)
    return @set.bytes.extend(prefix[shared..])
  }

  depth = u32(parting_depth(shared, prefix[shared], last_bytes[shared]))
  last.sides[after].depth = depth
  sides = [
    Side { depth, skip: 0, place: u32(end_place - 2 * prefix.size) },
    Side { depth: 0, skip: 0, place: u32(end_place) },
  ]

  @set.prefixes.push(Prefix { start, size: u32(prefix.size), sides })
  @set.bytes.extend(prefix)
}

pub fn Builder.finish(take self) -> Prefixes {
  var set = take @set
  for at in 1..set.prefixes.size { set.link(at, before, at - 1) }
  for at in reverse 0..set.prefixes.size - 1 { set.link(at, after, at + 1) }
  set.add_nodes()
  set
}

fn Prefixes.link(edit self, at: Int, side: Int, neighbor: Int) {
  depth = Int(@prefixes[at].sides[side].depth)
  if depth > 0 {
    @prefixes[at].sides[side].skip = u32(@outermost(neighbor, side, depth - 1))
  }
}

// Returns the farthest prefix on one side of `from` that agrees with it past a depth.
fn Prefixes.outermost(self, from: Int, side: Int, depth: Int) -> Int {
  var at = from
  while @prefixes[at].sides[side].depth > depth { at = @prefixes[at].sides[side].skip }
  at
}

// Builds the tree a level at a time, which keeps its busiest nodes together.
fn Prefixes.add_nodes(edit self) {
  var ranges = Deque<(Int, Int)>()
  ranges.push_back((0, @prefixes.size - 1))
  while ranges.pop_front() is some((first, last)) {
    if first == last {
      @nodes.push(Node { digits: 0, depth: 0, first: u32(first) })
      continue
    }

    var depth = u32.max_value()
    for prefix in @prefixes[first..last] { depth = min(depth, prefix.sides[after].depth) }

    var node = Node { digits: 0, depth, first: u32(@nodes.size + 1 + ranges.size) }, start = first
    while start <= last {
      end = @outermost(start, after, depth)
      node.digits |= u32(1) << digit_at(@bytes_of(start), depth)
      ranges.push_back((start, end))
      start = end + 1
    }

    @nodes.push(node)
  }
}

fn Prefixes.bytes_of(self, at: Int) -> [u8] {
  start = Int(@prefixes[at].start)
  @bytes[start..start + @prefixes[at].size]
}

// Abbreviates the keys from number `first` on, one for each record in `lows`, and replaces those
// records with their entries' low halves.
pub simd fn Prefixes.abbreviate(
  self,
  all_keys: KeyList,
  first: Int,
  edit highs: [Int],
  edit lows: [Int],
) {
  require 0 < lows.size <= lanes, highs.size == lows.size

  var keys = [all_keys.key(first); lanes]
  for lane in 0..lows.size { keys[lane] = all_keys.key(first + lane) }
  nearest = @nearest(keys, lows.size)
  for lane in 0..lows.size {
    prefix = @prefixes[nearest[lane]]
    @bytes.prefetch(prefix.start)
    @bytes.prefetch(Int(prefix.start) + prefix.size - 1)
  }

  for lane in 0..lows.size {
    @entry(keys[lane], lows[lane], nearest[lane]).store(edit highs, edit lows, lane)
  }
}

// Finds a prefix for each key that shares as many digits with it as any does. This only reads the
// digits where the tree branches. If a node lacks the key's digit, it takes the one before, or else
// its first.
inline fn Prefixes.nearest(self, keys: [[u8]; lanes], count: Int) -> [Int; lanes] {
  require 0 < count <= lanes

  // The lanes that are still searching are a mask and not a list, since a store to an address that
  // depends on a node would hold up the next lanes' loads.
  var reached = [0; lanes], searching = u64.max_value() >> (64 - count)
  while searching != 0 {
    var waiting = searching
    while waiting != 0 {
      lane = masks.first_set_bit(waiting)
      waiting = masks.clear_first_set_bit(waiting)
      node = @nodes[reached[lane]]
      up_to_digit = node.digits <<% (31 - digit_at(keys[lane], node.depth))
      next = Int(node.first) + max(up_to_digit.count_ones(), 1) - 1
      reached[lane] = next
      @nodes.prefetch(next)
      searching ^= u64(node.digits == 0) << lane
    }
  }

  reached
}

inline fn Prefixes.entry(self, key: [u8], record: Int, nearest: Int) -> Entry {
  prefix = @bytes_of(nearest)
  shared = key.common_prefix(prefix).size
  ours = key.get(shared) else 0
  theirs = prefix.get(shared) else 0
  side = Int(ours > theirs)
  depth = if shared == key.size { 2 * shared } else { parting_depth(shared, ours, theirs) }

  // The key passes all the prefixes that agree with the nearest one past that depth.
  passed = @prefixes[@outermost(nearest, side, depth)].sides[side]
  @layout.pack(Int(passed.place) + shared * (1 - 2 * side), key[shared..], record)
}
