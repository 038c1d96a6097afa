// A sorted set of prefixes, which finds the one that a key has the most of.
//
// Picture the prefixes as a tree with a byte on each edge, and a walk around it that goes down and
// back up every edge, in order. A key follows the tree for some bytes and then parts from it. Its
// place is the number of steps that the walk takes to get there. So keys with different places are
// in the order of their places, and keys with the same place agree up to it.
part proofs/places, proofs/lookup, proofs/tree

import masks
import ./entries { Entry, Layout }
import ./key_list { KeyList, block_size, shared_size }
import ./proofs/strings {
  between, digit_at, next_byte_decides, next_digit_decides, parts_before, shared_bytes,
  shared_digits, triangle,
}

// This is the longest prefix whose places fit every layout.
pub const max_prefix_size = (1 << 19) - 1

// This many keys are looked up side by side, so that their cache misses overlap.
pub const lanes = 64

// A byte is two digits: its top three bits and its low five, which tell letters apart in one step.
// A depth counts digits from the start of a key, whose first digit is at depth 1. This returns the
// depth where two keys part, given how many bytes they share and their next bytes.
fn parting_depth(shared: Int, a: u8, b: u8) -> Int {
  claim result == 2 * shared + 1 + Int(a / 32 == b / 32)

  2 * shared + 1 + Int((a ^ b) < 32)
}

// What lies on one side of a prefix. `depth` is where it parts from its neighbor there, or 0.
// `skip` is the nearest prefix on that side that parts from its own neighbor sooner. `place` is for
// a key that passes on this side without sharing a byte. Each shared byte moves it one step nearer.
type Side { depth: u32, skip: u32, place: u32 }

const before = 0
const after = 1

type Prefix { start: u32, size: u32, sides: [Side; 2] }

// A node branches on one digit of the byte at `offset`. Its children are together from `first`, and
// it has a bit for the digit of each but the first. So a leaf has no bits, and its `first` is the
// number of its prefix. `way_out` is a byte that leads to the child with the fewest prefixes.
type Node { digits: u32, first: u32, offset: u32, shift: u8 where it <= 5, way_out: u8 }

// No prefix starts with another. For the proofs, `words` has each one's bytes, and `spans` has the
// first and the last prefix below each node.
pub type Prefixes {
  pub readonly layout: Layout,
  bytes: List<u8>,
  prefixes: List<Prefix>,
  nodes: List<Node>,
  words: ProofOnly<List<List<u8>>> = proof_only([[]]),
  spans: ProofOnly<List<(Int, Int)>> = proof_only([]),
}

// This covers a Prefix, and up to two Nodes.
pub const bytes_per_prefix = 64

pub type Builder { set: Prefixes }
  claim is_walk(@set.words, @set.prefixes), has_depths(@set.words, @set.prefixes)
  claim are_stored(@set.words, @set.prefixes, @set.bytes)
  claim @set.prefixes.last() is some(last) and last.start + last.size == @set.bytes.size
  claim @set.nodes.is_empty()

pub fn Builder.new(layout: Layout) -> Builder {
  empty = Prefix { start: 0, size: 0, sides: [Side { depth: 0, skip: 0, place: 0 }; 2] }
  Builder { set: Prefixes { layout, bytes: [], prefixes: [empty], nodes: [] } }
}

// Lists that grow bit by bit would leave behind about as much memory again.
pub fn Builder.reserve(edit self, count: Int, bytes: Int) {
  @set.bytes.reserve_exact(bytes + block_size)
  @set.prefixes.reserve_exact(count)
  @set.nodes.reserve_exact(2 * count)
}

// Adds a prefix that's no less than the last one, unless there are too few places left for it.
// Leaving one out only costs fetches.
pub fn Builder.add(edit self, prefix: [u8]) {
  require prefix.size <= max_prefix_size
  require not prefix.less(@set.bytes[@set.prefixes[@set.prefixes.size - 1].start..])

  edit last = @set.prefixes[@set.prefixes.size - 1]
  last_bytes = @set.bytes[last.start..]
  shared = prefix.common_prefix(last_bytes).size
  end_place = Int(last.sides[after].place) + 2 * (prefix.size - shared)
  if end_place >= @set.layout.places() { return }

  // A prefix that starts with the last one takes over from it.
  if shared == last.size {
    last.size = u32(prefix.size)
    last.sides[after].place = u32(end_place)
    @set.words = proof_only(@set.words.with_item_at(@set.words.size - 1, prefix))
    return @set.bytes.extend(prefix[shared..])
  }

  depth = u32(parting_depth(shared, prefix[shared], last_bytes[shared]))
  last.sides[after].depth = depth
  sides = [
    Side { depth, skip: 0, place: u32(end_place - 2 * prefix.size) },
    Side { depth: 0, skip: 0, place: u32(end_place) },
  ]

  @set.prefixes.push(Prefix { start: u32(@set.bytes.size), size: u32(prefix.size), sides })
  @set.bytes.extend(prefix)
  @set.words = proof_only(@set.words + [prefix])
}

pub fn Builder.finish(take self) -> Prefixes {
  claim result.is_valid(), result.layout == @set.layout

  var set = take @set
  link_before(edit set.prefixes)
  link_after(edit set.prefixes)
  set.add_nodes()
  set.bytes.grow_by(block_size, 0)
  set
}

fn link_before(edit prefixes: [Prefix]) {
  proved require prefixes.size > 0 and prefixes[0].sides[before].depth == 0
  claim are_relinked(prefixes, old prefixes, before), are_linked(prefixes, before, 0, prefixes.size)

  for at in 1..prefixes.size { link(edit prefixes, at, before, at - 1) }
}

fn link_after(edit prefixes: [Prefix]) {
  proved require prefixes.last() is some(last) and last.sides[after].depth == 0
  claim are_relinked(prefixes, old prefixes, after), are_linked(prefixes, after, 0, prefixes.size)

  for at in reverse 0..prefixes.size - 1 { link(edit prefixes, at, after, at + 1) }
}

inline fn link(edit prefixes: [Prefix], at: Int, side: Int, neighbor: Int) {
  depth = Int(prefixes[at].sides[side].depth)
  if depth > 0 {
    prefixes[at].sides[side].skip = u32(outermost(prefixes, neighbor, side, depth - 1))
  }
}

// Returns the farthest prefix on one side of `from` that agrees with it past a depth.
fn outermost(prefixes: [Prefix], from: Int, side: Int, depth: Int) -> Int {
  spec is_linked = depth >= 0
    and if side == after {
      are_linked(prefixes, after, from, prefixes.size)
    } else {
      are_linked(prefixes, before, 0, from + 1)
    }

  claim 0 <= result < prefixes.size, 0 <= side <= 1, prefixes[result].sides[side].depth <= depth
  claim if is_linked { agree_past(prefixes, from, result, side, depth) }

  var at = from
  while prefixes[at].sides[side].depth > depth { at = prefixes[at].sides[side].skip }

  at
}

// Builds the tree a level at a time, which keeps its busiest nodes together.
fn Prefixes.add_nodes(edit self) {
  proved require @has_prefixes(), @nodes.is_empty()
  claim is_tree(@words, @prefixes, @spans, @nodes), @nodes.size == @spans.size

  var ranges = Deque<(Int, Int)>()
  ranges.push_back((0, @prefixes.size - 1))
  @spans = proof_only([(0, @prefixes.size - 1)])
  loop {
    invariant is_tree(@words, @prefixes, @spans, @nodes), ranges.items() == @spans[@nodes.size..]
    invariant every span in @spans { is_span(@prefixes, span) }

    (first, last) = ranges.pop_front() else break
    if first == last {
      @nodes.push(Node { digits: 0, first: u32(first), offset: 0, shift: 0, way_out: 0 })
      continue
    }

    spec waiting = ranges.items()
    node = @fork(first, last, @nodes.size + 1, edit ranges)
    @spans = proof_only(@spans + ranges.items()[waiting.size..])
    @nodes.push(node)
  }
}

// Returns the node for two or more prefixes, and queues its children. The queue's first range will
// be node number `next`.
inline fn Prefixes.fork(
  self,
  first: Int,
  last: Int,
  next: Int,
  edit ranges: Deque<(Int, Int)>,
) -> Node {
  proved require @has_prefixes(), first < last, is_span(@prefixes, (first, last))

  spec queued = (old ranges).size
  claim (old ranges).items().is_prefix_of(ranges.items())
  claim every i in queued..ranges.size { is_span(@prefixes, ranges.items()[i]) }
  claim result.digits != 0, result.first == next + queued, result.shift == 0 or result.shift == 5
  claim agree_past(@prefixes, first, last, after, result.depth() - 1)
  claim are_children(
    @words,
    @prefixes,
    (first, last),
    result.depth(),
    result.digits,
    ranges.items(),
    queued,
    32,
  )

  var depth = u32.max_value()
  for at in first..last {
    invariant agree_past(@prefixes, first, at, after, Int(depth) - 1)
    invariant at == first or not agree_past(@prefixes, first, at, after, depth)
    invariant at > first or depth == u32.max_value()

    depth = min(depth, @prefixes[at].sides[after].depth)
  }

  (offset, shift) = ((depth - 1) / 2, u8(depth % 2 * 5))
  children = u32(next + ranges.size)
  var digits = u32(0), start = first, fewest = Int.max_value(), way_out = u8(0)
  while start <= last {
    spec limit = if start == first {
      0
    } else if start <= last {
      digit_at(@words[start], depth)
    } else {
      32
    }

    invariant first <= start <= last + 1, (old ranges).items().is_prefix_of(ranges.items())
    invariant ranges.size == queued + digits.count_ones() + Int(start > first)
    invariant if start == first {
      digits == 0
    } else {
      digits != 0 or agree_past(@prefixes, first, start - 1, after, depth)
    }

    invariant if first < start <= last {
      @prefixes[start].sides[before].depth == depth and limit >= 0 and digits >> limit == 0
    }

    invariant are_children(
      @words,
      @prefixes,
      (first, last),
      depth,
      digits,
      ranges.items(),
      queued,
      limit,
    )

    end = outermost(@prefixes, start, after, depth)
    byte = @bytes[@prefixes[start].start + offset]
    if end - start < fewest { (fewest, way_out) = (end - start, byte) }

    digit = (byte >> shift) & 31
    prove if start > first { digit == digit_at(@words[start], depth) }
    proof if end < last { digits_rise(@words, @prefixes, start, end, depth) }
    proof if start > first { new_child_is_last(digits, digit) }
    if start > first { digits |= u32(1) << digit }
    ranges.push_back((start, end))
    start = end + 1
  }

  Node { digits, first: children, offset, shift, way_out }
}

// Returns the prefix if there's only one, so that there's no need to look keys up.
pub fn Prefixes.only_prefix(self) -> [u8]? {
  claim if @is_valid() and result is some(prefix) { @is_just(prefix) }

  if @prefixes.size == 1 { @bytes[..@prefixes[0].size] } else { none }
}

// Abbreviates the keys from number `first` on, one for each record in `lows`, and replaces those
// records with their entries' low halves.
internal simd fn Prefixes.abbreviate(
  self,
  keys: KeyList,
  first: Int,
  edit highs: [Int],
  edit lows: [Int],
) {
  require 0 < lows.size <= lanes, highs.size == lows.size
  proved require @is_valid()
  claim 0 <= first <= keys.keys.size - lows.size
  claim every lane in 0..lows.size {
    @abbreviates(Entry.at(highs, lows, lane), keys.keys[first + lane], (old lows)[lane])
  }

  starts = keys.starts[first..first + lows.size + 1]
  nearest = @nearest(keys.bytes, starts)
  for lane in 0..lows.size {
    prefix = @prefixes[nearest[lane]]
    @bytes.prefetch(prefix.start)
    @bytes.prefetch(Int(prefix.start) + (prefix.size + block_size) / 2)
    @bytes.prefetch(Int(prefix.start) + prefix.size + block_size - 1)
  }

  for lane in 0..lows.size {
    invariant every k in 0..lane {
      @abbreviates(Entry.at(highs, lows, k), keys.keys[first + k], (old lows)[k])
    }

    padded = keys.bytes[starts[lane]..]
    size = starts[lane + 1] - starts[lane]
    prove padded[..size] == keys.keys[first + lane]
    (place, shared) = @place(padded, size, nearest[lane])
    @layout.pack(place, padded[shared..size], lows[lane]).store(edit highs, edit lows, lane)
  }
}

// Finds a prefix for each key that shares as many digits with it as any does. This only reads the
// digits where the tree branches. If a node lacks the key's digit, it takes the one before, or else
// its first. Once a key has ended, any branch will do, so it takes the way out. That at least
// halves the prefixes that are left, so a short key never pays for a deep tree.
//
// `starts` has where each key starts, and then where the last one ends.
inline fn Prefixes.nearest(self, bytes: [u8], starts: [Int]) -> [u32; lanes] {
  require 1 < starts.size <= lanes + 1, bytes.size > 0
  proved require @is_valid()
  proved require every k in 0..starts.size - 1 { 0 <= starts[k] <= starts[k + 1] <= bytes.size }
  claim every k in 0..starts.size - 1 {
    @has_led(bytes[starts[k]..starts[k + 1]], result[k], false)
  }

  count = starts.size - 1
  var offsets = [Size(0); lanes + 1]
  for lane, start in starts { offsets[lane] = start }

  // The lanes that are still searching are a mask and not a list, since a store to an address that
  // depends on a node would hold up the next lanes' loads.
  var reached = [u32(0); lanes], searching = u64.max_value() >> (64 - count)
  while searching != 0 {
    invariant every k in 0..count {
      @has_led(bytes[starts[k]..starts[k + 1]], reached[k], has_bit(searching, k))
    }

    var waiting = searching
    while waiting != 0 {
      invariant every k in count..lanes { not has_bit(searching, k) }
      invariant every k in 0..count {
        @has_led(bytes[starts[k]..starts[k + 1]], reached[k], has_bit(searching, k))
      }

      invariant every k in 0..lanes { has_bit(searching, k) or not has_bit(waiting, k) }

      lane = masks.first_set_bit(waiting)
      waiting = masks.clear_first_set_bit(waiting)
      node = @nodes[reached[lane]]
      at = offsets[lane] + node.offset
      stored = bytes[min(at, bytes.size - 1)]
      byte = if at < offsets[lane + 1] { stored } else { node.way_out }
      next = node.first + u32((node.digits <<% (~(u32(byte) >> node.shift) & 31)).count_ones())
      proof node_leads_on(self, bytes[starts[lane]..starts[lane + 1]], reached[lane], byte, next)
      reached[lane] = next
      @nodes.prefetch(next)
      searching ^= u64(node.digits == 0) << lane
    }
  }

  reached
}

// Returns a key's place, and how many of its bytes come before that.
inline fn Prefixes.place(self, padded_key: [u8], key_size: Int, nearest: Int) -> (Int, Int) {
  proved require @is_valid(), 0 <= key_size <= padded_key.size
  proved require @has_led(padded_key[..key_size], nearest, false)

  spec key = padded_key[..key_size]
  claim result.0 == @place_of(key), result.1 == @skipped(key)

  prefix = @prefixes[nearest]
  padded_prefix = @bytes[prefix.start..]
  shared = shared_size(padded_key, padded_prefix, min(key_size, prefix.size))
  (ours, theirs) = (padded_key[shared], padded_prefix[shared])

  // A key that has ended comes before every prefix that starts with it. If the prefix has ended,
  // both sides give the same place, and it has no neighbor that deep.
  goes_on = shared < key_size
  side = Int(goes_on & (ours > theirs))
  depth = if goes_on { parting_depth(shared, ours, theirs) } else { 2 * shared }

  // The key passes all the prefixes that agree with the nearest one past that depth.
  passed = outermost(@prefixes, nearest, side, depth)
  proof {
    prove leads_to(@words, @prefixes, key, nearest, nearest)
    prove shared == shared_bytes(key, @words[nearest])
    if shared == prefix.size {
      prove passed == nearest
      whole_prefix_is_next(@words, @prefixes, key, nearest)
      place_from_neighbor(self, key, nearest, after)
    } else {
      next_byte_decides(key, @words[nearest])
      passed_prefix_is_next(@words, @prefixes, key, nearest, passed, side, depth)
      place_from_neighbor(self, key, passed, side)
    }
  }

  (Int(@prefixes[passed].sides[side].place) + shared * (1 - 2 * side), shared)
}

// The claims are written in terms of these definitions, which are never compiled.

pub spec fn Prefixes.is_valid(self) -> Bool {
  opaque

  @has_prefixes() and is_tree(@words, @prefixes, @spans, @nodes) and @nodes.size == @spans.size
}

spec fn Prefixes.has_prefixes(self) -> Bool {
  is_walk(@words, @prefixes)
    and has_depths(@words, @prefixes)
    and are_stored(@words, @prefixes, @bytes)
    and are_linked(@prefixes, before, 0, @prefixes.size)
    and are_linked(@prefixes, after, 0, @prefixes.size)
}

// Returns the most bytes that a key has of any prefix.
pub spec fn Prefixes.skipped(self, key: [u8]) -> Int {
  claim 0 <= result <= key.size or @words.is_empty()

  skipped_in(@words, key, gap_of(@words, key))
}

pub spec fn Prefixes.place_of(self, key: [u8]) -> Int {
  require @is_valid()

  place_in(@words, @prefixes, key, gap_of(@words, key))
}

// Whether this is a record's entry, if it has that key.
pub spec fn Prefixes.abbreviates(self, entry: Entry, key: [u8], record: Int) -> Bool {
  opaque

  claim if result { @layout.record(entry) == record }

  @is_valid() and @layout.holds(entry, @place_of(key), key[@skipped(key)..], record)
}

// No proof cites this, since the order would be right however little was skipped. It's here to show
// that a lookup wastes no prefix: `skipped` only looks at the two beside a key, and no other would
// skip more.
pub proof fn no_prefix_skips_more(set: Prefixes, key: [u8], at: Int) {
  require set.is_valid(), 0 <= at < set.words.size
  claim shared_bytes(key, set.words[at]) <= set.skipped(key)

  spec gap = gap_of(set.words, key)
  if at < gap {
    prefixes_rise(set.words, set.prefixes, at, gap - 1)
    between(set.words[at], set.words[gap - 1], key)
  } else {
    prefixes_rise(set.words, set.prefixes, gap, at)
    between(key, set.words[gap], set.words[at])
  }
}

// Places are in the order of their keys, and keys with the same place agree up to it.
pub proof fn places_agree_with_keys(set: Prefixes, a: [u8], b: [u8]) {
  require set.is_valid(), not b.less(a)
  claim set.place_of(a) <= set.place_of(b)
  claim if set.place_of(a) == set.place_of(b) {
    set.skipped(a) == set.skipped(b) <= shared_bytes(a, b)
  }

  places_rise(set.words, set.prefixes, a, b, gap_of(set.words, a), gap_of(set.words, b))
}

pub spec fn Prefixes.is_just(self, prefix: [u8]) -> Bool { @is_valid() and @words == [prefix] }

// `Layout.abbreviate` gives the same entry as a lookup would.
pub proof fn one_prefix_needs_no_lookup(
  set: Prefixes,
  prefix: [u8],
  key: [u8],
  record: Int,
  entry: Entry,
) {
  require set.is_just(prefix), set.layout.holds_past(entry, key, prefix, record)
  claim set.abbreviates(entry, key, record)

  prove key.common_prefix(prefix).size == shared_bytes(key, prefix) == set.skipped(key)
}
