// Why the tree leads each key to its nearest prefix. A span is the first and the last of the
// prefixes that are below a node.
part of prefixes

// Returns how many of a node's children it passes over for a digit.
spec fn rank(digits: u32, digit: Int) -> Int {
  require 0 <= digit < 32
  claim result >= 0, digits != 0 or result == 0

  (digits <<% (31 - digit)).count_ones()
}

// A new child comes after the others, and takes every digit from its own on.
proof fn new_child_is_last(digits: u32, new: Int) {
  require 0 <= new < 32, digits >> new == 0

  spec more = digits | (u32(1) << new)
  claim every digit in 0..32 {
    rank(more, digit) == if digit < new { rank(digits, digit) } else { digits.count_ones() + 1 }
  } by {
    rank_with_new_child(digits, new, digit)
  }

  claim more.count_ones() == digits.count_ones() + 1 by bits
  claim more != 0, every digit in 0..32 { digit <= new or more >> digit == 0 } by bits
}

proof fn rank_with_new_child(digits: u32, new: Int, digit: Int) {
  require 0 <= new < 32, 0 <= digit < 32, digits >> new == 0
  claim rank(digits | (u32(1) << new), digit)
    == if digit < new { rank(digits, digit) } else { digits.count_ones() + 1 } by bits
}

// A span's prefixes agree with each other for longer than with the next.
spec fn is_span(prefixes: [Prefix], span: (Int, Int)) -> Bool {
  0 <= span.1 < prefixes.size
    and agree_past(prefixes, span.0, span.1, after, prefixes[span.1].sides[after].depth)
}

// Whether `child` is the part of `span` for a digit, where the span's prefixes fork at `depth`.
spec fn is_child(
  words: [List<u8>],
  prefixes: [Prefix],
  span: (Int, Int),
  depth: Int,
  digit: Int,
  child: (Int, Int),
) -> Bool {
  0 <= span.0 <= child.0 <= child.1 <= span.1 < words.size == prefixes.size
    and (child.0 == span.0
      or (prefixes[child.0].sides[before].depth == depth
        and digit >= digit_at(words[child.0], depth)))
    and (child.1 == span.1
      or (prefixes[child.1].sides[after].depth == depth
        and digit < digit_at(words[child.1 + 1], depth)))
}

// Whether each digit below `limit` has its child, among the spans from `first` on.
spec fn are_children(
  words: [List<u8>],
  prefixes: [Prefix],
  span: (Int, Int),
  depth: Int,
  digits: u32,
  spans: [(Int, Int)],
  first: Int,
  limit: Int,
) -> Bool {
  every digit in 0..min(limit, 32) {
    child = first + rank(digits, digit)
    0 <= child < spans.size and is_child(words, prefixes, span, depth, digit, spans[child])
  }
}

spec fn Node.depth(self) -> Int {
  2 * @offset + if @shift == 5 { 1 } else { 2 }
}

spec fn is_node(
  words: [List<u8>],
  prefixes: [Prefix],
  spans: [(Int, Int)],
  node: Node,
  span: (Int, Int),
) -> Bool {
  if node.digits == 0 { return span.0 == span.1 == node.first }
  (node.shift == 0 or node.shift == 5)
    and agree_past(prefixes, span.0, span.1, after, node.depth() - 1)
    and are_children(words, prefixes, span, node.depth(), node.digits, spans, node.first, 32)
}

// `spans` has each node's span, and then those of the nodes that are still to be made.
spec fn is_tree(words: [List<u8>], prefixes: [Prefix], spans: [(Int, Int)], nodes: [Node]) -> Bool {
  nodes.size <= spans.size
    and spans.size > 0
    and spans[0] == (0, prefixes.size - 1)
    and every i in 0..nodes.size { is_node(words, prefixes, spans, nodes[i], spans[i]) }
}

// A child's digit is less than the next one's.
proof fn digits_rise(words: [List<u8>], prefixes: [Prefix], start: Int, end: Int, depth: Int) {
  require is_walk(words, prefixes), has_depths(words, prefixes), end + 1 < words.size
  require agree_past(prefixes, start, end, after, depth), prefixes[end].sides[after].depth == depth
  claim 0 <= digit_at(words[start], depth) < digit_at(words[end + 1], depth)

  if start < end { ends_agree(words, prefixes, start, end, depth) }
}

// If a key has ended, any digit will do.
proof fn child_leads_on(
  words: [List<u8>],
  prefixes: [Prefix],
  key: [u8],
  span: (Int, Int),
  depth: Int,
  digit: Int,
  child: (Int, Int),
) {
  require has_depths(words, prefixes), leads_to(words, prefixes, key, span.0, span.1)
  require agree_past(prefixes, span.0, span.1, after, depth - 1), depth > 0
  require is_child(words, prefixes, span, depth, digit, child)
  require digit >= 0, depth > 2 * key.size or digit == digit_at(key, depth)
  claim leads_to(words, prefixes, key, child.0, child.1)
}

// Whether a key has been led to a node, or to a prefix if its search is over.
spec fn Prefixes.has_led(self, key: [u8], reached: Int, is_searching: Bool) -> Bool {
  opaque

  if not is_searching { return leads_to(@words, @prefixes, key, reached, reached) }
  0 <= reached < @spans.size
    and leads_to(@words, @prefixes, key, @spans[reached].0, @spans[reached].1)
}

proof fn node_leads_on(set: Prefixes, key: [u8], at: Int, byte: u8, next: Int) {
  require set.is_valid(), set.has_led(key, at, true), 0 <= at < set.nodes.size

  spec node = set.nodes[at]

  require node.offset >= key.size or byte == key[node.offset]
  require next == node.first + (node.digits <<% (~(u32(byte) >> node.shift) & 31)).count_ones()

  claim set.has_led(key, next, node.digits != 0)

  prove is_node(set.words, set.prefixes, set.spans, node, set.spans[at])
  if node.digits != 0 {
    spec digit = if node.shift == 5 { Int(byte) / 32 } else { Int(byte) % 32 }
    prove next == node.first + rank(node.digits, digit)
    child_leads_on(
      set.words,
      set.prefixes,
      key,
      set.spans[at],
      node.depth(),
      digit,
      set.spans[next],
    )
  }
}
