import random
import /tests/helpers { steps_of }

const small = Layout(1000)

fn built(prefixes: [List<u8>], layout: Layout = small) -> Prefixes {
  var builder = Builder(layout)
  for prefix in prefixes.sorted() { builder.add(prefix) }
  builder.finish()
}

fn Prefixes.entries_of(self, keys: [List<u8>]) -> List<Entry> {
  var list = KeyList(), highs = List.filled(keys.size, 0), lows = List.filled(keys.size, 0)
  for key in keys { list.push(key) }
  @abbreviate(list, 0, edit highs, edit lows)
  List.filled_by(keys.size, at => Entry.at(highs, lows, at))
}

fn abbreviated(key: [u8], prefix: [u8]) -> Entry { built([prefix]).entries_of([key])[0] }

test "keys on both sides of a prefix keep their order" {
  keys = ["", "a", "lo", "lo\0", "loa", "log", "log/", "log/\0", "log/a", "log0", "lp", "m", "z"]
  for i in 1..keys.size {
    expect abbreviated(keys[i - 1], "log/").is_before(abbreviated(keys[i], "log/"))
  }
}

test "exactly eight bytes after the prefix are kept" {
  expect abbreviated("id:1234567a+", "id:").is_before(abbreviated("id:1234567b+", "id:"))
  expect small.are_tied(abbreviated("id:12345678a", "id:"), abbreviated("id:12345678b", "id:"))
  expect small.is_whole_key(abbreviated("id:12345678", "id:"))
  expect not small.is_whole_key(abbreviated("id:123456789", "id:"))
}

test "the most records leave room for the longest prefix, and no more" {
  longest = List.filled(max_prefix_size, u8(1))
  set = built([longest, [2]], Layout(1 << 40))
  expect set.prefixes.size == 1

  entries = set.entries_of([[], longest, [2], List.filled(9, u8(0xff))])
  for at in 1..entries.size { expect entries[at - 1].is_before(entries[at]) }
}

// Keys are cut from one stem and given a short ending, so that they often share bytes.
type Cut = Int where 0 <= it <= 20
data Twig { cut: Cut, ending: List<u8> }

fn Twig.bytes(self) -> List<u8> {
  concat(["abc\0\0def\0\0\0\0\0\0\0\0\0ghi".bytes[..@cut], @ending])
}

test "no prefixes make abbreviations disagree with keys" (a: Twig, b: Twig, prefixes: List<Twig>) {
  [first, second] = built(prefixes.map(twig => twig.bytes())).entries_of([a.bytes(), b.bytes()])
    else panic("two keys have two entries")
  if not small.are_tied(first, second) {
    expect first.is_before(second) == (a.bytes() < b.bytes())
  } else if small.is_whole_key(first) {
    expect a.bytes() == b.bytes()
  }
}

test "one prefix gives the same entry with no lookup" (key: Twig, prefix: Twig) {
  set = built([prefix.bytes()])
  expect set.only_prefix() == prefix.bytes()[..]
  expect set.entries_of([key.bytes()]) == [small.abbreviate(key.bytes(), prefix.bytes(), 0)]
}

// The plain version takes the walk. An edge of the tree is a prefix's first few bytes. The walk has
// gone down each edge that isn't after the key, and back up those that the key doesn't start with.
fn plain_entry(key: [u8], prefixes: [List<u8>]) -> Entry {
  var edges = Set<List<u8>>(), place = 0, shared = 0
  for prefix in prefixes {
    for size in 1..=prefix.size { edges.add(copy prefix[..size]) }
  }

  for edge in edges {
    if key.starts_with(edge) { shared += 1 } else if edge.less(key) { place += 2 }
  }

  small.pack(place + shared, key[shared..], 0)
}

// These bytes differ in their top digits, their low digits or both.
fn few_bytes(kinds: Int, edit rng: random.Rng) -> List<u8> {
  List.filled_by(rng.below(7), _ => [u8(0), 32, 1, 31, 63, 0xff, 0xe0, 0x80][rng.below(kinds)])
}

test "a key's place is where the walk passes it" (count: u8, seed: u32) {
  var rng = random.new(seed)
  kinds = rng.between(1, 8)
  prefixes = List.filled_by(count % 40, _ => few_bytes(kinds, edit rng))
  keys = List.filled_by(lanes, _ => few_bytes(min(kinds + 1, 8), edit rng))
  expect built(prefixes).entries_of(keys) == keys.map(key => plain_entry(key, prefixes))
}

test "keys that part from their prefixes on either side of a block's end" (seed: u32) {
  var rng = random.new(seed)
  stem = rng.bytes(2 * block_size + 2)
  keys = List.filled_by(lanes, _ => {
    concat([stem[..rng.between(1, 2) * block_size + rng.between(-3, 2)], few_bytes(8, edit rng)])
  })

  prefixes = keys[..6]
  expect built(prefixes).entries_of(keys) == keys.map(key => plain_entry(key, prefixes))
}

// Returns the prefixes of a deep tree, which branches at each byte of one stem.
fn deep_prefixes(stem: [u8], edit rng: random.Rng) -> List<List<u8>> {
  List.filled_by(stem.size, size => concat([stem[..size], few_bytes(8, edit rng)]))
}

// The tree's 1,000 levels are far more than its short keys have bytes.
test "a lookup's work depends on its key's size, and not on the tree's depth" (seed: u32) {
  var rng = random.new(seed)
  pattern = concat([few_bytes(8, edit rng), [u8(0xff) * u8(rng.below(2))]])
  stem = pattern.repeat(1000).first_items(1000)
  set = built(deep_prefixes(stem, edit rng))
  longest = rng.below(20)
  keys =
    List.filled_by(lanes, _ => concat([stem[..rng.below(longest + 1)], few_bytes(8, edit rng)]))

  steps = steps_of(() => { _ = set.entries_of(keys) })
  expect steps < keys.sum(key => 40 * (key.size + set.prefixes.size.bit_width()))
}
