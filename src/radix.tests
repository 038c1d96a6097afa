import random
import ./entries { Layout }

const layout = Layout(1 << 20)

fn expect_sorts(take group: List<Entry>) {
  var highs = List.filled(group.size, 0), lows = List.filled(group.size, 0), sorter = RadixSorter()
  for at, entry in group { entry.store(edit highs, edit lows, at) }
  sorter.sort(edit highs, edit lows)
  group.sort_with((a, b) => (a.high, a.low) < (b.high, b.low))
  expect List.filled_by(group.size, at => Entry.at(highs, lows, at)) == group
}

fn masked_words(count: Int, mask: u64, seed: u32) -> List<Entry> {
  var rng = random.new(seed)
  List.filled_by(count, record => layout.pack(0, (rng.next() & mask).be_bytes(), record))
}

test "words that differ in any set of bits" (count: u8, mask: u64, seed: u32) {
  expect_sorts(masked_words(Int(count) * 4, mask, seed))
}

test "words that differ in one bit" { expect_sorts(masked_words(100, u64(1) << each(0..64), 1)) }

test "many words that differ in scattered bits" {
  mask = each(u64.max_value(), 0x0f0f_0f0f_0f0f_0f0f, 0x5555_5555_5555_5555, 0x8000_0000_001f_0001)
  expect_sorts(masked_words(each(10_000, max_buffered + 1), mask, 1))
}

test "too many words for the buffers, some of them tied" {
  mask = each(u64.max_value(), 0x8000_0000_0000_00ff, 1)
  expect_sorts(masked_words(each(max_buffered + 1, 3 * max_buffered), mask, 1))
}

test "a pass that only splits off one word" {
  expect_sorts(List.filled_by(2000, n => layout.pack(0, (u64(1) << (n % 64)).be_bytes(), n)))
}

test "entries that agree on more bits than a number holds, at several depths" (seed: u32) {
  var rng = random.new(seed)
  var group = List.filled_by(300, n => {
    word = rng.next() & 0x8000_0000_0000_0003
    layout.pack(rng.below(2) << 31, word.be_bytes(), n)
  })

  rng.shuffle(edit group)
  expect_sorts(group)
}

test "entries that differ only in place and length" {
  zeros = [u8(0); 10]
  expect_sorts(List.filled_by(2000, n => layout.pack(n * 7 % 25, zeros[..n * 3 % 11], n)))
}
