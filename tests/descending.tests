// Descending sorts. Pages, in either direction, are in pages.tests.
import abbrevsort { Sorted }
import /test/checks { checked_sort }
import ./helpers { keys_of }

fn descending(keys: [List<u8>]) -> Sorted {
  abbrevsort.sort(keys.size, (record, edit key) => key.extend(keys[record]), direction: :descending)
}

test "the largest key comes first, but only if that's asked for" {
  names = ["pear", "fig", "apple", "kiwi", "plum"]
  expect descending(keys_of(names.size, n => names[n]))
    == Sorted { order: [4, 0, 3, 1, 2], fetches: 5 }
  expect abbrevsort.sort(names.size, (record, edit key) => key.extend(names[record]))
    == Sorted { order: [2, 1, 3, 0, 4], fetches: 5 }
}

test "bytes are unsigned, a key comes after its extensions, and an empty key is last" {
  keys: List<List<u8>> = [[0x61, 0], [], [0x61], [0xff], [0x61, 0, 0], [0x80], [0x7f]]
  expect descending(keys).order == [3, 5, 6, 4, 0, 2, 1]
}

test "no key is fetched for a descending sort of fewer than two" {
  expect descending([]) == Sorted { order: [], fetches: 0 }
  expect descending(keys_of(1, _ => "only")) == Sorted { order: [0], fetches: 0 }
}

test "equal keys aren't turned round" {
  keys = keys_of(3, n => ["fig", "pear", "fig"][n])
  expect descending(keys).order == [1, 0, 2]

  count = each(2, 64, 65, 1000)
  expect descending(keys_of(count, _ => "the same key")).order == List.filled_by(count, n => n)
}

test "descending tells lengths apart in a round, at each side of a word's end" {
  expect checked_sort(keys_of(each(100, 1000), n => "\0".repeat(n * 7 % 20)), :descending) succeeds
}

test "descending skips a long prefix too" {
  sorted = abbrevsort.sort(100_000, (record, edit key) => {
    key.grow_by(100, 'x')
    key.extend((record * 7919 % 100_000).zero_pad(5))
  }, :descending)

  expect sorted.order[..3] == [82_321, 64_642, 46_963] and sorted.order.last() == 0
  expect sorted.fetches == 100_000
}
