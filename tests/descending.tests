import abbrevsort { Page, Sorted }
import /test/checks { checked_page, checked_sort }
import ./helpers { keys_of }

const fruit: List<Text> = ["pear", "fig", "apple", "kiwi", "plum"]

fn descending(keys: [List<u8>]) -> Sorted {
  abbrevsort.sort(keys.size, (record, edit key) => key.extend(keys[record]), direction: :descending)
}

test "the largest key comes first, but only if that's asked for" {
  expect descending(keys_of(fruit.size, n => fruit[n]))
    == Sorted { order: [4, 0, 3, 1, 2], fetches: 5 }
  expect abbrevsort.sort(fruit.size, (record, edit key) => key.extend(fruit[record]))
    == Sorted { order: [2, 1, 3, 0, 4], fetches: 5 }
}

test "bytes are unsigned, a key comes after its extensions, and an empty key is last" {
  keys: List<List<u8>> = [[0x61, 0], [], [0x61], [0xff], [0x61, 0, 0], [0x80], [0x7f]]
  expect descending(keys).order == [3, 5, 6, 4, 0, 2, 1]
}

test "no key is fetched for a descending sort of fewer than two" {
  expect descending([]) == Sorted { order: [], fetches: 0 }
  expect descending(keys_of(1, _ => "only")) == Sorted { order: [0], fetches: 0 }
}

test "equal keys aren't turned round" {
  keys = keys_of(3, n => ["fig", "pear", "fig"][n])
  expect descending(keys).order == [1, 0, 2]
  expect checked_page(keys, 0, 3, direction: :descending)
    == Page { records: [1, 0, 2], ranks: [0, 1, 1], fetches: 3 }

  count = each(2, 64, 65, 1000)
  expect descending(keys_of(count, _ => "the same key")).order == List.filled_by(count, n => n)
}

test "descending tells lengths apart in a round, at each side of a word's end" {
  expect checked_sort(keys_of(each(100, 1000), n => "\0".repeat(n * 7 % 20)), :descending) succeeds
}

fn fruit_page(skip: Int, limit: Int, with_ties: Bool = false) -> Page {
  checked_page(keys_of(fruit.size, n => fruit[n]), skip, limit, with_ties, :descending)
}

test "a descending page counts its positions and ranks from the largest key" {
  expect fruit_page(1, 2) == Page { records: [0, 3], ranks: [1, 2], fetches: 5 }
  expect fruit_page(3, Int.max_value()) == Page { records: [1, 2], ranks: [3, 4], fetches: 5 }
  expect fruit_page(0, 1, with_ties: true) == Page { records: [4], ranks: [0], fetches: 5 }
  expect fruit_page(5, 1) == Page { records: [], ranks: [], fetches: 0 }
}
