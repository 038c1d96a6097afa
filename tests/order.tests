import abbrevsort { Direction }
import random
import /test/checks { checked_sort }
import ./helpers { expect_refused, keys_of, unskippable_keys }

test "equal keys stay in order, and a key comes before its extensions" {
  names = ["pear", "fig", "", "fig\0", "pear", "fig", "é"]
  sorted = abbrevsort.sort(names.size, (record, edit key) => key.extend(names[record]))
  expect sorted.order == [2, 1, 5, 3, 0, 4, 6]
  expect sorted.fetches == 7
}

test "no key is fetched when there's nothing to compare" {
  expect checked_sort([]) == []
  expect checked_sort(keys_of(1, _ => "only")) == [0]
}

test "a count that's negative or too large is refused, and no key is fetched" {
  count = each(-1, (1 << 40) + 1)
  expect_refused(() => {
    // A fetch would end the sort with a failure, before it could panic.
    _ = abbrevsort.sort(count, (record, edit _key) => fail Unreadable { record }) catch _ {}
  })
}

test "any keys are sorted as a stable sort would" (keys: List<List<u8>>) {
  for direction in Direction.all { expect checked_sort(keys, direction) succeeds }
}

test "sizes around the number of held keys, and its square" {
  count = each(2, 63, 64, 65, 128, 129, 4096, 4097)
  var rng = random.new(count)
  expect checked_sort(keys_of(count, _ => "{rng.below(count)}"), each(Direction.all)) succeeds
}

test "a fetch may wait" {
  sorted = abbrevsort.sort(100, (record, edit key) => {
    _ = Timer.sleep(1ms)
    key.push(u8(99 - record))
  })

  expect sorted.order == List.filled_by(100, at => 99 - at)
}

data Unreadable { record: Int }

fn expect_sort_stops_at(failing_call: Int, keys: [List<u8>], direction: Direction) {
  var calls = 0, last_record = 0
  _ = abbrevsort.sort(keys.size, (record, edit key) => {
    calls += 1
    last_record = record
    if calls == failing_call { fail Unreadable { record } }
    key.extend(keys[record])
  }, direction) catch e {
    expect e.record == last_record and calls == failing_call
    return
  }

  expect false
}

test "a failed fetch stops the sort" {
  keys = keys_of(200, n => "{n % 2}-the-same-filler-{n}")
  expect_sort_stops_at(each(1, 10, 100, 200), keys, each(Direction.all))
}

test "a failed fetch stops the sort once abbreviation is abandoned" {
  // Three rounds take 210 fetches, and the merge's two passes take 70 each.
  expect_sort_stops_at(each(211, 300, 350), unskippable_keys(), each(Direction.all))
}

test "keys that change between fetches still give each record once" (seed: u32) {
  var rng = random.new(seed)
  for direction in Direction.all {
    sorted = abbrevsort.sort(300, (_, edit key) => {
      key.grow_by(rng.below(100), u8(rng.below(2)))
    }, direction)

    expect sorted.order.sorted() == List.filled_by(300, record => record)
  }
}
