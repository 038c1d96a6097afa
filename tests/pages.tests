import abbrevsort { Direction, Page }
import random
import /test/checks { checked_page }
import /test/fetch_log { FetchLog }
import /test/scatter { scatter }
import ./helpers { expect_refused, keys_of, unskippable_keys }

const fruit: List<Text> = ["pear", "fig", "apple", "fig", "pear", "fig", "kiwi"]
const largest = Int.max_value()

fn fruit_page(
  skip: Int,
  limit: Int,
  with_ties: Bool = false,
  direction: Direction = :ascending,
) -> Page {
  checked_page(keys_of(fruit.size, n => fruit[n]), skip, limit, with_ties, direction)
}

test "a page is a stretch of the order, and is shorter if the records run out" {
  expect fruit_page(0, 7)
    == Page { records: [2, 1, 3, 5, 6, 0, 4], ranks: [0, 1, 1, 1, 4, 5, 5], fetches: 7 }
  expect fruit_page(2, 3) == Page { records: [3, 5, 6], ranks: [1, 1, 4], fetches: 7 }
  expect fruit_page(5, largest, each(false, true))
    == Page { records: [0, 4], ranks: [5, 5], fetches: 7 }
}

test "ties grow a page at its end, and never at its start" {
  expect fruit_page(0, 2, with_ties: true)
    == Page { records: [2, 1, 3, 5], ranks: [0, 1, 1, 1], fetches: 7 }
  expect fruit_page(2, 1, with_ties: true) == Page { records: [3, 5], ranks: [1, 1], fetches: 7 }
  expect fruit_page(0, 1, with_ties: true) == Page { records: [2], ranks: [0], fetches: 7 }
}

test "a descending page counts its positions and ranks from the largest key" {
  keys = keys_of(5, n => ["pear", "fig", "apple", "kiwi", "plum"][n])
  expect checked_page(keys, 1, 2, direction: :descending)
    == Page { records: [0, 3], ranks: [1, 2], fetches: 5 }
  expect checked_page(keys, 3, largest, direction: :descending)
    == Page { records: [1, 2], ranks: [3, 4], fetches: 5 }
  expect checked_page(keys, 0, 1, with_ties: true, direction: :descending)
    == Page { records: [4], ranks: [0], fetches: 5 }
  expect checked_page(keys, 5, 1, direction: :descending)
    == Page { records: [], ranks: [], fetches: 0 }
}

test "a descending page doesn't turn equal keys round" {
  expect checked_page(keys_of(3, n => ["fig", "pear", "fig"][n]), 0, 3, direction: :descending)
    == Page { records: [1, 0, 2], ranks: [0, 1, 1], fetches: 3 }
}

test "descending ties are in record order, and grow a page at its end" {
  expect fruit_page(0, 7, direction: :descending)
    == Page { records: [0, 4, 6, 1, 3, 5, 2], ranks: [0, 0, 2, 3, 3, 3, 6], fetches: 7 }
  expect fruit_page(0, 1, direction: :descending) == Page { records: [0], ranks: [0], fetches: 7 }
  expect fruit_page(4, 1, with_ties: true, direction: :descending)
    == Page { records: [3, 5], ranks: [3, 3], fetches: 7 }
}

test "a descending page of many short keys starts amid one pair, and ties finish the next" {
  page = abbrevsort.sort_page(
    100_000,
    (record, edit key) => { key.put_be64(scatter(record / 2)) },
    skip: 1,
    limit: 2,
    with_ties: true,
    direction: :descending,
  )

  expect page == Page { records: [92_737, 35_422, 35_423], ranks: [0, 2, 2], fetches: 100_000 }
}

test "a descending page goes from one key to the next where abbreviation is abandoned" {
  expect checked_page(unskippable_keys(), 33, 4, direction: :descending)
    == Page { records: [67, 69, 0, 2], ranks: [0, 0, 35, 35], fetches: 350 }
}

test "every page of a few keys is right" {
  expect fruit_page(each(0..=8), each(0..=8), each(false, true), each(Direction.all)) succeeds
}

test "ties don't run on into a group that wasn't sorted" {
  // Each group of ten ties in the first round, and its first five keys are equal.
  keys = keys_of(100, n => "{n / 10}-tied-on-eight-{max(n % 10, 4)}")
  expect checked_page(
    keys,
    each(19..=30),
    each(1, 10),
    with_ties: true,
    direction: each(Direction.all),
  ) succeeds
}

test "keys only share a rank if they have the same bytes and the same length" {
  page = checked_page(keys_of(6, n => ["a\0", "", "a", "a\0", "", "a\0\0"][n]), 0, 6)
  expect page.records == [1, 4, 2, 0, 3, 5] and page.ranks == [0, 0, 2, 3, 3, 5]
}

test "lengths count in a round too, at each side of a word's end" {
  keys = keys_of(each(100, 1000), n => "\0".repeat(n * 7 % 20))
  expect checked_page(
    keys,
    each(0, 42),
    each(1, largest),
    each(false, true),
    each(Direction.all),
  ) succeeds
}

test "nothing is fetched for an empty page" {
  (skip, limit) = each((7, 3), (2, 0), (largest, largest))
  expect fruit_page(skip, limit, each(false, true), each(Direction.all))
    == Page { records: [], ranks: [], fetches: 0 }
}

test "nothing is fetched for a page of fewer than two records" {
  direction = each(Direction.all)
  expect checked_page([], 0, 1, false, direction) == Page { records: [], ranks: [], fetches: 0 }
  expect checked_page(keys_of(1, _ => "only"), 0, 1, false, direction)
    == Page { records: [0], ranks: [0], fetches: 0 }
}

test "a negative number is refused" {
  (count, skip, limit) = each((-1, 0, 1), (3, -1, 1), (3, -1, 0), (3, 0, -1), (0, 0, -1))
  direction = each(Direction.all)
  expect_refused(() => {
    _ = abbrevsort.sort_page(count, (_, edit _key) => {}, skip, limit, false, direction)
  })
}

test "only the ties that reach the page are fetched again" {
  // Records 2n and 2n + 1 tie in the first round, and end up in each other's positions.
  keys = keys_of(200, n => "{(n / 2).zero_pad(3)}-tied-on-eight-{1 - n % 2}")
  (skip, limit, again) = each((10, 2, [10, 12]), (11, 1, [10, 12]), (11, 2, [10, 14]))
  direction = each(Direction.all)
  var log = FetchLog(keys.size)
  _ = abbrevsort.sort_page(
    keys.size,
    (record, edit key) => log.fetch(keys, record, edit key),
    skip,
    limit,
    false,
    direction,
  )

  fetches = if direction is :descending { log.counts.reversed() } else { log.counts }
  expect fetches == List.filled_by(keys.size, n => if again[0] <= n < again[1] { 2 } else { 1 })
}

test "a fetch may take a page of its own" {
  // Each record's key is its least tag.
  records = [["c", "b"], ["d", "a"], ["b", "e"]]
  page = abbrevsort.sort_page(records.size, (record, edit key) => {
    tags = records[record]
    least = abbrevsort.sort_page(tags.size, (tag, edit name) => name.extend(tags[tag]), 0, 1)
    key.extend(tags[least.records[0]])
  }, skip: 1, limit: 1, with_ties: true)

  expect page == Page { records: [0, 2], ranks: [1, 1], fetches: 3 }
}

data Unreadable { record: Int }

test "a failed fetch stops the page" {
  failing_call = each(1, 10, 200, 201)
  var calls = 0, last_record = 0
  _ = abbrevsort.sort_page(
    200,
    (record, edit key) => {
      calls += 1
      last_record = record
      if calls == failing_call { fail Unreadable { record } }
      key.extend("{(record / 2).zero_pad(3)}-tied-on-eight-{record}")
    },
    skip: 50,
    limit: 10,
    direction: each(Direction.all),
  ) catch e {
    expect e.record == last_record and calls == failing_call
    return
  }

  expect false
}

test "keys that change between fetches give no record twice, and no rank above its position" (
  seed: u32,
) {
  var rng = random.new(seed)
  (skip, limit, with_ties) = (rng.below(300), rng.below(300), rng.chance(0.5))
  for direction in Direction.all {
    page = abbrevsort.sort_page(300, (_, edit key) => {
      key.grow_by(rng.below(100), u8(rng.below(2)))
    }, skip, limit, with_ties, direction)

    untied = min(limit, 300 - skip)
    expect page.records.size == untied or (with_ties and page.records.size > untied > 0)
    expect Set.of(page.records).size == page.records.size == page.ranks.size
    for at, rank in page.ranks { expect 0 <= rank <= skip + at }
  }
}
