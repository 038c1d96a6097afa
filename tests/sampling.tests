import abbrevsort
import random
import /test/checks { checked_sort }
import /test/fetch_log { log_of }
import /test/scatter { scatter }
import ./helpers { keys_of, steps_of }

const folder = "/var/spool/archive/2026/"

fn scrambled(n: Int) -> Text { (n * 7919 % 10_007).zero_pad(5) }

test "a common prefix is skipped, and sampled records aren't fetched twice" {
  keys = keys_of(each(65, 1000), n => "{folder}{scrambled(n)}.message")
  expect checked_sort(keys).all(fetches => fetches == 1)
}

test "a few odd keys don't hide the prefix of the others" {
  keys = keys_of(1000, n => match n % 10 {
    0 => ""
    1 => "~{n}"
    else => "{folder}{scrambled(n)}.message"
  })

  expect checked_sort(keys).all(fetches => fetches == 1)
}

test "long keys that are all equal are fetched once" {
  expect checked_sort(keys_of(1000, _ => folder.repeat(5))).all(fetches => fetches == 1)
}

// Returns the sample of 1,000 empty keys, which is the smallest that there is. Other keys may grow
// it, or change the order that it's fetched in, but these records are always in it.
fn always_sampled() -> List<Int> {
  log_of(keys_of(1000, _ => "")).sample(0) else panic("1,000 records are sampled")
}

test "a sample with a prefix that the others lack costs no order and no fetches" {
  sampled = always_sampled()
  keys = keys_of(1000, n => {
    start = if sampled.has(n) { folder } else { folder.first_bytes(n % folder.size) }
    "{start}{["!", "~"][n % 2]}{scrambled(n)}.message"
  })

  expect checked_sort(keys).all(fetches => fetches == 1)
}

test "a sample that hides the prefix of the others only costs fetches" {
  sampled = always_sampled()
  keys = keys_of(1000, n => if sampled.has(n) { "{n}" } else { "{folder}{scrambled(n)}.message" })
  for record, fetches in checked_sort(keys) { expect (fetches == 1) == sampled.has(record) }
}

test "the longest prefix that can be skipped costs no more fetches" {
  prefix = List.filled(524_287, u8('p'))
  sorted = abbrevsort.sort(70, (record, edit key) => {
    key.extend(prefix)
    key.put_be64(scatter(record))
  })

  expect sorted.order[..4] == [0, 34, 68, 13] and sorted.order.last() == 55
  expect sorted.fetches == 70
}

test "a prefix that's too long to skip is abandoned, and the order is still right" {
  prefix = List.filled(1 << 19, u8('p'))
  sorted = abbrevsort.sort(70, (record, edit key) => {
    key.extend(prefix)
    key.extend("-and-a-word-more-{record % 2}")
  })

  expect sorted.order == List.filled_by(70, at => if at < 35 { 2 * at } else { 2 * (at - 35) + 1 })
  expect sorted.fetches == 70 * 5
}

test "the sample grows to find the prefixes of many small clusters" {
  var rng = random.new(1)
  keys = keys_of(20_000, n => "{rng.below(400)}{folder}{n}")
  expect checked_sort(keys).sum() < 21_000
}

// Each pair of sampled keys goes on a little further than the last pair, and the others are empty.
fn steps_with_nested_sample(count: Int) -> Int {
  var zeros = List.filled(count, 0), calls = 0
  steps_of(() => {
    _ = abbrevsort.sort(count, (record, edit key) => {
      calls += 1
      if calls <= count / 128 { zeros[record] = calls / 2 + 1 }
      if zeros[record] > 0 {
        key.extend(concat([List.filled(zeros[record], u8(0)), "end"]))
      }
    })
  })
}

test "a sample of nested prefixes doesn't make the work grow faster than the records" {
  expect steps_with_nested_sample(40_000) < 5 * steps_with_nested_sample(10_000)
}

// Each cluster is stored in one piece, and its keys only differ at their ends.
fn clustered_keys(count: Int, clusters: Int) -> List<List<u8>> {
  keys_of(count, n => "{scrambled(n * clusters / count)}{folder}{scrambled(n)}")
}

test "one huge key doesn't hide the other records' clusters" {
  var keys = clustered_keys(20_000, 50)
  usual_fetches = checked_sort(keys).sum()
  sample = log_of(keys).sample(0) else panic("20,000 records are sampled")
  keys[sample[0]].grow_by(2_000_000, 'x')
  expect checked_sort(keys).sum() == usual_fetches
}

// The huge keys are those of records that are fetched early, so they're mostly in the sample. Small
// clusters need the sample to grow, and the smallest need the prefixes of lone keys too.
fn expect_huge_keys_cost_nothing(seed: u32) {
  var rng = random.new(seed)
  count = 65 + rng.below(1 << rng.between(8, 13))
  var keys = clustered_keys(count, 1 + count / (2 << rng.below(9)))
  if rng.chance(0.5) { rng.shuffle(edit keys) }
  usual_fetches = checked_sort(keys).sum()

  var early = copy log_of(keys).records[..16 << rng.below(3)]
  rng.shuffle(edit early)
  for record in early[..rng.between(1, 15)] { keys[record].grow_by(200 << rng.below(10), 'x') }

  expect checked_sort(keys).sum() <= usual_fetches
}

test "a few huge keys cost the other records no fetches" (seed: u32) {
  expect_huge_keys_cost_nothing(seed)
}

test "huge keys' own prefixes don't crowd the others out of a small budget" {
  expect_huge_keys_cost_nothing(4_034_009_785)
}
