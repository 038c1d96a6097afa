import abbrevsort { Direction }
import random
import /test/checks { checked_page, checked_sort }
import /test/fetch_log { log_of }
import ./helpers { keys_of }

const filler = "-a-long-shared-part-"

test "a large tie is abbreviated again, past its own prefix" {
  keys = keys_of(10_000, n => "{n % 2}{filler}{n * 7919 % 10_007}")
  expect checked_sort(keys).all(fetches => fetches <= 2)
}

test "many copies of long keys are settled by the second round" {
  keys = keys_of(2000, n => "{n % 20}{filler.repeat(10)}")
  expect checked_sort(keys).all(fetches => fetches <= 2)
}

// Each digit is followed by more than a word of filler, so a word only tells one digit apart.
fn spread_digits(n: Int, radix: Int, width: Int) -> Text {
  n.to_radix(radix, width).char_list().map(digit => "{digit}{filler}").join("")
}

test "keys with one useful bit in each word are split by their sample's prefixes" {
  keys = keys_of(8192, n => spread_digits(n * 5001 % 8192, 2, 13))
  expect checked_sort(keys).max() == 2
}

fn shortened_key(record: Int, fillers: Int) -> List<u8> {
  concat([filler.repeat(fillers), "{record}"])
}

// Changes the keys that up to six rounds would sample, so that they lack the others' prefix.
fn misleading(take keys: List<List<u8>>) -> List<List<u8>> {
  // These last through three rounds, so that a merge meets keys of very different lengths.
  for n in 0..32 { keys[60 * n + 1] = shortened_key(60 * n + 1, 3 + n % 2) }

  for round in 0..6 {
    sample = log_of(keys).sample(round) else break
    for record in sample { keys[record] = shortened_key(record, round) }
  }

  keys
}

fn long_key(n: Int) -> Text { "{filler.repeat(6)}{n * 7919 % 10_007}" }

test "abbreviation is abandoned if each round only splits off its sample" {
  // Three rounds leave a group that merges in two passes. Going on would take seven fetches.
  expect checked_sort(misleading(keys_of(2000, long_key))).max() == 5
}

test "ranks and ties cost no fetches where abbreviation is abandoned" {
  keys = misleading(keys_of(2000, n => long_key(n % 150)))
  (skip, limit) = each((0, 2000), (1000, 10))
  expect checked_sort(keys).max() == 5
  expect checked_page(keys, skip, limit, each(false, true), each(Direction.all)) succeeds
}

test "descending keeps equal keys in order where abbreviation is abandoned" {
  keys = misleading(keys_of(2000, n => long_key(n % 150)))
  expect checked_sort(keys, :descending).max() == 5
}

test "each of many prefixes is skipped in the first round" {
  keys = keys_of(10_000, n => "{n % 5}{filler}{n % 3 / 2}{filler}{n * 7919 % 10_007}")
  expect checked_sort(keys).all(fetches => fetches == 1)
}

test "abbreviation isn't abandoned for the records that it does distinguish" {
  keys = misleading(keys_of(2000, n => if n % 3 == 0 { "{n}" } else { long_key(n) }))
  fetches = checked_sort(keys)
  expect fetches.max() == 5
  for record, key in keys { expect (fetches[record] == 1) == not key.starts_with(filler) }
}

test "keys that are prefixes of each other" {
  keys = keys_of(600, n => "\0".repeat(n * 7 % 600 * 9))
  expect checked_sort(keys).all(fetches => fetches <= 6)
}

// Keys are made of a few parts, so that they tie, nest and end at every depth.
type Count = Int where 0 <= it <= 700
type Small = Int where 1 <= it <= 12

fn generated_keys(count: Size, part_count: Small, depth: Small, seed: u32) -> List<List<u8>> {
  var rng = random.new(seed)
  parts = List.filled_by(part_count, _ => {
    List.filled_by(rng.below(14), _ => [u8(0), 0, 1, 0xff][rng.below(4)])
  })

  stem = rng.bytes(rng.below(20))
  List.filled_by(count, _ => {
    var key = copy stem.first_items(if rng.chance(0.05) { rng.below(20) } else { 20 })
    for _ in 0..rng.between(depth / 2, depth) {
      key.extend(parts[rng.below(rng.below(part_count) + 1)])
    }

    key
  })
}

// The records whose keys differ from all others within eight bytes of the prefix that all share.
fn distinct_records(keys: [List<u8>]) -> List<Int> {
  var shared = keys.map(key => key.size).min() else 0
  for key in keys { shared = min(shared, key.common_prefix(keys[0]).size) }

  var counts = Map<List<u8>, Int>()
  for key in keys { counts.increment(key.first_items(shared + 8)) }
  List.filled_by(keys.size, n => n).filter(n => counts.get(keys[n].first_items(shared + 8)) == 1)
}

test "tangled keys keep every rule" (count: Count, part_count: Small, depth: Small, seed: u32) {
  expect_every_rule(generated_keys(700 - count, part_count, depth, seed))
}

test "tangled keys descend" (count: Count, part_count: Small, depth: Small, seed: u32) {
  expect checked_sort(generated_keys(700 - count, part_count, depth, seed), :descending) succeeds
}

test "any page of tangled keys is right" (
  count: Count,
  part_count: Small,
  depth: Small,
  seed: u32,
) {
  keys = generated_keys(700 - count, part_count, depth, seed)
  var rng = random.new(seed)
  (skip, limit) = (rng.below(keys.size + 1), rng.below(1 << rng.below(11)) + 1)
  with_ties = rng.chance(0.5)
  for direction in Direction.all {
    expect checked_page(keys, skip, limit, with_ties, direction) succeeds
  }
}

test "many tangled keys keep every rule, shuffled or in order" {
  (part_count, depth) = each((2, 12), (12, 4))
  keys = generated_keys(6000, part_count, depth, 1)
  expect_every_rule(if each(false, true) { keys.sorted() } else { keys })
}

fn expect_every_rule(keys: [List<u8>]) {
  fetches = checked_sort(keys)
  for record in distinct_records(keys) { expect fetches[record] <= 1 }

  var log8 = 0
  while 8.pow(log8) < keys.size { log8 += 1 }
  expect fetches.all(each_record => each_record <= 2 + log8)
}

test "keys so long that a batch ends early" {
  keys = keys_of(200, n => "{n % 2}{filler.repeat(400)}{n * 7919 % 10_007}")
  expect checked_sort(keys).all(fetches => fetches == 1)
}
