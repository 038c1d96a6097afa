import random
import /test/scatter { scatter }

type GroupSize = Int where min_sample_size <= it <= 1 << 40

test "each longest run is inside its own stretch" (size: GroupSize) {
  stretches = stretch_count(size)
  expect stretch_start(0, stretches, size) == 0
  expect stretch_start(stretches, stretches, size) == size
  for stretch in [0, 1, 7, stretches / 2, stretches - 1] {
    start = stretch_start(stretch, stretches, size)
    first = run_start(stretch, stretches, size)
    expect start
      <= first
      < first + max_run(stretches, size)
      <= stretch_start(stretch + 1, stretches, size)
  }
}

// Where a group's long keys are. `early` and `late` are an eighth of its records.
type LongKeys = everywhere | early | late | scattered

fn LongKeys.has(self, record: Int, count: Int) -> Bool {
  match self {
    :everywhere => true
    :early => record < count / 8
    :late => record >= count - count / 8
    :scattered => record % 53 == 0
  }
}

// A small budget stands in for a huge count of records. Small clusters make the sample grow, so
// that it may run out of memory on a later pass.
test "the sample is spread over the whole group, whatever its keys and its memory" (
  long_keys: LongKeys,
  seed: u32,
) {
  var rng = random.new(seed), fetcher = Fetcher()
  count = 65 + rng.below(1 << rng.between(8, 16))
  spare_bytes = 1000 + ((18 * count) >> rng.below(8))
  (clusters, long_size) = (1 << rng.below(12), 1 << rng.below(17))
  group = List.filled_by(count, record => record)
  (sample, _) = take_sample(group, Layout(count), spare_bytes, edit fetcher, (record, edit key) => {
    key.put_be64(scatter(rng.below(clusters)))
    key.put_be64(rng.next())
    if long_keys.has(record, count) { key.grow_by(long_size, '-') }
  })

  // Every part of the group has its share of the budget, so no gap is over four times what even
  // steps would leave if all the keys were long.
  positions = sample.positions.sorted()
  affordable = spare_bytes / 3 * 2 / (16 + long_size + bytes_per_key)
  steps = max(min(affordable, count / stretch_size), min_sample_size)
  var previous = 0
  for at in positions + [count] {
    expect at - previous <= 4 * count / steps
    previous = at
  }

  // Each eighth has a sampled record, and at least a third of its share if the keys are alike.
  for eighth in 0..8 {
    sampled = positions.count(at => 8 * at / count == eighth)
    expect sampled > 0
    if long_keys is :everywhere { expect 3 * 8 * sampled >= positions.size }
  }
}
