// Samples a group's keys, and picks the prefixes that they should be abbreviated past.
import ./entries { Layout, Record }
import ./prefixes { Builder, Prefixes, bytes_per_prefix, max_prefix_size }

const min_sample_size = 16

// A group is cut into stretches of about this many records, and each is sampled.
const stretch_size = 128

// Two neighbors in the sample stand for many keys between them, which need the rest of the word. So
// their prefix is kept if it skips just this many more bytes.
const min_gain = 3

// This covers a sampled key's items in the lists here, and in those that sort and abbreviate it.
const bytes_per_key = 56

// The sampled keys are end to end in `bytes`. `positions` says where they are in their group.
pub type Sample { bytes: List<u8>, starts: List<Int>, pub readonly positions: List<Int> }

pub fn Sample.key(self, number: Int) -> [u8] { @bytes[@starts[number]..@starts[number + 1]] }

fn Sample.memory(self) -> Int { @bytes.size + @positions.size * bytes_per_key }

// Returns a sample and its prefixes, which together take about `spare_bytes` at most.
pub fn take_sample<E>(
  group: [Int],
  layout: Layout,
  spare_bytes: Int,
  fetch: fn(Record, edit List<u8>) fails E,
) -> (Sample, Prefixes) fails E {
  require group.size >= min_sample_size

  var sample = Sample { bytes: [], starts: [0], positions: [] }, key = List<u8>()
  stretches = max(group.size / stretch_size, min_sample_size)
  for stretch in 0..stretches {
    if stretch >= min_sample_size and sample.memory() > spare_bytes / 2 { break }
    position = sampled_position(stretch, stretches, group.size)
    fetch(group[position], edit key)
    sample.bytes.extend(key)
    sample.starts.push(sample.bytes.size)
    sample.positions.push(position)
  }

  prefixes = sample.prefixes(layout)
  (sample, prefixes)
}

fn Sample.prefixes(self, layout: Layout) -> Prefixes {
  var ranking = List.filled_by(@positions.size, number => number), builder = Builder(layout)
  ranking.sort_by(number => @key(number))

  // `covered` is how much of this key the last prefix has. The first prefix is kept however short
  // it is, so that a prefix that all the keys share is always skipped.
  var covered = -min_gain
  for rank in 1..ranking.size {
    shared = @key(ranking[rank - 1]).common_prefix(@key(ranking[rank])).first_items(max_prefix_size)
    if shared.size >= covered + min_gain {
      builder.add(shared)
      covered = shared.size
    }

    covered = min(covered, shared.size)
  }

  builder.finish()
}

fn stretch_start(stretch: Int, stretches: Int, group_size: Int) -> Int {
  stretch * (group_size / stretches) + min(stretch, group_size % stretches)
}

// The position within the stretch is a hash, since even steps could fall in with a pattern in the
// records. It isn't random, so that the same keys always take the same fetches.
fn sampled_position(stretch: Int, stretches: Int, group_size: Int) -> Int {
  start = stretch_start(stretch, stretches, group_size)
  size = stretch_start(stretch + 1, stretches, group_size) - start
  hash = u64(stretch + 1) *% 0x9e37_79b9_7f4a_7c15
  start + Int(hash.mul_high(u64(size)))
}
