// Samples a group's keys, for the prefixes that they should be abbreviated past.
part proofs/stretches, proofs/eighths

import ./entries { Layout, Record }
import ./fetcher { Fetcher, call_fetch, gave }
import ./held_keys { max_held }
import ./key_list { KeyList }
import ./longest { Longest }
import ./prefixes { Prefixes, bytes_per_prefix }
import ./proofs/order { key_of }
import ./survey { Survey }

// A sample has at least this many keys, however short its memory.
const min_sample_size = 16

// A group is cut into stretches of about this many records, and a run of each is sampled. A larger
// sample has longer runs, since a record is cheapest to fetch just after the one before it.
const stretch_size = 128

// A sample grows by this factor, up to this fraction of its group.
const growth = 4

// A sampled key costs about as much extra time as this many fetches of a tie. It's less while the
// sample fits the processor's cache.
fn sampling_cost(sample_size: Int) -> F64 {
  if sample_size < 1 << 15 { 0.75 } else { 1.5 }
}

// This covers a sampled key's items in the lists here, and in those that sort and abbreviate it.
const bytes_per_key = 64

// Past this, the cache misses of more prefixes cost more than the fetches that they save.
const max_sample_memory = 28 << 20

// A huge group has longer stretches, since no sample has room for more keys than this.
const max_stretches = max_sample_memory / bytes_per_key

// A sample's buffer grows by at least this many bytes.
const min_room = 1 << 10

// `positions` says where each key's record is in its group. `budget` is how much memory the sample
// may take, and `room` is how many bytes of keys fit their buffer.
pub type Sample {
  pub readonly keys: KeyList,
  pub readonly positions: List<Int>,
  budget: Int,
  room: Int = 0,
  longest: Longest = Longest(),
}

// A prefix that neighbors share takes no more memory than either of its two keys. So the sample
// gets two thirds of the spare bytes, which leaves half as much for its prefixes.
fn Sample.new(spare_bytes: Int) -> Sample {
  Sample { keys: KeyList(), positions: [], budget: min(spare_bytes / 3 * 2, max_sample_memory) }
}

// The prefixes get half of what the sample does, and room besides for one of each outsized key.
fn Sample.prefix_budget(self) -> Int {
  @budget / 2 + @longest.outsized().sum(size => size + bytes_per_prefix)
}

fn Sample.memory(self) -> Int { @keys.byte_count() + @keys.count() * bytes_per_key }

// The budget counts an outsized key as an ordinary one, which it stands for as a sample grows.
fn Sample.budgeted_memory(self) -> Int { @memory() - @longest.excess_bytes() }

fn Sample.budgeted_bytes(self) -> Int { @keys.byte_count() - @longest.excess_bytes() }

fn Sample.reserve(edit self, keys: Int, bytes: Int) {
  @keys.reserve(keys, bytes)
  @positions.reserve_exact(keys)
  @room = max(@room, @keys.byte_count() + bytes)
}

// Makes room for each run to go from `run` records to `next_run`. It allows an eighth more bytes
// than the keys so far suggest, or slightly longer ones would have the whole buffer copied again.
fn Sample.reserve_runs(edit self, stretches: Int, run: Int, next_run: Int) {
  expected_bytes = @budgeted_bytes() / run * (next_run - run)
  @reserve((next_run - run) * stretches, expected_bytes + expected_bytes / 8)
}

// Makes room for one more key. The buffer doubles, as it would by itself, but not past the budget.
fn Sample.make_room(edit self, key_size: Int) {
  if @keys.byte_count() + key_size <= @room { return }

  more = min(@budgeted_bytes(), @budget - @budgeted_memory())
  @reserve(0, max(more, max(key_size, min_room)))
}

fn Sample.add(edit self, position: Int, key: [u8]) {
  claim @keys.keys == old @keys.keys + [key], @positions == old @positions + [position]

  @keys.push(key)
  @positions.push(position)
  @longest.add(key.size)
}

// Returns a sample and its prefixes, which together take about `spare_bytes` at most, apart from
// a few whole keys.
pub fn take_sample<E>(
  group: [Int],
  layout: Layout,
  spare_bytes: Int,
  edit fetcher: Fetcher,
  fetch: fn(Int, edit List<u8>) fails E,
) -> (Sample, Prefixes) fails E {
  require group.size >= min_sample_size
  claim before call_fetch(asked, _, _) { group.has(asked) }
  claim if succeeds { fetcher.has_counted(old fetcher) and result.0.is_from(group) }
  claim if succeeds {
    every keys: List<List<u8>> {
      if gave(keys) { result.0.has_keys(keys, group) }
    }
  }

  claim if succeeds { fetcher.since(old fetcher) == result.0.positions.size }
  claim if succeeds { result.0.positions.all_distinct(at => at) }
  claim if succeeds { result.1.is_valid() and result.1.layout == layout }

  // No length of keys and no lack of memory keeps the sample from any eighth of the group. A group
  // whose keys can all be held isn't sampled.
  claim if succeeds and group.size > max_held {
    every eighth in 0..8 {
      any at in result.0.positions { 8 * at / group.size == eighth }
    }
  }

  stretches = stretch_count(group.size)
  var sample = Sample(spare_bytes), run = 0, next_run = 1
  loop {
    invariant sample.is_from(group),
      every keys: List<List<u8>> {
        if gave(keys) { sample.has_keys(keys, group) }
      }

    invariant fetcher.since(old fetcher) == sample.positions.size
    invariant are_in_runs(sample.positions, group.size, stretches, run)
    invariant run < next_run <= max_run(stretches, group.size)
    invariant run == 0 or has_eighths(sample.positions, group.size, stretches)

    sample.lengthen_runs(group, stretches, run, next_run, edit fetcher, fetch)
    survey = Survey(sample.keys)
    run = next_run
    affordable_run = run * sample.budget / sample.budgeted_memory()
    next_run = min(min(run * growth, max_run(stretches, group.size)), affordable_run)
    if next_run <= run or not sample.is_worth_growing(survey, group.size) {
      prefixes = survey.prefixes(sample.keys, group.size, layout, sample.prefix_budget())
      proof if group.size > max_held {
        eighths_are_sampled(sample.positions, group.size, stretches)
      }

      return (sample, prefixes)
    }

    sample.reserve_runs(stretches, run, next_run)
  }
}

// Doubling the sample would find about as many more records' clusters as lone keys have found.
fn Sample.is_worth_growing(self, survey: Survey, group_size: Int) -> Bool {
  size = @keys.count()
  survey.lone_share() * F64(group_size) > sampling_cost(size) * F64(size)
}

// Takes each stretch's run from `run` records to `next_run`, until the sample is full.
fn Sample.lengthen_runs<E>(
  edit self,
  group: [Int],
  stretches: Int,
  run: Int,
  next_run: Int,
  edit fetcher: Fetcher,
  fetch: fn(Int, edit List<u8>) fails E,
) fails E {
  proved require @is_from(group), are_in_runs(@positions, group.size, stretches, run)
  proved require run < next_run <= max_run(stretches, group.size), stretches >= min_sample_size
  claim before call_fetch(asked, _, _) { group.has(asked) }
  claim if succeeds { fetcher.has_counted(old fetcher) and @is_from(group) }
  claim if succeeds {
    every keys: List<List<u8>> {
      if gave(keys) and (old self).has_keys(keys, group) { @has_keys(keys, group) }
    }
  }

  claim if succeeds {
    fetcher.since(old fetcher) == @positions.size - old @positions.size
  }

  claim if succeeds { are_in_runs(@positions, group.size, stretches, next_run) }
  claim if succeeds { (old @positions).is_prefix_of(@positions) }
  claim if succeeds and run == 0 { has_eighths(@positions, group.size, stretches) }

  at_start = @memory()
  var key = List<u8>(), route = Route(stretches)
  for turn in 0..stretches {
    invariant route.is_valid(stretches, turn)
    invariant run > 0 or have_begun(@positions, group.size, stretches, route.order[..turn])
    invariant @is_from(group),
      every keys: List<List<u8>> {
        if gave(keys) and (old self).has_keys(keys, group) { @has_keys(keys, group) }
      }

    invariant is_within(@positions, group.size, Progress {
      stretches,
      finished: route.order[..turn],
      stretch: 0,
      taken: run,
      run,
      next_run,
    })

    spec (had, finished) = (@positions, route.order[..turn])
    if @may_run_short(at_start, turn, stretches) { route.sweep_from(turn) }
    stretch = route.order[turn]
    start = run_start(stretch, stretches, group.size)
    may_stop = run > 0 or route.is_spread_by(turn)
    end = @fetch_run(group, start + run, start + next_run, may_stop, edit key, edit fetcher, fetch)
    proof run_is_new(
      had,
      group.size,
      Progress { stretches, finished, stretch, taken: run, run, next_run },
      start + run,
      end,
    )

    if end < start + next_run {
      proof if run == 0 {
        eighths_have_begun(@positions, group.size, stretches, route, turn)
      }

      return
    }

    // A new sample has now begun this stretch too.
    prove run > 0 or @positions[had.size] == start
  }
}

// Whether the `done` stretches have taken more than their share of the memory that was left when
// the sample had `at_start`.
//
// This counts outsized keys in full, though `is_full` doesn't. They may be the first of many long
// keys, which would all come into the budget at once, when it's too late to sweep. Sweeping without
// need only costs cache misses, while stopping without need would thin the sample.
fn Sample.may_run_short(self, at_start: Int, done: Int, stretches: Int) -> Bool {
  (@memory() - at_start) * stretches > (@budget - at_start) * done
}

fn Sample.is_full(self) -> Bool { @budgeted_memory() > @budget }

// Adds the keys at the positions from `start` to `end`, and returns how far it got. If `may_stop`,
// it stops once the sample is full.
fn Sample.fetch_run<E>(
  edit self,
  group: [Int],
  start: Int,
  end: Int,
  may_stop: Bool,
  edit key: List<u8>,
  edit fetcher: Fetcher,
  fetch: fn(Int, edit List<u8>) fails E,
) -> Int fails E {
  proved require @is_from(group), start <= end
  claim before call_fetch(asked, _, _) { group.has(asked) }
  claim if succeeds { fetcher.has_counted(old fetcher) and @is_from(group) }
  claim if succeeds {
    every keys: List<List<u8>> {
      if gave(keys) and (old self).has_keys(keys, group) { @has_keys(keys, group) }
    }
  }

  claim if succeeds { start <= result <= end and (may_stop or result == end) }
  claim if succeeds { fetcher.since(old fetcher) == result - start }
  claim if succeeds { @positions == old @positions + range_list(start, result) }

  for position in start..end {
    invariant @is_from(group),
      every keys: List<List<u8>> {
        if gave(keys) and (old self).has_keys(keys, group) { @has_keys(keys, group) }
      }

    // No position is missed, and none is added twice.
    invariant @positions == old @positions + range_list(start, position)

    if may_stop and @is_full() { return position }
    fetcher.get(group[position], edit key, fetch)
    @make_room(key.size)
    @add(position, key)
  }

  end
}

// The order in which the stretches take their turns. Records are cheapest to fetch in the order
// that they're stored, so a route starts that way. If the memory may not last to the end, it takes
// the rest in sweeps, from the turn `first_swept` on.
type Route { order: List<Int>, first_swept: Int }

fn Route.new(stretches: Int) -> Route {
  proved require stretches >= min_sample_size
  claim result.is_valid(stretches, 0)

  order = List.filled_by(stretches, stretch => stretch)
  proof whole_order_lists_eighths(order, stretches, stretches)
  Route { order, first_swept: stretches }
}

// Starts to sweep at this turn, unless it already has.
fn Route.sweep_from(edit self, turn: Int) {
  proved require @is_valid(@order.size, turn), 0 <= turn < @order.size
  claim @is_valid(old @order.size, turn), @order[..turn] == (old @order)[..turn]

  if turn < @first_swept {
    @order = swept_order(@order.size, turn)
    @first_swept = turn
  }
}

// Whether the sweeps before this turn are enough for the smallest sample. A new sample has to get
// that far, or it might miss the later records altogether.
fn Route.is_spread_by(self, turn: Int) -> Bool { turn >= @first_swept + min_sample_size }

// Lists the stretches before `first` in order, and the rest in sweeps over the whole group. Each
// sweep falls halfway between those before it, so the list is spread out wherever it's cut off.
fn swept_order(stretches: Int, first: Int) -> List<Int> {
  require 0 <= first < stretches
  claim is_order(result, stretches), every at in 0..first { result[at] == at }
  claim if stretches >= min_sample_size { lists_eighths(result, stretches, first) }

  var order = List.filled_by(first, stretch => stretch), parts = 1
  var is_listed = List.filled_by(stretches, stretch => stretch < first)
  order.reserve_exact(stretches - first)
  while order.size < stretches {
    invariant is_order_so_far(order, is_listed, stretches, first)
    invariant if stretches >= min_sample_size { has_swept(order, stretches, first, parts, 0) }

    for part in 0..parts {
      invariant is_order_so_far(order, is_listed, stretches, first)
      invariant if stretches >= min_sample_size { has_swept(order, stretches, first, parts, part) }

      stretch = (part * stretches).ceil_div(parts)
      if not is_listed[stretch] { order.push(stretch) }
      is_listed[stretch] = true
    }

    parts = min(2 * parts, stretches)
  }

  proof if stretches >= min_sample_size and parts <= 8 {
    whole_order_lists_eighths(order, stretches, first)
  }

  order
}

fn stretch_count(group_size: Int) -> Int {
  (group_size / stretch_size).clamp(min_sample_size, max_stretches)
}

fn stretch_start(stretch: Int, stretches: Int, group_size: Int) -> Int {
  stretch * (group_size / stretches) + min(stretch, group_size % stretches)
}

fn max_run(stretches: Int, group_size: Int) -> Int { max(group_size / stretches / growth, 1) }

// The position within the stretch is a hash, since even steps could fall in with a pattern in the
// records. It isn't random, so that the same keys always take the same fetches.
fn run_start(stretch: Int, stretches: Int, group_size: Int) -> Int {
  require 0 <= stretch < stretches <= group_size
  claim result == first_sampled(stretch, stretches, group_size)

  choices = group_size / stretches - max_run(stretches, group_size) + 1
  hash = u64(stretch + 1) *% 0x9e37_79b9_7f4a_7c15
  stretch_start(stretch, stretches, group_size) + Int(hash.mul_high(u64(choices)))
}

// The claims are written in terms of these definitions, which are never compiled.

pub spec fn Sample.is_from(self, group: [Int]) -> Bool {
  @positions.size == @keys.keys.size and every at in @positions { 0 <= at < group.size }
}

pub spec fn Sample.has_keys(self, keys: [List<u8>], group: [Int]) -> Bool {
  @is_from(group)
    and every i in 0..@positions.size { @keys.keys[i] == key_of(keys, group[@positions[i]]) }
}

// Whether a route is right at the start of a turn.
spec fn Route.is_valid(self, stretches: Int, turn: Int) -> Bool {
  stretches >= min_sample_size
    and is_order(@order, stretches)
    and lists_eighths(@order, stretches, @first_swept)
    and (@first_swept == stretches or 0 <= @first_swept <= turn)
    and every at in 0..@first_swept { @order.get(at) == at }
}
