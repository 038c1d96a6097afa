// Times the sorter beside two plain sorts, on several shapes of key. Its argument is the number of
// records, and a small sort is repeated until it has sorted a million. A fetch here only copies
// bytes, so these times are the sorter's own work, and the counts of fetches say what a costlier
// key would add.
import abbrevsort
import random

type Shape = random_bytes | numbers | in_order | timestamps | urls | duplicates | one_bit_a_word

fn make_key(shape: Shape, record: Int, edit rng: random.Rng) -> List<u8> {
  match shape {
    :random_bytes => rng.bytes(24)
    :numbers => concat([rng.below(1_000_000_000).zero_pad(9)])
    :in_order => concat(["invoice-", record.zero_pad(12)])
    :timestamps => concat(["{Moment.from_ms(1_767_225_600_000 + rng.below(2_000_000_000))}"])
    :urls => {
      host = ["example.com", "example.org", "docs.example.net", "shop.example.com"][rng.below(4)]
      section = ["articles", "products", "profiles", "search", "tags"][rng.below(5)]
      concat(["https://{host}/{section}/item-{rng.below(100_000_000)}.html"])
    }
    :duplicates => concat(["{rng.below(1000)} is one of only a thousand long keys"])
    :one_bit_a_word => List.filled_by(24 * 9, at => if at % 9 == 0 { u8(rng.below(2)) } else { 0 })
  }
}

// All the keys, end to end.
type Records { bytes: List<u8>, starts: List<Int> }

fn Records.new(shape: Shape, count: Int) -> Records {
  var rng = random.new(1), records = Records { bytes: [], starts: [0] }
  for record in 0..count {
    records.bytes.extend(make_key(shape, record, edit rng))
    records.starts.push(records.bytes.size)
  }

  records
}

fn Records.key(self, record: Int) -> [u8] { @bytes[@starts[record]..@starts[record + 1]] }

// Uses little memory, and fetches two keys for each comparison.
fn sort_fetching_always(records: Records, count: Int) -> abbrevsort.Sorted {
  var order = List.filled_by(count, record => record), fetches = 0
  var first = List<u8>(), second = List<u8>()
  order.sort_with((a, b) => {
    first.clear()
    first.extend(records.key(a))
    second.clear()
    second.extend(records.key(b))
    fetches += 2
    first < second
  })

  abbrevsort.Sorted { order, fetches }
}

// Fetches each key once, and keeps them all.
fn sort_keeping_all(records: Records, count: Int) -> List<Int> {
  keys = List.filled_by(count, record => copy records.key(record))
  var order = List.filled_by(count, record => record)
  order.sort_by(record => keys[record][..])
  order
}

fn timed<R>(repeats: Int, work: fn() -> R) -> (R, Text) {
  start = Clock.monotonic()
  var answer = work()
  for _ in 1..repeats { answer = work() }
  (answer, "{(Clock.monotonic() - start).ms()} ms".pad_start(10))
}

fn per_record(fetches: Int, count: Int) -> Text {
  (F64(fetches) / F64(count)).to_fixed(2).pad_start(8)
}

fn main() -> u8 {
  [argument] = Env.args() else return usage()
  count = argument.to_int() else return usage()
  if count < 1 or abbrevsort.RecordCount.of(count) is none { return usage() }

  Console.print("keys            abbrevsort fetches    always fetches  keep all")
  for shape in Shape.all {
    records = Records(shape, count)
    repeats = max(1_000_000 / count, 1)
    (sorted, sorted_time) = timed(repeats, () => {
      abbrevsort.sort(count, (record, edit key) => key.extend(records.key(record)))
    })

    (plain, plain_time) = timed(repeats, () => sort_fetching_always(records, count))
    (kept, kept_time) = timed(repeats, () => sort_keeping_all(records, count))
    if sorted.order != plain.order or kept != plain.order { panic("the sorts disagree") }

    ours = "{sorted_time}{per_record(sorted.fetches, count)}"
    others = "{plain_time}{per_record(plain.fetches, count)}{kept_time}"
    Console.print("{shape.name.pad_end(16)}{ours}{others}")
  }

  0
}

fn usage() -> u8 {
  Log.line("give the number of records, such as 1000000")
  2
}
