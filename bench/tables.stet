// Makes tables of stored records, one for each kind of key that the sorter is tuned for. A record
// is about 200 bytes of JSON, and its key is written by decoding it.
import json { Json }
import random { Rng }
import uuid

pub table Kind    | count: Int {
  uuids           | 5_000_000
  names           | 3_000_000
  timestamps      | 4_000_000
  nearly_in_order | 4_000_000
  tenants         | 2_000_000
  urls            | 2_000_000
  paths           | 1_000_000
  numbers         | 3_000_000
}

// The key is `texts` with a zero between each two, and then `numbers`, big-endian. The other fields
// only have to be decoded.
data Row is Json {
  id: Int,
  texts: List<Text> = [],
  numbers: List<u64> = [],
  owner: Text = "",
  cents: Int = 0,
  tags: List<Text> = [],
}

const record_size = 200

// All the records, end to end.
pub type Table { bytes: List<u8>, starts: List<Int> }

pub fn Table.new(kind: Kind, count: Int) -> Table {
  var rng = random.new(1), table = Table { bytes: [], starts: [0] }
  table.bytes.reserve(count * (record_size + 20))
  table.starts.reserve(count)
  world = World(edit rng)
  for id in 0..count {
    var row = world.row(kind, id, count, edit rng)
    row.owner = world.given_names[id % world.given_names.size]
    row.cents = rng.below(1_000_000)
    var size = json.encode(row).size
    while size < record_size - 5 {
      tag = world.words[rng.below(world.words.size)]
      row.tags.push(tag)
      size += tag.size + 3
    }

    table.bytes.extend(json.encode(row))
    table.starts.push(table.bytes.size)
  }

  table
}

pub fn Table.add_key(self, record: Int, edit key: List<u8>) {
  row = json.decode<Row>(@bytes[@starts[record]..@starts[record + 1]])
  for at, text in row.texts {
    if at > 0 { key.push(0) }
    key.extend(text)
  }

  for number in row.numbers { key.put_be64(number) }
}

// The values that the records draw on.
type World {
  surnames: List<Text>,
  given_names: List<Text>,
  tenants: List<Text>,
  words: List<Text>,
  hosts: List<Text>,
  folders: List<Text>,
  columns: List<List<u64>>,
}

fn World.new(edit rng: Rng) -> World {
  words = List.filled_by(2000, _ => word(3, 9, edit rng))
  World {
    surnames: List.filled_by(50_000, _ => name(4, 10, edit rng)),
    given_names: List.filled_by(5000, _ => name(3, 10, edit rng)),
    tenants: List.filled_by(200, _ => "{uuid.v4(rng.bytes(16))}"),
    hosts: List.filled_by(5000, _ => {
      "{pick(["www.", "www.", "", "blog."], edit rng)}{word(5, 12, edit rng)}.com"
    }),
    folders: folder_tree(50_000, words, edit rng),
    columns: [3, 7, 4, 5].map(values => List.filled_by(values, _ => u64(rng.below(1_000_000)))),
    words,
  }
}

const year_start_ms = 1_767_225_600_000
const year_ms = 365 * 24 * 3600 * 1000

fn World.row(self, kind: Kind, id: Int, count: Int, edit rng: Rng) -> Row {
  texts: List<Text> = match kind {
    :uuids => ["{uuid.v4(rng.bytes(16))}"]
    :names => [pick_skewed(@surnames, edit rng), pick_skewed(@given_names, edit rng)]
    :timestamps => [timestamp(rng.below(year_ms))]
    :nearly_in_order => {
      step = year_ms / count
      [timestamp(if rng.chance(0.01) { rng.below(year_ms) } else { id * step + rng.below(step) })]
    }
    :tenants => {
      status = pick(["active", "pending", "suspended"], edit rng)
      [@tenants[rng.below(@tenants.size)], status, timestamp(rng.below(year_ms))]
    }
    :urls => {
      host = pick_skewed(@hosts, edit rng)
      section = pick(["articles", "products", "news", "users", "docs", "search"], edit rng)
      ["https://{host}/{section}/{pick_skewed(@words, edit rng)}-{rng.below(10_000_000)}"]
    }
    :paths => {
      file = "{pick_skewed(@words, edit rng)}_{rng.below(10_000)}"
      ["{@folders[rng.below(@folders.size)]}/{file}.{pick(["txt", "json", "c"], edit rng)}"]
    }
    :numbers => {
      numbers = @columns.map(values => values[rng.below(values.size)])
      return Row { id, numbers: numbers + [rng.next()] }
    }
  }

  Row { id, texts }
}

fn timestamp(ms: Int) -> Text { "{Moment.from_ms(year_start_ms + ms)}" }

// Each level has two or three times the folders of the one above it, so most are about 12 deep.
fn folder_tree(count: Int, words: [Text], edit rng: Rng) -> List<Text> {
  var folders: List<Text> = ["/srv/storage"]
  for folder in 1..count {
    parent = rng.between(folder / 3, folder / 2)
    folders.push("{folders[parent]}/{pick_skewed(words, edit rng)}")
  }

  folders
}

fn word(shortest: Int, longest: Int, edit rng: Rng) -> Text {
  var text = ""
  for at in 0..rng.between(shortest, longest) {
    letters = if at % 2 == 0 { "bcdfghjklmnprstvwz" } else { "aaeeiioouy" }
    text.push(letters[rng.below(letters.size)])
  }

  text
}

fn name(shortest: Int, longest: Int, edit rng: Rng) -> Text {
  text = word(shortest, longest, edit rng)
  "{text[..1].upper_ascii()}{text[1..]}"
}

fn pick(choices: [Str], edit rng: Rng) -> Text { choices[rng.below(choices.size)] }

// Follows Zipf's law, roughly: the nth choice is picked in proportion to 1 / n.
fn pick_skewed(choices: [Text], edit rng: Rng) -> Text {
  choices[F64(choices.size + 1).pow(rng.float()).to_int_clamped(1, choices.size) - 1]
}
