// The plain version of a sort and a page: the prelude's stable sort, comparing full keys. It shares
// nothing with the package or its claims, so that one slip can't change both.
import abbrevsort { Direction }

fn is_before(a: [u8], b: [u8], direction: Direction) -> Bool {
  if direction is :descending { a > b } else { a < b }
}

pub fn plain_order(keys: [List<u8>], direction: Direction) -> List<Int> {
  var order = List.filled_by(keys.size, record => record)
  order.sort_with((a, b) => is_before(keys[a], keys[b], direction))
  order
}

pub data PlainPage { records: List<Int>, ranks: List<Int> }

pub fn plain_page(
  keys: [List<u8>],
  skip: Int,
  limit: Int,
  with_ties: Bool,
  direction: Direction,
) -> PlainPage {
  order = plain_order(keys, direction)
  rest = order[min(skip, keys.size)..]
  var records = copy rest.first_items(limit)
  if with_ties and records.last() is some(last) {
    records.extend(rest[records.size..].filter(record => keys[record] == keys[last]))
  }

  ranks = records.map(record => {
    order.partition_point(other => is_before(keys[other], keys[record], direction))
  })

  PlainPage { records, ranks }
}
