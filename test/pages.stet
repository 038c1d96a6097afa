// Takes pages of many records, and checks their records, their ranks and each record's fetches.
import abbrevsort { Page }
import ./decoys { Decoys, hash }

fn check(is_right: Bool, what: Str) {
  if not is_right { panic("wrong: {what}") }
}

// Each key has 100 copies, and the page starts amid them.
fn check_copies() {
  for with_ties in [false, true] {
    page = abbrevsort.sort_page(100_000, (record, edit key) => {
      key.grow_by(100, 'x')
      key.extend((record % 1000).zero_pad(3))
    }, skip: 250, limit: 3, with_ties)

    size = if with_ties { 50 } else { 3 }
    records = List.filled_by(size, at => 50_002 + 1000 * at)
    check(page == Page { records, ranks: List.filled(size, 200), fetches: 100_000 }, "copies")
  }
}

fn add_pair_key(record: Int, edit key: List<u8>) {
  key.put_be64(u64(record / 2) *% 0x9e37_79b9_7f4a_7c15)
  key.grow_by(20, 'x')
  key.push(u8(1 - record % 2))
}

// Every record ties with one other, and only the page's ties are fetched again.
fn check_pairs() {
  check(abbrevsort.sort(100_000, add_pair_key).fetches == 200_000, "the sort's fetches of pairs")
  page = abbrevsort.sort_page(100_000, add_pair_key, skip: 0, limit: 4)
  check(page.records == [1, 0, 57_315, 57_314] and page.ranks == [0, 1, 2, 3], "pairs")
  check(page.fetches <= 100_004, "the page's fetches of pairs")
}

// Each long key has about 60 copies, far apart. Three rounds are misled, and then there are four
// passes of the merge.
fn check_abandoned() {
  count = 300_000
  decoys = Decoys(count, rounds: 8)
  keys = List.filled_by(count, record => {
    var key = List<u8>()
    decoys.add_key(record, edit key, (edit tail) => {
      tail.grow_to(200, '-')
      tail.put_be64(hash(Int(hash(record) % 5000)))
    })

    key
  })

  var sort_fetches = List.filled(count, 0)
  _ = abbrevsort.sort(count, (record, edit key) => {
    sort_fetches[record] += 1
    key.extend(keys[record])
  })

  check(sort_fetches.max() == 3 + 4, "abbreviation wasn't abandoned")

  order = keys.sorted_indexes((a, b) => a < b)
  ranks = order.map(record => order.partition_point(other => keys[other] < keys[record]))
  middle = ranks[count / 2]
  ties_end = ranks.partition_point(rank => rank <= middle)
  check(ties_end > middle + 15, "the page isn't amid equal keys")

  for (skip, limit, end) in [(0, count, count), (middle + 5, 10, ties_end)] {
    var fetches = List.filled(count, 0)
    page = abbrevsort.sort_page(count, (record, edit key) => {
      fetches[record] += 1
      key.extend(keys[record])
    }, skip, limit, with_ties: true)

    check(page.records == order[skip..end] and page.ranks == ranks[skip..end], "abandoned records")
    check(page.fetches == fetches.sum(), "the count of fetches")
    for record, most in sort_fetches { check(fetches[record] <= most, "a record's fetches") }
  }
}

fn main() {
  check_copies()
  check_pairs()
  check_abandoned()
}
