// Takes pages of many records, and checks their records, their ranks and each record's fetches.
import abbrevsort { Direction, Page }
import ./checks { check, checked_page, checked_sort }
import ./decoys { Decoys }
import ./scatter { hash, scatter }

// Each key has 100 copies, and the page starts amid them.
fn check_copies() {
  for with_ties in [false, true] {
    page = abbrevsort.sort_page(100_000, (record, edit key) => {
      key.grow_by(100, 'x')
      key.extend((record % 1000).zero_pad(3))
    }, skip: 250, limit: 3, with_ties)

    size = if with_ties { 50 } else { 3 }
    records = List.filled_by(size, at => 50_002 + 1000 * at)
    check(page == Page { records, ranks: List.filled(size, 200), fetches: 100_000 }, "copies")
  }
}

fn add_pair_key(record: Int, edit key: List<u8>) {
  key.put_be64(scatter(record / 2))
  key.grow_by(20, 'x')
  key.push(u8(1 - record % 2))
}

// Every record ties with one other, and only the page's ties are fetched again.
fn check_pairs() {
  check(abbrevsort.sort(100_000, add_pair_key).fetches == 200_000, "the sort's fetches of pairs")
  page = abbrevsort.sort_page(100_000, add_pair_key, skip: 0, limit: 4)
  check(page.records == [1, 0, 57_315, 57_314] and page.ranks == [0, 1, 2, 3], "pairs")
  check(page.fetches <= 100_004, "the page's fetches of pairs")

  top = abbrevsort.sort_page(100_000, add_pair_key, skip: 0, limit: 4, direction: :descending)
  check(top.records == [92_736, 92_737, 35_422, 35_423] and top.ranks == [0, 1, 2, 3], "top pairs")
  check(top.fetches <= 100_004, "the descending page's fetches of pairs")
}

// Each long key has about 60 copies, far apart. Three rounds are misled, and then there are four
// passes of the merge.
fn check_abandoned() {
  count = 300_000
  decoys = Decoys(count, rounds: 8)
  keys = List.filled_by(count, record => {
    var key = List<u8>()
    decoys.add_key(record, edit key, (edit tail) => {
      tail.grow_to(200, '-')
      tail.put_be64(hash(Int(hash(record) % 5000)))
    })

    key
  })

  for direction in Direction.all {
    check(checked_sort(keys, direction).max() == 3 + 4, "abbreviation wasn't abandoned")
    check_pages(keys, direction)
  }
}

// Takes a page of the whole order, and one amid equal keys.
fn check_pages(keys: [List<u8>], direction: Direction) {
  whole = checked_page(keys, 0, keys.size, with_ties: true, direction)
  first_copy = whole.ranks[keys.size / 2]
  amid = checked_page(keys, first_copy + 5, 10, with_ties: true, direction)
  check(
    amid.records.size > 10 and amid.ranks.last() == first_copy,
    "the page isn't amid equal keys",
  )
}

fn main() {
  check_copies()
  check_pairs()
  check_abandoned()
}
