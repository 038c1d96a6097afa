# abbrevsort
abbrevsort is a stable sort for records whose keys are costly to get, as when each one has to be decoded. You give it the number of records and a function that writes one record's key. It returns the order, and how many keys it fetched by calling that function.

An ordinary sort of a million records fetches each key about 40 times. This one keeps eight bytes of each key, and only goes back for the records that tie on those. So it usually takes little more than one fetch for each record, and the memory for each record doesn't grow with its key.

## Running a sort
Make a program, and add the package to it. DIR is the full path of this folder.

```sh
stet new sorting tool empty
cd sorting
stet add DIR local/abbrevsort
```

Put this in src/main.stet, and run it with `stet run src/main.stet`. It prints what its comment shows.

```stet
import local/abbrevsort

fn main() {
  names = ["pear", "Fig", "apple", "fig"]
  sorted = abbrevsort.sort(names.size, (record, edit key) => key.extend(names[record].lower_ascii()))
  Console.print("{sorted.order} in {sorted.fetches} fetches")  // [2, 1, 3, 0] in 4 fetches
}
```

Records are numbered from 0. Your function gets a record's number and an empty list, and adds the whole key to the list. If it fails, the sort stops with that failure. It should give the same bytes each time. If it doesn't, that isn't reported, and the sort lists each record once, in no promised order.

Keys compare as unsigned bytes, and a key is smaller than any longer one that starts with it. So two keys are equal only if they have the same bytes and the same length. The smallest key comes first, unless you [ask for the largest](#largest-keys-first), and records with equal keys stay in order.

demo/main.stet sorts JSON records by a name and then a descending number, and shows how to write such a key. Build it with `stet build demo/main.stet -o tmp/demo`.

If your keys repeat or are very long, see [what a sort costs](#costs-and-limits).

## Pages, ranks and groups
`sort_page` takes the same count and function, and then how many records to skip and how many to take. It returns that stretch of the order, a rank for each record, and how many keys it fetched. A record's rank is the number of records, on the page or not, whose keys are smaller, or larger if descending. So equal keys share a rank, and a record is the first with its key just when its rank is its position.

```stet
import local/abbrevsort

const fruit: List<Text> = ["pear", "fig", "apple", "fig", "pear", "fig", "kiwi"]

fn add_key(record: Int, edit key: List<u8>) { key.extend(fruit[record]) }

fn main() {
  page = abbrevsort.sort_page(fruit.size, add_key, skip: 2, limit: 3)
  Console.print("{page.records} ranked {page.ranks}")  // [3, 5, 6] ranked [1, 1, 4]

  top = abbrevsort.sort_page(fruit.size, add_key, skip: 0, limit: 2, with_ties: true)
  Console.print("{top.records} ranked {top.ranks}")  // [2, 1, 3, 5] ranked [0, 1, 1, 1]

  // Grouping by rank fetches no key again.
  all = abbrevsort.sort_page(fruit.size, add_key, skip: 0, limit: fruit.size)
  var groups = List<List<Int>>()
  for at, record in all.records {
    if at == 0 or all.ranks[at] != all.ranks[at - 1] { groups.push([]) }
    groups[groups.size - 1].push(record)
  }

  Console.print("{groups} in {all.fetches} fetches")  // [[2], [1, 3, 5], [6], [0, 4]] in 7 fetches
}
```

Positions count from 0, and the page is shorter if the records run out. `skip` and `limit` may be as large as you like, and a negative one panics, as a negative count does. With `with_ties`, the page goes on to every later record whose key equals its last one's. It never grows at its start, and an empty page stays empty.

No record is fetched more often than `sort` would fetch it, and nothing is fetched for an empty page. A page needs `sort`'s memory, and at most 16 bytes more for each of its own records, which is all that it keeps. If your function gives a record different keys, that isn't reported, but no record is listed twice and no rank is above its position.

## Largest keys first
`sort` and `sort_page` both take a `direction`, which is `:ascending` unless you ask for `:descending`. Its type is `abbrevsort.Direction`, which a library of yours can take from its own callers, in any language.

```stet
import local/abbrevsort

const players: List<Text> = ["Ann", "Zoe", "Anna", "Bob", "Eve"]
const scores: List<u32> = [70, 95, 80, 95, 60]

fn add_name(record: Int, edit key: List<u8>) { key.extend(players[record]) }
fn add_score(record: Int, edit key: List<u8>) { key.put_be32(scores[record]) }

fn main() {
  top = abbrevsort.sort_page(players.size, add_score, skip: 0, limit: 3, direction: :descending)
  names = top.records.map(record => players[record])
  Console.print("{names.join(", ")} ranked {top.ranks}")  // Zoe, Bob, Anna ranked [0, 0, 2]

  z_to_a = abbrevsort.sort(players.size, add_name, direction: :descending)
  Console.print("{z_to_a.order} in {z_to_a.fetches} fetches")  // [1, 4, 3, 2, 0] in 5 fetches
}
```

Keys compare as before, so Anna comes before Ann, and an empty key comes last. The sort is still stable: records with equal keys stay in order, as Zoe and Bob do, where reversing an ascending order would swap them.

A descending page counts its positions from the largest key, and skips, takes and adds ties along that order. A record's rank is the number of records whose keys are larger. Descending takes no more memory, and fetches no record more often than an ascending `sort` would.

## Costs and limits
A sort takes up to 2⁴⁰ records, and panics if the count is negative or larger. It runs on the caller's thread.

### Fetches
A record is fetched only once if its key differs from every other within eight bytes of the prefix that all of them share. The sort also skips prefixes that only some of the keys share, and there may be many of those. Of n records, none is fetched more than 2 + ⌈log₈ n⌉ times.

It finds the prefixes from a sample, which may miss small clusters of keys, or be misled. That costs fetches, but never changes the result. At most 524,287 bytes of a prefix are skipped, so keys that share more than that cost more fetches too.

### Repeated keys
Keys that each appear a few times, as ids often do, take about two fetches each, if they go on for more than eight bytes past the prefix that's skipped. Their copies tie on those eight bytes, and only a second fetch shows that the rest is equal too. So expect that when you sort or group rows by a UUID: 100,000 keys of 16 bytes, each there twice, take 200,000 fetches.

A key that has enough copies is found by the sample, and then its records are fetched once. These are the fetches for each of 100,000 such records:

| Copies of each key | 1 | 2 | 5 | 10 | 20 | 50 | 100 | 300 |
|-|-:|-:|-:|-:|-:|-:|-:|-:|
| Stored together | 1.00 | 2.00 | 2.00 | 2.00 | 2.00 | 2.00 | 1.26 | 1.00 |
| Shuffled | 1.00 | 1.97 | 1.83 | 1.54 | 1.03 | 1.01 | 1.00 | 1.00 |

Keys of up to eight bytes are fetched once, however often they repeat.

### Memory
A sort needs 16 bytes for each record, including the order that's returned, or up to 32 if it takes a large sample. The budget for the sample and its prefixes stops growing at 42 MB.

It holds up to 65 whole keys besides, which matters if they're very long: 64 keys of 20 MB take 1.3 GB. It also holds under 1 MB of buffers, and any spare room in the one list that your function fills.

## How it works
1. **Sample.** It fetches some of the keys, and picks the prefixes that neighboring ones share. If one prefix is enough, as for random keys, it keeps just that.
2. **Abbreviate.** For each record it keeps the place where the key parts from those prefixes, the next eight bytes as one word, and the record's number. Records are fetched in the order that they're stored, and the sampled ones aren't fetched a second time.
3. **Sort.** It sorts those abbreviations by radix in place, and then by a vector sort.
4. **Refine.** Each group that's still tied goes through the same round, unless its keys ended within the word and so are equal. A group of up to 64 is fetched once and compared whole.
5. **Abandon.** A round is poor for a tie that's more than an eighth of its group. After three poor rounds, those records are merged on whole keys, 64 runs at a time.

A page takes the same steps, but doesn't refine a tie that's wholly outside it. Its ranks come from the words, and from the whole keys that are already held to be compared.

Descending takes the same steps too, and finds the equal keys as a page does. It then reverses the order in place, and puts each run of equal keys back as it was.

### The sample
The sample starts as one key in 128, and has at least 16. If the keys fall in many small clusters, as files do in folders, it grows to as many as one in four.

It's spread over all the records, however many there are and however long their keys. When memory is short, it goes over them in ever finer sweeps, so it's just thinner. An odd huge value doesn't thin it, since up to 15 keys that are far longer than the rest count among the 65 whole keys, and not against its budget.

## Speed
These are from one core of an EPYC server. In bench/load.stet a record is about 200 bytes of JSON, and a fetch decodes it. That takes 100 to 270 ns if the records are fetched in order, and several times as long if they aren't. No sort could take less than one fetch of each.

| Keys | Records | abbrevsort | One fetch of each | Fetches a record | Bytes a record |
|-|-:|-:|-:|-:|-:|
| UUIDs as text | 5,000,000 | 1,257 ms | 1,134 ms | 1.00 | 16 |
| Surnames and given names | 3,000,000 | 1,177 ms | 811 ms | 1.06 | 17 |
| Timestamps | 4,000,000 | 1,155 ms | 917 ms | 1.02 | 16 |
| Timestamps, nearly in order | 4,000,000 | 1,085 ms | 925 ms | 1.00 | 16 |
| A tenant, a status and a time | 2,000,000 | 511 ms | 376 ms | 1.01 | 18 |
| URLs | 2,000,000 | 797 ms | 459 ms | 1.09 | 28 |
| File paths | 1,000,000 | 326 ms | 102 ms | 1.20 | 27 |
| Five 64-bit numbers | 3,000,000 | 837 ms | 736 ms | 1.00 | 16 |

The bytes are the growth of the process's peak over four sorts, measured by hand and given as at least the 16 that are allocated. To repeat the rest, build it with `stet build bench/load.stet -o tmp/load`, and run `tmp/load`.

In bench/main.stet a fetch only copies bytes, so its times are the sorter's own work. These are for a million records.

| Keys | abbrevsort | Fetches a record | Fetching at each comparison | Fetches a record | Keeping every key |
|-|-:|-:|-:|-:|-:|
| Random bytes | 24 ms | 1.00 | 384 ms | 41 | 79 ms |
| Nine-digit numbers | 20 ms | 1.01 | 374 ms | 41 | 64 ms |
| Already in order | 10 ms | 1.00 | 4 ms | 2 | 16 ms |
| Timestamps | 41 ms | 1.00 | 392 ms | 41 | 117 ms |
| URLs | 46 ms | 1.00 | 582 ms | 41 | 242 ms |
| Copies of 1,000 long keys | 39 ms | 1.00 | 428 ms | 38 | 156 ms |
| One useful bit in each word | 369 ms | 1.99 | 1,013 ms | 41 | 848 ms |

To repeat it, build it with `stet build bench/main.stet -o tmp/bench`, and run `tmp/bench 1000000`.

## What's proved
The claims are on `sort` and `sort_page`, in abbrevsort.stet. They're about the code that runs, for any number of records, any keys, either direction and any sample, however misleading.

If your function gives each record the same key every time:
- **The order** is exactly that of a stable sort on the full keys. proved.stet shows that ascending is the order that Stet's own sort gives.
- **When descending,** no record comes before one that has a larger key, and records with equal keys stay in order.
- **A page** is exactly the stretch of that order that you asked for. With ties, it also has every later record whose key equals its last one's, and no other.
- **Each rank** is exactly the number of smaller keys, or of larger keys if descending.

Even if your function gives a record different keys:
- **A sort lists each record once.** A page lists no record twice, and no rank is above its record's position in the whole order.
- **The count of fetches** is the number of times that your function was called.
- **The fetches don't run away.** A sort or a page of n records takes at most n × (2 + ⌈log₈ n⌉) in all, which is 9 million for a million records.
- **An empty page fetches nothing.**
- **Your function is only asked for records that exist,** and is always given an empty list.

Three things are also proved of each round:
- **Abbreviating a group takes as many fetches as it has records,** counting its sample (src/abbreviate.stet).
- **Two different keys only get the same abbreviation** if they agree on the eight bytes after the prefix that's skipped (src/proofs/abbreviations.stet).
- **Each eighth of the group has a record in the sample,** whatever the keys and however short the memory (src/sample.stet).

The proofs are about a sort or a page that returns, and whose function doesn't itself call `sort` or `sort_page`. They see your function through `call_fetch` in src/fetcher.stet, whose one line calls it. They assume the claims of Stet's own libraries, such as that `sort_u64s` sorts.

Your own claims can rely on each record being listed once, on no rank being above its position, and on the limit on fetches. They can't rely on the order or the exact ranks, since they have no way to show that your function gives each record the same key every time.

## What's only tested
- **A sort usually takes little more than one fetch for each record.** That depends on the sample finding good prefixes. test/tables.stet limits the fetches on the first benchmark's tables, and test/clustered.stet on tables of up to ten million records that are stored by cluster.
- **A record with a unique abbreviation is never fetched again, and none is fetched more than 2 + ⌈log₈ n⌉ times.** The proved limit is on the total. Tests count each record's fetches, on generated keys and on samples that are built to mislead.
- **A page or a descending sort fetches no record more often than an ascending `sort`.** Tests compare each record's fetches on generated keys and pages, and test/pages.stet does so for 300,000 records that are abandoned. Tests also check that ties outside the page aren't fetched again, and that a single record isn't fetched.
- **Abbreviation is abandoned after three poor rounds.** test/abandoned.stet misleads the samples of a million records, and checks their order, each one's fetches and the memory.
- **The sample is spread more finely than by eighths.** Tests measure its gaps, on generated counts, keys and budgets. They also check that a few huge keys cost the other records no fetches.
- **A sort keeps to its memory.** test/memory.stet sorts keys of up to 1 MB, in first and later rounds, under a heap limit of just what's promised above. It does so in both directions, and with and without spare room in the keys' lists. The limit is lenient, since a list that would double past it takes just what's left. test/large.stet checks the process's peak on a million records.
- **A page keeps to its memory.** test/page_memory.stet takes small and large pages, in both directions, under a heap limit of what's promised, and measures what each keeps.
- **Nested prefixes don't make the work run away.** Tests count a lookup's steps in deep trees of prefixes, and a sort's when its sample is built to give one.
- **A sort or a page ends, stops with your function's failure, and only panics for a number that's out of range.** Indexes, sums and conditions that the compiler couldn't prove safe are checked at run time.
- **Your function may itself call `sort` or `sort_page`.** In that case the order, the page, the ranks, the count of fetches and the records that it's asked for aren't proved.
- **`call_fetch` passes on the record and its key unchanged,** and nothing else calls your function.
- **Other programs can import the package.** test/importer.sh adds it to a new program, and releases and runs the examples above. test/importer_proof.sh does so for a program with claims of its own. test/languages.sh builds a library that exports the package's types for each language, and calls it from Python, Rust and C.

Tests also compare the order, the pages and the ranks with a plain stable sort in each direction, and the places with a plain walk through the prefixes.

To check all of this, run `stet prove --thorough` and then `stet test --thorough --scripts`. The scripts need python3, cargo and cc.
