# abbrevsort
A stable sort for records whose keys are costly to get, as when each one has to be decoded. You give it the number of records and a function that writes one record's key. It returns the order, and how many keys it fetched. That's usually one to three for each record, where an ordinary sort of a million fetches about 40. It needs 32 bytes for each record, however long the keys are.

Add it with `stet add DIR local/abbrevsort`, where DIR is this folder.

```stet
import local/abbrevsort

fn main() {
  names = ["pear", "Fig", "apple", "fig"]
  sorted = abbrevsort.sort(names.size, (record, edit key) => key.extend(names[record].lower_ascii()))
  Console.print("{sorted.order} in {sorted.fetches} fetches")  // [2, 1, 3, 0] in 4 fetches
}
```

Your function gets a record's number and an empty list, and adds the whole key to the list. It should give the same bytes each time. If it fails, the sort stops with that failure. Keys compare as unsigned bytes, and a key comes before any longer one that starts with it.

demo/main.stet sorts JSON records by a name and then a descending number, and shows how to write such a key. Build it with `stet build demo/main.stet -o tmp/demo`.

## How it works
1. **Sample.** It fetches 16 keys, and takes the prefix that the middle half of them share.
2. **Abbreviate.** It keeps the eight bytes after that prefix, beside each record's number. A key that lacks the prefix keeps the eight bytes from where it differs. The sampled keys aren't fetched a second time.
3. **Sort the words,** by radix.
4. **Refine.** Each group that's still tied goes through the same round, unless its keys ended within the word and so are equal. A group of up to 64 is fetched once and compared whole.
5. **Abandon.** A round is poor for a tie that's more than an eighth of its group. After three poor rounds, those records are merged on whole keys, 64 runs at a time.

So a record is fetched only once if its key differs from every other within eight bytes of the prefix that all of them share. Of n records, none is fetched more than 2 + ⌈log₈ n⌉ times. Besides the 32 bytes for each record, the sort holds at most 65 whole keys, and under 1 MB of counters.

At most 524,287 bytes of a prefix are skipped, so keys that share more than that cost more fetches. A sort takes up to 2⁴⁰ records.

## Speed
These are for a million records on one core of a Xeon server, from bench/main.stet. Its fetch only copies bytes, so add your own fetch's cost for each one counted.

| Keys | abbrevsort | Fetches a record | Fetching at each comparison | Fetches a record | Keeping every key |
|-|-:|-:|-:|-:|-:|
| Random bytes | 69 ms | 1.00 | 535 ms | 41 | 138 ms |
| Nine-digit numbers | 66 ms | 1.01 | 602 ms | 41 | 149 ms |
| Already in order | 27 ms | 1.00 | 13 ms | 2 | 40 ms |
| Timestamps | 202 ms | 2.00 | 629 ms | 41 | 261 ms |
| URLs | 230 ms | 3.00 | 1,112 ms | 41 | 459 ms |
| Copies of 1,000 long keys | 201 ms | 2.00 | 697 ms | 38 | 275 ms |
| One useful bit in each word (abandoned) | 1,900 ms | 6.00 | 1,872 ms | 41 | 1,478 ms |

To repeat it, build it with `stet build bench/main.stet -o tmp/bench`, and run `tmp/bench 1000000`.

## What's proved
These hold for any two keys and any prefix that a sample could suggest, right or wrong (proved.stet).
- If two abbreviations differ, they're in the same order as their keys. If they tie, the earlier record comes first.
- Tied records that are taken as finished have equal keys.
- Two different keys only tie if they agree for eight bytes past as much of the prefix as they have.

## What's only tested
The code that sorts the abbreviations, refines ties and merges isn't proved, and so nor is the final order. Tests compare it with a plain stable sort, on generated keys and on samples that are built to mislead. They also count each record's fetches, and check the limits on them that are given above. test/large.stet checks the order, the fetches and the peak memory on a million records. Indexes and sums that the compiler couldn't prove safe are checked at run time.
