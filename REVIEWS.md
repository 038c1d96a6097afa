# Reviews

## 2027-01-07, at e5aeafb
**No bug found.**

### What I tried
- 9,000 generated lists of up to 70,000 keys, against a plain stable sort, in both directions. They had many ties, empty keys, keys that start with other keys, bytes such as 00, 7f, 80 and ff, and counts on each side of 64, 512, 4,096 and 30,000. Each had eight pages, with and without ties, and with numbers up to the largest integer. The orders, pages, ranks and each record's fetches were as promised.
- On the same lists, a function that fails at a random call, and one that keeps changing its keys. The sort stopped at that call, no record was listed twice, and nothing panicked.
- About 120 large sorts, of up to 100 million records, or with keys of up to 20 MB. They were equal, sorted, reversed, clustered, nested, or a few long keys among short ones. Every order was right.
- Memory in those sorts. The process's peak was at worst 6 MB (5%) over the promise, with 6 million records and a large sample in the second round. The three sorts that went over by 2% or more pass under a heap limit of the promise, so I take that for the allocator's overhead.
- A released importer, with negative and oversized numbers, and with eight tasks sorting at once, whose key functions took pages of their own.
- The demo and both benchmarks. README.md's fetches repeat, but for "One useful bit in each word", which takes 1.99 and not 1.97.

### For the owner to decide
These are gaps that README.md or NOTES.md names, and that could hurt a user.

1. **A key that changes during a sort gives a wrong order, with no warning.** Of 1,000 records, record r's key was floor(r / 2) in four bytes, 20 letters x, and then 1 if r is even or 0 if it's odd. Record 500's number became 0 after its first fetch. The sort gave …, 498, 500, 501, 503, …. Its old key belongs after 501 and its new one near the start, so that's right for neither. Someone who sorts rows while they're being edited could meet this.
2. **Equal keys stay in record order when descending.** Fig, pear, fig gives 1, 0, 2, where reversing the ascending order gives 1, 2, 0. So a caller who moves from reversing to `:descending` may get other records on a page. It's the open question in NOTES.md.
3. **The sample misses the later records for short keys too, if there are many.** NOTES.md says that this may happen for keys over about 1,500 bytes. With eight clusters stored one after another, 10 million keys of 616 bytes took 1.38 fetches each, 30 million of 216 bytes took 1.50, and 100 million of 40 bytes took 1.63. With the clusters mixed, each took 1.00.
4. **Keys that share more than about 512 KB take five or six times the fetches.** 3,000 keys that share 524,287 bytes took one fetch each and 0.08 s. Sharing eight bytes more, they took five each and 4 s. 5,000 keys that share 2 MB took six each and 30 s, where fetching and comparing each once took 2 s.
5. **A few very long keys are all held at once.** 65 keys of 20 MB took 1.3 GB. "How it works" allows for 65 whole keys, but README.md opens with at most 32 bytes a record, "however long the keys are".

## 2027-01-07, at d36b084
**No bug found.** This review looked where the one above didn't.

### What I tried
- 4,000 lists built from a known answer, by walking bushy and lopsided trees of prefixes, with up to 130 copies of a key. Each was sorted in both directions, and had six pages that start or end within one position of a tie's edge. The key function added to its list, replaced it, or left stray bytes past its end. The orders, pages, ranks and each record's fetches were as promised.
- The first 200 of those as Wasm, as JavaScript, without AVX-512 and in a development build. Each was right, with the same total of fetches.
- 2²⁸, 2²⁸ + 1 and 540 million records, since a record's number takes more bits past 2²⁸. The orders were right, and the peak was within 20 MB of 16 bytes a record. Two keys of 4.4 GB sorted right too.
- 2,500 sorts of random shape, with up to 2 million records or keys of up to about 250 KB, each under a heap limit of what README.md promises. All fit and were right, and none took over 3 s.
- 30,000 sorts whose function fails, at each call in turn, and 3,000 whose function panics. The peak was the same as for 500 and 50, so nothing leaks. A CPU limit of 200 ms stopped a sort of 20 million within 240 ms.
- Real text (lines, words, suffixes, UTF-32 and Unicode's names), through an importer released for Python, on five threads at once. Orders, pages and ranks matched Python's sort, at 1.01 to 1.60 fetches each.
- An importer under `must only panic explicitly`, one that reads a direction from JSON and writes a page as JSON, and `stet prove deps` in an importer. All work.

### For the owner to decide
None of these gives a wrong answer.

1. **One long key can nearly double the fetches of all the short ones.** 100,000 URLs of about 48 bytes, from eight sites stored one after another, took 100,000 fetches. With 2 MB added to record 59's key, they took 187,500. Adding it to record 58 or 60 cost nothing. README.md and NOTES.md only warn of a sample of long keys.
2. **Keys that each appear a few times take two fetches each.** 1.2 million random keys of 16 bytes took 1.86 each with two copies of every key, 2.00 with three or five, 1.29 with ten, and 1.00 with one or thirty. SPEC.md allows that, but README.md says "usually little more than one", and its only row for copies shows 1.00. Someone who groups rows by a UUID would meet it.
3. **An importer can't export a function that takes `abbrevsort.Direction` to Python or Rust.** The build stops with `not-exportable`: "`direction` has Direction, which isn't pub, or is in a private module". It builds for C and JavaScript, and taking a Bool in its place works for Python.
