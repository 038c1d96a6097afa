# Reviews

## 2027-01-07, at e5aeafb
**No bug found.**

### What I tried
- 9,000 generated lists of up to 70,000 keys, against a plain stable sort, in both directions. They had many ties, empty keys, keys that start with other keys, bytes such as 00, 7f, 80 and ff, and counts on each side of 64, 512, 4,096 and 30,000. Each had eight pages, with and without ties, and with numbers up to the largest integer. The orders, pages, ranks and each record's fetches were as promised.
- On the same lists, a function that fails at a random call, and one that keeps changing its keys. The sort stopped at that call, no record was listed twice, and nothing panicked.
- About 120 large sorts, of up to 100 million records, or with keys of up to 20 MB. They were equal, sorted, reversed, clustered, nested, or a few long keys among short ones. Every order was right.
- Memory in those sorts. The process's peak was at worst 6 MB (5%) over the promise, with 6 million records and a large sample in the second round. The three sorts that went over by 2% or more pass under a heap limit of the promise, so I take that for the allocator's overhead.
- A released importer, with negative and oversized numbers, and with eight tasks sorting at once, whose key functions took pages of their own.
- The demo and both benchmarks. README.md's fetches repeat, but for "One useful bit in each word", which takes 1.99 and not 1.97.

### For the owner to decide
These are gaps that README.md or NOTES.md names, and that could hurt a user.

1. **A key that changes during a sort gives a wrong order, with no warning.** Of 1,000 records, record r's key was floor(r / 2) in four bytes, 20 letters x, and then 1 if r is even or 0 if it's odd. Record 500's number became 0 after its first fetch. The sort gave …, 498, 500, 501, 503, …. Its old key belongs after 501 and its new one near the start, so that's right for neither. Someone who sorts rows while they're being edited could meet this.
2. **Equal keys stay in record order when descending.** Fig, pear, fig gives 1, 0, 2, where reversing the ascending order gives 1, 2, 0. So a caller who moves from reversing to `:descending` may get other records on a page. It's the open question in NOTES.md.
3. **The sample misses the later records for short keys too, if there are many.** NOTES.md says that this may happen for keys over about 1,500 bytes. With eight clusters stored one after another, 10 million keys of 616 bytes took 1.38 fetches each, 30 million of 216 bytes took 1.50, and 100 million of 40 bytes took 1.63. With the clusters mixed, each took 1.00.
4. **Keys that share more than about 512 KB take five or six times the fetches.** 3,000 keys that share 524,287 bytes took one fetch each and 0.08 s. Sharing eight bytes more, they took five each and 4 s. 5,000 keys that share 2 MB took six each and 30 s, where fetching and comparing each once took 2 s.
5. **A few very long keys are all held at once.** 65 keys of 20 MB took 1.3 GB. "How it works" allows for 65 whole keys, but README.md opens with at most 32 bytes a record, "however long the keys are".
