# Notes

## Open questions
None.

## Rules that must always hold
The first six apply to pages too, and in either direction.

1. I get exactly the order that a stable sort of my full keys would give.
2. A record whose abbreviation is unique is never fetched again, even if it was in the sample.
3. A misleading sample may slow my sort, but never changes its result.
4. The count of fetches is the number of times that my function was called.
5. The memory for each record is fixed, however long my keys are. Up to 65 whole keys are held besides.
6. Keys that abbreviate badly don't make the fetches run away: abbreviation is abandoned for them.
7. My ascending page is exactly that stretch of the stable order, and each rank is exactly the number of smaller keys, however misleading the sample.
8. A page never fetches a record more often than the plain sort would. Ranks and ties cost no fetches, even where abbreviation is abandoned.
9. When I ask for descending, no record comes before one that has a larger key.
10. My descending page is exactly that stretch of the descending sort's order, and each rank is exactly the number of larger keys.
11. A descending sort or page fetches no record more often than the ascending plain sort of the same keys does.
12. My sample is spread over all my records, whatever their number and the lengths of their keys, within the memory that README.md promises. It may be thinner when memory is short.
13. Records with equal keys stay in record order, in either direction.
14. A library of mine can take the direction from its callers, in any language that it's built for.

## Other rules
- Keys compare as unsigned bytes, and a key is smaller than any longer one that starts with it, so an empty key is last when descending. Two are equal only if they have the same bytes and the same length.
- A function that gives one record different keys isn't reported. A sort still lists each record once, in no promised order. A page lists no record twice, and no rank is above its position.
- There may be many common prefixes, each common to some of the keys.
- A caller's own proofs needn't be able to rely on the order.
- With fewer than two records, or for an empty page, no key is fetched.
- The sample isn't random, so the same keys are always fetched in the same order.
- The work of abbreviating a key grows with its own size and the logarithm of the number of prefixes, whatever the sample.
- A page's two numbers may each be anything from 0 to the largest integer. A negative one is refused, as a negative count is.
- A descending page counts its positions from the largest key, and its ties go on along that order.
- With ties, a page goes on to every later record whose key equals its last one's. It never grows at its start, and an empty page stays empty.
- A group that's still tied after a round, and lies wholly outside the page, isn't fetched again.
- Descending takes no more memory than ascending. A page takes the plain sort's memory, plus at most 16 bytes for each of its records. What's returned keeps room only for the page.
