# Notes

## Open questions
None.

## Rules that must always hold
These apply to sorts and to pages, in either direction.

1. I get exactly the order that a stable sort of my full keys would give. The smallest key is first, or the largest if I ask for descending, and records with equal keys stay in record order either way.
2. My page is exactly the stretch of that order that I asked for. Each rank is exactly the number of smaller keys, or of larger keys if descending.
3. A misleading sample may slow my sort, but never changes its result.
4. A record whose abbreviation is unique is never fetched again, even if it was in the sample.
5. Keys that abbreviate badly don't make the fetches run away: abbreviation is abandoned for them.
6. No page or descending sort fetches a record more often than the plain ascending sort of the same keys does. Ranks and ties cost no fetches, even where abbreviation is abandoned.
7. The count of fetches is the number of times that my function was called.
8. The memory for each record is fixed, however long my keys are. Up to 65 whole keys are held besides.
9. My sample is spread over all my records, whatever their number and the lengths of their keys, within the memory that README.md promises. It may be thinner when memory is short.
10. A library of mine can take the direction from its callers, in any language that it's built for.

## Other rules
- With fewer than two records, no key is fetched.
- The sample isn't random, so the same keys are always fetched in the same order.
- The work of abbreviating a key grows with its own size and the logarithm of the number of prefixes, whatever the sample.
