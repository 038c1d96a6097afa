# Notes

## Open questions
- SPEC.md doesn't say how keys compare. They compare as unsigned bytes, and a key comes before any longer key that starts with it.
- SPEC.md doesn't say what to do if the caller's function gives one record different keys. That can't always be noticed without more fetches, so it isn't reported. Each record is still listed once, in no promised order.
- SPEC.md says that the sample is for skipping "common prefixes". That's read as any number of them, each common to some of the keys, and not as one that all have. The word that's kept is still eight of the key's own bytes.
- SPEC.md lets a misleading sample slow the sort, and doesn't say how much. A sample of keys over about 1,500 bytes runs out of memory before it reaches the later records, so records that are stored in clusters take more fetches: 1.75 each and not 1.00, for 8 KB keys in eight clusters. It could be spread over the whole group, which would change the order of fetches and the sample's proof.

## Rules that must always hold
1. I get exactly the order that a stable sort of my full keys would give.
2. A record whose abbreviation is unique is never fetched again, even if it was in the sample.
3. A misleading sample may slow my sort, but never changes its result.
4. The count of fetches is the number of times that my function was called.
5. The memory for each record is fixed, however long my keys are.
6. Keys that abbreviate badly don't make the fetches run away: abbreviation is abandoned for them.

## Other rules
- With fewer than two records, no key is fetched.
- The sample isn't random, so the same keys are always fetched in the same order.
- The work of abbreviating a key grows with its own size and the logarithm of the number of prefixes, whatever the sample.
