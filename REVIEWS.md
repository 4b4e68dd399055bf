# Reviews
The owner has since settled all six questions below, and README.md and NOTES.md have the answers.

## 2027-01-06, at 6843da5
**No bug found.** I tried these from programs that import the package, against models written for this review:
- **Brute force:** 6,000 random inputs with many ties, over all six sequences, under `<`, `<=`, `>` and `>=`. Each was stepped to its end, and then given a random mix of jumps, nested ranges, shares and lookups, valid or not. All 660,000 answers matched, down to which of two equal items is used.
- **Around the overflow:** 1,500 larger inputs for the five list sequences, against big integers. They covered totals, jumps up to 2^63 - 1, steps past it, and lookups on both sides of it.
- **Partitions, where least is proved:** the totals of 200 hands against a count by another method, among them 405 equal items, which fits, and 406, which overflows. About 900 partitions built outside the package were looked up, and a jump there gave each one back. On 810 more hands, jumps, steps and lookups agreed at far positions, and the slowest call took 1.7 s.
- **A million items,** tied in 11 ways, as permutations, combinations, subsets and partitions. The slowest call took 1.5 s, and memory peaked at about 290 MB, much as README.md says.
- **Other callers:** records, lists, odd text, signed zeros and infinities as items, shares in concurrent tasks, and deeply recursive partition jumps as JavaScript and Wasm under node. I didn't try a browser.

### For the owner to decide
README.md and NOTES.md allow all three, but each gives a wrong-looking answer without warning.
1. **Should a comparison that contradicts itself be refused, where that can be seen?** With `<` on `3.0 NaN 1.0 2.0`, both products of that one list give only `3` and `2`, so the ordinary value `1` is never offered. There are 4 permutations, and none begins with `1`.
2. **Should a lookup guard against such an item, or against the wrong comparison?** On `product_as_written` of the one list `3.0 1.0 2.0` with `<`, looking up `NaN` gives position 1, which replays `1.0`. Looking up `3.0` with `>` says that it's absent, though it's at 0.
3. **Should README.md warn that written order still needs a sorting comparison?** Nothing is visibly sorted, so a caller may well pass `==` or `!=`. Either makes every item count as equal. The lists `linux macos freebsd`, `release debug` and `ipv6 ipv4` then give only `linux release ipv6`, where `<` gives 12 arrangements.

## 2027-01-06, at 5eeaca6
**No bug found.** This review looked where the one above didn't, again from programs that import the package:
- **Every partition of up to 11 items,** in all 195 ways that they can tie. At each of the 3.1 million positions, a jump gave a cursor that's `==` to the stepped one, and the shuffled partition was looked up there.
- **Partition totals at the edge of the overflow:** 579 hands of up to three kinds of item, where the total just fits, and each again with one more item, where it doesn't. All matched a count by another method.
- **Partition lookups in large hands:** 300 random partitions, with up to 5,000 copies of an item. A jump gave back each of the 235 that had a position, and the rest reported overflow, which I didn't check. All 1,200 near misses were absent.
- **A search for slow partitions:** about 2,700 hands, some random and some found by varying the slowest. None beat README.md's four items with 14 copies each, at 1.8 s and 235 MB.
- **Other shapes:** both products of a million lists, and combinations of 2, or all but 2, of a million items. Each call took well under a second.
- **Other callers:** cursors as constants, and optionals, empty records and cursors as items. An importer's claims that calls end and never panic were proved for floats, Strs with case ignored, and records, one holding a Map. That a whole loop over a cursor ends isn't proved for `for` or `list()`. It is for a `while` with `decreases c.exact_end() - c.exact_position()`, which README.md doesn't mention.

### For the owner to decide
The three questions above are still open. The package does what README.md says in these too, but each could catch a user out.
1. **Should README.md replay with `jump_to` and `next`?** Its recipe, `range(position, position + 1)`, panics in the caller's own `+ 1` at position 2^63 - 1, which no range can hold. An ordinary configuration is there: all `true`, in the product of 63 lists of `false true`. A jump and a step do replay it.
2. **Should README.md say to replay on the whole cursor, and not on a share?** On share 0 of 2 of the permutations of `1 2 3`, looking up `2 3 1` gives 3, which is the share's end. The jump there is accepted, and nothing comes, so a loop that replays it silently tests nothing. For `3 2 1`, the jump fails with "position 5 is outside the sequence", though it's only outside the share.
3. **Should a range at the start of the partitions have to count them?** With four items of 14 copies each, `range(0, 10)` took 3.6 s, where stepping through those ten took 7 µs.
