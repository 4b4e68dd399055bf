# Reviews

## 2027-01-06, at 6843da5
**No bug found.** I tried these from programs that import the package, against models written for this review:
- **Brute force:** 6,000 random inputs with many ties, over all six sequences, under `<`, `<=`, `>` and `>=`. Each was stepped to its end, and then given a random mix of jumps, nested ranges, shares and lookups, valid or not. All 660,000 answers matched, down to which of two equal items is used.
- **Around the overflow:** 1,500 larger inputs for the five list sequences, against big integers. They covered totals, jumps up to 2^63 - 1, steps past it, and lookups on both sides of it.
- **Partitions, where least is proved:** the totals of 200 hands against a count by another method, among them 405 equal items, which fits, and 406, which overflows. About 900 partitions built outside the package were looked up, and a jump there gave each one back. On 810 more hands, jumps, steps and lookups agreed at far positions, and the slowest call took 1.7 s.
- **A million items,** tied in 11 ways, as permutations, combinations, subsets and partitions. The slowest call took 1.5 s, and memory peaked at about 290 MB, much as README.md says.
- **Other callers:** records, lists, odd text, signed zeros and infinities as items, shares in concurrent tasks, and deeply recursive partition jumps as JavaScript and Wasm under node. I didn't try a browser.

### For the owner to decide
README.md and NOTES.md allow all three, but each gives a wrong-looking answer without warning.
1. **Should a comparison that contradicts itself be refused, where that can be seen?** With `<` on `3.0 NaN 1.0 2.0`, both products of that one list give only `3` and `2`, so the ordinary value `1` is never offered. There are 4 permutations, and none begins with `1`.
2. **Should a lookup guard against such an item, or against the wrong comparison?** On `product_as_written` of the one list `3.0 1.0 2.0` with `<`, looking up `NaN` gives position 1, which replays `1.0`. Looking up `3.0` with `>` says that it's absent, though it's at 0.
3. **Should README.md warn that written order still needs a sorting comparison?** Nothing is visibly sorted, so a caller may well pass `==` or `!=`. Either makes every item count as equal. The lists `linux macos freebsd`, `release debug` and `ipv6 ipv4` then give only `linux release ipv6`, where `<` gives 12 arrangements.
