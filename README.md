# combinatorics

Lazy permutations, combinations, Cartesian products, power sets and set partitions, for Stet programs. SPEC.md describes it, and NOTES.md lists its rules.
