# Notes

## Open questions about the spec
None.

## Rules that must always hold
1. I get every distinct arrangement exactly once, just as brute force gives them once its duplicates are removed.
2. They come in the documented order, so a position means the same thing to every worker.
3. A jump lands where stepping that many times would.
4. A jump past the end, or outside a narrowed cursor's bounds, is refused, and my cursor stays where it was. The refusal is true of that cursor, whole or narrowed: it says "position 5 is outside the cursor's bounds", with the position that I gave.
5. A total or a position is exact whenever it fits, and is reported as an overflow otherwise. It's never a wrong number.
6. I can still step, jump and take a range when the total overflows.
7. A cursor is a value: moving a copy, a range or a share of it never moves the original.
8. A narrowed cursor never gives an arrangement outside its bounds. Taken in order, the n shares give exactly the arrangements within the original's bounds, each once.
9. Looking up the arrangement that a cursor gives returns the position that the cursor told just before, and jumping there gives it again. So by following README.md, I can replay every arrangement whose lookup returns a position.
10. Of two arrangements of a product in written order, the earlier is the one whose item I wrote first, in the first list where they differ.
11. Adding items to the end of the first list of a product in written order leaves every earlier arrangement at its position.
12. README.md's examples work as shown.

## Other rules
- A comparison that contradicts itself gives an unspecified order and unspecified ties, so a product or a combination may never offer some item, and rules 10 and 11 don't apply. Each permutation and partition still has every item, and totals, positions, jumps, ranges and shares still agree with the steps.
- Rule 9 only applies to a lookup whose comparison is the cursor's own, and is consistent over what's looked up too.
- The comparison is only called while a cursor is made, and during a lookup.
- A product's lookup never goes through a whole list, in either order.
- An arrangement that the sequence doesn't have is absent, even if it starts as one whose position overflows does.
- `==` tells a narrowed cursor from one that was never narrowed, even if its range is the whole sequence. It also tells a product in written order from a sorted one, even if the lists were written sorted.
