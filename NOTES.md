# Notes

## Open questions about the spec
- **Is the total itself "past the end"?** Stepping that many times lands on the end, so a jump there is accepted and leaves a finished cursor. A worker whose share is empty can then jump like any other. Anything further is refused, and so is a negative position.
- **What does a count have to fit?** An Int, so totals and positions go up to 2^63 - 1.
- **Should a comparison that isn't a consistent order be refused?** It isn't today. Under `<`, NaN ties with both 1 and 2, so `[1, NaN, 2]` counts as three equal items: it has one permutation, and a product offers only the 1. Catching every such case takes comparing each pair of items, which is too slow for long lists. A check of each run's first and last item would be cheap, and would catch only some.

## Rules that must always hold
1. I get every distinct arrangement exactly once, just as brute force gives them once its duplicates are removed.
2. They come in the documented order, so a position means the same thing to every worker.
3. A jump lands where stepping that many times would.
4. A jump past the end is refused, and my cursor stays where it was.
5. A total is exact whenever it fits, and is reported as an overflow otherwise. It's never a wrong number.
6. I can still step and jump when the total overflows.
7. A cursor is a value: moving a copy of it never moves the original.

## Other rules
- A comparison written with `<=` means the same as one written with `<`.
- A comparison that contradicts itself gives an unspecified order and unspecified ties, so a product or a combination may never offer some item. Each permutation and partition still has every item, and totals and jumps still agree with the steps.
- The comparison is only called while a cursor is made.
- A negative combination size is the caller's mistake, and panics.
