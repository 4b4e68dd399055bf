# combinatorics
Lazy permutations, combinations, Cartesian products, power sets and set partitions, for Stet programs. Each distinct arrangement comes exactly once, even when items repeat. You can count the arrangements, and jump to any position among them without stepping there.

Add the package with `stet add PATH_TO_THIS_FOLDER local/combinatorics`, and then:

```stet
import local/combinatorics

fn main() {
  var anagrams = combinatorics.permutations(["n", "o", "o", "n"], (a, b) => a < b)
  Console.print("{anagrams.total()} anagrams")  // 6 anagrams

  anagrams.jump_to(4)
  for letters in take anagrams { Console.print(letters.join("")) }  // onon, and then oonn
}
```

demo/main.stet also divides a test suite's configurations among workers.

## The sequences
Each function takes items of any type that can be copied, and `before`, which says whether one item sorts before another, as for `sort_with`. It has to be a consistent order, which `<` on floats isn't if one is NaN. Nothing checks that, and without it arrangements can silently go missing. Items that it doesn't tell apart are interchangeable. They're used in the order that you gave them, so if case is ignored, the permutations of `b A a` are `Aab`, `Aba` and `bAa`.

| Call | For the items `a a b`, it gives |
|-|-|
| `permutations(items, before)` | `aab`, `aba`, `baa` |
| `combinations(items, 2, before)` | `aa`, `ab` |
| `product([items, items], before)` | `aa`, `ab`, `ba`, `bb` |
| `power_set(items, before)` | the empty list, `a`, `aa`, `aab`, `ab`, `b` |
| `partitions(items, before)` | `[baa]`, `[ba][a]`, `[b][aa]`, `[b][a][a]` |

The first four return a `Cursor<T>`, which gives a `List<T>` at each step. They come in **dictionary order** by your comparison, and each combination or subset is itself sorted.

`partitions` returns a `PartitionCursor<T>`, which gives a list of blocks at each step. The items are lined up with the **rarest first**, and otherwise in sorted order. They're then dealt in turn, and each joins a block or opens the next one. Partitions come in the dictionary order of the items' block numbers, each at the first place where it appears. Above, those numbers are 000, 001, 011 and 012, and 010 is left out because it repeats 001. If all the items differ, this is the usual order of restricted growth strings.

With no items there is one permutation, one subset and one partition, each of them empty. So is the one product of no lists, and the one combination of size 0. A product with an empty list has no arrangements, and nor do combinations of more items than there are.

## Cursors
A cursor is a value that has its own copy of the items, so you can copy it, store it and compare it with `==`.

| Call | What it does |
|-|-|
| `next()` | Returns the next arrangement, or none at the end. A cursor is an Iterator, so `for`, `list()` and `map` work too. |
| `total()` | Returns the length of the whole sequence, wherever the cursor is. It fails with `Overflow` if that's more than 2^63 - 1. |
| `jump_to(position)` | Moves to where a new cursor would be after that many steps, so a jump to the total finishes it. Beyond that, or below 0, it fails with `OutOfRange` and doesn't move. |

Stepping and jumping both work when the total overflows. Prefer `total()` and `jump_to` to an Iterator's `count()` and `get`, which step through every arrangement on the way.

## Speed
A step takes about as long as copying its arrangement: 20 to 35 ns for a list of ten or so numbers, and 120 ns for a partition of 13. Totals and jumps take a fraction of a second for a million items. A jump among their combinations can take about 280 MB, if one item with very many copies sorts after a few dozen others.

The exception is partitions of a few dozen items or more, in which several repeat many times. The hardest that we found, in a search of over 1,000 hands, is four items with about 14 copies each. Each total or jump there takes up to two seconds, and memory peaks at about 240 MB, or 260 MB for a million items with 14 copies of each. Those are measurements, and nothing enforces them as limits. The letters of "mississippi" take under a millisecond.

## What's proved
**Permutations, combinations, products and power sets,** on the calls that you make:
- `next` gives every distinct arrangement exactly once, in dictionary order by your comparison, and then stays finished. Of the arrangements that differ only by equal items, the proofs count the one that uses those items in order.
- `total` is the exact number of them if that fits, and is an `Overflow` otherwise.
- `jump_to` accepts every position from 0 to the total, even a total that overflows, and leaves the cursor just as that many steps would. It refuses any other position, and then changes nothing.
- These three calls always end, and never panic unless memory runs out.

**Partitions:**
- The items are lined up with the rarest first, and otherwise in sorted order.
- `next` gives every distinct partition exactly once, in the dictionary order of the block numbers, just as brute force does once its duplicates are removed. Each item is in one block, and no block is empty. It always ends, and never panics unless memory runs out.
- `jump_to` accepts the positions from 0 to whatever `total` reports, or all from 0 on if that overflows, and finishes the cursor only at the total. A refused jump changes nothing.
- `total` and `jump_to` always end, and `total` never panics unless memory or stack runs out. **That they give the right total and land on the right partition is only tested,** and so is that `jump_to` doesn't panic.

**Making a cursor** always ends, and never panics unless your comparison does or memory runs out. Sorting loses no item, whatever the comparison answers. If it's a consistent order, written with `<` or `<=`, two items count as equal exactly when neither sorts before the other, equal items keep the order that you gave them, and a product keeps the first of each list's equal items. What's said above about your comparison and about distinct arrangements needs such an order.

The algorithms work on indexes, so their proofs don't depend on your items. The generic code around them is proved for Int items, with a comparison that has no effects. It isn't all proved again for your types: a claim on your own function proves only what that claim relies on.

Your function can claim that these calls end or never panic, as far as that's promised above. But a program that says `must not panic` can't use a cursor, and one that says `must terminate` can't use partitions, because Stet can't show those lines from the package's claims.

## What's checked at run time
- Every partition jump checks that it found a partition that stepping also gives, and panics otherwise.
- A negative combination size panics.
- So would a bad index or an overflow while a partition jump searches.

## What's only tested
- The totals of partitions, and where their jumps land.

The tests compare each step, total and jump with brute force, for every way that up to 6 to 8 items can tie, for up to five items in every order, for random hands of seven, and for products of short lists. Eleven hands of 9 to 30 items have all their partitions and a sample of jumps compared too, and larger totals are compared with a count by another method. For eight hands whose partitions are too many to list, a plain model counts how many come before the one that a jump finds.

They also check totals on both sides of the overflow, that steps and jumps agree at random positions up to 2^63 - 1, and every sequence under `<=` and under comparisons that contradict themselves. test/large.stet runs each sequence on a million items. test/importer.sh releases a program that imports the package, and test/importer_claims.sh proves one whose claims rest on it.
