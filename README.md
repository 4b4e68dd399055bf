# combinatorics
Lazy permutations, combinations, Cartesian products, power sets and set partitions, for Stet programs. Each distinct arrangement comes exactly once, even when items repeat. You can count the arrangements, and jump to any position among them without stepping there.

Add the package with `stet add PATH_TO_THIS_FOLDER local/combinatorics`, and then:

```stet
import local/combinatorics

fn main() {
  var anagrams = combinatorics.permutations(["n", "o", "o", "n"], (a, b) => a < b)
  Console.print("{anagrams.total()} anagrams")  // 6 anagrams

  anagrams.jump_to(4)
  for letters in take anagrams { Console.print(letters.join("")) }  // onon, and then oonn
}
```

demo/main.stet also divides a test suite's configurations among workers.

## The sequences
Each function takes items of any type that can be copied, and `before`, which says whether one item sorts before another, as for `sort_with`. It has to be a consistent order, which `<` on floats isn't if one is NaN. Items that it doesn't tell apart are interchangeable. They're used in the order that you gave them, so if case is ignored, the permutations of `b A a` are `Aab`, `Aba` and `bAa`.

| Call | For the items `a a b`, it gives |
|-|-|
| `permutations(items, before)` | `aab`, `aba`, `baa` |
| `combinations(items, 2, before)` | `aa`, `ab` |
| `product([items, items], before)` | `aa`, `ab`, `ba`, `bb` |
| `power_set(items, before)` | the empty list, `a`, `aa`, `aab`, `ab`, `b` |
| `partitions(items, before)` | `[baa]`, `[ba][a]`, `[b][aa]`, `[b][a][a]` |

The first four return a `Cursor<T>`, which gives a `List<T>` at each step. They come in **dictionary order** by your comparison, and each combination or subset is itself sorted.

`partitions` returns a `PartitionCursor<T>`, which gives a list of blocks at each step. The items are lined up with the **rarest first**, and otherwise in sorted order. They're then dealt in turn, and each joins a block or opens the next one. Partitions come in the dictionary order of the items' block numbers, each at the first place where it appears. Above, those numbers are 000, 001, 011 and 012, and 010 is left out because it repeats 001. If all the items differ, this is the usual order of restricted growth strings.

With no items there is one permutation, one subset and one partition, each of them empty. So is the one product of no lists, and the one combination of size 0. A product with an empty list has no arrangements, and nor do combinations of more items than there are.

## Cursors
A cursor is a value that has its own copy of the items, so you can copy it, store it and compare it with `==`.

| Call | What it does |
|-|-|
| `next()` | Returns the next arrangement, or none at the end. A cursor is an Iterator, so `for`, `list()` and `map` work too. |
| `total()` | Returns the length of the whole sequence, wherever the cursor is. It fails with `Overflow` if that's more than 2^63 - 1. |
| `jump_to(position)` | Moves to where a new cursor would be after that many steps, so a jump to the total finishes it. Beyond that, or below 0, it fails with `OutOfRange` and doesn't move. |

Stepping and jumping both work when the total overflows. Prefer `total()` and `jump_to` to an Iterator's `count()` and `get`, which step through every arrangement on the way.

## Speed
A step takes about as long as copying its arrangement: 20 to 35 ns for a list of ten or so numbers, and 120 ns for a partition of 13. Totals and jumps take a fraction of a second for a million items.

The exception is partitions of a few dozen items in which several repeat many times. The hardest that we found, such as four items with 13 copies each, take about a second and up to 200 MB for each total or jump. The letters of "mississippi" take under a millisecond.

## What's proved
These hold for every call that returns. They're about the items' indexes, once the items have been sorted and the equal ones found, which is only tested.
- **Products:** a step moves on by exactly one position, or finishes after the last. A jump finds the one tuple at its position, if there is one. The total is exact if it fits, and is an overflow otherwise.
- **Combinations and power sets:** a step goes forward in dictionary order, skips no arrangement and uses no item twice. It finishes only if there is no later arrangement.
- **Permutations:** a step goes forward in dictionary order and keeps every item. It finishes only once the items are in descending order.
- **Every cursor:** a refused jump changes nothing.

## What's only tested
- That no permutation is skipped, the steps of partitions, and all totals and jumps apart from a product's.
- The code that joins the proved parts to a cursor, which starts it, turns indexes into items, and accepts a jump to the very end.
- That calls end, and don't panic. Indexes and arithmetic that aren't proved are checked at run time.

The tests compare each step, total and jump with brute force, for every way that up to 6 to 8 items can tie, and for products of short lists. They check totals on both sides of the overflow, and that steps and jumps agree at random positions up to 2^63 - 1. test/large.stet runs each sequence on a million items.
