# combinatorics
Lazy permutations, combinations, Cartesian products, power sets and set partitions, for Stet programs. Each distinct arrangement comes exactly once, even when items repeat. You can count the arrangements, jump to any position among them, share them out among workers and look up where one is, all without stepping there.

Add the package with `stet add PATH_TO_THIS_FOLDER local/combinatorics`, and then:

```stet
import local/combinatorics

fn main() {
  var anagrams = combinatorics.permutations(["n", "o", "o", "n"], (a, b) => a < b)
  Console.print("{anagrams.total()} anagrams")  // 6 anagrams

  anagrams.jump_to(4)
  for letters in take anagrams { Console.print(letters.join("")) }  // onon, and then oonn
}
```

## Dividing work, and replaying a failure
Each worker takes its own share, and can tell how far it has got:

```stet
options: List<List<Str>> = [["linux", "macos"], ["debug", "release"], ["ipv4", "ipv6"]]
configurations = combinatorics.product(options, (a, b) => a < b)

var share = configurations.share(1, 3)  // The second of three workers gets positions 3, 4 and 5.
bounds = share.bounds()
while share.next() is some(settings) {
  done = share.position() - bounds.start
  Console.print("{done} of {bounds.end - bounds.start}: {settings.join(" ")}")
}
```

To replay a configuration from a failure log, look it up and go there:

```stet
logged = "macos debug ipv6".words().list()
if configurations.position_of(logged, (a, b) => a < b) is some(position) {  // 5
  for settings in configurations.range(position, position + 1) {
    Console.print("replaying {settings.join(" ")}")
  }
}
```

demo/main.stet is a whole program that uses shares.

## The sequences
Each function takes items of any type that can be copied, and `before`, which says whether one item sorts before another, as for `sort_with`. It has to be a consistent order, which `<` on floats isn't if one is NaN. Nothing checks that, and without it arrangements can silently go missing. Items that it doesn't tell apart are interchangeable. They're used in the order that you gave them, so if case is ignored, the permutations of `b A a` are `Aab`, `Aba` and `bAa`.

| Call | For the items `a a b`, it gives |
|-|-|
| `permutations(items, before)` | `aab`, `aba`, `baa` |
| `combinations(items, 2, before)` | `aa`, `ab` |
| `product([items, items], before)` | `aa`, `ab`, `ba`, `bb` |
| `product_as_written([items, items.reversed()], before)` | `ab`, `aa`, `bb`, `ba` |
| `power_set(items, before)` | the empty list, `a`, `aa`, `aab`, `ab`, `b` |
| `partitions(items, before)` | `[baa]`, `[ba][a]`, `[b][aa]`, `[b][a][a]` |

The first five return a `Cursor<T>`, which gives a `List<T>` at each step. All but `product_as_written` come in **dictionary order** by your comparison, and each combination or subset is itself sorted.

`product_as_written` has the same arrangements as `product`, in **written order.** It goes through each list from first to last, as nested loops would, with the last list changing fastest. An item that equals an earlier one in its list is skipped. For the lists `linux macos freebsd` and `release debug`:

| Position | `product` | `product_as_written` |
|-|-|-|
| 0 | `freebsd debug` | `linux release` |
| 1 | `freebsd release` | `linux debug` |
| 2 | `linux debug` | `macos release` |
| 3 | `linux release` | `macos debug` |
| 4 | `macos debug` | `freebsd release` |
| 5 | `macos release` | `freebsd debug` |

In written order, adding `aix` to the end of the first list leaves these six where they are, so the positions that you've saved keep their meaning. Adding a new item to a later list does move them.

`partitions` returns a `PartitionCursor<T>`, which gives a list of blocks at each step. The items are lined up with the **rarest first**, and otherwise in sorted order. They're then dealt in turn, and each joins a block or opens the next one. Partitions come in the dictionary order of the items' block numbers, each at the first place where it appears. Above, those numbers are 000, 001, 011 and 012, and 010 is left out because it repeats 001. If all the items differ, this is the usual order of restricted growth strings.

With no items there is one permutation, one subset and one partition, each of them empty. So is the one product of no lists, and the one combination of size 0. A product with an empty list has no arrangements, and nor do combinations of more items than there are.

## Cursors
A cursor is a value that has its own copy of the items, so you can copy it, store it and compare it with `==`.

| Call | What it does |
|-|-|
| `next()` | Returns the next arrangement, or none at the end of its bounds. A cursor is an Iterator, so `for`, `list()` and `map` work too. |
| `total()` | Returns the length of the whole sequence, wherever the cursor is and whatever its bounds are. It fails with `Overflow` if that's more than 2^63 - 1. |
| `jump_to(position)` | Moves to where a new cursor would be after that many steps, so a jump to the end of its bounds finishes it. Beyond that, or before their start, it fails with `OutOfRange` and doesn't move. |
| `position()` | Returns how many arrangements of the whole sequence come before the next one. It fails with `Overflow` if that's more than 2^63 - 1. |
| `bounds()` | Returns `Bounds { start, end }`, the positions from `start` up to but not including `end`. If the cursor was never narrowed they're 0 and the total, and it fails with `Overflow` if the total does. |
| `range(start, end)` | Returns a cursor that's narrowed to those bounds, and stands at `start`. It fails with `BadRange` unless `start <= end` and both are within this cursor's bounds. |
| `share(index, count)` | Returns one of `count` consecutive ranges that fill the bounds, counting from 0. Their sizes differ by at most one, with the larger first, and they may be empty. It fails with `BadShare` unless `0 <= index < count`, and otherwise with `Overflow` if the bounds do. |
| `position_of(arrangement, before)` | Returns the arrangement's position in the whole sequence, even outside the bounds, or none if the sequence doesn't have it. It fails with `Overflow` if it's there, but past 2^63 - 1. |

Positions always count from the beginning of the whole sequence. `range`, `share` and `position_of` don't move the cursor, or depend on where it stands, and a range or a share can be narrowed again.

Give `position_of` the comparison that made the cursor. Items that compare equal are interchangeable. A combination or a subset may be in any order, and so may a partition's blocks and the items within them.

Steps, positions, jumps, ranges and lookups all work when the total overflows, and a range of such a sequence can be shared. Prefer `total()` and `jump_to` to an Iterator's `count()` and `get`, which step through every arrangement on the way.

## Speed
A step takes about as long as copying its arrangement: 20 to 35 ns for a list of ten or so numbers, and 120 ns for a partition of 13. Totals and jumps take a fraction of a second for a million items. A jump among their combinations can take about 280 MB, if one item with very many copies sorts after a few dozen others.

`position()` only reads a counter. A range or a share costs a jump and a copy of the items, and also a total if the cursor was never narrowed. A lookup costs about a jump, and a sort of the arrangement unless it's a product's. For a million numbers, that sort adds about 10 ms if they're in the order that a cursor gives, and up to 0.25 s if they're shuffled, or 0.6 s for a shuffled partition.

A product in written order steps, counts and jumps as fast as a sorted one. It also keeps an 8-byte index for each item, which a lookup searches and a range or a share copies. For a list of a million numbers, a lookup takes 0.5 to 1 µs and a range 1.5 ms, where a sorted product's take 0.25 µs and 0.7 ms.

The exception is partitions of a few dozen items or more, in which several repeat many times. The hardest that we found, in a search of over 1,000 hands, is four items with about 14 copies each. Each total, jump or lookup there takes up to about two seconds, and memory peaks at about 240 MB, or 260 MB for a million items with 14 copies of each. Those are measurements, and nothing enforces them as limits. The letters of "mississippi" take under a millisecond.

## What's proved
**Permutations, combinations, both products and power sets,** on the calls that you make:
- `next` gives every distinct arrangement within the cursor's bounds exactly once, in dictionary order by your comparison or else in written order, and then stays finished. It gives none from outside them. Of the arrangements that differ only by equal items, the proofs count the one that uses those items in order.
- In written order, the earlier of two arrangements is the one whose item you wrote first, in the first list where they differ. Adding items to the end of the first list leaves every arrangement at its position.
- `total` is the exact number of them if that fits, and is an `Overflow` otherwise.
- `position` and `bounds` are exact if they fit, and are an `Overflow` otherwise.
- `jump_to` accepts every position from the start of the bounds to their end, even an end that overflows, and leaves the cursor just as stepping there would. It refuses any other position, and then changes nothing.
- `range` and `share` accept and refuse just what the table says, and give a cursor over the same sequence, at the start of the bounds that the table gives. Taken in order, the shares give exactly what stepping through the original's bounds does.
- `position_of` returns the position of the arrangement whose items equal yours, or an `Overflow` if that doesn't fit, and returns none only if there's no such arrangement. That needs the cursor's own comparison, and for it to be consistent over your items and all the cursor's together. Then looking up what `next` gave returns what `position` told just before, and a jump there gives it again.
- All these calls always end, and never panic unless your comparison does or memory runs out.

**Partitions:**
- The items are lined up with the rarest first, and otherwise in sorted order.
- `next` gives every distinct partition exactly once, in the dictionary order of the block numbers, just as brute force does once its duplicates are removed. A narrowed cursor goes on in that order from wherever it stands, and gives nothing once its position is at the end of its bounds. Each item is in one block, and no block is empty. It always ends, and never panics unless memory runs out.
- `position` starts at 0, or where a jump, a range or a share put it, and goes up by one with each partition until it overflows.
- `jump_to` accepts the positions within the bounds from 0 to whatever `total` reports, or from 0 on if that overflows, and finishes the cursor only at the total or the end of its bounds. A refused jump changes nothing.
- `bounds`, `range` and `share` accept, refuse and give the bounds that the table says, going by whatever `total` reports.
- Every call always ends, and `total`, `position` and `bounds` never panic unless memory or stack runs out. **That the total is right, that a jump, a range or a share lands on the right partition, and that a lookup is right are only tested,** and so is that those four calls don't panic.

**Making a cursor** always ends, and never panics unless your comparison does or memory runs out. Sorting loses no item, whatever the comparison answers. If it's a consistent order, written with `<` or `<=`, two items count as equal exactly when neither sorts before the other, equal items keep the order that you gave them, and a product keeps the first of each list's equal items. What's said above about your comparison, written order and distinct arrangements needs such an order.

The algorithms work on indexes, so their proofs don't depend on your items. The generic code around them is proved for Int items, with a comparison that has no effects. It isn't all proved again for your types: a claim on your own function proves only what that claim relies on.

Your function can claim that these calls end or never panic, as far as that's promised above. But a program that says `must not panic` can't use a cursor, and one that says `must terminate` can't use partitions, because Stet can't show those lines from the package's claims.

## What's checked at run time
- Every partition jump, range or share checks that it found a partition that stepping also gives, and panics otherwise.
- A negative combination size panics.
- So would a bad index or an overflow while a partition jump or lookup searches.

## What's only tested
- The totals and lookups of partitions, and where their jumps, ranges and shares land. So their positions are only as sure as those are.

The tests compare each step, position, total and jump with brute force, for every way that up to 6 to 8 items can tie, for up to five items in every order, for random hands of seven, and for products of short lists, in both orders. Eleven hands of 9 to 30 items have all their partitions and a sample of jumps compared too, and larger totals are compared with a count by another method. For eight hands whose partitions are too many to list, a plain model counts how many come before the one that a jump finds, and before random ones that are looked up.

Every range of up to four items is compared with brute force, and so are shares of up to five. Lookups are compared with it for every short list over up to four items, present or not, and for every partition of up to seven, shuffled.

They also check totals, positions and lookups on both sides of the overflow, that steps, jumps and lookups agree at random positions up to 2^63 - 1, and every sequence under `<=` and under comparisons that contradict themselves. test/large.stet runs each sequence on a million items. test/importer.sh releases a program that imports the package, and test/importer_claims.sh and slow/importer_claims.sh each prove one whose claims rest on it.
