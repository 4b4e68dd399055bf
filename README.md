# combinatorics
This is a package for Stet programs that need to go through the permutations, combinations, Cartesian products, power sets or set partitions of some items. A word game could use it to list the anagrams of a rack of letters, and a test generator to divide configurations among its workers.

It makes the arrangements one at a time, and each distinct one comes exactly once, even when items repeat. You can also count them, jump to any position among them, share them out and look up where one is, all without stepping there.

Add the package with `stet add PATH_TO_THIS_FOLDER local/combinatorics`. Then put this in your src/main.stet, and run it with `stet run`:

```stet
import local/combinatorics

fn main() {
  var anagrams = combinatorics.permutations(["n", "o", "o", "n"], (a, b) => a < b)
  Console.print("{anagrams.total()} anagrams")  // 6 anagrams

  anagrams.jump_to(4)
  for letters in take anagrams { Console.print(letters.join("")) }  // onon, and then oonn
}
```

demo/main.stet is a longer program, and combinatorics.stet has every call.

## The sequences
Each function takes items of any type that can be copied, and a comparison, `before`, which says whether one item sorts before another. That's usually `(a, b) => a < b`, and "Comparisons" below says what else will do. Each function returns a cursor, which gives one arrangement at each step.

| Call | For the items `a a b`, it gives |
|-|-|
| `permutations(items, before)` | `aab`, `aba`, `baa` |
| `combinations(items, 2, before)` | `aa`, `ab` |
| `product([items, items], before)` | `aa`, `ab`, `ba`, `bb` |
| `product_as_written([items, items.reversed()], before)` | `ab`, `aa`, `bb`, `ba` |
| `power_set(items, before)` | the empty list, `a`, `aa`, `aab`, `ab`, `b` |
| `partitions(items, before)` | `[baa]`, `[ba][a]`, `[b][aa]`, `[b][a][a]` |

The first five return a `Cursor<T>`, which gives a `List<T>` at each step. All but `product_as_written` come in **dictionary order** by your comparison, and each combination or subset is itself sorted.

`product_as_written` has the same arrangements as `product`, in **written order.** It goes through each list from first to last, as nested loops would, with the last list changing fastest. An item that equals an earlier one in its list is skipped.

For the lists `linux macos freebsd` and `release debug`, with `<`:

| Position | `product` | `product_as_written` |
|-|-|-|
| 0 | `freebsd debug` | `linux release` |
| 1 | `freebsd release` | `linux debug` |
| 2 | `linux debug` | `macos release` |
| 3 | `linux release` | `macos debug` |
| 4 | `macos debug` | `freebsd release` |
| 5 | `macos release` | `freebsd debug` |

In written order, adding `aix` to the end of the first list leaves these six where they are, so the positions that you've saved keep their meaning. Adding a new item to a later list does move them.

`partitions` returns a `PartitionCursor<T>`, which gives a list of blocks at each step. The items are lined up with the **rarest first**, and otherwise in sorted order. They're then dealt in turn, and each joins a block or opens the next one. Partitions come in the dictionary order of the items' block numbers, each at the first place where it appears. Above, those numbers are 000, 001, 011 and 012, and 010 is left out because it repeats 001. If all the items differ, this is the usual order of restricted growth strings.

With no items there is one permutation, one subset and one partition, each of them empty. So is the one product of no lists, and the one combination of size 0. A product with an empty list has no arrangements, and nor do combinations of more items than there are. A negative combination size is your mistake, and panics.

## Cursors
A cursor is a value that has its own copy of the items, so you can copy it, store it and compare it with `==`. A position is the number of arrangements that come before a given one, so the first is at 0.

| Call | What it does |
|-|-|
| `next()` | Returns the next arrangement, or none at the end of its bounds. A cursor is an Iterator, so `for`, `list()` and `map` work too. |
| `total()` | Returns the length of the whole sequence, wherever the cursor is and whatever its bounds are. It fails with `Overflow` if that's more than 2^63 - 1. |
| `jump_to(position)` | Moves to where a new cursor would be after that many steps, so a jump to the end of its bounds finishes it. Beyond that, or before their start, it fails with `OutOfRange` and doesn't move. |
| `position()` | Returns how many arrangements of the whole sequence come before the next one. It fails with `Overflow` if that's more than 2^63 - 1. |
| `bounds()` | Returns `Bounds { start, end }`, the positions from `start` up to but not including `end`. If the cursor was never narrowed they're 0 and the total, and it fails with `Overflow` if the total does. |
| `range(start, end)` | Returns a cursor that's narrowed to those bounds, and stands at `start`. It fails with `BadRange` unless `start <= end` and both are within this cursor's bounds. |
| `share(index, count)` | Returns one of `count` consecutive ranges that fill the bounds, counting from 0. Their sizes differ by at most one, with the larger first, and they may be empty. It fails with `BadShare` unless `0 <= index < count`, and otherwise with `Overflow` if the bounds do. |
| `position_of(arrangement, before)` | Returns the arrangement's position in the whole sequence, even outside the bounds, or none if the sequence doesn't have it. It fails with `Overflow` if it's there, but past 2^63 - 1. |

Positions always count from the beginning of the whole sequence. `range`, `share` and `position_of` don't move the cursor, or depend on where it stands, and a range or a share can be narrowed again.

In a lookup, a combination or a subset may be in any order, and so may a partition's blocks and the items within them.

Steps, positions, jumps, ranges and lookups all work when the total overflows, and a range of such a sequence can be shared. Prefer `total()` and `jump_to` to an Iterator's `count()` and `get`, which step through every arrangement on the way.

## Dividing work among workers
Each worker takes its own share, and can tell how far it has got:

```stet
options: List<List<Str>> = [["linux", "macos"], ["debug", "release"], ["ipv4", "ipv6"]]
configurations = combinatorics.product(options, (a, b) => a < b)

var share = configurations.share(1, 3)  // The second of three workers gets positions 3, 4 and 5.
bounds = share.bounds()
while share.next() is some(settings) {
  done = share.position() - bounds.start
  Console.print("{done} of {bounds.end - bounds.start}: {settings.join(" ")}")
}
```

## Replaying a failure
To replay a configuration from a failure log, look it up, jump there in a copy of the whole cursor, and take one step:

```stet
logged = "macos debug ipv6".words().list()
if configurations.position_of(logged, (a, b) => a < b) is some(position) {  // 5
  var replay = copy configurations
  replay.jump_to(position)
  settings = replay.next() else panic("replay on the whole cursor, not on a share or a range")
  Console.print("replaying {position}: {settings}")
} else {
  Console.print("{logged} is absent")
}
```

This replays any position that a lookup returns, for partitions too, and leaves `configurations` where it was, even if it has finished. An arrangement past 2^63 - 1 has no position to jump to, so its lookup fails with `Overflow`.

**Replay on the whole cursor, and not on a share or a range.** A lookup searches the whole sequence, but a share only gives what's within its bounds. It refuses a jump outside them, and it accepts a jump to their end, where nothing comes. Share 0 of 2 of the permutations of `1 2 3` ends at 3, so it finds `2 3 1` there, accepts the jump, and then gives nothing.

## Comparisons
`before` says whether one item sorts before another, as it does for `sort_with`, and `<=` means the same as `<`. Items that it doesn't tell apart are equal, and so are interchangeable, in a lookup too. They're used in the order that you gave them, so if case is ignored, the permutations of `b A a` are `Aab`, `Aba` and `bAa`.

**The comparison has to be a consistent sorting order, and nothing checks that it is.** Without one, arrangements can silently go missing, and what this page says about order, equal items, distinct arrangements and lookups doesn't hold. These are the three usual mistakes.

**Don't pass `==` or `!=`, even to `product_as_written`,** which needs a sorting comparison to find repeats and to look items up. Neither puts one item ahead of another, so all the items count as equal, and only the first of each list is kept. The lists `linux macos freebsd`, `release debug` and `ipv6 ipv4` then give just `linux release ipv6`, where `<` gives 12 arrangements.

**Don't use `<` on floats if one may be NaN.** A NaN then counts as equal to every number, so it can cost you ordinary values too: the product of the one list `3.0 NaN 1.0 2.0` gives only `3` and `2`. Use this comparison instead, which puts NaN last and counts all NaNs as equal:

```stet
fn nan_last(a: F64, b: F64) -> Bool { not a.is_nan() and (b.is_nan() or a < b) }

fn print_test_values() {
  values: List<F64> = [3.0, F64.nan(), 1.0, 2.0, F64.nan()]
  Console.print("{combinatorics.product([values], nan_last).list()}")  // [[1], [2], [3], [NaN]]
}
```

As with `<`, `0.0` and `-0.0` count as equal.

**Give `position_of` the comparison that made the cursor.** It must also be consistent over the items that you look up, together with the cursor's. Otherwise you can get a wrong position or a wrong "absent". On `product_as_written` of the one list `3.0 1.0 2.0` with `<`, looking up NaN gives the position of `1.0`, and looking up `3.0` with `>` says that it's absent. If you might look up a NaN, use `nan_last` both to make the cursor and to look up.

## Speed
A step takes about as long as copying its arrangement: 20 to 35 ns for a list of ten or so numbers, and 120 ns for a partition of 13. Totals and jumps take a fraction of a second for a million items. A jump among their combinations can take about 280 MB, if one item with very many copies sorts after a few dozen others.

`position()` only reads a counter. A range or a share costs a jump and a copy of the items, and also a total if the cursor was never narrowed. So a range or a jump near the start of the partitions may cost a count, even where stepping there would be quick. A lookup costs about a jump, and a sort of the arrangement unless it's a product's. For a million numbers, that sort adds about 10 ms if they're in the order that a cursor gives, and up to 0.25 s if they're shuffled, or 0.6 s for a shuffled partition.

A product in written order steps, counts and jumps as fast as a sorted one. It also keeps an 8-byte index for each item, which a lookup searches and a range or a share copies. For a list of a million numbers, a lookup takes 0.5 to 1 µs and a range 1.5 ms, where a sorted product's take 0.25 µs and 0.7 ms.

The exception is partitions of a few dozen items or more, in which several repeat many times. The hardest that we found, in a search of over 1,000 hands, is four items with about 14 copies each. Each total, jump or lookup there takes up to about two seconds, and memory peaks at about 240 MB, or 260 MB for a million items with 14 copies of each. Those are measurements, and nothing enforces them as limits. The letters of "mississippi" take under a millisecond.

## What's proved
Stepping is proved for every sequence. Counting, jumping, sharing and looking up are proved for all but partitions. The lists below say just what that covers.

These limits apply to all of it:
- The rules about order, equal items, distinct arrangements and lookups assume what "Comparisons" asks of you.
- "Always ends" and "never panics" assume that your comparison ends and doesn't panic, and that memory doesn't run out.
- The algorithms work on indexes, so their proofs don't depend on your items. The code that compares and copies items is proved for Int items, with a comparison that has no effects. Other types use the same code.

### Making a cursor
- Sorting loses no item, whatever the comparison answers. A product then drops the items that count as repeats.
- Two items count as equal exactly when neither sorts before the other. Equal items keep the order that you gave them, and a product keeps the first of them in each list.
- It always ends, and never panics unless you give a negative combination size.
- `nan_last` is consistent over all floats. It puts NaN last, counts all NaNs as equal, and otherwise agrees with `<`.

### Permutations, combinations, both products and power sets
- `next` gives every distinct arrangement within the cursor's bounds exactly once, in the order described above, and then stays finished. It gives none from outside them.
- In written order, the earlier of two arrangements is the one whose item you wrote first, in the first list where they differ. Adding items to the end of the first list leaves every arrangement at its position.
- `total`, `position` and `bounds` are exact if they fit, and are an `Overflow` otherwise.
- `jump_to` accepts every position from the start of the bounds to their end, even if the total overflows, and leaves the cursor just as stepping there would. It refuses any other position, and then changes nothing.
- `range` and `share` accept and refuse just what the table under "Cursors" says. They give a cursor over the same sequence, with the bounds in that table, standing at their start. Taken in order, the shares give exactly what stepping through the original's bounds does.
- `position_of` returns the position of the arrangement whose items equal yours, or an `Overflow` if that doesn't fit. It returns none only if there's no such arrangement.
- Looking up what `next` gave returns what `position` told just before, and a jump there gives it again.
- A cursor that was never narrowed, wherever it stands, accepts a jump to any position that its lookup returns, and then gives the arrangement there.
- All these calls always end, and never panic.

### Partitions
- The items are lined up with the rarest first, and otherwise in sorted order.
- From a new cursor, `next` gives every distinct partition exactly once, in the dictionary order of the block numbers, just as brute force does once its duplicates are removed. Each item is in one block, and no block is empty.
- After a jump, a range or a share, `next` goes on in that order from wherever the cursor landed. It gives nothing once the position is at the end of the bounds.
- `position` starts at 0, or where a jump, a range or a share put it, and goes up by one with each partition until it overflows.
- `bounds`, `jump_to`, `range` and `share` accept and refuse what the table says, and give its bounds, taking the reported `total` as right. A jump finishes the cursor only at that total or the end of its bounds, and a refused one changes nothing.
- Every call always ends. `next` and `position` never panic, and nor do `total` and `bounds` unless the stack runs out.

## What's only tested
**For partitions, it's only tested that the total and lookups are right, and that a jump, a range or a share lands on the right partition.** So it isn't proved that their shares give every partition once, and their positions are only as sure as those calls are. The tests compare them with brute force for small hands, and with counts by other methods for hands whose partitions are too many to list.

It's also only tested that their `jump_to`, `range`, `share` and `position_of` don't panic. A bad index or an overflow during their search would panic. So would a jump, a range or a share that found a partition that stepping doesn't give, which is checked on every call.

To run the proofs and the tests yourself, use `stet prove --thorough` and `stet test --thorough --scripts` in this folder.

## In your own proofs
A function of yours can claim that a cursor's calls end or never panic, as far as that's promised above. Stet then proves what that claim relies on for your types, and no more. But a program that says `must not panic` can't use a cursor, and one that says `must terminate` can't use partitions, because Stet can't show those lines from the package's claims.

Each call ends, but **Stet can't prove that a `for` over a cursor ends,** nor a call that loops for you, such as `list()`. For a cursor of lists, write a `while` that says how many arrangements are left:

```stet
fn count_sorted(take cursor: combinatorics.Cursor<Int>) -> Int {
  claim terminates

  var count = 0
  while cursor.next() is some(list) {
    decreases cursor.exact_end() - cursor.exact_position()

    if list.is_sorted() { count += 1 }
  }

  count
}
```

`exact_end()` and `exact_position()` are only for proofs. They cost nothing at run time and never overflow, so this works on any `Cursor`, whole or narrowed. A `PartitionCursor` doesn't have them. The loop's body has to end too, and Stet doesn't prove that of one that may wait, as printing can.
