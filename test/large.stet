// Runs each kind of sequence on a million items, and on the partitions that are hardest to count.
// Anything that took quadratic time, or recursed once for each item, would never get through.

import combinatorics {
  Cursor, Overflow, combinations, partitions, permutations, power_set, product, product_as_written,
}
import ../tests/any_cursor { AnyCursor }

const million = 1_000_000
const far = Int.max_value() - 1

data Mismatch { what: Text }

fn check(holds: Bool, what: Str) {
  if not holds { fail Mismatch { what } }
}

fn ascending(a: Int, b: Int) -> Bool { a < b }

// Returns `count` items, which take `kinds` values in turn.
fn items(count: Int, kinds: Int) -> List<Int> { List.filled_by(count, i => i % kinds) }

// Checks the total, and a jump, a step, a lookup and a share far into the sequence.
fn check_cursor<C: AnyCursor of Copy + Equal>(
  name: Str,
  take cursor: C,
  expected_total: Int?,
  position_of: fn(C, C.Item) -> Int? fails Overflow,
  tries_a_share: Bool = true,
) {
  start = Clock.monotonic()
  total: Int? = cursor.total() catch _ { none }
  check(total == expected_total, "the total of {name}")

  position = if total is some(known) { known / 3 } else { far }
  var jumped = copy cursor
  jumped.jump_to(position + 1)
  cursor.jump_to(position)
  found = cursor.next() else fail Mismatch { what: "a step in {name}" }
  check(cursor == jumped and cursor.position() == position + 1, "a jump in {name}")
  check(position_of(cursor, found) == position, "a lookup in {name}")

  if tries_a_share {
    share = jumped.range(0, position + 1).share(position, position + 1)
    check(share.list() == [found], "a share of {name}")
  }

  Console.print("{name}: {Clock.monotonic() - start}")
}

fn check_lists(name: Str, take cursor: Cursor<Int>, expected_total: Int?) {
  check_cursor(name, cursor, expected_total, (moved, list) => moved.position_of(list, ascending))
}

fn check_partitions(count: Int, kinds: Int, expected_total: Int?) {
  check_cursor(
    "partitions of {count} items of {kinds} kinds",
    partitions(items(count, kinds), ascending),
    expected_total,
    (moved, blocks) => moved.position_of(blocks, ascending),
    // For the small hands, a share would only repeat the same slow counts three more times.
    tries_a_share: count == million,
  )
}

// The last arrangements are the farthest from sorted, and a lookup has to see that they overflow.
fn check_far_lookups(kinds: Int) {
  start = Clock.monotonic()
  hand = items(million, kinds)
  backward = hand.sorted().reversed()
  orderings: Int? = permutations(hand, ascending).position_of(backward, ascending) catch _ { -1 }
  check(orderings == -1, "the last permutation of {kinds} kinds")

  all_alone = backward.map(item => [item].list())
  splits: Int? = partitions(hand, ascending).position_of(all_alone, ascending) catch _ { -1 }
  check(splits == -1, "the last partition of {kinds} kinds")
  Console.print("lookups that overflow, with {kinds} kinds: {Clock.monotonic() - start}")
}

// It looks up every item, which would never finish if a lookup went through the list.
fn check_countdown() {
  start = Clock.monotonic()
  cursor = product_as_written([List.filled_by(million, i => million - i), [1, 0]], ascending)
  check(cursor.total() == 2 * million, "the total of a countdown")
  for (tuple, position) in [([382_717, 0], 1_234_567), ([1, 0], 1_999_999)] {
    check(cursor.range(position, position + 1).first() == tuple, "a range of a countdown")
    check(cursor.position_of(tuple, ascending) == position, "a lookup in a countdown")
  }

  for i in 0..million {
    check(cursor.position_of([million - i, 1], ascending) == 2 * i, "each lookup in a countdown")
  }

  Console.print("a countdown in written order: {Clock.monotonic() - start}")
}

fn main() {
  different = items(million, million)
  two_kinds = items(million, 2)
  check_lists("permutations of different items", permutations(different, ascending), none)
  check_lists("permutations of two kinds", permutations(two_kinds, ascending), none)
  check_lists(
    "permutations of one odd item",
    permutations(items(million, 1) + [1], ascending),
    million + 1,
  )
  check_lists("triples", combinations(different, 3, ascending), 166_666_166_667_000_000)
  check_lists("halves of different items", combinations(different, million / 2, ascending), none)
  check_lists("halves of two kinds", combinations(two_kinds, million / 2, ascending), 500_001)
  check_lists("halves of 30 kinds", combinations(items(million, 30), million / 2, ascending), none)
  check_lists(
    "a product of long lists",
    product([different, different], ascending),
    million * million,
  )
  check_lists(
    "a product of many lists",
    product(List.filled(million, items(2, 2)), ascending),
    none,
  )
  check_lists(
    "long lists in written order",
    product_as_written([different.map(i => i * 7_919 % million), two_kinds], ascending),
    2 * million,
  )
  check_lists(
    "many lists in written order",
    product_as_written(List.filled(million, items(2, 2).reversed()), ascending),
    none,
  )
  check_countdown()
  check_lists("subsets of different items", power_set(different, ascending), none)
  check_lists("subsets of two kinds", power_set(two_kinds, ascending), 500_001 * 500_001)

  for kinds in [1, 2, 26, million] { check_partitions(million, kinds, none) }
  for kinds in [2, 26, million] { check_far_lookups(kinds) }

  // These totals were worked out separately, by the method of count_by_blocks in the tests.
  check_partitions(2 * 57, 2, 7_401_128_951_588_598_137)
  check_partitions(3 * 23, 3, 2_561_406_294_365_372_446)
  check_partitions(3 * 24, 3, none)
  check_partitions(4 * 13, 4, 872_107_985_264_188_311)
  check_partitions(4 * 14 - 1, 4, 6_949_517_787_430_165_442)
  check_partitions(4 * 14, 4, none)
}
