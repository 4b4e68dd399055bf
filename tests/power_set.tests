import combinatorics { Overflow, power_set }
import ./brute_force { by_rank, hands }
import ./checks {
  Position, ascending, expect_sequence, expect_step_matches_jump, last_position, numbers,
}

test "each subset comes just before the ones that extend it" {
  expect power_set([2, 1, 1], ascending).list() == [[], [1], [1, 1], [1, 1, 2], [1, 2], [2]]
}

test "power sets match brute force" {
  for hand in hands(8) {
    expect_sequence(power_set(hand, by_rank), brute_force.power_set(hand))
  }
}

test "a total of subsets is exact up to the last one that fits" {
  expect power_set(numbers(62), ascending).total() == 1 << 62
  expect power_set(numbers(63), ascending).total() fails Overflow {}
  expect power_set(numbers(78).map(n => n / 2), ascending).total() == 4_052_555_153_018_976_267
  expect power_set(numbers(79).map(n => n / 2), ascending).total() == 8_105_110_306_037_952_534
  expect power_set(numbers(80).map(n => n / 2), ascending).total() fails Overflow {}
}

test "steps and jumps among subsets work when the total overflows" {
  // After the empty subset come the 2^63 that have the first item.
  var cursor = power_set(numbers(64), ascending)
  cursor.jump_to(last_position)
  expect cursor.next() == [0, 62, 63]
  expect cursor.next() == [0, 63]
  expect cursor.next() == [1]
}

test "far into the subsets, a step matches a jump" (extra: List<u8>, position: Position) {
  items = numbers(63) + extra.map(n => Int(n % 70))
  expect_step_matches_jump(power_set(items, ascending), position)
}
