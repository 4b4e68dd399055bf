import combinatorics { Overflow, combinations }
import sim
import tasks
import ./brute_force { by_rank, hands }
import ./checks {
  Position, ascending, expect_sequence, expect_step_matches_jump, last_position, numbers,
}

test "equal items make no extra combinations" {
  expect combinations([2, 1, 3, 1], 2, ascending).list() == [[1, 1], [1, 2], [1, 3], [2, 3]]
}

test "combinations match brute force" {
  for hand in hands(8) {
    for size in 0..=hand.size + 1 {
      expect_sequence(combinations(hand, size, by_rank), brute_force.combinations(hand, size))
    }
  }
}

test "asking for far too many items gives no combinations" {
  expect_sequence(combinations([1, 2], 1 << 50, ascending), [])
}

test "a negative size panics" {
  sim.allow_panics(1)
  size = each(-1, Int.min_value())
  expect tasks.isolated(() => combinations([1, 2], size, ascending)) fails tasks.StopReport {
    reason: :panic,
    ..,
  }
}

test "a total of combinations is exact up to the last one that fits" {
  expect combinations(numbers(66), 33, ascending).total() == 7_219_428_434_016_265_740
  expect combinations(numbers(67), 33, ascending).total() fails Overflow {}

  // Smaller combinations of these items overflow.
  expect combinations(numbers(1000), 994, ascending).total() == 1_368_173_298_991_500

  triples = numbers(120).map(n => n / 3)
  for size in [30, 90] {
    expect combinations(triples, size, ascending).total() == 5_939_952_347_121_601_328
  }

  for size in 31..90 {
    expect combinations(triples, size, ascending).total() fails Overflow {}
  }
}

test "steps and jumps among combinations work when the total overflows" {
  var cursor = combinations(numbers(1000), 10, ascending)
  cursor.jump_to(last_position)
  expect cursor.next() == [0, 1, 61, 114, 248, 351, 500, 627, 694, 865]
  expect cursor.next() == [0, 1, 61, 114, 248, 351, 500, 627, 694, 866]
}

test "far into the combinations, a step matches a jump" (
  extra: List<u8>,
  more: u8,
  position: Position,
) {
  items = numbers(70) + extra.map(n => Int(n % 100))
  size = 35 + Int(more) % (extra.size + 1)
  expect_step_matches_jump(combinations(items, size, ascending), position)
}
