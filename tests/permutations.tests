import combinatorics { Overflow, permutations }
import ./brute_force { by_rank, hands }
import ./checks {
  Position, arrangement_at, ascending, expect_sequence, expect_step_matches_jump, last_position,
  numbers,
}

test "a word's anagrams come once each, in dictionary order" {
  anagrams = permutations(["n", "o", "o", "n"], (a, b) => a < b).map(letters => letters.join(""))
  expect anagrams == ["nnoo", "nono", "noon", "onno", "onon", "oonn"]
}

test "permutations match brute force" {
  for hand in hands(6) {
    expect_sequence(permutations(hand, by_rank), brute_force.permutations(hand))
  }
}

test "a copy of a cursor moves by itself" {
  var original = permutations([1, 2, 3], (a, b) => a < b)
  _ = original.next()
  var other = copy original
  expect other == original
  expect other.next() == [1, 3, 2] and other.next() == [2, 1, 3]
  expect other != original
  expect original.next() == [1, 3, 2]
}

test "a finished cursor stays finished" {
  var cursor = permutations([7], (a, b) => a < b)
  expect cursor.next() == [7]
  expect cursor.next() is none and cursor.next() is none
}

test "a total of permutations is exact up to the last one that fits" {
  expect permutations(numbers(20), ascending).total() == 2_432_902_008_176_640_000
  expect permutations(numbers(21), ascending).total() fails Overflow {}

  // These totals fit, though the factorials in their formula don't.
  expect permutations(numbers(66).map(n => n % 2), ascending).total() == 7_219_428_434_016_265_740
  expect permutations(numbers(67).map(n => n % 2), ascending).total() fails Overflow {}
  expect permutations(List.filled(1000, 0) + [1], ascending).total() == 1001
}

test "steps and jumps among permutations work when the total overflows" {
  var cursor = permutations(numbers(22), ascending)
  cursor.jump_to(last_position)
  expect cursor.next()
    == [0, 4, 17, 18, 13, 2, 21, 12, 5, 14, 6, 10, 20, 3, 16, 9, 11, 1, 8, 7, 19, 15]
  expect cursor.next()
    == [0, 4, 17, 18, 13, 2, 21, 12, 5, 14, 6, 10, 20, 3, 16, 9, 11, 1, 8, 15, 7, 19]
}

test "the last permutation is the items in reverse" {
  cursor = permutations(numbers(20), ascending)
  expect arrangement_at(cursor, cursor.total() - 1) == numbers(20).reversed()
  expect arrangement_at(cursor, cursor.total()) is none
}

test "far into the permutations, a step matches a jump" (extra: List<u8>, position: Position) {
  items = numbers(70).map(n => n % 2) + extra.map(n => Int(n % 8))
  expect_step_matches_jump(permutations(items, ascending), position)
}
