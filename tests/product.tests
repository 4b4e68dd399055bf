import combinatorics { Overflow, product }
import ./brute_force { by_rank, hands }
import ./checks {
  Position, ascending, expect_sequence, expect_step_matches_jump, last_position, numbers,
}

test "the last list changes fastest, and an item may be in several lists" {
  expect product([[2, 1, 2], [1, 3]], ascending).list() == [[1, 1], [1, 3], [2, 1], [2, 3]]
}

test "products match brute force" {
  expect_sequence(product([], by_rank), [[]])
  for a in hands(3) {
    expect_sequence(product([a], by_rank), brute_force.product([a]))
    for b in hands(3) {
      for c in hands(3) {
        expect_sequence(product([a, b, c], by_rank), brute_force.product([a, b, c]))
      }
    }
  }
}

test "an empty list empties a product that would have overflowed" {
  expect_sequence(product(List.filled(100, numbers(2)) + [numbers(0)], ascending), [])
}

test "a total of exactly the largest Int fits, and its end can be reached" {
  var cursor = product([7, 7, 73, 127, 337, 92_737, 649_657].map(size => numbers(size)), ascending)
  expect cursor.total() == Int.max_value()
  cursor.jump_to(last_position - 1)
  expect cursor.next() == [6, 6, 72, 126, 336, 92_736, 649_656]
  expect cursor.next() is none
  cursor.jump_to(last_position)
  expect cursor.next() is none
}

test "a total of one more than the largest Int overflows, and its last tuple can be reached" {
  var cursor = product(List.filled(63, numbers(2)), ascending)
  expect cursor.total() fails Overflow {}
  cursor.jump_to(last_position)
  expect cursor.next() == List.filled(63, 1)
  expect cursor.next() is none
}

test "stepping through a product goes on beyond the last position that fits" {
  var cursor = product(List.filled(64, numbers(2)), ascending)
  cursor.jump_to(last_position)
  expect cursor.next() == [0] + List.filled(63, 1)
  expect cursor.next() == [1] + List.filled(63, 0)
}

test "far into a product, a step matches a jump" (sizes: List<u8>, position: Position) {
  lists = List.filled(63, numbers(2)) + sizes.map(size => numbers(Int(size % 5) + 1))
  expect_step_matches_jump(product(lists, ascending), position)
}
