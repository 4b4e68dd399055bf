import combinatorics { partitions }
import ./brute_force { by_rank, hands }
import ./checks { ascending }

test "partitions go from one block to a block for each item" {
  expect partitions([3, 1, 2], ascending).list()
    == [[[1, 2, 3]], [[1, 2], [3]], [[1, 3], [2]], [[1], [2, 3]], [[1], [2], [3]]]
}

test "the rarest items are dealt first" {
  expect partitions([1, 1, 2], ascending).list()
    == [[[2, 1, 1]], [[2, 1], [1]], [[2], [1, 1]], [[2], [1], [1]]]
}

test "partitions match brute force" {
  for hand in hands(7) {
    expect partitions(hand, by_rank).list() == brute_force.partitions(hand)
  }
}
