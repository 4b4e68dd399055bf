import combinatorics { OutOfRange, Overflow, partitions }
import ./brute_force { by_rank, cards, hands }
import ./checks { Copies, Position, ascending, expect_sequence, last_position, numbers, repeated }

test "partitions go from one block to a block for each item" {
  expect partitions([3, 1, 2], ascending).list()
    == [[[1, 2, 3]], [[1, 2], [3]], [[1, 3], [2]], [[1], [2, 3]], [[1], [2], [3]]]
}

test "the rarest items are dealt first" {
  expect partitions([1, 1, 2], ascending).list()
    == [[[2, 1, 1]], [[2, 1], [1]], [[2], [1, 1]], [[2], [1], [1]]]
}

test "partitions match brute force" {
  for hand in hands(7) {
    expect_sequence(partitions(hand, by_rank), brute_force.partitions(hand))
  }
}

test "a refused jump leaves a partition cursor where it was" {
  var cursor = partitions([1, 2, 3], ascending)
  cursor.jump_to(3)
  position = each(-1, 6, last_position)
  expect cursor.jump_to(position) fails OutOfRange { position }
  expect cursor.next() == [[1], [2, 3]]
}

test "a copy of a partition cursor moves by itself" {
  var original = partitions([1, 2], ascending), other = copy original
  expect other.next() == [[1, 2]] and other.next() == [[1], [2]]
  expect original.next() == [[1, 2]]
}

test "removing duplicates early doesn't change what brute force gives" {
  for hand in hands(7) {
    expect brute_force.pruned_partitions(hand) == brute_force.partitions(hand)
  }
}

test "the partitions of 9 to 30 items match brute force" {
  shapes: List<List<Int>> = [
    [30],
    [20, 1],
    [8, 8],
    [12, 4],
    [4, 4, 4],
    [6, 2, 4],
    [3, 3, 3, 3],
    [4, 1, 3, 2],
    [2, 2, 2, 2, 2],
    [1, 7, 1, 1, 1],
    [2, 1, 1, 3, 1, 1],
  ]
  hand = cards(repeated(shapes[each(0..shapes.size)]))
  expected = brute_force.pruned_partitions(hand)

  var stepped = partitions(hand, by_rank), jumped = copy stepped
  expect stepped.total() == expected.size
  for position in 0..=expected.size {
    // A jump costs far more than a step, so only some are tried.
    if position % 37 == 0 or position >= expected.size - 1 {
      jumped.jump_to(position)
      expect jumped.jump_to(expected.size + 1) fails OutOfRange { .. }
      expect jumped == stepped
    }

    expect stepped.next() == expected.get(position)
  }
}

test "a total of partitions is exact up to the last one that fits" {
  // These are the Bell number B(25), the partition number p(405), and term 14 of OEIS A020555.
  expect partitions(numbers(25), ascending).total() == 4_638_590_332_229_999_353
  expect partitions(repeated([405]), ascending).total() == 9_147_679_068_859_117_602
  expect partitions(repeated(List.filled(14, 2)), ascending).total() == 1_419_799_938_299_929_267

  expect partitions(numbers(26), ascending).total() fails Overflow {}
  expect partitions(repeated([406]), ascending).total() fails Overflow {}
  expect partitions(repeated(List.filled(15, 2)), ascending).total() fails Overflow {}
}

test "a total of partitions is exact up to the longest run that fits after a few rare items" {
  // These were worked out separately, by the method of count_by_blocks.
  expect partitions(repeated([1, 361]), ascending).total() == 8_949_418_236_434_085_683
  expect partitions(repeated([2, 329]), ascending).total() == 8_841_947_236_245_318_561
  expect partitions(repeated([1, 1, 321]), ascending).total() == 9_139_433_214_315_924_307

  expect partitions(repeated([1, 362]), ascending).total() fails Overflow {}
  expect partitions(repeated([2, 330]), ascending).total() fails Overflow {}
  expect partitions(repeated([1, 1, 322]), ascending).total() fails Overflow {}
}

test "a total of partitions that overflows is found without a long search" {
  for items in [numbers(5000), repeated([5000]), repeated([2000, 1, 2000])] {
    expect partitions(items, ascending).total() fails Overflow {}
  }
}

// Counts partitions another way, as change is counted: each possible block is a coin, and an amount
// is a number whose digits are the copies of each item.
fn count_by_blocks(copies: [Int]) -> Int {
  radix = 2 * (copies.max() else 0) + 1  // The sum of two amounts never carries.
  var amounts: List<Int> = [0]
  for most in copies {
    amounts = amounts.flat_map(high => numbers(most + 1).map(low => high * radix + low))
  }

  var ways = Map.of(amounts, amount => (amount, Int(amount == 0)))
  for block in amounts[1..] {
    for amount in amounts {
      if ways.has(amount + block) { ways[amount + block] += ways[amount] }
    }
  }

  ways[amounts[amounts.size - 1]]
}

test "totals too large for brute force match a count by blocks" (
  a: Copies,
  b: Copies,
  c: Copies,
  d: Copies,
) {
  expect partitions(repeated([a, b, c, d]), ascending).total() == count_by_blocks([a, b, c, d])
}

test "totals of five to eight kinds of item match a count by blocks" {
  shapes: List<List<Int>> = [
    [3, 3, 3, 3, 3],
    [1, 2, 3, 4, 5],
    [2, 2, 2, 2, 2, 3],
    [1, 1, 1, 1, 1, 20],
    [1, 1, 1, 1, 1, 2, 2, 3],
  ]
  copies = shapes[each(0..shapes.size)]
  expect partitions(repeated(copies), ascending).total() == count_by_blocks(copies)
}

// Only many copies of several items make wide groups of equal blocks that later items can split.
test "totals of items with many copies each match a count by blocks" {
  shapes: List<List<Int>> = [[10, 10], [24, 25], [2, 15, 16], [10, 10, 11]]
  copies = shapes[each(0..shapes.size)]
  expect partitions(repeated(copies), ascending).total() == count_by_blocks(copies)
}

test "the last partition has a block for each item" {
  items = repeated(each(List.filled(25, 1), List.filled(14, 2), [3, 4, 4, 30]))
  var cursor = partitions(items, ascending)
  cursor.jump_to(cursor.total() - 1)
  expect cursor.next() == items.map(item => [item].list())
  expect cursor.next() is none
}

test "steps and jumps among partitions work when the total overflows" {
  var cursor = partitions(numbers(30), ascending)
  cursor.jump_to(last_position)
  expect cursor.next() == [
    [0, 1, 2, 3, 4, 7, 29],
    [5, 6],
    [8, 14, 16, 22],
    [9, 23, 24],
    [10, 15, 25],
    [11, 17, 28],
    [12],
    [13],
    [18, 19, 27],
    [20],
    [21, 26],
  ]
  expect cursor.next() == [
    [0, 1, 2, 3, 4, 7],
    [5, 6, 29],
    [8, 14, 16, 22],
    [9, 23, 24],
    [10, 15, 25],
    [11, 17, 28],
    [12],
    [13],
    [18, 19, 27],
    [20],
    [21, 26],
  ]
}

fn expect_steps_match_jump(items: [Int], position: Int, steps: Int) {
  var stepped = partitions(items, ascending), jumped = copy stepped
  stepped.jump_to(position)
  for _ in 0..steps { expect stepped.next() is not none }
  jumped.jump_to(position + steps)
  expect jumped == stepped
}

test "anywhere among repeated items, steps match a jump" (
  a: Copies,
  b: Copies,
  c: Copies,
  d: Copies,
  seed: Position,
) {
  items = repeated([a, b, c, d, 7])
  total = partitions(items, ascending).total()
  position = seed % total
  expect_steps_match_jump(items, position, min(200, total - position))
}

test "far into the partitions, a step matches a jump" (a: Copies, b: Copies, position: Position) {
  expect_steps_match_jump(numbers(30) + repeated([a, b]), position, 1)
}
