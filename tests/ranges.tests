import combinatorics {
  BadRange, Bounds, OutOfRange, Overflow, combinations, partitions, permutations, power_set,
  product, product_as_written,
}
import ./any_cursor { AnyCursor }
import ./brute_force { by_rank, hands }
import ./checks { ascending, descending, from_one_to, last_position, numbers }

// Every range of a sequence, including the empty ones.
fn all_bounds(total: Int) -> List<Bounds> {
  numbers(total + 1).flat_map(end => numbers(end + 1).map(start => Bounds { start, end }))
}

// Checks each range's steps, jumps and own ranges against that part of the whole sequence.
fn expect_ranges<C: AnyCursor of Copy + Equal>(take original: C, expected: [C.Item]) {
  expect original.bounds() == Bounds { start: 0, end: expected.size }
  expect original.range(0, expected.size + 1) fails BadRange { .. }

  for bounds in all_bounds(expected.size) {
    Bounds { start, end } = bounds
    _ = original.next()  // It makes no difference where the original stands.
    var stepped = original.range(start, end), jumped = copy stepped
    for position in start..=end {
      jumped.jump_to(position)
      for refused in [start - 1, end + 1] {
        expect jumped.jump_to(refused) fails OutOfRange { position: refused }
      }

      expect jumped == stepped and stepped.position() == position
      expect stepped.range(start, position) == original.range(start, position)
      expect stepped.next() == expected[..end].get(position)
    }

    expect stepped.position() == end and stepped.bounds() == bounds
    expect stepped.total() == expected.size
    expect stepped.range(start - 1, end) fails BadRange { .. }
    expect stepped.range(start, end + 1) fails BadRange { .. }
    stepped.jump_to(start)
    expect (take stepped).list() == expected[start..end]
  }
}

test "every range of up to four items matches that part of brute force" {
  for hand in hands(4) {
    expect_ranges(permutations(hand, by_rank), brute_force.permutations(hand))
    for size in 0..=hand.size + 1 {
      expect_ranges(combinations(hand, size, by_rank), brute_force.combinations(hand, size))
    }

    expect_ranges(product([hand, hand], by_rank), brute_force.product([hand, hand]))
    expect_ranges(power_set(hand, by_rank), brute_force.power_set(hand))
    expect_ranges(partitions(hand, by_rank), brute_force.partitions(hand))

    lists = [hand, hand.reversed()]
    expect_ranges(product_as_written(lists, by_rank), brute_force.product_as_written(lists))
  }
}

test "a range that's backward or outside the bounds is refused" {
  (start, end) = each((3, 2), (-1, 2), (0, 7), (7, 7), (Int.min_value(), last_position))
  expect permutations([1, 2, 2, 1], ascending).range(start, end) fails BadRange { start, end }
  expect partitions([1, 2, 3], ascending).range(start, end) fails BadRange { start, end }
}

test "a range of partitions finishes at its end" {
  var range = partitions(["a", "a", "b"], (a, b) => a < b).range(1, 3)
  expect range.next() == [["b", "a"], ["a"]]
  expect range.next() == [["b"], ["a", "a"]]
  expect range.next() is none
}

test "ranges work up to the largest Int when the total overflows" {
  subsets = power_set(numbers(64), ascending)
  expect subsets.bounds() fails Overflow {}
  expect subsets.range(-1, 0) fails BadRange { .. }

  var range = subsets.range(last_position - 1, last_position)
  expect range.bounds() == Bounds { start: last_position - 1, end: last_position }
  expect range.total() fails Overflow {}
  expect range.next() == [0, 62] and range.next() is none
  expect range.position() == last_position
}

test "ranges of partitions work up to the largest Int when the total overflows" {
  var whole = partitions(numbers(30), ascending)
  expect whole.bounds() fails Overflow {}
  expect whole.range(-1, 0) fails BadRange { .. }

  var range = whole.range(last_position - 1, last_position)
  expect range.bounds() == Bounds { start: last_position - 1, end: last_position }
  expect range.total() fails Overflow {}
  whole.jump_to(last_position - 1)
  expect range.next() == whole.next() and range.next() is none
  expect range.position() == last_position
}

test "a range of the whole sequence equals its one share, but not the new cursor" {
  orderings = permutations([1, 2, 3], ascending)
  expect orderings.range(0, 6) != orderings and orderings.range(0, 6) == orderings.share(0, 1)

  splits = partitions([1, 2, 3], ascending)
  expect splits.range(0, 5) != splits and splits.range(0, 5) == splits.share(0, 1)
}

test "a range and a lookup of partitions go by the cursor's comparison" {
  cursor = partitions([1, 1, 2, 3], descending)
  expect cursor.total() == 11
  expect cursor.range(4, 7).list() == [[[3, 1, 1], [2]], [[3, 1], [2, 1]], [[3, 1], [2], [1]]]
  expect cursor.position_of([[1, 2], [1, 3]], descending) == 5
}

fn step_past_last_position<C: AnyCursor>(edit cursor: C) {
  cursor.jump_to(last_position)
  expect cursor.next() is not none
  expect cursor.position() fails Overflow {}
}

fn expect_empty_last_range<C: AnyCursor>(cursor: C) {
  var range = cursor.range(last_position, last_position)
  expect range.position() == last_position and range.next() is none
  expect range.share(1, 3).bounds() == Bounds { start: last_position, end: last_position }
}

test "a cursor of subsets still gives ranges once its position has overflowed" {
  var original = power_set(from_one_to(64), ascending)
  step_past_last_position(edit original)
  expect original.range(2, 4).position() == 2
  expect original.range(2, 4).list() == [[1, 2], [1, 2, 3]]
  expect_empty_last_range(original)
  expect original.next() == [1, 64]
}

test "a cursor of partitions still gives ranges once its position has overflowed" {
  var original = partitions(from_one_to(30), ascending)
  step_past_last_position(edit original)
  expect original.range(1, 2).position() == 1
  expect original.range(1, 2).list() == [[from_one_to(29), [30]]]
  expect_empty_last_range(original)
}
