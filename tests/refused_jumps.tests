import combinatorics {
  Bounds, OutOfRange, combinations, partitions, permutations, power_set, product,
  product_as_written,
}
import ./checks { ascending, last_position, numbers }

// Returns what a caller who catches the failure would print, or none if the jump is accepted.
fn refusal(jump: fn() fails OutOfRange) -> Text? {
  jump() catch OutOfRange(refused) { return "{refused}" }
  none
}

test "a share doesn't say that another share's position is outside the sequence" {
  var share = permutations([1, 2, 3], ascending).share(0, 2)
  expect share.next() == [1, 2, 3]
  expect refusal(() => share.jump_to(5)) == "position 5 is outside the cursor's bounds"
  expect share.next() == [1, 3, 2]
}

test "a whole cursor says that a refused jump is outside its bounds" {
  var whole = permutations([1, 2, 3], ascending)
  expect refusal(() => whole.jump_to(7)) == "position 7 is outside the cursor's bounds"
  expect refusal(() => whole.jump_to(-1)) == "position -1 is outside the cursor's bounds"
}

test "a range of partitions says that a refused jump is outside its bounds" {
  var range = partitions(["a", "a", "b"], (a, b) => a < b).range(1, 3)
  expect range.next() == [["b", "a"], ["a"]]
  expect refusal(() => range.jump_to(0)) == "position 0 is outside the cursor's bounds"
  expect range.next() == [["b"], ["a", "a"]]
}

// Tries both sides of each end of the bounds. A jump to the end itself is accepted.
fn expect_true_refusals(bounds: Bounds, drawn: Int, jump_to: fn(Int) fails OutOfRange) {
  var positions: List<Int> = [drawn, bounds.start - 1, bounds.start, bounds.end]
  if bounds.end < last_position { positions.push(bounds.end + 1) }

  for position in positions {
    said = refusal(() => jump_to(position))
    if bounds.start <= position <= bounds.end {
      expect said is none
    } else {
      expect said == "position {position} is outside the cursor's bounds"
    }
  }
}

// If the total overflows, every position that fits is within a whole cursor's bounds.
const widest = Bounds { start: 0, end: last_position }

test "any cursor's refusal is true of its own bounds" (count: u8, index: u8, drawn: Int) {
  items = numbers(each(0, 4, 70))
  shares = Int(count) + 1
  for whole in [
    permutations(items, ascending),
    combinations(items, items.size / 2, ascending),
    product(List.filled(items.size, items), ascending),
    product_as_written(List.filled(items.size, items), ascending),
    power_set(items, ascending),
  ] {
    all = whole.bounds() catch _ { widest }
    var share = whole.range(0, all.end).share(Int(index) % shares, shares), moved = copy whole
    expect_true_refusals(share.bounds(), drawn, position => share.jump_to(position))
    expect_true_refusals(all, drawn, position => moved.jump_to(position))
  }

  var splits = partitions(items, ascending)
  all = splits.bounds() catch _ { widest }
  var share = splits.range(0, all.end).share(Int(index) % shares, shares)
  expect_true_refusals(share.bounds(), drawn, position => share.jump_to(position))
  expect_true_refusals(all, drawn, position => splits.jump_to(position))
}
