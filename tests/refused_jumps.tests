import combinatorics { OutOfRange, partitions, permutations }
import ./checks { ascending }

// Returns what a caller who catches the failure would print, or none if the jump is accepted.
fn refusal(jump: fn() fails OutOfRange) -> Text? {
  jump() catch OutOfRange(refused) { return "{refused}" }
  none
}

test "a share doesn't say that another share's position is outside the sequence" {
  var share = permutations([1, 2, 3], ascending).share(0, 2)
  expect share.next() == [1, 2, 3]
  expect refusal(() => share.jump_to(5)) == "position 5 is outside the cursor's bounds"
  expect share.next() == [1, 3, 2]
}

test "a whole cursor refuses in the same words" {
  var whole = permutations([1, 2, 3], ascending)
  expect refusal(() => whole.jump_to(7)) == "position 7 is outside the cursor's bounds"
  expect refusal(() => whole.jump_to(-1)) == "position -1 is outside the cursor's bounds"
}

test "so does a range of partitions" {
  var range = partitions(["a", "a", "b"], (a, b) => a < b).range(1, 3)
  expect range.next() == [["b", "a"], ["a"]]
  expect refusal(() => range.jump_to(0)) == "position 0 is outside the cursor's bounds"
  expect range.next() == [["b"], ["a", "a"]]
}
