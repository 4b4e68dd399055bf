import combinatorics { Overflow, partitions, power_set, product }
import ./checks { ascending, from_one_to, last_position, numbers }

test "a position overflows after the largest Int, and stepping goes on" {
  var cursor = power_set(from_one_to(64), ascending)
  cursor.jump_to(last_position)
  expect cursor.position() == last_position
  expect cursor.next() == [1, 63, 64]
  expect cursor.position() fails Overflow {}
  expect cursor.next() == [1, 64]
  expect cursor.position() fails Overflow {}

  cursor.jump_to(5)
  expect cursor.position() == 5
}

test "a partition's position overflows after the largest Int, and stepping goes on" {
  var cursor = partitions(numbers(30), ascending)
  cursor.jump_to(last_position - 1)
  expect cursor.next() is not none and cursor.position() == last_position
  for _ in 0..2 {
    expect cursor.next() is not none
    expect cursor.position() fails Overflow {}
  }

  cursor.jump_to(5)
  expect cursor.position() == 5
}

test "a finished cursor's position is the total, and overflows if that does" {
  var fits = product([7, 7, 73, 127, 337, 92_737, 649_657].map(size => numbers(size)), ascending)
  fits.jump_to(last_position - 1)
  expect fits.next() is not none and fits.next() is none
  expect fits.position() == last_position

  var one_more = product(List.filled(63, numbers(2)), ascending)
  one_more.jump_to(last_position)
  expect one_more.next() is not none and one_more.next() is none
  expect one_more.position() fails Overflow {}
}
