// What every kind of cursor has to do, and the items and comparisons that the tests share.

import combinatorics { Cursor, OutOfRange }
import ./any_cursor { AnyCursor }

pub const last_position = Int.max_value()

// A position that has another after it.
pub type Position = Int where 0 <= it < last_position

// How many times an item repeats, in a hand whose partitions are quick to count.
pub type Copies = Int where 0 <= it <= 5

pub fn numbers(count: Int) -> List<Int> { List.filled_by(count, i => i) }

pub fn from_one_to(last: Int) -> List<Int> { numbers(last).map(n => n + 1) }

// Returns `copies[0]` zeros, `copies[1]` ones, and so on.
pub fn repeated(copies: [Int]) -> List<Int> {
  numbers(copies.size).flat_map(item => List.filled(copies[item], item))
}

pub fn ascending(a: Int, b: Int) -> Bool { a < b }

pub fn descending(a: Int, b: Int) -> Bool { a > b }

pub fn ignoring_case(a: Str, b: Str) -> Bool { a.lower_ascii() < b.lower_ascii() }

// Looks up the arrangement that's written on this line, in a cursor that ignores case.
pub fn find(cursor: Cursor<Str>, line: Str) -> Int? {
  cursor.position_of(line.words().list(), ignoring_case)
}

// Checks a new cursor's steps, positions and total, and a jump to each position, against the whole
// sequence.
pub fn expect_sequence<C: AnyCursor of Copy + Equal>(start: C, expected: [C.Item]) {
  var stepped = copy start, jumped = copy start
  for position in 0..=expected.size {
    jumped.jump_to(position)
    expect jumped == stepped and stepped.position() == position

    if not C.is_slow_to_count or [0, expected.size / 2, expected.size].has(position) {
      expect stepped.total() == expected.size
      for refused in [Int.min_value(), -1, expected.size + 1, last_position] {
        expect jumped.jump_to(refused) fails OutOfRange { position: refused }
        expect jumped == stepped
      }
    }

    expect stepped.next() == expected.get(position)
  }

  expect stepped.next() is none and stepped.total() == expected.size
  expect stepped.position() == expected.size
  jumped.jump_to(0)
  expect jumped == start
}

// For a sequence that's too long to list, checks that a step leads to where the next jump does.
pub fn expect_step_matches_jump<T: Copy + Equal>(start: Cursor<T>, position: Int) {
  var stepped = copy start, jumped = copy start
  stepped.jump_to(position)
  expect stepped.next() is not none
  jumped.jump_to(position + 1)
  expect jumped == stepped and stepped.position() == position + 1
}

pub fn arrangement_at<T: Copy>(start: Cursor<T>, position: Int) -> List<T>? {
  var cursor = copy start
  cursor.jump_to(position)
  cursor.next()
}
