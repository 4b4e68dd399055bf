// Lets a check be written once for both types of cursor. It isn't a .tests file, since
// test/large.stet uses it too.

import combinatorics { BadRange, BadShare, Bounds, Cursor, OutOfRange, Overflow, PartitionCursor }

// Each function just calls the cursor's method of that name.
pub trait AnyCursor: Iterator + Copy + Equal {
  // Whether a total or a jump may take a long search, so that a check should make few of them.
  const is_slow_to_count: Bool

  total(self) -> Int fails Overflow
  position(self) -> Int fails Overflow
  jump_to(edit self, position: Int) fails OutOfRange
  bounds(self) -> Bounds fails Overflow
  range(self, start: Int, end: Int) -> Self fails BadRange
  share(self, index: Int, count: Int) -> Self fails BadShare | Overflow
}

pub Cursor<T: Copy + Equal> is AnyCursor {
  is_slow_to_count = false

  fn total(self) -> Int { @total() }
  fn position(self) -> Int { @position() }
  fn jump_to(edit self, position: Int) { @jump_to(position) }
  fn bounds(self) -> Bounds { @bounds() }
  fn range(self, start: Int, end: Int) -> Cursor<T> { @range(start, end) }
  fn share(self, index: Int, count: Int) -> Cursor<T> { @share(index, count) }
}

pub PartitionCursor<T: Copy + Equal> is AnyCursor {
  is_slow_to_count = true

  fn total(self) -> Int { @total() }
  fn position(self) -> Int { @position() }
  fn jump_to(edit self, position: Int) { @jump_to(position) }
  fn bounds(self) -> Bounds { @bounds() }
  fn range(self, start: Int, end: Int) -> PartitionCursor<T> { @range(start, end) }
  fn share(self, index: Int, count: Int) -> PartitionCursor<T> { @share(index, count) }
}
