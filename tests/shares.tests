import combinatorics {
  BadRange, BadShare, Bounds, Cursor, OutOfRange, Overflow, combinations, partitions, permutations,
  power_set, product, product_as_written,
}
import tasks
import ./any_cursor { AnyCursor }
import ./brute_force { by_rank, hands }
import ./checks { Position, ascending, from_one_to, last_position, numbers }

fn noon() -> Cursor<Char> { permutations("noon".char_list(), (a, b) => a < b) }

fn bounds(start: Int, end: Int) -> Bounds { Bounds { start, end } }

test "the larger shares come first, wherever the original stands" {
  var original = noon()
  for _ in 0..each(0, 3) { _ = original.next() }
  expect numbers(4).map(i => original.share(i, 4).bounds())
    == [bounds(0, 2), bounds(2, 4), bounds(4, 5), bounds(5, 6)]
}

test "a share keeps to its bounds, and counts from the beginning of the whole sequence" {
  var share = noon().share(1, 4)
  expect share.position() == 2 and share.next() == "noon".char_list()
  expect share.position() == 3 and share.next() == "onno".char_list()
  expect share.position() == 4 and share.next() is none
  expect share.position() == 4 and share.total() == 6

  for position in [1, 5] { expect share.jump_to(position) fails OutOfRange { position } }
  share.jump_to(3)
  expect share.next() == "onno".char_list()

  expect share.range(3, 4).list() == ["onno".char_list()]
  expect share.range(3, 5) fails BadRange { start: 3, end: 5 }
}

test "a jump to the end of a share is accepted, though the next share has what was looked up" {
  var share = permutations([1, 2, 3], ascending).share(0, 2)
  expect share.position_of([2, 3, 1], ascending) == 3
  expect share.jump_to(3) succeeds
  expect share.next() is none
}

test "a share may be empty" {
  var last = noon().share(7, 8)
  expect last.bounds() == bounds(6, 6) and last.next() is none

  nothing = product([numbers(2), numbers(0)], ascending)
  expect nothing.share(0, 3).bounds() == bounds(0, 0) and nothing.share(0, 3).count() == 0
  expect nothing.range(0, 1) fails BadRange { start: 0, end: 1 }
}

test "a share that doesn't exist is refused, even if the total overflows" {
  (index, count) = each((4, 4), (-1, 4), (0, 0), (-2, -1), (0, Int.min_value()))
  items = numbers(each(3, 30))
  expect noon().share(index, count) fails BadShare { index, count }
  expect permutations(items, ascending).share(index, count) fails BadShare { index, count }
  expect partitions(items, ascending).share(index, count) fails BadShare { index, count }
}

test "a share of a long sequence can be shared again" {
  share = product(List.filled(39, numbers(3)), ascending).share(9, 10)
  expect share.bounds() == bounds(3_647_299_637_717_078_641, 4_052_555_153_018_976_267)
  expect share.share(1, 2).bounds() == bounds(3_849_927_395_368_027_454, 4_052_555_153_018_976_267)
}

test "when the total overflows, only a range can be shared" {
  whole = permutations(from_one_to(21), ascending)
  expect whole.bounds() fails Overflow {}
  expect whole.share(0, 2) fails Overflow {}

  share = whole.range(1_000_000_000_000_000_000, 1_000_000_000_000_000_010).share(2, 3)
  expect share.position() == 1_000_000_000_000_000_007 and (copy share).count() == 3
  expect share.first()
    == [1, 10, 6, 5, 12, 18, 9, 15, 8, 19, 11, 20, 14, 4, 7, 21, 3, 17, 16, 13, 2]

  splits = partitions(numbers(30), ascending)
  expect splits.share(0, 2) fails Overflow {}
  expect splits.range(10, 20).share(2, 3).bounds() == bounds(17, 20)
}

test "there can be as many shares as the largest Int" {
  all = power_set(numbers(64), ascending).range(0, last_position)
  expect all.share(0, 1) == all
  expect all.share(last_position - 1, last_position).list() == [[0, 62]]
  expect noon().share(last_position - 1, last_position).bounds() == bounds(6, 6)
}

test "neighboring shares meet, and the earlier is the same size or one larger" (
  a: Position,
  b: Position,
  c: Position,
  d: Position,
) {
  whole = power_set(numbers(64), ascending).range(min(a, b), max(a, b))
  (index, count) = (min(c, d), max(c, d) + 1)
  sizes = [0, index, count - 1].map(i => size_of(whole.share(i, count).bounds()))
  expect sizes[0] >= sizes[1] >= sizes[2] >= sizes[0] - 1

  next_start = if index + 1 < count { whole.share(index + 1, count).position() } else { max(a, b) }
  expect whole.share(0, count).position() == min(a, b)
  expect whole.share(index, count).bounds().end == next_start
}

fn size_of(range: Bounds) -> Int { range.end - range.start }

fn expect_shares<C: AnyCursor of Copy + Equal>(whole: C, count: Int, expected: [C.Item]) {
  expect numbers(count).flat_map(i => whole.share(i, count).list()) == expected
  for i in 0..count {
    share = whole.share(i, count)
    expect numbers(3).flat_map(j => share.share(j, 3).list()) == (copy share).list()
  }
}

test "taken in order, the shares give what brute force does" {
  count = each(1, 2, 3, 7, 60)
  for hand in hands(5) {
    expect_shares(permutations(hand, by_rank), count, brute_force.permutations(hand))
    expect_shares(combinations(hand, 2, by_rank), count, brute_force.combinations(hand, 2))
    expect_shares(product([hand, hand], by_rank), count, brute_force.product([hand, hand]))
    expect_shares(power_set(hand, by_rank), count, brute_force.power_set(hand))
    expect_shares(partitions(hand, by_rank), count, brute_force.partitions(hand))

    lists = [hand, hand.reversed()]
    expect_shares(product_as_written(lists, by_rank), count, brute_force.product_as_written(lists))
  }
}

test "workers can take their shares of one cursor at the same time" {
  whole = partitions(numbers(6), ascending)
  found = tasks.map(numbers(4), worker => whole.share(worker, 4).list())
  expect found.flat_map(share => copy share) == (copy whole).list()
}

test "workers can look up their shares of a product in written order at the same time" {
  whole = product_as_written([[2, 0, 1], [5, 9, 7, 3]], ascending)
  found = tasks.map(numbers(4), worker => {
    share = whole.share(worker, 4)
    (copy share).list().map(tuple => share.position_of(tuple, ascending) else -1)
  })

  expect found.flat_map(positions => copy positions) == numbers(12)
}
