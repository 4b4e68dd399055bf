import combinatorics { Bounds, Cursor, OutOfRange, Overflow, product, product_as_written }
import random
import ./brute_force { by_rank, cards, hands_in_every_order }
import ./checks {
  arrangement_at, ascending, descending, expect_sequence, find, ignoring_case, last_position,
  numbers,
}

const options = ["linux macos freebsd", "release debug", "ipv6 ipv4"]

fn lists_of(lines: [Str]) -> List<List<Str>> { lines.map(line => line.words().list()) }

fn written(lines: [Str]) -> Cursor<Str> { product_as_written(lists_of(lines), ignoring_case) }

fn lines_of(take cursor: Cursor<Str>) -> List<Text> { (take cursor).map(list => list.join(" ")) }

test "each list goes from first to last, and the last list changes fastest" {
  lines = lines_of(written(options))
  expect written(options).total() == 12 and lines.size == 12
  expect lines[..3] == ["linux release ipv6", "linux release ipv4", "linux debug ipv6"]
  expect lines[11] == "freebsd debug ipv4"
  expect find(product(lists_of(options), ignoring_case), "linux release ipv6") == 7
}

test "shares, lookups and jumps go by the written order" {
  var whole = written(options)
  share = whole.share(2, 5)
  expect share.bounds() == Bounds { start: 6, end: 8 }
  expect lines_of(share) == ["macos debug ipv6", "macos debug ipv4"]
  expect find(share, "freebsd release ipv4") == 9
  expect find(share, "aix release ipv6") is none and find(share, "linux release") is none

  whole.jump_to(12)
  expect whole.next() is none
  expect whole.jump_to(13) fails OutOfRange { position: 13 }
}

test "an item at the end of the first list comes after all the others" {
  longer = written(["linux macos freebsd aix", "release debug", "ipv6 ipv4"])
  expect longer.total() == 16
  expect find(longer, "freebsd release ipv4") == 9 and find(longer, "aix release ipv6") == 12
}

test "each list has its own order, even if they have equal items" {
  cursor = written(["b A", "a B"])
  expect lines_of(cursor) == ["b a", "b B", "A a", "A B"]
  expect find(cursor, "a A") == 2
}

test "the two products of sorted lists give the same tuples, but their cursors aren't equal" {
  lists: List<List<Int>> = [[1, 2], [3, 4]]
  expect_sequence(product(lists, ascending), [[1, 3], [1, 4], [2, 3], [2, 4]])
  expect_sequence(product_as_written(lists, ascending), [[1, 3], [1, 4], [2, 3], [2, 4]])
  expect product(lists, ascending) != product_as_written(lists, ascending)
  expect product(lists[..0], ascending) != product_as_written(lists[..0], ascending)
}

test "a descending comparison reverses the sorted product, and leaves the written one" {
  lists: List<List<Int>> = [[2, 3, 1, 3], [4, 5]]
  as_written = product_as_written(lists, descending)
  expect_sequence(as_written, [[2, 4], [2, 5], [3, 4], [3, 5], [1, 4], [1, 5]])
  expect as_written.position_of([1, 4], descending) == 4

  sorted = product(lists, descending)
  expect_sequence(sorted, [[3, 5], [3, 4], [2, 5], [2, 4], [1, 5], [1, 4]])
  expect sorted.position_of([1, 4], descending) == 5
}

test "a repeated item stays where it was first written" {
  expect lines_of(written(["c B C a b"])) == ["c", "B", "a"]
}

test "== and != aren't refused, and keep only the first item of each list" {
  lists = lists_of(options)
  expect lines_of(product_as_written(lists, (a, b) => a == b)) == ["linux release ipv6"]
  expect lines_of(product_as_written(lists, (a, b) => a != b)) == ["linux release ipv6"]
  expect product_as_written(lists, (a, b) => a < b).total() == 12
}

test "no lists give one empty arrangement, and an empty list gives none" {
  expect_sequence(written([]), [[]])
  expect find(written([]), "") == 0

  expect_sequence(written(["b a", ""]), [])
  expect find(written(["b a", ""]), each("b", "b a")) is none
  expect_sequence(product_as_written(List.filled(100, numbers(2)) + [numbers(0)], ascending), [])
}

test "jumps, steps and lookups in written order work when the total overflows" {
  var cursor = product_as_written(List.filled(40, [2, 0, 1].list()), ascending)
  expect cursor.total() fails Overflow {}
  cursor.jump_to(last_position)
  for digits in [
    "1210002200211102201021202210112020112110",
    "1210002200211102201021202210112020112111",
  ] {
    expect cursor.next() == digits.bytes.map(digit => Int(digit - '0'))
  }

  expect cursor.position_of(List.filled(40, 0), ascending) == 6_078_832_729_528_464_400
  expect cursor.position_of(List.filled(40, 1), ascending) fails Overflow {}
  expect cursor.position_of(List.filled(39, 1) + [3], ascending) is none
}

const built_early = product_as_written([[2, 1]], ascending)

test "a product in written order can be a constant" { expect_sequence(built_early, [[2], [1]]) }

test "products in written order match nested loops" {
  for a in hands_in_every_order(3) {
    for b in hands_in_every_order(3) {
      for c in hands_in_every_order(2) {
        lists = [a, b, c]
        expect_sequence(product_as_written(lists, by_rank), brute_force.product_as_written(lists))
      }
    }
  }
}

test "adding to the first list moves nothing, even if the new items repeat old ones" {
  for hand in hands_in_every_order(5) {
    longer = product_as_written([hand, hand.reversed()], by_rank)
    for size in 0..hand.size {
      shorter = product_as_written([copy hand[..size], hand.reversed()], by_rank)
      for position, tuple in shorter.list() {
        expect arrangement_at(longer, position) == tuple
        expect longer.position_of(tuple, by_rank) == position
      }
    }
  }
}

// Long lists are sorted by another algorithm than short ones.
test "a long list with repeats keeps its order, and only its items are found" (seed: u64) {
  var rng = random.new(seed)
  hand = cards(List.filled_by(300, _ => rng.below(200)))
  cursor = product_as_written([hand], by_rank)
  expected = brute_force.product_as_written([hand])
  expect (copy cursor).list() == expected
  for rank in -1..=200 {
    expect cursor.position_of(cards([rank]), by_rank)
      == expected.find_where(tuple => tuple[0].rank == rank)
  }
}
