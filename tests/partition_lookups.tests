import combinatorics { Overflow, PartitionCursor, partitions }
import random
import ./brute_force { Card, by_rank, cards, hands, hands_in_every_order }
import ./checks { Copies, Position, ascending, from_one_to, last_position, numbers, repeated }

// Blocks are separated by `|`.
fn find_partition(cursor: PartitionCursor<Char>, blocks: Str) -> Int? {
  cursor.position_of(blocks.split('|').map(block => block.char_list()), (a, b) => a < b)
}

test "a partition's blocks, and the items within them, may be in any order" {
  cursor = partitions("aab".char_list(), (a, b) => a < b)
  expect find_partition(cursor, "a|ab") == 1
    and find_partition(cursor, "aa|b") == 2
    and find_partition(cursor, "a|b|a") == 3
  expect find_partition(cursor.range(1, 2), "aba") == 0
    and find_partition(cursor.range(1, 2), "a|a|b") == 3

  letters = partitions("mississippi".char_list(), (a, b) => a < b)
  expect letters.total() == 6033 and find_partition(letters, "miss|iss|ippi") == 2230
}

test "blocks that aren't a partition of the cursor's items are absent" {
  cursor = partitions("aab".char_list(), (a, b) => a < b)
  expect find_partition(
    cursor,
    each("ab", "aab|", "|aab", "", "aab|a", "ab|b", "aa|c", "bb|c", "aaa"),
  ) is none
  expect cursor.position_of([], (a, b) => a < b) is none
}

test "the one partition of no items has no blocks" {
  cursor = partitions(numbers(0), ascending)
  expect cursor.position_of([], ascending) == 0
  expect cursor.position_of([[]], ascending) is none
}

fn shuffled(blocks: [List<Card>], edit rng: random.Rng) -> List<List<Card>> {
  var mixed = copy blocks
  rng.shuffle(edit mixed)
  for edit block in mixed { rng.shuffle(edit block) }
  mixed
}

test "each partition that brute force gives is found at its position, however it's shuffled" {
  var rng = random.new(1)
  for hand in hands(7)
      + hands_in_every_order(4)
      + [cards(repeated([4, 4, 4])), cards(repeated([8, 8]))] {
    cursor = partitions(hand, by_rank)
    for position, blocks in brute_force.pruned_partitions(hand) {
      expect cursor.position_of(shuffled(blocks, edit rng), by_rank) == position
    }
  }
}

test "a partition is found just when it has the cursor's ranks, with < or <=" {
  for hand in hands_in_every_order(4) {
    cursor = partitions(hand, by_rank)
    for other in hands(4) {
      is_same = other.map(card => card.rank).sorted() == hand.map(card => card.rank).sorted()
      for position, blocks in brute_force.partitions(other) {
        expected: Int? = if is_same { position } else { none }
        expect cursor.position_of(blocks, by_rank) == expected
        expect cursor.position_of(blocks, (a, b) => a.rank <= b.rank) == expected
      }
    }
  }
}

fn all_alone(items: [Int]) -> List<List<Int>> { items.map(item => [item].list()) }

test "a partition whose position overflows can be told from an absent one" {
  items = from_one_to(30)
  cursor = partitions(items, ascending)
  expect cursor.position_of([[30], copy items[..29]], ascending) == 1
  expect cursor.position_of(all_alone(items), ascending) fails Overflow {}
  expect cursor.position_of(all_alone(items[..29] + [31]), ascending) is none
}

test "the first partition that overflows is one past the largest Int" {
  var cursor =
    partitions(repeated(each(List.filled(30, 1), [500], [70, 70], List.filled(15, 2))), ascending)
  cursor.jump_to(last_position)
  expect cursor.next() is some(last) and cursor.position_of(last, ascending) == last_position

  beyond = cursor.next() else panic("the total overflows")
  expect cursor.position_of(beyond, ascending) fails Overflow {}
}

test "far into the partitions, a lookup undoes a jump" (a: Copies, b: Copies, position: Position) {
  var cursor = partitions(numbers(30) + repeated([a, b]), ascending)
  cursor.jump_to(position)
  expect cursor.next() is some(blocks)
    and cursor.position_of(blocks.reversed(), ascending) == position
}
