import combinatorics {
  combinations, partitions, permutations, power_set, product, product_as_written,
}
import random
import ./brute_force { Card, by_rank, cards, hands_in_every_order }
import ./checks { ascending, expect_sequence, ignoring_case, numbers }

// Checks all six sequences of a hand. `before` has to order the cards by rank.
fn expect_brute_force(hand: List<Card>, before: fn(Card, Card) -> Bool) {
  expect_sequence(permutations(hand, before), brute_force.permutations(hand))
  for size in 0..=hand.size {
    expect_sequence(combinations(hand, size, before), brute_force.combinations(hand, size))
  }

  lists = [hand, hand.reversed()]
  expect_sequence(product(lists, before), brute_force.product(lists))
  expect_sequence(product_as_written(lists, before), brute_force.product_as_written(lists))
  expect_sequence(power_set(hand, before), brute_force.power_set(hand))
  expect_sequence(partitions(hand, before), brute_force.partitions(hand))
}

test "up to five items match brute force, whatever order they come in" {
  for hand in hands_in_every_order(5) { expect_brute_force(hand, by_rank) }
}

type Rank = Int where 0 <= it <= 4

test "seven items in a random order match brute force" (ranks: [Rank; 7]) {
  expect_brute_force(cards(ranks.map(rank => Int(rank))), by_rank)
}

test "a comparison written with <= gives every sequence just as < does" {
  for hand in hands_in_every_order(4) + [cards([2, 1, 2, 1, 3])] {
    expect_brute_force(hand, (a, b) => a.rank <= b.rank)
  }
}

// Long lists are sorted by another algorithm than short ones.
test "equal items keep their order in a long hand, with < or <=" (seed: u64) {
  var rng = random.new(seed)
  hand = cards(List.filled_by(300, _ => rng.below(7)))
  sorted = numbers(7).flat_map(rank => hand.filter(card => card.rank == rank))
  expect permutations(hand, by_rank).first() == sorted
  expect permutations(hand, (a, b) => a.rank <= b.rank) == permutations(hand, by_rank)
}

test "equal items are used in the order that they were given" {
  words: List<Text> = ["b", "A", "a"]
  expect permutations(words, ignoring_case).map(list => list.join("")) == ["Aab", "Aba", "bAa"]
  expect combinations(words, 2, ignoring_case).map(list => list.join("")) == ["Aa", "Ab"]
  expect product<Text>([words], ignoring_case).map(list => list.join("")) == ["A", "b"]
}

test "the comparison sets the order" {
  expect power_set([1, 2], (a, b) => a > b).list() == [[], [2], [2, 1], [1]]
}

fn is_shorter(a: List<Int>, b: List<Int>) -> Bool { a.size < b.size }

test "the items may be lists that are compared by their lengths" {
  items: List<List<Int>> = [[1, 2], [], [3, 4], [5]]
  pairs = combinations(items, 2, is_shorter)
  expect_sequence(pairs, [[[], [5]], [[], [1, 2]], [[5], [1, 2]], [[1, 2], [3, 4]]])
  expect pairs.position_of([[8, 9], [7]], is_shorter) == 2
}

// Each bit of `answers` says whether one of five items is before another.
fn is_before(answers: u32, a: Int, b: Int) -> Bool { ((answers >> (5 * a + b)) & 1) == 1 }

test "a comparison that contradicts itself loses no items, and jumps still work" (answers: u32) {
  items = numbers(5)

  orderings = permutations(items, (a, b) => is_before(answers, a, b))
  expect (copy orderings).all(list => list.sorted() == items)
  expect (copy orderings).count() > 0
  expect_sequence(orderings, (copy orderings).list())

  for size in 0..=5 {
    choices = combinations(items, size, (a, b) => is_before(answers, a, b))
    expect (copy choices).all(list => list.size == size and Set.of(list).size == size)
    expect (copy choices).count() > 0
    expect_sequence(choices, (copy choices).list())
  }

  pairs = product([items, items.reversed()], (a, b) => is_before(answers, a, b))
  expect (copy pairs).count() > 0
  expect_sequence(pairs, (copy pairs).list())

  written = product_as_written([items, items.reversed()], (a, b) => is_before(answers, a, b))
  expect (copy written).list().sorted() == (copy pairs).list().sorted()
  expect_sequence(written, (copy written).list())

  subsets = power_set(items, (a, b) => is_before(answers, a, b))
  expect (copy subsets).any(list => list.sorted() == items)
  expect_sequence(subsets, (copy subsets).list())

  splits = partitions(items, (a, b) => is_before(answers, a, b))
  expect (copy splits).all(blocks => blocks.flat_map(block => copy block).sorted() == items)
  expect (copy splits).count() > 0
  expect_sequence(splits, (copy splits).list())
}

// Its answer is unspecified, but it mustn't panic, or give a position that the sequence lacks.
test "a lookup survives a comparison that isn't the cursor's" (answers: u32, ranks: [Rank; 5]) {
  items = ranks.map(rank => Int(rank))
  for cursor in [
    permutations(items, ascending),
    combinations(items, 3, ascending),
    product([items, items], ascending),
    product_as_written([items, items], ascending),
    power_set(items, ascending),
  ] {
    for list in copy cursor {
      position = cursor.position_of(list, (a, b) => is_before(answers, a, b))
      if position is some(found) { expect 0 <= found < cursor.total() }
    }
  }

  splits = partitions(items, ascending)
  for blocks in copy splits {
    position = splits.position_of(blocks, (a, b) => is_before(answers, a, b))
    if position is some(found) { expect 0 <= found < splits.total() }
  }
}

// These answers are unspecified. They're here so that README.md's warnings stay true.
test "a NaN under <, or another comparison, isn't refused, and gives what README.md warns of" {
  expect product([[3.0, F64.nan(), 1.0, 2.0]], (a, b) => a < b).list() == [[3.0], [2.0]]

  written = product_as_written([[3.0, 1.0, 2.0]], (a, b) => a < b)
  expect written.position_of([F64.nan()], (a, b) => a < b) == 1
  expect written.position_of([3.0], (a, b) => a > b) is none
}
