import combinatorics {
  Overflow, combinations, permutations, power_set, product, product_as_written,
}
import ./brute_force { Card, by_rank, cards, hands }
import ./checks {
  Position, arrangement_at, ascending, find, from_one_to, ignoring_case, last_position, numbers,
}

test "a permutation is found by items that are equal to its own" {
  cursor = permutations(["b", "A", "a"], ignoring_case)
  expect find(cursor, "a B A") == 1
  expect find(cursor, "a b b") is none and find(cursor, "a b") is none
}

test "a combination or a subset may be given in any order" {
  pairs = combinations(["a", "a", "b"], 2, ignoring_case)
  expect find(pairs, "b a") == 1 and find(pairs, "b b") is none

  subsets = power_set(["a", "a", "b"], ignoring_case)
  expect find(subsets, "") == 0 and find(subsets, "b a") == 4
}

test "each of a product's items has to come from its own list" {
  cursor = product([["a", "b"], ["x", "y"]], ignoring_case)
  expect find(cursor, "b x") == 2 and find(cursor, "x b") is none
}

test "a share finds an arrangement outside its bounds" {
  share = permutations(["n", "o", "o", "n"], ignoring_case).share(1, 4)
  expect find(share, "o o n n") == 5 and find(share, "n n o o") == 0
}

// Every list of up to `most` cards with ranks from -1 to 4. Their serial numbers are their own.
fn all_lists(most: Int) -> List<List<Card>> {
  var all: List<List<Int>> = [[]], longest: List<List<Int>> = [[]]
  for _ in 0..most {
    longest = longest.flat_map(ranks => numbers(6).map(rank => ranks + [rank - 1]))
    all.extend(longest)
  }

  all.map(ranks => cards(ranks))
}

fn search(sequence: [List<Card>], wanted: [Card]) -> Int? {
  ranks = wanted.map(card => card.rank)
  sequence.find_where(list => list.map(card => card.rank) == ranks)
}

fn expect_lookups(hand: List<Card>, before: fn(Card, Card) -> Bool) {
  orderings = permutations(hand, before)
  subsets = power_set(hand, before)
  pairs = combinations(hand, 2, before)
  lists = [hand, cards([3, 1]), hand]
  tuples = product(lists, before)
  written = product_as_written(lists, before)

  all_orderings = brute_force.permutations(hand)
  all_subsets = brute_force.power_set(hand)
  all_pairs = brute_force.combinations(hand, 2)
  all_tuples = brute_force.product(lists)
  all_written = brute_force.product_as_written(lists)
  for list in all_lists(hand.size + 1) {
    sorted = list.sorted_by(card => card.rank)
    expect orderings.position_of(list, before) == search(all_orderings, list)
    expect subsets.position_of(list, before) == search(all_subsets, sorted)
    expect pairs.position_of(list, before) == search(all_pairs, sorted)
    expect tuples.position_of(list, before) == search(all_tuples, list)
    expect written.position_of(list, before) == search(all_written, list)
  }
}

test "any short list is where a search of brute force finds it, or else is absent" {
  for hand in hands(4) { expect_lookups(hand, by_rank) }
}

test "a lookup with <= is the same as one with <" {
  for hand in hands(3) { expect_lookups(hand, (a, b) => a.rank <= b.rank) }
}

test "a position that overflows can be told from an absent arrangement" {
  subsets = power_set(from_one_to(64), ascending)
  expect subsets.position_of([1, 63, 64], ascending) == last_position
  expect subsets.position_of([1, 64], ascending) fails Overflow {}
  expect subsets.position_of([2, 65], ascending) is none

  backward = numbers(80).reversed()
  tuples = product(List.filled(80, numbers(80)), ascending)
  choices = combinations(numbers(160), 80, ascending)
  for cursor in [permutations(numbers(80), ascending), tuples] {
    expect cursor.position_of(backward, ascending) fails Overflow {}
    expect cursor.position_of(backward[..79] + [80], ascending) is none
  }

  expect choices.position_of(numbers(160)[80..], ascending) fails Overflow {}
  expect choices.position_of(numbers(161)[81..], ascending) is none
}

test "a position is exact when the total overflows" {
  items = from_one_to(21)
  expect permutations(items, ascending).position_of([2, 1] + items[2..], ascending)
    == 2_432_902_008_176_640_000
}

test "far into a sequence of lists, a lookup undoes a jump" (extra: List<u8>, position: Position) {
  items = numbers(80).map(n => n % 70) + extra.map(n => Int(n % 90))
  for cursor in [
    permutations(items, ascending),
    permutations(items.map(n => n % 3), ascending),
    product(items.map(n => numbers(n % 4 + 2)), ascending),
    product_as_written(items.map(n => [n % 5] + numbers(n % 4 + 2)), ascending),
  ] {
    expect arrangement_at(cursor, position) is some(list)
      and cursor.position_of(list, ascending) == position
  }

  for cursor in [combinations(items, 40, ascending), power_set(items, ascending)] {
    expect arrangement_at(cursor, position) is some(list)
      and cursor.position_of(list.reversed(), ascending) == position
  }
}
