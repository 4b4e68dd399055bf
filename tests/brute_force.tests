// The slow and obvious way to list each sequence: make every arrangement as if all the items were
// different, and then remove the duplicates. It shares no code with the package.

// Cards compare by rank alone. The serial number shows which of several equal cards was used.
pub data Card { rank: Int, serial: Int }

pub fn by_rank(a: Card, b: Card) -> Bool { a.rank < b.rank }

pub fn cards(ranks: [Int]) -> List<Card> {
  List.filled_by(ranks.size, serial => Card { rank: ranks[serial], serial })
}

// Returns a hand for each way that up to `most` cards can tie, with the high cards first.
pub fn hands(most: Int) -> List<List<Card>> {
  var all: List<List<Int>> = [[]], longest: List<List<Int>> = [[0]]
  for _ in 0..most {
    all.extend(longest)
    longest = longest.flat_map(ranks => [[ranks[0]] + ranks, [ranks[0] + 1] + ranks].list())
  }

  all.map(ranks => cards(ranks))
}

// Returns the same hands, each in every order that can be told apart by rank.
pub fn hands_in_every_order(most: Int) -> List<List<Card>> {
  hands(most).flat_map(hand => permutations(hand))
}

fn ranks_of(hand: [Card]) -> List<Int> { hand.map(card => card.rank) }

// Keeps the first of each set of duplicates.
fn distinct(all: [List<Card>]) -> List<List<Card>> {
  var seen = Set<List<Int>>()
  all.filter(hand => seen.add(ranks_of(hand)))
}

// Also sorts what's left into dictionary order.
fn distinct_in_order(all: [List<Card>]) -> List<List<Card>> {
  distinct(all).sorted_by(hand => ranks_of(hand))
}

fn all_orderings(hand: [Card]) -> List<List<Card>> {
  if hand.is_empty() { return [[]] }

  var all = List<List<Card>>()
  for i, card in hand {
    for rest in all_orderings(hand[..i] + hand[i + 1..]) { all.push([card] + rest) }
  }

  all
}

pub fn permutations(hand: [Card]) -> List<List<Card>> { distinct_in_order(all_orderings(hand)) }

fn all_subsets(hand: [Card]) -> List<List<Card>> {
  var all: List<List<Card>> = [[]]
  for card in hand.sorted_by(card => card.rank) { all.append(all.map(subset => subset + [card])) }
  all
}

pub fn combinations(hand: [Card], size: Int) -> List<List<Card>> {
  distinct_in_order(all_subsets(hand).filter(subset => subset.size == size))
}

fn all_tuples(lists: [List<Card>]) -> List<List<Card>> {
  var all: List<List<Card>> = [[]]
  for list in lists {
    all = all.flat_map(tuple => list.map(card => tuple + [card]))
  }

  all
}

pub fn product(lists: [List<Card>]) -> List<List<Card>> { distinct_in_order(all_tuples(lists)) }

pub fn product_as_written(lists: [List<Card>]) -> List<List<Card>> { distinct(all_tuples(lists)) }

pub fn power_set(hand: [Card]) -> List<List<Card>> { distinct_in_order(all_subsets(hand)) }

pub fn partitions(hand: [Card]) -> List<List<List<Card>>> {
  var all: List<List<List<Card>>> = [[]]
  for card in rarest_first(hand) { all = in_every_block(all, card) }
  distinct_partitions(all)
}

// Gives the same list, but removes duplicates after each card, so it can take a much larger hand.
// Whatever a duplicate could grow into, the original grows into first.
pub fn pruned_partitions(hand: [Card]) -> List<List<List<Card>>> {
  var all: List<List<List<Card>>> = [[]]
  for card in rarest_first(hand) { all = distinct_partitions(in_every_block(all, card)) }
  all
}

fn rarest_first(hand: [Card]) -> List<Card> {
  hand.sorted_by(card => (hand.count(other => other.rank == card.rank), card.rank))
}

fn in_every_block(all: [List<List<Card>>], card: Card) -> List<List<List<Card>>> {
  all.flat_map(blocks => List.filled_by(blocks.size + 1, i => with_card(blocks, i, card)))
}

fn distinct_partitions(all: [List<List<Card>>]) -> List<List<List<Card>>> {
  var seen = Set<List<List<Int>>>()
  all.filter(blocks => seen.add(blocks.map(block => ranks_of(block).sorted()).sorted()))
}

fn with_card(blocks: [List<Card>], block: Int, card: Card) -> List<List<Card>> {
  var grown = copy blocks
  if block == grown.size { grown.push([card]) } else { grown[block].push(card) }
  grown
}
