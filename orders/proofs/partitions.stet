part of partitions

// Whether each item from `first` on is in the first block that it may join.
spec fn takes_lowest_from(runs: Runs, block_of: [Int], first: Int) -> Bool {
  first >= 0 and every item in first..block_of.size {
    every block in 0..block_of[item] { not may_join(runs, block_of[..item], block) }
  }
}

// Whether each item from `first` on opens a block.
spec fn opens_blocks_from(runs: Runs, block_of: [Int], first: Int) -> Bool {
  first >= 0 and every item in first..block_of.size {
    dealt_to(runs.ends, block_of[..item], block_of[item]).size == 0
  }
}

proof fn dealing_an_item(ends: [Int], block_of: [Int], block: Int) {
  require block_of.size < ends.size
  claim dealt_to(ends, block_of + [block], block)
    == dealt_to(ends, block_of, block) + [ends[block_of.size]]
  claim every other: Int {
    other == block or dealt_to(ends, block_of + [block], other) == dealt_to(ends, block_of, other)
  }
}

proof fn prefix_of_a_deal(runs: Runs, block_of: [Int], item: Int) {
  require is_deal(runs, block_of), 0 <= item < block_of.size
  decreases block_of.size
  claim is_deal(runs, block_of[..item]) and may_join(runs, block_of[..item], block_of[item])

  if item + 1 < block_of.size { prefix_of_a_deal(runs, block_of[..block_of.size - 1], item) }
}

proof fn blocks_open_in_order(runs: Runs, block_of: [Int], block: Int, later: Int) {
  require is_deal(runs, block_of)
  decreases block_of.size
  claim if 0 <= block <= later and block_of.has(later) {
    block_of.has(block) and later < block_of.size
  }

  if block_of.size > 0 {
    blocks_open_in_order(runs, block_of[..block_of.size - 1], block, later)
    blocks_open_in_order(runs, block_of[..block_of.size - 1], min(block, later - 1), later - 1)
  }
}

proof fn only_the_last_block_can_empty(runs: Runs, block_of: [Int], block: Int) {
  require is_deal(runs, block_of), block >= 0
  claim block_of.has(block) or every used in block_of { used < block }
}

proof fn lowest_blocks_come_first(runs: Runs, deal: [Int], other: [Int], shared: Int) {
  require is_whole_deal(runs, other), deal.size == other.size, takes_lowest_from(runs, deal, shared)
  claim if shared_length(other, deal) >= shared { not has_lower_indexes(other, deal) }
}

proof fn new_blocks_come_last(runs: Runs, deal: [Int], other: [Int], shared: Int) {
  require is_whole_deal(runs, other),
    is_whole_deal(runs, deal),
    opens_blocks_from(runs, deal, shared)
  claim if shared_length(deal, other) >= shared { not has_lower_indexes(deal, other) }

  item = shared_length(deal, other)
  if shared <= item < other.size {
    prefix_of_a_deal(runs, deal, item)
    prefix_of_a_deal(runs, other, item)
    blocks_open_in_order(runs, other[..item], deal[item], other[item] - 1)
  }
}

// `from` is the last deal that has this item in its block, and `to` is the first that has it in the
// next block that it may join.
proof fn step_skips_nothing(runs: Runs, from: [Int], to: [Int], item: Int) {
  require is_whole_deal(runs, from), is_whole_deal(runs, to), 0 <= item < from.size
  require from[..item] == to[..item], from[item] < to[item]
  require every block in from[item] + 1..to[item] { not may_join(runs, from[..item], block) }
  require opens_blocks_from(runs, from, item + 1), takes_lowest_from(runs, to, item + 1)
  claim is_next(runs, from, to)

  prove every other: List<Int> {
    if is_whole_deal(runs, other) {
      not (has_lower_indexes(from, other) and has_lower_indexes(other, to))
    }
  } by {
    new_blocks_come_last(runs, from, other, item + 1)
    lowest_blocks_come_first(runs, to, other, item + 1)
    prefix_of_a_deal(runs, other, item)
  }
}
