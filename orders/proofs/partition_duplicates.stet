// Why the two rules in `may_join` leave out every duplicate, and nothing else.

part of partitions

// Compares two blocks by how many they have of the first run, then of the second, and so on.
spec fn is_at_least(a: [Int], b: [Int]) -> Bool {
  if b.size == 0 { return true }
  a.size > 0 and (a[0] < b[0] or (a[0] == b[0] and is_at_least(a[1..], b[1..])))
}

proof fn at_least_is_transitive(a: [Int], b: [Int], c: [Int]) {
  claim if is_at_least(a, b) and is_at_least(b, c) { is_at_least(a, c) }

  if a.size > 0 and b.size > 0 and c.size > 0 { at_least_is_transitive(a[1..], b[1..], c[1..]) }
}

proof fn at_least_its_prefix(block: [Int], prefix: [Int]) {
  require prefix.is_prefix_of(block)
  claim is_at_least(block, prefix)

  if prefix.size > 0 { at_least_its_prefix(block[1..], prefix[1..]) }
}

// A smaller block can catch up by one item, but can't overtake.
proof fn one_item_never_overtakes(a: [Int], b: [Int], end: Int) {
  require is_at_least(a, b), a != b, every held in a { held <= end }
  claim is_at_least(a, b + [end])

  if b.size > 0 and a[0] == b[0] { one_item_never_overtakes(a[1..], b[1..], end) }
}

proof fn later_runs_never_catch_up(block: [Int], prefix: [Int], end: Int) {
  require prefix.is_prefix_of(block), block.size == prefix.size or block[prefix.size] > end
  claim not is_at_least(block, prefix + [end])

  if prefix.size > 0 { later_runs_never_catch_up(block[1..], prefix[1..], end) }
}

proof fn blocks_hold_earlier_items(runs: Runs, block_of: [Int], block: Int) {
  require block_of.size < runs.ends.size
  decreases block_of.size
  claim every held in dealt_to(runs.ends, block_of, block) { held <= runs.ends[block_of.size] }

  if block_of.size > 0 {
    blocks_hold_earlier_items(runs, block_of[..block_of.size - 1], block)
  }
}

// A block keeps what it had after `shared` items, and what it gains comes from the later ones.
proof fn blocks_only_grow(ends: [Int], block_of: [Int], shared: Int, block: Int, end: Int) {
  require 0 <= shared <= block_of.size <= ends.size

  spec earlier = dealt_to(ends, block_of[..shared], block)
  spec whole = dealt_to(ends, block_of, block)

  decreases block_of.size

  claim earlier.is_prefix_of(whole)
  claim if every item in shared..block_of.size { block_of[item] != block or ends[item] > end } {
    whole.size == earlier.size or whole[earlier.size] > end
  }

  if shared < block_of.size {
    blocks_only_grow(ends, block_of[..block_of.size - 1], shared, block, end)
  }
}

proof fn stays_at_least(ends: [Int], block_of: [Int], shared: Int, block: Int, bar: [Int]) {
  require 0 <= shared <= block_of.size <= ends.size
  require is_at_least(dealt_to(ends, block_of[..shared], block), bar)
  claim is_at_least(dealt_to(ends, block_of, block), bar)

  earlier = dealt_to(ends, block_of[..shared], block)
  whole = dealt_to(ends, block_of, block)
  blocks_only_grow(ends, block_of, shared, block, 0)
  at_least_its_prefix(whole, earlier)
  at_least_is_transitive(whole, earlier, bar)
}

proof fn next_block_is_no_greater(runs: Runs, deal: [Int], block: Int) {
  require is_deal(runs, deal), block >= 0
  decreases deal.size
  claim is_at_least(dealt_to(runs.ends, deal, block), dealt_to(runs.ends, deal, block + 1))

  if deal.last() is some(joined) {
    earlier = deal[..deal.size - 1]
    a = dealt_to(runs.ends, earlier, block)
    b = dealt_to(runs.ends, earlier, block + 1)
    next_block_is_no_greater(runs, earlier, block)
    stays_at_least(runs.ends, deal, earlier.size, block, b)
    if joined == block + 1 { one_item_never_overtakes(a, b, runs.ends[earlier.size]) }
  }
}

proof fn blocks_descend(runs: Runs, deal: [Int], block: Int, later: Int) {
  require is_deal(runs, deal), 0 <= block <= later

  spec first = dealt_to(runs.ends, deal, block)

  decreases later

  claim is_at_least(first, dealt_to(runs.ends, deal, later))

  if block == later {
    at_least_its_prefix(first, first)
  } else {
    blocks_descend(runs, deal, block, later - 1)
    next_block_is_no_greater(runs, deal, later - 1)
    at_least_is_transitive(
      first,
      dealt_to(runs.ends, deal, later - 1),
      dealt_to(runs.ends, deal, later),
    )
  }
}

proof fn a_run_never_goes_back(runs: Runs, deal: [Int], item: Int) {
  require is_whole_deal(runs, deal), 0 <= item < deal.size
  decreases deal.size - item
  claim every later in item..runs.ends[item] { deal[later] >= deal[item] }

  if item + 1 < runs.ends[item] { a_run_never_goes_back(runs, deal, item + 1) }
}

// Once an item has passed a block by, that block never becomes what the item would have made it.
proof fn passed_block_stays_below(runs: Runs, deal: [Int], item: Int, block: Int) {
  require is_whole_deal(runs, deal), 0 <= item < deal.size, block < deal[item]

  spec earlier = dealt_to(runs.ends, deal[..item], block)
  claim not is_at_least(dealt_to(runs.ends, deal, block), earlier + [runs.ends[item]])

  a_run_never_goes_back(runs, deal, item)
  blocks_only_grow(runs.ends, deal, item, block, runs.ends[item])
  later_runs_never_catch_up(dealt_to(runs.ends, deal, block), earlier, runs.ends[item])
}

// Nor does any other block reach that bar, unless it already had.
proof fn no_block_reaches_the_bar(runs: Runs, deal: [Int], item: Int, passed: Int, block: Int) {
  require is_whole_deal(runs, deal), 0 <= item < deal.size, 0 <= passed < deal[item], block >= 0

  spec bar = dealt_to(runs.ends, deal[..item], passed) + [runs.ends[item]]
  claim if is_at_least(dealt_to(runs.ends, deal, block), bar) {
    is_at_least(dealt_to(runs.ends, deal[..item], block), bar)
  }

  a = dealt_to(runs.ends, deal[..item], block)
  b = dealt_to(runs.ends, deal[..item], passed)
  if block >= passed {
    passed_block_stays_below(runs, deal, item, passed)
    blocks_descend(runs, deal, passed, block)
    at_least_is_transitive(dealt_to(runs.ends, deal, passed), dealt_to(runs.ends, deal, block), bar)
  } else if a == b {
    // An equal block was passed by too.
    passed_block_stays_below(runs, deal, item, block)
  } else {
    prefix_of_a_deal(runs, deal, item)
    blocks_hold_earlier_items(runs, deal[..item], block)
    one_item_never_overtakes(a, b, runs.ends[item])
  }
}

// Take the block that `earlier` makes where the two first differ as a bar. Then `earlier` ends with
// more blocks at or above that bar than the deal does.
proof fn a_deal_repeats_nothing(runs: Runs, deal: [Int], earlier: [Int]) {
  require is_whole_deal(runs, deal)
  claim not repeats(runs, deal, earlier)

  if repeats(runs, deal, earlier) {
    item = shared_length(earlier, deal)
    passed = earlier[item]
    bar = dealt_to(runs.ends, deal[..item], passed) + [runs.ends[item]]
    ours = blocks_of(runs, deal)
    theirs = blocks_of(runs, earlier)

    passed_block_stays_below(runs, deal, item, passed)
    at_least_its_prefix(bar, bar)
    stays_at_least(runs.ends, earlier, item + 1, passed, bar)
    prove every block in 0..ours.size {
      if is_at_least(ours[block], bar) { is_at_least(theirs[block], bar) }
    } by {
      no_block_reaches_the_bar(runs, deal, item, passed, block)
      stays_at_least(runs.ends, earlier, item, block, bar)
    }

    more_reach_the_bar(ours, theirs, bar, passed)
  }
}

proof fn more_reach_the_bar(ours: [List<Int>], theirs: [List<Int>], bar: [Int], extra: Int) {
  require ours.size == theirs.size, 0 <= extra < ours.size
  require every i, block in ours {
    if is_at_least(block, bar) { is_at_least(theirs[i], bar) }
  }

  require is_at_least(theirs[extra], bar), not is_at_least(ours[extra], bar)
  claim not is_permutation(theirs, ours)

  as_many_reach_the_bar(ours.with_item_at(extra, theirs[extra]), theirs, bar)
}

proof fn as_many_reach_the_bar(ours: [List<Int>], theirs: [List<Int>], bar: [Int]) {
  require ours.size == theirs.size
  require every i, block in ours {
    if is_at_least(block, bar) { is_at_least(theirs[i], bar) }
  }

  claim ours.count(block => is_at_least(block, bar))
    <= theirs.count(block => is_at_least(block, bar))

  if ours.size > 0 { as_many_reach_the_bar(ours[1..], theirs[1..], bar) }
}

// If two assignments give a pair of blocks the same later items, those blocks stay equal.
proof fn same_items_follow(
  ends: [Int],
  a: [Int],
  a_block: Int,
  b: [Int],
  b_block: Int,
  shared: Int,
) {
  require 0 <= shared <= ends.size, a.size == ends.size, b.size == ends.size
  require dealt_to(ends, a[..shared], a_block) == dealt_to(ends, b[..shared], b_block)
  require every item in shared..ends.size { (a[item] == a_block) == (b[item] == b_block) }
  decreases ends.size - shared
  claim dealt_to(ends, a, a_block) == dealt_to(ends, b, b_block)

  if shared < ends.size { same_items_follow(ends, a, a_block, b, b_block, shared + 1) }
}

// An item that goes before an equal one could swap places with it.
proof fn swapping_equal_items(runs: Runs, block_of: [Int], item: Int) {
  require is_assignment(runs, block_of), 0 < item < block_of.size
  require runs.ends[item - 1] == runs.ends[item], block_of[item] < block_of[item - 1]
  claim any earlier: List<Int> { repeats(runs, block_of, earlier) }

  swapped = block_of.with_item_at(item - 1, block_of[item]).with_item_at(item, block_of[item - 1])
  prove every block in 0..runs.ends.size {
    dealt_to(runs.ends, swapped, block) == dealt_to(runs.ends, block_of, block)
  } by {
    same_items_follow(runs.ends, swapped, block, block_of, block, item + 1)
  }

  // So the swap makes the same partition.
  prove blocks_of(runs, swapped) == blocks_of(runs, block_of)
}

// If an item joins the second of two equal blocks, they could swap all that they get from then on.
proof fn swapping_equal_blocks(runs: Runs, block_of: [Int], item: Int) {
  require is_assignment(runs, block_of), 0 <= item < block_of.size, block_of[item] > 0

  spec second = block_of[item]

  require dealt_to(runs.ends, block_of[..item], second)
    == dealt_to(runs.ends, block_of[..item], second - 1)

  claim any earlier: List<Int> { repeats(runs, block_of, earlier) }

  swapped = block_of[..item] + block_of[item..].map(block => partner(block, second))
  prove every block in 0..runs.ends.size {
    dealt_to(runs.ends, swapped, block) == dealt_to(runs.ends, block_of, partner(block, second))
  } by {
    same_items_follow(runs.ends, swapped, block, block_of, partner(block, second), item)
  }

  blocks = blocks_of(runs, block_of)
  prove blocks_of(runs, swapped)
    == blocks.with_item_at(second - 1, blocks[second]).with_item_at(second, blocks[second - 1])
}

spec fn partner(block: Int, second: Int) -> Int {
  if block == second { second - 1 } else if block == second - 1 { second } else { block }
}

// Finds the first item that breaks a rule, and makes the swap that the rule stands for.
proof fn others_are_repeats(runs: Runs, block_of: [Int], item: Int) {
  require is_assignment(runs, block_of), not is_deal(runs, block_of)
  require 0 <= item <= block_of.size, is_deal(runs, block_of[..item])
  decreases block_of.size - item
  claim any earlier: List<Int> { repeats(runs, block_of, earlier) }

  if may_join(runs, block_of[..item], block_of[item]) {
    others_are_repeats(runs, block_of, item + 1)
  } else if item > 0
      and runs.ends[item - 1] == runs.ends[item]
      and block_of[item] < block_of[item - 1] {
    swapping_equal_items(runs, block_of, item)
  } else {
    swapping_equal_blocks(runs, block_of, item)
  }
}
