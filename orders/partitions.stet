// Set partitions, made by dealing the items one at a time into numbered blocks. Each item joins a
// block or opens the next one, and partitions come in the dictionary order of those block numbers.
// Where equal items let several deals make one partition, only the first of them is used.

part proofs/partitions, proofs/partition_duplicates

import ./dictionary_order { has_lower_indexes, shared_length }
import ./runs { Runs }

// The items that have been dealt so far.
pub type Deal {
  pub readonly block_of: List<Int> = [],
  // A block lists its items by the ends of their runs, so interchangeable blocks are equal.
  blocks: List<List<Int>> = [],
}

Deal is Equal

pub fn Deal.first(runs: Runs) -> Deal {
  claim result.is_complete(runs) and is_first(runs, result.block_of)

  var deal = Deal {}
  deal.finish(runs)
  deal
}

// Replays a deal, given each item's block number. A jump's arithmetic isn't proved, so this panics
// if the deal isn't one that stepping would make.
pub fn Deal.of(runs: Runs, block_of: [Int]) -> Deal {
  require block_of.size == runs.ends.size
  claim result.is_complete(runs) and result.block_of == block_of

  var deal = Deal {}
  for i, block in block_of {
    invariant deal.is_valid(runs) and deal.block_of == block_of[..i]

    deal.add_item(runs, max(block, deal.lowest_block(runs)))
    if deal.block_of[i] != block { panic("a jump found a deal that stepping leaves out") }
  }

  deal
}

// Changes this to the next partition, or returns false if it's the last.
pub fn Deal.advance(edit self, runs: Runs) -> Bool {
  spec was_complete = (old self).is_complete(runs)
  spec from = old @block_of

  claim if was_complete and result { @is_complete(runs) and is_next(runs, from, @block_of) }
  claim if was_complete and not result { is_last(runs, from) }

  while @block_of.pop() is some(block) {
    invariant if was_complete {
      @is_valid(runs)
        and @block_of.is_prefix_of(from)
        and opens_blocks_from(runs, from, @block_of.size)
    }

    spec slot = @block_of.size
    proof if was_complete {
      dealing_an_item(runs.ends, @block_of, block)
      only_the_last_block_can_empty(runs, @block_of, block)
    }

    @blocks[block].pop()
    if @blocks[block].is_empty() {
      @blocks.pop()  // The item had opened this block, so it has tried every place.
    } else {
      @add_item(runs, block + 1)
      @finish(runs)
      proof if was_complete { step_skips_nothing(runs, from, @block_of, slot) }
      return true
    }
  }

  prove every other: List<Int> {
    if was_complete and is_whole_deal(runs, other) { not has_lower_indexes(from, other) }
  } by {
    new_blocks_come_last(runs, from, other, 0)
  }

  false
}

pub fn Deal.arrange<T: Copy>(self, items: [T]) -> List<List<T>> {
  require items.size == @block_of.size
  claim result.size == @blocks.size
  claim every block, dealt in result { identical(dealt, dealt_to(items, @block_of, block)) }

  var blocks = List.filled(@blocks.size, List<T>())
  for i, block in @block_of {
    invariant blocks.size == @blocks.size
    invariant every number, dealt in blocks {
      identical(dealt, dealt_to(items, @block_of[..i], number))
    }

    blocks[block].push(items[i])
  }

  blocks
}

// Takes each item's block, however the `count` blocks are numbered, and returns the block numbers
// of the first deal that makes the same partition.
pub fn renumbered(runs: Runs, block_of: [Int], count: Size) -> List<Int> {
  var blocks = List.filled(count, List<Int>())
  for item, block in block_of { blocks[block].push(runs.ends[item]) }

  // A block with more of the first run goes first, then one with more of the second, and so on.
  // The extra entry puts a block after any other that has all its items and more.
  for edit block in blocks { block.push(runs.ends.size + 1) }
  blocks.sort()

  // Each run's items go to its blocks in order, so this fills each run from its end.
  var deal = List.filled(block_of.size, 0), copies_dealt = List.filled(block_of.size + 1, 0)
  for number, block in reverse blocks {
    for end in block[..block.size - 1] {
      copies_dealt[end] += 1
      deal[end - copies_dealt[end]] = number
    }
  }

  deal
}

// Deals each remaining item into the first block that it may join.
fn Deal.finish(edit self, runs: Runs) {
  spec was_valid = (old self).is_valid(runs)
  spec earlier = old @block_of

  claim if was_valid {
    @is_complete(runs)
      and earlier.is_prefix_of(@block_of)
      and takes_lowest_from(runs, @block_of, earlier.size)
  }

  while @block_of.size < runs.ends.size {
    invariant if was_valid {
      @is_valid(runs)
        and earlier.is_prefix_of(@block_of)
        and takes_lowest_from(runs, @block_of, earlier.size)
    }

    @add_item(runs, @lowest_block(runs))
  }
}

// If an item went before one that's equal to it, swapping them would give an earlier deal.
fn Deal.lowest_block(self, runs: Runs) -> Int {
  i = @block_of.size
  if i > 0 and runs.ends[i - 1] == runs.ends[i] { @block_of[i - 1] } else { 0 }
}

// Deals the next item into the first block from `lowest` on that it may join.
fn Deal.add_item(edit self, runs: Runs, lowest: Int) {
  spec earlier = old @block_of
  spec is_allowed = (old self).is_valid(runs)
    and earlier.size < runs.ends.size
    and lowest >= block_of_equal(runs, earlier)

  claim @block_of.size == earlier.size + 1
  claim if is_allowed {
    @is_valid(runs)
      and @block_of.last() is some(chosen)
      and @block_of == earlier + [chosen]
      and chosen >= lowest
      and every passed in lowest..chosen { not may_join(runs, earlier, passed) }
  }

  // Equal blocks are always neighbors, and joining any but the first would repeat a partition.
  var block = lowest
  while 0 < block < @blocks.size and @blocks[block] == @blocks[block - 1] {
    invariant block >= lowest
    invariant if is_allowed {
      every passed in lowest..block { not may_join(runs, earlier, passed) }
    }

    block += 1
  }

  proof if is_allowed { dealing_an_item(runs.ends, earlier, block) }
  if block == @blocks.size { @blocks.push([]) }
  @blocks[block].push(runs.ends[@block_of.size])
  @block_of.push(block)
}

pub spec fn Deal.is_complete(self, runs: Runs) -> Bool {
  @is_valid(runs) and @block_of.size == runs.ends.size
}

spec fn Deal.is_valid(self, runs: Runs) -> Bool {
  is_deal(runs, @block_of) and is_dealt_into(runs.ends, @block_of, @blocks)
}

// Whether each item that's been dealt is in its own block and no other, and no block is empty.
pub spec fn is_dealt_into<T: Exact>(items: [T], block_of: [Int], blocks: [List<T>]) -> Bool {
  (every block in block_of { 0 <= block < blocks.size }) and every block, dealt in blocks {
    dealt.size > 0 and identical(dealt, dealt_to(items, block_of, block))
  }
}

spec fn dealt_to<T: Exact>(items: [T], block_of: [Int], block: Int) -> List<T> {
  claim if block_of.size <= items.size { (result.size > 0) == block_of.has(block) }

  if not (0 < block_of.size <= items.size) { return [] }
  last = block_of.size - 1
  earlier = dealt_to(items, block_of[..last], block)
  if block_of[last] == block { earlier + [items[last]] } else { earlier }
}

// The next item may not go before an equal item, or join a block that equals the one before it.
spec fn may_join(runs: Runs, block_of: [Int], block: Int) -> Bool {
  block_of.size < runs.ends.size
    and block >= 0
    and block >= block_of_equal(runs, block_of)
    and (block == 0
      or dealt_to(runs.ends, block_of, block) != dealt_to(runs.ends, block_of, block - 1))
}

// The block of the last item that was dealt, if the next one is equal to it, and otherwise 0.
spec fn block_of_equal(runs: Runs, block_of: [Int]) -> Int {
  item = block_of.size
  if 0 < item < runs.ends.size and runs.ends[item - 1] > item { block_of[item - 1] } else { 0 }
}

spec fn is_deal(runs: Runs, block_of: [Int]) -> Bool {
  claim if result { block_of.size <= runs.ends.size }

  last = block_of.last() else return true
  earlier = block_of[..block_of.size - 1]
  is_deal(runs, earlier) and may_join(runs, earlier, last)
}

// Whether this is one of the deals that a cursor makes.
pub spec fn is_whole_deal(runs: Runs, block_of: [Int]) -> Bool {
  block_of.size == runs.ends.size and is_deal(runs, block_of)
}

pub spec fn is_first(runs: Runs, block_of: [Int]) -> Bool {
  every other: List<Int> {
    if is_whole_deal(runs, other) { not has_lower_indexes(other, block_of) }
  }
}

// Whether `to` is later than `from`, and no deal is between them.
pub spec fn is_next(runs: Runs, from: [Int], to: [Int]) -> Bool {
  has_lower_indexes(from, to) and every other: List<Int> {
    if is_whole_deal(runs, other) {
      not (has_lower_indexes(from, other) and has_lower_indexes(other, to))
    }
  }
}

pub spec fn is_last(runs: Runs, block_of: [Int]) -> Bool {
  every other: List<Int> {
    if is_whole_deal(runs, other) { not has_lower_indexes(block_of, other) }
  }
}

// Whether each item has a block number. Every partition can be written so, in many ways.
spec fn is_assignment(runs: Runs, block_of: [Int]) -> Bool {
  block_of.size == runs.ends.size and every block in block_of { 0 <= block < runs.ends.size }
}

spec fn blocks_of(runs: Runs, block_of: [Int]) -> List<List<Int>> {
  range_list(0, runs.ends.size).map(block => dealt_to(runs.ends, block_of, block))
}

// Whether `earlier` comes first and makes the same blocks, apart from their order and from swaps of
// equal items.
spec fn repeats(runs: Runs, block_of: [Int], earlier: [Int]) -> Bool {
  is_assignment(runs, earlier)
    and has_lower_indexes(earlier, block_of)
    and is_permutation(blocks_of(runs, earlier), blocks_of(runs, block_of))
}

// A cursor's deals are what brute force gives: every way to put the items in blocks, without those
// that repeat an earlier partition.
pub proof fn deals_match_brute_force(runs: Runs, block_of: [Int]) {
  claim is_whole_deal(runs, block_of)
    == (is_assignment(runs, block_of)
      and not any earlier: List<Int> { repeats(runs, block_of, earlier) })

  if is_whole_deal(runs, block_of) {
    prove every block in block_of { 0 <= block < runs.ends.size } by {
      blocks_open_in_order(runs, block_of, 0, block)
    }

    prove every earlier: List<Int> { not repeats(runs, block_of, earlier) } by {
      a_deal_repeats_nothing(runs, block_of, earlier)
    }
  } else if is_assignment(runs, block_of) {
    others_are_repeats(runs, block_of, 0)
  }
}
