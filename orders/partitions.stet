// Set partitions, made by dealing the items one at a time into numbered blocks. Each item joins a
// block or opens the next one, and partitions come in the dictionary order of those block numbers.
// Where equal items let several deals make one partition, only the first of them is used.

import ./runs { Runs }

// The items that have been dealt so far.
pub type Deal {
  pub readonly block_of: List<Int> = [],
  // A block lists its items by the ends of their runs, so interchangeable blocks are equal.
  blocks: List<List<Int>> = [],
}

Deal is Equal

pub fn Deal.first(runs: Runs) -> Deal {
  var deal = Deal {}
  deal.finish(runs)
  deal
}

// Replays a deal, given each item's block number.
pub fn Deal.of(runs: Runs, block_of: [Int]) -> Deal {
  var deal = Deal {}
  for block in block_of { deal.add_item(runs, block) }
  deal
}

// Changes this to the next partition, or returns false if it's the last.
pub fn Deal.advance(edit self, runs: Runs) -> Bool {
  while @block_of.pop() is some(block) {
    @blocks[block].pop()
    if @blocks[block].is_empty() {
      @blocks.pop()  // The item had opened this block, so it has tried every place.
    } else {
      @add_item(runs, block + 1)
      @finish(runs)
      return true
    }
  }

  false
}

pub fn Deal.arrange<T: Copy>(self, items: [T]) -> List<List<T>> {
  var blocks = List.filled(@blocks.size, List<T>())
  for i, block in @block_of { blocks[block].push(items[i]) }
  blocks
}

// Deals each remaining item into the first block that it may join.
fn Deal.finish(edit self, runs: Runs) {
  for i in @block_of.size..runs.ends.size {
    // If an item went before one that's equal to it, swapping them would give an earlier deal.
    follows_equal = i > 0 and runs.ends[i - 1] == runs.ends[i]
    @add_item(runs, if follows_equal { @block_of[i - 1] } else { 0 })
  }
}

// Deals the next item into the first block from `lowest` on that it may join.
fn Deal.add_item(edit self, runs: Runs, lowest: Int) {
  // Equal blocks are always neighbors, and joining any but the first would repeat a partition.
  var block = lowest
  while 0 < block < @blocks.size and @blocks[block] == @blocks[block - 1] { block += 1 }

  if block == @blocks.size { @blocks.push([]) }
  @blocks[block].push(runs.ends[@block_of.size])
  @block_of.push(block)
}
