// Checks partition jumps and lookups, in sequences that are far too long to list. A plain model
// counts the partitions that come before a given one. It goes block by block with
// exact counts, and has none of the package's groups, sorting or shortcuts for an overflow.

import combinatorics { Overflow, partitions }
import random
import ./checks { ascending, last_position, numbers, repeated }

// A deal in which `block` is about to get some of the copies of `item` that are `left`. There is a
// block for each item, though most stay empty.
data Turn {
  item: Int,
  left: Int,
  block: Int = 0,
  // How many copies the block before this one got.
  previous: Int = 0,
  // Each bit says whether a block is equal so far to the one before it.
  twins: u64,
}

// If a block got more than its twin, swapping them would give an earlier deal.
fn Turn.most(self) -> Int {
  if ((@twins >> @block) & 1) == 1 { min(@left, @previous) } else { @left }
}

type Model { copies: List<Int>, known: Map<Turn, i128> = Map() }

fn Model.first_turn(self) -> Turn { Turn { item: 0, left: @copies[0], twins: ~u64(1) } }

fn Model.after(self, turn: Turn, given: Int) -> Turn {
  // Nothing follows the last item, so it doesn't matter which twins it tells apart.
  is_last = turn.item == @copies.size - 1
  splits = given != turn.previous and not is_last
  twins = if splits { turn.twins & ~(u64(1) << turn.block) } else { turn.twins }
  if turn.left == 0 {
    Turn { item: turn.item + 1, left: if is_last { 0 } else { @copies[turn.item + 1] }, twins }
  } else {
    Turn { item: turn.item, left: turn.left - given, block: turn.block + 1, previous: given, twins }
  }
}

fn Model.ways_to_finish(edit self, turn: Turn) -> i128 {
  if turn.item == @copies.size { return 1 }
  if turn.left > 0 and turn.block == @copies.sum() { return 0 }
  if @known.get(turn) is some(ways) { return ways }

  var ways: i128 = 0
  for given in 0..=turn.most() { ways += @ways_to_finish(@after(turn, given)) }
  @known[turn] = ways
  ways
}

// A deal is earlier if it gives more copies at the first turn where it differs.
fn Model.position_of(edit self, blocks: [List<Int>]) -> i128 {
  var turn = @first_turn(), position: i128 = 0
  while turn.item < @copies.size {
    given = if turn.left == 0 { 0 } else { blocks[turn.block].count(item => item == turn.item) }
    for more in given + 1..=turn.most() { position += @ways_to_finish(@after(turn, more)) }
    turn = @after(turn, given)
  }

  position
}

// The rarest items are the lowest, so the model needn't line them up.
const shapes: List<List<Int>> = [
  List.filled(25, 1),
  List.filled(30, 1),
  List.filled(23, 1) + [2, 2, 3],
  List.filled(20, 1) + [4, 8],
  List.filled(16, 1) + [30],
  List.filled(6, 1) + [2, 2, 3, 6],
  [3, 3, 4, 5],
  [8, 20],
]

test "a jump lands after exactly that many partitions, even if the total overflows" {
  copies = shapes[each(0..shapes.size)]
  var model = Model { copies }, cursor = partitions(repeated(copies), ascending)

  total = model.ways_to_finish(model.first_turn())
  if Int.of(total) is some(exact) {
    expect cursor.total() == exact
  } else {
    expect cursor.total() fails Overflow {}
  }

  last = Int(min(total - 1, last_position))
  var rng = random.new(1)
  for position in [0, last] + List.filled_by(20, halvings => rng.below(last) >> halvings) {
    cursor.jump_to(position)
    expect cursor.next() is some(blocks) and model.position_of(blocks) == position
  }
}

// Puts a random partition's blocks in the order that the model deals them.
fn in_dealing_order(blocks: [List<Int>], kinds: Int) -> List<List<Int>> {
  blocks.sorted_by(block => numbers(kinds).map(kind => -block.count(item => item == kind)))
}

test "a random partition is looked up where the model has it, or overflows if that does" {
  copies = shapes[each(0..shapes.size)]
  items = repeated(copies)
  var model = Model { copies }, rng = random.new(2)
  for round in 0..items.size {
    // The more items start in one block, the earlier the partition comes.
    var blocks = List.filled(1 + rng.below(items.size), List<Int>())
    for i, item in items {
      blocks[if i < round { 0 } else { rng.below(blocks.size) }].push(item)
    }

    blocks.retain(block => not block.is_empty())

    empty_blocks = List.filled(items.size - blocks.size, List<Int>())
    exact = model.position_of(in_dealing_order(blocks, copies.size) + empty_blocks)
    if Int.of(exact) is some(position) {
      expect partitions(items, ascending).position_of(blocks, ascending) == position
    } else {
      expect partitions(items, ascending).position_of(blocks, ascending) fails Overflow {}
    }
  }
}
