// Counts set partitions, and finds one by its position in the order that partitions.stet makes
// them.
//
// Here a run of equal items is dealt by deciding how many of them each block gets. Blocks that are
// equal so far form a group, and within a group no block gets more than the one before it. The
// number of ways to finish a deal depends only on the sizes of its groups and not on what their
// blocks hold, so a few remembered counts stand for a great many deals.

import ./counts { is_count, is_within, lands_in }
import ./runs { Runs }

// 26 different items have more partitions than an Int holds, and adding items never makes fewer.
const overflowing_runs = 26

// Returns the number of partitions, or none if it overflows.
pub fn total(runs: Runs) -> Int? {
  claim is_count(result)
  claim terminates

  var counter = Counter.new(runs)
  counter.ways_to_finish(counter.start_run(0, []))
}

// Returns each item's block number in the partition at `position`, or none if there are too few.
pub fn at(runs: Runs, position: Int) -> List<Int>? {
  require position >= 0
  claim (result is not none) == is_within(position, total(runs))
  claim terminates

  var counter = Counter.new(runs), stage = counter.start_run(0, [])
  if not is_within(position, counter.ways_to_finish(stage)) { return none }

  var block_of = List<Int>(), to_skip = position
  while not counter.is_done(stage) {
    // Every choice leads to a stage that can be counted, and that's nearer to the end.
    invariant counter.is_valid(stage)
    decreases (counter.run_sizes.size - stage.run, stage.waiting.size, stage.portion)

    var blocks = stage.most_blocks()
    while not lands_in(edit to_skip, counter.ways_to_finish(counter.after(stage, blocks))) {
      decreases blocks

      if blocks == stage.fewest_blocks() { panic("a stage's count is the sum of its choices") }
      blocks -= 1
    }

    first_block = stage.served.sum()
    for block in first_block..first_block + blocks { block_of.grow_by(stage.portion, block) }
    stage = counter.after(stage, blocks)
  }

  block_of
}

// Returns the position of a deal that stepping makes, or none if it overflows. This counts only
// what a jump to that position would, or one to the largest Int.
pub fn locate(runs: Runs, block_of: [Int]) -> Int? {
  claim terminates

  var counter = Counter.new(runs), stage = counter.start_run(0, []), dealt = 0, position = 0
  while not counter.is_done(stage) {
    invariant counter.is_valid(stage)
    decreases (counter.run_sizes.size - stage.run, stage.waiting.size, stage.portion)

    // If fewer blocks than this got a full portion, the items for those portions spill past them.
    first_block = stage.served.sum()
    var blocks = stage.most_blocks()
    while blocks > 0 and block_of[dealt + blocks * stage.portion - 1] >= first_block + blocks {
      decreases blocks

      if blocks == stage.fewest_blocks() { panic("a deal makes one of each stage's choices") }
      position = try position.checked_add(try counter.ways_to_finish(counter.after(stage, blocks)))
      blocks -= 1
    }

    dealt += blocks * stage.portion
    stage = counter.after(stage, blocks)
  }

  position
}

// A deal that's partway through one run. It has reached the first waiting group or, if there is
// none, the endless group of empty blocks. The next choice is how many of that group's blocks get
// exactly `portion` items each, and its other blocks will get fewer.
data Stage {
  run: Int,
  // How many of the run's items are still to be dealt.
  left: Int,
  portion: Int,
  // The sizes of the groups that have had their part of this run, and of those that haven't.
  served: List<Int>,
  waiting: List<Int>,
}

// A deal that chooses more blocks comes earlier in the order.
fn Stage.most_blocks(self) -> Int {
  full_portions = @left / @portion
  if @waiting.first() is some(group) { min(full_portions, group) } else { full_portions }
}

// The empty blocks are the last group, and 1 is the last portion, so no item may be left after
// those.
fn Stage.fewest_blocks(self) -> Int {
  if @waiting.is_empty() and @portion == 1 { @left } else { 0 }
}

spec fn Stage.allows(self, blocks: Int) -> Bool {
  @fewest_blocks() <= blocks
    and @portion * blocks <= @left
    and (@waiting.size == 0 or blocks <= @waiting[0])
}

type Counter {
  run_sizes: List<Size>,
  // For each run, how many items come after it.
  items_after: List<Size>,
  known: Map<Stage, Int?>,
}
  claim every _, ways in @known { is_count(ways) }

fn Counter.new(runs: Runs) -> Counter {
  spans = runs.list()
  Counter {
    run_sizes: spans.map(run => Size(run.size())),
    items_after: spans.map(run => Size(runs.ends.size - run.end)),
    known: Map(),
  }
}

fn Counter.is_done(self, stage: Stage) -> Bool { stage.run == @run_sizes.size }

spec fn Counter.is_valid(self, stage: Stage) -> Bool {
  @items_after.size == @run_sizes.size
    and (every size in @run_sizes { size >= 1 })
    and (every group in stage.served { group >= 0 })
    and (every group in stage.waiting { group >= 0 })
    and 0 <= stage.run <= @run_sizes.size
    and 0 <= stage.portion <= stage.left
    and if stage.run < @run_sizes.size { stage.portion > 0 and stage.left <= @run_sizes[stage.run] }
}

fn Counter.start_run(self, run: Int, take groups: List<Int>) -> Stage {
  size = if run == @run_sizes.size { 0 } else { @run_sizes[run] }
  Stage { run, left: size, portion: size, served: [], waiting: groups }
}

// Gives a portion to each of the next `blocks` blocks, and returns the stage of the next choice.
fn Counter.after(self, take stage: Stage, blocks: Int) -> Stage {
  proved require @is_valid(stage), not @is_done(stage), stage.allows(blocks)
  claim @is_valid(result)

  // Each choice ends a run or a group, or else lowers the portion. That's why counting ends.
  claim result.run > stage.run
    or (result.run == stage.run
      and (result.waiting.size, result.portion) < (stage.waiting.size, stage.portion))

  stage.left -= stage.portion * blocks
  stage.portion = min(stage.portion - 1, stage.left)
  if blocks > 0 { stage.served.push(blocks) }

  if not stage.waiting.is_empty() {
    stage.waiting[0] -= blocks
    if stage.waiting[0] == 0 or stage.portion == 0 {
      passed_over = stage.waiting.remove(0)
      if passed_over > 0 { stage.served.push(passed_over) }
      stage.portion = stage.left
    }
  }

  if stage.left == 0 { @start_run(stage.run + 1, stage.served + stage.waiting) } else { stage }
}

// Returns the number of partitions that continue from this stage, or none if it overflows.
fn Counter.ways_to_finish(edit self, take stage: Stage) -> Int? {
  proved require @is_valid(stage)
  decreases (@run_sizes.size - stage.run, stage.waiting.size, stage.portion, 1)
  claim never panics except ["deep recursion"]
  claim terminates
  claim @run_sizes == old @run_sizes and @items_after == old @items_after
  claim is_count(result)

  if @is_done(stage) { return 1 }
  if @run_sizes.size - stage.run > overflowing_runs { return none }

  simple = simplified(stage, @items_after[stage.run])
  if @known.get(simple) is some(ways) { return ways }

  ways = if @items_after[simple.run] == 0 and simple.portion == simple.left {
    ways_to_deal_last_run(simple.left, simple.waiting)
  } else {
    // allow(deep-input): the count overflows once a choice leaves 26 runs, or 406 items.
    @sum_over_choices(simple)
  }

  @known[simple] = ways
  ways
}

fn Counter.sum_over_choices(edit self, stage: Stage) -> Int? {
  proved require @is_valid(stage), not @is_done(stage)
  decreases (@run_sizes.size - stage.run, stage.waiting.size, stage.portion, 0)
  claim never panics except ["deep recursion"]
  claim @run_sizes == old @run_sizes and @items_after == old @items_after
  claim is_count(result)

  // Choices that leave few items come first, so an overflow is found before any long search.
  var sum = 0
  for blocks in reverse stage.fewest_blocks()..=stage.most_blocks() {
    sum = try sum.checked_add(try @ways_to_finish(@after(stage, blocks)))
  }

  sum
}

// With nothing to follow, the groups that result don't matter, so this needs no stages. What a
// group gets can be built from layers, where a layer of width w gives an item to each of its first
// w blocks. So this counts the ways to make up `items` from layers, as one would from coins.
fn ways_to_deal_last_run(items: Int, groups: [Int]) -> Int? {
  claim is_count(result)

  var ways = List.filled(items + 1, 0)
  ways[0] = 1
  for width in 1..=items {
    // The empty blocks are one more group that's wide enough.
    for _ in 0..groups.count(group => group >= width) + 1 {
      // No entry is more than the last, so that overflows if any does.
      for n in width..=items { ways[n] = try ways[n].checked_add(ways[n - width]) }
    }
  }

  ways[items]
}

// Returns a stage that has as many ways to finish, and that similar stages share. The order of the
// groups doesn't matter, and nor do blocks beyond the number of items that could go into them.
fn simplified(take stage: Stage, items_after: Int) -> Stage {
  if items_after == 0 { stage.served.clear() }
  for edit group in stage.served { group = min(group, items_after) }
  for edit group in stage.waiting { group = min(group, stage.left + items_after) }
  stage.served.sort()

  // A group that's down to a smaller portion has to stay first.
  fixed = if stage.portion < stage.left { min(1, stage.waiting.size) } else { 0 }
  stage.waiting[fixed..].sort()
  stage
}
