// Steps through the distinct arrangements of any items, one at a time.
//
// Each function takes the items and `before`, which says whether one item sorts before another.
// Two items that it doesn't tell apart are interchangeable, so swapping them never makes a new
// arrangement.
//
// The six functions that make a cursor come first, then the calls on a Cursor and on a
// PartitionCursor, and then their failures. A `claim` says what's proved of a call. The terms that
// those use are in the two parts below, with lemmas for an importer's own proofs.

pub module

part orders/proofs/cursor_terms, orders/proofs/cursor_lemmas

import ./orders/bounds as positions
import ./orders/comparison { fewer_items_stay_consistent, is_consistent, precedes }
import ./orders/counts { stands_for }
import ./orders/dictionary_order { shared_length }
import ./orders/family { Family, positions_follow_the_order }
import ./orders/matching { find_blocks }
import ./orders/partition_counts
import ./orders/partitions { Deal, is_dealt_into, is_first, is_last, is_next, renumbered }
import ./orders/product { the_first_size_is_ignored }
import ./orders/product_lists {
  has_sorted_choices_of, has_written_choices_of, is_written_before, join_lists,
  kept_items_stay_in_order, more_items_come_last,
}
import ./orders/progress { Progress }
import ./orders/reordering { reordering_keeps_every_item }
import ./orders/runs { Runs, is_rarest_first, is_sorted_into, rarest_first, sort_into_runs }

// Returns a cursor over the distinct orderings of all the items, in dictionary order.
pub fn permutations<T: Copy>(items: [T], before: fn(T, T) -> Bool) -> Cursor<T> {
  claim never panics
  claim terminates
  claim result.is_new()
  claim result.family is :permutations(runs) and is_sorted_into(items, before, result.items, runs)
  claim if is_consistent(items, before) {
    result.follows(before) and result.can_look_up([], before)
  }

  (sorted, runs) = sort_into_runs(items, before)
  cursor_at_start(sorted, :permutations(runs))
}

// Returns a cursor over the distinct ways to choose `size` of the items. Each is sorted, and they
// come in dictionary order. There are none if `size` is more than the number of items.
pub fn combinations<T: Copy>(items: [T], size: Size, before: fn(T, T) -> Bool) -> Cursor<T> {
  claim never panics
  claim terminates
  claim result.is_new()
  claim result.family is :combinations(runs, chosen)
    and chosen == size
    and is_sorted_into(items, before, result.items, runs)
  claim if is_consistent(items, before) {
    result.follows(before) and result.can_look_up([], before)
  }

  (sorted, runs) = sort_into_runs(items, before)
  cursor_at_start(sorted, :combinations(runs, size))
}

// Returns a cursor over the distinct ways to choose one item from each list, in dictionary order.
// So the last list's item changes fastest.
pub fn product<T: Copy>(lists: [List<T>], before: fn(T, T) -> Bool) -> Cursor<T> {
  claim never panics
  claim terminates
  claim result.is_new()
  claim result.family is :product(spans, :sorted)
    and has_sorted_choices_of(lists, before, result.items, spans)
  claim if every list in lists { is_consistent(list, before) } { result.follows(before) }
  claim if is_consistent(lists.flat_map(list => list), before) { result.can_look_up([], before) }

  (items, spans, order) = join_lists(lists, before, is_as_written: false)
  cursor_at_start(items, :product(spans, order))
}

// Returns a cursor over the same arrangements as `product`, but goes through each list from first
// to last, as nested loops would. An item that equals an earlier one in its list is skipped.
//
// `before` still has to be a sorting comparison, such as `<`. With `==` or `!=`, all the items
// count as equal, so only the first of each list is kept, and there's at most one arrangement.
pub fn product_as_written<T: Copy>(lists: [List<T>], before: fn(T, T) -> Bool) -> Cursor<T> {
  claim never panics
  claim terminates
  claim result.is_new() and result.is_as_written(lists, before)
  claim if is_consistent(lists.flat_map(list => list), before) { result.can_look_up([], before) }

  (items, spans, order) = join_lists(lists, before, is_as_written: true)
  cursor_at_start(items, :product(spans, order))
}

// Returns a cursor over the distinct subsets of the items. Each is sorted, and they come in
// dictionary order, starting with the empty one.
pub fn power_set<T: Copy>(items: [T], before: fn(T, T) -> Bool) -> Cursor<T> {
  claim never panics
  claim terminates
  claim result.is_new()
  claim result.family is :power_set(runs) and is_sorted_into(items, before, result.items, runs)
  claim if is_consistent(items, before) {
    result.follows(before) and result.can_look_up([], before)
  }

  (sorted, runs) = sort_into_runs(items, before)
  cursor_at_start(sorted, :power_set(runs))
}

// Returns a cursor over the distinct ways to split the items into blocks that aren't empty.
//
// The items are lined up with the rarest first, and otherwise in sorted order. Blocks are numbered
// by their first items, and partitions come in the dictionary order of the items' block numbers,
// each at the first place where it appears. So the first has one block, and the last has a block
// for each item.
pub fn partitions<T: Copy>(items: [T], before: fn(T, T) -> Bool) -> PartitionCursor<T> {
  claim never panics
  claim terminates
  claim result.upcoming is some(deal) and is_first(result.runs, deal.block_of)
  claim result.progress.passed == 0 and result.progress.narrowed_to is none
  claim is_permutation(result.items, items)
  claim is_dealing_order(items, before, result.items, result.runs)
  claim if is_consistent(items, before) { result.runs.groups(result.items, before) }

  (sorted, sorted_runs) = sort_into_runs(items, before)
  (sources, runs) = rarest_first(sorted_runs)
  lined_up = sources.map(source => sorted[source])
  proof reordering_keeps_every_item(sorted, sources, lined_up)
  upcoming = Deal.first(runs)
  PartitionCursor { items: lined_up, runs, upcoming, progress: Progress.new() }
}

// A place in a sequence of lists. A copy of a cursor moves independently of the original.
pub type Cursor<T: Copy> {
  items: List<T>,
  family: Family,
  // The indexes in `items` of the arrangement that comes next, or none at the end.
  upcoming: List<Int>?,
  progress: Progress,
}
  claim @family.picks_among(@items.size)
  claim if @upcoming is some(picks) { @family.has(picks) }
  claim stands_for(@progress.passed, @exact_position())

  // It's within its bounds, and so is whatever it gives next.
  claim @exact_start() <= @exact_position() <= @exact_end() <= @exact_total()
  claim (@upcoming is none) == (@exact_position() == @exact_end())

Cursor is Equal

pub Cursor<T: Copy> is Iterator {
  // Returns the arrangement at the cursor and moves past it, or returns none at the end.
  fn next(edit self) -> List<T>? {
    spec from = (old self).exact_position()

    claim never panics
    claim terminates
    claim @has_sequence_of(old self) and @has_bounds_of(old self)
    claim if result is some(list) {
      from < @exact_end() and @has_at(from, list) and @exact_position() == from + 1
    } else {
      from == @exact_end() and identical(self, old self)
    }

    edit picks = try @upcoming
    proof positions_follow_the_order(@family, picks, picks)
    arrangement = picks.map(i => @items[i])
    @progress.step()
    if @progress.is_cut_off() or not @family.advance(edit picks) { @upcoming = none }
    arrangement
  }
}

// Returns how many arrangements the whole sequence has, wherever the cursor is.
pub fn Cursor.total(self) -> Int fails Overflow {
  claim never panics
  claim terminates
  claim fails == (@exact_total() > Int.max_value())
  claim if succeeds { result == @exact_total() }

  @family.total() else fail Overflow {}
}

// Returns how many arrangements of the whole sequence come before the next one.
pub fn Cursor.position(self) -> Int fails Overflow {
  claim never panics
  claim terminates
  claim fails == (@exact_position() > Int.max_value())
  claim if succeeds { result == @exact_position() }

  @progress.position()
}

// Moves the cursor to where a new one would be after `position` steps, so a jump to the end of
// its bounds finishes it. This works even if the total overflows.
pub fn Cursor.jump_to(edit self, position: Int) fails OutOfRange {
  claim never panics
  claim terminates
  claim succeeds == (@exact_start() <= position <= @exact_end())
  claim @has_sequence_of(old self) and @has_bounds_of(old self)
  claim if succeeds { @exact_position() == position }
  claim if fails { identical(self, old self) }

  @upcoming = @progress.jump_to(position, target => @family.at(target), () => @family.total())

  // Without this step, it takes a long search to show that the cursor is within its bounds.
  proof if @upcoming is some(picks) { positions_follow_the_order(@family, picks, picks) }
}

// Returns the positions that the cursor keeps to, which are 0 and the total if it was never
// narrowed.
pub fn Cursor.bounds(self) -> Bounds fails Overflow {
  claim never panics
  claim terminates
  claim fails == (@exact_end() > Int.max_value())
  claim if succeeds {
    result.start == @exact_start() and result.end == @exact_end()
  }

  @progress.bounds(() => @family.total())
}

// Returns a cursor that stands at `start` and finishes at `end`, which have to be within this one's
// bounds. This works even if the total overflows.
pub fn Cursor.range(self, start: Int, end: Int) -> Cursor<T> fails BadRange {
  claim never panics
  claim terminates
  claim succeeds == (@exact_start() <= start <= end <= @exact_end())
  claim if succeeds { result.is_range_of(self, start, end) }

  @narrowed(@progress.range(start, end, () => @family.total()))
}

// Returns one of `count` consecutive ranges that fill this cursor's bounds, counting from 0. Their
// sizes differ by at most one, with the larger first.
pub fn Cursor.share(self, index: Int, count: Int) -> Cursor<T> fails BadShare | Overflow {
  claim never panics
  claim terminates
  claim if not (0 <= index < count) {
    fails BadShare
  } else if @bounds() returns whole {
    succeeds
      and result.progress.narrowed_to is some(part)
      and part.is_share_of(whole, index, count)
      and result.is_range_of(self, part.start, part.end)
  } else {
    fails Overflow
  }

  @narrowed(@progress.share(index, count, () => @family.total()))
}

// Returns the position of an arrangement in the whole sequence, or none if it isn't there. A
// combination or a subset may be in any order. `before` has to be the cursor's own comparison, and
// consistent over the given items too, or the answer may be wrong.
pub fn Cursor.position_of(self, arrangement: [T], before: fn(T, T) -> Bool) -> Int? fails Overflow {
  claim never panics
  claim terminates

  // Whatever the comparison does, a position or an overflow is about a match.
  claim if succeeds and result is some(position) { @has_match_at(position, arrangement, before) }
  claim if fails {
    any picks: List<Int> {
      @family.has_match(@items, picks, arrangement, before)
        and @family.exact_position(picks) > Int.max_value()
    }
  }

  // No match is missed.
  claim if @can_look_up(arrangement, before) {
    every picks: List<Int> {
      if @family.has_match(@items, picks, arrangement, before) {
        if @family.exact_position(picks) > Int.max_value() {
          fails Overflow
        } else {
          succeeds and result is some(position) and position == @family.exact_position(picks)
        }
      }
    }
  }

  picks = try @family.find(@items, arrangement, before)
  position = @family.locate(picks) else fail Overflow {}
  position
}

// A place in a sequence of set partitions. It works as a Cursor does, but each arrangement is a
// list of blocks.
pub type PartitionCursor<T: Copy> {
  items: List<T>,
  runs: Runs,
  // The partition that comes next, or none at the end.
  upcoming: Deal?,
  progress: Progress,
}
  claim @items.size == @runs.ends.size
  claim if @upcoming is some(deal) { deal.is_complete(@runs) }

  // If it's narrowed, it's within its bounds, and so is whatever it gives next.
  claim if @progress.narrowed_to is some(bounds) {
    @progress.passed is some(position)
      and bounds.start <= position <= bounds.end
      and (position < bounds.end or @upcoming is none)
  }

PartitionCursor is Equal

pub PartitionCursor<T: Copy> is Iterator {
  // Returns the partition at the cursor and moves past it, or returns none at the end.
  fn next(edit self) -> List<List<T>>? {
    claim never panics
    claim terminates
    claim identical(@items, old @items)
      and @runs == old @runs
      and @progress.narrowed_to == old @progress.narrowed_to
    claim if old @upcoming is some(from) {
      result is some(given)
        and is_dealt_into(@items, from.block_of, given)
        and if @upcoming is some(to) {
          is_next(@runs, from.block_of, to.block_of)
        } else {
          is_last(@runs, from.block_of)
            or (@progress.narrowed_to is some(bounds) and @progress.passed == bounds.end)
        }
    } else {
      result is none and @upcoming is none
    }

    claim if old @progress.passed is some(from) {
      stands_for(@progress.passed, from + Int(result is not none))
    } else {
      @progress.passed is none
    }

    edit deal = try @upcoming
    blocks = deal.arrange(@items)
    @progress.step()
    if @progress.is_cut_off() or not deal.advance(@runs) { @upcoming = none }
    blocks
  }
}

// Returns how many partitions the whole sequence has, wherever the cursor is.
pub fn PartitionCursor.total(self) -> Int fails Overflow {
  claim never panics except ["deep recursion"]
  claim terminates

  partition_counts.total(@runs) else fail Overflow {}
}

// Returns how many partitions of the whole sequence come before the next one.
pub fn PartitionCursor.position(self) -> Int fails Overflow {
  claim never panics
  claim terminates
  claim if succeeds { @progress.passed == result } else { @progress.passed is none }

  @progress.position()
}

// Moves the cursor to where a new one would be after `position` steps, so a jump to the end of
// its bounds finishes it. This works even if the total overflows, and costs about as much as
// counting.
pub fn PartitionCursor.jump_to(edit self, position: Int) fails OutOfRange {
  claim terminates
  claim succeeds
    == (0 <= position <= ((old self).total() catch _ { Int.max_value() })
      and if @progress.narrowed_to is some(bounds) { bounds.start <= position <= bounds.end })
  claim if succeeds {
    (@upcoming is none)
      == (((old self).total() returns total and total == position)
        or (@progress.narrowed_to is some(bounds) and bounds.end == position))
  }

  claim if succeeds { @progress.passed == position }
  claim identical(@items, old @items)
    and @runs == old @runs
    and @progress.narrowed_to == old @progress.narrowed_to
  claim if fails { identical(self, old self) }

  @upcoming = @progress.jump_to(
    position,
    target => deal_at(@runs, target),
    () => partition_counts.total(@runs),
  )
}

// Returns the positions that the cursor keeps to, which are 0 and the total if it was never
// narrowed.
pub fn PartitionCursor.bounds(self) -> Bounds fails Overflow {
  claim never panics except ["deep recursion"]
  claim terminates
  claim if @progress.narrowed_to is some(bounds) {
    succeeds and result == bounds
  } else if @total() returns total {
    succeeds and result.start == 0 and result.end == total
  } else {
    fails Overflow
  }

  @progress.bounds(() => partition_counts.total(@runs))
}

// Returns a cursor that stands at `start` and finishes at `end`, which have to be within this one's
// bounds. This works even if the total overflows.
pub fn PartitionCursor.range(self, start: Int, end: Int) -> PartitionCursor<T> fails BadRange {
  claim terminates
  claim succeeds
    == if @bounds() returns outer {
      outer.start <= start <= end <= outer.end
    } else {
      0 <= start <= end
    }

  claim if succeeds { result.is_range_of(self, start, end) }

  @narrowed(@progress.range(start, end, () => partition_counts.total(@runs)))
}

// Returns one of `count` consecutive ranges that fill this cursor's bounds, counting from 0. Their
// sizes differ by at most one, with the larger first.
pub fn PartitionCursor.share(self, index: Int, count: Int) -> PartitionCursor<T>
    fails BadShare | Overflow {
  claim terminates
  claim if not (0 <= index < count) {
    fails BadShare
  } else if @bounds() returns whole {
    succeeds
      and result.progress.narrowed_to is some(part)
      and part.is_share_of(whole, index, count)
      and result.is_range_of(self, part.start, part.end)
  } else {
    fails Overflow
  }

  @narrowed(@progress.share(index, count, () => partition_counts.total(@runs)))
}

// Returns the position of a partition in the whole sequence, or none if it isn't there. The blocks
// and their items may be in any order. `before` has to be the cursor's own comparison, and
// consistent over the given items too, or the answer may be wrong.
pub fn PartitionCursor.position_of(self, blocks: [List<T>], before: fn(T, T) -> Bool) -> Int?
    fails Overflow {
  claim terminates

  block_of = renumbered(@runs, try find_blocks(@items, @runs, blocks, before), blocks.size)
  position = partition_counts.locate(@runs, block_of) else fail Overflow {}
  position
}

// The positions from `start` up to, but not including, `end`.
pub type Bounds = positions.Bounds

// A total or a position is more than an Int can hold.
pub data Overflow {}

Overflow is Shown {
  fn text(self) -> Text { "there are more than {Int.max_value()} arrangements" }
}

// A jump was to a position outside the cursor's bounds.
pub data OutOfRange { position: Int }

OutOfRange is Shown {
  fn text(self) -> Text { "position {@position} is outside the cursor's bounds" }
}

// A range ended before it started, or wasn't within the cursor's bounds.
pub data BadRange { start: Int, end: Int }

BadRange is Shown {
  fn text(self) -> Text {
    "{@start} to {@end} isn't a range within the cursor's bounds"
  }
}

// There were to be no shares, or `index` wasn't one of them.
pub data BadShare { index: Int, count: Int }

BadShare is Shown {
  fn text(self) -> Text { "there is no share {@index} of {@count}, counting from 0" }
}

fn cursor_at_start<T: Copy>(take items: List<T>, take family: Family) -> Cursor<T> {
  proved require family.picks_among(items.size)
  claim identical(result.items, items) and result.family == family and result.is_new()

  upcoming = family.first()
  proof if upcoming is some(picks) { positions_follow_the_order(family, picks, picks) }
  Cursor { items, family, upcoming, progress: Progress.new() }
}

fn Cursor.narrowed(self, bounds: Bounds) -> Cursor<T> {
  proved require bounds.end <= @exact_total()
  claim result.is_range_of(self, bounds.start, bounds.end)

  progress = Progress.at_start_of(bounds)
  upcoming = if progress.is_cut_off() { none } else { @family.at(bounds.start) }
  Cursor { items: @items, family: @family, upcoming, progress }
}

fn PartitionCursor.narrowed(self, bounds: Bounds) -> PartitionCursor<T> {
  claim result.is_range_of(self, bounds.start, bounds.end)

  progress = Progress.at_start_of(bounds)
  upcoming = if progress.is_cut_off() { none } else { deal_at(@runs, bounds.start) }
  PartitionCursor { items: @items, runs: @runs, upcoming, progress }
}

// Returns the partition at `position`, or none if there are too few.
fn deal_at(runs: Runs, position: Int) -> Deal? {
  partition_counts.at(runs, position).map(block_of => Deal.of(runs, block_of))
}
