// Permutations in dictionary order. `picks` has each item's index once, and equal items always
// stand in the order of their indexes.

part proofs/permutations, proofs/permutation_counts

import ./counts { stands_for }
import ./dictionary_order { is_later, is_later_at, shared_length }
import ./runs { Runs }
import ./span { Span, boundary }

pub fn first(runs: Runs) -> List<Int> {
  claim is_ordering(runs, result) and exact_position(runs, result) == 0

  proof sorted_items_come_first(runs, runs.ends.size)
  List.filled_by(runs.ends.size, i => i)
}

// Changes `picks` to the next permutation, or returns false if it's the last.
pub fn advance(runs: Runs, edit picks: [Int]) -> Bool {
  spec was_ordering = is_ordering(runs, old picks)
  spec next = exact_position(runs, old picks) + 1

  claim if was_ordering { result == (next < exact_total(runs)) }
  claim if was_ordering and result {
    is_ordering(runs, picks) and exact_position(runs, picks) == next
  }

  // The claims above say nothing of picks that aren't an ordering, or of what a last call leaves.
  // These add that no pick is ever lost, and that a step from any picks goes forward.
  claim is_permutation(picks, old picks)
  claim if result { is_later(runs, old picks, picks) }

  // This says where it stops without counting: once no item has a greater one after it.
  claim if not result {
    every slot in 1..picks.size { (old picks)[slot] < runs.ends[(old picks)[slot - 1]] }
  }

  for slot in reverse 1..picks.size {
    invariant picks == old picks
    invariant every later in max(slot, 1)..picks.size { picks[later] < runs.ends[picks[later - 1]] }

    greater = runs.ends[picks[slot - 1]]
    if picks[slot] >= greater {
      restart_from(edit picks[slot - 1..], greater)
      proof if was_ordering { step_adds_one(runs, old picks, picks, slot - 1) }
      return true
    }
  }

  proof if was_ordering { descending_is_last(runs, picks, 0) }
  false
}

// Rearranges `picks` into their first permutation that starts with an item at or after `lowest`.
fn restart_from(edit picks: [Int], lowest: Int) {
  claim is_permutation(picks, old picks)
  claim picks[0] >= lowest and every pick in picks { pick < lowest or pick >= picks[0] }
  claim ascends_from(picks, 1)

  picks.sort()
  leader = picks.partition_point(pick => pick < lowest)
  picks[..leader + 1].rotate_right(1)
}

// Returns the number of permutations, or none if it overflows.
pub fn total(runs: Runs) -> Int? {
  claim stands_for(result, exact_total(runs))

  Int.of(shortest_tail(runs, Int.max_value()).count)
}

// Returns the permutation at `position`, or none if there are too few.
pub fn at(runs: Runs, position: Int) -> List<Int>? {
  require position >= 0
  claim if result is some(picks) {
    is_ordering(runs, picks) and exact_position(runs, picks) == position
  } else {
    position >= exact_total(runs)
  }

  tail = shortest_tail(runs, position)
  if tail.count <= position { return none }

  // The items before the tail don't move until every permutation of the tail has been seen.
  var picks = List.filled_by(tail.start, i => i)
  var unused = runs.list(tail.start), count = tail.count, to_skip = i128(position)
  proof sorted_items_come_first(runs, tail.start)
  proof a_tail_is_unused(runs, tail.start, unused)
  for slot in tail.start..runs.ends.size {
    invariant picks.size == slot

    // The picks start some permutation, and `unused` has all the other items.
    invariant is_prefix(runs, picks) and lists_unused(runs, picks, unused)
    invariant count == count_after(runs, picks) and 0 <= to_skip < count
    invariant exact_position(runs, picks) + to_skip == position

    slots_left = runs.ends.size - slot
    spec used = picks
    spec spans = unused
    for i, edit run in unused {
      spec passed = count_below(runs, used, boundary(spans, 0, i))

      invariant picks == used and unused == spans and count == count_after(runs, used)
      invariant 0 <= to_skip < count - passed
      invariant exact_position(runs, used) + passed + to_skip == position

      // Each of the unused items goes first in an equal fraction of the permutations.
      proof group_of_a_run(runs, used, spans, i)
      group_size = fraction_of(count, run.size(), slots_left)
      if to_skip < group_size {
        picks.push(run.start)
        run.start += 1
        count = group_size
        proof taking_from_a_run(runs, used, spans, i, unused)
        break
      }

      to_skip -= group_size
    }
  }

  proof orderings_are_whole_prefixes(runs, picks)
  picks
}

// Returns the position of a permutation, or none if it overflows.
pub fn locate(runs: Runs, picks: [Int]) -> Int? {
  claim if is_ordering(runs, picks) { stands_for(result, exact_position(runs, picks)) }

  // By the time an item before this tail moves, the position has overflowed.
  tail = shortest_tail(runs, Int.max_value())
  for slot in 0..tail.start {
    invariant picks[..slot] == range_list(0, slot)

    proof if is_ordering(runs, picks) { moving_passes_the_tail(runs, picks, slot, tail.start) }
    if picks[slot] != slot { return none }
  }

  var unused = runs.list(tail.start), count = tail.count, position: i128 = 0
  spec var used = range_list(0, tail.start)
  proof sorted_items_come_first(runs, tail.start)
  proof a_tail_is_unused(runs, tail.start, unused)
  for slot in tail.start..runs.ends.size {
    invariant used.size == slot and is_prefix(runs, used) and lists_unused(runs, used, unused)
    invariant count == count_after(runs, used) and position == exact_position(runs, used)
    invariant 0 <= position <= tail.count - count
    invariant if is_ordering(runs, picks) { used == picks[..slot] }

    slots_left = runs.ends.size - slot
    spec spans = unused
    spec from = position
    var run = 0
    while unused[run].end <= picks[slot] {
      invariant 0 <= run <= spans.size
      invariant run == 0 or boundary(spans, 0, run) <= picks[slot]
      invariant position == from + count_below(runs, used, boundary(spans, 0, run))
      decreases unused.size - run

      proof group_of_a_run(runs, used, spans, run)
      proof counts_between(runs, used, spans[run].end, runs.ends.size)
      position += fraction_of(count, unused[run].size(), slots_left)
      run += 1
    }

    proof group_of_a_run(runs, used, spans, run)
    proof counts_between(runs, used, spans[run].end, runs.ends.size)
    proof if is_ordering(runs, picks) { pick_starts_its_span(runs, picks, slot, spans, run) }
    count = fraction_of(count, unused[run].size(), slots_left)
    unused[run].start += 1
    proof taking_from_a_run(runs, used, spans, run, unused)
    spec used = used + [spans[run].start]
  }

  Int.of(position)
}

inline fn fraction_of(count: i128, part: Size, whole: Size) -> i128 {
  proved require count >= 0, whole > 0, count * part / whole <= count
  claim result == count * part / whole
  claim never panics

  if count.checked_mul(part) is some(product) { return product / whole }

  // The product only overflows with trillions of items. Dividing first avoids that, but is slower.
  count / whole * part + count % whole * part / whole
}

// The items from `start` on, and how many permutations they have.
data Tail { start: Size, count: i128 }

// Returns the shortest tail that has more than `limit` permutations, or else all the items. One
// more item multiplies the count by at most the tail's length, so the count stays within an i128.
fn shortest_tail(runs: Runs, limit: Int) -> Tail {
  claim 0 <= result.start <= runs.ends.size and (result.start == 0 or result.count > limit)
  claim result.count == count_after(runs, range_list(0, result.start))
  claim result.count <= exact_total(runs)

  var start = runs.ends.size, count: i128 = 1
  while start > 0 and count <= limit {
    invariant 0 <= start <= runs.ends.size and count == count_after(runs, range_list(0, start))

    proof sorted_items_come_first(runs, start - 1)
    start -= 1
    proof group_of_a_pick(runs, range_list(0, start), start)
    count = count * (runs.ends.size - start) / (runs.ends[start] - start)
  }

  proof stays_in_group(runs, range_list(0, start), 0)
  Tail { start, count }
}

// Whether the picks have each item once, with equal items in the order of their indexes.
pub spec fn is_ordering(runs: Runs, picks: [Int]) -> Bool {
  picks.size == runs.ends.size
    and (every item in 0..runs.ends.size { picks.has(item) })
    and every slot, pick in picks {
      0 <= pick < runs.ends.size
        and every earlier in 0..slot { picks[earlier] < pick or picks[earlier] >= runs.ends[pick] }
    }
}

// Whether `pick` is the first item of its run that hasn't been used.
spec fn may_follow(runs: Runs, used: [Int], pick: Int) -> Bool {
  0 <= pick < runs.ends.size
    and not used.has(pick)
    and (pick == 0 or runs.ends[pick - 1] == pick or used.has(pick - 1))
}

pub spec fn exact_total(runs: Runs) -> Int { count_after(runs, []) }

// How many permutations start with `used`. This counts them one by one, and uses no formula.
spec fn count_after(runs: Runs, used: [Int]) -> Int {
  decreases (max(runs.ends.size - used.size, 0), 1, 0)
  claim result >= 0

  if used.size >= runs.ends.size { 1 } else { count_below(runs, used, runs.ends.size) }
}

// How many of those go on with an item whose index is below `limit`.
spec fn count_below(runs: Runs, used: [Int], limit: Int) -> Int {
  decreases (max(runs.ends.size - used.size, 0), 0, max(limit, 0))
  claim result >= 0

  if limit <= 0 or used.size >= runs.ends.size { return 0 }
  pick = limit - 1
  count_below(runs, used, pick)
    + if may_follow(runs, used, pick) { count_after(runs, used + [pick]) } else { 0 }
}

// How many permutations come before the first one that starts with these picks.
pub spec fn exact_position(runs: Runs, picks: [Int]) -> Int {
  last = picks.last() else return 0
  earlier = picks[..picks.size - 1]
  exact_position(runs, earlier) + count_below(runs, earlier, last)
}

// Positions number the permutations in dictionary order, and no two share one.
pub proof fn positions_follow_the_order(runs: Runs, a: [Int], b: [Int]) {
  require is_ordering(runs, a), is_ordering(runs, b)
  claim 0 <= exact_position(runs, a) < exact_total(runs)
  claim (exact_position(runs, a) < exact_position(runs, b)) == is_later(runs, a, b)
  claim if exact_position(runs, a) == exact_position(runs, b) { a == b }

  orderings_are_whole_prefixes(runs, a)
  orderings_are_whole_prefixes(runs, b)  // Either of the two may be the earlier one below.
  stays_in_group(runs, a, 0)
  slot = shared_length(a, b)
  if slot < a.size {
    // The first slot where they differ decides both orders.
    if a[slot] < b[slot] {
      later_has_higher_position(runs, a, b, slot)
    } else {
      later_has_higher_position(runs, b, a, slot)
    }
  }
}
