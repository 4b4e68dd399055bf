// Subsets in dictionary order, so each comes just before the ones that extend it. `picks` is
// ascending, and takes equal items from the start of their run.

part proofs/power_set

import ./counts { is_within, lands_in, stands_for }
import ./dictionary_order { has_lower_indexes, is_later, shared_length }
import ./runs { Runs }
import ./subsets { is_selection, is_subset, lowest_pick, subsets_are_distinct }

// Changes `picks` to the next subset, or returns false if it's the last.
pub fn advance(runs: Runs, edit picks: List<Int>) -> Bool {
  spec was_subset = is_subset(runs, old picks)
  spec next = exact_position(runs, old picks) + 1

  claim if was_subset { result == (next < exact_total(runs)) }
  claim if was_subset and result {
    is_subset(runs, picks) and exact_position(runs, picks) == next
  }

  // The claims above say nothing of picks that `is_subset` leaves out, or of what a last call
  // leaves. These add that any selection stays one, and that a step from any picks goes forward.
  claim if is_selection(runs, old picks) { is_selection(runs, picks) }
  claim if result { is_later(runs, old picks, picks) }

  // No subset is skipped, whichever of the equal items it takes. Positions only count what
  // `is_subset` allows, so they wouldn't show it if that left one out.
  claim every other: List<Int> {
    if is_selection(runs, other) and is_later(runs, old picks, other) {
      result and not has_lower_indexes(other, picks)
    }
  }

  var candidate = if picks.last() is some(last) { last + 1 } else { 0 }
  while candidate >= runs.ends.size {
    invariant picks.is_prefix_of(old picks)
    invariant candidate
      == if picks.size == (old picks).size {
        lowest_pick(picks, picks.size)
      } else {
        runs.ends[(old picks)[picks.size]]
      }

    invariant if was_subset { next == position_with(runs, picks, candidate) }

    dropped = picks.pop() else return false
    candidate = runs.ends[dropped]
  }

  picks.push(candidate)
  proof if was_subset { stays_in_group(runs, picks, 0) }
  true
}

// Returns the number of subsets, or none if it overflows.
pub fn total(runs: Runs) -> Int? {
  claim stands_for(result, exact_total(runs))

  subsets_from_each(runs)[0]
}

// Returns the subset at `position`, or none if there are too few.
pub fn at(runs: Runs, position: Int) -> List<Int>? {
  require position >= 0
  claim if result is some(picks) {
    is_subset(runs, picks) and exact_position(runs, picks) == position
  } else {
    position >= exact_total(runs)
  }

  subsets_from = subsets_from_each(runs)
  if not is_within(position, subsets_from[0]) { return none }

  var picks = List<Int>(), to_skip = position, candidate = 0
  while to_skip > 0 {
    invariant is_subset(runs, picks) and candidate == lowest_pick(picks, picks.size)
    invariant exact_position(runs, picks) + to_skip == position
    invariant 0 <= to_skip < count_from(runs, candidate)

    to_skip -= 1  // This skips `picks` itself.
    while not lands_in(edit to_skip, subsets_from[candidate + 1]) {
      invariant is_subset(runs, picks + [candidate])
      invariant position_with(runs, picks, candidate) + to_skip == position
      invariant 0 <= to_skip < count_from(runs, candidate) - 1

      candidate = runs.ends[candidate]
    }

    picks.push(candidate)
    candidate += 1
  }

  picks
}

// Returns the position of a subset, or none if it overflows.
pub fn locate(runs: Runs, picks: [Int]) -> Int? {
  claim if is_subset(runs, picks) { stands_for(result, exact_position(runs, picks)) }

  subsets_from = subsets_from_each(runs)
  var position = 0, candidate = 0
  for slot, pick in picks {
    invariant if is_subset(runs, picks) {
      candidate == lowest_pick(picks, slot) and position == exact_position(runs, picks[..slot])
    }

    proof if is_subset(runs, picks) { skipping_stays_before(runs, picks, slot, candidate) }
    position = try position.checked_add(1)  // The earlier picks are a subset too.
    while candidate < pick {
      invariant if is_subset(runs, picks) {
        lowest_pick(picks, slot) <= candidate <= pick
          and position == position_with(runs, picks[..slot], candidate)
      }

      proof if is_subset(runs, picks) {
        skipping_stays_before(runs, picks, slot, runs.ends[candidate])
      }

      position = try position.checked_add(try subsets_from[candidate + 1])
      candidate = runs.ends[candidate]
    }

    candidate += 1
  }

  position
}

// Counts the subsets of the items from each index on, including the index after the last item.
fn subsets_from_each(runs: Runs) -> List<Int?> {
  claim result.size == runs.ends.size + 1
  claim every start, count in result { stands_for(count, count_from(runs, start)) }

  var counts = List<Int?>.filled(runs.ends.size + 1, 1)
  for start, end in reverse runs.ends {
    proof count_by_run(runs, start)

    // A subset takes from none to all of the run, and any subset of the later items.
    counts[start] = counts[end]?.checked_mul(end - start + 1)
  }

  counts
}

pub spec fn exact_total(runs: Runs) -> Int { count_from(runs, 0) }

// How many subsets the items from `first` on have. Each takes that item, or none of its run.
spec fn count_from(runs: Runs, first: Int) -> Int {
  decreases runs.ends.size - first
  claim result >= 1

  if not (0 <= first < runs.ends.size) { return 1 }
  count_from(runs, first + 1) + count_from(runs, runs.ends[first])
}

// How many subsets come before this one in dictionary order.
pub spec fn exact_position(runs: Runs, picks: [Int]) -> Int {
  last = picks.last() else return 0
  earlier = picks[..picks.size - 1]
  exact_position(runs, earlier)
    + 1
    + count_from(runs, lowest_pick(earlier, earlier.size))
    - count_from(runs, last)
}

// Positions number the subsets in dictionary order, and no two share one.
pub proof fn positions_follow_the_order(runs: Runs, a: [Int], b: [Int]) {
  require is_subset(runs, a), is_subset(runs, b)
  claim 0 <= exact_position(runs, a) < exact_total(runs)
  claim (exact_position(runs, a) < exact_position(runs, b)) == is_later(runs, a, b)
  claim if exact_position(runs, a) == exact_position(runs, b) { a == b }

  stays_in_group(runs, a, 0)
  subsets_are_distinct(runs, a, b)
  later_has_higher_position(runs, a, b)
}
