// Combinations in dictionary order. `picks` is ascending, and takes equal items from the start of
// their run.

part proofs/combinations

import ./counts { is_within, lands_in, stands_for }
import ./dictionary_order { has_lower_indexes, is_later, shared_length }
import ./runs { Runs }
import ./span { Span, boundary }
import ./subsets { is_selection, is_subset, lowest_pick, subsets_are_distinct }

pub fn first(runs: Runs, size: Size) -> List<Int>? {
  claim if result is some(picks) {
    is_combination(runs, size, picks) and exact_position(runs, size, picks) == 0
  } else {
    exact_total(runs, size) == 0
  }

  if size > runs.ends.size { none } else { List.filled_by(size, i => i) }
}

// Changes `picks` to the next combination, or returns false if it's the last.
pub fn advance(runs: Runs, edit picks: [Int]) -> Bool {
  spec size = (old picks).size
  spec was_combination = is_combination(runs, size, old picks)
  spec next = exact_position(runs, size, old picks) + 1

  claim if was_combination { result == (next < exact_total(runs, size)) }
  claim if was_combination and result {
    is_combination(runs, size, picks) and exact_position(runs, size, picks) == next
  }

  // The claims above say nothing of picks that `is_subset` leaves out, or of what a last call
  // leaves. These add that any selection stays one, and that a step from any picks goes forward.
  claim if is_selection(runs, old picks) { is_selection(runs, picks) }
  claim if result { is_later(runs, old picks, picks) }

  // No combination is skipped, whichever of the equal items it takes. Positions only count what
  // `is_subset` allows, so they wouldn't show it if that left one out.
  claim every other: List<Int> {
    if other.size == picks.size and is_selection(runs, other) and is_later(runs, old picks, other) {
      result and not has_lower_indexes(other, picks)
    }
  }

  for slot in reverse 0..picks.size {
    invariant if was_combination { next == group_end(runs, size, picks, slot) }

    greater = runs.ends[picks[slot]]
    if picks.size - slot <= runs.ends.size - greater {
      for later in slot..picks.size { picks[later] = greater + (later - slot) }
      proof if was_combination {
        prove picks[..slot] == (old picks)[..slot]
        lowest_picks_add_nothing(runs, size, picks, slot + 1)
        stays_in_group(runs, size, picks, 0)
      }

      return true
    }
  }

  false
}

// Returns the number of combinations, or none if it overflows.
pub fn total(runs: Runs, size: Size) -> Int? {
  claim stands_for(result, exact_total(runs, size))

  if size > runs.ends.size { return 0 }

  needed = min(size, runs.ends.size - size)
  all_runs = runs.list()
  var choices = Choices.of_nothing()
  for i, run in reverse all_runs {
    invariant choices.describes(runs, boundary(all_runs, 0, i), needed)

    choices = choices.with_run(runs, run.start, needed)
  }

  proof counts_are_right(choices, runs, 0, needed, size)
  choices.count(size)
}

// Returns the combination at `position`, or none if there are too few.
pub fn at(runs: Runs, size: Size, position: Int) -> List<Int>? {
  require position >= 0
  claim if result is some(picks) {
    is_combination(runs, size, picks) and exact_position(runs, size, picks) == position
  } else {
    position >= exact_total(runs, size)
  }

  if size > runs.ends.size { return none }

  // This is a stack of the choices from the last run, the last two runs, and so on.
  needed = min(size, runs.ends.size - size)
  all_runs = runs.list()
  var stack = List<Choices>(), choices = Choices.of_nothing()
  for i, run in reverse all_runs {
    invariant choices.describes(runs, boundary(all_runs, 0, i), needed)
    invariant stack.size == all_runs.size - i and is_stack_of(stack, runs, all_runs, needed)

    stack.push(replace(edit choices, choices.with_run(runs, run.start, needed)))
  }

  proof counts_are_right(choices, runs, 0, needed, size)
  if not is_within(position, choices.count(size)) { return none }

  var picks = List<Int>(), to_skip = position
  for i, run in all_runs {
    spec start = boundary(all_runs, 0, i)

    invariant stack.size == all_runs.size - i and is_stack_of(stack, runs, all_runs, needed)
    invariant is_subset(runs, picks) and picks.size <= lowest_pick(picks, picks.size) <= start
    invariant position_with(runs, size, picks, start) + to_skip == position
    invariant 0 <= to_skip < count_from(runs, start, size - picks.size)

    later_runs = stack.pop() else panic("each run has its choices")
    wanted = size - picks.size
    var copies: Size = min(run.size(), wanted)
    proof split_by_copies(runs, run.start, wanted, copies)
    proof counts_are_right(later_runs, runs, run.end, needed, wanted - copies)
    while not lands_in(edit to_skip, later_runs.count(wanted - copies)) {
      invariant 0 <= copies <= min(run.end - run.start, wanted)
      invariant stands_for(
        later_runs.count(wanted - copies),
        count_from(runs, run.end, wanted - copies),
      )
      invariant position_with(runs, size, picks, run.end - copies) + to_skip == position
      invariant 0 <= to_skip < count_from(runs, run.end - copies, wanted)

      proof split_by_whole_run(runs, run.end - copies, wanted)
      copies -= 1
      proof counts_are_right(later_runs, runs, run.end, needed, wanted - copies)
    }

    spec earlier = picks
    for pick in run.start..run.start + copies {
      invariant picks == earlier + range_list(run.start, pick)

      picks.push(pick)
    }

    proof split_by_copies(runs, run.start, wanted, copies)
    proof if copies > 0 {
      lowest_picks_add_nothing(runs, size, picks, earlier.size + 1)
    }
  }

  picks
}

// Returns the position of a combination, or none if it overflows.
pub fn locate(runs: Runs, picks: [Int]) -> Int? {
  require picks.size <= runs.ends.size
  claim if is_subset(runs, picks) { stands_for(result, exact_position(runs, picks.size, picks)) }

  // Going from the last item to the first needs only one run's choices at a time.
  needed = min(picks.size, runs.ends.size - picks.size)
  var later_runs = Choices.of_nothing(), slot = picks.size, position = 0
  for item, end in reverse runs.ends {
    invariant later_runs.describes(runs, if item == 0 { 0 } else { runs.ends[item - 1] }, needed)
    invariant 0 <= slot <= picks.size and position >= 0
    invariant if is_subset(runs, picks) {
      lowest_pick(picks, slot) <= item
        and position_with(runs, picks.size, picks[..slot], item) + position
          == exact_position(runs, picks.size, picks)
    }

    if slot > 0 and picks[slot - 1] == item {
      slot -= 1
    } else {
      proof if is_subset(runs, picks) {
        earlier_picks_take_nothing_away(runs, picks, slot, item)
        split_by_whole_run(runs, item, picks.size - slot)
        counts_are_right(later_runs, runs, end, needed, picks.size - slot - (end - item))
      }

      // Each item that's left out stands for one of the ways to have taken more of its run.
      position = try position.checked_add(try later_runs.count(picks.size - slot - (end - item)))
    }

    if item == 0 or runs.ends[item - 1] == item {
      later_runs = later_runs.with_run(runs, item, needed)
    }
  }

  position
}

// How many combinations of each size some items have. Those counts rise to a peak at half the
// items, and then fall as they rose. So `rising` stops at the peak, or at the first count that
// overflows, which keeps it short when there are many runs.
type Choices { items: Int, rising: List<Int> }

fn Choices.of_nothing() -> Choices { Choices { items: 0, rising: [1] } }

fn Choices.count(self, size: Int) -> Int? {
  if 0 <= size <= @items { @rising.get(min(size, @items - size)) } else { 0 }
}

// Adds the run that's at `start`. The result only knows the combinations that take at most `needed`
// items, or that leave at most that many.
fn Choices.with_run(self, runs: Runs, start: Int, needed: Int) -> Choices {
  proved require 0 <= start < runs.ends.size,
    needed >= 0,
    @describes(runs, runs.ends[start], needed)
  claim result.describes(runs, start, needed)

  run_size = runs.ends[start] - start
  items = @items + run_size

  // A combination takes from none to all of the run, so its count is a sum over a sliding window.
  var rising = List<Int>(), window = 0
  for size in 0..=min(needed, items / 2) {
    invariant rising.size == size and window == count_from(runs, start, size - 1)
    invariant every i, count in rising { count == count_from(runs, start, i) }

    proof {
      window_slides(runs, start, size)
      counts_are_right(self, runs, runs.ends[start], needed, size - run_size - 1)
      counts_are_right(self, runs, runs.ends[start], needed, size)
    }

    leaving = @count(size - run_size - 1) else panic("it was added to the window earlier")
    entering = @count(size) else break
    window = (window - leaving).checked_add(entering) else break
    rising.push(window)
  }

  Choices { items, rising }
}

// Whether these are the choices from the items from `first` on.
spec fn Choices.describes(self, runs: Runs, first: Int, needed: Int) -> Bool {
  0 <= first <= runs.ends.size
    and @items == runs.ends.size - first
    and (every size, count in @rising { count == count_from(runs, first, size) })
    and (@rising.size > min(needed, @items / 2)
      or count_from(runs, first, @rising.size) > Int.max_value())
}

pub spec fn is_combination(runs: Runs, size: Int, picks: [Int]) -> Bool {
  picks.size == size and is_subset(runs, picks)
}

pub spec fn exact_total(runs: Runs, size: Int) -> Int { count_from(runs, 0, size) }

// How many combinations the items from `first` on have. Each takes that item, or none of its run.
spec fn count_from(runs: Runs, first: Int, size: Int) -> Int {
  decreases runs.ends.size - first
  claim result >= 0
  claim if size == 0 { result == 1 }
  claim if 0 <= first <= runs.ends.size { (result > 0) == (0 <= size <= runs.ends.size - first) }

  if not (0 <= first < runs.ends.size) { return Int(size == 0) }
  count_from(runs, first + 1, size - 1) + count_from(runs, runs.ends[first], size)
}

// How many combinations come before the first one that starts with these picks.
pub spec fn exact_position(runs: Runs, size: Int, picks: [Int]) -> Int {
  last = picks.last() else return 0
  earlier = picks[..picks.size - 1]
  wanted = size - earlier.size
  exact_position(runs, size, earlier)
    + count_from(runs, lowest_pick(earlier, earlier.size), wanted)
    - count_from(runs, last, wanted)
}

// Positions number the combinations in dictionary order, and no two share one.
pub proof fn positions_follow_the_order(runs: Runs, size: Int, a: [Int], b: [Int]) {
  require is_combination(runs, size, a), is_combination(runs, size, b)
  claim 0 <= exact_position(runs, size, a) < exact_total(runs, size)
  claim (exact_position(runs, size, a) < exact_position(runs, size, b)) == is_later(runs, a, b)
  claim if exact_position(runs, size, a) == exact_position(runs, size, b) { a == b }

  stays_in_group(runs, size, a, 0)
  subsets_are_distinct(runs, a, b)
  later_has_higher_position(runs, size, a, b)
}
