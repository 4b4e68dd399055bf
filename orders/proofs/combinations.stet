part of combinations

// The first position of the combinations that continue `picks` with this pick or a later one.
spec fn position_with(runs: Runs, size: Int, picks: [Int], pick: Int) -> Int {
  wanted = size - picks.size
  exact_position(runs, size, picks)
    + count_from(runs, lowest_pick(picks, picks.size), wanted)
    - count_from(runs, pick, wanted)
}

// The position that follows all the combinations that share their first picks with this one.
spec fn group_end(runs: Runs, size: Int, picks: [Int], shared: Int) -> Int {
  require 0 <= shared <= picks.size

  exact_position(runs, size, picks[..shared])
    + count_from(runs, lowest_pick(picks, shared), size - shared)
}

// Whether the stack has the choices after the last run, after the one before it, and so on.
spec fn is_stack_of(stack: [Choices], runs: Runs, all_runs: [Span], needed: Int) -> Bool {
  stack.size <= all_runs.size and every i, choices in stack {
    choices.describes(runs, all_runs[all_runs.size - 1 - i].end, needed)
  }
}

// A combination takes all of the first run, or else could do without one of its items.
proof fn split_by_whole_run(runs: Runs, first: Int, size: Int) {
  require 0 <= first < runs.ends.size

  spec end = runs.ends[first]

  decreases runs.ends.size - first

  claim count_from(runs, first, size)
    == count_from(runs, end, size - (end - first)) + count_from(runs, first + 1, size)

  if first + 1 < end { split_by_whole_run(runs, first + 1, size - 1) }
}

// A combination takes at most `copies` of the first run or at least that many, and some do both.
proof fn split_by_copies(runs: Runs, first: Int, size: Int, copies: Int) {
  require 0 <= first < runs.ends.size, 0 <= copies <= runs.ends[first] - first

  spec end = runs.ends[first]

  decreases copies

  claim count_from(runs, first, size)
    == count_from(runs, end - copies, size)
      + count_from(runs, first + copies, size - copies)
      - count_from(runs, end, size - copies)

  if copies > 0 { split_by_copies(runs, first, size, copies - 1) }
}

proof fn window_slides(runs: Runs, first: Int, size: Int) {
  require 0 <= first < runs.ends.size

  spec end = runs.ends[first]
  claim count_from(runs, first, size)
    == count_from(runs, first, size - 1)
      - count_from(runs, end, size - (end - first) - 1)
      + count_from(runs, end, size)
}

// Choosing the items to take is the same as choosing the ones to leave.
proof fn counts_are_symmetric(runs: Runs, first: Int, size: Int) {
  require 0 <= first <= runs.ends.size
  decreases runs.ends.size - first
  claim count_from(runs, first, size) == count_from(runs, first, runs.ends.size - first - size)

  if first < runs.ends.size {
    split_by_whole_run(runs, first, runs.ends.size - first - size)
    counts_are_symmetric(runs, first + 1, size - 1)
    counts_are_symmetric(runs, runs.ends[first], size)
  }
}

// A size that's nearer to half the items has at least as many combinations. So once a count
// overflows, all of those up to the peak do.
proof fn counts_rise_to_the_peak(runs: Runs, first: Int, low: Int, high: Int) {
  require 0 <= first <= runs.ends.size, low <= high, low + high <= runs.ends.size - first
  decreases (runs.ends.size - first, high - low)
  claim count_from(runs, first, low) <= count_from(runs, first, high)

  items = runs.ends.size - first
  if 0 <= low < high {
    if 2 * high > items {
      counts_are_symmetric(runs, first, high)
      counts_rise_to_the_peak(runs, first, low, items - high)
    } else {
      end = runs.ends[first]
      window_slides(runs, first, high)
      counts_rise_to_the_peak(runs, end, high - (end - first) - 1, high)
      counts_rise_to_the_peak(runs, first, low, high - 1)
    }
  }
}

proof fn counts_are_right(choices: Choices, runs: Runs, first: Int, needed: Int, size: Int) {
  require choices.describes(runs, first, needed), min(size, choices.items - size) <= needed
  require Int.min_value() <= size <= Int.max_value()
  claim stands_for(choices.count(size), count_from(runs, first, size))

  counts_are_symmetric(runs, first, size)
  if choices.rising.size <= min(size, choices.items - size) {
    counts_rise_to_the_peak(runs, first, choices.rising.size, size)
  }
}

// The first combination of a group takes the lowest item that it can at each later slot.
proof fn lowest_picks_add_nothing(runs: Runs, size: Int, picks: [Int], shared: Int) {
  require 0 <= shared <= picks.size
  require every slot in shared..picks.size { picks[slot] == lowest_pick(picks, slot) }
  decreases picks.size - shared
  claim exact_position(runs, size, picks) == exact_position(runs, size, picks[..shared])

  if shared < picks.size { lowest_picks_add_nothing(runs, size, picks, shared + 1) }
}

// The combinations that start with the same picks form a group of positions, and these groups nest.
proof fn stays_in_group(runs: Runs, size: Int, picks: [Int], shared: Int) {
  require is_combination(runs, size, picks), 0 <= shared <= size
  decreases size - shared
  claim exact_position(runs, size, picks[..shared])
    <= exact_position(runs, size, picks)
    < group_end(runs, size, picks, shared)

  if shared < size {
    stays_in_group(runs, size, picks, shared + 1)
    fewer_items_have_fewer(runs, lowest_pick(picks, shared), picks[shared], size - shared)
  }
}

proof fn fewer_items_have_fewer(runs: Runs, first: Int, later: Int, size: Int) {
  require 0 <= first <= later <= runs.ends.size
  decreases later - first
  claim count_from(runs, later, size) <= count_from(runs, first, size)

  if first < later {
    split_by_whole_run(runs, first, size)
    fewer_items_have_fewer(runs, first + 1, later, size)
  }
}

proof fn later_has_higher_position(runs: Runs, size: Int, a: [Int], b: [Int]) {
  require is_combination(runs, size, a), is_combination(runs, size, b)
  claim if is_later(runs, a, b) {
    exact_position(runs, size, a) < exact_position(runs, size, b)
  }

  if is_later(runs, a, b) {
    slot = shared_length(a, b)
    stays_in_group(runs, size, a, slot + 1)
    stays_in_group(runs, size, b, slot + 1)
    fewer_items_have_fewer(runs, runs.ends[a[slot]], b[slot], size - slot)
  }
}

// So if a lookup's sum over the later items overflows, the combination's position does too.
proof fn earlier_picks_take_nothing_away(runs: Runs, picks: [Int], slot: Int, item: Int) {
  require is_subset(runs, picks), 0 <= slot <= picks.size
  require lowest_pick(picks, slot) <= item <= runs.ends.size
  decreases slot
  claim slot <= item and position_with(runs, picks.size, picks[..slot], item) >= 0

  fewer_items_have_fewer(runs, lowest_pick(picks, slot), item, picks.size - slot)
  if slot > 0 {
    earlier_picks_take_nothing_away(runs, picks, slot - 1, picks[slot - 1])
  }
}
