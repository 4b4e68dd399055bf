part of power_set

// The position of `picks` with one more pick. If that's past the last item, this is the position
// that follows all the subsets that extend `picks`.
spec fn position_with(runs: Runs, picks: [Int], pick: Int) -> Int {
  exact_position(runs, picks)
    + 1
    + count_from(runs, lowest_pick(picks, picks.size))
    - count_from(runs, pick)
}

proof fn count_by_run(runs: Runs, first: Int) {
  require 0 <= first < runs.ends.size
  decreases runs.ends.size - first
  claim count_from(runs, first)
    == count_from(runs, runs.ends[first]) * (runs.ends[first] - first + 1)

  if first + 1 < runs.ends[first] { count_by_run(runs, first + 1) }
}

proof fn fewer_items_have_fewer(runs: Runs, first: Int, later: Int) {
  require 0 <= first <= later
  decreases later - first
  claim count_from(runs, later) <= count_from(runs, first)

  if first < later { fewer_items_have_fewer(runs, first + 1, later) }
}

// The subsets that start with the same picks form a group of positions, and these groups nest.
proof fn stays_in_group(runs: Runs, picks: [Int], shared: Int) {
  require is_subset(runs, picks), 0 <= shared <= picks.size
  decreases picks.size - shared
  claim exact_position(runs, picks[..shared]) <= exact_position(runs, picks)
  claim exact_position(runs, picks)
    < exact_position(runs, picks[..shared]) + count_from(runs, lowest_pick(picks, shared))

  if shared < picks.size { stays_in_group(runs, picks, shared + 1) }
}

proof fn later_has_higher_position(runs: Runs, a: [Int], b: [Int]) {
  require is_subset(runs, a), is_subset(runs, b)
  claim if is_later(runs, a, b) { exact_position(runs, a) < exact_position(runs, b) }

  if is_later(runs, a, b) {
    slot = shared_length(a, b)
    stays_in_group(runs, b, slot + 1)
    if slot < a.size {
      stays_in_group(runs, a, slot + 1)
      fewer_items_have_fewer(runs, runs.ends[a[slot]], b[slot])
    } else {
      fewer_items_have_fewer(runs, lowest_pick(b, slot), b[slot])
    }
  }
}

// So if a lookup's sum overflows on the way to a pick, the subset's position does too.
proof fn skipping_stays_before(runs: Runs, picks: [Int], slot: Int, candidate: Int) {
  require is_subset(runs, picks), 0 <= slot < picks.size
  require lowest_pick(picks, slot) <= candidate <= picks[slot]
  claim 0 <= position_with(runs, picks[..slot], candidate) <= exact_position(runs, picks)

  stays_in_group(runs, picks[..slot], 0)
  fewer_items_have_fewer(runs, lowest_pick(picks, slot), candidate)
  stays_in_group(runs, picks, slot + 1)
  fewer_items_have_fewer(runs, candidate, picks[slot])
}
