part of permutations

// Whether some permutation starts with these picks.
spec fn is_prefix(runs: Runs, picks: [Int]) -> Bool {
  last = picks.last() else return true
  earlier = picks[..picks.size - 1]
  is_prefix(runs, earlier) and may_follow(runs, earlier, last)
}

spec fn ascends_from(picks: [Int], first: Int) -> Bool {
  first >= 0 and every slot in first..picks.size {
    every earlier in first..slot { picks[earlier] <= picks[slot] }
  }
}

// The position that follows all the permutations that start with these picks.
spec fn group_end(runs: Runs, picks: [Int]) -> Int {
  exact_position(runs, picks) + count_after(runs, picks)
}

proof fn prefix_of_a_prefix(runs: Runs, picks: [Int], slot: Int) {
  require is_prefix(runs, picks), 0 <= slot < picks.size
  decreases picks.size
  claim is_prefix(runs, picks[..slot]) and may_follow(runs, picks[..slot], picks[slot])

  if slot + 1 < picks.size { prefix_of_a_prefix(runs, picks[..picks.size - 1], slot) }
}

proof fn equal_items_are_used_in_order(runs: Runs, used: [Int], item: Int, later: Int) {
  require is_prefix(runs, used), 0 <= item < runs.ends.size
  decreases used.size
  claim if item <= later < runs.ends[item] and used.has(later) { used.has(item) }

  if used.size > 0 {
    equal_items_are_used_in_order(runs, used[..used.size - 1], item, later)
    equal_items_are_used_in_order(runs, used[..used.size - 1], item, later - 1)
  }
}

proof fn prefix_of_an_ordering(runs: Runs, picks: [Int], size: Int) {
  require is_ordering(runs, picks), 0 <= size <= picks.size
  decreases size
  claim is_prefix(runs, picks[..size])

  if size > 0 {
    prefix_of_an_ordering(runs, picks, size - 1)
    pick = picks[size - 1]
    prove pick == 0 or picks.has(pick - 1)
  }
}

proof fn orderings_are_whole_prefixes(runs: Runs, picks: [Int]) {
  claim is_ordering(runs, picks) == (picks.size == runs.ends.size and is_prefix(runs, picks))

  if is_ordering(runs, picks) { prefix_of_an_ordering(runs, picks, picks.size) }
  if picks.size == runs.ends.size and is_prefix(runs, picks) {
    unused_items_are_counted(runs, picks)
    prove every slot, pick in picks { 0 <= pick < runs.ends.size } by {
      prefix_of_a_prefix(runs, picks, slot)
    }

    prove every slot, pick in picks {
      every earlier in 0..slot { picks[earlier] < pick or picks[earlier] >= runs.ends[pick] }
    } by {
      prefix_of_a_prefix(runs, picks, slot)
      equal_items_are_used_in_order(runs, picks[..slot], pick, picks[earlier])
    }
  }
}

proof fn sorted_items_come_first(runs: Runs, size: Int) {
  require 0 <= size <= runs.ends.size
  decreases size
  claim is_prefix(runs, range_list(0, size)) and exact_position(runs, range_list(0, size)) == 0

  if size > 0 {
    sorted_items_come_first(runs, size - 1)
    earlier = range_list(0, size - 1)
    counts_between(runs, earlier, 0, size - 1)
  }
}

proof fn counts_between(runs: Runs, used: [Int], low: Int, high: Int) {
  require 0 <= low <= high
  decreases high
  claim count_below(runs, used, low) <= count_below(runs, used, high)
  claim if every item in low..high { not may_follow(runs, used, item) } {
    count_below(runs, used, low) == count_below(runs, used, high)
  }

  if low < high { counts_between(runs, used, low, high - 1) }
}

// Only one item of a run may come next.
proof fn counts_past_a_run(runs: Runs, used: [Int], pick: Int) {
  require is_prefix(runs, used), may_follow(runs, used, pick), used.size < runs.ends.size
  claim every item in pick + 1..runs.ends[pick] { not may_follow(runs, used, item) }
  claim exact_position(runs, used) + count_below(runs, used, runs.ends[pick])
    == group_end(runs, used + [pick])

  prove every item in pick + 1..runs.ends[pick] { not may_follow(runs, used, item) } by {
    equal_items_are_used_in_order(runs, used, pick, item - 1)
  }
}

// The permutations that start with the same picks form a group of positions, and these groups nest.
proof fn stays_in_group(runs: Runs, picks: [Int], shared: Int) {
  require is_prefix(runs, picks), 0 <= shared <= picks.size <= runs.ends.size
  decreases picks.size - shared
  claim exact_position(runs, picks[..shared]) <= exact_position(runs, picks)
  claim group_end(runs, picks) <= group_end(runs, picks[..shared])

  if shared < picks.size {
    stays_in_group(runs, picks, shared + 1)
    prefix_of_a_prefix(runs, picks, shared)
    counts_between(runs, picks[..shared], picks[shared] + 1, runs.ends.size)
  }
}

proof fn later_has_higher_position(runs: Runs, a: [Int], b: [Int], slot: Int) {
  require is_prefix(runs, a), is_prefix(runs, b), a.size == runs.ends.size, b.size == a.size
  require 0 <= slot < a.size, a[..slot] == b[..slot], a[slot] < b[slot]
  claim exact_position(runs, a) < exact_position(runs, b) and is_later_at(runs, a, b, slot)

  prefix_of_a_prefix(runs, b, slot)
  stays_in_group(runs, a, slot + 1)
  counts_past_a_run(runs, a[..slot], a[slot])
  counts_between(runs, a[..slot], runs.ends[a[slot]], b[slot])
}

proof fn ascending_is_first(runs: Runs, picks: [Int], shared: Int) {
  require is_ordering(runs, picks), 0 <= shared <= picks.size, ascends_from(picks, shared)
  decreases picks.size - shared
  claim exact_position(runs, picks) == exact_position(runs, picks[..shared])

  if shared < picks.size {
    ascending_is_first(runs, picks, shared + 1)
    used_items_add_nothing(runs, picks, shared, 0, picks[shared])
  }
}

proof fn descending_is_last(runs: Runs, picks: [Int], shared: Int) {
  require is_ordering(runs, picks), 0 <= shared <= picks.size
  require every slot in shared + 1..picks.size { picks[slot] < runs.ends[picks[slot - 1]] }
  decreases picks.size - shared
  claim every slot in shared..picks.size { picks[slot] < runs.ends[picks[shared]] }
  claim exact_position(runs, picks) + 1 == group_end(runs, picks[..shared])

  if shared < picks.size {
    descending_is_last(runs, picks, shared + 1)
    prefix_of_an_ordering(runs, picks, shared + 1)
    counts_past_a_run(runs, picks[..shared], picks[shared])
    used_items_add_nothing(runs, picks, shared, runs.ends[picks[shared]], runs.ends.size)
  }
}

// Items that don't come at or after a slot must have been used before it.
proof fn used_items_add_nothing(runs: Runs, picks: [Int], slot: Int, low: Int, high: Int) {
  require is_ordering(runs, picks), 0 <= slot <= picks.size, 0 <= low <= high <= runs.ends.size
  require every later in slot..picks.size { not (low <= picks[later] < high) }
  claim count_below(runs, picks[..slot], low) == count_below(runs, picks[..slot], high)
}

// `a` is the last permutation that has its item at `slot`. `b` has the next greater item there,
// and the rest in ascending order.
proof fn step_adds_one(runs: Runs, a: [Int], b: [Int], slot: Int) {
  require is_ordering(runs, a), is_permutation(b, a), 0 <= slot < a.size, b.size == a.size
  require a[..slot] == b[..slot]
  require every later in slot + 2..a.size { a[later] < runs.ends[a[later - 1]] }
  require b[slot] >= runs.ends[a[slot]], ascends_from(b, slot + 1)
  require every later in slot..b.size { not (runs.ends[a[slot]] <= b[later] < b[slot]) }
  claim is_ordering(runs, b)
  claim exact_position(runs, b) == exact_position(runs, a) + 1
    and exact_position(runs, b) < exact_total(runs)

  step_keeps_equal_items_in_order(runs, a, b, slot)
  descending_is_last(runs, a, slot + 1)
  ascending_is_first(runs, b, slot + 1)
  prefix_of_an_ordering(runs, a, slot + 1)
  prove a[..slot + 1] == a[..slot] + [a[slot]]
  counts_past_a_run(runs, a[..slot], a[slot])
  used_items_add_nothing(runs, b, slot, runs.ends[a[slot]], b[slot])
  prefix_of_an_ordering(runs, b, b.size)
  stays_in_group(runs, b, 0)
}

proof fn step_keeps_equal_items_in_order(runs: Runs, a: [Int], b: [Int], slot: Int) {
  require is_ordering(runs, a), is_permutation(b, a), 0 <= slot < a.size, b.size == a.size
  require a[..slot] == b[..slot]
  require b[slot] >= runs.ends[a[slot]], ascends_from(b, slot + 1)
  require every later in slot..b.size { not (runs.ends[a[slot]] <= b[later] < b[slot]) }
  claim is_ordering(runs, b)
}

// An item before a tail only moves once every permutation of that tail has been seen.
proof fn moving_passes_the_tail(runs: Runs, picks: [Int], slot: Int, start: Int) {
  require is_ordering(runs, picks), 0 <= slot < start <= picks.size
  require picks[..slot] == range_list(0, slot)
  claim picks[slot] == slot
    or exact_position(runs, picks) >= count_after(runs, range_list(0, start))

  if picks[slot] != slot {
    orderings_are_whole_prefixes(runs, picks)
    prefix_of_a_prefix(runs, picks, slot)
    stays_in_group(runs, picks, slot + 1)
    counts_between(runs, picks[..slot], slot + 1, picks[slot])
    sorted_items_come_first(runs, slot)
    sorted_items_come_first(runs, slot + 1)
    sorted_items_come_first(runs, start)
    stays_in_group(runs, range_list(0, start), slot + 1)
  }
}

proof fn pick_starts_its_span(runs: Runs, picks: [Int], slot: Int, spans: [Span], i: Int) {
  require is_ordering(runs, picks), 0 <= slot < picks.size, lists_unused(runs, picks[..slot], spans)
  require 0 <= i < spans.size, boundary(spans, 0, i) <= picks[slot] < spans[i].end
  claim picks[slot] == spans[i].start

  orderings_are_whole_prefixes(runs, picks)
  equal_items_are_used_in_order(runs, picks[..slot], spans[i].start, picks[slot] - 1)
}
