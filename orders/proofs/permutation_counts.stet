// Why the code's formula counts permutations, and why its divisions leave no remainder. The count
// is the factorial of the unused items, divided by the factorial of each run's part of them.

part of permutations

spec fn factorial(n: Int) -> Int {
  claim result >= 1

  if n <= 0 { 1 } else { n * factorial(n - 1) }
}

spec fn unused_below(used: [Int], limit: Int) -> Int {
  claim result >= 0
  claim (result == 0) == every item in 0..limit { used.has(item) }
  claim if used.size == 0 { result == max(limit, 0) }

  if limit <= 0 { 0 } else { unused_below(used, limit - 1) + Int(not used.has(limit - 1)) }
}

// Over all the items, this is how many ways the unused ones can swap places with their equals.
spec fn swaps_below(runs: Runs, used: [Int], limit: Int) -> Int {
  claim result >= 1

  if not (0 < limit <= runs.ends.size) { return 1 }
  item = limit - 1
  if used.has(item) {
    swaps_below(runs, used, item)
  } else {
    swaps_below(runs, used, item) * (runs.ends[item] - item)
  }
}

// Whether the spans are the unused part of each run, in order. Some may be empty.
spec fn lists_unused(runs: Runs, used: [Int], spans: [Span]) -> Bool {
  opaque

  claim if result and used.size < runs.ends.size {
    boundary(spans, 0, spans.size) == runs.ends.size
  }

  (used.size >= runs.ends.size or boundary(spans, 0, spans.size) == runs.ends.size)
    and every i, run in spans {
      boundary(spans, 0, i) <= run.start
        and run.end <= runs.ends.size
        and (every earlier in 0..i { spans[earlier].end < run.end })
        and (every item in boundary(spans, 0, i)..run.start { used.has(item) })
        and (run.start == run.end
          or (may_follow(runs, used, run.start) and runs.ends[run.start] == run.end))
    }
}

proof fn a_tail_is_unused(runs: Runs, start: Int, spans: [Span]) {
  require 0 <= start <= runs.ends.size, runs.is_listed_by(spans, start)
  claim lists_unused(runs, range_list(0, start), spans)

  prove every i in 0..spans.size {
    every earlier in 0..i { spans[earlier].end < spans[i].end }
  }
}

proof fn taking_from_a_run(runs: Runs, used: [Int], spans: [Span], i: Int, rest: [Span]) {
  require is_prefix(runs, used), lists_unused(runs, used, spans), 0 <= i < spans.size
  require rest.size == spans.size, every j, run in rest { j == i or run == spans[j] }
  require rest[i].start == spans[i].start + 1, rest[i].end == spans[i].end
  claim lists_unused(runs, used + [spans[i].start], rest)

  pick = spans[i].start
  equal_items_are_used_in_order(runs, used, pick, pick + 1)
}

proof fn using_an_item(runs: Runs, used: [Int], pick: Int, limit: Int) {
  require 0 <= pick < runs.ends.size, not used.has(pick), 0 <= limit <= runs.ends.size
  decreases limit
  claim unused_below(used + [pick], limit) == unused_below(used, limit) - Int(pick < limit)
  claim swaps_below(runs, used, limit)
    == if pick < limit {
      swaps_below(runs, used + [pick], limit) * (runs.ends[pick] - pick)
    } else {
      swaps_below(runs, used + [pick], limit)
    }

  if limit > 0 { using_an_item(runs, used, pick, limit - 1) }
}

proof fn unused_items_are_counted(runs: Runs, used: [Int]) {
  require is_prefix(runs, used)
  decreases used.size
  claim unused_below(used, runs.ends.size) == runs.ends.size - used.size

  if used.last() is some(last) {
    earlier = used[..used.size - 1]
    unused_items_are_counted(runs, earlier)
    using_an_item(runs, earlier, last, runs.ends.size)
  }
}

proof fn count_after_formula(runs: Runs, used: [Int]) {
  require is_prefix(runs, used), used.size <= runs.ends.size
  decreases (runs.ends.size - used.size, 1, 0)
  claim count_after(runs, used) * swaps_below(runs, used, runs.ends.size)
    == factorial(runs.ends.size - used.size)

  unused_items_are_counted(runs, used)
  if used.size < runs.ends.size { count_below_formula(runs, used, runs.ends.size) }
}

proof fn count_below_formula(runs: Runs, used: [Int], limit: Int) {
  require is_prefix(runs, used), used.size < runs.ends.size, 0 <= limit <= runs.ends.size

  // A run's first unused item stands for the rest of them, even those beyond the limit.
  spec beyond = if limit == 0 or used.has(limit - 1) { 0 } else { runs.ends[limit - 1] - limit }

  decreases (runs.ends.size - used.size, 0, limit)

  claim count_below(runs, used, limit) * swaps_below(runs, used, runs.ends.size)
    == factorial(runs.ends.size - used.size - 1) * (unused_below(used, limit) + beyond)

  if limit > 0 {
    pick = limit - 1
    count_below_formula(runs, used, pick)
    if may_follow(runs, used, pick) {
      count_after_formula(runs, used + [pick])
      using_an_item(runs, used, pick, runs.ends.size)
    } else if pick > 0 {
      equal_items_are_used_in_order(runs, used, pick - 1, pick)
    }
  }
}

proof fn group_of_a_pick(runs: Runs, used: [Int], pick: Int) {
  require is_prefix(runs, used), may_follow(runs, used, pick), used.size < runs.ends.size

  spec whole = count_after(runs, used)
  spec group_size = count_after(runs, used + [pick])
  spec copies = runs.ends[pick] - pick
  spec slots = runs.ends.size - used.size
  claim group_size == whole * copies / slots and whole == group_size * slots / copies

  count_after_formula(runs, used)
  count_after_formula(runs, used + [pick])
  using_an_item(runs, used, pick, runs.ends.size)
  swaps = swaps_below(runs, used + [pick], runs.ends.size)
  prove whole * copies * swaps == group_size * slots * swaps
  prove whole * copies == group_size * slots
}

proof fn group_of_a_run(runs: Runs, used: [Int], spans: [Span], i: Int) {
  require is_prefix(runs, used),
    used.size < runs.ends.size,
    lists_unused(runs, used, spans),
    0 <= i < spans.size

  spec run = spans[i]
  spec group_size = count_after(runs, used) * (run.end - run.start) / (runs.ends.size - used.size)
  claim count_below(runs, used, run.start) == count_below(runs, used, boundary(spans, 0, i))
  claim count_below(runs, used, run.end) == count_below(runs, used, run.start) + group_size
  claim if run.start < run.end {
    group_size == count_after(runs, used + [run.start])
  } else {
    group_size == 0
  }

  claim group_size <= count_after(runs, used)

  counts_between(runs, used, run.end, runs.ends.size)
  counts_between(runs, used, boundary(spans, 0, i), run.start)
  if run.start < run.end {
    group_of_a_pick(runs, used, run.start)
    counts_past_a_run(runs, used, run.start)
  }
}
