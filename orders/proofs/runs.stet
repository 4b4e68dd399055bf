part of runs

// In a sorted list, comparing each item with the next is enough to find every tie.
proof fn neighbors_decide<T: Exact>(
  sorted: [T],
  before: fn(T, T) -> Bool,
  runs: Runs,
  i: Int,
  j: Int,
) {
  require runs.ends.size == sorted.size, 0 <= i < sorted.size, 0 <= j < sorted.size
  require is_consistent(sorted, before), sorted.sorted((a, b) => precedes(a, b, before))
  require every k in 1..sorted.size {
    precedes(sorted[k - 1], sorted[k], before) == (runs.ends[k - 1] == k)
  }

  decreases j
  claim precedes(sorted[i], sorted[j], before) == (runs.ends[i] <= j)

  if j > i { neighbors_decide(sorted, before, runs, i, j - 1) }
}

proof fn first_of_equals_stays_first<T: Exact>(
  items: [T],
  before: fn(T, T) -> Bool,
  sorted: [T],
  at: Int,
) {
  require keeps_ties(sorted, items, (a, b) => precedes(a, b, before)), 0 <= at < sorted.size
  require every i in 0..at { precedes(sorted[i], sorted[at], before) }
  claim is_first_of_equals(items, sorted[at], before)
}

proof fn spans_cover_in_order(runs: Runs, spans: [Span], count: Int) {
  require runs.is_listed_by(spans, 0), 0 <= count <= spans.size
  decreases count
  claim every j in 0..count {
    every i in 0..j { spans[i].end <= spans[j].start }
  }

  claim every item in 0..boundary(spans, 0, count) {
    any run in spans { run.start <= item < run.end }
  }

  if count > 0 { spans_cover_in_order(runs, spans, count - 1) }
}

// Whether the span is a whole run.
spec fn Runs.has_run(self, run: Span) -> Bool {
  run.start < run.end <= @ends.size
    and (every item, end in @ends { (end == run.end) == (run.start <= item < run.end) })
    and every item in run.start..run.end { @copies_of(item) == run.end - run.start }
}

spec fn is_rarer(a: Span, b: Span) -> Bool {
  a.size() < b.size() or (a.size() == b.size() and a.end <= b.start)
}

spec fn goes_before(runs: Runs, item: Int, run: Span) -> Bool {
  runs.copies_of(item) < run.size() or (runs.copies_of(item) == run.size() and item < run.start)
}

spec fn indexes_in(spans: [Span]) -> List<Int> {
  spans.flat_map(run => range_list(run.start, run.end))
}

proof fn listed_runs_are_whole(runs: Runs, spans: [Span], i: Int) {
  require runs.is_listed_by(spans, 0), 0 <= i < spans.size
  claim runs.has_run(spans[i])

  run = spans[i]
  prove every item, end in runs.ends { (end == run.end) == (run.start <= item < run.end) }
  prove every count in 0..=runs.ends.size {
    runs.ends[..count].count_of(run.end) == min(count, run.end) - min(count, run.start)
  }
}

proof fn lining_up_a_run(runs: Runs, sources: [Int], ends: [Int], run: Span, new_ends: [Int]) {
  require is_lined_up(runs, sources, ends), every end in ends { end <= ends.size }
  require runs.has_run(run), every source in sources { goes_before(runs, source, run) }
  require ends.is_prefix_of(new_ends), new_ends.size == ends.size + run.size()
  require every i in ends.size..new_ends.size { new_ends[i] == new_ends.size }
  claim is_lined_up(runs, sources + range_list(run.start, run.end), new_ends)
}

proof fn every_index_is_kept(runs: Runs, spans: [Span], reordered: [Span]) {
  require runs.is_listed_by(spans, 0), is_permutation(reordered, spans)
  claim is_permutation(indexes_in(reordered), range_list(0, runs.ends.size))

  prove every count in 0..=spans.size {
    indexes_in(spans[..count]) == range_list(0, boundary(spans, 0, count))
  }

  prove every item in indexes_in(reordered) + indexes_in(spans) {
    indexes_in(reordered).count_of(item) == indexes_in(spans).count_of(item)
  } by {
    once_for_each_span(reordered, item)
  }
}

proof fn once_for_each_span(spans: [Span], item: Int) {
  claim indexes_in(spans).count_of(item) == spans.count(run => run.start <= item < run.end)

  if spans.last() is some(last) {
    once_for_each_span(spans[..spans.size - 1], item)
    once_in_a_range(last.start, last.end, item)
  }
}

proof fn once_in_a_range(start: Int, end: Int, item: Int) {
  claim range_list(start, end).count_of(item) == Int(start <= item < end)
}
