part of runs

// In a sorted list, comparing each item with the next is enough to find every tie.
proof fn neighbors_decide<T: Exact>(
  sorted: [T],
  before: fn(T, T) -> Bool,
  runs: Runs,
  i: Int,
  j: Int,
) {
  require runs.ends.size == sorted.size, 0 <= i < sorted.size, 0 <= j < sorted.size
  require is_consistent(sorted, before), sorted.sorted((a, b) => precedes(a, b, before))
  require every k in 1..sorted.size {
    precedes(sorted[k - 1], sorted[k], before) == (runs.ends[k - 1] == k)
  }

  decreases j
  claim precedes(sorted[i], sorted[j], before) == (runs.ends[i] <= j)

  if j > i { neighbors_decide(sorted, before, runs, i, j - 1) }
}

pub proof fn spans_cover_in_order(runs: Runs, spans: [Span], count: Int) {
  require runs.is_listed_by(spans, 0), 0 <= count <= spans.size
  decreases count
  claim every j in 0..count {
    every i in 0..j { spans[i].end <= spans[j].start }
  }

  claim every item in 0..boundary(spans, 0, count) {
    any run in spans { run.start <= item < run.end }
  }

  if count > 0 { spans_cover_in_order(runs, spans, count - 1) }
}

// Whether the span is a whole run.
pub spec fn Runs.has_run(self, run: Span) -> Bool {
  run.start < run.end <= @ends.size
    and (every item, end in @ends { (end == run.end) == (run.start <= item < run.end) })
    and every item in run.start..run.end { @copies_of(item) == run.end - run.start }
}

pub proof fn listed_runs_are_whole(runs: Runs, spans: [Span], i: Int) {
  require runs.is_listed_by(spans, 0), 0 <= i < spans.size
  claim runs.has_run(spans[i])

  run = spans[i]
  prove every item, end in runs.ends { (end == run.end) == (run.start <= item < run.end) }
  prove every count in 0..=runs.ends.size {
    runs.ends[..count].count_of(run.end) == min(count, run.end) - min(count, run.start)
  }
}
