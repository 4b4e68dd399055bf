part of runs

spec fn is_rarer(a: Span, b: Span) -> Bool {
  a.size() < b.size() or (a.size() == b.size() and a.end <= b.start)
}

spec fn goes_before(runs: Runs, item: Int, run: Span) -> Bool {
  runs.copies_of(item) < run.size() or (runs.copies_of(item) == run.size() and item < run.start)
}

spec fn indexes_in(spans: [Span]) -> List<Int> {
  spans.flat_map(run => range_list(run.start, run.end))
}

proof fn lining_up_a_run(runs: Runs, sources: [Int], ends: [Int], run: Span, new_ends: [Int]) {
  require is_lined_up(runs, sources, ends), every end in ends { end <= ends.size }
  require runs.has_run(run), every source in sources { goes_before(runs, source, run) }
  require ends.is_prefix_of(new_ends), new_ends.size == ends.size + run.size()
  require every i in ends.size..new_ends.size { new_ends[i] == new_ends.size }
  claim is_lined_up(runs, sources + range_list(run.start, run.end), new_ends)
}

proof fn every_index_is_kept(runs: Runs, spans: [Span], reordered: [Span]) {
  require runs.is_listed_by(spans, 0), is_permutation(reordered, spans)
  claim is_permutation(indexes_in(reordered), range_list(0, runs.ends.size))

  prove every count in 0..=spans.size {
    indexes_in(spans[..count]) == range_list(0, boundary(spans, 0, count))
  }

  prove every item in indexes_in(reordered) + indexes_in(spans) {
    indexes_in(reordered).count_of(item) == indexes_in(spans).count_of(item)
  } by {
    once_for_each_span(reordered, item)
  }
}

proof fn once_for_each_span(spans: [Span], item: Int) {
  claim indexes_in(spans).count_of(item) == spans.count(run => run.start <= item < run.end)

  if spans.last() is some(last) {
    once_for_each_span(spans[..spans.size - 1], item)
    once_in_a_range(last.start, last.end, item)
  }
}

proof fn once_in_a_range(start: Int, end: Int, item: Int) {
  claim range_list(start, end).count_of(item) == Int(start <= item < end)
}
