// The order in which partitions deal their items, which is the rarest first. It's a part, and not a
// module, because only runs.stet's module can build a Runs.

part of runs

// Lines up the items so that shorter runs come first, and runs of one length stay in order. Returns
// their old indexes in the new order, and the new runs.
pub fn rarest_first(runs: Runs) -> (List<Int>, Runs) {
  claim is_rarest_first(runs, result.0, result.1)

  var by_size = runs.list()
  spec spans = by_size
  by_size.sort_by(run => run.size())
  proof {
    spans_cover_in_order(runs, spans, spans.size)
    prove every i, run in spans { runs.has_run(run) } by { listed_runs_are_whole(runs, spans, i) }

    // The sort is stable, so runs of one length stay in order.
    prove every j, run in by_size {
      every i in 0..j { is_rarer(by_size[i], run) }
    }
  }

  var sources = List<Int>(), ends = List<Int>()
  for done, run in by_size {
    invariant sources == indexes_in(by_size[..done])

    // The items so far are in order, and go before every run that's left.
    invariant is_lined_up(runs, sources, ends) and every source in sources {
      every later in done..by_size.size { goes_before(runs, source, by_size[later]) }
    }

    spec earlier = sources
    for source in run.start..run.end {
      invariant sources == earlier + range_list(run.start, source)

      sources.push(source)
    }

    spec earlier_ends = ends
    ends.grow_to(sources.size, sources.size)
    proof lining_up_a_run(runs, earlier, earlier_ends, run, ends)
  }

  proof every_index_is_kept(runs, spans, by_size)
  (sources, Runs { ends })
}

// Whether `sources` has every item once, in the order that partitions deal them.
pub spec fn is_rarest_first(runs: Runs, sources: [Int], new_runs: Runs) -> Bool {
  is_permutation(sources, range_list(0, runs.ends.size))
    and is_lined_up(runs, sources, new_runs.ends)
}

// Items share a run just when they did before, and go by their number of copies and then by index.
spec fn is_lined_up(runs: Runs, sources: [Int], ends: [Int]) -> Bool {
  ends.size == sources.size
    and (every source in sources { 0 <= source < runs.ends.size })
    and every j, later in sources {
      every i in 0..j {
        (ends[i] == ends[j]) == (runs.ends[sources[i]] == runs.ends[later])
          and runs.copies_of(sources[i]) <= runs.copies_of(later)
          and if runs.copies_of(sources[i]) == runs.copies_of(later) { sources[i] < later }
      }
    }
}
