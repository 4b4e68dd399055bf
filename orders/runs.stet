// Sorts the user's items and finds the runs of equal ones.

part proofs/runs

import ./comparison {
  are_equal, has_equal, is_ascending, is_consistent, is_strictly_before, precedes,
}
import ./span { Span, boundary }

// For each item, `ends` has the index just past the last item that's equal to it. So two items
// compare as their ends do, and an item's end is also the first item that's greater.
pub type Runs { pub readonly ends: List<Int> } where every i, end in ends { i < end <= ends.size }
  // Runs never overlap, so the ends can't be 3, 2, 3.
  claim every i, end in @ends {
    every j in i..end { @ends[j] == end }
  }

Runs is Equal

// Equal items stay in the order that they were given.
pub fn sort_into_runs<T: Copy>(items: [T], before: fn(T, T) -> Bool) -> (List<T>, Runs) {
  claim is_sorted_into(items, before, result.0, result.1)

  var sorted = copy items
  sorted.sort_with((a, b) => is_strictly_before(a, b, before))

  var ends = List<Int>()
  for end in 1..sorted.size + 1 {
    invariant ends.size < end and (end <= sorted.size or ends.size == sorted.size)
    invariant every i, run_end in ends {
      i < run_end <= ends.size and every j in i..run_end { ends[j] == run_end }
    }

    invariant every i in 1..min(end, sorted.size) {
      precedes(sorted[i - 1], sorted[i], before) == (i <= ends.size and ends[i - 1] == i)
    }

    if end == sorted.size or is_strictly_before(sorted[end - 1], sorted[end], before) {
      ends.grow_to(end, end)
    }
  }

  runs = Runs { ends }
  proof if is_consistent(items, before) {
    prove is_consistent(sorted, before)
    prove every i in 0..sorted.size {
      every j in 0..sorted.size {
        precedes(sorted[i], sorted[j], before) == (runs.ends[i] <= j)
      }
    } by {
      neighbors_decide(sorted, before, runs, i, j)
    }
  }

  (sorted, runs)
}

// No item is lost, whatever the comparison does. If it's consistent, an item sorts before exactly
// those in later runs, and equal items keep their order.
pub spec fn is_sorted_into<T: Exact>(
  items: [T],
  before: fn(T, T) -> Bool,
  sorted: [T],
  runs: Runs,
) -> Bool {
  is_permutation(sorted, items)
    and runs.ends.size == sorted.size
    and if is_consistent(items, before) {
      keeps_ties(sorted, items, (a, b) => precedes(a, b, before)) and runs.ranks(sorted, before)
    }
}

// Whether each item sorts before exactly those in later runs.
pub spec fn Runs.ranks<T: Exact>(self, items: [T], before: fn(T, T) -> Bool) -> Bool {
  @ends.size == items.size and every i in 0..items.size {
    every j in 0..items.size { precedes(items[i], items[j], before) == (@ends[i] <= j) }
  }
}

// Whether two items share a run exactly when neither sorts before the other.
pub spec fn Runs.groups<T: Exact>(self, items: [T], before: fn(T, T) -> Bool) -> Bool {
  @ends.size == items.size and every i, a in items {
    every j, b in items { (@ends[i] == @ends[j]) == are_equal(a, b, before) }
  }
}

// Sorts the items, and keeps only the first of those that are equal.
pub fn sort_distinct<T: Copy>(items: [T], before: fn(T, T) -> Bool) -> List<T> {
  claim is_distinct_of(items, before, result)

  (sorted, runs) = sort_into_runs(items, before)
  spans = runs.list()
  distinct = spans.map(run => sorted[run.start])
  proof {
    spans_cover_in_order(runs, spans, spans.size)
    if is_consistent(items, before) {
      prove every i, run in spans { is_first_of_equals(items, sorted[run.start], before) } by {
        listed_runs_are_whole(runs, spans, i)
        first_of_equals_stays_first(items, before, sorted, run.start)
      }

      prove every i in 0..sorted.size { has_equal(distinct, sorted[i], before) } by {
        if spans.find_where(run => run.start <= i < run.end) is some(k) {
          prove are_equal(distinct[k], sorted[i], before)
        }
      }
    }
  }

  distinct
}

// No item is made up. If the comparison is consistent, none is missing or repeated either, and each
// is the first of its equals.
pub spec fn is_distinct_of<T: Exact>(items: [T], before: fn(T, T) -> Bool, distinct: [T]) -> Bool {
  (every kept in distinct {
    any item in items { identical(item, kept) }
  })
    and if is_consistent(items, before) {
      is_ascending(distinct, before)
        and (every item in items { has_equal(distinct, item, before) })
        and every kept in distinct { is_first_of_equals(items, kept, before) }
    }
}

spec fn is_first_of_equals<T: Exact>(items: [T], item: T, before: fn(T, T) -> Bool) -> Bool {
  any i in 0..items.size {
    identical(items[i], item) and not has_equal(items[..i], item, before)
  }
}

// Lines up the items so that shorter runs come first, and runs of one length stay in order. Returns
// their old indexes in the new order, and the new runs.
pub fn rarest_first(runs: Runs) -> (List<Int>, Runs) {
  claim is_rarest_first(runs, result.0, result.1)

  var by_size = runs.list()
  spec spans = by_size
  by_size.sort_by(run => run.size())
  proof {
    spans_cover_in_order(runs, spans, spans.size)
    prove every i, run in spans { runs.has_run(run) } by { listed_runs_are_whole(runs, spans, i) }

    // The sort is stable, so runs of one length stay in order.
    prove every j, run in by_size {
      every i in 0..j { is_rarer(by_size[i], run) }
    }
  }

  var sources = List<Int>(), ends = List<Int>()
  for done, run in by_size {
    invariant sources == indexes_in(by_size[..done])

    // The items so far are in order, and go before every run that's left.
    invariant is_lined_up(runs, sources, ends) and every source in sources {
      every later in done..by_size.size { goes_before(runs, source, by_size[later]) }
    }

    spec earlier = sources
    for source in run.start..run.end {
      invariant sources == earlier + range_list(run.start, source)

      sources.push(source)
    }

    spec earlier_ends = ends
    ends.grow_to(sources.size, sources.size)
    proof lining_up_a_run(runs, earlier, earlier_ends, run, ends)
  }

  proof every_index_is_kept(runs, spans, by_size)
  (sources, Runs { ends })
}

// Whether `sources` has every item once, in the order that partitions deal them.
pub spec fn is_rarest_first(runs: Runs, sources: [Int], new_runs: Runs) -> Bool {
  is_permutation(sources, range_list(0, runs.ends.size))
    and is_lined_up(runs, sources, new_runs.ends)
}

// Items share a run just when they did before, and go by their number of copies and then by index.
spec fn is_lined_up(runs: Runs, sources: [Int], ends: [Int]) -> Bool {
  ends.size == sources.size
    and (every source in sources { 0 <= source < runs.ends.size })
    and every j, later in sources {
      every i in 0..j {
        (ends[i] == ends[j]) == (runs.ends[sources[i]] == runs.ends[later])
          and runs.copies_of(sources[i]) <= runs.copies_of(later)
          and if runs.copies_of(sources[i]) == runs.copies_of(later) { sources[i] < later }
      }
    }
}

spec fn Runs.copies_of(self, item: Int) -> Int {
  opaque

  if @ends.get(item) is some(end) { @ends.count_of(end) } else { 0 }
}

pub proof fn reordering_keeps_every_item<T: Exact>(items: [T], sources: [Int], reordered: [T]) {
  require is_permutation(sources, range_list(0, items.size)), reordered.size == sources.size
  require every i, source in sources {
    0 <= source < items.size and identical(reordered[i], items[source])
  }

  claim is_permutation(reordered, items)

  if items.size > 0 {
    prove identical(reordered, sources.map(i => items[max(0, min(i, items.size - 1))]))
    prove identical(
      items,
      range_list(0, items.size).map(i => items[max(0, min(i, items.size - 1))]),
    )
  }
}

// Returns the runs of the items from `first` on, the first of which may be only part of one.
pub fn Runs.list(self, first: Int = 0) -> List<Span> {
  claim if 0 <= first <= @ends.size { @is_listed_by(result, first) }

  var found = List<Span>(), start = first
  while start < @ends.size {
    invariant start == if found.last() is some(run) { run.end } else { first }
    invariant if first <= @ends.size { start <= @ends.size }
    invariant every i, run in found {
      run.start == (if i == 0 { first } else { found[i - 1].end })
        and run.start < @ends.size
        and run.end == @ends[run.start]
    }

    found.push(Span { start, end: @ends[start] })
    start = @ends[start]
  }

  found
}

// Whether the spans are the runs from `first` to the last item, in order.
pub spec fn Runs.is_listed_by(self, spans: [Span], first: Int) -> Bool {
  boundary(spans, first, spans.size) == @ends.size and every i, run in spans {
    run.start == boundary(spans, first, i)
      and run.start < @ends.size
      and run.end == @ends[run.start]
  }
}

// Whether the picks are in range and ascending, so that no item is used twice.
pub spec fn Runs.is_selection(self, picks: [Int]) -> Bool {
  (every pick in picks { 0 <= pick < @ends.size })
    and every slot in 1..picks.size { picks[slot - 1] < picks[slot] }
}

// Whether the picks are a selection that takes equal items from the start of their run. It stands
// for all the selections that differ from it only by equal items.
pub spec fn Runs.is_subset(self, picks: [Int]) -> Bool {
  every slot, pick in picks {
    0 <= lowest_pick(picks, slot) <= pick < @ends.size
      and (pick == lowest_pick(picks, slot) or @ends[pick - 1] == pick)
  }
}

// The first item that a selection could have at `slot`, given its earlier picks.
pub spec fn lowest_pick(picks: [Int], slot: Int) -> Int {
  if 0 < slot <= picks.size { picks[slot - 1] + 1 } else { 0 }
}

// Two different subsets differ by more than equal items.
pub proof fn subsets_are_distinct(runs: Runs, a: [Int], b: [Int]) {
  require runs.is_subset(a), runs.is_subset(b)
  claim a == b or runs.is_later(a, b) or runs.is_later(b, a)

  slot = shared_length(a, b)
  prove a == b or runs.is_later_at(a, b, slot) or runs.is_later_at(b, a, slot)
}

// How many picks two lists share before they differ.
pub spec fn shared_length(a: [Int], b: [Int]) -> Int {
  claim 0 <= result <= min(a.size, b.size) and a[..result] == b[..result]
  claim result == a.size or result == b.size or a[result] != b[result]

  if a.size == 0 or b.size == 0 or a[0] != b[0] { 0 } else { 1 + shared_length(a[1..], b[1..]) }
}

// Whether `b` is later than `a` in dictionary order, and not just by a swap of equal items.
pub spec fn Runs.is_later(self, a: [Int], b: [Int]) -> Bool {
  any slot in 0..b.size { @is_later_at(a, b, slot) }
}

// The two agree before `slot`, and there `a` has ended or `b` has a greater item.
pub spec fn Runs.is_later_at(self, a: [Int], b: [Int], slot: Int) -> Bool {
  0 <= slot <= a.size
    and slot < b.size
    and a[..slot] == b[..slot]
    and (slot == a.size or (0 <= a[slot] < @ends.size and b[slot] >= @ends[a[slot]]))
}

// Dictionary order on the indexes themselves. Unlike `is_later`, it puts the first of two equal
// items first, since choosing the second would skip the arrangements that have both.
pub spec fn has_lower_indexes(a: [Int], b: [Int]) -> Bool {
  any slot in 0..min(a.size + 1, b.size) {
    a[..slot] == b[..slot] and (slot == a.size or a[slot] < b[slot])
  }
}
