// Sorts the user's items and finds the runs of equal ones.

part dealing_order, proofs/runs, proofs/dealing_order

import ./comparison { are_equal, is_consistent, is_strictly_before, precedes }
import ./span { Span, boundary }

// For each item, `ends` has the index just past the last item that's equal to it. So two items
// compare as their ends do, and an item's end is also the first item that's greater.
pub type Runs { pub readonly ends: List<Int> } where every i, end in ends { i < end <= ends.size }
  // Runs never overlap, so the ends can't be 3, 2, 3.
  claim every i, end in @ends {
    every j in i..end { @ends[j] == end }
  }

Runs is Equal

// Equal items stay in the order that they were given.
pub fn sort_into_runs<T: Copy>(items: [T], before: fn(T, T) -> Bool) -> (List<T>, Runs) {
  claim is_sorted_into(items, before, result.0, result.1)

  var sorted = copy items
  sorted.sort_with((a, b) => is_strictly_before(a, b, before))

  var ends = List<Int>()
  for end in 1..sorted.size + 1 {
    invariant ends.size < end and (end <= sorted.size or ends.size == sorted.size)
    invariant every i, run_end in ends {
      i < run_end <= ends.size and every j in i..run_end { ends[j] == run_end }
    }

    invariant every i in 1..min(end, sorted.size) {
      precedes(sorted[i - 1], sorted[i], before) == (i <= ends.size and ends[i - 1] == i)
    }

    if end == sorted.size or is_strictly_before(sorted[end - 1], sorted[end], before) {
      ends.grow_to(end, end)
    }
  }

  runs = Runs { ends }
  proof if is_consistent(items, before) {
    prove is_consistent(sorted, before)
    prove every i in 0..sorted.size {
      every j in 0..sorted.size {
        precedes(sorted[i], sorted[j], before) == (runs.ends[i] <= j)
      }
    } by {
      neighbors_decide(sorted, before, runs, i, j)
    }
  }

  (sorted, runs)
}

// No item is lost, whatever the comparison does. If it's consistent, an item sorts before exactly
// those in later runs, and equal items keep their order.
pub spec fn is_sorted_into<T: Exact>(
  items: [T],
  before: fn(T, T) -> Bool,
  sorted: [T],
  runs: Runs,
) -> Bool {
  is_permutation(sorted, items)
    and runs.ends.size == sorted.size
    and if is_consistent(items, before) {
      keeps_ties(sorted, items, (a, b) => precedes(a, b, before)) and runs.ranks(sorted, before)
    }
}

// Whether each item sorts before exactly those in later runs.
pub spec fn Runs.ranks<T: Exact>(self, items: [T], before: fn(T, T) -> Bool) -> Bool {
  @ends.size == items.size and every i in 0..items.size {
    every j in 0..items.size { precedes(items[i], items[j], before) == (@ends[i] <= j) }
  }
}

// Whether two items share a run exactly when neither sorts before the other.
pub spec fn Runs.groups<T: Exact>(self, items: [T], before: fn(T, T) -> Bool) -> Bool {
  @ends.size == items.size and every i, a in items {
    every j, b in items { (@ends[i] == @ends[j]) == are_equal(a, b, before) }
  }
}

// Returns the runs of the items from `first` on, the first of which may be only part of one.
pub fn Runs.list(self, first: Int = 0) -> List<Span> {
  claim if 0 <= first <= @ends.size { @is_listed_by(result, first) }

  var found = List<Span>(), start = first
  while start < @ends.size {
    invariant start == if found.last() is some(run) { run.end } else { first }
    invariant if first <= @ends.size { start <= @ends.size }
    invariant every i, run in found {
      run.start == (if i == 0 { first } else { found[i - 1].end })
        and run.start < @ends.size
        and run.end == @ends[run.start]
    }

    found.push(Span { start, end: @ends[start] })
    start = @ends[start]
  }

  found
}

// Whether the spans are the runs from `first` to the last item, in order.
pub spec fn Runs.is_listed_by(self, spans: [Span], first: Int) -> Bool {
  boundary(spans, first, spans.size) == @ends.size and every i, run in spans {
    run.start == boundary(spans, first, i)
      and run.start < @ends.size
      and run.end == @ends[run.start]
  }
}

// How many items are equal to this one, itself included.
spec fn Runs.copies_of(self, item: Int) -> Int {
  opaque

  if @ends.get(item) is some(end) { @ends.count_of(end) } else { 0 }
}
