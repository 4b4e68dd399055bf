// Sorts the user's items and finds the runs of equal ones. This is the only code that calls the
// user's comparison. After it, an item is just its index in the sorted list.

// For each item, `ends` has the index just past the last item that's equal to it. So two items
// compare as their ends do, and an item's end is also the first item that's greater.
pub data Runs { ends: List<Int> } where every i, end in ends { i < end <= ends.size }

// Equal items stay in the order that they were given.
pub fn sort_into_runs<T: Copy>(items: [T], before: fn(T, T) -> Bool) -> (List<T>, Runs) {
  var sorted = copy items
  sorted.sort_with((a, b) => is_strictly_before(a, b, before))

  var ends = List<Int>()
  for end in 1..=sorted.size {
    if end == sorted.size or is_strictly_before(sorted[end - 1], sorted[end], before) {
      ends.grow_to(end, end)
    }
  }

  (sorted, Runs { ends })
}

// Reorders sorted items so that shorter runs come first, and runs of one length stay in order.
pub fn rarest_first<T: Copy>(sorted: [T], runs: Runs) -> (List<T>, Runs) {
  var items = List<T>(), ends = List<Int>()
  for run in runs.list().sorted_by(run => run.size()) {
    items.extend(sorted[run.start..run.end])
    ends.grow_to(items.size, items.size)
  }

  (items, Runs { ends })
}

// Asking both ways makes `<=` mean the same as `<`. Otherwise it would hide every tie, and the
// user would get duplicates.
fn is_strictly_before<T>(a: T, b: T, before: fn(T, T) -> Bool) -> Bool {
  before(a, b) and not before(b, a)
}

// A range of indexes.
pub data Span { start: Int, end: Int } where 0 <= start <= end

pub fn Span.size(self) -> Int { @end - @start }

// Returns the runs of the items from `first` on, the first of which may be only part of one.
pub fn Runs.list(self, first: Int = 0) -> List<Span> {
  var found = List<Span>(), start = first
  while start < @ends.size {
    found.push(Span { start, end: @ends[start] })
    start = @ends[start]
  }

  found
}
