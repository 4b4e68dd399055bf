// Sorts the user's items and finds the runs of equal ones. This is the only code that calls the
// user's comparison. After it, an item is just its index in the sorted list.

// For each item, `ends` has the index just past the last item that's equal to it. So two items
// compare as their ends do, and an item's end is also the first item that's greater.
pub data Runs { ends: List<Int> } where every i, end in ends { i < end <= ends.size }

// Equal items stay in the order that they were given.
pub fn sort_into_runs<T: Copy>(items: [T], before: fn(T, T) -> Bool) -> (List<T>, Runs) {
  var sorted = copy items
  sorted.sort_with((a, b) => is_strictly_before(a, b, before))

  var ends = List<Int>()
  for end in 1..=sorted.size {
    if end == sorted.size or is_strictly_before(sorted[end - 1], sorted[end], before) {
      ends.grow_to(end, end)
    }
  }

  (sorted, Runs { ends })
}

// Reorders sorted items so that shorter runs come first, and runs of one length stay in order.
pub fn rarest_first<T: Copy>(sorted: [T], runs: Runs) -> (List<T>, Runs) {
  var items = List<T>(), ends = List<Int>()
  for run in runs.list().sorted_by(run => run.size()) {
    items.extend(sorted[run.start..run.end])
    ends.grow_to(items.size, items.size)
  }

  (items, Runs { ends })
}

// Asking both ways makes `<=` mean the same as `<`. Otherwise it would hide every tie, and the
// user would get duplicates.
fn is_strictly_before<T>(a: T, b: T, before: fn(T, T) -> Bool) -> Bool {
  before(a, b) and not before(b, a)
}

// A range of indexes.
pub data Span { start: Int, end: Int } where 0 <= start <= end

pub fn Span.size(self) -> Int { @end - @start }

// Returns the runs of the items from `first` on, the first of which may be only part of one.
pub fn Runs.list(self, first: Int = 0) -> List<Span> {
  var found = List<Span>(), start = first
  while start < @ends.size {
    found.push(Span { start, end: @ends[start] })
    start = @ends[start]
  }

  found
}

// Whether the picks are in range and ascending, so that no item is used twice.
pub spec fn Runs.is_selection(self, picks: [Int]) -> Bool {
  (every pick in picks { 0 <= pick < @ends.size })
    and every slot in 1..picks.size { picks[slot - 1] < picks[slot] }
}

// Whether `b` is later than `a` in dictionary order, and not just by a swap of equal items.
pub spec fn Runs.is_later(self, a: [Int], b: [Int]) -> Bool {
  any slot in 0..b.size { @is_later_at(a, b, slot) }
}

// The two agree before `slot`, and there `a` has ended or `b` has a greater item.
pub spec fn Runs.is_later_at(self, a: [Int], b: [Int], slot: Int) -> Bool {
  0 <= slot <= a.size
    and slot < b.size
    and a[..slot] == b[..slot]
    and (slot == a.size or (0 <= a[slot] < @ends.size and b[slot] >= @ends[a[slot]]))
}

// Dictionary order on the indexes themselves. Unlike `is_later`, it puts the first of two equal
// items first, since choosing the second would skip the arrangements that have both.
pub spec fn has_lower_indexes(a: [Int], b: [Int]) -> Bool {
  any slot in 0..min(a.size + 1, b.size) {
    a[..slot] == b[..slot] and (slot == a.size or a[slot] < b[slot])
  }
}
