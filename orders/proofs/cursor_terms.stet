// The terms in which combinatorics.stet states its claims. Importers can use the `pub` ones in
// their own claims, so those are part of the interface.

part of combinatorics

// How many steps a new cursor would take to get here, however many that is.
pub spec fn Cursor.exact_position(self) -> Int {
  if @upcoming is some(picks) { @family.exact_position(picks) } else { @exact_end() }
}

pub spec fn Cursor.exact_start(self) -> Int {
  if @progress.narrowed_to is some(bounds) { bounds.start } else { 0 }
}

pub spec fn Cursor.exact_end(self) -> Int {
  if @progress.narrowed_to is some(bounds) { bounds.end } else { @exact_total() }
}

// Whether it stands at 0, and has the whole sequence ahead of it.
pub spec fn Cursor.is_new(self) -> Bool { @exact_position() == 0 and @progress.narrowed_to is none }

// Whether it's narrowed to this part of the other's sequence, and stands at the start of that.
pub spec fn Cursor.is_range_of(self, other: Cursor<T>, start: Int, end: Int) -> Bool {
  @has_sequence_of(other)
    and @exact_start() == start
    and @exact_end() == end
    and @exact_position() == start
}

// The length of the whole sequence, however large it is.
pub spec fn Cursor.exact_total(self) -> Int { @family.exact_total() }

// Whether the sequence has this list at this position.
pub spec fn Cursor.has_at(self, position: Int, list: [T]) -> Bool {
  any picks: List<Int> {
    @family.has_at(position, picks) and is_picked(@items, picks, list)
  }
}

// Whether the list at this position has items equal to the given ones. They may be in any order in
// a combination or a subset.
pub spec fn Cursor.has_match_at(self, position: Int, given: [T], before: fn(T, T) -> Bool) -> Bool {
  any picks: List<Int> {
    @family.has_match(@items, picks, given, before) and @family.exact_position(picks) == position
  }
}

// Whether this is the cursor's comparison, and it's consistent on the given items too.
pub spec fn Cursor.can_look_up(self, given: [T], before: fn(T, T) -> Bool) -> Bool {
  @family.can_search(@items, before) and is_consistent(@items + given, before)
}

pub spec fn Cursor.has_sequence_of(self, other: Cursor<T>) -> Bool {
  identical(@items, other.items) and @family == other.family
}

pub spec fn Cursor.has_bounds_of(self, other: Cursor<T>) -> Bool {
  @progress.narrowed_to == other.progress.narrowed_to
}

spec fn is_picked<T: Exact>(items: [T], picks: [Int], list: [T]) -> Bool {
  list.size == picks.size and every slot, pick in picks {
    0 <= pick < items.size and identical(list[slot], items[pick])
  }
}

// Whether the order of the indexes is the order that `before` gives the items.
pub spec fn Cursor.follows(self, before: fn(T, T) -> Bool) -> Bool {
  @family.follows(@items, before)
}

// Whether it's a product whose slots each choose among a list's distinct items, in the list's
// order.
pub spec fn Cursor.is_as_written(self, lists: [List<T>], before: fn(T, T) -> Bool) -> Bool {
  @family is :product(spans, :written(_)) and has_written_choices_of(lists, before, @items, spans)
}

// Whether `lined_up` has the items with the rarest first, and otherwise in sorted order.
spec fn is_dealing_order<T: Copy>(
  items: [T],
  before: fn(T, T) -> Bool,
  lined_up: [T],
  runs: Runs,
) -> Bool {
  any sorted: List<T> {
    any sorted_runs: Runs {
      is_sorted_into(items, before, sorted, sorted_runs) and any sources: List<Int> {
        is_rarest_first(sorted_runs, sources, runs) and is_picked(sorted, sources, lined_up)
      }
    }
  }
}

// Whether it's narrowed to this part of the other's sequence, and tells `start` as its position.
spec fn PartitionCursor.is_range_of(self, other: PartitionCursor<T>, start: Int, end: Int) -> Bool {
  identical(@items, other.items)
    and @runs == other.runs
    and @progress.passed == start
    and @progress.narrowed_to is some(bounds)
    and bounds.start == start
    and bounds.end == end
}
