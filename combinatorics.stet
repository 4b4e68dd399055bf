// Steps through the distinct arrangements of any items, one at a time.
//
// Each function takes the items and `before`, which says whether one item sorts before another.
// Two items that it doesn't tell apart are interchangeable, so swapping them never makes a new
// arrangement.

pub module

import ./orders/permutations as permutation_order
import ./orders/runs { Runs, sort_into_runs }

// A sequence has more arrangements than an Int can hold.
pub data Overflow {}

Overflow is Shown {
  fn text(self) -> Text { "there are more than {Int.max_value()} arrangements" }
}

// A jump was to a negative position, or to one past the end.
pub data OutOfRange { position: Int }

OutOfRange is Shown {
  fn text(self) -> Text { "position {@position} is outside the sequence" }
}

// A place in a sequence of lists. A copy of a cursor moves independently of the original.
pub type Cursor<T: Copy> {
  items: List<T>,
  runs: Runs,
  // The indexes in `items` of the arrangement that comes next, or none at the end.
  upcoming: List<Int>?,
}

Cursor is Equal

// Returns a cursor over the distinct orderings of all the items, in dictionary order.
pub fn permutations<T: Copy>(items: [T], before: fn(T, T) -> Bool) -> Cursor<T> {
  (sorted, runs) = sort_into_runs(items, before)
  Cursor { items: sorted, runs, upcoming: List.filled_by(items.size, i => i) }
}

pub Cursor<T: Copy> is Iterator {
  // Returns the arrangement at the cursor and moves past it, or returns none at the end.
  fn next(edit self) -> List<T>? {
    edit picks = try @upcoming
    arrangement = picks.map(i => @items[i])
    if not permutation_order.advance(@runs, edit picks) { @upcoming = none }
    arrangement
  }
}

// Returns how many arrangements the whole sequence has, wherever the cursor is.
pub fn Cursor.total(self) -> Int fails Overflow {
  permutation_order.total(@runs) else fail Overflow {}
}

// Moves the cursor to where a new one would be after `position` steps, so a jump to the total
// finishes it. This works even if the total overflows.
pub fn Cursor.jump_to(edit self, position: Int) fails OutOfRange {
  if position < 0 { fail OutOfRange { position } }
  target = permutation_order.at(@runs, position)
  if target is none and permutation_order.total(@runs) != position { fail OutOfRange { position } }
  @upcoming = target
}
