// The part of a sequence that a cursor keeps to. A cursor that was never narrowed stores none,
// since its total may overflow or be slow to count.

// The positions from `start` up to, but not including, `end`.
pub data Bounds { start: Int, end: Int } where 0 <= start <= end

// What a range has to fit in when the total overflows.
pub const widest = Bounds { start: 0, end: Int.max_value() }

pub fn Bounds.has_range(self, start: Int, end: Int) -> Bool { @start <= start <= end <= @end }

// Whether a cursor may stand here, if the sequence is long enough. At the end, it's finished.
pub fn allows(narrowed_to: Bounds?, position: Int) -> Bool {
  (narrowed_to else widest).has_range(position, position)
}

pub fn ends_at(narrowed_to: Bounds?, position: Int?) -> Bool {
  narrowed_to is some(bounds) and position == bounds.end
}
