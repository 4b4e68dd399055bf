// How far a cursor has got, and which positions it may go to. Both types of cursor leave all of
// that to a Progress, and only supply their arrangements.
//
// A `total` counts the whole sequence, or returns none if that overflows. It's passed as a function
// because counting partitions can be slow, and most calls don't need it.
//
// The methods are `inline` for the sake of importers' proofs. Without that, the prover reaches its
// limit in slow/importer_claims.sh.

import ../combinatorics { BadRange, BadShare, OutOfRange, Overflow }
import ./bounds { Bounds }

pub type Progress {
  // How many arrangements of the whole sequence come before the next, or none if that overflows.
  pub readonly passed: Int?,
  // A cursor that was never narrowed has none, since its total may overflow or be slow to count.
  pub readonly narrowed_to: Bounds?,
}

Progress is Equal

// Every position that fits in an Int, which are all within a sequence whose total overflows.
const widest = Bounds { start: 0, end: Int.max_value() }

pub inline fn Progress.new() -> Progress { Progress { passed: 0, narrowed_to: none } }

pub inline fn Progress.at_start_of(bounds: Bounds) -> Progress {
  Progress { passed: bounds.start, narrowed_to: bounds }
}

pub inline fn Progress.position(self) -> Int fails Overflow { @passed else fail Overflow {} }

// Whether a narrowed cursor has to stop here. Any other goes on until its arrangements run out.
pub inline fn Progress.is_cut_off(self) -> Bool {
  @narrowed_to is some(bounds) and @passed == bounds.end
}

pub inline fn Progress.step(edit self) { @passed = @passed?.checked_add(1) }

// Moves to `position`, and returns the arrangement that comes next, or none at the end of the
// bounds. `at` returns the whole sequence's arrangement at a position, if it has one.
pub inline fn Progress.jump_to<Arrangement>(
  edit self,
  position: Int,
  at: fn(Int) -> Arrangement?,
  total: fn() -> Int?,
) -> Arrangement? fails OutOfRange {
  if not (@narrowed_to else widest).has_range(position, position) { fail OutOfRange { position } }
  target = at(position)
  if target is none and total() != position { fail OutOfRange { position } }
  @passed = position
  if @is_cut_off() { none } else { target }
}

pub inline fn Progress.bounds(self, total: fn() -> Int?) -> Bounds fails Overflow {
  if @narrowed_to is some(bounds) { return bounds }
  end = total() else fail Overflow {}
  Bounds { start: 0, end }
}

// Returns the bounds of a range, if it's within these.
pub inline fn Progress.range(self, start: Int, end: Int, total: fn() -> Int?) -> Bounds
    fails BadRange {
  outer = @bounds(total) catch _ { widest }
  if not outer.has_range(start, end) { fail BadRange { start, end } }
  Bounds { start, end }
}

// Returns the bounds of a share, if there is such a share.
pub inline fn Progress.share(self, index: Int, count: Int, total: fn() -> Int?) -> Bounds
    fails BadShare | Overflow {
  if not (0 <= index < count) { fail BadShare { index, count } }
  @bounds(total).share(index, count)
}
