// Rules about several calls of a cursor, proved on the calls that a user would make.

import ./combinatorics { Cursor, position_decides_the_cursor }

// A jump is accepted just when a cursor at its start has that many steps in it, and lands where
// they lead. A new cursor starts at 0.
pub fn jump_matches_steps<T: Copy>(start: Cursor<T>, first: Int, position: Int) -> ProofOnly<Bool> {
  require 0 <= first <= position
  proved require start.exact_start() == first, start.exact_position() == first
  claim result

  var stepped = copy start, jumped = copy start, has_run_out = false
  for step in first..position {
    invariant stepped.exact_position() == min(step, start.exact_end())
    invariant has_run_out == (step > start.exact_end())

    if stepped.next() is none { has_run_out = true }
  }

  jumped.jump_to(position) catch _ { return proof_only(has_run_out) }
  proof position_decides_the_cursor(stepped, jumped)
  proof_only(not has_run_out and identical(stepped, jumped))
}
