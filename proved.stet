// Rules about several calls of a cursor, proved on the calls that a user would make.

import ./combinatorics { Cursor, position_decides_the_cursor }

// A jump is accepted just when a new cursor has that many steps in it, and lands where they lead.
pub fn jump_matches_steps<T: Copy>(start: Cursor<T>, steps: Int) -> ProofOnly<Bool> {
  require steps >= 0
  proved require start.exact_position() == 0
  claim result

  var stepped = copy start, jumped = copy start, has_run_out = false
  for step in 0..steps {
    invariant stepped.exact_position() == min(step, start.exact_total())
    invariant has_run_out == (step > start.exact_total())

    if stepped.next() is none { has_run_out = true }
  }

  jumped.jump_to(steps) catch _ { return proof_only(has_run_out) }
  proof position_decides_the_cursor(stepped, jumped)
  proof_only(not has_run_out and identical(stepped, jumped))
}
