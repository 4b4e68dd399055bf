// Rules about several calls of a cursor, proved on the calls that a user would make.

import ./combinatorics {
  Cursor, matches_are_in_the_sequence, own_lists_match, position_decides_the_cursor,
  position_decides_the_list,
}
import ./orders/bounds { size_of_shares }

// A jump is accepted just when a cursor at its start has that many steps in it, and lands where
// they lead. A new cursor starts at 0.
pub fn jump_matches_steps<T: Copy>(start: Cursor<T>, first: Int, position: Int) -> ProofOnly<Bool> {
  require 0 <= first <= position
  proved require start.exact_start() == first, start.exact_position() == first
  claim result

  var stepped = copy start, jumped = copy start, has_run_out = false
  for step in first..position {
    invariant stepped.exact_position() == min(step, start.exact_end())
    invariant has_run_out == (step > start.exact_end())

    if stepped.next() is none { has_run_out = true }
  }

  jumped.jump_to(position) catch _ { return proof_only(has_run_out) }
  proof position_decides_the_cursor(stepped, jumped)
  proof_only(not has_run_out and identical(stepped, jumped))
}

// Taken in order, the shares give just what stepping through the original's bounds does.
pub fn shares_match_steps<T: Copy>(whole: Cursor<T>, count: Int) -> ProofOnly<Bool> {
  require count >= 1
  claim succeeds and result

  bounds = whole.bounds() catch _ { return proof_only(whole.exact_end() > Int.max_value()) }
  var stepped = copy whole
  stepped.jump_to(bounds.start)
  spec var is_same = true
  for index in 0..count {
    invariant stepped.exact_position()
      == bounds.start + size_of_shares(bounds.end - bounds.start, count, index)

    var share = whole.share(index, count)
    while share.next() is some(list) {
      invariant share.exact_position() == stepped.exact_position()

      spec position = stepped.exact_position()
      expected = stepped.next() else return proof_only(false)
      proof position_decides_the_list(whole, position, list, expected)
      spec is_same = is_same and identical(list, expected)
    }
  }

  is_finished = stepped.next() is none
  proof_only(is_same and is_finished)
}

// Looking up the list that a cursor gives returns the position that it told just before, and a jump
// there gives the list again.
pub fn lookup_undoes_next<T: Copy>(
  take cursor: Cursor<T>,
  before: fn(T, T) -> Bool,
) -> ProofOnly<Bool> {
  proved require cursor.can_look_up([], before)
  claim succeeds and result

  spec exact = cursor.exact_position()
  told: Int? = cursor.position() catch _ { none }
  list = cursor.next() else return proof_only(true)
  proof own_lists_match(cursor, exact, list, before)
  found = cursor.position_of(list, before) catch _ { return proof_only(told is none) }
  position = found else return proof_only(false)

  cursor.jump_to(position)
  again = cursor.next() else return proof_only(false)
  proof position_decides_the_list(cursor, position, list, again)
  proof_only(told == position and identical(again, list))
}

// README.md's recipe for a replay. On a cursor over the whole sequence, wherever it stands, a jump
// to any position that a lookup returns is accepted, and the next step gives the list that's there.
pub fn lookups_can_be_replayed<T: Copy>(
  whole: Cursor<T>,
  logged: [T],
  before: fn(T, T) -> Bool,
) -> ProofOnly<Bool> {
  proved require whole.exact_start() == 0, whole.exact_end() == whole.exact_total()
  claim succeeds and result

  found = whole.position_of(logged, before) catch _ { none }
  position = found else return proof_only(true)
  proof matches_are_in_the_sequence(whole, position, logged, before)

  var replay = copy whole
  replay.jump_to(position)
  list = replay.next() else return proof_only(false)
  proof_only(whole.has_at(position, list))
}
