// Permutations in dictionary order. `picks` has each item's index once, and equal items always
// stand in the order of their indexes.

import ./runs { Runs }

// Changes `picks` to the next permutation, or returns false if it's the last.
pub fn advance(runs: Runs, edit picks: [Int]) -> Bool {
  for slot in reverse 1..picks.size {
    greater = runs.ends[picks[slot - 1]]
    if picks[slot] >= greater {
      restart_from(edit picks[slot - 1..], greater)
      return true
    }
  }

  false
}

// Rearranges `picks` into their first permutation that starts with an item at or after `lowest`.
fn restart_from(edit picks: [Int], lowest: Int) {
  picks.sort()
  leader = picks.partition_point(pick => pick < lowest)
  picks[..leader + 1].rotate_right(1)
}
