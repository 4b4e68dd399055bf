// Permutations in dictionary order. `picks` has each item's index once, and equal items always
// stand in the order of their indexes.

import ./runs { Runs }

pub fn first(runs: Runs) -> List<Int> { List.filled_by(runs.ends.size, i => i) }

// Changes `picks` to the next permutation, or returns false if it's the last.
pub fn advance(runs: Runs, edit picks: [Int]) -> Bool {
  claim is_permutation(picks, old picks)
  claim if result { runs.is_later(old picks, picks) }

  // It only stops once no item has a greater one after it.
  claim if not result {
    every slot in 1..picks.size { (old picks)[slot] < runs.ends[(old picks)[slot - 1]] }
  }

  for slot in reverse 1..picks.size {
    greater = runs.ends[picks[slot - 1]]
    if picks[slot] >= greater {
      restart_from(edit picks[slot - 1..], greater)
      return true
    }
  }

  false
}

// Rearranges `picks` into their first permutation that starts with an item at or after `lowest`.
fn restart_from(edit picks: [Int], lowest: Int) {
  claim is_permutation(picks, old picks)
  claim picks[0] >= lowest

  picks.sort()
  leader = picks.partition_point(pick => pick < lowest)
  picks[..leader + 1].rotate_right(1)
}

// Returns the number of permutations, or none if it overflows.
pub fn total(runs: Runs) -> Int? { Int.of(shortest_tail(runs, Int.max_value()).count) }

// Returns the permutation at `position`, or none if there are too few.
pub fn at(runs: Runs, position: Int) -> List<Int>? {
  require position >= 0

  tail = shortest_tail(runs, position)
  if tail.count <= position { return none }

  // The items before the tail don't move until every permutation of the tail has been seen.
  var picks = List.filled_by(tail.start, i => i)
  var unused = runs.list(tail.start), count = tail.count, to_skip = i128(position)
  for slots_left in reverse 1..=runs.ends.size - tail.start {
    for edit run in unused {
      // Each of the unused items goes first in an equal share of the permutations.
      share = count * run.size() / slots_left
      if to_skip < share {
        picks.push(run.start)
        run.start += 1
        count = share
        break
      }

      to_skip -= share
    }
  }

  picks
}

// The items from `start` on, and how many permutations they have.
data Tail { start: Int, count: i128 }

// Returns the shortest tail that has more than `limit` permutations, or else all the items. One
// more item multiplies the count by at most the tail's length, so the count stays within an i128.
fn shortest_tail(runs: Runs, limit: Int) -> Tail {
  var start = runs.ends.size, count: i128 = 1
  while start > 0 and count <= limit {
    start -= 1
    count = count * (runs.ends.size - start) / (runs.ends[start] - start)
  }

  Tail { start, count }
}
