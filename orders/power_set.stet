// Subsets in dictionary order, so each comes just before the ones that extend it. `picks` is
// ascending, and takes equal items from the start of their run.

import ./counts { is_within, lands_in }
import ./runs { Runs, has_lower_indexes }

// Changes `picks` to the next subset, or returns false if it's the last.
pub fn advance(runs: Runs, edit picks: List<Int>) -> Bool {
  claim if runs.is_selection(old picks) { runs.is_selection(picks) }
  claim if result { runs.is_later(old picks, picks) }

  // No subset is skipped.
  claim every other: List<Int> {
    if runs.is_selection(other) and runs.is_later(old picks, other) {
      result and not has_lower_indexes(other, picks)
    }
  }

  var candidate = if picks.last() is some(last) { last + 1 } else { 0 }
  while candidate >= runs.ends.size {
    dropped = picks.pop() else return false
    candidate = runs.ends[dropped]
  }

  picks.push(candidate)
  true
}

// Returns the number of subsets, or none if it overflows.
pub fn total(runs: Runs) -> Int? { subsets_from_each(runs)[0] }

// Returns the subset at `position`, or none if there are too few.
pub fn at(runs: Runs, position: Int) -> List<Int>? {
  require position >= 0

  subsets_from = subsets_from_each(runs)
  if not is_within(position, subsets_from[0]) { return none }

  var picks = List<Int>(), to_skip = position, candidate = 0
  while to_skip > 0 {
    to_skip -= 1  // This skips `picks` itself.
    while not lands_in(edit to_skip, subsets_from[candidate + 1]) {
      candidate = runs.ends[candidate]
    }

    picks.push(candidate)
    candidate += 1
  }

  picks
}

// Counts the subsets of the items from each index on, including the index after the last item.
fn subsets_from_each(runs: Runs) -> List<Int?> {
  var counts = List<Int?>.filled(runs.ends.size + 1, 1)
  for start, end in reverse runs.ends {
    // A subset takes from none to all of the run, and any subset of the later items.
    counts[start] = counts[end]?.checked_mul(end - start + 1)
  }

  counts
}
