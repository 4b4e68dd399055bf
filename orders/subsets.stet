// Which lists of picks count as subsets, for combinations and for power sets.

import ./dictionary_order { is_later, is_later_at, shared_length }
import ./runs { Runs }

// Whether the picks are in range and ascending, so that no item is used twice.
pub spec fn is_selection(runs: Runs, picks: [Int]) -> Bool {
  (every pick in picks { 0 <= pick < runs.ends.size })
    and every slot in 1..picks.size { picks[slot - 1] < picks[slot] }
}

// Whether the picks are a selection that takes equal items from the start of their run. It stands
// for all the selections that differ from it only by equal items.
pub spec fn is_subset(runs: Runs, picks: [Int]) -> Bool {
  every slot, pick in picks {
    0 <= lowest_pick(picks, slot) <= pick < runs.ends.size
      and (pick == lowest_pick(picks, slot) or runs.ends[pick - 1] == pick)
  }
}

// The first item that a selection could have at `slot`, given its earlier picks.
pub spec fn lowest_pick(picks: [Int], slot: Int) -> Int {
  if 0 < slot <= picks.size { picks[slot - 1] + 1 } else { 0 }
}

// Two different subsets differ by more than equal items.
pub proof fn subsets_are_distinct(runs: Runs, a: [Int], b: [Int]) {
  require is_subset(runs, a), is_subset(runs, b)
  claim a == b or is_later(runs, a, b) or is_later(runs, b, a)

  slot = shared_length(a, b)
  prove a == b or is_later_at(runs, a, b, slot) or is_later_at(runs, b, a, slot)
}
