// The kinds of sequence whose arrangements are lists. Each arrangement is a list of picks, which
// are indexes of the sorted items.

import ./combinations
import ./permutations
import ./power_set
import ./product
import ./runs { Runs, Span }

pub type Family =
  | permutations(Runs)
  | combinations(Runs, Size)
  | product(List<Span>)
  | power_set(Runs)

// Returns the first arrangement, or none if there aren't any.
pub fn Family.first(self) -> List<Int>? {
  match self {
    :permutations(runs) => permutations.first(runs)
    :combinations(runs, size) => combinations.first(runs, size)
    :product(slots) => product.first(slots)
    :power_set(_) => List<Int>()
  }
}

// Changes `picks` to the next arrangement, or returns false if it's the last.
pub fn Family.advance(self, edit picks: List<Int>) -> Bool {
  match self {
    :permutations(runs) => permutations.advance(runs, edit picks)
    :combinations(runs, _) => combinations.advance(runs, edit picks)
    :product(slots) => product.advance(slots, edit picks)
    :power_set(runs) => power_set.advance(runs, edit picks)
  }
}

// Returns the number of arrangements, or none if it overflows.
pub fn Family.total(self) -> Int? {
  match self {
    :permutations(runs) => permutations.total(runs)
    :combinations(runs, size) => combinations.total(runs, size)
    :product(slots) => product.total(slots)
    :power_set(runs) => power_set.total(runs)
  }
}

// Returns the arrangement at `position`, or none if there are too few.
pub fn Family.at(self, position: Int) -> List<Int>? {
  require position >= 0

  match self {
    :permutations(runs) => permutations.at(runs, position)
    :combinations(runs, size) => combinations.at(runs, size, position)
    :product(slots) => product.at(slots, position)
    :power_set(runs) => power_set.at(runs, position)
  }
}
