// The kinds of sequence whose arrangements are lists. Each arrangement is a list of picks, which
// are indexes of the cursor's items.

import ./combinations
import ./comparison { is_consistent }
import ./counts { stands_for }
import ./dictionary_order { has_lower_indexes, is_later }
import ./matching { find_ordering, find_subset, find_tuple, matches, matches_in_any_order }
import ./permutations
import ./power_set
import ./product
import ./product_lists { ListOrder, each_span_ascends }
import ./runs { Runs }
import ./span { Span }
import ./subsets { is_subset }

pub type Family =
  | permutations(Runs)
  | combinations(Runs, Size)
  | product(List<Span>, ListOrder)
  | power_set(Runs)

// Returns the first arrangement, or none if there aren't any.
pub fn Family.first(self) -> List<Int>? {
  claim if result is some(picks) { @has_at(0, picks) } else { @exact_total() == 0 }

  match self {
    :permutations(runs) => permutations.first(runs)
    :combinations(runs, size) => combinations.first(runs, size)
    :product(spans, _) => product.first(spans)
    :power_set(_) => List<Int>()
  }
}

// Changes `picks` to the next arrangement, or returns false if it's the last.
pub fn Family.advance(self, edit picks: List<Int>) -> Bool {
  spec next = @exact_position(old picks) + 1

  claim if @has(old picks) { result == (next < @exact_total()) }
  claim if @has(old picks) and result { @has_at(next, picks) }

  match self {
    :permutations(runs) => permutations.advance(runs, edit picks)
    :combinations(runs, _) => combinations.advance(runs, edit picks)
    :product(spans, _) => product.advance(spans, edit picks)
    :power_set(runs) => power_set.advance(runs, edit picks)
  }
}

// Returns the number of arrangements, or none if it overflows.
pub fn Family.total(self) -> Int? {
  claim stands_for(result, @exact_total())

  match self {
    :permutations(runs) => permutations.total(runs)
    :combinations(runs, size) => combinations.total(runs, size)
    :product(spans, _) => product.total(spans)
    :power_set(runs) => power_set.total(runs)
  }
}

// Returns the arrangement at `position`, or none if there are too few.
pub fn Family.at(self, position: Int) -> List<Int>? {
  require position >= 0
  claim if result is some(picks) { @has_at(position, picks) } else { position >= @exact_total() }

  match self {
    :permutations(runs) => permutations.at(runs, position)
    :combinations(runs, size) => combinations.at(runs, size, position)
    :product(spans, _) => product.at(spans, position)
    :power_set(runs) => power_set.at(runs, position)
  }
}

// Returns the arrangement that equals `given`, or none if there isn't one.
pub fn Family.find<T: Copy>(self, items: [T], given: [T], before: fn(T, T) -> Bool) -> List<Int>? {
  claim if result is some(picks) { @has_match(items, picks, given, before) }
  claim if @can_search(items, before) and is_consistent(items + given, before) {
    every wanted: List<Int> {
      if @has_match(items, wanted, given, before) { result == wanted }
    }
  }

  match self {
    :permutations(runs) => find_ordering(items, runs, given, before)
    :combinations(_, size) if given.size != size => none
    :combinations(runs, _) | :power_set(runs) => find_subset(items, runs, given, before)
    :product(spans, order) => find_tuple(items, spans, order, given, before)
  }
}

// Returns the position of an arrangement, or none if it overflows.
pub fn Family.locate(self, picks: [Int]) -> Int? {
  claim if @has(picks) { stands_for(result, @exact_position(picks)) }

  match self {
    :permutations(runs) => permutations.locate(runs, picks)
    :combinations(runs, _) => combinations.locate(runs, picks)
    :product(spans, _) => product.locate(spans, picks)
    :power_set(runs) => power_set.locate(runs, picks)
  }
}

// Whether every pick is an index of a list of this many items.
pub spec fn Family.picks_among(self, items: Int) -> Bool {
  match self {
    :permutations(runs) | :combinations(runs, _) | :power_set(runs) => runs.ends.size == items
    :product(spans, order) => order.fits(items, spans)
  }
}

// Whether the picks are one of the arrangements.
pub spec fn Family.has(self, picks: [Int]) -> Bool {
  match self {
    :permutations(runs) => permutations.is_ordering(runs, picks)
    :combinations(runs, size) => combinations.is_combination(runs, size, picks)
    :product(spans, _) => product.is_tuple(spans, picks)
    :power_set(runs) => is_subset(runs, picks)
  }
}

pub spec fn Family.has_at(self, position: Int, picks: [Int]) -> Bool {
  @has(picks) and @exact_position(picks) == position
}

// Whether the picks are one of the arrangements, and the one that `given` stands for.
pub spec fn Family.has_match<T: Copy>(
  self,
  items: [T],
  picks: [Int],
  given: [T],
  before: fn(T, T) -> Bool,
) -> Bool {
  @has(picks) and match self {
    :permutations(_) | :product(_, _) => matches(items, picks, given, before)
    :combinations(_, _) | :power_set(_) => matches_in_any_order(items, picks, given, before)
  }
}

// Whether the order of the indexes is the order that `before` gives the items.
pub spec fn Family.follows<T: Exact>(self, items: [T], before: fn(T, T) -> Bool) -> Bool {
  match self {
    :permutations(runs) | :combinations(runs, _) | :power_set(runs) => runs.ranks(items, before)
    :product(spans, _) => each_span_ascends(items, spans, before)
  }
}

// Whether `before` sorts the items as a lookup expects.
pub spec fn Family.can_search<T: Exact>(self, items: [T], before: fn(T, T) -> Bool) -> Bool {
  match self {
    :product(spans, order) => order.can_search(items, spans, before)
    else => @follows(items, before)
  }
}

// How many arrangements come before this one, however many that is. `locate` is what runs.
pub spec fn Family.exact_position(self, picks: [Int]) -> Int {
  match self {
    :permutations(runs) => permutations.exact_position(runs, picks)
    :combinations(runs, size) => combinations.exact_position(runs, size, picks)
    :product(spans, _) => product.exact_position(spans, picks)
    :power_set(runs) => power_set.exact_position(runs, picks)
  }
}

pub spec fn Family.exact_total(self) -> Int {
  claim result >= 0

  match self {
    :permutations(runs) => permutations.exact_total(runs)
    :combinations(runs, size) => combinations.exact_total(runs, size)
    :product(spans, _) => product.exact_total(spans)
    :power_set(runs) => power_set.exact_total(runs)
  }
}

// Whether `b` is later than `a` in dictionary order.
pub spec fn Family.is_later(self, a: [Int], b: [Int]) -> Bool {
  match self {
    :permutations(runs) | :combinations(runs, _) | :power_set(runs) => is_later(runs, a, b)
    :product(_, _) => has_lower_indexes(a, b)
  }
}

// Every arrangement has a position of its own below the total, and they're in dictionary order.
pub proof fn positions_follow_the_order(family: Family, a: [Int], b: [Int]) {
  require family.has(a), family.has(b)
  claim 0 <= family.exact_position(a) < family.exact_total()
  claim (family.exact_position(a) < family.exact_position(b)) == family.is_later(a, b)
  claim if family.exact_position(a) == family.exact_position(b) { a == b }

  if family is :permutations(runs) { permutations.positions_follow_the_order(runs, a, b) }
  if family is :combinations(runs, size) {
    combinations.positions_follow_the_order(runs, size, a, b)
  }

  if family is :power_set(runs) { power_set.positions_follow_the_order(runs, a, b) }
  if family is :product(spans, _) {
    product.positions_follow_the_order(spans, a, b)
    if family.exact_position(a) == family.exact_position(b) {
      product.each_position_has_one_tuple(spans, a, b)
    }
  }
}
