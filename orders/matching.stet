// Turns an arrangement of the user's items back into picks. `items` are the cursor's, and `given`
// is what the user is looking for.

part proofs/matching

import ./comparison {
  are_equal, is_ascending, is_consistent, is_equal, is_strictly_before, precedes,
}
import ./permutations { is_ordering }
import ./product { is_tuple }
import ./product_lists { ListOrder, is_sorted_order }
import ./reordering { is_shuffle, reordering_keeps_every_item, sorted_indexes, sorts }
import ./runs { Runs, rarest_first, sort_into_runs }
import ./span { Span }
import ./subsets { is_subset, lowest_pick }

// Returns the permutation that has an equal item in each slot.
pub fn find_ordering<T: Copy>(
  items: [T],
  runs: Runs,
  given: [T],
  before: fn(T, T) -> Bool,
) -> List<Int>? {
  require runs.ends.size == items.size

  spec is_searchable = runs.ranks(items, before) and is_consistent(items + given, before)
  claim if result is some(picks) {
    is_ordering(runs, picks) and matches(items, picks, given, before)
  }

  claim every wanted: List<Int> {
    if is_searchable and is_ordering(runs, wanted) and matches(items, wanted, given, before) {
      result == wanted
    }
  }

  if given.size != items.size { return none }

  slots = sorted_indexes(given, before)
  prove every wanted: List<Int> {
    if is_searchable and is_ordering(runs, wanted) and matches(items, wanted, given, before) {
      undoes(wanted, slots)
    }
  } by {
    sorting_undoes_an_ordering(items, runs, given, before, slots, wanted)
  }

  var picks = List.filled(items.size, 0)
  for pick, slot in slots {
    invariant picks.size == items.size and every done in 0..pick {
      picks[slots[done]] == done and are_equal(items[done], given[slots[done]], before)
    }

    invariant every later in 0..pick {
      every done in 0..later { later >= runs.ends[done] or slots[done] < slots[later] }
    }

    if not is_equal(items[pick], given[slot], before) { return none }

    // The sort is stable, so only an inconsistent comparison can put equal items out of order.
    if pick > 0 and runs.ends[pick - 1] > pick and slot < slots[pick - 1] { return none }
    picks[slot] = pick
  }

  picks
}

// Returns the subset that has equal items, in whatever order they're given.
pub fn find_subset<T: Copy>(
  items: [T],
  runs: Runs,
  given: [T],
  before: fn(T, T) -> Bool,
) -> List<Int>? {
  require runs.ends.size == items.size

  spec is_searchable = runs.ranks(items, before) and is_consistent(items + given, before)
  claim if result is some(picks) {
    is_subset(runs, picks) and matches_in_any_order(items, picks, given, before)
  }

  claim every wanted: List<Int> {
    if is_searchable
        and is_subset(runs, wanted)
        and matches_in_any_order(items, wanted, given, before) {
      result == wanted
    }
  }

  slots = sorted_indexes(given, before)
  spec sorted = slots.map(slot => given[slot])
  proof reordering_keeps_every_item(given, slots, sorted)
  prove every wanted: List<Int> {
    if is_searchable
        and is_subset(runs, wanted)
        and matches_in_any_order(items, wanted, given, before) {
      matches(items, wanted, sorted, before)
    }
  } by {
    sorting_finds_the_order(items, runs, given, before, sorted, wanted)
  }

  var picks = List<Int>(), candidate = 0
  for done, slot in slots {
    invariant is_subset(runs, picks) and candidate == lowest_pick(picks, picks.size)
    invariant matches(items, picks, sorted[..done], before)
    invariant every wanted: List<Int> {
      if is_searchable
          and is_subset(runs, wanted)
          and matches_in_any_order(items, wanted, given, before) {
        picks.is_prefix_of(wanted)
      }
    }

    while candidate < items.size and is_strictly_before(items[candidate], given[slot], before) {
      invariant lowest_pick(picks, done) <= candidate <= items.size
      invariant candidate == lowest_pick(picks, done) or runs.ends[candidate - 1] == candidate
      invariant every wanted: List<Int> {
        if is_searchable
            and is_subset(runs, wanted)
            and matches_in_any_order(items, wanted, given, before) {
          candidate <= wanted[done]
        }
      }

      candidate = runs.ends[candidate]
    }

    if candidate == items.size or is_strictly_before(given[slot], items[candidate], before) {
      return none
    }

    picks.push(candidate)
    candidate += 1
  }

  picks
}

// Returns the tuple that has an equal item in each slot.
pub fn find_tuple<T: Copy>(
  items: [T],
  spans: [Span],
  order: ListOrder,
  given: [T],
  before: fn(T, T) -> Bool,
) -> List<Int>? {
  spec is_searchable =
    is_consistent(items + given, before) and order.can_search(items, spans, before)
  claim if result is some(picks) {
    is_tuple(spans, picks) and matches(items, picks, given, before)
  }

  claim every wanted: List<Int> {
    if is_searchable and is_tuple(spans, wanted) and matches(items, wanted, given, before) {
      result == wanted
    }
  }

  if given.size != spans.size { return none }

  var picks = List<Int>()
  for i, span in spans {
    invariant is_tuple(spans[..i], picks) and matches(items, picks, given[..i], before)
    invariant every wanted: List<Int> {
      if is_searchable and is_tuple(spans, wanted) and matches(items, wanted, given, before) {
        picks.is_prefix_of(wanted)
      }
    }

    choices = items[span.start..span.end]
    found = match order {
      :sorted => find_sorted_choice(choices, given[i], before)
      :written(offsets) => {
        find_written_choice(choices, offsets[span.start..span.end], given[i], before)
      }
    }

    offset = try found
    picks.push(span.start + offset)
  }

  picks
}

// Returns the index of the choice that equals `item`. Sorted choices need no list of indexes to be
// searched through, which makes this faster than `find_written_choice`.
fn find_sorted_choice<T: Copy>(choices: [T], item: T, before: fn(T, T) -> Bool) -> Int? {
  claim if result is some(at) {
    0 <= at < choices.size and are_equal(choices[at], item, before)
  }

  claim if is_consistent(choices + [item], before) and is_ascending(choices, before) {
    every at, choice in choices {
      if are_equal(choice, item, before) { result == at }
    }
  }

  found = choices.partition_point(choice => is_strictly_before(choice, item, before))
  if found == choices.size or is_strictly_before(item, choices[found], before) { return none }
  found
}

// Returns the index of the choice that equals `item`. `offsets` has their indexes in sorted order.
fn find_written_choice<T: Copy>(
  choices: [T],
  offsets: [Int],
  item: T,
  before: fn(T, T) -> Bool,
) -> Int? {
  claim if result is some(at) {
    0 <= at < choices.size and are_equal(choices[at], item, before)
  }

  claim if is_consistent(choices + [item], before) and is_sorted_order(offsets, choices, before) {
    every at, choice in choices {
      if are_equal(choice, item, before) { result == at }
    }
  }

  rank = offsets.partition_point(at => is_strictly_before(choices[at], item, before))
  found = try offsets.get(rank)
  if is_strictly_before(item, choices[found], before) { none } else { found }
}

// Returns which of the given blocks has each of the items, which are lined up for dealing. Returns
// none unless the blocks are a partition of them.
pub fn find_blocks<T: Copy>(
  items: [T],
  runs: Runs,
  blocks: [List<T>],
  before: fn(T, T) -> Bool,
) -> List<Int>? {
  var given = List<(T, Int)>()
  for number, block in blocks {
    if block.is_empty() { return none }
    for item in block { given.push((item, number)) }
  }

  // If they're the cursor's items, they line up just as those did.
  (sorted, sorted_runs) = sort_into_runs(given, (a, b) => before(a.0, b.0))
  (sources, given_runs) = rarest_first(sorted_runs)
  if given_runs != runs { return none }

  var block_of = List<Int>()
  for i, item in items {
    (other, number) = sorted[sources[i]]
    if not is_equal(item, other, before) { return none }
    block_of.push(number)
  }

  block_of
}

// Whether each pick's item equals the one that's given in its slot.
pub spec fn matches<T: Exact>(
  items: [T],
  picks: [Int],
  given: [T],
  before: fn(T, T) -> Bool,
) -> Bool {
  picks.size == given.size and every slot, pick in picks {
    0 <= pick < items.size and are_equal(items[pick], given[slot], before)
  }
}

pub spec fn matches_in_any_order<T: Copy>(
  items: [T],
  picks: [Int],
  given: [T],
  before: fn(T, T) -> Bool,
) -> Bool {
  claim if result { picks.size == given.size }

  any reordered: List<T> {
    is_permutation(reordered, given) and matches(items, picks, reordered, before)
  }
}
