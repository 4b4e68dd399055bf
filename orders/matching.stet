// Turns an arrangement of the user's items back into picks. `items` are the cursor's, and `given`
// is what the user is looking for.

import ./runs { Runs, Span, is_strictly_before, rarest_first, sort_into_runs }

// Gives each slot an item of its own that equals the given one, using equal items in order. Returns
// none if there aren't enough of them.
pub fn pair_up<T>(items: [T], runs: Runs, given: [T], before: fn(T, T) -> Bool) -> List<Int>? {
  var slots = List.filled_by(given.size, slot => slot)
  slots.sort_with((a, b) => is_strictly_before(given[a], given[b], before))

  var picks = List.filled(given.size, 0), candidate = 0
  for done, slot in slots {
    while candidate < items.size and is_strictly_before(items[candidate], given[slot], before) {
      candidate = runs.ends[candidate]
    }

    if candidate == items.size or is_strictly_before(given[slot], items[candidate], before) {
      return none
    }

    // The sort is stable, so only an inconsistent comparison can put equal items out of order.
    if candidate > 0 and runs.ends[candidate - 1] > candidate and slot < slots[done - 1] {
      return none
    }

    picks[slot] = candidate
    candidate += 1
  }

  picks
}

// Returns the subset that has the given items, in whatever order they come.
pub fn find_subset<T>(items: [T], runs: Runs, given: [T], before: fn(T, T) -> Bool) -> List<Int>? {
  var picks = try pair_up(items, runs, given, before)
  picks.sort()
  picks
}

// Finds each given item among the choices of its own slot.
pub fn find_tuple<T>(
  items: [T],
  slots: [Span],
  given: [T],
  before: fn(T, T) -> Bool,
) -> List<Int>? {
  if given.size != slots.size { return none }

  var picks = List<Int>()
  for i, slot in slots {
    choices = items[slot.start..slot.end]
    at = choices.partition_point(choice => is_strictly_before(choice, given[i], before))
    if at == choices.size or is_strictly_before(given[i], choices[at], before) { return none }
    picks.push(slot.start + at)
  }

  picks
}

// Returns which of the given blocks has each of the items, which are lined up for dealing. Returns
// none unless the blocks are a partition of them.
pub fn find_blocks<T: Copy>(
  items: [T],
  runs: Runs,
  blocks: [List<T>],
  before: fn(T, T) -> Bool,
) -> List<Int>? {
  var given = List<(T, Int)>()
  for number, block in blocks {
    if block.is_empty() { return none }
    for item in block { given.push((item, number)) }
  }

  // If they're the cursor's items, they line up just as those did.
  (sorted, sorted_runs) = sort_into_runs(given, (a, b) => before(a.0, b.0))
  (sources, given_runs) = rarest_first(sorted_runs)
  if given_runs != runs { return none }

  var block_of = List<Int>()
  for i, item in items {
    (other, number) = sorted[sources[i]]
    if is_strictly_before(item, other, before) or is_strictly_before(other, item, before) {
      return none
    }

    block_of.push(number)
  }

  block_of
}
