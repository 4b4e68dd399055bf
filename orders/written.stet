// What a product in written order needs beyond product.stet. Its items stay as they were written,
// so a lookup searches them through a list of their indexes in sorted order.

import ./comparison {
  are_equal, has_equal, has_only_items_of, is_consistent, is_strictly_before, precedes,
}
import ./matching { matches, sorted_indexes }
import ./product { is_tuple }
import ./span { Span }

// Keeps only the first of the items that are equal, and leaves them in the order that they were
// given. Also returns their new indexes in sorted order, to search them by.
pub fn keep_distinct<T: Copy>(items: [T], before: fn(T, T) -> Bool) -> (List<T>, List<Int>) {
  claim is_kept_of(items, before, result.0) and are_indexes(result.1, result.0.size)
  claim if is_consistent(items, before) { is_sorted_order(result.1, result.0, before) }

  sources = sorted_firsts(items, before)
  var is_kept = List.filled(items.size, false)
  for done, source in sources {
    invariant is_kept.size == items.size and is_kept.count_of(true) == done
    invariant every i in 0..items.size { is_kept[i] == sources[..done].has(i) }

    is_kept[source] = true
  }

  var kept = List<T>(), moved_to = List.filled(items.size, 0)
  spec var came_from = List<Int>()
  for source, item in items {
    invariant moved_to.size == items.size and kept.size == is_kept[..source].count_of(true)
    invariant every i in 0..source {
      if is_kept[i] {
        0 <= moved_to[i] < kept.size and identical(kept[moved_to[i]], items[i])
      }
    }

    invariant came_from.size == kept.size
      and every at, i in came_from { 0 <= i < source and is_kept[i] and moved_to[i] == at }

    invariant if is_consistent(items, before) {
      identical(kept, without_repeats(items[..source], before))
    }

    if is_kept[source] {
      moved_to[source] = kept.size
      kept.push(item)
      spec came_from = came_from + [source]
    }
  }

  order = sources.map(source => moved_to[source])

  // Each kept item came from one of the sources, so the order leaves none out.
  prove every at in 0..kept.size { order.has(at) } by {
    if sources.find(came_from[at]) is some(rank) { prove order[rank] == at }
  }

  (kept, order)
}

// Returns the index where each distinct item first appears, in the sorted order of the items.
fn sorted_firsts<T: Copy>(items: [T], before: fn(T, T) -> Bool) -> List<Int> {
  claim has_no_twins(result) and every source in result { 0 <= source < items.size }
  claim if is_consistent(items, before) {
    ascends(result, items, before)
      and every i, item in items { result.has(i) == not has_equal(items[..i], item, before) }
  }

  sources = sorted_indexes(items, before)
  var firsts = List<Int>()
  for done, source in sources {
    invariant has_no_twins(firsts)
      and every first in firsts { 0 <= first < items.size and sources[..done].has(first) }
    invariant if is_consistent(items, before) {
      ascends(firsts, items, before) and every i in sources[..done] {
        firsts.has(i) == not has_equal(items[..i], items[i], before)
      }
    }

    if done == 0 or is_strictly_before(items[sources[done - 1]], items[source], before) {
      firsts.push(source)
    }
  }

  firsts
}

// Returns the tuple that has an equal item in each slot. Each slot's span of `offsets` says how its
// items sort.
pub fn find_written_tuple<T: Copy>(
  items: [T],
  spans: [Span],
  offsets: [Int],
  given: [T],
  before: fn(T, T) -> Bool,
) -> List<Int>? {
  spec is_searchable =
    is_consistent(items + given, before) and sorts_each_slot(offsets, items, spans, before)
  claim if result is some(picks) {
    is_tuple(spans, picks) and matches(items, picks, given, before)
  }

  claim every wanted: List<Int> {
    if is_searchable and is_tuple(spans, wanted) and matches(items, wanted, given, before) {
      result == wanted
    }
  }

  if given.size != spans.size { return none }

  var picks = List<Int>()
  for i, span in spans {
    invariant is_tuple(spans[..i], picks) and matches(items, picks, given[..i], before)
    invariant every wanted: List<Int> {
      if is_searchable and is_tuple(spans, wanted) and matches(items, wanted, given, before) {
        picks.is_prefix_of(wanted)
      }
    }

    choices = items[span.start..span.end]
    offset = try find_choice(choices, offsets[span.start..span.end], given[i], before)
    picks.push(span.start + offset)
  }

  picks
}

// Returns the index of the choice that equals `item`. `order` has their indexes in sorted order.
fn find_choice<T: Copy>(choices: [T], order: [Int], item: T, before: fn(T, T) -> Bool) -> Int? {
  claim if result is some(at) {
    0 <= at < choices.size and are_equal(choices[at], item, before)
  }

  claim if is_consistent(choices + [item], before) and is_sorted_order(order, choices, before) {
    every at, choice in choices {
      if are_equal(choice, item, before) { result == at }
    }
  }

  rank = order.partition_point(at => is_strictly_before(choices[at], item, before))
  found = try order.get(rank)
  if is_strictly_before(item, choices[found], before) { none } else { found }
}

// No item is made up. If the comparison is consistent, just the repeats are left out.
pub spec fn is_kept_of<T: Exact>(items: [T], before: fn(T, T) -> Bool, kept: [T]) -> Bool {
  has_only_items_of(kept, items)
    and if is_consistent(items, before) { identical(kept, without_repeats(items, before)) }
}

// The items in their own order, but for each one that equals an earlier one.
pub spec fn without_repeats<T: Exact>(items: [T], before: fn(T, T) -> Bool) -> [T] {
  claim has_only_items_of(result, items)

  last = items.last() else return []
  earlier = items[..items.size - 1]
  kept = without_repeats(earlier, before)
  if has_equal(earlier, last, before) { kept } else { kept + [last] }
}

// Whether `a` is in the list, and nothing up to there equals `b`.
pub spec fn is_written_before<T: Exact>(items: [T], a: T, b: T, before: fn(T, T) -> Bool) -> Bool {
  any i in 0..items.size {
    identical(items[i], a) and not has_equal(items[..i + 1], b, before)
  }
}

pub proof fn kept_items_stay_in_order<T: Exact>(
  items: [T],
  before: fn(T, T) -> Bool,
  i: Int,
  j: Int,
) {
  require 0 <= i < j < without_repeats(items, before).size
  claim is_written_before(
    items,
    without_repeats(items, before)[i],
    without_repeats(items, before)[j],
    before,
  )

  earlier = items[..items.size - 1]
  if j < without_repeats(earlier, before).size { kept_items_stay_in_order(earlier, before, i, j) }
}

pub proof fn more_items_come_last<T: Exact>(items: [T], longer: [T], before: fn(T, T) -> Bool) {
  require items.size <= longer.size, identical(items, longer[..items.size])

  spec kept = without_repeats(items, before)
  spec more = without_repeats(longer, before)
  claim kept.size <= more.size and identical(kept, more[..kept.size])

  if items.size < longer.size {
    more_items_come_last(items, longer[..longer.size - 1], before)
  }
}

pub spec fn sorts_each_slot<T: Exact>(
  offsets: [Int],
  items: [T],
  spans: [Span],
  before: fn(T, T) -> Bool,
) -> Bool {
  offsets.size == items.size and every span in spans {
    span.end <= items.size
      and is_sorted_order(offsets[span.start..span.end], items[span.start..span.end], before)
  }
}

// Whether `order` has the index of every item, and each item sorts before the next.
pub spec fn is_sorted_order<T: Exact>(order: [Int], items: [T], before: fn(T, T) -> Bool) -> Bool {
  ascends(order, items, before) and every at in 0..items.size { order.has(at) }
}

spec fn ascends<T: Exact>(order: [Int], items: [T], before: fn(T, T) -> Bool) -> Bool {
  (every at in order { 0 <= at < items.size }) and every j in 0..order.size {
    every i in 0..j { precedes(items[order[i]], items[order[j]], before) }
  }
}

pub spec fn are_indexes(order: [Int], count: Int) -> Bool {
  order.size == count and every at in order { 0 <= at < count }
}

spec fn has_no_twins<T: Exact>(items: [T]) -> Bool {
  every j in 0..items.size {
    every i in 0..j { not identical(items[i], items[j]) }
  }
}
