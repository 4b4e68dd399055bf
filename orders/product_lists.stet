// Lays out a product's lists end to end, each without its repeats, in sorted or in written order.
// From there on, product.stet treats both orders alike.

part proofs/product_lists

import ./comparison {
  are_equal, fewer_items_stay_consistent, has_equal, has_only_items_of, is_ascending, is_consistent,
  is_strictly_before, precedes,
}
import ./reordering { sorted_indexes }
import ./runs { listed_runs_are_whole, sort_into_runs, spans_cover_in_order }
import ./span { Span }

// How the items stand within each list's span.
pub type ListOrder =
  | sorted
  // A lookup can't search these items as they stand, so each span of this list has their offsets in
  // sorted order.
  | written(List<Int>)

// Returns the distinct items of all the lists, the span that each list has of them, and their
// order.
pub fn join_lists<T: Copy>(
  lists: [List<T>],
  before: fn(T, T) -> Bool,
  is_as_written: Bool,
) -> (List<T>, List<Span>, ListOrder) {
  spec all = lists.flat_map(list => list)

  claim (result.2 is :written(_)) == is_as_written and result.2.fits(result.0.size, result.1)
  claim if is_as_written {
    has_written_choices_of(lists, before, result.0, result.1)
  } else {
    has_sorted_choices_of(lists, before, result.0, result.1)
  }

  claim if is_consistent(all, before) {
    is_consistent(result.0, before) and result.2.can_search(result.0, result.1, before)
  }

  var items = List<T>(), spans = List<Span>(), offsets = List<Int>()
  for list in lists {
    invariant has_only_items_of(items, all)

    start = items.size
    prove has_only_items_of(list, all)
    if is_as_written {
      (choices, choice_offsets) = distinct_as_written(list, before)
      items.append(choices)
      offsets.append(choice_offsets)
    } else {
      items.append(distinct_sorted(list, before))
    }

    spans.push(Span { start, end: items.size })
  }

  proof if is_consistent(all, before) { fewer_items_stay_consistent(items, all, before) }
  (items, spans, if is_as_written { :written(offsets) } else { :sorted })
}

// Sorts the items, and keeps only the first of those that are equal. This could use
// `sorted_firsts` too, but sorting the items themselves is faster than sorting their indexes.
fn distinct_sorted<T: Copy>(items: [T], before: fn(T, T) -> Bool) -> List<T> {
  claim is_distinct_sorted(items, before, result)

  (sorted, runs) = sort_into_runs(items, before)
  spans = runs.list()
  distinct = spans.map(run => sorted[run.start])
  proof {
    spans_cover_in_order(runs, spans, spans.size)
    if is_consistent(items, before) {
      prove every i, run in spans { is_first_of_equals(items, sorted[run.start], before) } by {
        listed_runs_are_whole(runs, spans, i)
        first_of_equals_stays_first(items, before, sorted, run.start)
      }

      prove every i in 0..sorted.size { has_equal(distinct, sorted[i], before) } by {
        if spans.find_where(run => run.start <= i < run.end) is some(k) {
          prove are_equal(distinct[k], sorted[i], before)
        }
      }
    }
  }

  distinct
}

// Keeps only the first of the items that are equal, and leaves them in the order that they were
// given. Also returns their new indexes in sorted order, to search them by.
fn distinct_as_written<T: Copy>(items: [T], before: fn(T, T) -> Bool) -> (List<T>, List<Int>) {
  claim is_distinct_as_written(items, before, result.0) and are_indexes(result.1, result.0.size)
  claim if is_consistent(items, before) { is_sorted_order(result.1, result.0, before) }

  sources = sorted_firsts(items, before)
  var is_kept = List.filled(items.size, false)
  for done, source in sources {
    invariant is_kept.size == items.size and is_kept.count_of(true) == done
    invariant every i in 0..items.size { is_kept[i] == sources[..done].has(i) }

    is_kept[source] = true
  }

  var kept = List<T>(), moved_to = List.filled(items.size, 0)
  spec var came_from = List<Int>()
  for source, item in items {
    invariant moved_to.size == items.size and kept.size == is_kept[..source].count_of(true)
    invariant every i in 0..source {
      if is_kept[i] {
        0 <= moved_to[i] < kept.size and identical(kept[moved_to[i]], items[i])
      }
    }

    invariant came_from.size == kept.size
      and every at, i in came_from { 0 <= i < source and is_kept[i] and moved_to[i] == at }

    invariant if is_consistent(items, before) {
      identical(kept, without_repeats(items[..source], before))
    }

    if is_kept[source] {
      moved_to[source] = kept.size
      kept.push(item)
      spec came_from = came_from + [source]
    }
  }

  order = sources.map(source => moved_to[source])

  // Each kept item came from one of the sources, so the order leaves none out.
  prove every at in 0..kept.size { order.has(at) } by {
    // The order has it at the rank of its source.
    if sources.find(came_from[at]) is some(rank) { prove order[rank] == at }
  }

  (kept, order)
}

// Returns the index where each distinct item first appears, in the sorted order of the items.
//
// It would be shorter to give `distinct_sorted` pairs of an item and its index. But an importer
// then couldn't prove that a product in written order never panics (slow/importer_claims.sh).
fn sorted_firsts<T: Copy>(items: [T], before: fn(T, T) -> Bool) -> List<Int> {
  claim has_no_twins(result) and every source in result { 0 <= source < items.size }
  claim if is_consistent(items, before) {
    ascends(result, items, before)
      and every i, item in items { result.has(i) == not has_equal(items[..i], item, before) }
  }

  sources = sorted_indexes(items, before)
  var firsts = List<Int>()
  for done, source in sources {
    invariant has_no_twins(firsts)
      and every first in firsts { 0 <= first < items.size and sources[..done].has(first) }
    invariant if is_consistent(items, before) {
      ascends(firsts, items, before) and every i in sources[..done] {
        firsts.has(i) == not has_equal(items[..i], items[i], before)
      }
    }

    if done == 0 or is_strictly_before(items[sources[done - 1]], items[source], before) {
      firsts.push(source)
    }
  }

  firsts
}

// Whether each span is within a list of this many items, and each offset is within its span.
pub spec fn ListOrder.fits(self, items: Int, spans: [Span]) -> Bool {
  match self {
    :sorted => every span in spans { span.end <= items }
    :written(offsets) => offsets.size == items and every span in spans {
      span.end <= items and are_indexes(offsets[span.start..span.end], span.end - span.start)
    }
  }
}

// Whether `before` sorts each span's items as a lookup expects.
pub spec fn ListOrder.can_search<T: Exact>(
  self,
  items: [T],
  spans: [Span],
  before: fn(T, T) -> Bool,
) -> Bool {
  match self {
    :sorted => each_span_ascends(items, spans, before)
    :written(offsets) => offsets.size == items.size and every span in spans {
      span.end <= items.size
        and is_sorted_order(offsets[span.start..span.end], items[span.start..span.end], before)
    }
  }
}

pub spec fn each_span_ascends<T: Exact>(
  items: [T],
  spans: [Span],
  before: fn(T, T) -> Bool,
) -> Bool {
  every span in spans {
    span.end <= items.size and is_ascending(items[span.start..span.end], before)
  }
}

// Whether each span has the distinct items of its list, in sorted order.
pub spec fn has_sorted_choices_of<T: Exact>(
  lists: [List<T>],
  before: fn(T, T) -> Bool,
  items: [T],
  spans: [Span],
) -> Bool {
  spans.size == lists.size and every i, span in spans {
    span.end <= items.size and is_distinct_sorted(lists[i], before, items[span.start..span.end])
  }
}

// Whether each span has the distinct items of its list, in the list's order.
pub spec fn has_written_choices_of<T: Exact>(
  lists: [List<T>],
  before: fn(T, T) -> Bool,
  items: [T],
  spans: [Span],
) -> Bool {
  spans.size == lists.size and every i, span in spans {
    span.end <= items.size and is_distinct_as_written(lists[i], before, items[span.start..span.end])
  }
}

// No item is made up. If the comparison is consistent, none is missing or repeated either, and each
// is the first of its equals.
spec fn is_distinct_sorted<T: Exact>(items: [T], before: fn(T, T) -> Bool, distinct: [T]) -> Bool {
  (every kept in distinct {
    any item in items { identical(item, kept) }
  })
    and if is_consistent(items, before) {
      is_ascending(distinct, before)
        and (every item in items { has_equal(distinct, item, before) })
        and every kept in distinct { is_first_of_equals(items, kept, before) }
    }
}

spec fn is_first_of_equals<T: Exact>(items: [T], item: T, before: fn(T, T) -> Bool) -> Bool {
  any i in 0..items.size {
    identical(items[i], item) and not has_equal(items[..i], item, before)
  }
}

// No item is made up. If the comparison is consistent, just the repeats are left out.
spec fn is_distinct_as_written<T: Exact>(items: [T], before: fn(T, T) -> Bool, kept: [T]) -> Bool {
  has_only_items_of(kept, items)
    and if is_consistent(items, before) { identical(kept, without_repeats(items, before)) }
}

// The items in their own order, but for each one that equals an earlier one.
pub spec fn without_repeats<T: Exact>(items: [T], before: fn(T, T) -> Bool) -> [T] {
  claim has_only_items_of(result, items)

  last = items.last() else return []
  earlier = items[..items.size - 1]
  kept = without_repeats(earlier, before)
  if has_equal(earlier, last, before) { kept } else { kept + [last] }
}

// Whether `a` is in the list, and nothing up to there equals `b`.
pub spec fn is_written_before<T: Exact>(items: [T], a: T, b: T, before: fn(T, T) -> Bool) -> Bool {
  any i in 0..items.size {
    identical(items[i], a) and not has_equal(items[..i + 1], b, before)
  }
}

// Whether `order` has the index of every item, and each item sorts before the next.
pub spec fn is_sorted_order<T: Exact>(order: [Int], items: [T], before: fn(T, T) -> Bool) -> Bool {
  ascends(order, items, before) and every at in 0..items.size { order.has(at) }
}

spec fn ascends<T: Exact>(order: [Int], items: [T], before: fn(T, T) -> Bool) -> Bool {
  (every at in order { 0 <= at < items.size }) and every j in 0..order.size {
    every i in 0..j { precedes(items[order[i]], items[order[j]], before) }
  }
}

spec fn are_indexes(order: [Int], count: Int) -> Bool {
  order.size == count and every at in order { 0 <= at < count }
}

spec fn has_no_twins<T: Exact>(items: [T]) -> Bool {
  every j in 0..items.size {
    every i in 0..j { not identical(items[i], items[j]) }
  }
}
