part of product_lists

proof fn first_of_equals_stays_first<T: Exact>(
  items: [T],
  before: fn(T, T) -> Bool,
  sorted: [T],
  at: Int,
) {
  require keeps_ties(sorted, items, (a, b) => precedes(a, b, before)), 0 <= at < sorted.size
  require every i in 0..at { precedes(sorted[i], sorted[at], before) }
  claim is_first_of_equals(items, sorted[at], before)
}

pub proof fn kept_items_stay_in_order<T: Exact>(
  items: [T],
  before: fn(T, T) -> Bool,
  i: Int,
  j: Int,
) {
  require 0 <= i < j < without_repeats(items, before).size
  claim is_written_before(
    items,
    without_repeats(items, before)[i],
    without_repeats(items, before)[j],
    before,
  )

  earlier = items[..items.size - 1]
  if j < without_repeats(earlier, before).size { kept_items_stay_in_order(earlier, before, i, j) }
}

pub proof fn more_items_come_last<T: Exact>(items: [T], longer: [T], before: fn(T, T) -> Bool) {
  require items.size <= longer.size, identical(items, longer[..items.size])

  spec kept = without_repeats(items, before)
  spec more = without_repeats(longer, before)
  claim kept.size <= more.size and identical(kept, more[..kept.size])

  if items.size < longer.size {
    more_items_come_last(items, longer[..longer.size - 1], before)
  }
}
