// A lemma for the code that sorts indexes, and then takes the items in that order.

pub proof fn reordering_keeps_every_item<T: Exact>(items: [T], sources: [Int], reordered: [T]) {
  require is_permutation(sources, range_list(0, items.size)), reordered.size == sources.size
  require every i, source in sources {
    0 <= source < items.size and identical(reordered[i], items[source])
  }

  claim is_permutation(reordered, items)

  if items.size > 0 {
    prove identical(reordered, sources.map(i => items[max(0, min(i, items.size - 1))]))
    prove identical(
      items,
      range_list(0, items.size).map(i => items[max(0, min(i, items.size - 1))]),
    )
  }
}
