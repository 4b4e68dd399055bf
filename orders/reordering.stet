// Sorts the indexes of some items, for code that has to know where each item came from.

import ./comparison { is_consistent, is_strictly_before, precedes }

// Returns the indexes of the items, in the order that the items sort.
pub fn sorted_indexes<T: Copy>(items: [T], before: fn(T, T) -> Bool) -> List<Int> {
  claim is_permutation(result, range_list(0, items.size)) and is_shuffle(result, items.size)
  claim if is_consistent(items, before) { sorts(result, items, before) }

  var indexes = List.filled_by(items.size, i => i)
  indexes.sort_with((a, b) => is_strictly_before(items[a], items[b], before))
  indexes
}

// Whether the list has each of `count` indexes once.
pub spec fn is_shuffle(indexes: [Int], count: Int) -> Bool {
  indexes.size == count
    and (every index in 0..count { indexes.has(index) })
    and every j, index in indexes {
      0 <= index < count and every i in 0..j { indexes[i] != index }
    }
}

// Whether the indexes are in the order of their items, and otherwise in their own order.
pub spec fn sorts<T: Exact>(indexes: [Int], items: [T], before: fn(T, T) -> Bool) -> Bool {
  (every index in indexes { 0 <= index < items.size }) and every j, later in indexes {
    every i in 0..j {
      not precedes(items[later], items[indexes[i]], before)
        and (precedes(items[indexes[i]], items[later], before) or indexes[i] < later)
    }
  }
}

pub proof fn reordering_keeps_every_item<T: Exact>(items: [T], sources: [Int], reordered: [T]) {
  require is_permutation(sources, range_list(0, items.size)), reordered.size == sources.size
  require every i, source in sources {
    0 <= source < items.size and identical(reordered[i], items[source])
  }

  claim is_permutation(reordered, items)

  if items.size > 0 {
    prove identical(reordered, sources.map(i => items[max(0, min(i, items.size - 1))]))
    prove identical(
      items,
      range_list(0, items.size).map(i => items[max(0, min(i, items.size - 1))]),
    )
  }
}
