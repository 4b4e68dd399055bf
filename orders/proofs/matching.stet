part of matching

spec fn undoes(picks: [Int], slots: [Int]) -> Bool {
  every pick, slot in slots { 0 <= slot < picks.size and picks[slot] == pick }
}

// A given item sorts among the cursor's just as an item that's equal to it does.
proof fn equal_items_sort_alike<T: Exact>(
  items: [T],
  given: [T],
  before: fn(T, T) -> Bool,
  pick: Int,
  slot: Int,
  other: Int,
) {
  require is_consistent(items + given, before)
  require 0 <= pick < items.size, 0 <= slot < given.size, 0 <= other < items.size
  require are_equal(items[pick], given[slot], before)
  claim precedes(items[other], given[slot], before) == precedes(items[other], items[pick], before)
  claim precedes(given[slot], items[other], before) == precedes(items[pick], items[other], before)

  all = items + given
  prove identical(all[pick], items[pick]) and identical(all[other], items[other])
  prove identical(all[items.size + slot], given[slot])
}

// Two given items compare as the runs of their picks do.
proof fn picks_decide_the_order<T: Exact>(
  items: [T],
  runs: Runs,
  given: [T],
  before: fn(T, T) -> Bool,
  picks: [Int],
  a: Int,
  b: Int,
) {
  require runs.ranks(items, before), is_consistent(items + given, before)
  require matches(items, picks, given, before), 0 <= a < given.size, 0 <= b < given.size
  claim precedes(given[a], given[b], before) == (runs.ends[picks[a]] <= picks[b])
}

proof fn sorting_undoes_an_ordering<T: Exact>(
  items: [T],
  runs: Runs,
  given: [T],
  before: fn(T, T) -> Bool,
  slots: [Int],
  picks: [Int],
) {
  require runs.ranks(items, before), is_consistent(items + given, before)
  require is_ordering(runs, picks), matches(items, picks, given, before)
  require is_shuffle(slots, given.size), sorts(slots, given, before)
  claim undoes(picks, slots)

  // In sorted order the picks rise, and there are as many as items, so they count up from 0.
  sorted = slots.map(slot => picks[slot])
  prove every i in 1..slots.size { sorted[i - 1] < sorted[i] } by {
    picks_decide_the_order(items, runs, given, before, picks, slots[i - 1], slots[i])
  }
}

proof fn picks_rise(picks: [Int], slot: Int, later: Int) {
  require 0 <= slot <= later < picks.size, every i in 1..picks.size { picks[i - 1] < picks[i] }
  decreases later
  claim picks[later] - picks[slot] >= later - slot

  if slot < later { picks_rise(picks, slot, later - 1) }
}

spec fn is_in_order<T: Exact>(list: [T], before: fn(T, T) -> Bool) -> Bool {
  every j, later in list {
    every i in 0..j { not precedes(later, list[i], before) }
  }
}

// If the given items match a subset in some order, they do so in sorted order.
proof fn sorting_finds_the_order<T: Copy>(
  items: [T],
  runs: Runs,
  given: [T],
  before: fn(T, T) -> Bool,
  sorted: [T],
  picks: [Int],
) {
  require runs.ranks(items, before), is_consistent(items + given, before)
  require is_subset(runs, picks), matches_in_any_order(items, picks, given, before)
  require is_permutation(sorted, given), is_in_order(sorted, before)
  claim matches(items, picks, sorted, before)

  prove every reordered: List<T> {
    if is_permutation(reordered, given) and matches(items, picks, reordered, before) {
      matches(items, picks, sorted, before)
    }
  } by {
    prove is_consistent(items + reordered, before) and is_consistent(items + sorted, before)
    prove every slot in 0..picks.size { are_equal(items[picks[slot]], sorted[slot], before) } by {
      sorted_lists_agree(items, runs, before, reordered, sorted, picks, slot)
    }
  }
}

// Both lists have as many items before this slot's pick, and as many after it.
proof fn sorted_lists_agree<T: Exact>(
  items: [T],
  runs: Runs,
  before: fn(T, T) -> Bool,
  matched: [T],
  sorted: [T],
  picks: [Int],
  slot: Int,
) {
  require runs.ranks(items, before), is_subset(runs, picks), matches(items, picks, matched, before)
  require is_consistent(items + matched, before), is_consistent(items + sorted, before)
  require is_permutation(sorted, matched), is_in_order(sorted, before), 0 <= slot < picks.size
  claim are_equal(items[picks[slot]], sorted[slot], before)

  item = items[picks[slot]]
  prove every other in 0..picks.size {
    (other < slot or not precedes(matched[other], item, before))
      and (other > slot or not precedes(item, matched[other], before))
  } by {
    picks_rise(picks, min(slot, other), max(slot, other))
    equal_items_sort_alike(items, matched, before, picks[other], other, picks[slot])
  }

  all = items + sorted
  prove every other in 0..sorted.size {
    (other > slot
        or not precedes(sorted[slot], item, before)
        or precedes(sorted[other], item, before))
      and (other < slot
        or not precedes(item, sorted[slot], before)
        or precedes(item, sorted[other], before))
  } by {
    prove identical(all[picks[slot]], item)
    prove identical(all[items.size + slot], sorted[slot])
      and identical(all[items.size + other], sorted[other])
  }

  prove matched[slot..].count(other => precedes(other, item, before)) == 0
  prove matched.count(other => precedes(other, item, before)) <= slot
  prove sorted.count(other => precedes(other, item, before)) <= slot
  if precedes(sorted[slot], item, before) {
    prove sorted[..slot + 1].count(other => precedes(other, item, before)) == slot + 1
  }

  prove matched[..slot + 1].count(other => precedes(item, other, before)) == 0
  prove matched.count(other => precedes(item, other, before)) < picks.size - slot
  prove sorted.count(other => precedes(item, other, before)) < picks.size - slot
  if precedes(item, sorted[slot], before) {
    prove sorted[slot..].count(other => precedes(item, other, before)) == picks.size - slot
  }
}
