// What follows from a Cursor's claims, in terms of the user's own items. Importers can cite these
// lemmas, so they're part of the interface.

part of combinatorics

// Nothing comes twice, or out of order. Judged by the user's own comparison, a list is strictly
// before every later one in dictionary order.
pub proof fn later_lists_are_greater<T: Copy>(
  cursor: Cursor<T>,
  before: fn(T, T) -> Bool,
  a_position: Int,
  a: [T],
  b_position: Int,
  b: [T],
) {
  require cursor.follows(before), a_position < b_position
  require cursor.has_at(a_position, a), cursor.has_at(b_position, b)
  claim is_dictionary_order(a, b, before)

  prove every a_picks: List<Int> {
    every b_picks: List<Int> {
      if cursor.family.has_at(a_position, a_picks)
          and is_picked(cursor.items, a_picks, a)
          and cursor.family.has_at(b_position, b_picks)
          and is_picked(cursor.items, b_picks, b) {
        is_dictionary_order(a, b, before)
      }
    }
  } by {
    positions_follow_the_order(cursor.family, a_picks, b_picks)
    slot = shared_length(a_picks, b_picks)
    prove slot == a.size or precedes(a[slot], b[slot], before)
  }
}

spec fn is_dictionary_order<T: Exact>(a: [T], b: [T], before: fn(T, T) -> Bool) -> Bool {
  any slot in 0..min(a.size + 1, b.size) {
    identical(a[..slot], b[..slot]) and (slot == a.size or precedes(a[slot], b[slot], before))
  }
}

// In written order, the earlier of two tuples has the item that was written first, in the first
// list where they differ.
pub proof fn earlier_tuples_were_written_first<T: Copy>(
  cursor: Cursor<T>,
  lists: [List<T>],
  before: fn(T, T) -> Bool,
  a_position: Int,
  a: [T],
  b_position: Int,
  b: [T],
) {
  require cursor.is_as_written(lists, before), every list in lists { is_consistent(list, before) }
  require cursor.has_at(a_position, a), cursor.has_at(b_position, b), a_position < b_position
  claim is_written_order(lists, a, b, before)

  prove every a_picks: List<Int> {
    every b_picks: List<Int> {
      if cursor.family.has_at(a_position, a_picks)
          and is_picked(cursor.items, a_picks, a)
          and cursor.family.has_at(b_position, b_picks)
          and is_picked(cursor.items, b_picks, b) {
        is_written_order(lists, a, b, before)
      }
    }
  } by {
    positions_follow_the_order(cursor.family, a_picks, b_picks)
    slot = shared_length(a_picks, b_picks)
    if cursor.family is :product(spans, :written(_)) {
      start = spans[slot].start
      kept_items_stay_in_order(lists[slot], before, a_picks[slot] - start, b_picks[slot] - start)
    }
  }
}

spec fn is_written_order<T: Exact>(
  lists: [List<T>],
  a: [T],
  b: [T],
  before: fn(T, T) -> Bool,
) -> Bool {
  a.size == lists.size and b.size == lists.size and any slot in 0..lists.size {
    identical(a[..slot], b[..slot]) and is_written_before(lists[slot], a[slot], b[slot], before)
  }
}

// In written order, adding items to the end of the first list leaves each tuple at its position.
pub proof fn a_longer_first_list_moves_nothing<T: Copy>(
  cursor: Cursor<T>,
  lists: [List<T>],
  longer: Cursor<T>,
  longer_lists: [List<T>],
  before: fn(T, T) -> Bool,
  position: Int,
  tuple: [T],
) {
  require cursor.is_as_written(lists, before), longer.is_as_written(longer_lists, before)
  require longer_lists.size == lists.size > 0, identical(lists[1..], longer_lists[1..])
  require lists[0].size <= longer_lists[0].size,
    identical(lists[0], longer_lists[0][..lists[0].size])
  require every list in longer_lists { is_consistent(list, before) }
  require cursor.has_at(position, tuple)
  claim longer.has_at(position, tuple)

  fewer_items_stay_consistent(lists[0], longer_lists[0], before)
  more_items_come_last(lists[0], longer_lists[0], before)
  if cursor.family is :product(spans, :written(_))
      and longer.family is :product(longer_spans, :written(_)) {
    prove every i, span in spans {
      span.size() <= longer_spans[i].size()
        and (i == 0 or span.size() == longer_spans[i].size())
        and identical(
          cursor.items[span.start..span.end],
          longer.items[longer_spans[i].start..longer_spans[i].start + span.size()],
        )
    }

    prove every picks: List<Int> {
      if cursor.family.has_at(position, picks) and is_picked(cursor.items, picks, tuple) {
        longer.has_at(position, tuple)
      }
    } by {
      moved = range_list(0, spans.size).map(i => picks[i] - spans[i].start + longer_spans[i].start)
      the_first_size_is_ignored(spans, picks, longer_spans, moved)
      prove longer.family.has_at(position, moved) and is_picked(longer.items, moved, tuple)
    }
  }
}

// However two cursors got to a position, nothing can tell them apart.
pub proof fn position_decides_the_cursor<T: Copy>(a: Cursor<T>, b: Cursor<T>) {
  require a.has_sequence_of(b), a.has_bounds_of(b), a.exact_position() == b.exact_position()
  claim identical(a, b)

  if a.upcoming is some(picks) {
    positions_follow_the_order(a.family, picks, b.upcoming else picks)
  }
}

// A position has only one list.
pub proof fn position_decides_the_list<T: Copy>(cursor: Cursor<T>, position: Int, a: [T], b: [T]) {
  require cursor.has_at(position, a), cursor.has_at(position, b)
  claim identical(a, b)

  prove every a_picks: List<Int> {
    every b_picks: List<Int> {
      if cursor.family.has_at(position, a_picks) and cursor.family.has_at(position, b_picks) {
        a_picks == b_picks
      }
    }
  } by {
    positions_follow_the_order(cursor.family, a_picks, b_picks)
  }
}

// A list of the sequence is a match for itself, so a lookup can't miss it.
pub proof fn own_lists_match<T: Copy>(
  cursor: Cursor<T>,
  position: Int,
  list: [T],
  before: fn(T, T) -> Bool,
) {
  require cursor.can_look_up([], before), cursor.has_at(position, list)
  claim cursor.can_look_up(list, before) and cursor.has_match_at(position, list, before)
}

// The sequence has a list at each position that a lookup returns.
pub proof fn matches_are_in_the_sequence<T: Copy>(
  cursor: Cursor<T>,
  position: Int,
  given: [T],
  before: fn(T, T) -> Bool,
) {
  require cursor.has_match_at(position, given, before)
  claim 0 <= position < cursor.exact_total()

  prove every picks: List<Int> {
    if cursor.family.has(picks) {
      0 <= cursor.family.exact_position(picks) < cursor.exact_total()
    }
  } by {
    positions_follow_the_order(cursor.family, picks, picks)
  }
}
