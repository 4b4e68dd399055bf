// A Cartesian product in dictionary order. Each slot has a span of items to choose from, no two of
// which are equal, so `picks` counts up as an odometer does.

import ./counts { stands_for }
import ./dictionary_order { has_lower_indexes }
import ./span { Span }

pub fn first(slots: [Span]) -> List<Int>? {
  claim if result is some(picks) {
    is_tuple(slots, picks) and position_of(slots, picks) == 0
  } else {
    exact_total(slots) == 0
  }

  if has_empty(slots) { none } else { slots.map(slot => slot.start) }
}

// Changes `picks` to the next tuple, or returns false if it's the last.
pub fn advance(slots: [Span], edit picks: [Int]) -> Bool {
  spec was_tuple = is_tuple(slots, old picks)
  spec from = position_of(slots, old picks)

  claim if was_tuple { result == (from + 1 < exact_total(slots)) }
  claim if was_tuple and result {
    is_tuple(slots, picks) and position_of(slots, picks) == from + 1
  }

  for i, slot in reverse slots {
    invariant if was_tuple {
      is_tuple(slots, picks)
        and picks[..i] == (old picks)[..i]
        and position_of(slots[i..], picks[i..]) == 0
        and position_of(slots[i..], (old picks)[i..]) == exact_total(slots[i..]) - 1
    }

    if picks[i] + 1 < slot.end {
      picks[i] += 1
      proof if was_tuple { only_the_tails_differ(slots, old picks, picks, i) }
      return true
    }

    picks[i] = slot.start
  }

  false
}

// Returns the number of tuples, or none if it overflows.
pub fn total(slots: [Span]) -> Int? {
  claim if result is some(count) {
    count == exact_total(slots)
  } else {
    exact_total(slots) > Int.max_value()
  }

  // This comes first, since the slots before an empty one may overflow.
  if has_empty(slots) { return 0 }

  var count = 1
  for i, slot in slots {
    invariant count >= 1 and count * exact_total(slots[i..]) == exact_total(slots)

    count = try count.checked_mul(slot.size())
  }

  count
}

// Returns the tuple at `position`, or none if there are too few.
pub fn at(slots: [Span], position: Int) -> List<Int>? {
  require position >= 0
  claim if result is some(picks) {
    is_tuple(slots, picks) and position_of(slots, picks) == position
  } else {
    position >= exact_total(slots)
  }

  var picks = try first(slots), carry = position
  for i, slot in reverse slots {
    invariant is_tuple(slots, picks) and every j in 0..i { picks[j] == slots[j].start }
    invariant carry >= 0
      and position == carry * exact_total(slots[i..]) + position_of(slots[i..], picks[i..])

    picks[i] += carry % slot.size()
    carry /= slot.size()
  }

  if carry == 0 { picks } else { none }
}

// Returns the position of a tuple, or none if it overflows.
pub fn locate(slots: [Span], picks: [Int]) -> Int? {
  claim if is_tuple(slots, picks) { stands_for(result, position_of(slots, picks)) }

  var position = 0
  for i, slot in slots {
    invariant if is_tuple(slots, picks) {
      position >= 0
        and position * exact_total(slots[i..]) + position_of(slots[i..], picks[i..])
          == position_of(slots, picks)
    }

    position = try position.checked_mul(slot.size())?.checked_add(picks[i] - slot.start)
  }

  position
}

fn has_empty(slots: [Span]) -> Bool { slots.any(slot => slot.size() == 0) }

pub spec fn is_tuple(slots: [Span], picks: [Int]) -> Bool {
  picks.size == slots.size and every i, slot in slots { slot.start <= picks[i] < slot.end }
}

pub spec fn exact_total(slots: [Span]) -> Int {
  claim result >= 0
  claim (result == 0) == any slot in slots { slot.start == slot.end }

  slot = slots.first() else return 1
  (slot.end - slot.start) * exact_total(slots[1..])
}

// How many tuples come before this one in dictionary order.
pub spec fn position_of(slots: [Span], picks: [Int]) -> Int {
  claim if is_tuple(slots, picks) { 0 <= result < exact_total(slots) }

  if slots.size == 0 or picks.size == 0 { return 0 }
  (picks[0] - slots[0].start) * exact_total(slots[1..]) + position_of(slots[1..], picks[1..])
}

proof fn only_the_tails_differ(slots: [Span], a: [Int], b: [Int], shared: Int) {
  require 0 <= shared <= slots.size, a.size == slots.size, b.size == slots.size
  require a[..shared] == b[..shared]
  claim position_of(slots, b) - position_of(slots, a)
    == position_of(slots[shared..], b[shared..]) - position_of(slots[shared..], a[shared..])

  if shared > 0 {
    only_the_tails_differ(slots[1..], a[1..], b[1..], shared - 1)
  }
}

// So a step and a jump that reach the same position reach the same tuple.
pub proof fn each_position_has_one_tuple(slots: [Span], a: [Int], b: [Int]) {
  require is_tuple(slots, a), is_tuple(slots, b), position_of(slots, a) == position_of(slots, b)
  claim a == b

  if slots.size > 0 { each_position_has_one_tuple(slots[1..], a[1..], b[1..]) }
}

// Positions number the tuples in dictionary order.
pub proof fn positions_follow_the_order(slots: [Span], a: [Int], b: [Int]) {
  require is_tuple(slots, a), is_tuple(slots, b)
  claim (position_of(slots, a) < position_of(slots, b)) == has_lower_indexes(a, b)
}

// A position depends only on how far each pick is into its slot, and on the later slots' sizes.
pub proof fn the_first_size_is_ignored(
  slots: [Span],
  picks: [Int],
  other_slots: [Span],
  other_picks: [Int],
) {
  require picks.size == slots.size, other_slots.size == slots.size, other_picks.size == slots.size
  require every i, slot in slots {
    picks[i] - slot.start == other_picks[i] - other_slots[i].start
  }

  require every i in 1..slots.size { slots[i].size() == other_slots[i].size() }
  claim position_of(slots, picks) == position_of(other_slots, other_picks)
  claim if slots.size > 0 { exact_total(slots[1..]) == exact_total(other_slots[1..]) }

  if slots.size > 0 {
    the_first_size_is_ignored(slots[1..], picks[1..], other_slots[1..], other_picks[1..])
  }
}
