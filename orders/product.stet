// A Cartesian product in dictionary order. Each slot has a span of items to choose from, no two of
// which are equal, so `picks` counts up as an odometer does.

import ./runs { Span }

pub fn first(slots: [Span]) -> List<Int>? {
  if has_empty(slots) { none } else { slots.map(slot => slot.start) }
}

// Changes `picks` to the next tuple, or returns false if it's the last.
pub fn advance(slots: [Span], edit picks: [Int]) -> Bool {
  for i, slot in reverse slots {
    if picks[i] + 1 < slot.end {
      picks[i] += 1
      return true
    }

    picks[i] = slot.start
  }

  false
}

// Returns the number of tuples, or none if it overflows.
pub fn total(slots: [Span]) -> Int? {
  // This comes first, since the slots before an empty one may overflow.
  if has_empty(slots) { return 0 }

  var count = 1
  for slot in slots { count = try count.checked_mul(slot.size()) }
  count
}

// Returns the tuple at `position`, or none if there are too few.
pub fn at(slots: [Span], position: Int) -> List<Int>? {
  require position >= 0

  var picks = try first(slots), carry = position
  for i, slot in reverse slots {
    picks[i] += carry % slot.size()
    carry /= slot.size()
  }

  if carry == 0 { picks } else { none }
}

fn has_empty(slots: [Span]) -> Bool { slots.any(slot => slot.size() == 0) }
