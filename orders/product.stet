// A Cartesian product in dictionary order. Each slot of a tuple has a span of items to choose from,
// no two of which are equal, so `picks` counts up as an odometer does.

import ./counts { stands_for }
import ./dictionary_order { has_lower_indexes }
import ./span { Span }

pub fn first(spans: [Span]) -> List<Int>? {
  claim if result is some(picks) {
    is_tuple(spans, picks) and exact_position(spans, picks) == 0
  } else {
    exact_total(spans) == 0
  }

  if has_empty(spans) { none } else { spans.map(span => span.start) }
}

// Changes `picks` to the next tuple, or returns false if it's the last.
pub fn advance(spans: [Span], edit picks: [Int]) -> Bool {
  spec was_tuple = is_tuple(spans, old picks)
  spec from = exact_position(spans, old picks)

  claim if was_tuple { result == (from + 1 < exact_total(spans)) }
  claim if was_tuple and result {
    is_tuple(spans, picks) and exact_position(spans, picks) == from + 1
  }

  for i, span in reverse spans {
    invariant if was_tuple {
      is_tuple(spans, picks)
        and picks[..i] == (old picks)[..i]
        and exact_position(spans[i..], picks[i..]) == 0
        and exact_position(spans[i..], (old picks)[i..]) == exact_total(spans[i..]) - 1
    }

    if picks[i] + 1 < span.end {
      picks[i] += 1
      proof if was_tuple { only_the_tails_differ(spans, old picks, picks, i) }
      return true
    }

    picks[i] = span.start
  }

  false
}

// Returns the number of tuples, or none if it overflows.
pub fn total(spans: [Span]) -> Int? {
  claim stands_for(result, exact_total(spans))

  // This comes first, since the spans before an empty one may overflow.
  if has_empty(spans) { return 0 }

  var count = 1
  for i, span in spans {
    invariant count >= 1 and count * exact_total(spans[i..]) == exact_total(spans)

    count = try count.checked_mul(span.size())
  }

  count
}

// Returns the tuple at `position`, or none if there are too few.
pub fn at(spans: [Span], position: Int) -> List<Int>? {
  require position >= 0
  claim if result is some(picks) {
    is_tuple(spans, picks) and exact_position(spans, picks) == position
  } else {
    position >= exact_total(spans)
  }

  var picks = try first(spans), carry = position
  for i, span in reverse spans {
    invariant is_tuple(spans, picks) and every j in 0..i { picks[j] == spans[j].start }
    invariant carry >= 0
      and position == carry * exact_total(spans[i..]) + exact_position(spans[i..], picks[i..])

    picks[i] += carry % span.size()
    carry /= span.size()
  }

  if carry == 0 { picks } else { none }
}

// Returns the position of a tuple, or none if it overflows.
pub fn locate(spans: [Span], picks: [Int]) -> Int? {
  claim if is_tuple(spans, picks) { stands_for(result, exact_position(spans, picks)) }

  var position = 0
  for i, span in spans {
    invariant if is_tuple(spans, picks) {
      position >= 0
        and position * exact_total(spans[i..]) + exact_position(spans[i..], picks[i..])
          == exact_position(spans, picks)
    }

    position = try position.checked_mul(span.size())?.checked_add(picks[i] - span.start)
  }

  position
}

fn has_empty(spans: [Span]) -> Bool { spans.any(span => span.size() == 0) }

pub spec fn is_tuple(spans: [Span], picks: [Int]) -> Bool {
  picks.size == spans.size and every i, span in spans { span.start <= picks[i] < span.end }
}

pub spec fn exact_total(spans: [Span]) -> Int {
  claim result >= 0
  claim (result == 0) == any span in spans { span.start == span.end }

  span = spans.first() else return 1
  (span.end - span.start) * exact_total(spans[1..])
}

// How many tuples come before this one in dictionary order.
pub spec fn exact_position(spans: [Span], picks: [Int]) -> Int {
  claim if is_tuple(spans, picks) { 0 <= result < exact_total(spans) }

  if spans.size == 0 or picks.size == 0 { return 0 }
  (picks[0] - spans[0].start) * exact_total(spans[1..]) + exact_position(spans[1..], picks[1..])
}

proof fn only_the_tails_differ(spans: [Span], a: [Int], b: [Int], shared: Int) {
  require 0 <= shared <= spans.size, a.size == spans.size, b.size == spans.size
  require a[..shared] == b[..shared]
  claim exact_position(spans, b) - exact_position(spans, a)
    == exact_position(spans[shared..], b[shared..]) - exact_position(spans[shared..], a[shared..])

  if shared > 0 {
    only_the_tails_differ(spans[1..], a[1..], b[1..], shared - 1)
  }
}

// So a step and a jump that reach the same position reach the same tuple.
pub proof fn each_position_has_one_tuple(spans: [Span], a: [Int], b: [Int]) {
  require is_tuple(spans, a),
    is_tuple(spans, b),
    exact_position(spans, a) == exact_position(spans, b)
  claim a == b

  if spans.size > 0 { each_position_has_one_tuple(spans[1..], a[1..], b[1..]) }
}

// Positions number the tuples in dictionary order.
pub proof fn positions_follow_the_order(spans: [Span], a: [Int], b: [Int]) {
  require is_tuple(spans, a), is_tuple(spans, b)
  claim (exact_position(spans, a) < exact_position(spans, b)) == has_lower_indexes(a, b)
}

// A position depends only on how far each pick is into its span, and on the later spans' sizes.
pub proof fn the_first_size_is_ignored(
  spans: [Span],
  picks: [Int],
  other_spans: [Span],
  other_picks: [Int],
) {
  require picks.size == spans.size, other_spans.size == spans.size, other_picks.size == spans.size
  require every i, span in spans {
    picks[i] - span.start == other_picks[i] - other_spans[i].start
  }

  require every i in 1..spans.size { spans[i].size() == other_spans[i].size() }
  claim exact_position(spans, picks) == exact_position(other_spans, other_picks)
  claim if spans.size > 0 { exact_total(spans[1..]) == exact_total(other_spans[1..]) }

  if spans.size > 0 {
    the_first_size_is_ignored(spans[1..], picks[1..], other_spans[1..], other_picks[1..])
  }
}
