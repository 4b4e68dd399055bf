// Dictionary order on lists of indexes, in two forms. `is_later` goes by the items that they stand
// for, and `has_lower_indexes` by the indexes alone.

import ./runs { Runs }

// How many picks two lists share before they differ.
pub spec fn shared_length(a: [Int], b: [Int]) -> Int {
  claim 0 <= result <= min(a.size, b.size) and a[..result] == b[..result]
  claim result == a.size or result == b.size or a[result] != b[result]

  if a.size == 0 or b.size == 0 or a[0] != b[0] { 0 } else { 1 + shared_length(a[1..], b[1..]) }
}

// Whether `b` is later than `a` in dictionary order, and not just by a swap of equal items.
pub spec fn is_later(runs: Runs, a: [Int], b: [Int]) -> Bool {
  any slot in 0..b.size { is_later_at(runs, a, b, slot) }
}

// The two agree before `slot`, and there `a` has ended or `b` has a greater item.
pub spec fn is_later_at(runs: Runs, a: [Int], b: [Int], slot: Int) -> Bool {
  0 <= slot <= a.size
    and slot < b.size
    and a[..slot] == b[..slot]
    and (slot == a.size or (0 <= a[slot] < runs.ends.size and b[slot] >= runs.ends[a[slot]]))
}

// Dictionary order on the indexes themselves. Unlike `is_later`, it puts the first of two equal
// items first, since choosing the second would skip the arrangements that have both.
pub spec fn has_lower_indexes(a: [Int], b: [Int]) -> Bool {
  any slot in 0..min(a.size + 1, b.size) {
    a[..slot] == b[..slot] and (slot == a.size or a[slot] < b[slot])
  }
}
