// The part of a sequence that a cursor keeps to, and how it's divided into shares.

// The positions from `start` up to, but not including, `end`.
pub data Bounds { start: Int, end: Int } where 0 <= start <= end

pub fn Bounds.has_range(self, start: Int, end: Int) -> Bool { @start <= start <= end <= @end }

// Returns one of `count` consecutive ranges that fill these bounds, with the larger ones first.
pub fn Bounds.share(self, index: Int, count: Int) -> Bounds {
  require 0 <= index < count
  claim result.is_share_of(self, index, count)
  claim @has_range(result.start, result.end)

  Bounds { start: @share_start(index, count), end: @share_start(index + 1, count) }
}

// Dividing first keeps every step within the bounds, so nothing overflows.
fn Bounds.share_start(self, index: Int, count: Int) -> Int {
  size = @end - @start
  @start + index * (size / count) + min(index, size % count)
}

// Whether it starts after all the earlier shares, and has its own size.
pub spec fn Bounds.is_share_of(self, whole: Bounds, index: Int, count: Int) -> Bool {
  size = whole.end - whole.start
  @start == whole.start + size_of_shares(size, count, index)
    and @end == whole.start + size_of_shares(size, count, index + 1)
}

// How many positions the first few shares have in all. What's left over from an even split goes to
// the first shares, one each.
pub spec fn size_of_shares(size: Int, count: Int, shares: Int) -> Int {
  claim if size >= 0 and 0 <= shares <= count and count > 0 {
    result == shares * (size / count) + min(shares, size % count)
  }

  if shares <= 0 or count <= 0 { return 0 }
  size_of_shares(size, count, shares - 1) + size / count + Int(shares <= size % count)
}

// No position is left out or shared twice, and the work is even.
pub proof fn shares_are_even(whole: Bounds, count: Int, earlier: Int, later: Int) {
  require 0 <= earlier < later < count

  spec a = whole.share(earlier, count)
  spec b = whole.share(later, count)
  claim whole.share(0, count).start == whole.start
    and whole.share(count - 1, count).end == whole.end
  claim if later == earlier + 1 { a.end == b.start }
  claim 0 <= (a.end - a.start) - (b.end - b.start) <= 1
}
