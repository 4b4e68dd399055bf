// The part of a sequence that a cursor keeps to. A cursor that was never narrowed stores none,
// since its total may overflow or be slow to count.

// The positions from `start` up to, but not including, `end`.
pub data Bounds { start: Int, end: Int } where 0 <= start <= end

// What a range has to fit in when the total overflows.
pub const widest = Bounds { start: 0, end: Int.max_value() }

pub fn Bounds.has_range(self, start: Int, end: Int) -> Bool { @start <= start <= end <= @end }

// Whether a cursor may stand here, if the sequence is long enough. At the end, it's finished.
pub fn allows(narrowed_to: Bounds?, position: Int) -> Bool {
  (narrowed_to else widest).has_range(position, position)
}

pub fn ends_at(narrowed_to: Bounds?, position: Int?) -> Bool {
  narrowed_to is some(bounds) and position == bounds.end
}

// Returns one of `count` consecutive ranges that fill these bounds, with the larger ones first.
pub fn Bounds.share(self, index: Int, count: Int) -> Bounds {
  require 0 <= index < count
  claim result.is_share_of(self, index, count)
  claim @has_range(result.start, result.end)

  Bounds { start: @share_start(index, count), end: @share_start(index + 1, count) }
}

// Dividing first keeps every step within the bounds, so nothing overflows.
fn Bounds.share_start(self, index: Int, count: Int) -> Int {
  size = @end - @start
  @start + index * (size / count) + min(index, size % count)
}

// Whether it starts after all the earlier shares, and has its own size.
pub spec fn Bounds.is_share_of(self, whole: Bounds, index: Int, count: Int) -> Bool {
  size = whole.end - whole.start
  @start == whole.start + size_of_shares(size, count, index)
    and @end == whole.start + size_of_shares(size, count, index + 1)
}

// How many positions the first few shares have in all. What's left over from an even split goes to
// the first shares, one each.
pub spec fn size_of_shares(size: Int, count: Int, shares: Int) -> Int {
  claim if size >= 0 and 0 <= shares <= count and count > 0 {
    result == shares * (size / count) + min(shares, size % count)
  }

  if shares <= 0 or count <= 0 { return 0 }
  size_of_shares(size, count, shares - 1) + size / count + Int(shares <= size % count)
}

// No position is left out or shared twice, and the work is even.
pub proof fn shares_are_even(whole: Bounds, count: Int, earlier: Int, later: Int) {
  require 0 <= earlier < later < count

  spec a = whole.share(earlier, count)
  spec b = whole.share(later, count)
  claim whole.share(0, count).start == whole.start
    and whole.share(count - 1, count).end == whole.end
  claim if later == earlier + 1 { a.end == b.start }
  claim 0 <= (a.end - a.start) - (b.end - b.start) <= 1
}
