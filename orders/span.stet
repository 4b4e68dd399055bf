// Spans, which mark off a run of equal items or one of a product's lists.

// A range of indexes.
pub data Span { start: Int, end: Int } where 0 <= start <= end

pub fn Span.size(self) -> Int { @end - @start }

// Where the first `count` spans end, in a list of them that starts at `first`.
pub spec fn boundary(spans: [Span], first: Int, count: Int) -> Int {
  if 0 < count <= spans.size { spans[count - 1].end } else { first }
}
