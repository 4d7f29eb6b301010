// Ranges of integers, which most of the tests use as their summaries.
import soundness { Domain }

// It's empty if low is above high.
pub data Range { low: Int, high: Int }

Range is Shown {
  fn text(self) -> Text { "[{@low}, {@high}]" }
}

pub fn range(low: Int, high: Int) -> Range { Range { low, high } }

pub fn in_range(bounds: Range, value: Int) -> Bool { bounds.low <= value <= bounds.high }

pub type Two = (Range, Range)

pub const nothing = range(1, 0)

pub fn is_within(narrow: Range, wide: Range) -> Bool {
  wide.low <= narrow.low and narrow.high <= wide.high
}

// The integers from low to high.
pub fn span(low: Int, high: Int) -> List<Int> { List.filled_by(high - low + 1, i => low + i) }

// Each range of those that isn't empty, by low end and then by high end.
pub fn all_ranges(low: Int, high: Int) -> List<Range> {
  span(low, high).flat_map(a => span(a, high).map(b => range(a, b)))
}

pub fn ranges(low: Int, high: Int) -> Domain<Int, Range> {
  Domain.new(span(low, high), all_ranges(low, high), in_range)
}

pub fn ranges_and_empty(low: Int, high: Int) -> Domain<Int, Range> {
  Domain.new(span(low, high), all_ranges(low, high) + [nothing], in_range)
}

// That many values from 0 up, and that many summaries, which each hold them all.
pub fn sized(values: Int, summaries: Int) -> Domain<Int, Range> {
  Domain.new(span(0, values - 1), span(1, summaries).map(i => range(0, values - 1 + i)), in_range)
}

// That many values from 0 up, and just the range of them all.
pub fn one_range(size: Int) -> Domain<Int, Range> {
  Domain.new(span(0, size - 1), [range(0, size - 1)], in_range)
}

pub fn negate(a: Range) -> Range { range(-a.high, -a.low) }

pub fn add(a: Range, b: Range) -> Range { range(a.low + b.low, a.high + b.high) }

pub fn hull(a: Range, b: Range) -> Range { range(min(a.low, b.low), max(a.high, b.high)) }

// The exact narrowing by x < y.
pub fn narrow_less(given: Two, outcome: Bool) -> Two {
  (x, y) = given
  if outcome {
    (range(x.low, min(x.high, y.high - 1)), range(max(y.low, x.low + 1), y.high))
  } else {
    (range(max(x.low, y.low), x.high), range(y.low, min(y.high, x.high)))
  }
}

// When x < y is false, this narrows as if x > y.
pub fn forgets_ties(given: Two, outcome: Bool) -> Two {
  if outcome { return narrow_less(given, true) }
  (y, x) = narrow_less((given.1, given.0), true)
  (x, y)
}

pub fn right_union(a: Range, b: Range) -> Range {
  if a == nothing { b } else if b == nothing { a } else { hull(a, b) }
}

// Like an addition, this gives nothing if a side is empty, which is wrong for a union.
pub fn empty_if_either_is(a: Range, b: Range) -> Range {
  if a == nothing or b == nothing { nothing } else { hull(a, b) }
}

// Many of these 465 ranges hold the same values, so each has many vaguer ones.
pub fn crowded() -> Domain<Int, Range> { Domain.new([6, 12, 18, 24], all_ranges(0, 29), in_range) }

pub fn wrong_at_six(a: Range) -> Range {
  if a == range(6, 6) { range(7, 7) } else { a }
}

// Two summaries, over the 256 values of a byte.
pub fn byte() -> Domain<Int, Range> {
  Domain.new(List.filled_by(256, i => i), [range(0, 0), range(0, 255)], in_range)
}
