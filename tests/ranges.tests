// Ranges of integers, which most of the tests use as their summaries.
import soundness { Domain }

// It's empty if low is above high.
pub data Range { low: Int, high: Int }

Range is Shown {
  fn text(self) -> Text { "[{@low}, {@high}]" }
}

pub fn range(low: Int, high: Int) -> Range { Range { low, high } }

pub fn in_range(bounds: Range, value: Int) -> Bool { bounds.low <= value <= bounds.high }

// The integers from low to high, and each range of them that isn't empty.
pub fn ranges(low: Int, high: Int) -> Domain<Int, Range> {
  values = List.filled_by(high - low + 1, offset => low + offset)
  summaries = values.flat_map(a => values.filter(b => a <= b).map(b => range(a, b)))
  Domain.new(values, summaries, in_range)
}

pub fn negate(a: Range) -> Range { range(-a.high, -a.low) }

pub fn add(a: Range, b: Range) -> Range { range(a.low + b.low, a.high + b.high) }

pub fn hull(a: Range, b: Range) -> Range { range(min(a.low, b.low), max(a.high, b.high)) }
