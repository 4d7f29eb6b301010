// The union in README.md.
import soundness { Domain, check_union }

data Range { low: Int, high: Int }

const empty = Range { low: 1, high: 0 }

fn holds(range: Range, value: Int) -> Bool { range.low <= value <= range.high }

fn union(a: Range, b: Range) -> Range {
  if a == empty { return b }
  if b == empty { return a }
  Range { low: min(a.low, b.low), high: max(a.high, b.high) }
}

test "a union keeps every value of either side" {
  values = [0, 1, 2]
  summaries = values.flat_map(low => values[low..].map(high => Range { low, high }))
  ranges = Domain<Int, Range>.new(values, summaries + [empty], holds)
  report = check_union(ranges, union)
  expect report.verdict() == :safe and report.loose.is_empty()
}
