// Makes domains with a few values and up to 32,896 summaries, which is too many for a test. Each
// has to be made and checked within 10 seconds.
import soundness { Domain, check }
import tasks

data Range { low: Int, high: Int }

fn holds(range: Range, value: Int) -> Bool { range.low <= value <= range.high }

fn is_within(narrow: Range, wide: Range) -> Bool {
  wide.low <= narrow.low and narrow.high <= wide.high
}

// The summaries are all the ranges with their ends from the first value to the last.
fn finds_nothing(values: [Int], has_order: Bool) -> Bool {
  ends = List.filled_by(values[values.size - 1] - values[0] + 1, i => values[0] + i)
  summaries =
    ends.flat_map(low => ends.filter(high => low <= high).map(high => Range { low, high }))
  ranges = if has_order {
    Domain.new(values, summaries, holds, is_within)
  } else {
    Domain.new(values, summaries, holds)
  }

  report = check(ranges, ranges, x => [x], a => a, 1000)
  report.verdict() == :inconclusive and report.loose.is_empty() and report.reversals.is_empty()
}

fn main() -> u8 {
  universes: List<List<Int>> = [[-128, 0, 127], [-128, -1, 0, 1, 127], [-64, 0, 63]]
  for values in universes {
    for has_order in [false, true] {
      Console.print("the values {values}, with an order: {has_order}")
      limits = tasks.Limits { cpu: :total(10s) }
      if not tasks.isolated(limits: limits, () => finds_nothing(values, has_order)) { return 1 }
    }
  }

  0
}
