// The narrowing in README.md.
import soundness { Domain, Pair, check_narrowing }

data Range { low: Int, high: Int }

fn holds(range: Range, value: Int) -> Bool { range.low <= value <= range.high }

// What's known of x and y in each branch of `if x < y`.
fn narrow_less(given: (Range, Range), outcome: Bool) -> (Range, Range) {
  (x, y) = given
  if outcome {
    (Range { ..x, high: min(x.high, y.high - 1) }, Range { ..y, low: max(y.low, x.low + 1) })
  } else {
    (Range { ..x, low: max(x.low, y.low) }, Range { ..y, high: min(y.high, x.high) })
  }
}

test "neither branch of x < y drops an input that can take it" {
  values = [0, 1, 2]
  var summaries = values.flat_map(low => values[low..].map(high => Range { low, high }))

  // Supply a summary that holds nothing, so that an overlooked impossible branch is called loose.
  summaries.push(Range { low: 1, high: 0 })
  ranges = Domain<Int, Range>.new(values, summaries, holds)
  report = check_narrowing(Pair(ranges, ranges), ((x, y)) => [x < y], narrow_less)
  expect report.verdict() == :safe and report.loose.is_empty()
}
