// Checks the exact narrowing by x < y for the 528 ranges over 32 values, which takes 74 million
// calls. That's too many for a test.
import soundness { Domain, Pair, check_narrowing }

data Range { low: Int, high: Int }

fn between(low: Int, high: Int) -> Range { Range { low, high } }
fn holds(range: Range, value: Int) -> Bool { range.low <= value <= range.high }

fn narrow(given: (Range, Range), outcome: Bool) -> (Range, Range) {
  (x, y) = given
  if outcome {
    (between(x.low, min(x.high, y.high - 1)), between(max(y.low, x.low + 1), y.high))
  } else {
    (between(max(x.low, y.low), x.high), between(y.low, min(y.high, x.high)))
  }
}

fn main() -> u8 {
  values = List.filled_by(32, i => i)
  summaries = values.flat_map(low => values[low..].map(high => between(low, high)))
  ranges = Domain.new(values, summaries, holds)
  text = check_narrowing(Pair(ranges, ranges), ((x, y)) => [x < y], narrow, 75_000_000).describe()
  Console.print(text)
  expected = """
    safe: checked 557,568 of 557,568 combinations in full
    precision lost: 0.0% (by part: 0.0%, 0.0%)
    """

  if text == expected { 0 } else { 1 }
}
