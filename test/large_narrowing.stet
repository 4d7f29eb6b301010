// Checks the exact narrowing by x < y for the 528 ranges over 32 values, which takes 74 million
// calls. That's too many for a test.
import soundness { Domain, Pair, check_narrowing }

// Its low and high ends.
type Range = (Int, Int)

fn holds(range: Range, value: Int) -> Bool { range.0 <= value <= range.1 }

fn narrow(given: (Range, Range), outcome: Bool) -> (Range, Range) {
  ((a, b), (c, d)) = given
  if outcome { ((a, min(b, d - 1)), (max(c, a + 1), d)) } else { ((max(a, c), b), (c, min(d, b))) }
}

fn main() -> u8 {
  values = List.filled_by(32, i => i)
  summaries = values.flat_map(low => values[low..].map(high => (low, high)))
  ranges = Domain.new(values, summaries, holds)
  text = check_narrowing(Pair(ranges, ranges), ((x, y)) => [x < y], narrow, 75_000_000).describe()
  Console.print(text)
  expected = """
    safe: checked 557,568 of 557,568 combinations in full
    precision lost: 0.0% (by part: 0.0%, 0.0%)
    """

  if text == expected { 0 } else { 1 }
}
