// Runs the cases that its arguments name, which are too large for tests.
//
// They share one program because `stet prove` proves the package again for each program, and only
// can if that program uses every kind of check.
import random
import soundness { Domain, Pair, check, check_narrowing, check_union }
import tasks

type Case = narrowing | union | few_values | upper_bounds | wrapping_ranges

const ten_seconds = tasks.Limits { cpu: :total(10s) }

data Range { low: Int, high: Int }

fn between(low: Int, high: Int) -> Range { Range { low, high } }
fn holds(range: Range, value: Int) -> Bool { range.low <= value <= range.high }

fn is_within(narrow: Range, wide: Range) -> Bool {
  wide.low <= narrow.low and narrow.high <= wide.high
}

fn span(low: Int, high: Int) -> List<Int> { List.filled_by(high - low + 1, i => low + i) }

fn all_ranges(low: Int, high: Int) -> List<Range> {
  span(low, high).flat_map(a => span(a, high).map(b => between(a, b)))
}

fn shuffled(take values: List<Int>) -> List<Int> {
  var rng = random.new(0)
  rng.shuffle(edit values)
  values
}

fn expect_text(text: Str, expected: Str) {
  Console.print(text)
  if text != expected { panic("expected {expected}") }
}

fn expect_exact(text: Str, combinations: Int) {
  count = combinations.with_commas()
  expect_text(text, "safe: checked {count} of {count} combinations in full\nprecision lost: 0.0%")
}

fn narrow(given: (Range, Range), outcome: Bool) -> (Range, Range) {
  (x, y) = given
  if outcome {
    (between(x.low, min(x.high, y.high - 1)), between(max(y.low, x.low + 1), y.high))
  } else {
    (between(max(x.low, y.low), x.high), between(y.low, min(y.high, x.high)))
  }
}

// The exact narrowing by x < y, for the 528 ranges over 32 values, takes 74 million calls.
fn narrowing() {
  ranges = Domain.new(span(0, 31), all_ranges(0, 31), holds)
  text = check_narrowing(Pair(ranges, ranges), ((x, y)) => [x < y], narrow, 75_000_000).describe()
  expected = """
    safe: checked 557,568 of 557,568 combinations in full
    precision lost: 0.0% (by part: 0.0%, 0.0%)
    """

  expect_text(text, expected)
}

fn unite(a: Range, b: Range) -> Range {
  if a.low > a.high { return b }
  if b.low > b.high { return a }
  between(min(a.low, b.low), max(a.high, b.high))
}

// The exact union, for the ranges over 48 values and an empty one, takes 53 million calls.
fn union() {
  ranges = Domain.new(span(0, 47), all_ranges(0, 47) + [between(1, 0)], holds)
  expect_exact(check_union(ranges, unite, 55_000_000).describe(), 1177 * 1177)
}

fn check_identity(domain: Domain<Int, Range>, budget: Size) -> Text {
  check(domain, domain, x => [x], a => a, budget).describe()
}

// The summaries are all the ranges with their ends from the first value to the last.
fn few_values() {
  universes: List<List<Int>> = [[-128, 0, 127], [-128, -1, 0, 1, 127], [-64, 0, 63]]
  for values in universes {
    summaries = all_ranges(values[0], values[values.size - 1])
    for has_order in [false, true] {
      text = tasks.isolated(limits: ten_seconds, () => {
        ranges = if has_order {
          Domain.new(values, summaries, holds, is_within)
        } else {
          Domain.new(values, summaries, holds)
        }

        check_identity(ranges, 1000)
      })

      // A finding would add lines.
      Console.print(text)
      if not (text.starts_with("inconclusive") and text.lines().size == 2) {
        panic("expected no finding")
      }
    }
  }
}

fn upper_bounds() {
  upward = span(0, 4095)
  summaries = upward.map(high => between(0, high))
  for values in [upward, upward.reversed(), shuffled(upward)] {
    text = tasks.isolated(limits: ten_seconds, () => {
      check_identity(Domain.new(values, summaries, holds), 9_000_000)
    })

    expect_exact(text, 4096)
  }
}

fn holds_wrapping(range: Range, value: Int) -> Bool {
  if range.low <= range.high {
    holds(range, value)
  } else {
    value >= range.low or value <= range.high
  }
}

fn add_seven(byte: Int) -> Int { (byte + 7) % 256 }

fn time_wrapping(values: [Int]) -> Duration {
  summaries = span(0, 255).flat_map(low => span(0, 255).map(high => between(low, high)))
  ranges = Domain.new(values, summaries, holds_wrapping)
  start = Clock.monotonic()
  report = check(
    ranges,
    ranges,
    x => [add_seven(x)],
    a => between(add_seven(a.low), add_seven(a.high)),
    9_000_000,
  )
  taken = Clock.monotonic() - start
  Console.print("the values that start with {values[0]} took {taken}")
  expect_exact(report.describe(), 65_536)
  taken
}

fn wrapping_ranges() {
  upward = span(0, 255)
  limit = time_wrapping(shuffled(upward)) * 2
  for values in [upward, upward.reversed()] {
    if time_wrapping(values) > limit { panic("that's over twice as long as shuffled values took") }
  }
}

fn main() {
  for name in Env.args() {
    Console.print("{name}:")
    case = Case.from_name("{name}") else panic("there's no such case")
    match case {
      :narrowing => narrowing()
      :union => union()
      :few_values => few_values()
      :upper_bounds => upper_bounds()
      :wrapping_ranges => wrapping_ranges()
    }
  }
}
