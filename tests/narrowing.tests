// Narrowing summaries by a condition.
import soundness { Domain, NarrowingReport, Pair, check_narrowing }
import ./helpers/ranges {
  Range, Two, forgets_ties, in_range, narrow_less, range, ranges, ranges_and_empty,
}

// Checks a narrowing by x < y, for the ranges over 0 to 2.
fn check_less(narrow: fn(Two, Bool) -> Two) -> NarrowingReport<(Int, Int), Two> {
  check_narrowing(Pair(ranges(0, 2), ranges(0, 2)), ((x, y)) => [x < y], narrow)
}

test "an input that a branch drops is an escape, which ends with its outcome" {
  report = check_less(forgets_ties)
  expect report.verdict() == :unsafe and report.escapes.size == 25
  expect report.escapes.all(escape => not escape.outcome)
  expect report.escapes
    .map(escape => "{escape}")
    .has("([0, 1], [0, 0]) when false gives ([1, 1], [0, 0]), but (0, 0) really gives false")
}

test "a part that's never narrowed is loose, unless the other part is empty" {
  report = check_less((given, outcome) => (narrow_less(given, outcome).0, given.1))
  expect report.describe(examples: 0) == """
    safe: checked 72 of 72 combinations in full
    loose answers: 16
    precision lost: 11.4% (by part: 0.0%, 20.4%)
    """

  expect report.loose
    .map(loose => "{loose}")
    .has(
      "([0, 0], [0, 1]) when true gives ([0, 0], [0, 1]), but ([0, 0], [1, 1]) would do"
        + ", which rules out (0, 0)"
    )

  expect not report.loose.any(each => each.outcome and each.summaries == (range(2, 2), range(0, 1)))
}

test "an input can have neither outcome, and an impossible branch is loose beside an empty range" {
  report =
    check_narrowing(ranges_and_empty(0, 2), x => if x == 0 { [] } else { [x == 2] }, (a, _) => a)
  expect report.describe(examples: 0) == """
    safe: checked 14 of 14 combinations in full
    loose answers: 10
    precision lost: 65.0%
    """

  expect report.loose
    .map(loose => "{loose}")
    .has("[0, 1] when true gives [0, 1], but [1, 0] would do, which rules out 0")
}

test "an input can have both outcomes, and one that's listed twice counts once" {
  report = check_narrowing(ranges(0, 2), _ => [true, false, true], (a, _) => a)
  expect report.verdict() == :safe and report.loose.is_empty()
  expect (report.results_held, report.held_when_true, report.held_when_false) == (20, 10, 10)
}

test "a narrowing is inconclusive if one outcome never occurred" {
  missing = each(true, false)
  report = check_narrowing(
    ranges(0, 2),
    x => [(x == 5) == missing],
    (a, outcome) => if outcome == missing { range(1, 0) } else { a },
  )
  expect report.describe() == """
    inconclusive: checked 12 of 12 combinations in full
    the condition was never {missing}
    precision lost: 0.0%
    """
}

test "if neither outcome occurred, no real result was compared" {
  expect check_narrowing(ranges(0, 2), _ => [], (_, _) => range(1, 0)).describe()
    == "inconclusive: checked 12 of 12 combinations in full\nno real result was compared"
}

test "a sample or an unsafe check doesn't say that an outcome never occurred" (seed: Int) {
  sample = check_narrowing(ranges(0, 2), _ => [false], (a, _) => a, 31, seed)
  expect sample.verdict() == :inconclusive and not sample.describe().contains("never")

  // Only the inputs that are dropped can be true.
  unsafe = check_narrowing(ranges(0, 2), x => [x == 2], (_, _) => range(0, 1))
  expect unsafe.verdict() == :unsafe and not unsafe.describe().contains("never")
}

test "a reversal gives its outcome once, and the one when true comes first" {
  inputs = Domain<Int, Range>.new([0, 1], [range(0, 0), range(0, 1)], in_range)
  report = check_narrowing(inputs, _ => [], (a, _) => range(a.high, 1))
  expect report.reversals.map(each => "{each}") == [
    "[0, 0] when true gives [0, 1], but the vaguer [0, 1] gives [1, 1], which rules out 0",
    "[0, 0] when false gives [0, 1], but the vaguer [0, 1] gives [1, 1], which rules out 0",
  ]
}
