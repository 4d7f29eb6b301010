// A report's text.
import soundness { check }
import ./helpers/ranges { Range, range, ranges }

fn careless(a: Range) -> Range {
  if a == range(1, 1) { range(0, 2) } else { range(a.low, a.low) }
}

test "a description gives each kind of finding" {
  expect check(ranges(1, 2), ranges(0, 2), x => [x], careless).describe() == """
    unsafe: checked 3 of 3 combinations in full
    escaped results: 1
      [1, 2] gives [1, 1], but 2 really gives 2
    loose answers: 1
      [1, 1] gives [0, 2], but [1, 1] would do, which rules out 0
    vaguer inputs with sharper outputs: 2
      [1, 1] gives [0, 2], but the vaguer [1, 2] gives [1, 1], which rules out 0
      [2, 2] gives [2, 2], but the vaguer [1, 2] gives [1, 1], which rules out 2
    precision lost: 50.0%
    """
}

test "a description counts every finding, and shows only as many as it's asked to" {
  expect check(ranges(0, 2), ranges(0, 2), x => [x], _ => range(9, 9)).describe(examples: 1) == """
    unsafe: checked 6 of 6 combinations in full
    escaped results: 6
      [0, 0] gives [9, 9], but 0 really gives 0
    """
}

test "a description shows three findings of a kind by default" {
  report = check(ranges(0, 2), ranges(0, 2), x => [x], _ => range(9, 9))
  expect report.escapes.size == 6 and report.describe() == report.describe(examples: 3)
}

test "a description says why a check is inconclusive" {
  expect check(ranges(0, 0), ranges(0, 0), _ => [], _ => range(1, 0)).describe()
    == "inconclusive: checked 1 of 1 combinations in full\nno real result was compared"

  expect check(ranges(0, 0), ranges(0, 0), x => [x, x], a => a, budget: 0).describe()
    == "inconclusive: checked 0 of 1 combinations in full\nno real result was compared"
}
