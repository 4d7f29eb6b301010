// Checking a union, whose real results are the values that either side holds.
import soundness { Domain, Pair, check, check_union }
import ./ranges { Range, add, hull, in_range, range }

const nothing = range(1, 0)

// The ranges over 0 to `top`, and one that holds nothing.
fn with_empty(top: Int) -> Domain<Int, Range> {
  values = List.filled_by(top + 1, i => i)
  summaries = values.flat_map(low => values[low..].map(high => range(low, high)))
  Domain.new(values, summaries + [nothing], in_range)
}

fn right_union(a: Range, b: Range) -> Range {
  if a == nothing { b } else if b == nothing { a } else { hull(a, b) }
}

fn empty_if_either_is(a: Range, b: Range) -> Range {
  if a == nothing or b == nothing { nothing } else { hull(a, b) }
}

fn empty_if_right_is(a: Range, b: Range) -> Range {
  if b == nothing { nothing } else { right_union(a, b) }
}

test "a union that gives nothing when a side is empty is unsafe" {
  (top, combinations, escapes) = each((2, 49, 12), (15, 18_769, 272))
  either = check_union(with_empty(top), empty_if_either_is)
  expect either.verdict() == :unsafe and either.escapes.size == escapes
  expect either.combinations_checked == combinations and either.is_complete()

  right = check_union(with_empty(top), empty_if_right_is)
  expect right.escapes.size == escapes / 2 and right.combinations_checked == combinations
}

test "an escape gives both summaries, the answer and a lost value" {
  report = check_union(with_empty(2), empty_if_either_is)
  lost = report.escapes.first_where(escape => escape.summaries == (nothing, range(2, 2)))
  expect lost is some(escape) and "{escape}" == "([1, 0], [2, 2]) gives [1, 0], which loses 2"
}

test "the right union is safe and exact" {
  (top, count) = each((2, "49"), (15, "18,769"))
  expect check_union(with_empty(top), right_union).describe()
    == "safe: checked {count} of {count} combinations in full\nprecision lost: 0.0%"
}

test "a union that gives everything is loose, but has to keep a side that meets an empty one" {
  report = check_union(with_empty(2), (_, _) => range(0, 2))
  expect report.describe(examples: 0) == """
    safe: checked 49 of 49 combinations in full
    loose answers: 28
    precision lost: 26.5%
    """

  expect report.loose
    .map(loose => "{loose}")
    .has("([1, 0], [0, 0]) gives [0, 2], but [0, 0] would do, which rules out 1")
}

test "adding an empty range rightly gives nothing" {
  side = with_empty(2)
  report = check(
    Pair(side, side),
    side,
    ((x, y)) => [x + y],
    ((a, b)) => {
      if a == nothing or b == nothing { nothing } else { add(a, b) }
    },
  )

  expect report.verdict() == :safe and report.combinations_checked == 49
  expect report.loose.is_empty()
}
