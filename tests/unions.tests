// Checking a union, whose real results are the values that either side holds.
import soundness { Domain, Pair, check_union }
import ./helpers/ranges {
  Range, empty_if_either_is, hull, in_range, nothing, range, ranges, ranges_and_empty, right_union,
}

fn empty_if_right_is(a: Range, b: Range) -> Range {
  if b == nothing { nothing } else { right_union(a, b) }
}

test "a union that gives nothing when a side is empty is unsafe" {
  (top, combinations, escapes) = each((2, 49, 12), (15, 18_769, 272))
  either = check_union(ranges_and_empty(0, top), empty_if_either_is)
  expect either.verdict() == :unsafe and either.escapes.size == escapes
  expect either.combinations_checked == combinations and either.is_complete()

  right = check_union(ranges_and_empty(0, top), empty_if_right_is)
  expect right.escapes.size == escapes / 2 and right.combinations_checked == combinations
}

test "an escape gives both summaries, the answer and a lost value" {
  report = check_union(ranges_and_empty(0, 2), empty_if_either_is)
  lost = report.escapes.first_where(escape => escape.summaries == (nothing, range(2, 2)))
  expect lost is some(escape) and "{escape}" == "([1, 0], [2, 2]) gives [1, 0], which loses 2"
}

test "an escape names the first lost value on its left side, or else on its right" {
  report = check_union(ranges(0, 2), (_, _) => range(1, 1))
  lines = report.escapes.map(escape => "{escape}")
  expect lines.size == 35
  expect lines.has("([2, 2], [0, 0]) gives [1, 1], which loses 2")
  expect lines.has("([0, 2], [2, 2]) gives [1, 1], which loses 0")
  expect lines.has("([1, 1], [0, 2]) gives [1, 1], which loses 0")
  for escape in report.escapes {
    (a, b) = escape.summaries
    in_order = [a, b].flat_map(side => [0, 1, 2].filter(value => in_range(side, value)))
    expect in_order.first_where(value => value != 1) == escape.lost
  }
}

test "a union is inconclusive if no summary holds a value" {
  side = Domain<Int, Range>.new([0, 1, 2], [nothing], in_range)
  expect check_union(side, (a, _) => a).describe()
    == "inconclusive: checked 1 of 1 combinations in full\nno real result was compared"
}

test "the right union is safe and exact" {
  (top, count) = each((2, "49"), (15, "18,769"))
  expect check_union(ranges_and_empty(0, top), right_union).describe()
    == "safe: checked {count} of {count} combinations in full\nprecision lost: 0.0%"
}

test "a union that gives everything is loose, but has to keep a side that meets an empty one" {
  report = check_union(ranges_and_empty(0, 2), (_, _) => range(0, 2))
  expect report.describe(examples: 0) == """
    safe: checked 49 of 49 combinations in full
    loose answers: 28
    precision lost: 26.5%
    """

  expect report.loose
    .map(loose => "{loose}")
    .has("([1, 0], [0, 0]) gives [0, 2], but [0, 0] would do, which rules out 1")
}

type Box = (Range, Range)

fn is_empty(box: Box) -> Bool { box.0 == nothing or box.1 == nothing }

// This forgets the right side's second part.
fn keeps_left_height(a: Box, b: Box) -> Box { (right_union(a.0, b.0), a.1) }

test "a union's sides can have several parts, and each is simplified" (seed: Int) {
  boxes = Pair(ranges_and_empty(0, 2), ranges_and_empty(0, 2))
  right = check_union(boxes, (a, b) => {
    if is_empty(a) { b } else if is_empty(b) { a } else { (hull(a.0, b.0), hull(a.1, b.1)) }
  })

  expect right.verdict() == :safe and right.precision_lost_by_part() == [0.0, 0.0]
  if check_union(boxes, keeps_left_height, 40, seed).escapes.first() is some(first) {
    ((a, b), (x, y)) = (first.summaries, first.lost)
    expect b == (range(x, x), range(y, y))
    expect is_empty(a) or (a.0.low == a.0.high and a.1.low == a.1.high)
  }
}
