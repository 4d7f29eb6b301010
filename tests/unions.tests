// Checking a union, whose real results are the values that either side holds.
import soundness { Domain, Pair, TooManyCombinations, check, check_union }
import ./helpers/ranges {
  Range, add, hull, in_range, nothing, range, ranges, ranges_and_empty, sized,
}

fn right_union(a: Range, b: Range) -> Range {
  if a == nothing { b } else if b == nothing { a } else { hull(a, b) }
}

fn empty_if_either_is(a: Range, b: Range) -> Range {
  if a == nothing or b == nothing { nothing } else { hull(a, b) }
}

fn empty_if_right_is(a: Range, b: Range) -> Range {
  if b == nothing { nothing } else { right_union(a, b) }
}

test "a union that gives nothing when a side is empty is unsafe" {
  (top, combinations, escapes) = each((2, 49, 12), (15, 18_769, 272))
  either = check_union(ranges_and_empty(0, top), empty_if_either_is)
  expect either.verdict() == :unsafe and either.escapes.size == escapes
  expect either.combinations_checked == combinations and either.is_complete()

  right = check_union(ranges_and_empty(0, top), empty_if_right_is)
  expect right.escapes.size == escapes / 2 and right.combinations_checked == combinations
}

test "an escape gives both summaries, the answer and a lost value" {
  report = check_union(ranges_and_empty(0, 2), empty_if_either_is)
  lost = report.escapes.first_where(escape => escape.summaries == (nothing, range(2, 2)))
  expect lost is some(escape) and "{escape}" == "([1, 0], [2, 2]) gives [1, 0], which loses 2"
}

test "an escape names the first lost value on its left side, or else on its right" {
  report = check_union(ranges(0, 2), (_, _) => range(1, 1))
  lines = report.escapes.map(escape => "{escape}")
  expect lines.size == 35
  expect lines.has("([2, 2], [0, 0]) gives [1, 1], which loses 2")
  expect lines.has("([0, 2], [2, 2]) gives [1, 1], which loses 0")
  expect lines.has("([1, 1], [0, 2]) gives [1, 1], which loses 0")
  for escape in report.escapes {
    (a, b) = escape.summaries
    in_order = [a, b].flat_map(side => [0, 1, 2].filter(value => in_range(side, value)))
    expect in_order.first_where(value => value != 1) == escape.lost
  }
}

test "a union is inconclusive if no summary holds a value" {
  side = Domain<Int, Range>.new([0, 1, 2], [nothing], in_range)
  expect check_union(side, (a, _) => a).describe()
    == "inconclusive: checked 1 of 1 combinations in full\nno real result was compared"
}

test "the right union is safe and exact" {
  (top, count) = each((2, "49"), (15, "18,769"))
  expect check_union(ranges_and_empty(0, top), right_union).describe()
    == "safe: checked {count} of {count} combinations in full\nprecision lost: 0.0%"
}

test "a union that gives everything is loose, but has to keep a side that meets an empty one" {
  report = check_union(ranges_and_empty(0, 2), (_, _) => range(0, 2))
  expect report.describe(examples: 0) == """
    safe: checked 49 of 49 combinations in full
    loose answers: 28
    precision lost: 26.5%
    """

  expect report.loose
    .map(loose => "{loose}")
    .has("([1, 0], [0, 0]) gives [0, 2], but [0, 0] would do, which rules out 1")
}

test "each value of each side takes one call of the budget" {
  expect check_union(ranges_and_empty(0, 15), right_union, 242_352).verdict() == :inconclusive
  expect check_union(ranges_and_empty(0, 15), right_union, 242_353).verdict() == :safe
}

fn widens_zero(a: Range, b: Range) -> Range {
  if a == range(0, 0) and b == a { range(0, 2) } else { hull(a, b) }
}

test "a union's budget goes to safety first, and then to vaguer inputs" {
  expect check_union(ranges(0, 2), widens_zero, 155).verdict() == :inconclusive
  for budget in [156, 227] {
    short = check_union(ranges(0, 2), widens_zero, budget)
    expect short.verdict() == :safe
    expect short.describe().ends_with("\nnot every vaguer input was tried")
  }

  report = check_union(ranges(0, 2), widens_zero, 228)
  expect report.results_held == 120
  expect report.describe() == """
    safe: checked 36 of 36 combinations in full
    loose answers: 1
      ([0, 0], [0, 0]) gives [0, 2], but [0, 0] would do, which rules out 1
    vaguer inputs with sharper outputs: 2
      ([0, 0], [0, 0]) gives [0, 2], but the vaguer ([0, 1], [0, 0]) gives [0, 1], which rules out 2
      ([0, 0], [0, 0]) gives [0, 2], but the vaguer ([0, 0], [0, 1]) gives [0, 1], which rules out 2
    precision lost: 2.2%
    """
}

test "a sample's first escape is simplified to the lost value, beside the empty side" (seed: Int) {
  report = check_union(ranges_and_empty(0, 5), empty_if_either_is, each(20, 200, 2000), seed)
  if report.escapes.first() is some(first) {
    point = range(first.lost, first.lost)
    expect first.summaries == (nothing, point) or first.summaries == (point, nothing)
  }
}

// This is right if a side is empty, and otherwise loses the greatest value.
fn drops_top(a: Range, b: Range) -> Range {
  if a == nothing or b == nothing { return right_union(a, b) }
  range(min(a.low, b.low), max(a.high, b.high) - 1)
}

test "a late escape is simplified in full, and a side without the lost value keeps its first" {
  side = ranges_and_empty(0, 7)
  var firsts = List<(Range, Range)>()
  for budget in 20..400 {
    report = check_union(side, drops_top, budget, budget)
    first = report.escapes.first() else continue
    (a, b) = first.summaries
    expect a.low == a.high and b.low == b.high and max(a.high, b.high) == first.lost
    expect first.answer == drops_top(a, b)
    firsts.push((a, b))
  }

  expect firsts.any(((a, b)) => a.low < b.low) and firsts.any(((a, b)) => a.low > b.low)
  expect firsts.any(((a, b)) => a == b)
}

type Box = (Range, Range)

fn is_empty(box: Box) -> Bool { box.0 == nothing or box.1 == nothing }

// This forgets the right side's second part.
fn keeps_left_height(a: Box, b: Box) -> Box { (right_union(a.0, b.0), a.1) }

test "a union's sides can have several parts, and each is simplified" (seed: Int) {
  boxes = Pair(ranges_and_empty(0, 2), ranges_and_empty(0, 2))
  right = check_union(boxes, (a, b) => {
    if is_empty(a) { b } else if is_empty(b) { a } else { (hull(a.0, b.0), hull(a.1, b.1)) }
  })

  expect right.verdict() == :safe and right.precision_lost_by_part() == [0.0, 0.0]
  if check_union(boxes, keeps_left_height, 40, seed).escapes.first() is some(first) {
    ((a, b), (x, y)) = (first.summaries, first.lost)
    expect b == (range(x, x), range(y, y))
    expect is_empty(a) or (a.0.low == a.0.high and a.1.low == a.1.high)
  }
}

test "a union's values add up, so it's only refused from 2^62 on a side" {
  byte = Domain.new(List.filled_by(256, i => i), [range(0, 255)], in_range)
  three = Pair(byte, Pair(byte, byte))
  seven = Pair(byte, Pair(three, three))
  (under, at) = (List.filled(63, 0), List.filled(64, 0))
  most = Pair(seven, Domain.new(under, [range(0, 0)], in_range))
  expect check_union(most, (a, _) => a, 100).verdict() == :inconclusive
  too_many = Pair(seven, Domain.new(at, [range(0, 0)], in_range))
  expect check_union(too_many, (_, _) => panic("it was called")) fails TooManyCombinations {}
}

test "a union is refused from 2^63 pairs of summaries, and no sooner" {
  three = Pair(sized(1, 256), Pair(sized(1, 256), sized(1, 256)))
  most = check_union(Pair(three, sized(1, 181)), (a, _) => a, 100)
  expect most.verdict() == :inconclusive and most.combinations == 9_221_401_712_017_801_216
  too_many = Pair(three, sized(1, 182))
  expect check_union(too_many, (_, _) => panic("it was called"), 100) fails TooManyCombinations {}
}

test "adding an empty range rightly gives nothing" {
  side = ranges_and_empty(0, 2)
  report = check(
    Pair(side, side),
    side,
    ((x, y)) => [x + y],
    ((a, b)) => {
      if a == nothing or b == nothing { nothing } else { add(a, b) }
    },
  )

  expect report.verdict() == :safe and report.combinations_checked == 49
  expect report.loose.is_empty()
}
