// Simplifying a sample's first escape.
import soundness { Domain, Pair, Report, check, check_narrowing, check_union }
import ./helpers/calls { Calls, Counter, calls_made, counted }
import ./helpers/ranges {
  Range, Two, add, all_ranges, empty_if_either_is, forgets_ties, in_range, nothing, range, ranges,
  ranges_and_empty, right_union, span,
}

with Calls = Counter {}

test "a narrowing's first escape is simplified, and keeps its outcome" {
  set_time_limit(120s)
  side = ranges_and_empty(0, 63)
  report = check_narrowing(Pair(side, side), ((x, y)) => [x < y], forgets_ties)
  expect "{report.escapes[0]}"
    == "([49, 49], [49, 49]) when false gives ([50, 49], [49, 48]), but (49, 49) really gives false"

  expect (report.escapes.size, report.combinations_checked) == (498, 2077)
  expect report.escapes[1].summaries == (range(27, 38), range(33, 33))
}

test "an input is left as it was if the result needs its width to escape" {
  side = ranges(0, 63)
  report = check(
    Pair(side, side),
    side,
    ((x, y)) => [x - y],
    ((a, b)) => range(a.low - b.low, a.high - b.high),
    budget: 102,
  )

  first = "([25, 25], [35, 59]) gives [-10, -34], but (25, 50) really gives -25"
  expect "{report.escapes[0]}" == first
  expect report.describe().contains("escaped results: 8\n  {first}\n")
  expect report.reversals.size == 4
}

fn adds_only_points(given: Two) -> Range {
  (a, b) = given
  if a.low == a.high and b.low == b.high {
    range(a.low + b.low, a.low + b.low)
  } else {
    range(1, 0)
  }
}

test "if either input could be tightened, but not both, the left one is" {
  side = ranges(0, 63)
  report = check(Pair(side, side), side, ((x, y)) => [x + y], adds_only_points, budget: 100)
  expect "{report.escapes[0]}" == "([25, 25], [35, 59]) gives [1, 0], but (25, 50) really gives 75"
}

test "an escape stays as it was drawn if the tightest summary's answer holds its result" {
  side = ranges(0, 63)
  report = check(side, side, x => [x], a => range(a.low, a.low), budget: 1000)
  expect "{report.escapes[0]}" == "[10, 11] gives [10, 10], but 11 really gives 11"
}

fn check_wrong_at_40(side: Domain<Int, Range>) -> Report<Int, Range, Int, Range> {
  check(side, side, x => [if x == 40 { 99 } else { x }], a => a, budget: 1000)
}

test "of two summaries that tie, the one that was supplied first is chosen" {
  report = check_wrong_at_40(
    Domain.new(span(0, 63), all_ranges(0, 63).filter(a => a.low < a.high), in_range)
  )
  expect "{report.escapes[0]}" == "[39, 40] gives [39, 40], but 40 really gives 99"
}

fn starts_alike(narrow: Range, wide: Range) -> Bool {
  narrow.low == wide.low and narrow.high <= wide.high
}

test "a summary is only tried if the author's order agrees that it's tighter" {
  report = check_wrong_at_40(Domain.new(span(0, 63), all_ranges(0, 63), in_range, starts_alike))
  expect "{report.escapes[0]}" == "[39, 40] gives [39, 40], but 40 really gives 99"
}

test "a complete check's first escape isn't simplified" {
  summaries = [range(39, 40), range(40, 40), range(40, 41)]
  report = check_wrong_at_40(Domain.new(span(0, 63), summaries, in_range))
  expect report.combinations_checked == 3 and report.escapes.size == 3
  expect "{report.escapes[0]}" == "[39, 40] gives [39, 40], but 40 really gives 99"
}

test "simplifying stops where the budget does" {
  // One combination is drawn and its first real input escapes, so all but two calls are spare.
  side = ranges(0, 63)
  budget = each(2, 3)
  report =
    check(Pair(side, side), side, ((x, y)) => counted([x + y]), _ => counted(nothing), budget)
  left = if budget == 2 { "[23, 25]" } else { "[25, 25]" }
  expect "{report.escapes[0]}" == "({left}, [35, 59]) gives [1, 0], but (25, 50) really gives 75"
  expect calls_made() == budget
}

test "a tighter summary is kept if another part of the same result escapes" {
  side = ranges(0, 63)
  report = check(
    side,
    Pair(side, side),
    x => [(x, x)],
    a => if a.low == a.high { (a, range(1, 0)) } else { (range(1, 0), a) },
    budget: 3,
  )

  first = report.escapes[0]
  point = range(first.inputs, first.inputs)
  expect first.summaries == point and first.answer == (point, range(1, 0))
}

test "each of a narrowing's three inputs can be tightened" (seed: Int) {
  side = ranges(0, 9)
  outcome = each(true, false)
  report = check_narrowing(
    Pair(Pair(side, side), side),
    _ => [outcome],
    (given, _) => (given.0, nothing),
    1000,
    seed,
  )

  first = report.escapes[0]
  ((x, y), z) = first.inputs
  expect first.outcome == outcome and first.summaries == ((range(x, x), range(y, y)), range(z, z))
  expect first.answer == (first.summaries.0, nothing)
}

test "an overflow's first escape is simplified, though it saves no calls" {
  set_time_limit(120s)
  side = ranges(0, 63)
  inputs = Pair(side, side)
  var firsts = List<Text>()
  for seed in 0..20 {
    report = check(inputs, side, ((x, y)) => [(x + y) % 126], ((a, b)) => add(a, b), seed: seed)
    if report.escapes.first() is some(first) { firsts.push("{first}") }
  }

  expected = "([63, 63], [63, 63]) gives [126, 126], but (63, 63) really gives 0"
  expect firsts.size > 10 and firsts.all(first => first == expected)
}

fn drops_top_when_true(given: Two, outcome: Bool) -> Two {
  (a, b) = given
  if outcome { (range(a.low, a.high - 1), b) } else { given }
}

test "a narrowing's first escape is simplified, though it saves no calls" {
  set_time_limit(120s)
  side = ranges(0, 63)
  inputs = Pair(side, side)
  var firsts = List<Text>()
  for seed in 0..20 {
    report = check_narrowing(inputs, ((x, y)) => [x + y > 125], drops_top_when_true, seed: seed)
    if report.escapes.first() is some(first) { firsts.push("{first}") }
  }

  expected =
    "([63, 63], [63, 63]) when true gives ([63, 62], [63, 63]), but (63, 63) really gives true"
  expect firsts.size > 0 and firsts.all(first => first == expected)
}

test "from ten calls for each input, no budget leaves a sample's first escape wide" {
  side = ranges(0, 3)
  seed = each(0..5)
  for budget in 0..=500 {
    report = check(
      Pair(side, side),
      side,
      ((x, y)) => counted([x + y]),
      ((a, b)) => counted(range(a.low + b.low, a.high + b.high - 1)),
      budget,
      seed,
    )
    expect calls_made() <= budget
    if budget == 500 {
      expect report.combinations_checked == 100 and report.escapes.size == 100
    } else if budget >= 20 and report.escapes.first() is some(first) {
      (x, y) = first.inputs
      expect first.summaries == (range(x, x), range(y, y))
    }
  }
}

test "a union's first escape is simplified to the lost value, beside the empty side" (seed: Int) {
  report = check_union(ranges_and_empty(0, 5), empty_if_either_is, each(20, 200, 2000), seed)
  if report.escapes.first() is some(first) {
    point = range(first.lost, first.lost)
    expect first.summaries == (nothing, point) or first.summaries == (point, nothing)
  }
}

// This is right if a side is empty, and otherwise loses the greatest value.
fn drops_top(a: Range, b: Range) -> Range {
  if a == nothing or b == nothing { return right_union(a, b) }
  range(min(a.low, b.low), max(a.high, b.high) - 1)
}

test "a union's late escape is simplified in full, and a side without the lost value keeps its first" {
  side = ranges_and_empty(0, 7)
  var firsts = List<(Range, Range)>()
  for budget in 20..400 {
    report = check_union(side, drops_top, budget, budget)
    first = report.escapes.first() else continue
    (a, b) = first.summaries
    expect a.low == a.high and b.low == b.high and max(a.high, b.high) == first.lost
    expect first.answer == drops_top(a, b)
    firsts.push((a, b))
  }

  expect firsts.any(((a, b)) => a.low < b.low) and firsts.any(((a, b)) => a.low > b.low)
  expect firsts.any(((a, b)) => a == b)
}
