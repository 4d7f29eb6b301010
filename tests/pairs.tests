// Operations with several inputs.
import soundness { Escape, Pair, check }
import ./helpers/ranges { Range, add, hull, nothing, range, ranges, ranges_and_empty }
import ./helpers/truths { Truth, truths }

test "every combination of two inputs is compared" {
  var seen = List<(Int, Int)>()
  inputs = Pair(ranges(0, 1), ranges(5, 7))
  report = check(
    inputs,
    ranges(5, 8),
    ((x, y)) => {
      seen.push((x, y))
      [x + y]
    },
    ((a, b)) => add(a, b),
  )

  expect report.verdict() == :safe
  expect seen.size == 4 * 10

  // 0 is in two ranges, and 6 is in four.
  expect seen.count(values => values == (0, 6)) == 2 * 4
}

test "an escape gives both inputs" {
  inputs = Pair(ranges(0, 1), ranges(0, 1))
  wrong = check(
    inputs,
    ranges(-1, 1),
    ((x, y)) => [x - y],
    ((a, b)) => { range(a.low - b.high, a.high - b.high) },
  )

  expect wrong.escapes.size == 3
  expect wrong.escapes.has(Escape {
    summaries: (range(1, 1), range(0, 1)),
    answer: range(0, 0),
    inputs: (1, 0),
    result: 1,
  })
}

test "an operation can have no result, or several" {
  small = ranges(0, 3)
  inputs = Pair(small, small)
  quotients = check(
    inputs,
    small,
    ((x, y)) => if y == 0 { [] } else { [x / y] },
    ((a, b)) => { range(a.low / max(b.high, 1), a.high / max(b.low, 1)) },
  )

  expect quotients.verdict() == :safe
  expect check(inputs, small, ((x, y)) => [x, y], ((a, b)) => hull(a, b)).verdict() == :safe
  expect check(inputs, small, ((x, y)) => [x, y], ((a, _)) => a).verdict() == :unsafe
}

test "the output can be of another kind than the inputs" {
  inputs = Pair(ranges(0, 1), ranges(0, 1))

  // This should compare with < and not <=.
  report = check(
    inputs,
    truths(),
    ((x, y)) => [x < y],
    ((a, b)) => {
      if a.high <= b.low { :yes } else { :maybe }
    },
  )

  expect report.verdict() == :unsafe
  expect report.escapes.all(escape => escape.inputs.0 == escape.inputs.1 and not escape.result)
}

fn choose(condition: Truth, a: Range, b: Range) -> Range {
  match condition {
    :yes => a
    :no => b
    :maybe => hull(a, b)
  }
}

test "pairs nest, for three inputs of mixed kinds" {
  small = ranges(0, 2)
  inputs = Pair(truths(), Pair(small, small))
  right = check(
    inputs,
    small,
    ((c, (x, y))) => [if c { x } else { y }],
    ((c, (a, b))) => { choose(c, a, b) },
  )

  swapped = check(
    inputs,
    small,
    ((c, (x, y))) => [if c { x } else { y }],
    ((c, (a, b))) => { choose(c, b, a) },
  )

  expect right.verdict() == :safe and right.results_held == 4 * 10 * 10
  expect swapped.verdict() == :unsafe
}

test "pairs nest on the left too, and each of five inputs is tried with every other" {
  bit = ranges(0, 1)
  inputs = Pair(Pair(Pair(Pair(bit, bit), bit), bit), bit)
  odd_one = each(0..32)
  report = check(
    inputs,
    bit,
    (((((a, b), c), d), e)) => [if 16 * a + 8 * b + 4 * c + 2 * d + e == odd_one { 1 } else { 0 }],
    _ => range(0, 0),
  )

  // Each of its bits is in two of the three ranges.
  expect report.is_complete() and report.combinations == 3.pow(5)
  expect Set.of(report.escapes.map(escape => escape.summaries)).size == 2.pow(5)
}

test "adding an empty range rightly gives nothing" {
  side = ranges_and_empty(0, 2)
  report = check(
    Pair(side, side),
    side,
    ((x, y)) => [x + y],
    ((a, b)) => {
      if a == nothing or b == nothing { nothing } else { add(a, b) }
    },
  )

  expect report.verdict() == :safe and report.combinations_checked == 49
  expect report.loose.is_empty()
}
