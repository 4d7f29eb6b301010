// Real results that escape an operation's answer.
import soundness { Domain, Escape, check }
import ./helpers/ranges { Range, all_ranges, in_range, negate, range, ranges, span }

test "a correct operation is safe" {
  report = check(ranges(-2, 2), ranges(-2, 2), x => [-x], negate)
  expect report.verdict() == :safe and report.escapes.is_empty()
  expect report.results_held == 35
}

test "an escape gives a real input inside its summary and a result outside the answer" {
  // Squaring the ends forgets that a range can cross zero.
  report = check(
    ranges(-1, 1),
    ranges(-1, 1),
    x => [x * x],
    a => {
      range(min(a.low * a.low, a.high * a.high), max(a.low * a.low, a.high * a.high))
    },
  )

  expect report.verdict() == :unsafe
  expect report.escapes
    == [Escape { summaries: range(-1, 1), answer: range(1, 1), inputs: 0, result: 0 }]
}

test "a result outside the universe is still compared with the answer" {
  small = ranges(0, 2)
  expect check(small, small, x => [x + 9], a => range(a.low + 9, a.high + 9)).verdict() == :safe
  expect check(small, small, x => [x + 9], _ => range(0, 10)).escapes.all(each => each.result == 11)
  expect check(small, small, x => [x + 9], _ => range(0, 10)).escapes.size == 3
}

test "every result of an input is compared" {
  report = check(ranges(1, 1), ranges(1, 1), x => [x, -x], a => a)
  expect report.escapes.map(escape => escape.result) == [-1]
}

test "a check that compares nothing isn't safe" {
  small = ranges(0, 2)
  no_values = Domain<Int, Range>.new([], [range(0, 1)], in_range)
  no_summaries = Domain<Int, Range>.new([0, 1], [], in_range)
  expect check(no_values, small, x => [x], a => a).verdict() == :inconclusive
  expect check(no_summaries, small, x => [x], a => a).verdict() == :inconclusive
  expect check(small, small, _ => [], a => a).verdict() == :inconclusive
}

data Span { low: F64, high: F64 }

fn in_span(span: Span, value: F64) -> Bool { span.low <= value <= span.high }

test "values can be floats, and a NaN can escape" {
  spans = Domain<F64, Span>.new([-1.0, 4.0], [Span { low: -1.0, high: 4.0 }], in_span)
  report = check(spans, spans, x => [x.sqrt()], a => Span { low: 0.0, high: a.high.sqrt() })
  expect report.escapes is [escape] and escape.inputs == -1.0 and escape.result.is_nan()
}

type Nullness = null | present | either

fn has_nullness(nullness: Nullness, value: Int?) -> Bool {
  nullness == :either or (nullness == :null) == (value is none)
}

test "values can be optional, and a null can escape or be needless" {
  nullable = Domain<Int?, Nullness>.new([none, 1], Nullness.all, has_nullness)
  narrow = check(nullable, nullable, x => [x], _ => :present)
  expect narrow.escapes.size == 2 and narrow.escapes.all(escape => escape.result is none)

  wide = check(nullable, nullable, x => [x], _ => :either)
  expect wide.loose.map(loose => loose.needless) == [1, none]
}

test "a listed value that no summary holds is never tried" {
  domain = Domain.new(span(-2, 2), all_ranges(0, 2), in_range)
  var tried = List<Int>()
  report = check(
    domain,
    domain,
    x => {
      tried.push(x)
      [x.abs()]
    },
    a => a,
  )

  expect report.describe() == "safe: checked 6 of 6 combinations in full\nprecision lost: 0.0%"
  expect tried.size == 10 and tried.all(x => x >= 0)
}

test "the simplest escapes come first" {
  report = check(ranges(0, 2), ranges(0, 2), x => [x], _ => range(1, 1))
  expect report.escapes.map(escape => escape.summaries)
    == [range(0, 0), range(2, 2), range(0, 1), range(1, 2), range(0, 2)]
}
