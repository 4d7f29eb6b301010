// What's listed twice is tried twice and counted twice.
import soundness { Domain, check }
import ./helpers/ranges { Range, in_range, range, ranges }

test "an input value that's listed twice is tried twice" {
  inputs = Domain<Int, Range>.new([1, 2, 1], [range(1, 2)], in_range)
  var tried = List<Int>()
  report = check(
    inputs,
    ranges(1, 2),
    x => {
      tried.push(x)
      [x]
    },
    a => a,
  )

  expect tried.sorted() == [1, 1, 2] and report.results_held == 3
}

test "an output value that's listed twice counts twice toward precision" {
  outputs = Domain<Int, Range>.new([0, 0, 1, 2], [range(1, 1)], in_range)
  report = check(ranges(1, 1), outputs, x => [x], _ => range(0, 2))
  expect report.values_allowed == 4 and report.loose.map(loose => loose.surplus) == [3]
  expect report.precision_lost() == 0.75
}

test "an output value that's listed twice counts twice in choosing the tightest summary" {
  outputs = Domain<Int, Range>.new([0, 0, 1, 2], [range(0, 1), range(1, 2)], in_range)
  report = check(ranges(1, 1), outputs, x => [x], _ => range(0, 2))
  expect report.loose.map(loose => loose.tighter) == [range(1, 2)]
}

test "a summary that's listed twice has each of its findings twice" {
  inputs = Domain<Int, Range>.new([1, 2], [range(1, 2), range(1, 1), range(1, 2)], in_range)
  twice: List<Range> = [range(1, 2), range(1, 2)]

  narrow = check(inputs, ranges(0, 3), x => [x], a => range(a.high, a.high))
  expect narrow.combinations == 3 and narrow.combinations_checked == 3
  expect narrow.escapes.map(escape => escape.summaries) == twice
  expect narrow.reversals.map(reversed => reversed.vaguer) == twice

  wide = check(inputs, ranges(0, 3), x => [x], a => range(1, 2 * a.high - 1))
  expect wide.verdict() == :safe and wide.results_held == 5
  expect wide.loose.map(loose => loose.summaries) == twice
}
