// What a report says when the budget didn't cover everything.
import soundness { Domain, check }
import ./helpers/ranges { Range, in_range, range, ranges }

test "a seed chooses the combinations, and each that's covered is measured" {
  values = List.filled_by(100, i => i)
  points = Domain.new(values, values.map(i => range(i, i)), in_range)

  // Each combination takes two calls, and one call is kept back.
  reports = [0, 1].map(seed => check(points, points, x => [x], _ => range(0, 99), 21, seed))
  for report in reports {
    expect report.verdict() == :inconclusive and report.combinations_checked == 10
    expect report.loose.size == 10 and report.precision_lost() == 0.99
  }

  expect reports[0].loose != reports[1].loose
  expect check(points, points, x => [x], _ => range(0, 99), budget: 21) == reports[0]
}

fn exact_if_widest(a: Range) -> Range {
  if a == range(0, 9) { a } else { range(0, 10) }
}

test "a combination that's cut short can have a reversal, and doesn't count toward precision" {
  summaries = [range(0, 0), range(0, 8), range(0, 9)]
  inputs = Domain.new(List.filled_by(10, i => i), summaries, in_range)

  // One call is kept back, and two go to vaguer inputs. The first combination takes two more, and
  // the others get four and five.
  report = check(inputs, ranges(0, 10), x => [x], exact_if_widest, budget: 14, seed: each(0..5))
  expect report.combinations_checked == 1 and report.results_held == 1 + 3 + 4
  expect report.reversals.map(reversed => reversed.summaries) == [range(0, 8)]
  expect report.loose.map(loose => loose.summaries) == [range(0, 0)]
  expect report.values_allowed == 11
}

test "at most one combination gets a call for its answer and none for a real input" (seed: Int) {
  values = List.filled_by(60, i => i)

  // These hold one to three values, and none is vaguer than another.
  inputs = Domain.new(values, List.filled_by(20, i => range(3 * i, 3 * i + i % 3)), in_range)
  for budget in 0..=60 {
    var answers = 0
    report = check(
      inputs,
      inputs,
      x => [x],
      _ => {
        answers += 1
        range(1, 0)
      },
      budget,
      seed,
    )

    expect report.escapes.size >= answers - 1
  }
}
