import soundness { Domain, Pair, TooManyCombinations, check }
import ./helpers/calls { Calls, Counter, calls_made, counted }
import ./helpers/ranges { Range, add, in_range, one_range, range, ranges, sized }

with Calls = Counter {}

test "a check spends its budget and no more, and is safe once that's enough" {
  // There are 6 ranges, with 10 members and 6 steps to a vaguer range in all.
  safety_cost = 6 * 6 + 10 * 10
  needed = safety_cost + 2 * 6 * 6
  budget = each(0..=needed + 2)
  small = ranges(0, 2)
  report = check(
    Pair(small, small),
    small,
    ((x, y)) => counted([x + y]),
    ((a, b)) => counted(add(a, b)),
    budget,
    each(0, -7),
  )

  // From ten calls for each input, a sample keeps back one for each.
  expect calls_made() == if 20 <= budget < safety_cost { budget - 2 } else { min(budget, needed) }
  expect report.verdict() == if budget >= safety_cost { :safe } else { :inconclusive }
}

test "the simplest escapes come first" {
  report = check(ranges(0, 2), ranges(0, 2), x => [x], _ => range(1, 1))
  expect report.escapes.map(escape => escape.summaries)
    == [range(0, 0), range(2, 2), range(0, 1), range(1, 2), range(0, 2)]
}

test "a seed repeats its sample, and another seed takes another" {
  inputs = Pair(ranges(0, 9), ranges(0, 9))
  reports = [1, 1, 2].map(seed => {
    check(inputs, ranges(0, 9), ((x, y)) => [x + y], ((a, _)) => a, budget: 500, seed: seed)
  })

  expect reports[0] == reports[1] and reports[0] != reports[2]
  expect reports.all(report => report.verdict() == :unsafe and not report.is_complete())
}

// Returns the real inputs that a check tries, in the order that it tries them.
fn inputs_tried(inputs: Domain<Int, Range>, budget: Size, seed: Int) -> List<Int> {
  var tried = List<Int>()
  _ = check(
    inputs,
    inputs,
    x => {
      tried.push(x)
      [x]
    },
    a => a,
    budget,
    seed,
  )

  tried
}

test "another seed draws other real inputs for the same combination" {
  samples = [1, 1, 2].map(seed => Set.of(inputs_tried(one_range(1000), 22, seed)))
  expect samples.all(sample => sample.size == 20)
  expect samples[0] == samples[1] and samples[0] != samples[2]
}

test "combinations with the same members don't all draw the same ones" {
  inputs = Domain.new(List.filled_by(1000, i => i), [range(0, 999), range(-1, 999)], in_range)
  tried = inputs_tried(inputs, 43, each(0..3))
  expect tried.size == 40 and Set.of(tried[..20]) != Set.of(tried[20..])
}

test "a combination with one call to spare spends it on a real input, and not on a vaguer one" {
  inputs = Domain.new(List.filled_by(10, i => i), [range(0, 8), range(0, 9)], in_range)
  report = check(inputs, inputs, x => [x], _ => range(1, 0), budget: 4, seed: each(0..3))
  expect report.escapes.size == 2
}

test "wide summaries share a small budget, and are sampled all the way along" {
  values = List.filled_by(2000, i => i)
  wide = Domain.new(values, [range(0, 999), range(1000, 1999), range(0, 1999)], in_range)

  // Only one of the nine answers is wrong, and only for inputs that come late in order.
  report = check(
    Pair(wide, wide),
    wide,
    ((x, y)) => [x + y],
    ((a, b)) => {
      if a == range(0, 1999) and b == a { range(0, 2999) } else { add(a, b) }
    },
    budget: 2000,
    seed: each(0..5),
  )

  expect report.escapes.size == 1 and report.combinations_checked == 0
}

test "a budget bounds the work on trillions of combinations" {
  two = Pair(ranges(0, 9), ranges(0, 9))
  four = Pair(two, two)
  report = check(Pair(four, four), ranges(0, 9), v => [v.0.0.0], s => s.0.0.0, budget: 3000)
  expect report.combinations == 55.pow(8) and report.verdict() == :inconclusive
  expect not report.tried_every_vaguer_input
}

test "there can be more vaguer inputs than an Int can count" {
  two = Pair(ranges(0, 19), ranges(0, 19))
  four = Pair(two, two)
  report = check(Pair(four, four), ranges(0, 19), v => [v.0.0.0], s => s.0.0.0, budget: 100)
  expect report.combinations == 210.pow(8) and not report.tried_every_vaguer_input
}

test "inputs whose combinations can't be numbered are refused" {
  one = if each(true, false) { sized(256, 1) } else { sized(1, 256) }
  two = Pair(one, one)
  four = Pair(two, two)
  expect check(Pair(four, four), one, _ => [], _ => range(1, 0), 1) fails TooManyCombinations {}
}

test "the most combinations of values that a check accepts can be sampled" {
  // These sizes multiply to 2^63 - 1.
  small = Pair(Pair(one_range(49), one_range(73)), Pair(one_range(127), one_range(337)))
  large = Pair(one_range(92_737), one_range(649_657))
  report = check(Pair(small, large), one_range(49), v => [v.0.0.0], s => s.0.0.0, budget: 100)
  expect report.verdict() == :inconclusive and report.results_held == 100 - 1 - 6
}

test "the default budget is a million calls" {
  inputs = Pair(one_range(1000), one_range(1001))
  report = check(inputs, one_range(1000), ((x, _)) => [x], ((a, _)) => a)

  // The answer takes a call, and one is kept back for each input.
  expect report.results_held == 1_000_000 - 1 - 2
}

test "inputs of unequal sizes are refused from 2^63 combinations, and no sooner" {
  is_values = each(true, false)
  domains = [127, 128, 256].map(size => if is_values { sized(size, 1) } else { sized(1, size) })
  (under, at, side) = (domains[0], domains[1], domains[2])
  three = Pair(side, Pair(side, side))
  seven = Pair(side, Pair(three, three))
  one = one_range(1)
  expect check(Pair(seven, under), one, _ => [], _ => range(1, 0), 1) succeeds
  expect check(Pair(under, seven), one, _ => [], _ => range(1, 0), 1) succeeds
  expect check(Pair(seven, at), one, _ => [], _ => range(1, 0), 1) fails TooManyCombinations {}
  expect check(Pair(at, seven), one, _ => [], _ => range(1, 0), 1) fails TooManyCombinations {}
  expect "{TooManyCombinations {}}"
    == "the inputs have 2^63 or more combinations of values or of summaries"
}

test "inputs that can't be numbered are refused even beside one that has no values or summaries" {
  two = Pair(one_range(256), one_range(256))
  eight = Pair(Pair(two, two), Pair(two, two))
  bare = sized(0, 0)
  expect check(Pair(bare, eight), bare, _ => [], ((a, _)) => a) fails TooManyCombinations {}
  expect check(Pair(eight, bare), bare, _ => [], ((_, b)) => b) fails TooManyCombinations {}
}

test "the largest budget finds an escape at the first of a trillion real inputs" {
  inputs = Pair(one_range(10_000), Pair(one_range(10_000), one_range(10_000)))
  report = check(inputs, one_range(2), v => [v.0], _ => range(1, 1), budget: 1 << 56)
  expect report.escapes.map(escape => escape.inputs) == [(0, (0, 0))]
}

test "a check spends nothing on the real inputs after an escape" (safe_calls: u8, seed: Int) {
  two = Pair(one_range(1000), one_range(1000))
  var calls = 0

  // The smaller budget takes a sample of the trillion inputs, and the larger covers them all.
  report = check(
    Pair(two, two),
    one_range(2),
    _ => {
      calls += 1
      [calls]
    },
    _ => range(0, safe_calls),
    each(1 << 39, 1 << 56),
    seed,
  )

  expect report.verdict() == :unsafe and calls == Int(safe_calls) + 1
}
