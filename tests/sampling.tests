// What any kind of check does with less than the safety cost: what the seed draws, how the calls
// are shared out, and what the report can then say. Its first escape is in simplifying.tests.
import soundness { Domain, Pair, check, check_narrowing }
import ./helpers/calls { Calls, Counter, calls_made, counted, sample_calls }
import ./helpers/ranges {
  Range, Two, add, crowded, in_range, one_range, range, ranges, wrong_at_six,
}

with Calls = Counter {}

// What the seed draws. A sample may miss something, but it mustn't hide the same thing from every
// seed.

test "a seed repeats its sample, and another seed takes another" {
  inputs = Pair(ranges(0, 9), ranges(0, 9))
  reports = [1, 1, 2].map(seed => {
    check(inputs, ranges(0, 9), ((x, y)) => [x + y], ((a, _)) => a, budget: 500, seed: seed)
  })

  expect reports[0] == reports[1] and reports[0] != reports[2]
  expect reports.all(report => report.verdict() == :unsafe and not report.is_complete())
}

// Returns the real inputs that a check tries, in the order that it tries them.
fn inputs_tried(inputs: Domain<Int, Range>, budget: Size, seed: Int) -> List<Int> {
  var tried = List<Int>()
  _ = check(
    inputs,
    inputs,
    x => {
      tried.push(x)
      [x]
    },
    a => a,
    budget,
    seed,
  )

  tried
}

test "another seed draws other real inputs for the same combination" {
  samples = [1, 1, 2].map(seed => Set.of(inputs_tried(one_range(1000), 22, seed)))
  expect samples.all(sample => sample.size == 20)
  expect samples[0] == samples[1] and samples[0] != samples[2]
}

test "combinations with the same members don't all draw the same ones" {
  inputs = Domain.new(List.filled_by(1000, i => i), [range(0, 999), range(-1, 999)], in_range)
  tried = inputs_tried(inputs, 43, each(0..3))
  expect tried.size == 40 and Set.of(tried[..20]) != Set.of(tried[20..])
}

test "a seed chooses the combinations, and each that's covered is measured" {
  values = List.filled_by(100, i => i)
  points = Domain.new(values, values.map(i => range(i, i)), in_range)

  // Each combination takes two calls, and one call is kept back.
  reports = [0, 1].map(seed => check(points, points, x => [x], _ => range(0, 99), 21, seed))
  for report in reports {
    expect report.verdict() == :inconclusive and report.combinations_checked == 10
    expect report.loose.size == 10 and report.precision_lost() == 0.99
  }

  expect reports[0].loose != reports[1].loose
  expect check(points, points, x => [x], _ => range(0, 99), budget: 21) == reports[0]
}

// One narrow range, and `steps` others that are each one step vaguer.
fn fan(steps: Int) -> Domain<Int, Range> {
  summaries = [range(steps - 1, steps)] + List.filled_by(steps, i => range(i, steps + i))
  Domain.new(List.filled_by(2 * steps, i => i), summaries, in_range)
}

// This shrinks as either input grows, so each step that's tried is reported as a reversal.
fn shrinking(summaries: Two) -> Range {
  (a, b) = summaries
  range(a.high - a.low + b.high - b.low, 9)
}

// Returns the real inputs and the steps that were tried by any of the seeds.
fn tried(left: Int, right: Int, budget: Size, seeds: Int) -> (Set<(Int, Int)>, Set<(Two, Two)>) {
  inputs = Pair(fan(left), fan(right))
  outputs = fan(5)
  var real_inputs = Set<(Int, Int)>(), steps = Set<(Two, Two)>()
  for seed in 0..seeds {
    report = check(inputs, outputs, values => {
      real_inputs.add(values)
      [9]
    }, shrinking, budget, seed)

    steps.extend(report.reversals.map(each => (each.summaries, each.vaguer)))
  }

  (real_inputs, steps)
}

test "each real or vaguer input that a complete check tries is in some seed's sample" {
  (left, right) = (each(2..=4), each(2..=4))
  (all_inputs, all_steps) = tried(left, right, soundness.default_budget, 1)

  // This budget cuts every combination short.
  (real_inputs, steps) = tried(left, right, 16, 500)
  expect real_inputs == all_inputs
  expect steps == all_steps
}

// Whether there are `size` counts, and each is within a quarter of their mean.
fn is_even(counts: [Int], size: Int) -> Bool {
  total = counts.sum()
  counts.size == size and counts.all(count => 4 * (count * size - total).abs() <= total)
}

test "each real input of equal combinations is as likely to be in a sample" {
  summaries = List.filled_by(4, i => range(4 * i, 4 * i + 3))
  inputs = Domain.new(List.filled_by(16, i => i), summaries, in_range)
  budget = each(2, 7, 13, 19)
  var counts = Map<Int, Int>()
  for seed in 0..3000 {
    _ = check(
      inputs,
      inputs,
      x => {
        counts.increment(x)
        [x]
      },
      a => a,
      budget,
      seed,
    )
  }

  expect is_even(counts.values(), 16)
}

test "each vaguer input is as likely to be tried, in either input and any place in a list" {
  // The safety cost is 73, and there are 12 vaguer inputs.
  (inputs, outputs) = (Pair(fan(2), fan(2)), fan(5))
  budget = each(40, 75, 79)
  var counts = Map<(Two, Two), Int>()
  for seed in 0..2000 {
    for found in check(inputs, outputs, _ => [9], shrinking, budget, seed).reversals {
      counts.increment((found.summaries, found.vaguer))
    }
  }

  expect is_even(counts.values(), 12)
}

test "a combination that's cut short can try its last vaguer input too" {
  summaries = [range(10, 89)] + List.filled_by(11, i => range(i, 89 + i))
  inputs = Domain.new(List.filled_by(100, i => i), summaries, in_range)

  // The narrowest range is in a third of the samples, and gets calls for 5 of its 11 vaguer ones.
  reports = List.filled_by(60, seed => {
    check(inputs, inputs, x => [x], a => if a.high == 99 { a } else { range(0, 99) }, 20, seed)
  })

  expect reports.any(report => not report.reversals.is_empty())
}

test "a sample favors neither outcome" {
  // The safety cost is 32, and there are 12 vaguer inputs.
  budget = each(1, 2, 7, 31, 33, 38)
  inputs = ranges(0, 2)
  var answers = [0, 0], held = [0, 0]
  for seed in 0..2000 {
    report = check_narrowing(
      inputs,
      _ => [true, false],
      (a, outcome) => {
        answers[if outcome { 0 } else { 1 }] += 1
        a
      },
      budget,
      seed,
    )

    held[0] += report.held_when_true
    held[1] += report.held_when_false
  }

  // Giving one outcome a single extra call in each sample would make a difference of 2,000.
  expect (answers[0] - answers[1]).abs() < 300 and (held[0] - held[1]).abs() < 300
}

// How the calls are shared out.

test "a combination with one call to spare spends it on a real input, and not on a vaguer one" {
  inputs = Domain.new(List.filled_by(10, i => i), [range(0, 8), range(0, 9)], in_range)
  report = check(inputs, inputs, x => [x], _ => range(1, 0), budget: 4, seed: each(0..3))
  expect report.escapes.size == 2
}

test "wide summaries share a small budget, and are sampled all the way along" {
  values = List.filled_by(2000, i => i)
  wide = Domain.new(values, [range(0, 999), range(1000, 1999), range(0, 1999)], in_range)

  // Only one of the nine answers is wrong, and only for inputs that come late in order.
  report = check(
    Pair(wide, wide),
    wide,
    ((x, y)) => [x + y],
    ((a, b)) => {
      if a == range(0, 1999) and b == a { range(0, 2999) } else { add(a, b) }
    },
    budget: 2000,
    seed: each(0..5),
  )

  expect report.escapes.size == 1 and report.combinations_checked == 0
}

test "at most one combination gets a call for its answer and none for a real input" (seed: Int) {
  values = List.filled_by(60, i => i)

  // These hold one to three values, and none is vaguer than another.
  inputs = Domain.new(values, List.filled_by(20, i => range(3 * i, 3 * i + i % 3)), in_range)
  for budget in 0..=60 {
    var answers = 0
    report = check(
      inputs,
      inputs,
      x => [x],
      _ => {
        answers += 1
        range(1, 0)
      },
      budget,
      seed,
    )

    expect report.escapes.size >= answers - 1
  }
}

test "vaguer inputs can't crowd safety out of a sample" {
  domain = crowded()
  for seed in 0..20 {
    report = check(domain, domain, x => [x], wrong_at_six, 1000, seed)
    expect report.combinations_checked >= 200 and report.verdict() != :safe
  }
}

// This shrinks as its input grows, so each vaguer input that's tried is reported as a reversal.
fn shrinks_with_width(a: Range) -> Range { range(a.high - a.low, 40) }

test "a sample gives vaguer inputs up to a quarter of its budget, and safety the rest" (seed: Int) {
  // Each narrow range has one real input and 30 vaguer ones. The safety cost is 180.
  narrow = List.filled_by(30, _ => range(-1, 0))
  wide = List.filled_by(30, _ => range(-1, 9))
  inputs = Domain.new([-1, 5, 6], narrow + wide, in_range)
  outputs = Domain.new(List.filled_by(41, i => i), [range(40, 40)], in_range)
  for budget in 0..180 {
    report =
      check(inputs, outputs, _ => counted([40]), a => counted(shrinks_with_width(a)), budget, seed)
    expect calls_made() == sample_calls(budget, 1)
    expect report.escapes.is_empty()
    expect report.reversals.size <= budget / 4
    if budget >= 100 { expect report.reversals.size > 0 }
  }
}

test "one combination with many vaguer inputs doesn't cut the rest of a sample short" {
  // The empty range is one step from each of the others, which take four calls each.
  summaries = List.filled_by(200, i => range(3 * i, 3 * i + 2)) + [range(1, 0)]
  inputs = Domain.new(List.filled_by(600, i => i), summaries, in_range)
  checked = List.filled_by(40, seed => {
    check(inputs, inputs, x => [x], a => a, 600, seed).combinations_checked
  })

  expect checked.all(count => count >= 450 / 4 - 3)
}

test "a large combination that's drawn last still tries its vaguer input" {
  // Only [100, 399] has a vaguer input, and either wide range is enough to end the draw.
  summaries = List.filled_by(100, i => range(i, i)) + [range(100, 399), range(100, 400)]
  inputs = Domain.new(List.filled_by(401, i => i), summaries, in_range)
  for seed in 0..40 {
    var asked = List<Range>()
    _ = check(
      inputs,
      ranges(0, 0),
      _ => [0],
      a => {
        asked.push(a)
        range(0, 0)
      },
      299,
      seed,
    )

    if asked.has(range(100, 399)) { expect asked.has(range(100, 400)) }
  }
}

test "a budget bounds the work on trillions of combinations" {
  two = Pair(ranges(0, 9), ranges(0, 9))
  four = Pair(two, two)
  report = check(Pair(four, four), ranges(0, 9), v => [v.0.0.0], s => s.0.0.0, budget: 3000)
  expect report.combinations == 55.pow(8) and report.verdict() == :inconclusive
  expect not report.tried_every_vaguer_input
}

// What the report can say.

fn exact_if_widest(a: Range) -> Range {
  if a == range(0, 9) { a } else { range(0, 10) }
}

test "a combination that's cut short can have a reversal, and doesn't count toward precision" {
  summaries = [range(0, 0), range(0, 8), range(0, 9)]
  inputs = Domain.new(List.filled_by(10, i => i), summaries, in_range)

  // One call is kept back, and two go to vaguer inputs. The first combination takes two more, and
  // the others get four and five.
  report = check(inputs, ranges(0, 10), x => [x], exact_if_widest, budget: 14, seed: each(0..5))
  expect report.combinations_checked == 1 and report.results_held == 1 + 3 + 4
  expect report.reversals.map(reversed => reversed.summaries) == [range(0, 8)]
  expect report.loose.map(loose => loose.summaries) == [range(0, 0)]
  expect report.values_allowed == 11
}

test "a sample of the real results never makes an exact answer look loose" {
  report =
    check(ranges(0, 4), ranges(0, 4), x => [x], a => a, budget: each(0..60), seed: each(0, 1))
  expect report.loose.is_empty()
}

test "a small sample of a large space still finds reversals" {
  inputs = Pair(ranges(0, 29), ranges(0, 29))
  report = check(
    inputs,
    ranges(0, 99),
    ((x, y)) => [x + y],
    ((a, b)) => {
      if a.low % 2 == 1 { range(0, 99) } else { add(a, b) }
    },
    budget: 400,
  )

  expect report.verdict() == :inconclusive and not report.reversals.is_empty()
}

test "a sample still finds reversals" {
  report = check(
    Pair(ranges(0, 31), ranges(0, 31)),
    ranges(0, 62),
    ((x, y)) => [x + y],
    ((a, b)) => if (a.high - a.low) % 2 == 0 { range(0, 62) } else { add(a, b) },
    100_000,
    each(0..5),
  )

  expect report.verdict() == :inconclusive and report.reversals.size >= 100
}

// The values from 0 to 9, each with a summary of its own, and some other summaries.
fn points_and(others: [Range]) -> Domain<Int, Range> {
  values = List.filled_by(10, i => i)
  Domain.new(values, values.map(i => range(i, i)) + others, in_range)
}

test "a sample says that every vaguer input was tried just when it was" {
  // Only [0, 0] and [1, 1] have a vaguer input, and the whole check takes 25 calls.
  inputs = Pair(points_and([range(0, 1)]), ranges(0, 0))
  budget = each(12, 20)
  reports = List.filled_by(50, seed => check(inputs, fan(5), _ => [9], shrinking, budget, seed))
  expect reports.all(report => report.tried_every_vaguer_input == (report.reversals.size == 2))
  expect reports.any(report => report.tried_every_vaguer_input)
  expect reports.any(report => not report.tried_every_vaguer_input)
}

test "if nothing is vaguer than anything else, no budget leaves a vaguer input untried" {
  inputs = Pair(points_and([]), points_and([]))
  report = check(inputs, fan(5), _ => [9], shrinking, budget: each(0, 7, 200))
  expect report.tried_every_vaguer_input
}

test "there can be more vaguer inputs than an Int can count" {
  two = Pair(ranges(0, 19), ranges(0, 19))
  four = Pair(two, two)
  report = check(Pair(four, four), ranges(0, 19), v => [v.0.0.0], s => s.0.0.0, budget: 100)
  expect report.combinations == 210.pow(8) and not report.tried_every_vaguer_input
}
