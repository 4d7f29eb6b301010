// A budget may make a check miss something, but it mustn't hide the same thing from every seed.
import soundness { Domain, Pair, check }
import ./helpers/ranges { Range, Two, in_range, range, ranges }

// One narrow range, and `steps` others that are each one step vaguer.
fn fan(steps: Int) -> Domain<Int, Range> {
  summaries = [range(steps - 1, steps)] + List.filled_by(steps, i => range(i, steps + i))
  Domain.new(List.filled_by(2 * steps, i => i), summaries, in_range)
}

// This shrinks as either input grows, so each step that's tried is reported as a reversal.
fn shrinking(summaries: Two) -> Range {
  (a, b) = summaries
  range(a.high - a.low + b.high - b.low, 9)
}

// Returns the real inputs and the steps that were tried by any of the seeds.
fn tried(left: Int, right: Int, budget: Size, seeds: Int) -> (Set<(Int, Int)>, Set<(Two, Two)>) {
  inputs = Pair(fan(left), fan(right))
  outputs = fan(5)
  var real_inputs = Set<(Int, Int)>(), steps = Set<(Two, Two)>()
  for seed in 0..seeds {
    report = check(inputs, outputs, values => {
      real_inputs.add(values)
      [9]
    }, shrinking, budget, seed)

    steps.extend(report.reversals.map(each => (each.summaries, each.vaguer)))
  }

  (real_inputs, steps)
}

test "each real or vaguer input that a complete check tries is in some seed's sample" {
  (left, right) = (each(2..=4), each(2..=4))
  (all_inputs, all_steps) = tried(left, right, soundness.default_budget, 1)

  // This budget cuts every combination short.
  (real_inputs, steps) = tried(left, right, 16, 500)
  expect real_inputs == all_inputs
  expect steps == all_steps
}

// The values from 0 to 9, each with a summary of its own, and some other summaries.
fn points_and(others: [Range]) -> Domain<Int, Range> {
  values = List.filled_by(10, i => i)
  Domain.new(values, values.map(i => range(i, i)) + others, in_range)
}

test "a sample says that every vaguer input was tried just when it was" {
  // Only [0, 0] and [1, 1] have a vaguer input, and the whole check takes 25 calls.
  inputs = Pair(points_and([range(0, 1)]), ranges(0, 0))
  budget = each(12, 20)
  reports = List.filled_by(50, seed => check(inputs, fan(5), _ => [9], shrinking, budget, seed))
  expect reports.all(report => report.tried_every_vaguer_input == (report.reversals.size == 2))
  expect reports.any(report => report.tried_every_vaguer_input)
  expect reports.any(report => not report.tried_every_vaguer_input)
}

test "if nothing is vaguer than anything else, no budget leaves a vaguer input untried" {
  inputs = Pair(points_and([]), points_and([]))
  report = check(inputs, fan(5), _ => [9], shrinking, budget: each(0, 7, 200))
  expect report.tried_every_vaguer_input
}

// Whether there are `size` counts, and each is within a quarter of their mean.
fn is_even(counts: [Int], size: Int) -> Bool {
  total = counts.sum()
  counts.size == size and counts.all(count => 4 * (count * size - total).abs() <= total)
}

test "each real input of equal combinations is as likely to be in a sample" {
  summaries = List.filled_by(4, i => range(4 * i, 4 * i + 3))
  inputs = Domain.new(List.filled_by(16, i => i), summaries, in_range)
  budget = each(2, 7, 13, 19)
  var counts = Map<Int, Int>()
  for seed in 0..3000 {
    _ = check(
      inputs,
      inputs,
      x => {
        counts.increment(x)
        [x]
      },
      a => a,
      budget,
      seed,
    )
  }

  expect is_even(counts.values(), 16)
}

test "each vaguer input is as likely to be tried, in either input and any place in a list" {
  // The safety cost is 73, and there are 12 vaguer inputs.
  (inputs, outputs) = (Pair(fan(2), fan(2)), fan(5))
  budget = each(40, 75, 79)
  var counts = Map<(Two, Two), Int>()
  for seed in 0..2000 {
    for found in check(inputs, outputs, _ => [9], shrinking, budget, seed).reversals {
      counts.increment((found.summaries, found.vaguer))
    }
  }

  expect is_even(counts.values(), 12)
}
