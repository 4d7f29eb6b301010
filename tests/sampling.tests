// A budget may make a check miss something, but it mustn't hide the same thing from every seed.
import soundness { Domain, Pair, check }
import ./ranges { Range, in_range, range }

type Two = (Range, Range)

// One narrow range, and `steps` others that are each one step vaguer.
fn fan(steps: Int) -> Domain<Int, Range> {
  summaries = [range(steps - 1, steps)] + List.filled_by(steps, i => range(i, steps + i))
  Domain.new(List.filled_by(2 * steps, i => i), summaries, in_range)
}

// This shrinks as either input grows, so each step that's tried is reported as a reversal.
fn shrinking(summaries: Two) -> Range {
  (a, b) = summaries
  range(a.high - a.low + b.high - b.low, 9)
}

// Returns the real inputs and the steps that were tried by any of the seeds.
fn tried(left: Int, right: Int, budget: Size, seeds: Int) -> (Set<(Int, Int)>, Set<(Two, Two)>) {
  inputs = Pair(fan(left), fan(right))
  outputs = fan(5)
  var real_inputs = Set<(Int, Int)>(), steps = Set<(Two, Two)>()
  for seed in 0..seeds {
    report = check(inputs, outputs, values => {
      real_inputs.add(values)
      [9]
    }, shrinking, budget, seed)

    steps.extend(report.reversals.map(each => (each.summaries, each.vaguer)))
  }

  (real_inputs, steps)
}

test "each real or vaguer input that a complete check tries is in some seed's sample" {
  (left, right) = (each(2..=4), each(2..=4))
  (all_inputs, all_steps) = tried(left, right, soundness.default_budget, 1)

  // This budget cuts every combination short.
  (real_inputs, steps) = tried(left, right, 16, 500)
  expect real_inputs == all_inputs
  expect steps == all_steps
}
