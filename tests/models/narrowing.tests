// Compares `check_narrowing` with a list of every tuple, on random narrowings of three inputs.
import random
import soundness { NarrowingReport, check_narrowing }
import ../helpers/calls { Calls, Counter, calls_made, counted, sample_calls }
import ../helpers/masks { AsRow, Row, mask_count, product, random_side, steps_from, three }
import ../helpers/tuples { Parts, Trial, holds_row }

with Calls = Counter {}

type Three = (Int, (Int, Int))

// A mask for each input, and an outcome.
type Branch = (Row, Bool)

data World { inputs: Parts, outcomes: Map<Row, List<Bool>>, answers: Map<Branch, Row> }

// Its answers start out exact. Some worlds then widen a few parts, and some narrow a few.
fn random_world(seed: Int) -> World {
  var rng = random.new(seed)
  sides = List.filled_by(3, _ => random_side(edit rng, 4))
  var world = World { inputs: Parts { sides }, outcomes: Map(), answers: Map() }
  possible = [true, false].filter(_ => rng.chance(0.8))
  for values in product(sides.map(side => side.values)) {
    world.outcomes[values] = possible.filter(_ => rng.chance(0.4))
  }

  widening = 0.2 * F64(rng.below(3))
  narrowing = 0.1 * F64(rng.below(2))
  for branch in world.branches() {
    var answer = List.filled(3, 0)
    for at, edit part in answer {
      for values in world.takers(branch) { part |= 1 << values[at] }
      if rng.chance(widening) { part |= rng.below(mask_count) }
      if rng.chance(narrowing) { part &= rng.below(mask_count) }
    }

    world.answers[branch] = answer
  }

  world
}

fn World.branches(self) -> List<Branch> {
  rows = product(@inputs.sides.map(side => side.masks))
  rows.map(masks => (masks, true)) + rows.map(masks => (masks, false))
}

fn World.condition(self, values: Row) -> List<Bool> {
  @outcomes.get(values) else panic("not an input")
}

fn World.answer(self, branch: Branch) -> Row { @answers.get(branch) else panic("not a branch") }

// The real inputs that can take a branch.
fn World.takers(self, branch: Branch) -> List<Row> {
  @inputs.allowed(branch.0).filter(values => @condition(values).has(branch.1))
}

fn World.trial(self, branch: Branch) -> Trial {
  Trial { answer: @answer(branch), results: @takers(branch) }
}

fn World.safety_cost(self) -> Int {
  @branches().sum(branch => 1 + @inputs.allowed(branch.0).size)
}

// Returns the report, and how often the condition and the narrowing were called.
fn World.run(self, budget: Size, seed: Int) -> (NarrowingReport<Three, Three>, Int) {
  sides = @inputs.sides.map(side => side.domain())
  report = check_narrowing(
    three(sides),
    values => counted(@condition(values.row())),
    (masks, outcome) => {
      answer = @answer((masks.row(), outcome))
      counted((answer[0], (answer[1], answer[2])))
    },
    budget,
    seed,
  )

  (report, calls_made())
}

fn expect_true_findings(world: World, report: NarrowingReport<Three, Three>) {
  for escape in report.escapes {
    trial = world.trial((escape.summaries.row(), escape.outcome))
    values = escape.inputs.row()
    expect escape.answer.row() == trial.answer
    expect trial.results.has(values) and not holds_row(trial.answer, values)
  }

  for loose in report.loose {
    trial = world.trial((loose.summaries.row(), loose.outcome))
    expect loose.answer.row() == trial.answer
    expect world.inputs.looseness(trial)
      == (loose.tighter.row(), loose.needless.row(), loose.surplus)
  }

  for found in report.reversals {
    answer = world.answer((found.summaries.row(), found.outcome))
    vaguer_answer = world.answer((found.vaguer.row(), found.outcome))
    expect (found.answer.row(), found.vaguer_answer.row()) == (answer, vaguer_answer)
    expect world.inputs.reversal(answer, vaguer_answer)
      == (found.dropped.row(), found.is_strictly_sharper)
  }
}

test "with budget to spare, a narrowing's findings are exactly the model's" (seed: Int) {
  world = random_world(seed)
  (report, _) = world.run(soundness.default_budget, seed)
  expect_true_findings(world, report)

  all = world.branches().sorted()
  unsafe = all.filter(branch => world.trial(branch).first_escape() is not none)
  expect report.combinations_checked == all.size and report.tried_every_vaguer_input
  expect report.escapes.map(each => (each.summaries.row(), each.outcome)).sorted() == unsafe
  expect report.loose.map(each => (each.summaries.row(), each.outcome)).sorted()
    == all.filter(branch => world.inputs.looseness(world.trial(branch)) is not none)

  expect (report.precision_lost(), report.precision_lost_by_part())
    == world.inputs.precision_lost(all.map(branch => world.trial(branch)))

  occurred = Set.of(all.filter(branch => world.takers(branch).size > 0).map(branch => branch.1))
  expect report.verdict()
    == if unsafe.size > 0 { :unsafe } else if occurred.size == 2 { :safe } else { :inconclusive }

  reported = report.reversals.map(each => (each.summaries.row(), each.outcome, each.vaguer.row()))
  for (masks, outcome) in all {
    for vaguer in steps_from(world.inputs.sides, masks) {
      reversal =
        world.inputs.reversal(world.answer((masks, outcome)), world.answer((vaguer, outcome)))
      expect reported.has((masks, outcome, vaguer)) == (reversal is not none)
    }
  }
}

test "both outcomes share one budget, and a sample's findings are true" (seed: Int) {
  world = random_world(seed)
  needed = world.safety_cost()
  budget = each(needed / 3, needed - 1, needed)
  (report, calls) = world.run(budget, seed)
  expect_true_findings(world, report)
  planned = if budget < needed { sample_calls(budget, 3) } else { budget }
  expect if report.escapes.is_empty() { calls == planned } else { calls <= budget }
  expect report.is_complete() == (budget == needed)
  if budget < needed { expect report.verdict() != :safe }
}

// Without this, a change to random_world could leave the tests above with nothing to compare.
test "the random narrowings have every verdict and every kind of finding" {
  reports = List.filled_by(50, seed => random_world(seed).run(soundness.default_budget, 0).0)
  expect reports.any(report => report.verdict() == :unsafe)
  expect reports.any(report => report.verdict() == :inconclusive and report.results_held > 0)
  expect reports.any(report => report.verdict() == :safe and not report.loose.is_empty())
  expect reports.any(report => report.reversals.any(found => found.is_strictly_sharper))
  expect reports.any(report => report.reversals.any(found => not found.is_strictly_sharper))
}
