// Compares `check` with a list of every tuple, on random operations whose answers have four parts.
import random
import soundness { Pair, Report, check }
import ../helpers/masks { AsRow, Row, Side, four, mask_count, random_side, value_count }
import ../helpers/tuples { Parts, Trial }

data World { input: Side, output: Parts, results: Map<Int, List<Row>>, answers: Map<Int, Row> }

// Each part starts out exact. Many are then widened, and a few are narrowed.
fn random_world(seed: Int) -> World {
  var rng = random.new(seed)
  var world = World {
    input: random_side(edit rng, 20),
    output: Parts { sides: List.filled_by(4, _ => random_side(edit rng, 30)) },
    results: Map(),
    answers: Map(),
  }

  for value in world.input.values {
    count = rng.below(3)
    world.results[value] =
      List.filled_by(count, _ => List.filled_by(4, _ => rng.below(value_count)))
  }

  for mask in world.input.masks {
    var answer = List.filled(4, 0)
    for at, edit part in answer {
      for result in world.real_results(mask) { part |= 1 << result[at] }
      if rng.chance(0.5) { part |= rng.below(mask_count) }
      if rng.chance(0.1) { part &= rng.below(mask_count) }
    }

    world.answers[mask] = answer
  }

  world
}

fn World.real(self, value: Int) -> List<Row> { @results.get(value) else panic("not an input") }
fn World.answer(self, mask: Int) -> Row { @answers.get(mask) else panic("not a summary") }

fn World.real_results(self, mask: Int) -> List<Row> {
  @input.members(mask).flat_map(value => @real(value))
}

fn World.trial(self, mask: Int) -> Trial {
  Trial { answer: @answer(mask), results: @real_results(mask) }
}

fn expect_same<Tuple: AsRow>(world: World, report: Report<Int, Int, Tuple, Tuple>) {
  masks = world.input.masks
  expect report.escapes.map(each => (each.summaries, each.result.row())).sorted()
    == masks.filter_map(mask => (mask, try world.trial(mask).first_escape())).sorted()

  loose = report.loose.map(
    each => (each.summaries, (each.tighter.row(), each.needless.row(), each.surplus))
  )
  expect loose.sorted()
    == masks.filter_map(mask => (mask, try world.output.looseness(world.trial(mask)))).sorted()

  expect (report.precision_lost(), report.precision_lost_by_part())
    == world.output.precision_lost(masks.map(mask => world.trial(mask)))

  for found in report.reversals {
    expect world.output.reversal(world.answer(found.summaries), world.answer(found.vaguer))
      == (found.dropped.row(), found.is_strictly_sharper)
  }

  for mask in masks {
    for vaguer in masks.filter(other => world.input.is_one_step(mask, other)) {
      expect report.reversals.any(found => (found.summaries, found.vaguer) == (mask, vaguer))
        == (world.output.reversal(world.answer(mask), world.answer(vaguer)) is not none)
    }
  }
}

type Balanced = ((Int, Int), (Int, Int))
type Lopsided = (Int, ((Int, Int), Int))

fn balanced(row: Row) -> Balanced { ((row[0], row[1]), (row[2], row[3])) }
fn lopsided(row: Row) -> Lopsided { (row[0], ((row[1], row[2]), row[3])) }

fn World.run(self) -> Report<Int, Int, Balanced, Balanced> {
  outputs = four(@output.sides.map(side => side.domain()))
  check(@input.domain(), outputs, x => @real(x).map(balanced), a => balanced(@answer(a)))
}

test "the findings for several parts are exactly the model's" (seed: Int) {
  world = random_world(seed)
  expect_same(world, world.run())
}

test "the findings are the model's in another nesting too" (seed: Int) {
  world = random_world(seed)
  parts = world.output.sides.map(side => side.domain())
  outputs = Pair(parts[0], Pair(Pair(parts[1], parts[2]), parts[3]))
  report = check(
    world.input.domain(),
    outputs,
    x => world.real(x).map(lopsided),
    a => lopsided(world.answer(a)),
  )
  expect_same(world, report)
}

// Without this, a change to random_world could leave the tests above with nothing to compare.
test "the random worlds with several parts have every kind of finding" {
  reports = List.filled_by(50, seed => random_world(seed).run())
  expect reports.any(report => report.verdict() == :unsafe)
  expect reports.any(report => report.verdict() == :safe and not report.loose.is_empty())
  expect reports.any(report => report.reversals.any(found => found.is_strictly_sharper))
  expect reports.any(report => report.reversals.any(found => not found.is_strictly_sharper))
}
