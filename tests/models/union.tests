// Compares the check of a union with its definition, on random unions.
import random
import soundness { UnionReport, check_union }
import ../helpers/calls { Calls, Counter, calls_made, counted, sample_calls }
import ../helpers/masks { Side, in_mask, mask_count, random_side }

with Calls = Counter {}

type Two = (Int, Int)

data World { side: Side, answers: Map<Two, Int> }

// Its answers start out exact. Some worlds then widen a few of them, some narrow a few, and some
// give nothing if a side holds nothing.
fn random_world(seed: Int) -> World {
  var rng = random.new(seed)
  var world = World { side: random_side(edit rng, 8), answers: Map() }
  if rng.chance(0.5) { world.side.masks.push(0) }
  widening = 0.2 * F64(rng.below(3))
  narrowing = 0.1 * F64(rng.below(2))
  is_strict = rng.chance(0.3)
  for (a, b) in world.combinations() {
    var answer = a | b
    if rng.chance(widening) { answer |= rng.below(mask_count) }
    if rng.chance(narrowing) { answer &= rng.below(mask_count) }
    if is_strict and [a, b].any(mask => world.side.members(mask).is_empty()) { answer = 0 }
    world.answers[(a, b)] = answer
  }

  world
}

fn World.combinations(self) -> List<Two> { @side.masks.flat_map(a => @side.masks.map(b => (a, b))) }
fn World.answer(self, masks: Two) -> Int { @answers.get(masks) else panic("not a combination") }

// The values that either side holds, and `answer` doesn't.
fn World.lost(self, masks: Two, answer: Int) -> List<Int> {
  @side.members(masks.0 | masks.1).filter(value => not in_mask(answer, value))
}

fn World.is_safe(self, masks: Two) -> Bool { @lost(masks, @answer(masks)).is_empty() }

fn World.tightest(self, masks: Two) -> Int? {
  would_do = @side.masks.filter(mask => {
    @side.is_tighter(mask, @answer(masks)) and @lost(masks, mask).is_empty()
  })

  would_do.min_by(mask => @side.members(mask).size)
}

fn World.is_one_step(self, from: Two, to: Two) -> Bool {
  (@side.is_one_step(from.0, to.0) and from.1 == to.1)
    or (from.0 == to.0 and @side.is_one_step(from.1, to.1))
}

fn World.safety_cost(self) -> Int {
  @combinations().sum(((a, b)) => 1 + @side.members(a).size + @side.members(b).size)
}

// Returns the report, and how often the union was called.
fn World.run(self, budget: Size, seed: Int) -> (UnionReport<Int, Int>, Int) {
  report = check_union(@side.domain(), (a, b) => counted(@answer((a, b))), budget, seed)
  (report, calls_made())
}

fn expect_true_findings(world: World, report: UnionReport<Int, Int>) {
  for escape in report.escapes {
    expect escape.answer == world.answer(escape.summaries)
    expect world.lost(escape.summaries, escape.answer).has(escape.lost)
  }

  for loose in report.loose { expect world.tightest(loose.summaries) == loose.tighter }

  for found in report.reversals {
    expect found.answer == world.answer(found.summaries)
    expect found.vaguer_answer == world.answer(found.vaguer)
    expect in_mask(found.answer, found.dropped) and not in_mask(found.vaguer_answer, found.dropped)
  }
}

test "a union is unsafe just where it loses a value, and no tighter answer loses one" (seed: Int) {
  world = random_world(seed)
  (report, _) = world.run(soundness.default_budget, seed)
  expect_true_findings(world, report)
  all = world.combinations().sorted()
  expect report.escapes.map(escape => escape.summaries).sorted()
    == all.filter(masks => not world.is_safe(masks))

  expect report.loose.map(loose => (loose.summaries, loose.tighter)).sorted()
    == all.filter_map(masks => world.tightest(masks).map(tightest => (masks, tightest)))
}

test "a union's verdict, precision and reversals are the model's" (seed: Int) {
  world = random_world(seed)
  (report, _) = world.run(soundness.default_budget, seed)
  (side, all) = (world.side, world.combinations())
  safe = all.filter(masks => world.is_safe(masks))
  has_values = side.masks.any(mask => side.members(mask).size > 0)
  expect report.verdict()
    == if safe != all { :unsafe } else if has_values { :safe } else { :inconclusive }

  given = safe.sum(masks => side.members(world.answer(masks)).size)
  needed = safe.sum(masks => side.members(world.tightest(masks) else world.answer(masks)).size)
  expect report.precision_lost() == if given == 0 { none } else { F64(given - needed) / F64(given) }

  reported = Set.of(report.reversals.map(found => (found.summaries, found.vaguer)))
  for from in all {
    for to in all.filter(to => world.is_one_step(from, to)) {
      expect reported.has((from, to)) == not side.is_within(world.answer(from), world.answer(to))
    }
  }
}

test "a union keeps to its budget, and is complete from its safety cost up" (seed: Int) {
  world = random_world(seed)
  needed = world.safety_cost()
  budget = each(0, 3, 19, 20, needed / 2, needed - 1, needed)
  (report, calls) = world.run(budget, seed)
  expect_true_findings(world, report)
  expect calls <= budget and report.is_complete() == (budget >= needed)
  if budget < needed {
    expect report.verdict() != :safe
    if report.escapes.is_empty() {
      expect calls + report.results_held == sample_calls(budget, 2)
    }
  }
}

// Without this, a change to random_world could leave the tests above with nothing to compare.
test "the random unions have every kind of finding, and some lose a value beside an empty side" {
  reports = List.filled_by(50, seed => random_world(seed).run(soundness.default_budget, 0).0)
  expect reports.any(report => report.escapes.any(escape => escape.summaries.0 == 0))
  expect reports.any(report => report.verdict() == :safe and not report.loose.is_empty())
  expect reports.any(report => not report.reversals.is_empty())
}
