// Compares the check of a union with its definition, on random unions.
import random
import soundness { UnionReport, check_union }
import ./sides { Side, in_mask, mask_count, random_side }

type Two = (Int, Int)

data World { side: Side, answers: Map<Two, Int> }

// Its answers start out exact. Some worlds then widen a few of them, some narrow a few, and some
// give nothing if a side holds nothing.
fn random_world(seed: Int) -> World {
  var rng = random.new(seed)
  var world = World { side: random_side(edit rng, 8), answers: Map() }
  if rng.chance(0.5) { world.side.masks.push(0) }
  widening = 0.2 * F64(rng.below(3))
  narrowing = 0.1 * F64(rng.below(2))
  is_strict = rng.chance(0.3)
  for (a, b) in world.combinations() {
    var answer = a | b
    if rng.chance(widening) { answer |= rng.below(mask_count) }
    if rng.chance(narrowing) { answer &= rng.below(mask_count) }
    if is_strict and [a, b].any(mask => world.side.members(mask).is_empty()) { answer = 0 }
    world.answers[(a, b)] = answer
  }

  world
}

fn World.combinations(self) -> List<Two> { @side.masks.flat_map(a => @side.masks.map(b => (a, b))) }
fn World.answer(self, masks: Two) -> Int { @answers.get(masks) else panic("not a combination") }

// The values that either side holds, and `answer` doesn't.
fn World.lost(self, masks: Two, answer: Int) -> List<Int> {
  @side.members(masks.0 | masks.1).filter(value => not in_mask(answer, value))
}

fn World.is_safe(self, masks: Two) -> Bool { @lost(masks, @answer(masks)).is_empty() }

fn World.tightest(self, masks: Two) -> Int? {
  would_do = @side.masks.filter(mask => {
    @side.is_tighter(mask, @answer(masks)) and @lost(masks, mask).is_empty()
  })

  would_do.min_by(mask => @side.members(mask).size)
}

fn World.run(self) -> UnionReport<Int, Int> {
  check_union(@side.domain(), (a, b) => @answer((a, b)))
}

test "a union is unsafe just where it loses a value, and no tighter answer loses one" (seed: Int) {
  world = random_world(seed)
  report = world.run()
  all = world.combinations().sorted()
  expect report.escapes.map(escape => escape.summaries).sorted()
    == all.filter(masks => not world.is_safe(masks))

  expect report.loose.map(loose => (loose.summaries, loose.tighter)).sorted()
    == all.filter_map(masks => world.tightest(masks).map(tightest => (masks, tightest)))
}
