// Compares `check` with the spec's own words, on random operations.
import random
import soundness { Escape, Loose, Report, Reversal, check }
import ../helpers/calls { sample_calls }
import ../helpers/masks {
  AsRow, Row, Side, four, in_mask, mask_count, product, random_side, steps_from, three, two,
  value_count,
}

type Findings = Report<Row, Row, Int, Int>

// Three inputs have a Pair on the right, and four have one on each side.
table Shape | inputs: Int | most_masks: Int {
  one       | 1           | 20
  two       | 2           | 6
  three     | 3           | 4
  four      | 4           | 3
}

data World {
  shape: Shape,
  inputs: List<Side>,
  output: Side,
  results: Map<Row, List<Int>>,
  answers: Map<Row, Int>,
}

// Its answers start out exact. Some worlds then widen a few of them, and some narrow a few.
fn random_world(shape: Shape, seed: Int) -> World {
  var rng = random.new(seed)
  var world = World {
    shape,
    inputs: List.filled_by(shape.inputs, _ => random_side(edit rng, shape.most_masks)),
    output: random_side(edit rng, 30),
    results: Map(),
    answers: Map(),
  }

  for values in product(world.inputs.map(side => side.values)) {
    world.results[values] = List.filled_by(rng.below(3), _ => rng.below(value_count))
  }

  widening = 0.2 * F64(rng.below(3))
  narrowing = 0.1 * F64(rng.below(2))
  for masks in world.combinations() {
    var answer = 0
    for result in world.real_results(masks) { answer |= 1 << result }
    if rng.chance(widening) { answer |= rng.below(mask_count) }
    if rng.chance(narrowing) { answer &= rng.below(mask_count) }
    world.answers[masks] = answer
  }

  world
}

fn World.combinations(self) -> List<Row> { product(@inputs.map(side => side.masks)) }
fn World.real(self, values: Row) -> List<Int> { @results.get(values) else panic("not an input") }
fn World.answer(self, masks: Row) -> Int { @answers.get(masks) else panic("not a combination") }

fn World.real_inputs(self, masks: Row) -> List<Row> {
  product(List.filled_by(masks.size, at => @inputs[at].members(masks[at])))
}

fn World.real_results(self, masks: Row) -> List<Int> {
  @real_inputs(masks).flat_map(values => @real(values))
}

fn World.is_safe(self, masks: Row, answer: Int) -> Bool {
  @real_results(masks).all(result => in_mask(answer, result))
}

fn World.tighter_answers(self, masks: Row) -> List<Int> {
  if not @is_safe(masks, @answer(masks)) { return [] }
  @output.masks.filter(mask => @output.is_tighter(mask, @answer(masks)) and @is_safe(masks, mask))
}

fn differences(a: Row, b: Row) -> List<Int> {
  List.filled_by(a.size, at => at).filter(at => a[at] != b[at])
}

fn World.is_one_step(self, a: Row, b: Row) -> Bool {
  differences(a, b) is [at] and @inputs[at].is_one_step(a[at], b[at])
}

fn World.is_vaguer(self, a: Row, b: Row) -> Bool {
  a != b and differences(a, b).all(at => @inputs[at].is_tighter(a[at], b[at]))
}

// Without that, a check may also compare inputs that are more than one step apart.
fn World.has_transitive_orders(self) -> Bool { @inputs.all(side => side.order is not :erratic(_)) }

// A combination takes a call for its answer, and one for each real input.
fn World.safety_cost(self) -> Int { @combinations().sum(masks => 1 + @real_inputs(masks).size) }

fn World.vaguer_inputs(self) -> Int {
  @combinations().sum(masks => steps_from(@inputs, masks).size)
}

// Every pair of combinations in which the vaguer one's answer lacks something of the other's.
fn World.reversals(self) -> List<(Row, Row)> {
  pairs = @combinations().flat_map(a => @combinations().map(b => (a, b)))
  pairs.filter(((a, b)) => @is_vaguer(a, b) and not @output.is_within(@answer(a), @answer(b)))
}

type Call = real(Row) | summarized(Row)

// This is a port because two closures can't add to one list of calls.
port Operation {
  real(values: Row) -> List<Int>
  summarized(masks: Row) -> Int
}

type Recorder { world: World, calls: List<Call> = [] }

Recorder is Operation {
  fn real(edit self, values: Row) -> List<Int> {
    @calls.push(:real(values))
    @world.real(values)
  }

  fn summarized(edit self, masks: Row) -> Int {
    @calls.push(:summarized(masks))
    @world.answer(masks)
  }
}

// Returns the report, and the calls of both forms in order.
fn World.record(self, budget: Size, seed: Int) -> (Findings, List<Call>) {
  var recorder = Recorder { world: self }
  report = with Operation = edit recorder { @check_operation(budget, seed) }
  (report, recorder.calls)
}

// Returns the report, and how often the operation was called.
fn World.run(self, budget: Size, seed: Int) -> (Findings, Int) {
  (report, calls) = @record(budget, seed)
  (report, calls.size)
}

fn real(values: any AsRow) -> List<Int> { Operation.real(values.row()) }
fn summarized(masks: any AsRow) -> Int { Operation.summarized(masks.row()) }

// Each shape's inputs have a type of their own.
fn World.check_operation(self, budget: Size, seed: Int) -> Findings {
  sides = @inputs.map(side => side.domain())
  output = @output.domain()
  match @shape {
    :one => in_rows(check(sides[0], output, real, summarized, budget, seed))
    :two => in_rows(check(two(sides), output, real, summarized, budget, seed))
    :three => in_rows(check(three(sides), output, real, summarized, budget, seed))
    :four => in_rows(check(four(sides), output, real, summarized, budget, seed))
  }
}

fn in_rows<Tuple: AsRow>(report: Report<Tuple, Tuple, Int, Int>) -> Findings {
  Findings {
    escapes: report.escapes.map(each => Escape {
      summaries: each.summaries.row(),
      answer: each.answer,
      inputs: each.inputs.row(),
      result: each.result,
    }),
    loose: report.loose.map(each => Loose {
      summaries: each.summaries.row(),
      answer: each.answer,
      tighter: each.tighter,
      needless: each.needless,
      surplus: each.surplus,
    }),
    reversals: report.reversals.map(each => Reversal {
      summaries: each.summaries.row(),
      answer: each.answer,
      vaguer: each.vaguer.row(),
      vaguer_answer: each.vaguer_answer,
      dropped: each.dropped,
      is_strictly_sharper: each.is_strictly_sharper,
    }),
    combinations: report.combinations,
    combinations_checked: report.combinations_checked,
    results_held: report.results_held,
    values_allowed: report.values_allowed,
    tried_every_vaguer_input: report.tried_every_vaguer_input,
  }
}

fn expect_true_findings(world: World, report: Findings) {
  for escape in report.escapes {
    expect escape.answer == world.answer(escape.summaries)
    expect world.real_inputs(escape.summaries).has(escape.inputs)
    expect world.real(escape.inputs).has(escape.result)
    expect not in_mask(escape.answer, escape.result)
  }

  output = world.output
  for loose in report.loose {
    tighter = world.tighter_answers(loose.summaries)
    fewest = output.members(loose.tighter).size
    expect loose.answer == world.answer(loose.summaries) and tighter.has(loose.tighter)
    expect tighter.all(mask => output.members(mask).size >= fewest)
    expect tighter.first_where(mask => output.members(mask).size == fewest) == loose.tighter
    expect loose.surplus == output.members(loose.answer).size - fewest
    expect in_mask(loose.answer, loose.needless) and not in_mask(loose.tighter, loose.needless)
  }

  for found in report.reversals {
    expect world.is_vaguer(found.summaries, found.vaguer)
    if world.has_transitive_orders() { expect world.is_one_step(found.summaries, found.vaguer) }
    expect found.answer == world.answer(found.summaries)
    expect found.vaguer_answer == world.answer(found.vaguer)
    expect in_mask(found.answer, found.dropped) and not in_mask(found.vaguer_answer, found.dropped)
    expect found.is_strictly_sharper == output.is_tighter(found.vaguer_answer, found.answer)
  }
}

// A report misses no reversal if it says that it tried every vaguer input, and nothing else if it
// says that it's complete.
fn expect_nothing_missed(world: World, report: Findings) {
  all = world.combinations().sorted()
  expect report.combinations == all.size
  if report.tried_every_vaguer_input {
    reversals = world.reversals()
    reported = report.reversals.map(found => (found.summaries, found.vaguer))
    steps = all.flat_map(a => steps_from(world.inputs, a).map(b => (a, b)))
    expect reported.is_empty() == reversals.is_empty()
    expect reported.filter(((a, b)) => world.is_one_step(a, b)).sorted()
      == steps.filter(step => reversals.has(step)).sorted()
  }

  if not report.is_complete() { return }
  safe = all.filter(masks => world.is_safe(masks, world.answer(masks)))
  expect report.escapes.map(escape => escape.summaries).sorted()
    == all.filter(masks => not safe.has(masks))

  expect report.loose.map(loose => loose.summaries).sorted()
    == all.filter(masks => not world.tighter_answers(masks).is_empty())

  results = safe.sum(masks => world.real_results(masks).size)
  expect report.results_held == results
  expect report.values_allowed == safe.sum(masks => world.output.members(world.answer(masks)).size)
  expect report.verdict()
    == if safe != all { :unsafe } else if results > 0 { :safe } else { :inconclusive }
}

test "with budget to spare, the findings are exactly the model's" (seed: Int) {
  world = random_world(each(Shape.all), seed)
  (report, _) = world.run(soundness.default_budget, seed)
  expect report.is_complete() and report.tried_every_vaguer_input
  expect_true_findings(world, report)
  expect_nothing_missed(world, report)
  expect world.run(soundness.default_budget, 0).0 == report
}

test "with any budget, each finding is true and no call is over it" (seed: Int, budget: u8) {
  world = random_world(each(Shape.all), seed)
  (report, calls) = world.run(budget, seed)
  expect calls <= budget
  expect_true_findings(world, report)
  expect_nothing_missed(world, report)
  expect report.is_complete() == (budget >= world.safety_cost())
  if not report.is_complete() { expect report.verdict() != :safe }
}

test "a check is complete as soon as its budget covers the safety cost" (seed: Int) {
  world = random_world(each(Shape.all), seed)
  needed = world.safety_cost()
  (short, calls) = world.run(needed - 1, seed)
  expect not short.is_complete() and calls < needed

  // A combination stops trying real inputs at its first escape.
  if short.escapes.is_empty() { expect calls == sample_calls(needed - 1, world.inputs.size) }
  expect world.run(needed, seed).0.is_complete()
}

test "from the safety cost up, a budget only changes the search for reversals" (seed: Int) {
  world = random_world(each(Shape.all), seed)
  (unlimited, _) = world.run(soundness.default_budget, 0)
  steps = world.vaguer_inputs()
  spare = each(0, steps / 2, max(steps - 1, 0), steps)
  (report, calls) = world.run(world.safety_cost() + spare, seed)
  expect unlimited
    == Findings { ..report, reversals: unlimited.reversals, tried_every_vaguer_input: true }

  if report.escapes.is_empty() { expect calls == world.safety_cost() + spare }
  if spare < steps { expect not report.tried_every_vaguer_input }
  if spare == steps and world.has_transitive_orders() { expect report == unlimited }
}

// A check's escapes, and the calls that it makes.
data Trace { escapes: List<Escape<Row, Row, Int, Int>> = [], calls: List<Call> = [] }

// What a check does before it simplifies. If the operation has no results, it makes every call that
// it planned. With results, it makes the same ones, apart from the real inputs after an escape.
fn World.drawn(self, budget: Size, seed: Int) -> Trace {
  var without_results = copy self
  for _, edit results in without_results.results { results.clear() }

  var drawn = Trace {}, summaries = Row(), has_escaped = false
  for call in without_results.record(budget, seed).1 {
    match call {
      :summarized(masks) => {
        summaries = masks
        has_escaped = false
      }
      :real(inputs) => {
        if has_escaped { continue }
        answer = @answer(summaries)
        if @real(inputs).first_where(result => not in_mask(answer, result)) is some(result) {
          drawn.escapes.push(Escape { summaries, answer, inputs, result })
          has_escaped = true
        }
      }
    }

    drawn.calls.push(call)
  }

  drawn
}

fn World.simplified(self, drawn: Trace, budget: Int) -> Trace {
  var trace = copy drawn
  edit first = trace.escapes.first() else return drawn
  for at, side in @inputs {
    would_do = side.masks.filter(mask => {
      side.is_tighter(mask, first.summaries[at]) and in_mask(mask, first.inputs[at])
    })

    tightest = would_do.min_by(mask => side.members(mask).size) else continue
    if trace.calls.size == budget { break }
    masks = first.summaries[..at] + [tightest] + first.summaries[at + 1..]
    trace.calls.push(:summarized(masks))
    if not in_mask(@answer(masks), first.result) {
      first.summaries = masks
      first.answer = @answer(masks)
    }
  }

  trace
}

// Each input gains a summary that holds part of its first one, and the answers are random. So most
// samples have an escape, and many have a tighter summary to try.
fn unsafe_world(shape: Shape, seed: Int) -> World {
  var world = random_world(shape, seed), rng = random.stream(seed, 1)
  for edit side in world.inputs { side.masks.push(side.masks[0] & rng.below(mask_count)) }
  for masks in world.combinations() { world.answers[masks] = rng.below(mask_count) }
  world
}

test "only a sample's first escape is simplified, as far as the budget allows" (seed: Int) {
  world = unsafe_world(each(Shape.all), seed)
  needed = world.safety_cost()
  budget = each(3, 4, 9, needed / 2, needed - 1, needed)
  (report, calls) = world.record(budget, seed)
  drawn = world.drawn(budget, seed)
  expect Trace { escapes: report.escapes, calls }
    == if budget < needed { world.simplified(drawn, budget) } else { drawn }

  expect calls.size <= budget
  expect_true_findings(world, report)
}

// Only each input's last value has a result, which always escapes. So escapes save few calls.
fn late_world(shape: Shape, seed: Int) -> World {
  var world = unsafe_world(shape, seed)
  last = world.inputs.map(side => side.values[side.values.size - 1])
  for values, edit results in world.results {
    results = if values == last { [0] } else { [] }
  }

  for _, edit answer in world.answers { answer &= ~1 }
  world
}

test "with ten calls for each input, a sample's first escape is simplified in full" (seed: Int) {
  shape = each(Shape.all)
  world = late_world(shape, seed)
  for budget in [10 * shape.inputs, 10 * shape.inputs + 1, world.safety_cost() - 1] {
    if not (10 * shape.inputs <= budget < world.safety_cost()) { continue }
    (report, calls) = world.record(budget, seed)
    expect Trace { escapes: report.escapes, calls }
      == world.simplified(world.drawn(budget, seed), Int.max_value())

    expect calls.size <= budget
  }
}

test "in some random samples, each input is tightened, one is refused, or the budget runs out" {
  shape = each(Shape.all)
  var tightened = Set<Int>(), was_refused = false, ran_out = false
  for seed in 0..300 {
    world = unsafe_world(shape, seed)
    budget = min(9, world.safety_cost() - 1)
    drawn = world.drawn(budget, seed)
    if drawn.escapes.is_empty() { continue }
    simplified = world.simplified(drawn, budget)
    changed = differences(drawn.escapes[0].summaries, simplified.escapes[0].summaries)
    tightened.extend(changed)
    if simplified.calls.size - drawn.calls.size > changed.size { was_refused = true }
    if simplified != world.simplified(drawn, budget + shape.inputs) { ran_out = true }
  }

  expect tightened.size == shape.inputs and was_refused and ran_out
}

// Without this, a change to random_world could leave the tests above with nothing to compare.
test "the random worlds have every kind of outcome" {
  shape = each(Shape.all)
  reports = List.filled_by(50, seed => random_world(shape, seed).run(soundness.default_budget, 0).0)
  expect reports.any(report => report.verdict() == :unsafe)
  expect reports.any(report => report.verdict() == :safe and not report.loose.is_empty())
  expect reports.any(report => report.reversals.any(found => found.is_strictly_sharper))
  expect reports.any(report => report.reversals.any(found => not found.is_strictly_sharper))
}

test "in some random worlds, the author's order changes each kind of finding" {
  shape = each(Shape.all)
  var changed = Set<Text>()
  for seed in 0..50 {
    var world = random_world(shape, seed)
    (with_both, _) = world.run(soundness.default_budget, 0)
    world.output.order = :absent
    (with_inputs, _) = world.run(soundness.default_budget, 0)
    for edit side in world.inputs { side.order = :absent }
    (with_neither, _) = world.run(soundness.default_budget, 0)

    if with_both.loose != with_inputs.loose { changed.add("tighter") }
    if with_both.reversals != with_inputs.reversals { changed.add("sharper") }
    if with_inputs.reversals != with_neither.reversals { changed.add("vaguer") }
  }

  expect changed.keys().sorted() == ["sharper", "tighter", "vaguer"]
}
