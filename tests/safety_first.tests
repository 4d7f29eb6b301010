// How a budget is divided between safety and vaguer inputs.
import soundness { Domain, Pair, Report, check }
import ./helpers/calls { Calls, Counter, calls_made, counted, sample_calls }
import ./helpers/ranges { Range, add, all_ranges, in_range, range, ranges }

with Calls = Counter {}

// Checks a summary form of the identity on the six ranges over 0 to 2, and counts the calls. The
// safety cost is 16, and there are 6 vaguer inputs.
fn check_six(
  summarized: fn(Range) -> Range,
  budget: Size,
  seed: Int,
) -> Report<Int, Range, Int, Range> {
  check(ranges(0, 2), ranges(0, 2), x => counted([x]), a => counted(summarized(a)), budget, seed)
}

test "a check is safe at the safety cost, and says if it left vaguer inputs untried" (seed: Int) {
  budget = each(15..=22)
  report = check_six(a => a, budget, seed)
  expect calls_made() == if budget == 15 { 14 } else { budget }
  expect report.tried_every_vaguer_input == (budget == 22)
  safe = "safe: checked 6 of 6 combinations in full\nprecision lost: 0.0%"
  match budget {
    15 => expect report.verdict() == :inconclusive and not report.describe().contains("vaguer")
    22 => expect report.describe() == safe
    else => expect report.describe() == "{safe}\nnot every vaguer input was tried"
  }
}

test "an answer can be loose though its vaguer inputs weren't tried" (seed: Int) {
  report = check_six(_ => range(0, 2), 16, seed)
  expect report.verdict() == :safe and report.loose.size == 5
  expect report.describe().contains("precision lost: 44.4%")
}

test "findings keep their order, which counts vaguer inputs, when none is tried" (seed: Int) {
  // [1, 1] has two vaguer inputs, and the points beside it have one.
  report = check_six(_ => range(9, 9), each(16, 22), seed)
  expect report.escapes.map(escape => escape.summaries)
    == [range(0, 0), range(2, 2), range(1, 1), range(0, 1), range(1, 2), range(0, 2)]
}

test "the seed chooses which vaguer inputs get the calls that are left over" {
  budget = each(17, 22)
  reports = List.filled_by(100, seed => {
    check_six(a => if a == range(0, 0) { range(0, 2) } else { a }, budget, seed)
  })

  for report in reports {
    expect report.verdict() == :safe and report.loose.size == 1
    expect report.describe().contains("precision lost: 16.7%")
    expect report.reversals.all(each => (each.summaries, each.vaguer) == (range(0, 0), range(0, 1)))
  }

  found = reports.count(report => report.reversals.size == 1)
  expect if budget == 22 { found == 100 } else { 0 < found < 100 }
}

test "the default budget shows that adding ranges over 17 values is safe" {
  set_time_limit(120s)
  (inputs, outputs) = (Pair(ranges(0, 16), ranges(0, 16)), ranges(0, 32))
  safe = "safe: checked 23,409 of 23,409 combinations in full\nprecision lost: 0.0%"
  expect check(inputs, outputs, ((x, y)) => [x + y], ((a, b)) => add(a, b)).describe()
    == "{safe}\nnot every vaguer input was tried"

  expect check(inputs, outputs, ((x, y)) => [x + y], ((a, b)) => add(a, b), 1_045_602).describe()
    == safe
}

// Many of these 465 ranges hold the same values, so each has many vaguer ones.
fn crowded() -> Domain<Int, Range> { Domain.new([6, 12, 18, 24], all_ranges(0, 29), in_range) }

fn wrong_at_six(a: Range) -> Range {
  if a == range(6, 6) { range(7, 7) } else { a }
}

test "vaguer inputs can't crowd out an escape that the budget could find" {
  domain = crowded()
  budget = each(1245, 5000)
  for seed in 0..20 {
    report = check(domain, domain, x => [x], wrong_at_six, budget, seed)
    expect report.describe().starts_with("unsafe: checked 465 of 465 combinations in full")
    expect report.escapes.map(escape => "{escape}") == ["[6, 6] gives [7, 7], but 6 really gives 6"]
  }
}

test "with nothing vaguer to try, the safety cost finishes the search" (seed: Int) {
  points = Domain.new([0, 1, 2], [range(0, 0), range(1, 1), range(2, 2)], in_range)
  report = check(points, ranges(0, 2), x => [x], a => a, 6, seed)
  expect report.verdict() == :safe and report.tried_every_vaguer_input
}

test "vaguer inputs can't crowd safety out of a sample" {
  domain = crowded()
  for seed in 0..20 {
    report = check(domain, domain, x => [x], wrong_at_six, 1000, seed)
    expect report.combinations_checked >= 200 and report.verdict() != :safe
  }
}

test "a sample still finds reversals" {
  report = check(
    Pair(ranges(0, 31), ranges(0, 31)),
    ranges(0, 62),
    ((x, y)) => [x + y],
    ((a, b)) => if (a.high - a.low) % 2 == 0 { range(0, 62) } else { add(a, b) },
    100_000,
    each(0..5),
  )

  expect report.verdict() == :inconclusive and report.reversals.size >= 100
}

// This shrinks as its input grows, so each vaguer input that's tried is reported as a reversal.
fn shrinking(a: Range) -> Range { range(a.high - a.low, 40) }

test "a sample gives vaguer inputs up to a quarter of its budget, and safety the rest" (seed: Int) {
  // Each narrow range has one real input and 30 vaguer ones. The safety cost is 180.
  narrow = List.filled_by(30, _ => range(-1, 0))
  wide = List.filled_by(30, _ => range(-1, 9))
  inputs = Domain.new([-1, 5, 6], narrow + wide, in_range)
  outputs = Domain.new(List.filled_by(41, i => i), [range(40, 40)], in_range)
  for budget in 0..180 {
    report = check(inputs, outputs, _ => counted([40]), a => counted(shrinking(a)), budget, seed)
    expect calls_made() == sample_calls(budget, 1)
    expect report.escapes.is_empty()
    expect report.reversals.size <= budget / 4
    if budget >= 100 { expect report.reversals.size > 0 }
  }
}

test "one combination with many vaguer inputs doesn't cut the rest of a sample short" {
  // The empty range is one step from each of the others, which take four calls each.
  summaries = List.filled_by(200, i => range(3 * i, 3 * i + 2)) + [range(1, 0)]
  inputs = Domain.new(List.filled_by(600, i => i), summaries, in_range)
  checked = List.filled_by(40, seed => {
    check(inputs, inputs, x => [x], a => a, 600, seed).combinations_checked
  })

  expect checked.all(count => count >= 450 / 4 - 3)
}

test "a large combination that's drawn last still tries its vaguer input" {
  // Only [100, 399] has a vaguer input, and either wide range is enough to end the draw.
  summaries = List.filled_by(100, i => range(i, i)) + [range(100, 399), range(100, 400)]
  inputs = Domain.new(List.filled_by(401, i => i), summaries, in_range)
  for seed in 0..40 {
    var asked = List<Range>()
    _ = check(
      inputs,
      ranges(0, 0),
      _ => [0],
      a => {
        asked.push(a)
        range(0, 0)
      },
      299,
      seed,
    )

    if asked.has(range(100, 399)) { expect asked.has(range(100, 400)) }
  }
}
