// How many calls any kind of check makes, and what a budget buys from the safety cost up. What
// happens with less is in sampling.tests.
import soundness { Domain, Pair, Report, check, check_narrowing, check_union }
import ./helpers/calls { Calls, Counter, calls_made, counted }
import ./helpers/ranges {
  Range, add, crowded, hull, in_range, narrow_less, one_range, range, ranges, ranges_and_empty,
  right_union, wrong_at_six,
}

with Calls = Counter {}

test "a check spends its budget and no more, and is safe once that's enough" {
  // There are 6 ranges, with 10 members and 6 steps to a vaguer range in all.
  safety_cost = 6 * 6 + 10 * 10
  needed = safety_cost + 2 * 6 * 6
  budget = each(0..=needed + 2)
  small = ranges(0, 2)
  report = check(
    Pair(small, small),
    small,
    ((x, y)) => counted([x + y]),
    ((a, b)) => counted(add(a, b)),
    budget,
    each(0, -7),
  )

  // From ten calls for each input, a sample keeps back one for each.
  expect calls_made() == if 20 <= budget < safety_cost { budget - 2 } else { min(budget, needed) }
  expect report.verdict() == if budget >= safety_cost { :safe } else { :inconclusive }
}

test "the default budget is a million calls" {
  inputs = Pair(one_range(1000), one_range(1001))
  report = check(inputs, one_range(1000), ((x, _)) => [x], ((a, _)) => a)

  // The answer takes a call, and one is kept back for each input.
  expect report.results_held == 1_000_000 - 1 - 2
}

test "the largest budget finds an escape at the first of a trillion real inputs" {
  inputs = Pair(one_range(10_000), Pair(one_range(10_000), one_range(10_000)))
  report = check(inputs, one_range(2), v => [v.0], _ => range(1, 1), budget: 1 << 56)
  expect report.escapes.map(escape => escape.inputs) == [(0, (0, 0))]
}

test "a check spends nothing on the real inputs after an escape" (safe_calls: u8, seed: Int) {
  two = Pair(one_range(1000), one_range(1000))
  var calls = 0

  // The smaller budget takes a sample of the trillion inputs, and the larger covers them all.
  report = check(
    Pair(two, two),
    one_range(2),
    _ => {
      calls += 1
      [calls]
    },
    _ => range(0, safe_calls),
    each(1 << 39, 1 << 56),
    seed,
  )

  expect report.verdict() == :unsafe and calls == Int(safe_calls) + 1
}

// Checks a summary form of the identity on the six ranges over 0 to 2, and counts the calls. The
// safety cost is 16, and there are 6 vaguer inputs.
fn check_six(
  summarized: fn(Range) -> Range,
  budget: Size,
  seed: Int,
) -> Report<Int, Range, Int, Range> {
  check(ranges(0, 2), ranges(0, 2), x => counted([x]), a => counted(summarized(a)), budget, seed)
}

test "a check is safe at the safety cost, and says if it left vaguer inputs untried" (seed: Int) {
  budget = each(15..=22)
  report = check_six(a => a, budget, seed)
  expect calls_made() == if budget == 15 { 14 } else { budget }
  expect report.tried_every_vaguer_input == (budget == 22)
  safe = "safe: checked 6 of 6 combinations in full\nprecision lost: 0.0%"
  match budget {
    15 => expect report.verdict() == :inconclusive and not report.describe().contains("vaguer")
    22 => expect report.describe() == safe
    else => expect report.describe() == "{safe}\nnot every vaguer input was tried"
  }
}

test "an answer can be loose though its vaguer inputs weren't tried" (seed: Int) {
  report = check_six(_ => range(0, 2), 16, seed)
  expect report.verdict() == :safe and report.loose.size == 5
  expect report.describe().contains("precision lost: 44.4%")
}

test "findings keep their order, which counts vaguer inputs, when none is tried" (seed: Int) {
  // [1, 1] has two vaguer inputs, and the points beside it have one.
  report = check_six(_ => range(9, 9), each(16, 22), seed)
  expect report.escapes.map(escape => escape.summaries)
    == [range(0, 0), range(2, 2), range(1, 1), range(0, 1), range(1, 2), range(0, 2)]
}

test "the seed chooses which vaguer inputs get the calls that are left over" {
  budget = each(17, 22)
  reports = List.filled_by(100, seed => {
    check_six(a => if a == range(0, 0) { range(0, 2) } else { a }, budget, seed)
  })

  for report in reports {
    expect report.verdict() == :safe and report.loose.size == 1
    expect report.describe().contains("precision lost: 16.7%")
    expect report.reversals.all(each => (each.summaries, each.vaguer) == (range(0, 0), range(0, 1)))
  }

  found = reports.count(report => report.reversals.size == 1)
  expect if budget == 22 { found == 100 } else { 0 < found < 100 }
}

test "the default budget shows that adding ranges over 17 values is safe" {
  set_time_limit(120s)
  (inputs, outputs) = (Pair(ranges(0, 16), ranges(0, 16)), ranges(0, 32))
  safe = "safe: checked 23,409 of 23,409 combinations in full\nprecision lost: 0.0%"
  expect check(inputs, outputs, ((x, y)) => [x + y], ((a, b)) => add(a, b)).describe()
    == "{safe}\nnot every vaguer input was tried"

  expect check(inputs, outputs, ((x, y)) => [x + y], ((a, b)) => add(a, b), 1_045_602).describe()
    == safe
}

test "vaguer inputs can't crowd out an escape that the budget could find" {
  domain = crowded()
  budget = each(1245, 5000)
  for seed in 0..20 {
    report = check(domain, domain, x => [x], wrong_at_six, budget, seed)
    expect report.describe().starts_with("unsafe: checked 465 of 465 combinations in full")
    expect report.escapes.map(escape => "{escape}") == ["[6, 6] gives [7, 7], but 6 really gives 6"]
  }
}

test "with nothing vaguer to try, the safety cost finishes the search" (seed: Int) {
  points = Domain.new([0, 1, 2], [range(0, 0), range(1, 1), range(2, 2)], in_range)
  report = check(points, ranges(0, 2), x => [x], a => a, 6, seed)
  expect report.verdict() == :safe and report.tried_every_vaguer_input
}

test "each of a narrowing's combinations counts as two, so the safety cost doubles" (seed: Int) {
  budget = each(271, 272, 415, 416)
  inputs = Pair(ranges(0, 2), ranges(0, 2))
  report = check_narrowing(inputs, ((x, y)) => [x < y], narrow_less, budget, seed)
  safe = "safe: checked 72 of 72 combinations in full\nprecision lost: 0.0% (by part: 0.0%, 0.0%)"
  match budget {
    271 => expect report.verdict() == :inconclusive
    416 => expect report.describe() == safe
    else => expect report.describe() == "{safe}\nnot every vaguer input was tried"
  }
}

test "each value of each side of a union takes one call of the budget" {
  expect check_union(ranges_and_empty(0, 15), right_union, 242_352).verdict() == :inconclusive
  expect check_union(ranges_and_empty(0, 15), right_union, 242_353).verdict() == :safe
}

fn widens_zero(a: Range, b: Range) -> Range {
  if a == range(0, 0) and b == a { range(0, 2) } else { hull(a, b) }
}

test "a union's budget goes to safety first, and then to vaguer inputs" {
  expect check_union(ranges(0, 2), widens_zero, 155).verdict() == :inconclusive
  for budget in [156, 227] {
    short = check_union(ranges(0, 2), widens_zero, budget)
    expect short.verdict() == :safe
    expect short.describe().ends_with("\nnot every vaguer input was tried")
  }

  report = check_union(ranges(0, 2), widens_zero, 228)
  expect report.results_held == 120
  expect report.describe() == """
    safe: checked 36 of 36 combinations in full
    loose answers: 1
      ([0, 0], [0, 0]) gives [0, 2], but [0, 0] would do, which rules out 1
    vaguer inputs with sharper outputs: 2
      ([0, 0], [0, 0]) gives [0, 2], but the vaguer ([0, 1], [0, 0]) gives [0, 1], which rules out 2
      ([0, 0], [0, 0]) gives [0, 2], but the vaguer ([0, 0], [0, 1]) gives [0, 1], which rules out 2
    precision lost: 2.2%
    """
}
