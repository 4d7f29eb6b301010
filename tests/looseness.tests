// Loose answers, and the precision that they lose.
import random
import soundness { Domain, Loose, Pair, check }
import ./helpers/ranges { Range, add, in_range, range, ranges }

fn widen(a: Range) -> Range { range(a.low - 1, a.high + 1) }

test "an exact operation gives nothing away" {
  inputs = Pair(ranges(0, 2), ranges(0, 2))
  report = check(inputs, ranges(-1, 5), ((x, y)) => [x + y], ((a, b)) => add(a, b))
  expect report.loose.is_empty() and report.precision_lost() == 0.0
}

test "a loose answer names the tightest summary, and is still safe" {
  report = check(ranges(2, 2), ranges(0, 4), x => [x], widen)
  expect report.verdict() == :safe
  expect report.loose == [
    Loose {
      summaries: range(2, 2),
      answer: range(1, 3),
      tighter: range(2, 2),
      needless: 1,
      surplus: 2,
    },
  ]
}

test "of equally tight summaries, a loose answer names the first that was supplied" (seed: Int) {
  // Those that tie differ in their members too. There are enough that an unstable sort would show.
  tied = List.filled_by(20, i => range(-i, 2)) + List.filled_by(20, i => range(2, 4 + i))
  var rng = random.new(seed)
  var summaries = tied + List.filled_by(20, i => range(-i, 3)) + [range(0, 0), range(3, 4)]
  rng.shuffle(edit summaries)

  outputs = Domain<Int, Range>.new([0, 1, 2, 3, 4], summaries, in_range)
  report = check(ranges(2, 2), outputs, x => [x], _ => range(0, 4))
  expect report.loose is [loose] and summaries.first_where(each => tied.has(each)) == loose.tighter
}

test "the precision lost is the share of allowed values that weren't needed" {
  // The answers hold 3, 3 and 4 values, and each has 2 too many.
  expect check(ranges(1, 2), ranges(0, 4), x => [x], widen).precision_lost() == 0.6
  expect check(ranges(1, 2), ranges(0, 4), x => [x], widen, budget: 0).precision_lost() is none
}

test "gaps that no supplied summary can express aren't loose" {
  report = check(ranges(0, 2), ranges(0, 4), x => [2 * x], a => range(2 * a.low, 2 * a.high))
  expect report.loose.is_empty()
}

test "a smaller summary isn't tighter if it holds something that the answer doesn't" {
  outputs = Domain<Int, Range>.new([0, 1, 2, 3, 4], [range(0, 1)], in_range)
  expect check(ranges(1, 1), outputs, x => [x], _ => range(1, 4)).loose.is_empty()
  expect check(ranges(1, 1), outputs, x => [x], _ => range(0, 4)).loose.size == 1
}

test "a summary with the same members isn't tighter" {
  outputs = Domain<Int, Range>.new([0, 1], [range(0, 1), range(-5, 5)], in_range)
  expect check(ranges(1, 1), outputs, x => [x], _ => range(-9, 9)).loose.is_empty()
}

test "a tighter summary has to hold the results outside the universe too" {
  report = check(ranges(1, 1), ranges(0, 2), x => [x, 7], _ => range(0, 7))
  expect report.verdict() == :safe and report.loose.is_empty()
}

test "an unsafe answer isn't also called loose" {
  report = check(ranges(1, 1), ranges(0, 4), x => [x, 4], _ => range(0, 3))
  expect report.escapes.size == 1 and report.loose.is_empty()
}

test "an answer to inputs with no result is loose beside an empty summary" {
  outputs = Domain<Int, Range>.new([0, 1], [range(0, 0), range(1, 0)], in_range)
  report = check(ranges(0, 0), outputs, _ => [], a => a)
  expect report.loose.map(loose => loose.tighter) == [range(1, 0)]
}
