// Vaguer inputs that give sharper outputs.
import soundness { Domain, Pair, Reversal, check }
import ./helpers/ranges { Range, add, in_range, range, ranges }

// Gives up on the single value 1, and is exact otherwise.
fn blur_one(a: Range) -> Range {
  if a == range(1, 1) { range(0, 3) } else { a }
}

test "an operation whose outputs grow with its inputs has no reversals" {
  inputs = Pair(ranges(0, 3), ranges(0, 3))
  report = check(inputs, ranges(0, 6), ((x, y)) => [x + y], ((a, b)) => add(a, b))
  expect report.reversals.is_empty()
}

test "a vaguer input with a sharper output is reported, and is still safe" {
  report = check(ranges(1, 3), ranges(0, 3), x => [x], blur_one)
  expect report.verdict() == :safe
  expect report.reversals == [
    Reversal {
      summaries: range(1, 1),
      answer: range(0, 3),
      vaguer: range(1, 2),
      vaguer_answer: range(1, 2),
      dropped: 0,
      is_strictly_sharper: true,
    },
  ]
}

test "an output that's sharper at one end and vaguer at the other is marked" {
  report = check(
    ranges(1, 2),
    ranges(0, 3),
    x => [x],
    a => {
      if a == range(1, 1) { range(0, 1) } else { a }
    },
  )

  expect report.reversals.map(each => (each.dropped, each.is_strictly_sharper)) == [(0, false)]
}

test "either input of a pair can be the vaguer one" {
  inputs = Pair(ranges(1, 2), ranges(1, 3))
  left = check(inputs, ranges(0, 3), ((x, _)) => [x], ((a, _)) => blur_one(a))
  right = check(inputs, ranges(0, 3), ((_, y)) => [y], ((_, b)) => blur_one(b))
  expect left.reversals.size == 6 and right.reversals.size == 3
  expect left.reversals.all(each => each.vaguer == (range(1, 2), each.summaries.1))
  expect right.reversals.all(each => each.vaguer == (each.summaries.0, range(1, 2)))
}

test "summaries with the same members aren't vaguer than each other, and are both tried" {
  inputs = Domain<Int, Range>.new([1, 2], [range(1, 9), range(1, 2), range(1, 1)], in_range)
  expect check(inputs, ranges(0, 9), x => [x], a => a).reversals.is_empty()
  expect check(inputs, ranges(0, 9), x => [x], blur_one).reversals.map(each => each.vaguer)
    == [range(1, 9), range(1, 2)]
}

test "a reversal across two steps is reported at each, and judged there" {
  summaries = [range(0, 0), range(0, 1), range(0, 2)]
  inputs = Domain<Int, Range>.new([0, 1, 2], summaries, in_range)

  // The last is strictly sharper than the first, but the middle one only overlaps them.
  answers = [range(0, 2), range(2, 3), range(1, 2)]
  report = check(inputs, ranges(0, 3), _ => [2], a => answers[a.high])
  expect report.reversals.map(each => each.is_strictly_sharper) == [false, false]
}
