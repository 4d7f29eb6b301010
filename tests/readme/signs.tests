// The signs in README.md.
import soundness { Domain, Pair, check }

type Sign = negative | zero | positive | unknown

fn holds(sign: Sign, value: Int) -> Bool {
  match sign {
    :negative => value < 0
    :zero => value == 0
    :positive => value > 0
    :unknown => true
  }
}

fn add_signs(a: Sign, b: Sign) -> Sign {
  if a == b { a } else { :unknown }
}

test "adding signs never excludes a real sum" {
  signs = Domain<Int, Sign>.new([-2, -1, 0, 1, 2], Sign.all, holds)
  report = check(Pair(signs, signs), signs, ((x, y)) => [x + y], ((a, b)) => add_signs(a, b))
  expect report.verdict() == :safe

  // It's safe, but it could be sharper.
  expect "{report.loose[0]}"
    == "(zero, negative) gives unknown, but negative would do, which rules out 0"
}

test "a tighter summary only has to hold the results for the universe's inputs" {
  signs = Domain<Int, Sign>.new([-1, 0, 1], Sign.all, holds)
  report = check(Pair(signs, signs), signs, ((x, y)) => [x - y], _ => :unknown)
  expect report.loose.any(
    each => each.summaries == (:positive, :positive) and each.tighter == :zero
  )
}
