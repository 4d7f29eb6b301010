// The signs in README.md.
import soundness { Domain, Pair, check }
import system { FakeStdout }

type Sign = negative | zero | positive | unknown

fn holds(sign: Sign, value: Int) -> Bool {
  match sign {
    :negative => value < 0
    :zero => value == 0
    :positive => value > 0
    :unknown => true
  }
}

fn add_signs(a: Sign, b: Sign) -> Sign {
  if a == b { a } else { :unknown }
}

fn example_main() {
  signs = Domain<Int, Sign>.new([-2, -1, 0, 1, 2], Sign.all, holds)
  sums = check(Pair(signs, signs), signs, ((x, y)) => [x + y], ((a, b)) => add_signs(a, b))
  Console.print(sums.describe(examples: 1))

  // The same rule is wrong for subtraction.
  differences = check(Pair(signs, signs), signs, ((x, y)) => [x - y], ((a, b)) => add_signs(a, b))
  Console.print(differences.describe(examples: 1))
}

test "the program prints what README.md shows" {
  var stdout = FakeStdout.new()
  with Console = edit stdout { example_main() }
  expect stdout.out.utf8_lossy() == """
    safe: checked 16 of 16 combinations in full
    loose answers: 4
      (zero, negative) gives unknown, but negative would do, which rules out 0
    precision lost: 17.1%
    unsafe: checked 16 of 16 combinations in full
    escaped results: 2
      (negative, negative) gives negative, but (-2, -2) really gives 0
    loose answers: 6
      (zero, negative) gives unknown, but positive would do, which rules out -2
    precision lost: 27.3%

    """
}

test "adding signs never excludes a real sum" {
  signs = Domain<Int, Sign>.new([-2, -1, 0, 1, 2], Sign.all, holds)
  report = check(Pair(signs, signs), signs, ((x, y)) => [x + y], ((a, b)) => add_signs(a, b))
  expect report.verdict() == :safe

  // It's safe, but it could be sharper.
  expect "{report.loose[0]}"
    == "(zero, negative) gives unknown, but negative would do, which rules out 0"
}

test "a tighter summary only has to hold the results for the universe's inputs" {
  signs = Domain<Int, Sign>.new([-1, 0, 1], Sign.all, holds)
  report = check(Pair(signs, signs), signs, ((x, y)) => [x - y], _ => :unknown)
  expect report.loose.any(
    each => each.summaries == (:positive, :positive) and each.tighter == :zero
  )
}
