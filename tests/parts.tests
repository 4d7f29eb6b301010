// Answers with several parts.
import soundness { Domain, Pair, Report, check }
import ./helpers/ranges { Range, byte, range, ranges }
import ./helpers/truths { Truth, truths }

test "each part is judged by its own domain, and one that isn't loose is kept as it was given" {
  outputs = Pair(ranges(0, 2), truths())
  zero = each(range(0, 0), range(-9, 0))
  report = check(
    ranges(0, 2),
    outputs,
    x => [(x, x == 0)],
    a => (if a == range(0, 0) { zero } else { a }, :maybe),
  )
  expect report.describe(examples: 0) == """
    safe: checked 6 of 6 combinations in full
    loose answers: 4
    precision lost: 18.2% (by part: 0.0%, 33.3%)
    """

  expect "{report.loose[0]}"
    == "[0, 0] gives ({zero}, maybe), but ({zero}, yes) would do, which rules out (0, false)"
}

fn two() -> Pair<Domain<Int, Range>, Domain<Int, Range>> { Pair(ranges(0, 2), ranges(0, 2)) }

test "a result escapes if any part does, and then none of the answer counts" {
  report = check(ranges(0, 2), two(), x => [(x, x)], a => (range(0, 2), range(a.low, a.low)))
  expect report.describe(examples: 0) == """
    unsafe: checked 6 of 6 combinations in full
    escaped results: 3
    loose answers: 3
    vaguer inputs with sharper outputs: 3
    precision lost: 50.0% (by part: 66.7%, 0.0%)
    """

  expect not report.reversals.any(each => each.is_strictly_sharper)
  for line in [
    "[0, 1] gives ([0, 2], [0, 0]), but 1 really gives (1, 1)",
    "[0, 0] gives ([0, 2], [0, 0]), but ([0, 0], [0, 0]) would do, which rules out (1, 0)",
    "[1, 1] gives ([0, 2], [1, 1]), but the vaguer [0, 1] gives ([0, 2], [0, 0]), which rules out (0, 1)",
  ] {
    expect report.describe().contains(line)
  }
}

test "an answer with an empty part is never loose, adds nothing to precision, and loses no tuple" {
  report = check(ranges(0, 2), two(), _ => [], a => (range(a.high - a.low, 2), range(1, 0)))
  expect report.loose.is_empty() and report.reversals.is_empty()
  expect report.precision_lost() is none and report.precision_lost_by_part() is none
}

// The second part could always be `no`.
fn check_shifted(first: Domain<Int, Range>) -> Report<Int, Range, (Int, Bool), (Range, Truth)> {
  outputs = Pair(first, truths())
  check(
    ranges(0, 2),
    outputs,
    x => [(x + 10, false)],
    a => (range(a.low + 10, a.high + 10), :maybe),
  )
}

test "a part that lies wholly outside its universe hides the other parts' looseness" {
  expect check_shifted(ranges(0, 2)).describe() == "safe: checked 6 of 6 combinations in full"
  expect check_shifted(ranges(10, 12)).describe(examples: 0) == """
    safe: checked 6 of 6 combinations in full
    loose answers: 6
    precision lost: 27.3% (by part: 0.0%, 50.0%)
    """
}

// The tuple that's dropped when a vaguer input turns ([0, 1], [0, 1]) into (a, b), and whether
// that's strictly sharper.
fn reversal_to(a: Range, b: Range) -> ((Int, Int), Bool) {
  report = check(
    ranges(0, 1),
    two(),
    _ => [],
    given => if given.low < given.high { (a, b) } else { (range(0, 1), range(0, 1)) },
  )
  (report.reversals[0].dropped, report.reversals[0].is_strictly_sharper)
}

test "a reversal names the first tuple that's ruled out, with the leftmost part changing slowest" {
  expect reversal_to(range(1, 1), range(0, 0)) == ((0, 0), true)
  expect reversal_to(range(0, 0), range(0, 0)) == ((0, 1), true)
  expect reversal_to(range(0, 0), range(0, 1)) == ((1, 0), true)
}

test "a part of a strictly sharper answer can only gain values if another is empty" {
  expect reversal_to(range(0, 0), range(0, 2)) == ((1, 0), false)
  expect reversal_to(range(1, 0), range(0, 2)) == ((0, 0), true)

  // This allows no new tuple, but its second part lost a value and isn't tighter.
  expect reversal_to(range(1, 0), range(1, 2)) == ((0, 0), false)
}

test "the parts' shares are from left to right, whatever the nesting" {
  (point, part) = (ranges(0, 0), ranges(0, 3))
  (a, b, c) = (range(0, 3), range(0, 0), range(0, 1))
  left = check(point, Pair(Pair(part, part), part), x => [((x, x), x)], _ => ((a, b), c))
  right = check(point, Pair(part, Pair(part, part)), x => [(x, (x, x))], _ => (a, (b, c)))
  expect left.precision_lost_by_part() == [0.75, 0.0, 0.5]
  expect right.precision_lost_by_part() == [0.75, 0.0, 0.5]
  expect left.loose.map(loose => loose.surplus) == [4] and left.values_allowed == 7
}

test "a single part's share is the whole" {
  report = check(ranges(0, 0), ranges(0, 3), x => [x], _ => range(0, 3))
  expect report.precision_lost_by_part() == [0.75]
}

fn is_same(summary: Int?, value: Int?) -> Bool { summary == value or summary == 9 }

test "none can be a part's value, or its tighter summary" {
  nullable = Domain<Int?, Int?>.new([none, 0], [none, 0], is_same)
  report = check(ranges(0, 0), Pair(nullable, nullable), _ => [(0, none)], _ => (9, 9))
  expect report.loose is [loose] and loose.tighter == (0, none) and loose.needless == (none, none)
}

// Only an operation's inputs have to be numbered, so an answer can have any number of parts.
fn four<T: Owned + Copy>(x: T) -> ((T, T), (T, T)) { ((x, x), (x, x)) }

test "an answer can have seven parts of 528 ranges each" {
  part = ranges(0, 31)
  two = Pair(part, part)
  outputs = Pair(Pair(two, two), Pair(two, part))
  report = check(part, outputs, x => [(four(x), ((x, x), x))], a => (four(a), ((a, a), a)))
  expect report.verdict() == :safe and report.combinations_checked == 528
  expect report.precision_lost_by_part() == List.filled(7, 0.0)
}

test "an answer can have eight parts of a byte each" {
  two = Pair(byte(), byte())
  outputs = Pair(Pair(two, two), Pair(two, two))
  report = check(byte(), outputs, x => [(four(x), four(x))], a => (four(a), four(a)))
  expect report.verdict() == :safe and report.combinations_checked == 2
  expect report.precision_lost_by_part() == List.filled(8, 0.0)
}
