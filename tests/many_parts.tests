// Only an operation's inputs have to be numbered, so an answer can have any number of parts.
import random
import soundness { Domain, Pair, TooManyCombinations, check, check_narrowing }
import ./helpers/ranges { Range, in_range, range, ranges }

fn four<T: Owned + Copy>(x: T) -> ((T, T), (T, T)) { ((x, x), (x, x)) }

test "an answer can have seven parts of 528 ranges each" {
  part = ranges(0, 31)
  two = Pair(part, part)
  outputs = Pair(Pair(two, two), Pair(two, part))
  report = check(part, outputs, x => [(four(x), ((x, x), x))], a => (four(a), ((a, a), a)))
  expect report.verdict() == :safe and report.combinations_checked == 528
  expect report.precision_lost_by_part() == List.filled(7, 0.0)
}

fn byte() -> Domain<Int, Range> {
  Domain.new(List.filled_by(256, i => i), [range(0, 0), range(0, 255)], in_range)
}

test "an answer can have eight parts of a byte each" {
  two = Pair(byte(), byte())
  outputs = Pair(Pair(two, two), Pair(two, two))
  report = check(byte(), outputs, x => [(four(x), four(x))], a => (four(a), four(a)))
  expect report.verdict() == :safe and report.combinations_checked == 2
  expect report.precision_lost_by_part() == List.filled(8, 0.0)
}

test "eight bytes as inputs are refused before either function is called" {
  two = Pair(byte(), byte())
  four_bytes = Pair(two, two)
  expect check(
    Pair(four_bytes, four_bytes),
    byte(),
    _ => panic("the real form was called"),
    _ => panic("the summary form was called"),
  ) fails TooManyCombinations {}

  expect check_narrowing(
    Pair(four_bytes, four_bytes),
    _ => panic("the condition was called"),
    (_, _) => panic("the narrowing was called"),
  ) fails TooManyCombinations {}
}

// Eight domains, of which one has another size than the rest. Each has that many values, or else
// that many summaries.
data Sizes { usual: Int, other: Int, other_at: Int, is_values: Bool }

// Their product is about as likely to reach 2^63 as not to.
fn random_sizes(edit rng: random.Rng) -> Sizes {
  Sizes {
    usual: 220 + rng.below(50),
    other: 1 + rng.below(300),
    other_at: rng.below(8),
    is_values: rng.chance(0.5),
  }
}

fn Sizes.can_be_numbered(self) -> Bool { i128(@usual.pow(7)) * @other <= Int.max_value() }

type Two = Pair<Domain<Int, Range>, Domain<Int, Range>>
type Four = Pair<Two, Two>

fn Sizes.domains(self) -> Pair<Four, Four> {
  var d = List.filled(8, @domain(@usual))
  d[@other_at] = @domain(@other)
  Pair(Pair(Pair(d[0], d[1]), Pair(d[2], d[3])), Pair(Pair(d[4], d[5]), Pair(d[6], d[7])))
}

fn Sizes.domain(self, size: Int) -> Domain<Int, Range> {
  (values, summaries) = if @is_values { (size, 1) } else { (1, size) }
  Domain.new(List.filled_by(values, i => i), List.filled(summaries, range(0, 0)), in_range)
}

test "a check is refused just when its inputs can't be numbered, whatever its outputs" (seed: Int) {
  var rng = random.new(seed)
  (inputs, outputs) = (random_sizes(edit rng), random_sizes(edit rng))
  var was_called = false, was_refused = false
  {
    _ = check(
      inputs.domains(),
      outputs.domains(),
      x => [x],
      a => {
        was_called = true
        a
      },
      budget: 10,
    )
  } catch TooManyCombinations(_) {
    was_refused = true
  }

  expect was_called == inputs.can_be_numbered() and was_refused != was_called
}
