// When a check of any kind fails with TooManyCombinations.
import random
import soundness { Domain, Pair, TooManyCombinations, check, check_narrowing, check_union }
import ./helpers/ranges { Range, byte, in_range, one_range, range, sized }

test "inputs whose combinations can't be numbered are refused" {
  one = if each(true, false) { sized(256, 1) } else { sized(1, 256) }
  two = Pair(one, one)
  four = Pair(two, two)
  expect check(Pair(four, four), one, _ => [], _ => range(1, 0), 1) fails TooManyCombinations {}
}

test "inputs of unequal sizes are refused from 2^63 combinations, and no sooner" {
  is_values = each(true, false)
  domains = [127, 128, 256].map(size => if is_values { sized(size, 1) } else { sized(1, size) })
  (under, at, side) = (domains[0], domains[1], domains[2])
  three = Pair(side, Pair(side, side))
  seven = Pair(side, Pair(three, three))
  one = one_range(1)
  expect check(Pair(seven, under), one, _ => [], _ => range(1, 0), 1) succeeds
  expect check(Pair(under, seven), one, _ => [], _ => range(1, 0), 1) succeeds
  expect check(Pair(seven, at), one, _ => [], _ => range(1, 0), 1) fails TooManyCombinations {}
  expect check(Pair(at, seven), one, _ => [], _ => range(1, 0), 1) fails TooManyCombinations {}
  expect "{TooManyCombinations {}}"
    == "the inputs have 2^63 or more combinations of values or of summaries"
}

test "inputs that can't be numbered are refused even beside one that has no values or summaries" {
  two = Pair(one_range(256), one_range(256))
  eight = Pair(Pair(two, two), Pair(two, two))
  bare = sized(0, 0)
  expect check(Pair(bare, eight), bare, _ => [], ((a, _)) => a) fails TooManyCombinations {}
  expect check(Pair(eight, bare), bare, _ => [], ((_, b)) => b) fails TooManyCombinations {}
}

test "the most combinations of values that a check accepts can be sampled" {
  // These sizes multiply to 2^63 - 1.
  small = Pair(Pair(one_range(49), one_range(73)), Pair(one_range(127), one_range(337)))
  large = Pair(one_range(92_737), one_range(649_657))
  report = check(Pair(small, large), one_range(49), v => [v.0.0.0], s => s.0.0.0, budget: 100)
  expect report.verdict() == :inconclusive and report.results_held == 100 - 1 - 6
}

test "eight bytes as inputs are refused before either function is called" {
  two = Pair(byte(), byte())
  four_bytes = Pair(two, two)
  expect check(
    Pair(four_bytes, four_bytes),
    byte(),
    _ => panic("the real form was called"),
    _ => panic("the summary form was called"),
  ) fails TooManyCombinations {}

  expect check_narrowing(
    Pair(four_bytes, four_bytes),
    _ => panic("the condition was called"),
    (_, _) => panic("the narrowing was called"),
  ) fails TooManyCombinations {}
}

// Eight domains, of which one has another size than the rest. Each has that many values, or else
// that many summaries.
data Sizes { usual: Int, other: Int, other_at: Int, is_values: Bool }

// Their product is about as likely to reach 2^63 as not to.
fn random_sizes(edit rng: random.Rng) -> Sizes {
  Sizes {
    usual: 220 + rng.below(50),
    other: 1 + rng.below(300),
    other_at: rng.below(8),
    is_values: rng.chance(0.5),
  }
}

fn Sizes.can_be_numbered(self) -> Bool { i128(@usual.pow(7)) * @other <= Int.max_value() }

type Two = Pair<Domain<Int, Range>, Domain<Int, Range>>

type Four = Pair<Two, Two>

fn Sizes.domains(self) -> Pair<Four, Four> {
  var d = List.filled(8, @domain(@usual))
  d[@other_at] = @domain(@other)
  Pair(Pair(Pair(d[0], d[1]), Pair(d[2], d[3])), Pair(Pair(d[4], d[5]), Pair(d[6], d[7])))
}

fn Sizes.domain(self, size: Int) -> Domain<Int, Range> {
  (values, summaries) = if @is_values { (size, 1) } else { (1, size) }
  Domain.new(List.filled_by(values, i => i), List.filled(summaries, range(0, 0)), in_range)
}

test "a check is refused just when its inputs can't be numbered, whatever its outputs" (seed: Int) {
  var rng = random.new(seed)
  (inputs, outputs) = (random_sizes(edit rng), random_sizes(edit rng))
  var was_called = false, was_refused = false
  {
    _ = check(
      inputs.domains(),
      outputs.domains(),
      x => [x],
      a => {
        was_called = true
        a
      },
      budget: 10,
    )
  } catch TooManyCombinations(_) {
    was_refused = true
  }

  expect was_called == inputs.can_be_numbered() and was_refused != was_called
}

test "a narrowing is refused from 2^62 combinations of summaries, and no sooner" {
  side = sized(256, 256)
  three = Pair(side, Pair(side, side))
  seven = Pair(side, Pair(three, three))
  most = check_narrowing(Pair(seven, sized(127, 63)), _ => [true], (a, _) => a, 100)
  expect most.combinations == 126 << 56
  expect check_narrowing(
    Pair(seven, sized(1, 64)),
    _ => [true],
    (a, _) => a,
    100,
  ) fails TooManyCombinations {}
}

test "a union's values add up, so it's only refused from 2^62 on a side" {
  side = one_range(256)
  three = Pair(side, Pair(side, side))
  seven = Pair(side, Pair(three, three))
  (under, at) = (List.filled(63, 0), List.filled(64, 0))
  most = Pair(seven, Domain.new(under, [range(0, 0)], in_range))
  expect check_union(most, (a, _) => a, 100).verdict() == :inconclusive
  too_many = Pair(seven, Domain.new(at, [range(0, 0)], in_range))
  expect check_union(too_many, (_, _) => panic("it was called")) fails TooManyCombinations {}
}

test "a union is refused from 2^63 pairs of summaries, and no sooner" {
  three = Pair(sized(1, 256), Pair(sized(1, 256), sized(1, 256)))
  most = check_union(Pair(three, sized(1, 181)), (a, _) => a, 100)
  expect most.verdict() == :inconclusive and most.combinations == 9_221_401_712_017_801_216
  too_many = Pair(three, sized(1, 182))
  expect check_union(too_many, (_, _) => panic("it was called"), 100) fails TooManyCombinations {}
}
