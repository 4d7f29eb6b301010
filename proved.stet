// This file is only here for the proofs. Generic code is proved for the types and functions that
// it's given, so this gives it tables, which can stand for any membership test or operation.
import ./inputs { Inputs }
import ./plan { spend_call }
import ./soundness {
  Domain, NarrowingReport, Pair, Report, UnionReport, check, check_narrowing, check_union,
}

type Two = (Int, Int)

fn is_listed(listed: Set<Two>, a: Int, b: Int) -> Bool { listed.has((a, b)) }

pub fn domain(
  values: [Int],
  summaries: [Int],
  members: Set<Two>,
  order: Set<Two>?,
) -> Domain<Int, Int> {
  if order is some(within) {
    Domain.new(values, summaries, is_listed(members, _, _), is_listed(within, _, _))
  } else {
    Domain.new(values, summaries, is_listed(members, _, _))
  }
}

// An operation in both forms. Inputs that it doesn't list have no results, and the answer 0.
pub data Operation<Input: Key + Owned> { results: Map<Input, List<Int>>, answers: Map<Input, Int> }

fn Operation.real(self, values: Input) -> List<Int> { @results.get(values) else [] }
fn Operation.answer(self, summaries: Input) -> Int { @answers.get(summaries) else 0 }

// The claim on `check` only counts the calls that go through `spend_call`. This counts them all.
spec fn kept_to(budget: Int) -> Bool {
  calls = Operation.real.calls.size + Operation.answer.calls.size
  calls == spend_call.calls.size and calls <= budget
}

pub fn check_one(
  inputs: Domain<Int, Int>,
  outputs: Domain<Int, Int>,
  operation: Operation<Int>,
  budget: Size,
  seed: Int,
) -> Report<Int, Int, Int, Int> {
  claim if succeeds { kept_to(budget) }

  // This is what the claims about an answer's parts come to when it has just one.
  claim if succeeds {
    every loose in result.loose {
      outputs.supplies(loose.tighter) and outputs.is_strictly_within(loose.tighter, loose.answer)
    }
  }

  claim if succeeds {
    every reversed in result.reversals {
      reversed.is_strictly_sharper
        == outputs.is_strictly_within(reversed.vaguer_answer, reversed.answer)
    }
  }

  check(inputs, outputs, x => operation.real(x), a => operation.answer(a), budget, seed)
}

// Whether the author listed both the summary and the value, and the one holds the other.
spec fn offers(input: Domain<Int, Int>, summary: Int, value: Int) -> Bool {
  input.supplies(summary) and input.has_value(value) and input.holds(summary, value)
}

// Two summaries, and a real input for each.
pub data Case { a: Int, b: Int, x: Int, y: Int }

pub fn check_two(
  left: Domain<Int, Int>,
  right: Domain<Int, Int>,
  outputs: Domain<Int, Int>,
  operation: Operation<Two>,
  budget: Size,
  seed: Int,
) -> Report<Two, Two, Int, Int> {
  claim if succeeds { kept_to(budget) }

  // The claims on `check` take a Pair's word for what it supplies and holds. This one doesn't.
  claim if succeeds and result.verdict() == :safe {
    every case: Case {
      if offers(left, case.a, case.x) and offers(right, case.b, case.y) {
        every each in operation.real((case.x, case.y)) {
          outputs.holds(operation.answer((case.a, case.b)), each)
        }
      }
    }
  }

  inputs = Pair(left, right)
  check(inputs, outputs, x => operation.real(x), a => operation.answer(a), budget, seed)
}

pub fn check_three(
  first: Domain<Int, Int>,
  second: Domain<Int, Int>,
  third: Domain<Int, Int>,
  outputs: Domain<Int, Int>,
  operation: Operation<(Int, Two)>,
  budget: Size,
  seed: Int,
) -> Report<(Int, Two), (Int, Two), Int, Int> {
  claim if succeeds { kept_to(budget) }

  claim if succeeds and result.verdict() == :safe {
    every summaries: (Int, Two) {
      every values: (Int, Two) {
        if offers(first, summaries.0, values.0)
            and offers(second, summaries.1.0, values.1.0)
            and offers(third, summaries.1.1, values.1.1) {
          every each in operation.real(values) { outputs.holds(operation.answer(summaries), each) }
        }
      }
    }
  }

  inputs = Pair(first, Pair(second, third))
  check(inputs, outputs, x => operation.real(x), a => operation.answer(a), budget, seed)
}

// This is the only one with a Pair on the left.
pub fn check_four(
  sides: [Domain<Int, Int>; 4],
  outputs: Domain<Int, Int>,
  operation: Operation<(Two, Two)>,
  budget: Size,
  seed: Int,
) -> Report<(Two, Two), (Two, Two), Int, Int> {
  claim if succeeds { kept_to(budget) }

  claim if succeeds and result.verdict() == :safe {
    every summaries: (Two, Two) {
      every values: (Two, Two) {
        if offers(sides[0], summaries.0.0, values.0.0)
            and offers(sides[1], summaries.0.1, values.0.1)
            and offers(sides[2], summaries.1.0, values.1.0)
            and offers(sides[3], summaries.1.1, values.1.1) {
          every each in operation.real(values) { outputs.holds(operation.answer(summaries), each) }
        }
      }
    }
  }

  inputs = Pair(Pair(sides[0], sides[1]), Pair(sides[2], sides[3]))
  check(inputs, outputs, x => operation.real(x), a => operation.answer(a), budget, seed)
}

// An operation whose answers have two parts. Those that it doesn't list are (0, 0).
pub data TwoParts { results: Map<Int, List<Two>>, answers: Map<Int, Two> }

fn TwoParts.real(self, value: Int) -> List<Two> { @results.get(value) else [] }
fn TwoParts.answer(self, summary: Int) -> Two { @answers.get(summary) else (0, 0) }

pub fn check_two_parts(
  inputs: Domain<Int, Int>,
  left: Domain<Int, Int>,
  right: Domain<Int, Int>,
  operation: TwoParts,
  budget: Size,
  seed: Int,
) -> Report<Int, Int, Two, Two> {
  // Each part's own domain agrees that a tighter answer holds every real result.
  claim if succeeds {
    every loose in result.loose {
      every value: Int {
        if inputs.has_value(value) and inputs.holds(loose.summaries, value) {
          every each in operation.real(value) {
            left.holds(loose.tighter.0, each.0) and right.holds(loose.tighter.1, each.1)
          }
        }
      }
    }
  }

  check(inputs, Pair(left, right), x => operation.real(x), a => operation.answer(a), budget, seed)
}

// A condition and its narrowing. What it doesn't list has no outcome, and isn't narrowed.
pub data Narrowing<Input: Key + Owned + Copy> {
  outcomes: Map<Input, List<Bool>>,
  answers: Map<(Input, Bool), Input>,
}

fn Narrowing.condition(self, values: Input) -> List<Bool> { @outcomes.get(values) else [] }

fn Narrowing.narrow(self, summaries: Input, outcome: Bool) -> Input {
  @answers.get((summaries, outcome)) else summaries
}

spec fn narrowing_kept_to(budget: Int) -> Bool {
  calls = Narrowing.condition.calls.size + Narrowing.narrow.calls.size
  calls == spend_call.calls.size and calls <= budget
}

pub fn narrow_one(
  inputs: Domain<Int, Int>,
  narrowing: Narrowing<Int>,
  budget: Size,
  seed: Int,
) -> NarrowingReport<Int, Int> {
  claim if succeeds { narrowing_kept_to(budget) }

  check_narrowing(
    inputs,
    x => narrowing.condition(x),
    (a, outcome) => narrowing.narrow(a, outcome),
    budget,
    seed,
  )
}

pub fn narrow_two(
  left: Domain<Int, Int>,
  right: Domain<Int, Int>,
  narrowing: Narrowing<Two>,
  budget: Size,
  seed: Int,
) -> NarrowingReport<Two, Two> {
  claim if succeeds { narrowing_kept_to(budget) }

  check_narrowing(
    Pair(left, right),
    x => narrowing.condition(x),
    (a, outcome) => narrowing.narrow(a, outcome),
    budget,
    seed,
  )
}

// A union's answers. Those that it doesn't list are 0.
pub data Union { answers: Map<Two, Int> }

fn Union.answer(self, a: Int, b: Int) -> Int { @answers.get((a, b)) else 0 }

pub fn unite(
  side: Domain<Int, Int>,
  union: Union,
  budget: Size,
  seed: Int,
) -> UnionReport<Int, Int> {
  claim if succeeds {
    Union.answer.calls.size <= spend_call.calls.size and spend_call.calls.size <= budget
  }

  check_union(side, (a, b) => union.answer(a, b), budget, seed)
}
