// This file is only here for the proofs. Generic code is proved for the types and functions that
// it's given, so this gives it tables, which can stand for any membership test or operation.
import ./inputs { Inputs }
import ./plan { spend_call }
import ./soundness { Domain, Pair, Report, check }

type Two = (Int, Int)

fn is_listed(listed: Set<Two>, a: Int, b: Int) -> Bool { listed.has((a, b)) }

pub fn domain(
  values: [Int],
  summaries: [Int],
  members: Set<Two>,
  order: Set<Two>?,
) -> Domain<Int, Int> {
  if order is some(within) {
    Domain.new(values, summaries, is_listed(members, _, _), is_listed(within, _, _))
  } else {
    Domain.new(values, summaries, is_listed(members, _, _))
  }
}

// An operation in both forms. Inputs that it doesn't list have no results, and the answer 0.
pub data Operation<Input: Key + Owned> { results: Map<Input, List<Int>>, answers: Map<Input, Int> }

fn Operation.real(self, values: Input) -> List<Int> { @results.get(values) else [] }
fn Operation.answer(self, summaries: Input) -> Int { @answers.get(summaries) else 0 }

// The claim on `check` only counts the calls that go through `spend_call`. This counts them all.
spec fn kept_to(budget: Int) -> Bool {
  calls = Operation.real.calls.size + Operation.answer.calls.size
  calls == spend_call.calls.size and calls <= budget
}

pub fn check_one(
  inputs: Domain<Int, Int>,
  outputs: Domain<Int, Int>,
  operation: Operation<Int>,
  budget: Size,
  seed: Int,
) -> Report<Int, Int, Int, Int> {
  claim if succeeds { kept_to(budget) }

  check(inputs, outputs, x => operation.real(x), a => operation.answer(a), budget, seed)
}

// Whether the author listed both the summary and the value, and the one holds the other.
spec fn offers(input: Domain<Int, Int>, summary: Int, value: Int) -> Bool {
  input.supplies(summary) and input.has_value(value) and input.holds(summary, value)
}

// Two summaries, and a real input for each.
pub data Case { a: Int, b: Int, x: Int, y: Int }

pub fn check_two(
  left: Domain<Int, Int>,
  right: Domain<Int, Int>,
  outputs: Domain<Int, Int>,
  operation: Operation<Two>,
  budget: Size,
  seed: Int,
) -> Report<Two, Two, Int, Int> {
  claim if succeeds { kept_to(budget) }

  // The claims on `check` take a Pair's word for what it supplies and holds. This one doesn't.
  claim if succeeds and result.verdict() == :safe {
    every case: Case {
      if offers(left, case.a, case.x) and offers(right, case.b, case.y) {
        every each in operation.real((case.x, case.y)) {
          outputs.holds(operation.answer((case.a, case.b)), each)
        }
      }
    }
  }

  inputs = Pair(left, right)
  check(inputs, outputs, x => operation.real(x), a => operation.answer(a), budget, seed)
}

pub fn check_three(
  first: Domain<Int, Int>,
  second: Domain<Int, Int>,
  third: Domain<Int, Int>,
  outputs: Domain<Int, Int>,
  operation: Operation<(Int, Two)>,
  budget: Size,
  seed: Int,
) -> Report<(Int, Two), (Int, Two), Int, Int> {
  claim if succeeds { kept_to(budget) }

  claim if succeeds and result.verdict() == :safe {
    every summaries: (Int, Two) {
      every values: (Int, Two) {
        if offers(first, summaries.0, values.0)
            and offers(second, summaries.1.0, values.1.0)
            and offers(third, summaries.1.1, values.1.1) {
          every each in operation.real(values) { outputs.holds(operation.answer(summaries), each) }
        }
      }
    }
  }

  inputs = Pair(first, Pair(second, third))
  check(inputs, outputs, x => operation.real(x), a => operation.answer(a), budget, seed)
}

// This is the only one with a Pair on the left.
pub fn check_four(
  sides: [Domain<Int, Int>; 4],
  outputs: Domain<Int, Int>,
  operation: Operation<(Two, Two)>,
  budget: Size,
  seed: Int,
) -> Report<(Two, Two), (Two, Two), Int, Int> {
  claim if succeeds { kept_to(budget) }

  claim if succeeds and result.verdict() == :safe {
    every summaries: (Two, Two) {
      every values: (Two, Two) {
        if offers(sides[0], summaries.0.0, values.0.0)
            and offers(sides[1], summaries.0.1, values.0.1)
            and offers(sides[2], summaries.1.0, values.1.0)
            and offers(sides[3], summaries.1.1, values.1.1) {
          every each in operation.real(values) { outputs.holds(operation.answer(summaries), each) }
        }
      }
    }
  }

  inputs = Pair(Pair(sides[0], sides[1]), Pair(sides[2], sides[3]))
  check(inputs, outputs, x => operation.real(x), a => operation.answer(a), budget, seed)
}
