// This file is only here for the proofs. Generic code is proved for the types and functions that
// it's given, so this gives it tables, which can stand for any membership test or operation.
import ./soundness { Domain, Pair, Report, check }

type Two = (Int, Int)

fn is_listed(listed: Set<Two>, a: Int, b: Int) -> Bool { listed.has((a, b)) }

pub fn domain(
  values: [Int],
  summaries: [Int],
  members: Set<Two>,
  order: Set<Two>?,
) -> Domain<Int, Int> {
  if order is some(within) {
    Domain.new(values, summaries, is_listed(members, _, _), is_listed(within, _, _))
  } else {
    Domain.new(values, summaries, is_listed(members, _, _))
  }
}

// An operation in both forms. Inputs that it doesn't list have no results, and the answer 0.
pub data Operation<Input: Key + Owned> { results: Map<Input, List<Int>>, answers: Map<Input, Int> }

pub fn check_one(
  inputs: Domain<Int, Int>,
  outputs: Domain<Int, Int>,
  operation: Operation<Int>,
  budget: Size,
  seed: Int,
) -> Report<Int, Int, Int, Int> {
  check(
    inputs,
    outputs,
    x => operation.results.get(x) else [],
    a => operation.answers.get(a) else 0,
    budget,
    seed,
  )
}

pub fn check_two(
  left: Domain<Int, Int>,
  right: Domain<Int, Int>,
  outputs: Domain<Int, Int>,
  operation: Operation<Two>,
  budget: Size,
  seed: Int,
) -> Report<Two, Two, Int, Int> {
  check(
    Pair(left, right),
    outputs,
    x => operation.results.get(x) else [],
    a => operation.answers.get(a) else 0,
    budget,
    seed,
  )
}
