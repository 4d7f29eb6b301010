// Checks that an operation on summaries, such as ranges, signs or bounding boxes, never excludes a
// real result, and measures how much precision it gives away.

pub module

import ./branches { Branches, outcome_at }
import ./domain
import ./inputs { Inputs }
import ./narrowing_report { name_outcomes }
import ./outputs { Outputs }
import ./plan { plan, safety_cost, spend_call }
import ./promises {
  has_only_real_findings, has_outcome, is_safe_for, misses_no_escape, misses_no_reversal,
}
import ./report
import ./sides { Sides }
import ./simplify { simplify_first_escape }
import ./survey { make_visits }
import ./union_report { name_lost_values }

pub type Domain<Value: Owned + Copy, Summary: Owned + Copy> = domain.Domain<Value, Summary>
pub type Pair<Left: Inputs + Owned, Right: Inputs + Owned> = inputs.Pair<Left, Right>
pub type Report<Value, Summary, Result, Answer> = report.Report<Value, Summary, Result, Answer>
pub type Escape<Value, Summary, Result, Answer> = report.Escape<Value, Summary, Result, Answer>
pub type Loose<Summary, Result, Answer> = report.Loose<Summary, Result, Answer>
pub type Reversal<Summary, Result, Answer> = report.Reversal<Summary, Result, Answer>
pub type NarrowingReport<Value, Summary> = narrowing_report.NarrowingReport<Value, Summary>
pub type BranchEscape<Value, Summary> = narrowing_report.BranchEscape<Value, Summary>
pub type BranchLoose<Value, Summary> = narrowing_report.BranchLoose<Value, Summary>
pub type BranchReversal<Value, Summary> = narrowing_report.BranchReversal<Value, Summary>
pub type UnionReport<Value, Summary> = union_report.UnionReport<Value, Summary>
pub type UnionEscape<Value, Summary> = union_report.UnionEscape<Value, Summary>
pub type PartTotals = report.PartTotals
pub type Verdict = report.Verdict
pub type TooManyCombinations = inputs.TooManyCombinations

pub const default_budget = 1_000_000

// Compares the two forms of an operation. `real` lists the results that it can have for real
// inputs: usually one, but none for a division by zero. If `outputs` is a Pair, results and answers
// are tuples, and each part is judged by its own domain. For a union, use `check_union`.
//
// `budget` limits the calls of the two forms, added together. It goes first to each combination's
// answer and real inputs, and then to vaguer inputs, which `seed` chooses if it can't cover them
// all. If it can't even cover the first part, `seed` chooses a sample, and the verdict isn't :safe.
//
// A sample's first escape is simplified: each input's summary is tightened if the same result still
// escapes. That takes up to one call for each input, which a sample keeps back if the budget is at
// least ten for each. With less, simplifying stops if the budget has no calls left.
//
// It fails if the inputs have 2^63 or more combinations. The outputs have no such limit.
pub fn check<In: Inputs, Out: Outputs>(
  inputs: In,
  outputs: Out,
  real: fn(In.Value) -> List<Out.Value>,
  summarized: fn(In.Summary) -> Out.Summary,
  budget: Size = default_budget,
  seed: Int = 0,
) -> Report<In.Value, In.Summary, Out.Value, Out.Summary> fails TooManyCombinations {
  // Only the inputs decide whether a check is refused, and the operation isn't called if it is.
  claim fails == not inputs.can_be_numbered()
  claim if fails { spend_call.calls.size == 0 }

  // A budget that covers the safety cost checks everything in full, and misses no unsafe answer.
  claim if succeeds and budget >= safety_cost(inputs) {
    result.combinations_checked == inputs.summary_count()
  }

  claim if succeeds { result.combinations == inputs.summary_count() }
  claim if succeeds and result.is_complete() {
    every index in 0..inputs.summary_count() {
      misses_no_escape(inputs, outputs, real, summarized, inputs.summary(index), result.escapes)
    }
  }

  // So safe means that no real result escapes, for any combination of the supplied summaries.
  claim if succeeds and result.verdict() == :safe {
    every summaries: In.Summary {
      if inputs.supplies(summaries) { is_safe_for(inputs, outputs, real, summarized, summaries) }
    }
  }

  // Every finding is real.
  claim if succeeds {
    has_only_real_findings(inputs, outputs, real, summarized, result)
  }

  // A report that says it tried every vaguer input has a reversal for each that drops a value.
  claim if succeeds and result.tried_every_vaguer_input {
    every index in 0..inputs.summary_count() {
      misses_no_reversal(inputs, outputs, summarized, index, result.reversals)
    }
  }

  // The two forms together are never called more often than the budget allows.
  claim spend_call.calls.size <= budget

  run_check(inputs, outputs, real, summarized, budget, seed, (_, _) => {})
}

// The steps of every kind of check. `on_held` is for a caller that counts the real results in its
// own way, and gets what `make_visits` gives it.
fn run_check<In: Inputs, Out: Outputs>(
  inputs: In,
  outputs: Out,
  real: fn(In.Value) -> List<Out.Value>,
  summarized: fn(In.Summary) -> Out.Summary,
  budget: Size,
  seed: Int,
  on_held: fn(Int, Int),
) -> Report<In.Value, In.Summary, Out.Value, Out.Summary> fails TooManyCombinations {
  // The numbering leaves out no combination of the summaries that were supplied.
  claim if succeeds {
    every summaries: In.Summary {
      if inputs.supplies(summaries) {
        inputs.index_of(summaries) is some(index)
          and 0 <= index < inputs.summary_count()
          and identical(inputs.summary(index), summaries)
      }
    }
  }

  // A narrowing has a verdict of its own, so this doesn't go by the report's.
  claim if succeeds and result.is_complete() and result.escapes.is_empty() {
    every summaries: In.Summary {
      if inputs.supplies(summaries) { is_safe_for(inputs, outputs, real, summarized, summaries) }
    }
  }

  claim spend_call.calls.size <= budget

  if not inputs.can_be_numbered() { fail TooManyCombinations {} }
  visits = plan(inputs, budget, seed)
  var survey = make_visits(inputs, outputs, real, summarized, visits, seed, on_held)
  spare_calls = budget - survey.calls

  // With ten calls for each input, simplifying has one left for each. This is a step because a
  // `claim before` on the call loses the proofs that count the author's calls, in proved.stet.
  prove if 10 * inputs.part_count() <= budget < safety_cost(inputs) {
    spare_calls >= inputs.part_count()
  }

  simplify_first_escape(inputs, outputs, summarized, edit survey.report, spare_calls)
  survey.report
}

// Checks how summaries are narrowed by a condition. `condition` lists the outcomes that real inputs
// can have: usually one, but neither for a comparison with SQL's NULL. `narrow` takes summaries and
// an outcome, and has to keep each real input inside them that can have that outcome.
//
// Each combination of summaries counts as two, one for each outcome. `budget` and `seed` work
// as they do in `check`, and a sample's first escape is simplified in the same way. Give each
// domain a summary that holds nothing, so that an impossible branch which `narrow` overlooks is
// reported as loose.
pub fn check_narrowing<In: Outputs + Owned + Copy>(
  inputs: In,
  condition: fn(In.Value) -> List<Bool>,
  narrow: fn(In.Summary, Bool) -> In.Summary,
  budget: Size = default_budget,
  seed: Int = 0,
) -> NarrowingReport<In.Value, In.Summary> fails TooManyCombinations {
  // Safe means that both outcomes occur, and neither branch drops a real input that can take it.
  claim if succeeds and result.verdict() == :safe {
    has_outcome(inputs, condition, true) and has_outcome(inputs, condition, false)
  }

  claim if succeeds and result.verdict() == :safe {
    every branch: (In.Summary, Bool) {
      every values: In.Value {
        (summaries, outcome) = branch
        if inputs.supplies(summaries)
            and inputs.has_value(values)
            and inputs.holds(summaries, values)
            and condition(values).has(outcome)
            and narrow(summaries, outcome) returns answer {
          inputs.holds(answer, values)
        }
      }
    }
  }

  // Each input that's said to be dropped really was.
  claim if succeeds {
    every escape in result.escapes {
      inputs.holds(escape.summaries, escape.inputs)
        and condition(escape.inputs).has(escape.outcome)
        and identical(escape.answer, narrow(escape.summaries, escape.outcome))
        and not inputs.holds(escape.answer, escape.inputs)
    }
  }

  // A tighter answer is made of supplied summaries, and keeps every input that can take the branch.
  claim if succeeds {
    every loose in result.loose {
      identical(loose.answer, narrow(loose.summaries, loose.outcome))
        and inputs.is_tightening(loose.tighter, loose.answer)
        and inputs.has_value(loose.needless)
        and inputs.holds(loose.answer, loose.needless)
        and not inputs.holds(loose.tighter, loose.needless)
    }
  }

  claim if succeeds {
    every loose in result.loose {
      every values: In.Value {
        if inputs.has_value(values)
            and inputs.holds(loose.summaries, values)
            and condition(values).has(loose.outcome) {
          inputs.holds(loose.tighter, values)
        }
      }
    }
  }

  // A reversal is real, and both its answers are for the same outcome.
  claim if succeeds {
    every reversed in result.reversals {
      inputs.is_strictly_within(reversed.summaries, reversed.vaguer)
        and identical(reversed.answer, narrow(reversed.summaries, reversed.outcome))
        and identical(reversed.vaguer_answer, narrow(reversed.vaguer, reversed.outcome))
        and inputs.holds(reversed.answer, reversed.dropped)
        and not inputs.holds(reversed.vaguer_answer, reversed.dropped)
    }
  }

  // Both outcomes share the budget.
  claim spend_call.calls.size <= budget

  branches = Branches(inputs)
  var held_when_true = 0, held_when_false = 0
  found = run_check(
    branches,
    inputs,
    ((values, outcome)) => if condition(values).has(outcome) { [values] } else { [] },
    ((summaries, outcome)) => narrow(summaries, outcome),
    budget,
    seed,
    (index, results) => {
      if outcome_at(index) { held_when_true += results } else { held_when_false += results }
    },
  )

  prove if held_when_true > 0 { has_outcome(inputs, condition, true) }
  prove if held_when_false > 0 { has_outcome(inputs, condition, false) }

  // These steps apply a check's promises to each real input together with an outcome.
  prove if found.escapes.is_empty() and found.is_complete() {
    every branch: (In.Summary, Bool) {
      every values: In.Value {
        if branches.supplies(branch)
            and branches.has_value((values, branch.1))
            and branches.holds(branch, (values, branch.1))
            and condition(values).has(branch.1)
            and narrow(branch.0, branch.1) returns answer {
          inputs.holds(answer, values)
        }
      }
    }
  }

  prove every loose in found.loose {
    every values: In.Value {
      if branches.has_value((values, loose.summaries.1))
          and branches.holds(loose.summaries, (values, loose.summaries.1))
          and condition(values).has(loose.summaries.1) {
        inputs.holds(loose.tighter, values)
      }
    }
  }

  name_outcomes(found, held_when_true, held_when_false)
}

// Checks the union of two summaries from `side`, which also judges the answers. The real results
// are the values that either summary holds, even if the other holds none.
//
// Each of those values counts as a call of the real form. Otherwise `budget` and `seed` work as
// they do in `check`, and a sample's first escape is simplified.
pub fn check_union<Side: Outputs + Owned + Copy>(
  side: Side,
  union: fn(Side.Summary, Side.Summary) -> Side.Summary,
  budget: Size = default_budget,
  seed: Int = 0,
) -> UnionReport<Side.Value, Side.Summary> fails TooManyCombinations {
  // Safe means that each answer holds every value that either side holds.
  claim if succeeds and result.verdict() == :safe {
    every summaries: (Side.Summary, Side.Summary) {
      every value: Side.Value {
        (a, b) = summaries
        if side.supplies(a)
            and side.supplies(b)
            and side.has_value(value)
            and (side.holds(a, value) or side.holds(b, value)) {
          side.holds(union(a, b), value)
        }
      }
    }
  }

  // Each value that's said to be lost really was.
  claim if succeeds {
    every escape in result.escapes {
      (a, b) = escape.summaries
      (side.holds(a, escape.lost) or side.holds(b, escape.lost))
        and identical(escape.answer, union(a, b))
        and not side.holds(escape.answer, escape.lost)
    }
  }

  // A tighter answer is made of supplied summaries, and loses no value of either side.
  claim if succeeds {
    every loose in result.loose {
      identical(loose.answer, union(loose.summaries.0, loose.summaries.1))
        and side.is_tightening(loose.tighter, loose.answer)
        and side.has_value(loose.needless)
        and side.holds(loose.answer, loose.needless)
        and not side.holds(loose.tighter, loose.needless)
    }
  }

  claim if succeeds {
    every loose in result.loose {
      every value: Side.Value {
        (a, b) = loose.summaries
        if side.has_value(value) and (side.holds(a, value) or side.holds(b, value)) {
          side.holds(loose.tighter, value)
        }
      }
    }
  }

  claim spend_call.calls.size <= budget

  found = check(Sides(side), side, value => [value], ((a, b)) => union(a, b), budget, seed)
  name_lost_values(found)
}
