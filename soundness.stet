// Checks that an operation on summaries, such as ranges, signs or bounding boxes, never excludes a
// real result, and measures how much precision it gives away.

pub module

import ./branches { Branches }
import ./compare { compare }
import ./domain
import ./inputs { Inputs }
import ./narrowing_report { name_outcomes }
import ./outputs { Outputs }
import ./plan { counts_vaguer_inputs, plan, safety_cost, spend_call }
import ./precision { looseness, misses_no_reversal, reversals, still_misses_none }
import ./report

pub type Domain<Value: Owned + Copy, Summary: Owned + Copy> = domain.Domain<Value, Summary>
pub type Pair<Left: Inputs + Owned, Right: Inputs + Owned> = inputs.Pair<Left, Right>
pub type Report<Value, Summary, Result, Answer> = report.Report<Value, Summary, Result, Answer>
pub type Escape<Value, Summary, Result, Answer> = report.Escape<Value, Summary, Result, Answer>
pub type Loose<Summary, Result, Answer> = report.Loose<Summary, Result, Answer>
pub type Reversal<Summary, Result, Answer> = report.Reversal<Summary, Result, Answer>
pub type NarrowingReport<Value, Summary> = narrowing_report.NarrowingReport<Value, Summary>
pub type BranchEscape<Value, Summary> = narrowing_report.BranchEscape<Value, Summary>
pub type BranchLoose<Value, Summary> = narrowing_report.BranchLoose<Value, Summary>
pub type BranchReversal<Value, Summary> = narrowing_report.BranchReversal<Value, Summary>
pub type PartTotals = report.PartTotals
pub type Verdict = report.Verdict
pub type TooManyCombinations = inputs.TooManyCombinations

pub const default_budget = 1_000_000

// Compares the two forms of an operation. `real` lists the results that it can have for real
// inputs: usually one, but none for a division by zero, and both inputs for a union. If `outputs`
// is a Pair, results and answers are tuples, and each part is judged by its own domain.
//
// `budget` limits the calls of the two forms, added together. It goes first to each combination's
// answer and real inputs, and then to vaguer inputs, which `seed` chooses if it can't cover them
// all. If it can't even cover the first part, `seed` chooses a sample, and the verdict isn't :safe.
pub fn check<In: Inputs, Out: Outputs>(
  inputs: In,
  outputs: Out,
  real: fn(In.Value) -> List<Out.Value>,
  summarized: fn(In.Summary) -> Out.Summary,
  budget: Size = default_budget,
  seed: Int = 0,
) -> Report<In.Value, In.Summary, Out.Value, Out.Summary> {
  // Safe means that no real result escapes, for any combination of summaries.
  claim if result.verdict() == :safe {
    every index in 0..inputs.summary_count() {
      every values: In.Value {
        if inputs.has_value(values) and inputs.holds(inputs.summary(index), values) {
          every each in real(values) { outputs.holds(summarized(inputs.summary(index)), each) }
        }
      }
    }
  }

  // The numbering leaves out no combination of the summaries that were supplied.
  claim every summaries: In.Summary {
    if inputs.supplies(summaries) {
      inputs.index_of(summaries) is some(index)
        and 0 <= index < inputs.summary_count()
        and identical(inputs.summary(index), summaries)
    }
  }

  // So safe covers them all.
  claim if result.verdict() == :safe {
    every summaries: In.Summary {
      every values: In.Value {
        if inputs.supplies(summaries)
            and inputs.has_value(values)
            and inputs.holds(summaries, values) {
          every each in real(values) { outputs.holds(summarized(summaries), each) }
        }
      }
    }
  }

  // A budget that covers the safety cost checks everything in full, and misses no unsafe answer.
  claim if budget >= safety_cost(inputs) { result.combinations_checked == inputs.summary_count() }
  claim result.combinations == inputs.summary_count()
  claim if result.is_complete() {
    every index in 0..inputs.summary_count() {
      result.escapes.any(escape => identical(escape.summaries, inputs.summary(index)))
        or every values: In.Value {
          if inputs.has_value(values) and inputs.holds(inputs.summary(index), values) {
            every each in real(values) { outputs.holds(summarized(inputs.summary(index)), each) }
          }
        }
    }
  }

  // Every safety failure is real.
  claim every escape in result.escapes {
    inputs.holds(escape.summaries, escape.inputs)
      and identical(escape.answer, summarized(escape.summaries))
      and real(escape.inputs).any(each => identical(each, escape.result))
      and not outputs.holds(escape.answer, escape.result)
  }

  // An answer is only loose if a supplied summary is strictly tighter and holds every real result.
  claim every loose in result.loose {
    identical(loose.answer, summarized(loose.summaries))
      and outputs.supplies(loose.tighter)
      and outputs.has_value(loose.needless)
      and outputs.holds(loose.answer, loose.needless)
      and not outputs.holds(loose.tighter, loose.needless)
  }

  claim every loose in result.loose {
    every value: Out.Value {
      if outputs.has_value(value) and outputs.holds(loose.tighter, value) {
        outputs.holds(loose.answer, value)
      }
    }
  }

  claim every loose in result.loose {
    every values: In.Value {
      if inputs.has_value(values) and inputs.holds(loose.summaries, values) {
        every each in real(values) { outputs.holds(loose.tighter, each) }
      }
    }
  }

  // The author's order has to agree that it's tighter.
  claim every loose in result.loose { outputs.is_strictly_within(loose.tighter, loose.answer) }

  // A reversal's answer really rules out something, and its input loses none of the other's values.
  claim every reversed in result.reversals {
    identical(reversed.answer, summarized(reversed.summaries))
      and identical(reversed.vaguer_answer, summarized(reversed.vaguer))
      and outputs.holds(reversed.answer, reversed.dropped)
      and not outputs.holds(reversed.vaguer_answer, reversed.dropped)
  }

  claim every reversed in result.reversals {
    every values: In.Value {
      if inputs.has_value(values) and inputs.holds(reversed.summaries, values) {
        inputs.holds(reversed.vaguer, values)
      }
    }
  }

  // Just one input differs, and that one is strictly vaguer.
  claim every reversed in result.reversals {
    inputs.is_strictly_within(reversed.summaries, reversed.vaguer)
      and not identical(reversed.summaries, reversed.vaguer)
  }

  claim every reversed in result.reversals {
    reversed.is_strictly_sharper
      == outputs.is_strictly_within(reversed.vaguer_answer, reversed.answer)
  }

  // A report that says it tried every vaguer input has a reversal for each that drops a value.
  claim if result.tried_every_vaguer_input {
    every index in 0..inputs.summary_count() {
      misses_no_reversal(inputs, outputs, summarized, index, result.reversals)
    }
  }

  // The two forms together are never called more often than the budget allows.
  claim spend_call.calls.size <= budget

  visits = plan(inputs, budget, seed)
  var found = Report<In.Value, In.Summary, Out.Value, Out.Summary> {
    combinations: inputs.summary_count(),
    tried_every_vaguer_input: visits.sum(visit => visit.vaguer_calls) == inputs.vaguer_total(),
  }

  var totals = List.filled(outputs.part_count(), PartTotals {})
  proof counts_vaguer_inputs(inputs, visits, inputs.summary_count())
  spec tried_all = found.tried_every_vaguer_input
  for at, visit in visits {
    invariant found.tried_every_vaguer_input == tried_all
    invariant every done in visits[..at] {
      if done.vaguer_calls == inputs.vaguer_inputs(done.index) {
        misses_no_reversal(inputs, outputs, summarized, done.index, found.reversals)
      }
    }

    invariant spend_call.calls.size
      <= visits[..at].sum(each => 1 + each.real_calls + each.vaguer_calls)
    invariant found.combinations == inputs.summary_count() and found.combinations_checked <= at
    invariant if budget >= safety_cost(inputs) { found.combinations_checked == at }
    invariant if found.combinations_checked == at {
      every done in visits[..at] {
        found.escapes.any(escape => identical(escape.summaries, inputs.summary(done.index)))
          or every values: In.Value {
            if inputs.has_value(values) and inputs.holds(inputs.summary(done.index), values) {
              every each in real(values) {
                outputs.holds(summarized(inputs.summary(done.index)), each)
              }
            }
          }
      }
    }

    summaries = inputs.summary(visit.index)
    answer = spend_call(summarized, summaries)
    entry = outputs.entry_for(answer)
    if visit.is_full { found.combinations_checked += 1 }
    match compare(inputs, outputs, real, answer, visit, seed) {
      :escaped(values, result) => {
        found.escapes.push(Escape { summaries, answer, inputs: values, result })
      }
      :held(results) => {
        found.results_held += results.size
        match inputs.outcome(summaries) {
          true => found.held_when_true += results.size
          false => found.held_when_false += results.size
          none => {}
        }

        // After a sample, a result that wasn't seen might need the whole answer.
        if visit.is_full {
          // Without this step, the search reaches its limit for four inputs.
          prove every values: In.Value {
            if inputs.has_value(values) and inputs.holds(summaries, values) {
              every each in real(values) { outputs.holds(answer, each) }
            }
          }

          if looseness(outputs, summaries, answer, entry, results, edit totals) is some(loose) {
            // This step is needed for the same reason.
            prove every values: In.Value {
              if inputs.has_value(values) and inputs.holds(loose.summaries, values) {
                every each in real(values) { outputs.holds(loose.tighter, each) }
              }
            }

            found.loose.push(loose)
          }
        }
      }
    }

    reversed = reversals(inputs, outputs, summarized, summaries, answer, entry, visit, seed)

    // Without these steps, the proof that no reversal is missed takes the longer search.
    prove if visit.vaguer_calls == inputs.vaguer_inputs(visit.index) {
      misses_no_reversal(inputs, outputs, summarized, visit.index, reversed)
    }

    proof still_misses_none(inputs, outputs, summarized, found.reversals, reversed)
    found.reversals.append(reversed)
  }

  found.values_allowed = totals.sum(part => part.values_allowed)
  if totals.size > 1 { found.parts = totals }
  found
}

// Checks how summaries are narrowed by a condition. `condition` lists the outcomes that real inputs
// can have: usually one, but neither for a comparison with SQL's NULL. `narrow` takes summaries and
// an outcome, and has to keep each real input inside them that can have that outcome.
//
// Each combination of summaries counts as two, one for each outcome, and `budget` and `seed` work
// as they do in `check`. Give each domain a summary that holds nothing, so that an impossible
// branch which `narrow` overlooks is reported as loose.
pub fn check_narrowing<In: Outputs + Owned + Copy>(
  inputs: In,
  condition: fn(In.Value) -> List<Bool>,
  narrow: fn(In.Summary, Bool) -> In.Summary,
  budget: Size = default_budget,
  seed: Int = 0,
) -> NarrowingReport<In.Value, In.Summary> fails TooManyCombinations {
  found = check(
    Branches(inputs),
    inputs,
    ((values, outcome)) => if condition(values).has(outcome) { [values] } else { [] },
    ((summaries, outcome)) => narrow(summaries, outcome),
    budget,
    seed,
  )

  name_outcomes(found)
}
