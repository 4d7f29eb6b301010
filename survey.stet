// Makes the visits that a plan lists, and gathers what they find.
part proofs/survey

import ./compare { compare }
import ./inputs { Inputs }
import ./outputs { Outputs }
import ./plan { Visit, counts_vaguer_inputs, is_plan, spend_call }
import ./precision { looseness, reversals, still_misses_none }
import ./promises {
  has_only_real_findings, has_result, is_real_escape, is_real_reversal, is_really_loose,
  is_safe_for, misses_no_escape, misses_no_reversal,
}
import ./report { Escape, Loose, PartTotals, Report, Reversal }

// `calls` is less than the plan allowed if a visit stopped at an escape.
pub data Survey<In: Inputs, Out: Outputs> {
  report: Report<In.Value, In.Summary, Out.Value, Out.Summary>,
  calls: Int,
}

// Calls `on_held` after each visit, with its index and how many real results its answer held.
pub fn make_visits<In: Inputs, Out: Outputs>(
  inputs: In,
  outputs: Out,
  real: fn(In.Value) -> List<Out.Value>,
  summarized: fn(In.Summary) -> Out.Summary,
  visits: [Visit],
  seed: Int,
  on_held: fn(Int, Int),
) -> Survey<In, Out> {
  proved require is_plan(inputs, visits)
  claim has_only_real_findings(inputs, outputs, real, summarized, result.report)
  claim if result.report.is_complete() {
    every index in 0..inputs.summary_count() {
      misses_no_escape(
        inputs,
        outputs,
        real,
        summarized,
        inputs.summary(index),
        result.report.escapes,
      )
    }
  }

  claim if result.report.tried_every_vaguer_input {
    every index in 0..inputs.summary_count() {
      misses_no_reversal(inputs, outputs, summarized, index, result.report.reversals)
    }
  }

  claim result.report.combinations == inputs.summary_count()
  claim if visits.all(visit => visit.is_full) { result.report.combinations_checked == visits.size }
  claim spend_call.calls.size
    <= result.calls
    <= visits.sum(visit => 1 + visit.real_calls + visit.vaguer_calls)

  var report = Report<In.Value, In.Summary, Out.Value, Out.Summary> {
    combinations: inputs.summary_count(),
  }

  var totals = List.filled(outputs.part_count(), PartTotals {}), calls = 0
  for at, visit in visits {
    invariant has_only_real_findings(inputs, outputs, real, summarized, report)
    invariant every done in visits[..at] {
      if done.is_full {
        misses_no_escape(
          inputs,
          outputs,
          real,
          summarized,
          inputs.summary(done.index),
          report.escapes,
        )
      }
    }

    invariant every done in visits[..at] {
      if done.vaguer_calls == inputs.vaguer_inputs(done.index) {
        misses_no_reversal(inputs, outputs, summarized, done.index, report.reversals)
      }
    }

    invariant report.combinations_checked == visits[..at].count(done => done.is_full)
    invariant spend_call.calls.size
      <= calls
      <= visits[..at].sum(done => 1 + done.real_calls + done.vaguer_calls)

    found = make_visit(inputs, outputs, real, summarized, visit, seed, edit totals)
    if found.escape is some(escape) { report.escapes.push(escape) }
    if found.loose is some(loose) { report.loose.push(loose) }
    proof still_misses_none(inputs, outputs, summarized, report.reversals, found.reversals)
    report.reversals.append(found.reversals)
    if visit.is_full { report.combinations_checked += 1 }
    report.results_held += found.results_held
    on_held(visit.index, found.results_held)
    calls += found.calls
  }

  report.values_allowed = totals.sum(part => part.values_allowed)
  if totals.size > 1 { report.parts = totals }
  report.tried_every_vaguer_input = visits.sum(visit => visit.vaguer_calls) == inputs.vaguer_total()
  proof counts_vaguer_inputs(inputs, visits, inputs.summary_count())
  proof counts_full_visits(inputs, visits)
  Survey { report, calls }
}

// What one visit found, and the calls that it made.
data Findings<In: Inputs, Out: Outputs> {
  escape: Escape<In.Value, In.Summary, Out.Value, Out.Summary>? = none,
  loose: Loose<In.Summary, Out.Value, Out.Summary>? = none,
  reversals: List<Reversal<In.Summary, Out.Value, Out.Summary>> = [],
  results_held: Int = 0,
  calls: Int,
}

// Gets one combination's answer, and compares it with the real results, with tighter summaries and
// with the answers for vaguer inputs. If it measures the answer's parts, it adds them to `totals`.
// A check of small combinations takes 6% more instructions if this isn't inline.
inline fn make_visit<In: Inputs, Out: Outputs>(
  inputs: In,
  outputs: Out,
  real: fn(In.Value) -> List<Out.Value>,
  summarized: fn(In.Summary) -> Out.Summary,
  visit: Visit,
  seed: Int,
  edit totals: [PartTotals],
) -> Findings<In, Out> {
  proved require not visit.is_full or visit.real_calls == inputs.real_inputs(visit.index)
  claim if result.escape is some(escape) {
    is_real_escape(inputs, outputs, real, summarized, escape)
      and identical(escape.summaries, inputs.summary(visit.index))
  }

  claim if result.escape is none and visit.is_full {
    is_safe_for(inputs, outputs, real, summarized, inputs.summary(visit.index))
  }

  claim if result.loose is some(loose) { is_really_loose(inputs, outputs, real, summarized, loose) }
  claim every reversed in result.reversals {
    is_real_reversal(inputs, outputs, summarized, reversed)
  }

  claim if visit.vaguer_calls == inputs.vaguer_inputs(visit.index) {
    misses_no_reversal(inputs, outputs, summarized, visit.index, result.reversals)
  }

  claim result.results_held >= 0
  claim if result.results_held > 0 { has_result(inputs, real, inputs.summary(visit.index)) }
  claim spend_call.calls.size <= result.calls <= 1 + visit.real_calls + visit.vaguer_calls

  summaries = inputs.summary(visit.index)
  answer = spend_call(summarized, summaries)
  entry = outputs.entry_for(answer)
  var found = Findings<In, Out> { calls: 1 + visit.vaguer_calls }
  match compare(inputs, outputs, real, answer, visit, seed) {
    :escaped(values, result, calls) => {
      found.calls += calls
      found.escape = Escape { summaries, answer, inputs: values, result }
    }
    :held(results) => {
      found.calls += visit.real_calls
      found.results_held = results.size

      // After a sample, a result that wasn't seen might need the whole answer.
      if visit.is_full {
        found.loose = looseness(outputs, summaries, answer, entry, results, edit totals)
      }
    }
  }

  found.reversals = reversals(inputs, outputs, summarized, summaries, answer, entry, visit, seed)
  found
}
