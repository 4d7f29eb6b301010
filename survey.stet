// Makes the visits that a plan lists, and gathers what they find.
import ./compare { compare }
import ./inputs { Inputs }
import ./outputs { Outputs }
import ./plan { Visit, spend_call }
import ./precision { looseness, reversals, still_misses_none }
import ./promises {
  holds_every_result, is_real_escape, is_real_reversal, is_really_loose, is_safe_for,
  misses_no_escape, misses_no_reversal,
}
import ./report { Escape, Loose, PartTotals, Report, Reversal }

// `calls` is less than the plan allowed if a visit stopped at an escape.
pub data Survey<In: Inputs, Out: Outputs> {
  report: Report<In.Value, In.Summary, Out.Value, Out.Summary>,
  calls: Int,
}

// Calls `on_held` after each visit, with its index and how many real results its answer held.
pub fn make_visits<In: Inputs, Out: Outputs>(
  inputs: In,
  outputs: Out,
  real: fn(In.Value) -> List<Out.Value>,
  summarized: fn(In.Summary) -> Out.Summary,
  visits: [Visit],
  seed: Int,
  on_held: fn(Int, Int),
) -> Survey<In, Out> {
  claim every escape in result.report.escapes {
    is_real_escape(inputs, outputs, real, summarized, escape)
  }

  claim every loose in result.report.loose {
    is_really_loose(inputs, outputs, real, summarized, loose)
  }

  claim every reversed in result.report.reversals {
    is_real_reversal(inputs, outputs, summarized, reversed)
  }

  claim every visit in visits {
    if visit.is_full {
      misses_no_escape(inputs, outputs, real, summarized, visit.index, result.report.escapes)
    }
  }

  claim every visit in visits {
    if visit.vaguer_calls == inputs.vaguer_inputs(visit.index) {
      misses_no_reversal(inputs, outputs, summarized, visit.index, result.report.reversals)
    }
  }

  claim result.report.combinations == inputs.summary_count()
  claim result.report.combinations_checked == visits.count(visit => visit.is_full)
  claim spend_call.calls.size
    <= result.calls
    <= visits.sum(visit => 1 + visit.real_calls + visit.vaguer_calls)

  var report = Report<In.Value, In.Summary, Out.Value, Out.Summary> {
    combinations: inputs.summary_count(),
  }

  var totals = List.filled(outputs.part_count(), PartTotals {}), calls = 0
  for visit in visits {
    found = make_visit(inputs, outputs, real, summarized, visit, seed, edit totals)
    if found.escape is some(escape) { report.escapes.push(escape) }
    if found.loose is some(loose) { report.loose.push(loose) }
    report.reversals.append(found.reversals)
    if visit.is_full { report.combinations_checked += 1 }
    report.results_held += found.results_held
    on_held(visit.index, found.results_held)
    calls += found.calls
  }

  report.values_allowed = totals.sum(part => part.values_allowed)
  if totals.size > 1 { report.parts = totals }
  Survey { report, calls }
}

// What one visit found, and the calls that it made.
data Findings<In: Inputs, Out: Outputs> {
  escape: Escape<In.Value, In.Summary, Out.Value, Out.Summary>? = none,
  loose: Loose<In.Summary, Out.Value, Out.Summary>? = none,
  reversals: List<Reversal<In.Summary, Out.Value, Out.Summary>> = [],
  results_held: Int = 0,
  calls: Int,
}

// Gets one combination's answer, and compares it with the real results, with tighter summaries and
// with the answers for vaguer inputs. If it measures the answer's parts, it adds them to `totals`.
inline fn make_visit<In: Inputs, Out: Outputs>(
  inputs: In,
  outputs: Out,
  real: fn(In.Value) -> List<Out.Value>,
  summarized: fn(In.Summary) -> Out.Summary,
  visit: Visit,
  seed: Int,
  edit totals: [PartTotals],
) -> Findings<In, Out> {
  summaries = inputs.summary(visit.index)
  answer = spend_call(summarized, summaries)
  entry = outputs.entry_for(answer)
  var found = Findings<In, Out> { calls: 1 + visit.vaguer_calls }
  match compare(inputs, outputs, real, answer, visit, seed) {
    :escaped(values, result, calls) => {
      found.calls += calls
      found.escape = Escape { summaries, answer, inputs: values, result }
    }
    :held(results) => {
      found.calls += visit.real_calls
      found.results_held = results.size

      // After a sample, a result that wasn't seen might need the whole answer.
      if visit.is_full {
        found.loose = looseness(outputs, summaries, answer, entry, results, edit totals)
      }
    }
  }

  found.reversals = reversals(inputs, outputs, summarized, summaries, answer, entry, visit, seed)
  found
}
