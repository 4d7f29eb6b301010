// Tightens the summaries of a sample's first escape, to show which of them matter.
import ./inputs { Inputs }
import ./outputs { Outputs }
import ./plan { spend_call }
import ./promises { excludes_its_result }
import ./report { Escape, Report }

// `spare_calls` is what the rest of the check left of its budget: the calls that the plan kept
// back, and those that escapes saved.
pub fn simplify_first_escape<In: Inputs, Out: Outputs>(
  inputs: In,
  outputs: Out,
  summarized: fn(In.Summary) -> Out.Summary,
  edit report: Report<In.Value, In.Summary, Out.Value, Out.Summary>,
  spare_calls: Int,
) {
  // Only the first escape's summaries and answer can change, and only in a sample.
  claim report.verdict() == (old report).verdict()
  claim report.escapes.size == (old report).escapes.size
  claim identical(report, Report { ..old report, escapes: report.escapes })
  claim if (old report).is_complete() { identical(report, old report) }
  claim every at, escape in report.escapes {
    drawn = (old report).escapes[at]
    if at > 0 {
      identical(escape, drawn)
    } else {
      is_simplified(inputs, outputs, summarized, escape, drawn)
    }
  }

  claim spend_call.calls.size <= max(spare_calls, 0)

  // A complete report has to keep an escape for each unsafe combination.
  if report.is_complete() or report.escapes.is_empty() { return }
  report.escapes[0] = simplified(inputs, outputs, summarized, report.escapes[0], spare_calls)
}

// Tries one tighter summary for each input, from left to right, until the calls run out.
fn simplified<In: Inputs, Out: Outputs>(
  inputs: In,
  outputs: Out,
  summarized: fn(In.Summary) -> Out.Summary,
  drawn: Escape<In.Value, In.Summary, Out.Value, Out.Summary>,
  spare_calls: Int,
) -> Escape<In.Value, In.Summary, Out.Value, Out.Summary> {
  claim is_simplified(inputs, outputs, summarized, result, drawn)
  claim spend_call.calls.size <= max(spare_calls, 0)

  var escape = drawn, calls = 0
  for at in 0..inputs.part_count() {
    invariant is_simplified(inputs, outputs, summarized, escape, drawn)

    if calls >= spare_calls { break }
    summaries = inputs.tighten_input(escape.summaries, escape.inputs, at) else continue
    answer = spend_call(summarized, summaries)
    calls += 1
    if not outputs.holds(answer, escape.result) { escape = Escape { ..escape, summaries, answer } }
  }

  escape
}

// Whether `escape` has the real inputs and the result that were drawn, and is as real as that one.
spec fn is_simplified<In: Inputs, Out: Outputs>(
  inputs: In,
  outputs: Out,
  summarized: fn(In.Summary) -> Out.Summary,
  escape: Escape<In.Value, In.Summary, Out.Value, Out.Summary>,
  drawn: Escape<In.Value, In.Summary, Out.Value, Out.Summary>,
) -> Bool {
  identical(escape.inputs, drawn.inputs)
    and identical(escape.result, drawn.result)
    and (identical(escape, drawn)
      or not inputs.holds(drawn.summaries, drawn.inputs)
      or excludes_its_result(inputs, outputs, summarized, escape))
}
