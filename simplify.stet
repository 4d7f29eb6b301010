// Tightens the summaries of a sample's first escape, to show which of them matter.
import ./inputs { Inputs }
import ./outputs { Outputs }
import ./plan { spend_call }
import ./report { Escape, Report }

// `spare_calls` is what the rest of the check left of its budget: the calls that the plan kept
// back, and those that escapes saved.
pub fn simplify_first_escape<In: Inputs, Out: Outputs>(
  inputs: In,
  outputs: Out,
  summarized: fn(In.Summary) -> Out.Summary,
  edit report: Report<In.Value, In.Summary, Out.Value, Out.Summary>,
  spare_calls: Int,
) {
  // Only the first escape's summaries and answer can change, and only in a sample.
  claim report.verdict() == (old report).verdict()
  claim report.escapes.size == (old report).escapes.size
  claim identical(report, Report { ..old report, escapes: report.escapes })
  claim if (old report).is_complete() { identical(report, old report) }
  claim every at, escape in report.escapes {
    drawn = (old report).escapes[at]
    if at > 0 {
      identical(escape, drawn)
    } else {
      identical(escape.inputs, drawn.inputs) and identical(escape.result, drawn.result)
    }
  }

  // It's as real as the one that was drawn.
  claim every at, escape in report.escapes {
    drawn = (old report).escapes[at]
    if inputs.holds(drawn.summaries, drawn.inputs) and not identical(escape, drawn) {
      inputs.holds(escape.summaries, escape.inputs)
        and identical(escape.answer, summarized(escape.summaries))
        and not outputs.holds(escape.answer, escape.result)
    }
  }

  claim spend_call.calls.size <= max(spare_calls, 0)

  // A complete report has to keep an escape for each unsafe combination.
  if report.is_complete() or report.escapes.is_empty() { return }
  report.escapes[0] = simplified(inputs, outputs, summarized, report.escapes[0], spare_calls)
}

// Tries one tighter summary for each input, from left to right, until the calls run out.
fn simplified<In: Inputs, Out: Outputs>(
  inputs: In,
  outputs: Out,
  summarized: fn(In.Summary) -> Out.Summary,
  drawn: Escape<In.Value, In.Summary, Out.Value, Out.Summary>,
  spare_calls: Int,
) -> Escape<In.Value, In.Summary, Out.Value, Out.Summary> {
  claim identical(result.inputs, drawn.inputs) and identical(result.result, drawn.result)
  claim if inputs.holds(drawn.summaries, drawn.inputs) and not identical(result, drawn) {
    inputs.holds(result.summaries, result.inputs)
      and identical(result.answer, summarized(result.summaries))
      and not outputs.holds(result.answer, result.result)
  }

  claim spend_call.calls.size <= max(spare_calls, 0)

  var escape = drawn, calls = 0
  for at in 0..inputs.part_count() {
    invariant if inputs.holds(drawn.summaries, drawn.inputs) and not identical(escape, drawn) {
      inputs.holds(escape.summaries, escape.inputs)
        and identical(escape.answer, summarized(escape.summaries))
        and not outputs.holds(escape.answer, escape.result)
    }

    if calls >= spare_calls { break }
    summaries = inputs.tighten_input(escape.summaries, escape.inputs, at) else continue
    answer = spend_call(summarized, summaries)
    calls += 1
    if not outputs.holds(answer, escape.result) { escape = Escape { ..escape, summaries, answer } }
  }

  escape
}
