// Tightens the summaries of a sample's first escape, to show which of them matter.
import ./inputs { Inputs }
import ./outputs { Outputs }
import ./plan { spend_call }
import ./report { Escape, Report }

// `spare_calls` is what the rest of the check left of its budget. None is set aside beforehand,
// since that would change the sample.
pub fn simplify_first_escape<In: Inputs, Out: Outputs>(
  inputs: In,
  outputs: Out,
  summarized: fn(In.Summary) -> Out.Summary,
  edit report: Report<In.Value, In.Summary, Out.Value, Out.Summary>,
  spare_calls: Int,
) {
  // A complete report has to keep an escape for each unsafe combination.
  if report.is_complete() or report.escapes.is_empty() { return }
  report.escapes[0] = simplified(inputs, outputs, summarized, report.escapes[0], spare_calls)
}

// Tries one tighter summary for each input, from left to right, until the calls run out.
fn simplified<In: Inputs, Out: Outputs>(
  inputs: In,
  outputs: Out,
  summarized: fn(In.Summary) -> Out.Summary,
  drawn: Escape<In.Value, In.Summary, Out.Value, Out.Summary>,
  spare_calls: Int,
) -> Escape<In.Value, In.Summary, Out.Value, Out.Summary> {
  var escape = drawn, calls = 0
  for at in 0..inputs.part_count() {
    if calls >= spare_calls { break }
    summaries = inputs.tighten_input(escape.summaries, escape.inputs, at) else continue
    answer = spend_call(summarized, summaries)
    calls += 1
    if not outputs.holds(answer, escape.result) { escape = Escape { ..escape, summaries, answer } }
  }

  escape
}
