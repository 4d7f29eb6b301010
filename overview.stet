// The methods of all three kinds of report. Each report has fields and findings of its own, so it
// lends them to an Overview. A trait wouldn't do, since users would have to import it.
import ./report { PartTotals, Verdict }

// Why a check's answers would have passed whatever they were. `never_had` gives an outcome that a
// narrowing's condition never had.
pub type Shortfall = no_results | never_had(Bool)

// A loose answer, of any kind of report.
pub trait HasSurplus { needless_values(self) -> Int }

// All but `shortfall` mean what a Report's fields do.
pub data Overview<Escape, Loose: HasSurplus, Reversal> {
  escapes: [Escape],
  loose: [Loose],
  reversals: [Reversal],
  combinations: Int,
  combinations_checked: Int,
  values_allowed: Int,
  tried_every_vaguer_input: Bool,
  parts: [PartTotals],
  shortfall: Shortfall?,
}

pub fn Overview.is_complete(self) -> Bool { @combinations_checked == @combinations }

pub fn Overview.verdict(self) -> Verdict {
  if not @escapes.is_empty() { return :unsafe }
  if @is_complete() and @shortfall is none { :safe } else { :inconclusive }
}

pub fn Overview.precision_lost(self) -> F64? {
  if @values_allowed == 0 { return none }
  F64(@loose.sum(each => each.needless_values())) / F64(@values_allowed)
}

pub fn Overview.precision_lost_by_part(self) -> List<F64>? { @by_part(try @precision_lost()) }

fn Overview.by_part(self, whole: F64) -> List<F64> {
  if @parts.is_empty() { return [whole] }
  @parts.map(part => F64(part.surplus) / F64(part.values_allowed))
}

pub fn Overview.describe<Escape: Shown, Loose: Shown, Reversal: Shown>(
  self,
  examples: Size,
) -> Text {
  coverage = "{@combinations_checked.with_commas()} of {@combinations.with_commas()}"
  var lines: List<Text> = ["{@verdict()}: checked {coverage} combinations in full"]
  if @escapes.is_empty() and @shortfall is some(shortfall) {
    match shortfall {
      :no_results => lines.push("no real result was compared")
      // A sample leaves inputs untried, which might have had that outcome.
      :never_had(outcome) => if @is_complete() { lines.push("the condition was never {outcome}") }
    }
  }

  lines += section("escaped results", @escapes, examples)
  lines += section("loose answers", @loose, examples)
  lines += section("vaguer inputs with sharper outputs", @reversals, examples)
  if @precision_lost() is some(share) {
    var line: Text = "precision lost: {percent(share)}"
    shares = @by_part(share)
    if shares.size > 1 { line += " (by part: {shares.map(percent).join(", ")})" }
    lines.push(line)
  }

  if @is_complete() and not @tried_every_vaguer_input {
    lines.push("not every vaguer input was tried")
  }

  lines.join("\n")
}

fn percent(share: F64) -> Text { "{(100 * share).to_fixed(1)}%" }

fn section(title: Str, findings: [any Shown], examples: Size) -> List<Text> {
  if findings.is_empty() { return [] }
  var lines: List<Text> = ["{title}: {findings.size.with_commas()}"]
  for finding in findings.first_items(examples) { lines.push("  {finding}") }
  lines
}
