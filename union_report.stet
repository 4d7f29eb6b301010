// What a check of a union found. It's like an operation's report, but an escape has no real inputs.
import ./report {
  Loose, PartTotals, Report, Reversal, Verdict, finding_lines, precision_lines, share_lost,
  shares_by_part, verdict_lines,
}

// A safety failure. `lost` is inside one of the two `summaries`, and outside their `answer`.
pub data UnionEscape<Value, Summary> { summaries: (Summary, Summary), answer: Summary, lost: Value }

// The fields and methods mean what a Report's do.
pub data UnionReport<Value, Summary> {
  escapes: List<UnionEscape<Value, Summary>>,
  loose: List<Loose<(Summary, Summary), Value, Summary>>,
  reversals: List<Reversal<(Summary, Summary), Value, Summary>>,
  combinations: Int,
  combinations_checked: Int,
  // A value that both sides hold counts twice.
  results_held: Int,
  values_allowed: Int,
  tried_every_vaguer_input: Bool,
  parts: List<PartTotals>,
}

pub fn UnionReport.is_complete(self) -> Bool { @combinations_checked == @combinations }

pub fn UnionReport.verdict(self) -> Verdict {
  // Only an escape fails the check, and the other findings have no say in whether it passes.
  claim (result == :unsafe) == (@escapes.size > 0)
  claim (result == :safe)
    == (@escapes.size == 0 and @combinations_checked == @combinations and @results_held > 0)

  if not @escapes.is_empty() { return :unsafe }
  if @is_complete() and @results_held > 0 { :safe } else { :inconclusive }
}

pub fn UnionReport.precision_lost(self) -> F64? {
  share_lost(@loose.sum(each => each.surplus), @values_allowed)
}

pub fn UnionReport.precision_lost_by_part(self) -> List<F64>? {
  shares_by_part(try @precision_lost(), @parts)
}

pub fn UnionReport.describe<Value: Shown, Summary: Shown>(self, examples: Size = 3) -> Text {
  has_results = not @escapes.is_empty() or @results_held != 0
  var lines = verdict_lines(@verdict(), @combinations_checked, @combinations, has_results)
  lines.append(finding_lines(@escapes, @loose, @reversals, examples))
  skipped_vaguer = @is_complete() and not @tried_every_vaguer_input
  lines.append(precision_lines(@precision_lost(), @parts, skipped_vaguer))
  lines.join("\n")
}

// Takes a report on Sides, in which each real input is its own result.
pub fn name_lost_values<Value: Owned + Copy, Summary: Owned + Copy>(
  take found: Report<Value, (Summary, Summary), Value, Summary>,
) -> UnionReport<Value, Summary> {
  UnionReport {
    escapes: found.escapes.map(each => UnionEscape {
      summaries: each.summaries,
      answer: each.answer,
      lost: each.result,
    }),
    loose: found.loose,
    reversals: found.reversals,
    combinations: found.combinations,
    combinations_checked: found.combinations_checked,
    results_held: found.results_held,
    values_allowed: found.values_allowed,
    tried_every_vaguer_input: found.tried_every_vaguer_input,
    parts: found.parts,
  }
}

UnionEscape<Value: Shown, Summary: Shown> is Shown {
  fn text(self) -> Text { "{@summaries} gives {@answer}, which loses {@lost}" }
}
