// What a check of a union found. It's like an operation's report, but an escape has no real inputs.
import ./overview { Overview }
import ./report { Loose, PartTotals, Report, Reversal, Verdict }

// A safety failure. `lost` is inside one of the two `summaries`, and outside their `answer`.
pub data UnionEscape<Value, Summary> { summaries: (Summary, Summary), answer: Summary, lost: Value }

type UnionLoose<Value, Summary> = Loose<(Summary, Summary), Value, Summary>
type UnionReversal<Value, Summary> = Reversal<(Summary, Summary), Value, Summary>

// The fields and methods mean what a Report's do.
pub data UnionReport<Value, Summary> {
  escapes: List<UnionEscape<Value, Summary>>,
  loose: List<UnionLoose<Value, Summary>>,
  reversals: List<UnionReversal<Value, Summary>>,
  combinations: Int,
  combinations_checked: Int,
  // A value that both sides hold counts twice.
  results_held: Int,
  values_allowed: Int,
  tried_every_vaguer_input: Bool,
  parts: List<PartTotals>,
}

fn UnionReport.overview(
  self,
) -> Overview<UnionEscape<Value, Summary>, UnionLoose<Value, Summary>, UnionReversal<Value, Summary>> {
  Overview {
    escapes: @escapes,
    loose: @loose,
    reversals: @reversals,
    combinations: @combinations,
    combinations_checked: @combinations_checked,
    values_allowed: @values_allowed,
    tried_every_vaguer_input: @tried_every_vaguer_input,
    parts: @parts,
    shortfall: if @results_held > 0 { none } else { :no_results },
  }
}

pub fn UnionReport.is_complete(self) -> Bool { @overview().is_complete() }

pub fn UnionReport.verdict(self) -> Verdict {
  // Only an escape fails the check, and the other findings have no say in whether it passes.
  claim (result == :unsafe) == (@escapes.size > 0)
  claim (result == :safe)
    == (@escapes.size == 0 and @combinations_checked == @combinations and @results_held > 0)

  @overview().verdict()
}

pub fn UnionReport.precision_lost(self) -> F64? { @overview().precision_lost() }

pub fn UnionReport.precision_lost_by_part(self) -> List<F64>? {
  @overview().precision_lost_by_part()
}

pub fn UnionReport.describe<Value: Shown, Summary: Shown>(self, examples: Size = 3) -> Text {
  @overview().describe(examples)
}

// Takes a report on Sides, in which each real input is its own result.
pub fn name_lost_values<Value: Owned + Copy, Summary: Owned + Copy>(
  take found: Report<Value, (Summary, Summary), Value, Summary>,
) -> UnionReport<Value, Summary> {
  UnionReport {
    escapes: found.escapes.map(each => UnionEscape {
      summaries: each.summaries,
      answer: each.answer,
      lost: each.result,
    }),
    loose: found.loose,
    reversals: found.reversals,
    combinations: found.combinations,
    combinations_checked: found.combinations_checked,
    results_held: found.results_held,
    values_allowed: found.values_allowed,
    tried_every_vaguer_input: found.tried_every_vaguer_input,
    parts: found.parts,
  }
}

UnionEscape<Value: Shown, Summary: Shown> is Shown {
  fn text(self) -> Text { "{@summaries} gives {@answer}, which loses {@lost}" }
}
