// What a check of a narrowing found. Its findings are like an operation's, with an outcome each.
// They have their own types because a new field would break a user's pattern that names them all.
import ./overview { HasSurplus, Overview, Shortfall }
import ./report { PartTotals, Report, Verdict }

// A safety failure. `inputs` is inside `summaries` and can have the `outcome`, but is outside the
// narrowed summaries, which are the `answer`.
pub data BranchEscape<Value, Summary> {
  summaries: Summary,
  outcome: Bool,
  answer: Summary,
  inputs: Value,
}

// A Loose whose real results are the inputs that can have the `outcome`.
pub data BranchLoose<Value, Summary> {
  summaries: Summary,
  outcome: Bool,
  answer: Summary,
  tighter: Summary,
  needless: Value,
  surplus: Int,
}

// A Reversal whose two answers are both for the `outcome`.
pub data BranchReversal<Value, Summary> {
  summaries: Summary,
  outcome: Bool,
  answer: Summary,
  vaguer: Summary,
  vaguer_answer: Summary,
  dropped: Value,
  is_strictly_sharper: Bool,
}

// The fields and methods mean what a Report's do.
pub data NarrowingReport<Value, Summary> {
  escapes: List<BranchEscape<Value, Summary>>,
  loose: List<BranchLoose<Value, Summary>>,
  reversals: List<BranchReversal<Value, Summary>>,
  // Each combination of summaries counts as two, one for each outcome.
  combinations: Int,
  combinations_checked: Int,
  results_held: Int,
  values_allowed: Int,
  tried_every_vaguer_input: Bool,
  parts: List<PartTotals>,
  // How many of `results_held` had each outcome.
  held_when_true: Int,
  held_when_false: Int,
}

fn NarrowingReport.overview(
  self,
) -> Overview<BranchEscape<Value, Summary>, BranchLoose<Value, Summary>, BranchReversal<Value, Summary>> {
  Overview {
    escapes: @escapes,
    loose: @loose,
    reversals: @reversals,
    combinations: @combinations,
    combinations_checked: @combinations_checked,
    values_allowed: @values_allowed,
    tried_every_vaguer_input: @tried_every_vaguer_input,
    parts: @parts,
    shortfall: @shortfall(),
  }
}

// This is the one way in which a narrowing is judged differently. It's also inconclusive if an
// outcome never occurred, since that branch would then pass whatever its answers were.
fn NarrowingReport.shortfall(self) -> Shortfall? {
  if @held_when_true > 0 and @held_when_false > 0 { return none }
  if @results_held == 0 { :no_results } else { :never_had(@held_when_true == 0) }
}

pub fn NarrowingReport.is_complete(self) -> Bool { @overview().is_complete() }

pub fn NarrowingReport.verdict(self) -> Verdict {
  // Only an escape fails the check, and the other findings have no say in whether it passes.
  claim (result == :unsafe) == (@escapes.size > 0)
  claim (result == :safe)
    == (@escapes.size == 0
      and @combinations_checked == @combinations
      and @held_when_true > 0
      and @held_when_false > 0)

  @overview().verdict()
}

pub fn NarrowingReport.precision_lost(self) -> F64? { @overview().precision_lost() }

pub fn NarrowingReport.precision_lost_by_part(self) -> List<F64>? {
  @overview().precision_lost_by_part()
}

pub fn NarrowingReport.describe<Value: Shown, Summary: Shown>(self, examples: Size = 3) -> Text {
  @overview().describe(examples)
}

// Takes a report on Branches, and moves each finding's outcome to a field of its own.
pub fn name_outcomes<Value: Owned + Copy, Summary: Owned + Copy>(
  found: Report<(Value, Bool), (Summary, Bool), Value, Summary>,
  held_when_true: Int,
  held_when_false: Int,
) -> NarrowingReport<Value, Summary> {
  NarrowingReport {
    escapes: found.escapes.map(each => BranchEscape {
      summaries: each.summaries.0,
      outcome: each.summaries.1,
      answer: each.answer,
      inputs: each.inputs.0,
    }),
    loose: found.loose.map(each => BranchLoose {
      summaries: each.summaries.0,
      outcome: each.summaries.1,
      answer: each.answer,
      tighter: each.tighter,
      needless: each.needless,
      surplus: each.surplus,
    }),
    reversals: found.reversals.map(each => BranchReversal {
      summaries: each.summaries.0,
      outcome: each.summaries.1,
      answer: each.answer,
      vaguer: each.vaguer.0,
      vaguer_answer: each.vaguer_answer,
      dropped: each.dropped,
      is_strictly_sharper: each.is_strictly_sharper,
    }),
    combinations: found.combinations,
    combinations_checked: found.combinations_checked,
    results_held: found.results_held,
    values_allowed: found.values_allowed,
    tried_every_vaguer_input: found.tried_every_vaguer_input,
    parts: found.parts,
    held_when_true,
    held_when_false,
  }
}

pub BranchLoose<Value, Summary> is HasSurplus {
  fn needless_values(self) -> Int { @surplus }
}

BranchEscape<Value: Shown, Summary: Shown> is Shown {
  fn text(self) -> Text {
    "{@summaries} when {@outcome} gives {@answer}, but {@inputs} really gives {@outcome}"
  }
}

BranchLoose<Value: Shown, Summary: Shown> is Shown {
  fn text(self) -> Text {
    "{@summaries} when {@outcome} gives {@answer}, but {@tighter} would do"
      + ", which rules out {@needless}"
  }
}

BranchReversal<Value: Shown, Summary: Shown> is Shown {
  fn text(self) -> Text {
    "{@summaries} when {@outcome} gives {@answer}, but the vaguer {@vaguer} gives {@vaguer_answer}"
      + ", which rules out {@dropped}"
  }
}
