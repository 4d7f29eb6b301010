// What a check found.
import ./overview { HasSurplus, Overview }

// A safety failure. `inputs` is inside `summaries`, and the real operation gives `result` for it,
// which is outside the `answer` that the summary form gives.
pub data Escape<Value, Summary, Result, Answer> {
  summaries: Summary,
  answer: Answer,
  inputs: Value,
  result: Result,
}

// An answer that's safe but needlessly wide. `tighter` is a supplied summary that also holds every
// real result, and has `surplus` fewer of the universe's values. `needless` is one of those values.
// With several parts, `tighter` replaces just the loose ones, and `surplus` adds up theirs.
pub data Loose<Summary, Result, Answer> {
  summaries: Summary,
  answer: Answer,
  tighter: Answer,
  needless: Result,
  surplus: Int,
}

// A vaguer input that gave a sharper output: `vaguer_answer` rules out `dropped`, which `answer`
// allows. It's strictly sharper unless it also allows a value of the universe that `answer` rules
// out, or the author's order says that it isn't within `answer`. With several parts, each that lost
// values has to be tighter.
pub data Reversal<Summary, Result, Answer> {
  summaries: Summary,
  answer: Answer,
  vaguer: Summary,
  vaguer_answer: Answer,
  dropped: Result,
  is_strictly_sharper: Bool,
}

// One part's values in the answers that count toward precision, and how many weren't needed.
pub data PartTotals { values_allowed: Int = 0, surplus: Int = 0 }

pub type Verdict = safe | unsafe | inconclusive

pub data Report<Value, Summary, Result, Answer> {
  // There's one for each combination of summaries whose answer was found to be too narrow.
  escapes: List<Escape<Value, Summary, Result, Answer>> = [],
  loose: List<Loose<Summary, Result, Answer>> = [],
  reversals: List<Reversal<Summary, Result, Answer>> = [],
  // How many combinations of summaries there are, and how many were checked in full, which means
  // that the budget covered the answer and every real input.
  combinations: Int,
  combinations_checked: Int = 0,
  // How many real results were compared with answers that nothing escaped.
  results_held: Int = 0,
  // The universe's values in each safe answer that was checked in full, added up. An answer with
  // several parts counts those of each, or none at all if a part is empty.
  values_allowed: Int = 0,
  // Whether every vaguer input of every combination was tried. If not, `reversals` may lack some.
  tried_every_vaguer_input: Bool = false,
  // The totals for each part, from left to right. It's empty unless the answers have several.
  parts: List<PartTotals> = [],
  // These are always 0, since only a narrowing has outcomes. They stay because users may name them.
  held_when_true: Int = 0,
  held_when_false: Int = 0,
}

type ReportOverview<V, S, R, A> = Overview<Escape<V, S, R, A>, Loose<S, R, A>, Reversal<S, R, A>>

fn Report.overview(self) -> ReportOverview<Value, Summary, Result, Answer> {
  Overview {
    escapes: @escapes,
    loose: @loose,
    reversals: @reversals,
    combinations: @combinations,
    combinations_checked: @combinations_checked,
    values_allowed: @values_allowed,
    tried_every_vaguer_input: @tried_every_vaguer_input,
    parts: @parts,
    shortfall: if @results_held > 0 { none } else { :no_results },
  }
}

pub fn Report.is_complete(self) -> Bool { @overview().is_complete() }

// A check is inconclusive if the budget didn't cover every real input, or if it had no results to
// compare, since it would then pass whatever the answers were.
pub fn Report.verdict(self) -> Verdict {
  // Only an escape fails the check, and the other findings have no say in whether it passes.
  claim (result == :unsafe) == (@escapes.size > 0)
  claim (result == :safe)
    == (@escapes.size == 0 and @combinations_checked == @combinations and @results_held > 0)

  @overview().verdict()
}

// The share of `values_allowed`, from 0 to 1, that tighter summaries would have ruled out. It's
// none if there was nothing to measure.
pub fn Report.precision_lost(self) -> F64? { @overview().precision_lost() }

// The same share for each part of the answers, from left to right whatever the nesting.
pub fn Report.precision_lost_by_part(self) -> List<F64>? { @overview().precision_lost_by_part() }

// Gives the verdict, the totals and the first few findings of each kind, on separate lines.
pub fn Report.describe<Value: Shown, Summary: Shown, Result: Shown, Answer: Shown>(
  self,
  examples: Size = 3,
) -> Text {
  @overview().describe(examples)
}

pub Loose<Summary, Result, Answer> is HasSurplus {
  fn needless_values(self) -> Int { @surplus }
}

Escape<Value: Shown, Summary: Shown, Result: Shown, Answer: Shown> is Shown {
  fn text(self) -> Text {
    "{@summaries} gives {@answer}, but {@inputs} really gives {@result}"
  }
}

Loose<Summary: Shown, Result: Shown, Answer: Shown> is Shown {
  fn text(self) -> Text {
    "{@summaries} gives {@answer}, but {@tighter} would do, which rules out {@needless}"
  }
}

Reversal<Summary: Shown, Result: Shown, Answer: Shown> is Shown {
  fn text(self) -> Text {
    "{@summaries} gives {@answer}, but the vaguer {@vaguer} gives {@vaguer_answer}"
      + ", which rules out {@dropped}"
  }
}
