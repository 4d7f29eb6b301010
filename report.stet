// What a check found.

// A safety failure. `inputs` is inside `summaries`, and the real operation gives `result` for it,
// which is outside the `answer` that the summary form gives.
pub data Escape<Value, Summary, Result, Answer> {
  summaries: Summary,
  answer: Answer,
  inputs: Value,
  result: Result,
}

pub type Verdict = safe | unsafe | inconclusive

pub data Report<Value, Summary, Result, Answer> {
  // There's one for each combination of summaries whose answer was found to be too narrow.
  escapes: List<Escape<Value, Summary, Result, Answer>> = [],
  // How many combinations of summaries there are, and how many the budget covered in full.
  combinations: Int,
  combinations_checked: Int = 0,
  // How many real results were compared with answers that nothing escaped.
  results_held: Int = 0,
}

pub fn Report.is_complete(self) -> Bool { @combinations_checked == @combinations }

// A check is inconclusive if the budget ran out, or if it had no results to compare, since it would
// then pass whatever the answers were.
pub fn Report.verdict(self) -> Verdict {
  if not @escapes.is_empty() { return :unsafe }
  if @is_complete() and @results_held > 0 { :safe } else { :inconclusive }
}
