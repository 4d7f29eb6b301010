// What a check found.

// A safety failure. `inputs` is inside `summaries`, and the real operation gives `result` for it,
// which is outside the `answer` that the summary form gives.
pub data Escape<Value, Summary, Result, Answer> {
  summaries: Summary,
  answer: Answer,
  inputs: Value,
  result: Result,
}

pub type Verdict = safe | unsafe | inconclusive

pub data Report<Value, Summary, Result, Answer> {
  // There's one for each combination of summaries whose answer is too narrow.
  escapes: List<Escape<Value, Summary, Result, Answer>> = [],
  // How many real results were compared with an answer.
  results_compared: Int = 0,
}

// A check that compared no results is inconclusive, since it would pass whatever the answers were.
pub fn Report.verdict(self) -> Verdict {
  if not @escapes.is_empty() { return :unsafe }
  if @results_compared > 0 { :safe } else { :inconclusive }
}
