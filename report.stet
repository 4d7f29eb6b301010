// What a check found.

// A safety failure. `inputs` is inside `summaries`, and the real operation gives `result` for it,
// which is outside the `answer` that the summary form gives.
pub data Escape<Value, Summary, Result, Answer> {
  summaries: Summary,
  answer: Answer,
  inputs: Value,
  result: Result,
}

// An answer that's safe but needlessly wide. `tighter` is a supplied summary that also holds every
// real result, and has `surplus` fewer of the universe's values. `needless` is one of those values.
// With several parts, `tighter` replaces just the loose ones, and `surplus` adds up theirs.
pub data Loose<Summary, Result, Answer> {
  summaries: Summary,
  answer: Answer,
  tighter: Answer,
  needless: Result,
  surplus: Int,
}

// A vaguer input that gave a sharper output: `vaguer_answer` rules out `dropped`, which `answer`
// allows. It's strictly sharper unless it also allows a value of the universe that `answer` rules
// out, or the author's order says that it isn't within `answer`. With several parts, each that lost
// values has to be tighter.
pub data Reversal<Summary, Result, Answer> {
  summaries: Summary,
  answer: Answer,
  vaguer: Summary,
  vaguer_answer: Answer,
  dropped: Result,
  is_strictly_sharper: Bool,
}

// One part's values in the answers that count toward precision, and how many weren't needed.
pub data PartTotals { values_allowed: Int = 0, surplus: Int = 0 }

pub type Verdict = safe | unsafe | inconclusive

pub data Report<Value, Summary, Result, Answer> {
  // There's one for each combination of summaries whose answer was found to be too narrow.
  escapes: List<Escape<Value, Summary, Result, Answer>> = [],
  loose: List<Loose<Summary, Result, Answer>> = [],
  reversals: List<Reversal<Summary, Result, Answer>> = [],
  // How many combinations of summaries there are, and how many were checked in full, which means
  // that the budget covered the answer and every real input.
  combinations: Int,
  combinations_checked: Int = 0,
  // How many real results were compared with answers that nothing escaped.
  results_held: Int = 0,
  // The universe's values in each safe answer that was checked in full, added up. An answer with
  // several parts counts those of each, or none at all if a part is empty.
  values_allowed: Int = 0,
  // Whether every vaguer input of every combination was tried. If not, `reversals` may lack some.
  tried_every_vaguer_input: Bool = false,
  // The totals for each part, from left to right. It's empty unless the answers have several.
  parts: List<PartTotals> = [],
  // `check_narrowing` makes its report from one of these. For an operation, both counts are 0.
  held_when_true: Int = 0,
  held_when_false: Int = 0,
}

pub fn Report.is_complete(self) -> Bool { @combinations_checked == @combinations }

// A check is inconclusive if the budget didn't cover every real input, or if it had no results to
// compare, since it would then pass whatever the answers were.
pub fn Report.verdict(self) -> Verdict {
  // Only an escape fails the check, and the other findings have no say in whether it passes.
  claim (result == :unsafe) == (@escapes.size > 0)
  claim (result == :safe)
    == (@escapes.size == 0 and @combinations_checked == @combinations and @results_held > 0)

  if not @escapes.is_empty() { return :unsafe }
  if @is_complete() and @results_held > 0 { :safe } else { :inconclusive }
}

// The share of `values_allowed`, from 0 to 1, that tighter summaries would have ruled out. It's
// none if there was nothing to measure.
pub fn Report.precision_lost(self) -> F64? {
  share_lost(@loose.sum(each => each.surplus), @values_allowed)
}

pub fn share_lost(surplus: Int, values_allowed: Int) -> F64? {
  if values_allowed == 0 { return none }
  F64(surplus) / F64(values_allowed)
}

// The same share for each part of the answers, from left to right whatever the nesting.
pub fn Report.precision_lost_by_part(self) -> List<F64>? {
  shares_by_part(try @precision_lost(), @parts)
}

pub fn shares_by_part(whole: F64, parts: [PartTotals]) -> List<F64> {
  if parts.is_empty() { return [whole] }
  parts.map(part => F64(part.surplus) / F64(part.values_allowed))
}

// Gives the verdict, the totals and the first few findings of each kind, on separate lines.
pub fn Report.describe<Value: Shown, Summary: Shown, Result: Shown, Answer: Shown>(
  self,
  examples: Size = 3,
) -> Text {
  has_results = not @escapes.is_empty() or @results_held != 0
  var lines = verdict_lines(@verdict(), @combinations_checked, @combinations, has_results)
  lines.append(finding_lines(@escapes, @loose, @reversals, examples))
  skipped_vaguer = @is_complete() and not @tried_every_vaguer_input
  lines.append(precision_lines(@precision_lost(), @parts, skipped_vaguer))
  lines.join("\n")
}

pub fn verdict_lines(verdict: Verdict, checked: Int, total: Int, has_results: Bool) -> List<Text> {
  coverage = "{checked.with_commas()} of {total.with_commas()}"
  var lines: List<Text> = ["{verdict}: checked {coverage} combinations in full"]
  if not has_results { lines.push("no real result was compared") }
  lines
}

pub fn finding_lines(
  escapes: [any Shown],
  loose: [any Shown],
  reversals: [any Shown],
  examples: Size,
) -> List<Text> {
  section("escaped results", escapes, examples)
    + section("loose answers", loose, examples)
    + section("vaguer inputs with sharper outputs", reversals, examples)
}

pub fn precision_lines(lost: F64?, parts: [PartTotals], skipped_vaguer: Bool) -> List<Text> {
  var lines = List<Text>()
  if lost is some(share) {
    var line: Text = "precision lost: {percent(share)}"
    shares = shares_by_part(share, parts)
    if shares.size > 1 { line += " (by part: {shares.map(percent).join(", ")})" }
    lines.push(line)
  }

  if skipped_vaguer { lines.push("not every vaguer input was tried") }
  lines
}

fn percent(share: F64) -> Text { "{(100 * share).to_fixed(1)}%" }

fn section(title: Str, findings: [any Shown], examples: Size) -> List<Text> {
  if findings.is_empty() { return [] }
  var lines: List<Text> = ["{title}: {findings.size.with_commas()}"]
  for finding in findings.first_items(examples) { lines.push("  {finding}") }
  lines
}

Escape<Value: Shown, Summary: Shown, Result: Shown, Answer: Shown> is Shown {
  fn text(self) -> Text {
    "{@summaries} gives {@answer}, but {@inputs} really gives {@result}"
  }
}

Loose<Summary: Shown, Result: Shown, Answer: Shown> is Shown {
  fn text(self) -> Text {
    "{@summaries} gives {@answer}, but {@tighter} would do, which rules out {@needless}"
  }
}

Reversal<Summary: Shown, Result: Shown, Answer: Shown> is Shown {
  fn text(self) -> Text {
    "{@summaries} gives {@answer}, but the vaguer {@vaguer} gives {@vaguer_answer}"
      + ", which rules out {@dropped}"
  }
}
