// Checks that an operation on summaries, such as ranges, signs or bounding boxes, never excludes a
// real result, and measures how much precision it gives away.

pub module

import ./domain
import ./inputs { Inputs }
import ./report

pub type Domain<Value: Owned + Copy, Summary: Owned + Copy> = domain.Domain<Value, Summary>
pub type Pair<Left: Inputs + Owned, Right: Inputs + Owned> = inputs.Pair<Left, Right>
pub type Report<Value, Summary, Result, Answer> = report.Report<Value, Summary, Result, Answer>
pub type Escape<Value, Summary, Result, Answer> = report.Escape<Value, Summary, Result, Answer>
pub type Verdict = report.Verdict

// Compares the two forms of an operation. `real` lists the results that it can have for real
// inputs: usually one, but none for a division by zero, and both inputs for a union.
pub fn check<In: Inputs, Result: Owned + Copy, Answer: Owned + Copy>(
  inputs: In,
  outputs: Domain<Result, Answer>,
  real: fn(In.Value) -> List<Result>,
  summarized: fn(In.Summary) -> Answer,
) -> Report<In.Value, In.Summary, Result, Answer> {
  var found = Report<In.Value, In.Summary, Result, Answer> {}
  for index in 0..inputs.summary_count() {
    summaries = inputs.summary(index)
    answer = summarized(summaries)
    for position in 0..inputs.member_count(index) {
      values = inputs.member(index, position)
      results = real(values)
      found.results_compared += results.size
      if results.first_where(each => not outputs.holds(answer, each)) is some(result) {
        found.escapes.push(Escape { summaries, answer, inputs: values, result })
        break
      }
    }
  }

  found
}
