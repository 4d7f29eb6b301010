// What a check promises about its findings. Each promise is written out once, here, and the claims
// on `check` and on its steps refer to it. None of this is used by the code that it judges.
import ./inputs { Inputs }
import ./outputs { Outputs, allows_all }
import ./report { Escape, Loose, Report, Reversal }

// Whether `answer` holds every real result of the universe's inputs inside `summaries`.
spec fn holds_every_result<In: Inputs, Out: Outputs>(
  inputs: In,
  outputs: Out,
  real: fn(In.Value) -> List<Out.Value>,
  summaries: In.Summary,
  answer: Out.Summary,
) -> Bool {
  opaque

  every values: In.Value {
    if inputs.has_value(values)
        and inputs.holds(summaries, values)
        and real(values) returns results {
      every each in results { outputs.holds(answer, each) }
    }
  }
}

// Whether no real result escapes the operation's answer for `summaries`.
pub spec fn is_safe_for<In: Inputs, Out: Outputs>(
  inputs: In,
  outputs: Out,
  real: fn(In.Value) -> List<Out.Value>,
  summarized: fn(In.Summary) -> Out.Summary,
  summaries: In.Summary,
) -> Bool {
  opaque

  if summarized(summaries) returns answer {
    holds_every_result(inputs, outputs, real, summaries, answer)
  }
}

pub spec fn has_only_real_findings<In: Inputs, Out: Outputs>(
  inputs: In,
  outputs: Out,
  real: fn(In.Value) -> List<Out.Value>,
  summarized: fn(In.Summary) -> Out.Summary,
  report: Report<In.Value, In.Summary, Out.Value, Out.Summary>,
) -> Bool {
  (every each in report.escapes { is_real_escape(inputs, outputs, real, summarized, each) })
    and (every each in report.loose { is_really_loose(inputs, outputs, real, summarized, each) })
    and every each in report.reversals { is_real_reversal(inputs, outputs, summarized, each) }
}

// Whether the real form gives the escape's result for its inputs, and its summaries exclude that.
pub spec fn is_real_escape<In: Inputs, Out: Outputs>(
  inputs: In,
  outputs: Out,
  real: fn(In.Value) -> List<Out.Value>,
  summarized: fn(In.Summary) -> Out.Summary,
  escape: Escape<In.Value, In.Summary, Out.Value, Out.Summary>,
) -> Bool {
  real(escape.inputs).any(each => identical(each, escape.result))
    and excludes_its_result(inputs, outputs, summarized, escape)
}

// Whether an escape's summaries hold its inputs, and give its answer, which rules out its result.
pub spec fn excludes_its_result<In: Inputs, Out: Outputs>(
  inputs: In,
  outputs: Out,
  summarized: fn(In.Summary) -> Out.Summary,
  escape: Escape<In.Value, In.Summary, Out.Value, Out.Summary>,
) -> Bool {
  inputs.holds(escape.summaries, escape.inputs)
    and identical(escape.answer, summarized(escape.summaries))
    and not outputs.holds(escape.answer, escape.result)
}

// Whether `tighter` allows strictly less than the operation's answer, and holds every real result
// in all its parts at once. Each part that differs is a supplied summary, and the author's order
// agrees that it's tighter.
pub spec fn is_really_loose<In: Inputs, Out: Outputs>(
  inputs: In,
  outputs: Out,
  real: fn(In.Value) -> List<Out.Value>,
  summarized: fn(In.Summary) -> Out.Summary,
  loose: Loose<In.Summary, Out.Value, Out.Summary>,
) -> Bool {
  opaque

  identical(loose.answer, summarized(loose.summaries))
    and allows_all(outputs, loose.answer, loose.tighter)
    and drops(outputs, loose.answer, loose.tighter, loose.needless)
    and holds_every_result(inputs, outputs, real, loose.summaries, loose.tighter)
    and outputs.is_tightening(loose.tighter, loose.answer)
}

// Whether just one input differs, that one is strictly vaguer and loses none of the other's values,
// and the operation's answer for it rules out a value that was allowed.
pub spec fn is_real_reversal<In: Inputs, Out: Outputs>(
  inputs: In,
  outputs: Out,
  summarized: fn(In.Summary) -> Out.Summary,
  reversed: Reversal<In.Summary, Out.Value, Out.Summary>,
) -> Bool {
  opaque

  inputs.is_strictly_within(reversed.summaries, reversed.vaguer)
    and not identical(reversed.summaries, reversed.vaguer)
    and (every values: In.Value {
      if inputs.has_value(values) and inputs.holds(reversed.summaries, values) {
        inputs.holds(reversed.vaguer, values)
      }
    })
    and identical(reversed.answer, summarized(reversed.summaries))
    and identical(reversed.vaguer_answer, summarized(reversed.vaguer))
    and drops(outputs, reversed.answer, reversed.vaguer_answer, reversed.dropped)
    and reversed.is_strictly_sharper
      == only_tightens(outputs, reversed.vaguer_answer, reversed.answer)
}

// Whether `value` is in the universe, and `before` allows it but `after` doesn't.
spec fn drops<Out: Outputs>(
  outputs: Out,
  before: Out.Summary,
  after: Out.Summary,
  value: Out.Value,
) -> Bool {
  outputs.has_value(value) and outputs.holds(before, value) and not outputs.holds(after, value)
}

// Whether an answer allows no new tuple, and each part that lost values is tighter.
pub spec fn only_tightens<Out: Outputs>(
  outputs: Out,
  after: Out.Summary,
  before: Out.Summary,
) -> Bool {
  opaque

  claim if result { outputs.is_tighter_where_lost(after, before) }

  allows_all(outputs, before, after) and outputs.is_tighter_where_lost(after, before)
}

// Whether some real input inside the supplied summaries gives a narrowing's condition that outcome.
pub spec fn has_outcome<In: Inputs>(
  inputs: In,
  condition: fn(In.Value) -> List<Bool>,
  outcome: Bool,
) -> Bool {
  opaque

  any summaries: In.Summary {
    any values: In.Value {
      inputs.supplies(summaries)
        and inputs.has_value(values)
        and inputs.holds(summaries, values)
        and condition(values).has(outcome)
    }
  }
}

// Whether the summaries were supplied, and some real input inside them has a result.
pub spec fn has_result<In: Inputs, Result: Owned + Copy>(
  inputs: In,
  real: fn(In.Value) -> List<Result>,
  summaries: In.Summary,
) -> Bool {
  opaque

  inputs.supplies(summaries) and any values: In.Value {
    inputs.has_value(values) and inputs.holds(summaries, values) and real(values).size > 0
  }
}

// Whether `found` has an escape for `summaries`, or else their answer is safe.
pub spec fn misses_no_escape<In: Inputs, Out: Outputs>(
  inputs: In,
  outputs: Out,
  real: fn(In.Value) -> List<Out.Value>,
  summarized: fn(In.Summary) -> Out.Summary,
  summaries: In.Summary,
  found: [Escape<In.Value, In.Summary, Out.Value, Out.Summary>],
) -> Bool {
  found.any(escape => identical(escape.summaries, summaries))
    or is_safe_for(inputs, outputs, real, summarized, summaries)
}

// Whether `found` has each vaguer input of a combination whose answer drops a value.
pub spec fn misses_no_reversal<In: Inputs, Out: Outputs>(
  inputs: In,
  outputs: Out,
  summarized: fn(In.Summary) -> Out.Summary,
  index: Int,
  found: [Reversal<In.Summary, Out.Value, Out.Summary>],
) -> Bool {
  opaque

  every position in 0..inputs.vaguer_inputs(index) {
    if inputs.summary(index) returns narrow
        and inputs.vaguer(index, position) returns step
        and inputs.summary(step) returns wide
        and summarized(narrow) returns answer
        and summarized(wide) returns vaguer_answer {
      found.any(each => identical(each.summaries, narrow) and identical(each.vaguer, wide))
        or every value: Out.Value {
          if outputs.has_value(value) and outputs.holds(answer, value) {
            outputs.holds(vaguer_answer, value)
          }
        }
    }
  }
}
