// Compares one answer with the real results that it has to hold.
import ./inputs { Inputs }
import ./outputs { Outputs }
import ./plan { Visit, spend_call }
import ./promises { has_result }
import ./shuffle { next_position, shuffle_unless }

// An escape comes with the number of calls that it took to find.
pub type Comparison<Value, Result> = held(List<Result>) | escaped(Value, Result, Int)

// Runs the real operation on the visit's inputs, and stops at the first result that escapes.
pub fn compare<In: Inputs, Out: Outputs>(
  inputs: In,
  outputs: Out,
  real: fn(In.Value) -> List<Out.Value>,
  answer: Out.Summary,
  visit: Visit,
  seed: Int,
) -> Comparison<In.Value, Out.Value> {
  claim if result is :held(held) and visit.is_full {
    every value: In.Value {
      if inputs.has_value(value) and inputs.holds(inputs.summary(visit.index), value) {
        every each in real(value) { held.any(kept => identical(kept, each)) }
      }
    }
  }

  claim if result is :held(held) {
    every each in held { outputs.holds(answer, each) }
  }

  claim if result is :held(held) and held.size > 0 {
    has_result(inputs, real, inputs.summary(visit.index))
  }

  claim if result is :escaped(values, escaped, _) {
    inputs.holds(inputs.summary(visit.index), values)
      and real(values).any(each => identical(each, escaped))
      and not outputs.holds(answer, escaped)
  }

  claim spend_call.calls.size
    <= if visit.is_full { inputs.member_count(visit.index) } else { visit.real_calls }

  claim if result is :escaped(_, _, calls_made) { spend_call.calls.size == calls_made }

  // There may be too many positions to list, so each is chosen when it's needed.
  member_count = inputs.member_count(visit.index)
  calls = if visit.is_full { member_count } else { visit.real_calls }
  var shuffle = shuffle_unless(visit.is_full, member_count, seed, visit.index)
  var results = List<Out.Value>()
  for at in 0..calls {
    invariant (shuffle is none) == visit.is_full
    invariant if results.size > 0 { has_result(inputs, real, inputs.summary(visit.index)) }
    invariant if visit.is_full {
      every value: In.Value {
        if inputs.position_of(visit.index, value) is some(done) and done < at {
          every each in real(value) { results.any(kept => identical(kept, each)) }
        }
      }
    }

    position = next_position(edit shuffle, at)
    values = inputs.member(visit.index, position)
    batch = spend_call(real, values)
    if batch.first_where(each => not outputs.holds(answer, each)) is some(escaped) {
      return :escaped(values, escaped, at + 1)
    }

    prove inputs.has_value(values) and inputs.holds(inputs.summary(visit.index), values)
    prove if batch.size > 0 { has_result(inputs, real, inputs.summary(visit.index)) }
    results.append(batch)
  }

  :held(results)
}
