// Compares one answer with the real results that it has to hold.
import random
import ./domain { Domain }
import ./inputs { Inputs }
import ./plan { Visit, spend_call }
import ./shuffle { Shuffle }

pub type Comparison<Value, Result> = held(List<Result>) | escaped(Value, Result)

// Runs the real operation on the visit's inputs, and stops at the first result that escapes.
pub fn compare<In: Inputs, Result: Owned + Copy, Answer: Owned + Copy>(
  inputs: In,
  outputs: Domain<Result, Answer>,
  real: fn(In.Value) -> List<Result>,
  answer: Answer,
  visit: Visit,
  seed: Int,
) -> Comparison<In.Value, Result> {
  claim if result is :held(held) and visit.is_full {
    every value: In.Value {
      if inputs.has_value(value) and inputs.holds(inputs.summary(visit.index), value) {
        every each in real(value) { held.any(kept => identical(kept, each)) }
      }
    }
  }

  claim if result is :held(held) {
    every each in held { outputs.holds(answer, each) }
  }

  claim if result is :escaped(values, escaped) {
    inputs.holds(inputs.summary(visit.index), values)
      and real(values).any(each => identical(each, escaped))
      and not outputs.holds(answer, escaped)
  }

  claim spend_call.calls.size
    <= if visit.is_full { inputs.member_count(visit.index) } else { visit.real_calls }

  var results = List<Result>()
  for at, position in positions(inputs.member_count(visit.index), visit, seed) {
    invariant if visit.is_full {
      every value: In.Value {
        if inputs.position_of(visit.index, value) is some(done) and done < at {
          every each in real(value) { results.any(kept => identical(kept, each)) }
        }
      }
    }

    values = inputs.member(visit.index, position)
    batch = spend_call(real, values)
    if batch.first_where(each => not outputs.holds(answer, each)) is some(escaped) {
      return :escaped(values, escaped)
    }

    results.append(batch)
  }

  :held(results)
}

// Chooses which members to try: all of them in order, or a sample if the visit was cut short.
fn positions(member_count: Int, visit: Visit, seed: Int) -> List<Int> {
  claim if visit.is_full {
    result.size == member_count and every at, position in result { position == at }
  }

  claim if not visit.is_full { result.size == visit.real_calls }

  if visit.is_full { return List.filled_by(member_count, position => position) }

  var shuffle = Shuffle(member_count, random.stream(seed, visit.index))
  List.filled_by(visit.real_calls, _ => shuffle.draw() else panic("a visit has a member per call"))
}
