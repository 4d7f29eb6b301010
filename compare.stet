// Compares one answer with the real results that it has to hold.
import random
import ./domain { Domain }
import ./inputs { Inputs }
import ./plan { Visit }
import ./shuffle { Shuffle }

pub type Comparison<Value, Result> = held(List<Result>) | escaped(Value, Result)

// Runs the real operation on the visit's inputs, and stops at the first result that escapes.
pub fn compare<In: Inputs, Result: Owned + Copy, Answer: Owned + Copy>(
  inputs: In,
  outputs: Domain<Result, Answer>,
  real: fn(In.Value) -> List<Result>,
  answer: Answer,
  visit: Visit,
  seed: Int,
) -> Comparison<In.Value, Result> {
  var results = List<Result>()
  for position in positions(inputs.member_count(visit.index), visit, seed) {
    values = inputs.member(visit.index, position)
    for result in take real(values) {
      if not outputs.holds(answer, result) { return :escaped(values, result) }
      results.push(result)
    }
  }

  :held(results)
}

// Chooses which members to try: all of them in order, or a sample if the visit was cut short.
fn positions(member_count: Int, visit: Visit, seed: Int) -> List<Int> {
  if visit.real_calls == member_count { return List.filled_by(member_count, position => position) }

  var shuffle = Shuffle(member_count, random.stream(seed, visit.index))
  List.filled_by(visit.real_calls, _ => shuffle.draw() else panic("a visit has a member per call"))
}
