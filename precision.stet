// Finds the flaws in an answer that cost precision, and not safety.
import random
import ./domain { Domain, Entry }
import ./inputs { Inputs }
import ./plan { Visit, spend_call }
import ./report { Loose, Reversal }
import ./shuffle { Shuffle }

// `results` has to be all the real results for the summaries, and not a sample.
pub fn looseness<Summary: Owned + Copy, Result: Owned + Copy, Answer: Owned + Copy>(
  outputs: Domain<Result, Answer>,
  summaries: Summary,
  answer: Entry<Result, Answer>,
  results: [Result],
) -> Loose<Summary, Result, Answer>? {
  tighter = try outputs.tighten(answer, results)
  needless =
    outputs.ruled_out(answer, tighter.summary) else panic("a tighter summary lacks a value")
  surplus = answer.members.size - tighter.members.size
  Loose { summaries, answer: answer.summary, tighter: tighter.summary, needless, surplus }
}

// Compares the answer for the visit's summaries with those for vaguer ones: all of them in order,
// or a sample if the visit can't afford them all.
pub fn reversals<In: Inputs, Result: Owned + Copy, Answer: Owned + Copy>(
  inputs: In,
  outputs: Domain<Result, Answer>,
  summarized: fn(In.Summary) -> Answer,
  summaries: In.Summary,
  answer: Entry<Result, Answer>,
  visit: Visit,
  seed: Int,
) -> List<Reversal<In.Summary, Result, Answer>> {
  claim every reversed in result {
    identical(reversed.summaries, summaries)
      and identical(reversed.answer, answer.summary)
      and identical(reversed.vaguer_answer, summarized(reversed.vaguer))
      and answer.members.any(member => identical(member, reversed.dropped))
      and not outputs.holds(reversed.vaguer_answer, reversed.dropped)
  }

  claim every reversed in result {
    every values: In.Value {
      if inputs.position_of(visit.index, values) is not none {
        inputs.holds(reversed.vaguer, values)
      }
    }
  }

  claim if inputs.summary(visit.index) returns narrow {
    every reversed in result { inputs.is_strictly_within(narrow, reversed.vaguer) }
  }

  claim if outputs.has_right_members(answer) {
    every reversed in result {
      reversed.is_strictly_sharper
        == outputs.is_strictly_within(reversed.vaguer_answer, reversed.answer)
    }
  }

  claim spend_call.calls.size <= visit.vaguer_calls

  var found = List<Reversal<In.Summary, Result, Answer>>()
  var shuffle = Shuffle(inputs.vaguer_count(visit.index), random.stream(seed, visit.index))
  tries_all = visit.vaguer_calls == shuffle.size
  for at in 0..visit.vaguer_calls {
    position = if tries_all { at } else { shuffle.draw() else panic("each call has an input") }
    vaguer = inputs.summary(inputs.vaguer(visit.index, position))
    vaguer_answer = spend_call(summarized, vaguer)
    dropped = outputs.ruled_out(answer, vaguer_answer) else continue
    is_strictly_sharper = outputs.is_tighter(outputs.entry_for(vaguer_answer), answer)
    found.push(Reversal {
      summaries,
      answer: answer.summary,
      vaguer,
      vaguer_answer,
      dropped,
      is_strictly_sharper,
    })
  }

  found
}
