// Finds the flaws in an answer that cost precision, and not safety.
part proofs/precision

import random
import ./domain { Domain, Entry }
import ./inputs { Inputs }
import ./plan { Visit, spend_call }
import ./report { Loose, Reversal }
import ./shuffle { Shuffle }

// `results` has to be all the real results for the summaries, and not a sample.
pub fn looseness<Summary: Owned + Copy, Result: Owned + Copy, Answer: Owned + Copy>(
  outputs: Domain<Result, Answer>,
  summaries: Summary,
  answer: Entry<Result, Answer>,
  results: [Result],
) -> Loose<Summary, Result, Answer>? {
  tighter = try outputs.tighten(answer, results)
  needless =
    outputs.ruled_out(answer, tighter.summary) else panic("a tighter summary lacks a value")
  surplus = answer.members.size - tighter.members.size
  Loose { summaries, answer: answer.summary, tighter: tighter.summary, needless, surplus }
}

// Compares the answer for the visit's summaries with those for vaguer ones: all of them in order,
// or a sample if the visit can't afford them all.
pub fn reversals<In: Inputs, Result: Owned + Copy, Answer: Owned + Copy>(
  inputs: In,
  outputs: Domain<Result, Answer>,
  summarized: fn(In.Summary) -> Answer,
  summaries: In.Summary,
  answer: Entry<Result, Answer>,
  visit: Visit,
  seed: Int,
) -> List<Reversal<In.Summary, Result, Answer>> {
  claim every reversed in result {
    identical(reversed.summaries, summaries)
      and identical(reversed.answer, answer.summary)
      and identical(reversed.vaguer_answer, summarized(reversed.vaguer))
      and answer.members.any(member => identical(member, reversed.dropped))
      and not outputs.holds(reversed.vaguer_answer, reversed.dropped)
  }

  claim every reversed in result {
    every values: In.Value {
      if inputs.position_of(visit.index, values) is not none {
        inputs.holds(reversed.vaguer, values)
      }
    }
  }

  claim if inputs.summary(visit.index) returns narrow {
    every reversed in result { inputs.is_strictly_within(narrow, reversed.vaguer) }
  }

  claim if outputs.has_right_members(answer) {
    every reversed in result {
      reversed.is_strictly_sharper
        == outputs.is_strictly_within(reversed.vaguer_answer, reversed.answer)
    }
  }

  // A visit that tries every vaguer input misses no reversal.
  claim if visit.vaguer_calls == inputs.vaguer_inputs(visit.index) {
    every position in 0..visit.vaguer_calls {
      vaguer = inputs.summary(inputs.vaguer(visit.index, position))
      result.any(reversed => identical(reversed.vaguer, vaguer))
        or every member in answer.members { outputs.holds(summarized(vaguer), member) }
    }
  }

  claim spend_call.calls.size <= visit.vaguer_calls

  var found = List<Reversal<In.Summary, Result, Answer>>()
  var shuffle = Shuffle(inputs.vaguer_count(visit.index), random.stream(seed, visit.index))
  tries_all = visit.vaguer_calls == shuffle.size
  for at in 0..visit.vaguer_calls {
    invariant if tries_all {
      every done in 0..at {
        tried = inputs.summary(inputs.vaguer(visit.index, done))
        found.any(reversed => identical(reversed.vaguer, tried))
          or every member in answer.members { outputs.holds(summarized(tried), member) }
      }
    }

    position = if tries_all { at } else { shuffle.draw() else panic("each call has an input") }
    vaguer = inputs.summary(inputs.vaguer(visit.index, position))
    vaguer_answer = spend_call(summarized, vaguer)
    dropped = outputs.ruled_out(answer, vaguer_answer) else continue
    is_strictly_sharper = outputs.is_tighter(outputs.entry_for(vaguer_answer), answer)
    found.push(Reversal {
      summaries,
      answer: answer.summary,
      vaguer,
      vaguer_answer,
      dropped,
      is_strictly_sharper,
    })
  }

  found
}

// Whether `found` has each vaguer input of a combination whose answer drops a value.
pub spec fn misses_no_reversal<In: Inputs, Result: Owned + Copy, Answer: Owned + Copy>(
  inputs: In,
  outputs: Domain<Result, Answer>,
  summarized: fn(In.Summary) -> Answer,
  index: Int,
  found: [Reversal<In.Summary, Result, Answer>],
) -> Bool {
  opaque

  // Like Domain's spec functions, this has a claim so that it's only proved for the types in use.
  claim if inputs.vaguer_inputs(index) == 0 { result }

  every position in 0..inputs.vaguer_inputs(index) {
    if inputs.summary(index) returns narrow
        and inputs.vaguer(index, position) returns step
        and inputs.summary(step) returns wide
        and summarized(narrow) returns answer
        and summarized(wide) returns vaguer_answer {
      found.any(each => identical(each.summaries, narrow) and identical(each.vaguer, wide))
        or every value: Result {
          if outputs.has_value(value) and outputs.holds(answer, value) {
            outputs.holds(vaguer_answer, value)
          }
        }
    }
  }
}
