// Finds the flaws in an answer that cost precision, and not safety.
part proofs/precision

import ./inputs { Inputs }
import ./outputs { Outputs, allows_all }
import ./plan { Visit, spend_call }
import ./promises { misses_no_reversal, only_tightens }
import ./report { Loose, PartTotals, Reversal }
import ./shuffle { next_position, shuffle_unless }

// `results` has to be all the real results for the summaries, and not a sample. The answer's parts
// are added to `totals`, whether or not they're loose.
pub fn looseness<Summary: Owned + Copy, Out: Outputs>(
  outputs: Out,
  summaries: Summary,
  answer: Out.Summary,
  entry: Out.Entry,
  results: [Out.Value],
  edit totals: [PartTotals],
) -> Loose<Summary, Out.Value, Out.Summary>? {
  // One empty part already rules out every tuple, so the other parts give nothing away.
  if outputs.first_allowed(entry) is none { return none }
  tighter = try outputs.measure(entry, results, edit totals)
  needless = outputs.ruled_out(entry, tighter.summary) else panic("a tighter summary lacks a value")
  Loose { summaries, answer, tighter: tighter.summary, needless, surplus: tighter.surplus }
}

// Compares the answer for the visit's summaries with those for vaguer ones: all of them in order,
// or a sample if the visit can't afford them all.
pub fn reversals<In: Inputs, Out: Outputs>(
  inputs: In,
  outputs: Out,
  summarized: fn(In.Summary) -> Out.Summary,
  summaries: In.Summary,
  answer: Out.Summary,
  entry: Out.Entry,
  visit: Visit,
  seed: Int,
) -> List<Reversal<In.Summary, Out.Value, Out.Summary>> {
  claim every reversed in result {
    identical(reversed.summaries, summaries)
      and identical(reversed.answer, answer)
      and identical(reversed.vaguer_answer, summarized(reversed.vaguer))
      and not outputs.holds(reversed.vaguer_answer, reversed.dropped)
  }

  claim every reversed in result {
    every values: In.Value {
      if inputs.position_of(visit.index, values) is not none {
        inputs.holds(reversed.vaguer, values)
      }
    }
  }

  claim if inputs.summary(visit.index) returns narrow {
    every reversed in result { inputs.is_strictly_within(narrow, reversed.vaguer) }
  }

  claim if outputs.is_entry_for(entry, answer) {
    every reversed in result {
      outputs.has_value(reversed.dropped)
        and outputs.holds(answer, reversed.dropped)
        and reversed.is_strictly_sharper == only_tightens(outputs, reversed.vaguer_answer, answer)
    }
  }

  // A visit that tries every vaguer input misses no reversal.
  claim if outputs.is_entry_for(entry, answer)
      and visit.vaguer_calls == inputs.vaguer_inputs(visit.index) {
    every position in 0..visit.vaguer_calls {
      vaguer = inputs.summary(inputs.vaguer(visit.index, position))
      result.any(reversed => identical(reversed.vaguer, vaguer))
        or allows_all(outputs, summarized(vaguer), answer)
    }
  }

  claim spend_call.calls.size <= visit.vaguer_calls

  var found = List<Reversal<In.Summary, Out.Value, Out.Summary>>()
  vaguer_count = inputs.vaguer_count(visit.index)
  tries_all = visit.vaguer_calls == vaguer_count
  var shuffle = shuffle_unless(tries_all, vaguer_count, seed, visit.index)
  for at in 0..visit.vaguer_calls {
    invariant (shuffle is none) == tries_all

    // Without this, the first claim takes the longer search.
    invariant every reversed in found {
      identical(reversed.summaries, summaries)
        and identical(reversed.answer, answer)
        and identical(reversed.vaguer_answer, summarized(reversed.vaguer))
        and not outputs.holds(reversed.vaguer_answer, reversed.dropped)
    }

    invariant if outputs.is_entry_for(entry, answer) and tries_all {
      every done in 0..at {
        tried = inputs.summary(inputs.vaguer(visit.index, done))
        found.any(reversed => identical(reversed.vaguer, tried))
          or allows_all(outputs, summarized(tried), answer)
      }
    }

    position = next_position(edit shuffle, at)
    vaguer = inputs.summary(inputs.vaguer(visit.index, position))
    vaguer_answer = spend_call(summarized, vaguer)
    dropped = outputs.ruled_out(entry, vaguer_answer) else continue
    is_strictly_sharper = sharpens(outputs, vaguer_answer, entry)
    found.push(Reversal { summaries, answer, vaguer, vaguer_answer, dropped, is_strictly_sharper })
  }

  found
}

fn sharpens<Out: Outputs>(outputs: Out, after: Out.Summary, before: Out.Entry) -> Bool {
  claim every summary: Out.Summary {
    if outputs.is_entry_for(before, summary) { result == only_tightens(outputs, after, summary) }
  }

  // An answer with an empty part allows no new tuple, whatever its other parts gain.
  entry = outputs.entry_for(after)
  outputs.is_sharper(entry, before, outputs.first_allowed(entry) is none)
}
