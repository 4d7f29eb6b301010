// Shares a budget of calls among the combinations of summaries.
part proofs/plan

import random
import ./inputs { Inputs, vaguer_before }
import ./shuffle { Shuffle }

// Each visit uses the seed's stream for its own index, so the plan's choices use these.
const combination_stream = -1
const vaguer_stream = -2

// A visit needs a call for its answer and one for a real input, or it can't find an escape.
const least_safety_calls = 2

// The work to do for one combination: a call of the summary form, some of the real form, and some
// more of the summary form on vaguer inputs. It's full if it covers every real input.
pub data Visit {
  index: Int,
  real_calls: Int,
  vaguer_calls: Int,
  is_full: Bool,
  // What it would take with no budget. The real inputs alone can be as many as an Int can count.
  calls_needed: u64,
} where real_calls >= 0 and vaguer_calls >= 0

// Every call of the author's operation goes through here, so that claims can count them.
pub fn spend_call<Input, Output: Owned>(form: fn(Input) -> Output, input: Input) -> Output {
  form(input)
}

// Covers every combination in full if the budget allows, and otherwise a random sample. Those that
// need the fewest calls come first, whatever the budget, so that the simplest findings do too.
pub fn plan(inputs: any Inputs, budget: Size, seed: Int) -> List<Visit> {
  claim result.sum(visit => 1 + visit.real_calls + visit.vaguer_calls) <= budget
  claim is_plan(inputs, result)
  claim if budget >= safety_cost(inputs) {
    result.size == inputs.summary_count() and every visit in result { visit.is_full }
  } else {
    result.sum(visit => visit.vaguer_calls) <= budget / 4
  }

  // With ten calls for each input, a sample leaves one for each to simplify an escape.
  claim if 10 * inputs.part_count() <= budget < safety_cost(inputs) {
    result.sum(visit => 1 + visit.real_calls + visit.vaguer_calls) + inputs.part_count() <= budget
  }

  var choice = if left_after_safety(inputs, budget) is some(left) {
    Choice { visits: shuffled_visits(inputs, seed), vaguer_calls: left }
  } else {
    sample(inputs, budget - calls_kept_back(inputs, budget), seed)
  }

  var visits = take choice.visits
  limit_vaguer_calls(edit visits, choice.vaguer_calls, seed)
  spec unsorted = visits
  prove is_selection(visits, inputs.summary_count())
  visits.sort_by(visit => (visit.calls_needed, visit.index))
  proof permutation_distinct(visits, unsorted, visit => visit.index)
  proof pigeonhole_in_range(visits, visit => visit.index, 0, inputs.summary_count())
  visits
}

// Visits that still ask for all their vaguer inputs, and the calls that are set aside for those.
data Choice { visits: List<Visit>, vaguer_calls: Int }

// The calls that are left after every answer and real input, or none if the budget doesn't cover
// those.
fn left_after_safety(inputs: any Inputs, budget: Size) -> Size? {
  claim if result is some(left) { left == budget - safety_cost(inputs) }
  claim (result is none) == (budget < safety_cost(inputs))

  var left = budget
  for index in 0..inputs.summary_count() {
    invariant left == budget - range_list(0, index).sum(each => 1 + inputs.real_inputs(each))

    left = try Size.of(left - 1 - inputs.member_count(index))
  }

  left
}

// The calls that a sample leaves for simplifying, since a late escape saves none. That's one for
// each input, unless it would be more than a tenth of the budget.
fn calls_kept_back(inputs: any Inputs, budget: Size) -> Size {
  if inputs.part_count() <= budget / 10 { inputs.part_count() } else { 0 }
}

fn full_visit(inputs: any Inputs, index: Int) -> Visit {
  claim result.index == index and result.is_full
  claim result.real_calls == inputs.real_inputs(index)
  claim result.vaguer_calls == inputs.vaguer_inputs(index)

  real_calls = inputs.member_count(index)
  vaguer_calls = inputs.vaguer_count(index)
  calls_needed = 1 + u64(real_calls) + u64(vaguer_calls)
  Visit { index, real_calls, vaguer_calls, is_full: true, calls_needed }
}

fn shuffled_visits(inputs: any Inputs, seed: Int) -> List<Visit> {
  claim result.size == inputs.summary_count() and is_selection(result, inputs.summary_count())
  claim every visit in result {
    visit.is_full and visit.real_calls == inputs.real_inputs(visit.index)
  }

  claim every visit in result { visit.vaguer_calls == inputs.vaguer_inputs(visit.index) }
  claim result.sum(visit => 1 + visit.real_calls) == safety_cost(inputs)

  var visits = List.filled_by(inputs.summary_count(), index => full_visit(inputs, index))
  spec in_order = visits
  prove visits.sum(visit => 1 + visit.real_calls) == safety_cost(inputs)
  var rng = random.stream(seed, combination_stream)
  rng.shuffle(edit visits)
  proof permutation_distinct(visits, in_order, visit => visit.index)
  visits
}

// Draws combinations until they would use up `allowance`, which is the author's budget less the
// calls that are kept back. Their vaguer inputs get at most a quarter of it, and none that safety
// is owed. It draws at least the allowance's square root, so that one combination with a great many
// real inputs can't crowd out all the others.
fn sample(inputs: any Inputs, allowance: Size, seed: Int) -> Choice {
  claim is_selection(result.visits, inputs.summary_count())
  claim 0 <= result.vaguer_calls <= allowance / 4
  claim result.visits.sum(visit => 1 + visit.real_calls) + result.vaguer_calls <= allowance
  claim every visit in result.visits { visit.vaguer_calls == inputs.vaguer_inputs(visit.index) }
  claim every visit in result.visits {
    if visit.is_full { visit.real_calls == inputs.real_inputs(visit.index) }
  }

  var shuffle = Shuffle(inputs.summary_count(), random.stream(seed, combination_stream))
  var visits = List<Visit>(), safety_calls: i128 = 0, vaguer_calls = 0
  fewest_visits = allowance.isqrt()
  while safety_calls + vaguer_calls < allowance or visits.size < fewest_visits {
    decreases shuffle.size - shuffle.drawn
    invariant every visit in visits { visit.vaguer_calls == inputs.vaguer_inputs(visit.index) }
    invariant every visit in visits { not shuffle.remains(visit.index) }

    index = shuffle.draw() else break
    visit = full_visit(inputs, index)
    visits.push(visit)
    limit = min(allowance / 4, allowance - owed_to_safety(visits.size, fewest_visits, safety_calls))

    // The limit falls as the sample grows, but what's been set aside isn't taken back.
    if vaguer_calls < limit {
      vaguer_calls = min(vaguer_calls + visit.vaguer_calls, Int(limit))
    }

    safety_calls += 1 + i128(visit.real_calls)
  }

  // The sort is stable, so the order of the draw settles ties, and not the author's lists.
  spec drawn = visits
  visits.sort_by(visit => visit.real_calls)
  proof permutation_distinct(visits, drawn, visit => visit.index)
  share(edit visits, allowance - vaguer_calls)
  Choice { visits, vaguer_calls }
}

// The calls that vaguer inputs can't have once `drawn` visits have been drawn, of which all but the
// last want `earlier_calls` for safety.
fn owed_to_safety(drawn: Int, fewest_visits: Int, earlier_calls: i128) -> i128 {
  // The first few visits are drawn whatever they want, so each is only sure of the least.
  if drawn <= fewest_visits { return least_safety_calls * fewest_visits }

  // After those, the earlier visits get all that they want, or a late draw could cut them all
  // short.
  earlier_calls + least_safety_calls
}

// Offers each visit an equal share of what's left, for its answer and its real inputs. Since the
// cheapest come first, what they don't need goes to the others.
fn share(edit visits: [Visit], safety_calls: Int) {
  require visits.size <= safety_calls
  claim visits.sum(visit => 1 + visit.real_calls) <= safety_calls
  claim every at, visit in visits {
    visit.index == (old visits)[at].index
      and visit.vaguer_calls == (old visits)[at].vaguer_calls
      and if visit.is_full { visit == (old visits)[at] } else { true }
  }

  var left = safety_calls, count = visits.size
  for at, edit visit in visits {
    invariant left >= count - at
      and left == safety_calls - visits[..at].sum(each => 1 + each.real_calls)

    offered = left / (count - at) - 1
    if offered < visit.real_calls {
      visit = Visit { ..visit, real_calls: offered, is_full: false }
    }

    left -= 1 + visit.real_calls
  }
}

// Cuts the visits' vaguer calls in proportion, down to `limit` in all. Each fraction of a call is
// carried to the next visit, from a random start, so every vaguer input is as likely to be tried.
// The visits should be in a random order, or the calls would fall into a pattern.
fn limit_vaguer_calls(edit visits: [Visit], limit: Int, seed: Int) {
  require limit >= 0
  claim visits.sum(visit => visit.vaguer_calls) <= limit
  claim visits.sum(visit => 1 + visit.real_calls) == (old visits).sum(visit => 1 + visit.real_calls)
  claim every at, visit in visits {
    visit == Visit { ..(old visits)[at], vaguer_calls: visit.vaguer_calls }
      and visit.vaguer_calls <= (old visits)[at].vaguer_calls
  }

  wanted = visits.sum(visit => visit.vaguer_calls)
  if wanted <= limit { return }
  var rng = random.stream(seed, vaguer_stream)
  var carry = i128(rng.below(wanted))
  spec start = carry
  for at, edit visit in visits {
    invariant 0 <= carry < wanted
    invariant visits[..at].sum(each => each.vaguer_calls) * wanted + carry
      == start + (old visits)[..at].sum(each => each.vaguer_calls) * limit

    due = carry + i128(visit.vaguer_calls) * limit
    visit.vaguer_calls = Int(due / wanted)
    carry = due % wanted
  }
}

// Whether no combination is visited twice, none gets more vaguer calls than it has vaguer inputs,
// and a full visit has a call for each real input.
pub spec fn is_plan(inputs: any Inputs, visits: [Visit]) -> Bool {
  visits.size <= inputs.summary_count()
    and is_selection(visits, inputs.summary_count())
    and covers_if_enough(visits, inputs.summary_count())
    and (every visit in visits { visit.vaguer_calls <= inputs.vaguer_inputs(visit.index) })
    and every visit in visits {
      if visit.is_full { visit.real_calls == inputs.real_inputs(visit.index) }
    }
}

// If there are as many visits as combinations, then every combination has one.
spec fn covers_if_enough(visits: [Visit], combinations: Int) -> Bool {
  if visits.size >= combinations {
    every index in 0..combinations { visits.any(visit => visit.index == index) }
  } else {
    true
  }
}

// Whether each visit is to one of the combinations, and no two are to the same one.
pub spec fn is_selection(visits: [Visit], combinations: Int) -> Bool {
  visits.all_distinct(visit => visit.index)
    and every visit in visits { 0 <= visit.index < combinations }
}

// One call for each combination of summaries, and one for each of its real inputs.
pub spec fn safety_cost(inputs: any Inputs) -> Int {
  claim result >= 0

  range_list(0, inputs.summary_count()).sum(index => 1 + inputs.real_inputs(index))
}
