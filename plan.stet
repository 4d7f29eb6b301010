// Shares a budget of calls among the combinations of summaries.
import random
import ./inputs { Inputs }
import ./shuffle { Shuffle }

// The work to do for one combination: a call of the summary form, some of the real form, and some
// more of the summary form on vaguer inputs.
pub data Visit { index: Int, real_calls: Int, vaguer_calls: Int, is_full: Bool }
  where real_calls >= 0 and vaguer_calls >= 0

// One combination can have as many real inputs as an Int can count.
pub fn Visit.calls(self) -> i128 { 1 + i128(@real_calls) + @vaguer_calls }

// Every call of the author's operation goes through here, so that claims can count them.
pub fn spend_call<Input, Output: Owned>(form: fn(Input) -> Output, input: Input) -> Output {
  form(input)
}

// Covers every combination in full if the budget allows, and otherwise a random sample. The
// cheapest visits come first, so that the simplest findings do too.
pub fn plan(inputs: any Inputs, budget: Size, seed: Int) -> List<Visit> {
  claim result.sum(visit => 1 + visit.real_calls + visit.vaguer_calls) <= budget
  claim result.size <= inputs.summary_count() and covers_if_enough(result, inputs.summary_count())
  claim every visit in result {
    if visit.is_full { visit.real_calls == inputs.member_count(visit.index) }
  }

  var wanted = draw_visits(inputs, budget, seed)
  wanted.sort_by(visit => (visit.calls(), visit.index))
  share(wanted, budget)
}

fn full_visit(inputs: any Inputs, index: Int) -> Visit {
  Visit {
    index,
    real_calls: inputs.member_count(index),
    vaguer_calls: inputs.vaguer_count(index),
    is_full: true,
  }
}

// Draws combinations until they would use up the budget. It draws at least the budget's square
// root, so that one combination with a great many real inputs can't crowd out all the others.
fn draw_visits(inputs: any Inputs, budget: Size, seed: Int) -> List<Visit> {
  claim result.size <= inputs.summary_count() and covers_if_enough(result, inputs.summary_count())
  claim every visit in result { visit.real_calls == inputs.member_count(visit.index) }

  var shuffle = Shuffle(inputs.summary_count(), random.new(seed))
  var visits = List<Visit>(), calls: i128 = 0
  fewest = budget.isqrt()
  while calls < budget or visits.size < fewest {
    decreases shuffle.size - shuffle.drawn
    invariant shuffle.size == inputs.summary_count() and shuffle.drawn == visits.size
    invariant every number in 0..shuffle.size {
      shuffle.remains(number) or visits.any(each => each.index == number)
    }

    index = shuffle.draw() else break
    visit = full_visit(inputs, index)
    calls += visit.calls()
    visits.push(visit)
  }

  visits
}

// Offers each visit an equal share of what's left. Since the cheapest come first, what they don't
// need goes to the others, and none is cut short if the budget covers them all.
fn share(wanted: [Visit], budget: Size) -> List<Visit> {
  require wanted.size <= budget
  claim result.sum(visit => 1 + visit.real_calls + visit.vaguer_calls) <= budget
  claim result.size == wanted.size and every at, visit in result { visit.index == wanted[at].index }
  claim every at, visit in result {
    if visit.is_full { visit == wanted[at] }
  }

  var visits = List<Visit>(), left: Int = budget
  for at, full in wanted {
    visit = full.cut_to(left / (wanted.size - at))
    left -= Int(visit.calls())
    visits.push(visit)
  }

  visits
}

// When there isn't enough for both kinds of call, real inputs get at least half.
fn Visit.cut_to(self, calls: Int) -> Visit {
  claim if calls > 0 { result.real_calls >= min(@real_calls, calls / 2) }

  if @calls() <= calls { return self }
  spare = calls - 1
  real_calls = min(@real_calls, spare - min(@vaguer_calls, spare / 2))
  Visit { index: @index, real_calls, vaguer_calls: spare - real_calls, is_full: false }
}

// If there are as many visits as combinations, then every combination has one.
pub spec fn covers_if_enough(visits: [Visit], combinations: Int) -> Bool {
  if visits.size >= combinations {
    every index in 0..combinations { visits.any(visit => visit.index == index) }
  } else {
    true
  }
}
