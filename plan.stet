// Shares a budget of calls among the combinations of summaries.
import random
import ./inputs { Inputs }
import ./shuffle { Shuffle }

// The work to do for one combination: a call of the summary form, some of the real form, and some
// more of the summary form on vaguer inputs. It's full if it covers every real input.
pub data Visit { index: Int, real_calls: Int, vaguer_calls: Int, is_full: Bool }
  where real_calls >= 0 and vaguer_calls >= 0

// One combination can have as many real inputs as an Int can count.
pub fn Visit.calls(self) -> i128 { 1 + i128(@real_calls) + @vaguer_calls }

// Every call of the author's operation goes through here, so that claims can count them.
pub fn spend_call<Input, Output: Owned>(form: fn(Input) -> Output, input: Input) -> Output {
  form(input)
}

// Covers every combination in full if the budget allows, and otherwise a random sample. Those that
// need the fewest calls come first, whatever the budget, so that the simplest findings do too.
pub fn plan(inputs: any Inputs, budget: Size, seed: Int) -> List<Visit> {
  claim result.sum(visit => 1 + visit.real_calls + visit.vaguer_calls) <= budget
  claim result.size <= inputs.summary_count() and covers_if_enough(result, inputs.summary_count())
  claim every visit in result {
    if visit.is_full { visit.real_calls == inputs.member_count(visit.index) }
  }

  spare = left_after_safety(inputs, budget) else {
    var wanted = draw_visits(inputs, budget, seed)
    wanted.sort_by(visit => (visit.calls(), visit.index))
    return share(wanted, budget)
  }

  var rng = random.new(seed)
  var visits = List.filled_by(inputs.summary_count(), index => full_visit(inputs, index))
  rng.shuffle(edit visits)
  limit_vaguer_calls(edit visits, spare, edit rng)
  visits.sort_by(visit => (full_visit(inputs, visit.index).calls(), visit.index))
  visits
}

// The calls that are left after every answer and real input, or none if the budget doesn't cover
// those.
fn left_after_safety(inputs: any Inputs, budget: Size) -> Size? {
  var left = budget
  for index in 0..inputs.summary_count() {
    left = try Size.of(left - 1 - inputs.member_count(index))
  }

  left
}

// Cuts the visits' vaguer calls in proportion, down to `limit` in all. Each fraction of a call is
// carried to the next visit, from a random start, so every vaguer input is as likely to be tried.
// The visits should be in a random order, or the calls would fall into a pattern.
fn limit_vaguer_calls(edit visits: [Visit], limit: Int, edit rng: random.Rng) {
  wanted = visits.sum(visit => visit.vaguer_calls)
  if wanted <= limit { return }
  var carry = i128(rng.below(wanted))
  for edit visit in visits {
    due = carry + i128(visit.vaguer_calls) * limit
    visit.vaguer_calls = Int(due / wanted)
    carry = due % wanted
  }
}

fn full_visit(inputs: any Inputs, index: Int) -> Visit {
  Visit {
    index,
    real_calls: inputs.member_count(index),
    vaguer_calls: inputs.vaguer_count(index),
    is_full: true,
  }
}

// Draws combinations until they would use up the budget. It draws at least the budget's square
// root, so that one combination with a great many real inputs can't crowd out all the others.
fn draw_visits(inputs: any Inputs, budget: Size, seed: Int) -> List<Visit> {
  claim result.size <= inputs.summary_count() and covers_if_enough(result, inputs.summary_count())
  claim every visit in result { visit.real_calls == inputs.member_count(visit.index) }

  var shuffle = Shuffle(inputs.summary_count(), random.new(seed))
  var visits = List<Visit>(), calls: i128 = 0
  fewest = budget.isqrt()
  while calls < budget or visits.size < fewest {
    decreases shuffle.size - shuffle.drawn
    invariant shuffle.size == inputs.summary_count() and shuffle.drawn == visits.size
    invariant every number in 0..shuffle.size {
      shuffle.remains(number) or visits.any(each => each.index == number)
    }

    index = shuffle.draw() else break
    visit = full_visit(inputs, index)
    calls += visit.calls()
    visits.push(visit)
  }

  visits
}

// Offers each visit an equal share of what's left. Since the cheapest come first, what they don't
// need goes to the others, and none is cut short if the budget covers them all.
fn share(wanted: [Visit], budget: Size) -> List<Visit> {
  require wanted.size <= budget
  claim result.sum(visit => 1 + visit.real_calls + visit.vaguer_calls) <= budget
  claim result.size == wanted.size and every at, visit in result { visit.index == wanted[at].index }
  claim every at, visit in result {
    if visit.is_full { visit == wanted[at] }
  }

  var visits = List<Visit>(), left: Int = budget
  for at, full in wanted {
    visit = full.cut_to(left / (wanted.size - at))
    left -= Int(visit.calls())
    visits.push(visit)
  }

  visits
}

// When there isn't enough for both kinds of call, real inputs get at least half.
fn Visit.cut_to(self, calls: Int) -> Visit {
  claim if calls > 0 { result.real_calls >= min(@real_calls, calls / 2) }

  if @calls() <= calls { return self }
  spare = calls - 1
  real_calls = min(@real_calls, spare - min(@vaguer_calls, spare / 2))
  is_full = real_calls == @real_calls
  Visit { index: @index, real_calls, vaguer_calls: spare - real_calls, is_full }
}

// If there are as many visits as combinations, then every combination has one.
pub spec fn covers_if_enough(visits: [Visit], combinations: Int) -> Bool {
  if visits.size >= combinations {
    every index in 0..combinations { visits.any(visit => visit.index == index) }
  } else {
    true
  }
}
