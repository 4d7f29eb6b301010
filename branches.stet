// A narrowing's inputs, in which each combination of summaries comes once for each outcome.
part proofs/branches

import ./inputs { Inputs, vaguer_before }

// Its summaries and values are those of `inputs` with an outcome, which is true at the even
// indexes.
pub type Branches<In: Inputs + Owned> { inputs: In }

pub fn Branches.new(take inputs: In) -> Branches<In> { Branches { inputs } }

fn combination_at(index: Int) -> Int { index.floor_div(2) }
pub fn outcome_at(index: Int) -> Bool { index % 2 == 0 }

pub Branches<In: Inputs + Owned> is Inputs {
  Value = (In.Value, Bool)
  Summary = (In.Summary, Bool)

  fn holds(self, summary: (In.Summary, Bool), value: (In.Value, Bool)) -> Bool {
    @inputs.holds(summary.0, value.0) and summary.1 == value.1
  }

  // A combination's real inputs all have its outcome, so only the summaries' numbers double.
  fn can_be_numbered(self) -> Bool {
    @inputs.can_be_numbered() and @inputs.summary_count().checked_mul(2) is not none
  }

  fn value_count(self) -> Int { 2 * @inputs.value_count() }
  fn summary_count(self) -> Int { 2 * @inputs.summary_count() }

  fn summary(self, index: Int) -> (In.Summary, Bool) {
    claim every value: (In.Value, Bool) {
      if @has_value(value) and @holds(result, value) { @position_of(index, value) is not none }
    }

    (@inputs.summary(combination_at(index)), outcome_at(index))
  }

  fn member_count(self, index: Int) -> Int { @inputs.member_count(combination_at(index)) }

  fn member(self, index: Int, position: Int) -> (In.Value, Bool) {
    (@inputs.member(combination_at(index), position), outcome_at(index))
  }

  fn part_count(self) -> Int { @inputs.part_count() }

  // The outcome isn't an input, so it stays as it is.
  fn tighten_input(
    self,
    summary: (In.Summary, Bool),
    value: (In.Value, Bool),
    at: Int,
  ) -> (In.Summary, Bool)? {
    (try @inputs.tighten_input(summary.0, value.0, at), summary.1)
  }

  fn vaguer_count(self, index: Int) -> Int { @inputs.vaguer_count(combination_at(index)) }

  // A vaguer input keeps its outcome.
  fn vaguer(self, index: Int, position: Int) -> Int {
    claim every value: (In.Value, Bool) {
      if @position_of(index, value) is not none { @holds(@summary(result), value) }
    }

    claim if @summary(index) returns narrow { @is_strictly_within(narrow, @summary(result)) }

    2 * @inputs.vaguer(combination_at(index), position) + index % 2
  }

  fn vaguer_total(self) -> i128 {
    claim if @summary_count() returns count { result == vaguer_before(self, count) }

    proof doubles(self, @inputs.summary_count())
    2 * @inputs.vaguer_total()
  }

  spec fn real_inputs(self, index: Int) -> Int { @inputs.real_inputs(index.floor_div(2)) }
  spec fn vaguer_inputs(self, index: Int) -> Int { @inputs.vaguer_inputs(index.floor_div(2)) }
  spec fn has_value(self, value: (In.Value, Bool)) -> Bool { @inputs.has_value(value.0) }
  spec fn supplies(self, summary: (In.Summary, Bool)) -> Bool { @inputs.supplies(summary.0) }

  spec fn position_of(self, index: Int, value: (In.Value, Bool)) -> Int? {
    if value.1 == (index % 2 == 0) {
      @inputs.position_of(index.floor_div(2), value.0)
    } else {
      none
    }
  }

  spec fn index_of(self, summary: (In.Summary, Bool)) -> Int? {
    index = try @inputs.index_of(summary.0)
    if summary.1 { 2 * index } else { 2 * index + 1 }
  }

  spec fn is_strictly_within(self, narrow: (In.Summary, Bool), wide: (In.Summary, Bool)) -> Bool {
    @inputs.is_strictly_within(narrow.0, wide.0) and narrow.1 == wide.1
  }
}
