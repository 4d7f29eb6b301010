// An operation's inputs, numbered so that their combinations never have to be listed.
part proofs/inputs

// What an operation can take as its input. A check refers to a summary by its index, and to a value
// by its position among that summary's members.
pub trait Inputs {
  type Value: Owned + Copy
  type Summary: Owned + Copy

  holds(self, summary: Self.Summary, value: Self.Value) -> Bool

  // Whether the values and the summaries can each be counted by an Int. If not, this can only be
  // an operation's outputs, which are never numbered.
  can_be_numbered(self) -> Bool
  value_count(self) -> Int
  summary_count(self) -> Int
  summary(self, index: Int) -> Self.Summary
  member_count(self, index: Int) -> Int
  member(self, index: Int, position: Int) -> Self.Value

  // How many domains this is made of, which are an operation's inputs or the parts of its answers.
  part_count(self) -> Int

  // Replaces the input at `at`, counting from the left, with the tightest supplied summary that
  // still holds its part of `value`. It returns none if no such summary is tighter.
  tighten_input(self, summary: Self.Summary, value: Self.Value, at: Int) -> Self.Summary?

  // How many summaries are one step vaguer, in one input, and the index of each.
  vaguer_count(self, index: Int) -> Int
  vaguer(self, index: Int, position: Int) -> Int

  // The sum of `vaguer_count` over every index.
  vaguer_total(self) -> i128

  // These are `member_count` and `vaguer_count` with a value for any index, so claims can sum them.
  spec real_inputs(self, index: Int) -> Int
  spec vaguer_inputs(self, index: Int) -> Int

  // Whether a value is in the universe.
  spec has_value(self, value: Self.Value) -> Bool
  spec position_of(self, index: Int, value: Self.Value) -> Int?

  // Whether the author supplied a summary, or each part of a combination.
  spec supplies(self, summary: Self.Summary) -> Bool
  spec index_of(self, summary: Self.Summary) -> Int?

  // Whether the two differ in just one input, where `wide` holds all of `narrow`'s values of the
  // universe and at least one more, and the author's order agrees.
  spec is_strictly_within(self, narrow: Self.Summary, wide: Self.Summary) -> Bool
}

// How many vaguer inputs the combinations before `end` have, added up.
pub spec fn vaguer_before(inputs: any Inputs, end: Int) -> Int {
  claim result >= 0

  if end <= 0 {
    0
  } else {
    vaguer_before(inputs, end - 1) + inputs.vaguer_inputs(end - 1)
  }
}

// The inputs of an operation on two things, or the outputs of one whose answer has two parts. Its
// summaries and values are tuples.
pub type Pair<Left: Inputs + Owned, Right: Inputs + Owned> {
  internal left: Left,
  internal right: Right,
}

// The inputs' combinations of values, or of summaries, can't be numbered by an Int.
pub data TooManyCombinations {}

TooManyCombinations is Shown {
  fn text(self) -> Text {
    "the inputs have 2^63 or more combinations of values or of summaries"
  }
}

// Either side can be a Pair too, for an operation with more inputs or more parts.
pub fn Pair.new(take left: Left, take right: Right) -> Pair<Left, Right> { Pair { left, right } }

// Returns the indexes of a combination's left and right summaries.
internal fn Pair.split(self, index: Int) -> (Int, Int) {
  (index / @right.summary_count(), index % @right.summary_count())
}

fn Pair.join(self, left: Int, right: Int) -> Int {
  claim if left >= 0 and 0 <= right < @right.summary_count() { @split(result) == (left, right) }

  left * @right.summary_count() + right
}

pub Pair<Left: Inputs + Owned, Right: Inputs + Owned> is Inputs {
  Value = (Left.Value, Right.Value)
  Summary = (Left.Summary, Right.Summary)

  fn holds(self, summary: (Left.Summary, Right.Summary), value: (Left.Value, Right.Value)) -> Bool {
    @left.holds(summary.0, value.0) and @right.holds(summary.1, value.1)
  }

  fn can_be_numbered(self) -> Bool {
    @left.can_be_numbered()
      and @right.can_be_numbered()
      and @left.value_count().checked_mul(@right.value_count()) is not none
      and @left.summary_count().checked_mul(@right.summary_count()) is not none
  }

  fn value_count(self) -> Int { @left.value_count() * @right.value_count() }

  fn summary_count(self) -> Int {
    claim every summary: (Left.Summary, Right.Summary) {
      if @index_of(summary) is some(found) { 0 <= found < result }
    }

    @left.summary_count() * @right.summary_count()
  }

  fn summary(self, index: Int) -> (Left.Summary, Right.Summary) {
    claim every value: (Left.Value, Right.Value) {
      if @has_value(value) and @holds(result, value) { @position_of(index, value) is not none }
    }

    claim every summary: (Left.Summary, Right.Summary) {
      if @index_of(summary) is some(found) and found == index { identical(result, summary) }
    }

    (left, right) = @split(index)
    (@left.summary(left), @right.summary(right))
  }

  fn member_count(self, index: Int) -> Int {
    claim result == @real_inputs(index)
    claim every value: (Left.Value, Right.Value) {
      if @position_of(index, value) is some(found) { 0 <= found < result }
    }

    (left, right) = @split(index)
    (height, width) = (@left.member_count(left), @right.member_count(right))

    // Without this step, the search reaches its limit for four inputs.
    prove every value: (Left.Value, Right.Value) {
      if @left.position_of(left, value.0) is some(row) { 0 <= row * width <= (height - 1) * width }
    }

    height * width
  }

  fn member(self, index: Int, position: Int) -> (Left.Value, Right.Value) {
    claim every value: (Left.Value, Right.Value) {
      if @position_of(index, value) is some(found) and found == position {
        identical(result, value)
      }
    }

    (left, right) = @split(index)
    width = @right.member_count(right)
    (@left.member(left, position / width), @right.member(right, position % width))
  }

  fn part_count(self) -> Int { @left.part_count() + @right.part_count() }

  fn tighten_input(
    self,
    summary: (Left.Summary, Right.Summary),
    value: (Left.Value, Right.Value),
    at: Int,
  ) -> (Left.Summary, Right.Summary)? {
    on_left = @left.part_count()
    if at < on_left {
      return (try @left.tighten_input(summary.0, value.0, at), summary.1)
    }

    (summary.0, try @right.tighten_input(summary.1, value.1, at - on_left))
  }

  fn vaguer_count(self, index: Int) -> Int {
    claim result == @vaguer_inputs(index)

    (left, right) = @split(index)
    @left.vaguer_count(left) + @right.vaguer_count(right)
  }

  fn vaguer(self, index: Int, position: Int) -> Int {
    claim every value: (Left.Value, Right.Value) {
      if @position_of(index, value) is not none { @holds(@summary(result), value) }
    }

    claim if @summary(index) returns narrow { @is_strictly_within(narrow, @summary(result)) }

    (left, right) = @split(index)
    on_left = @left.vaguer_count(left)
    if position < on_left { return @join(@left.vaguer(left, position), right) }
    @join(left, @right.vaguer(right, position - on_left))
  }

  fn vaguer_total(self) -> i128 {
    claim if @summary_count() returns count { result == vaguer_before(self, count) }

    proof adds_rows(self, @left.summary_count(), @right.summary_count())
    @left.vaguer_total() * @right.summary_count() + @right.vaguer_total() * @left.summary_count()
  }

  spec fn real_inputs(self, index: Int) -> Int {
    claim result >= 0

    width = @right.summary_count()
    if width <= 0 { return 0 }
    @left.real_inputs(index / width) * @right.real_inputs(index % width)
  }

  spec fn vaguer_inputs(self, index: Int) -> Int {
    claim result >= 0

    width = @right.summary_count()
    if width <= 0 { return 0 }
    @left.vaguer_inputs(index / width) + @right.vaguer_inputs(index % width)
  }

  spec fn has_value(self, value: (Left.Value, Right.Value)) -> Bool {
    @left.has_value(value.0) and @right.has_value(value.1)
  }

  spec fn supplies(self, summary: (Left.Summary, Right.Summary)) -> Bool {
    @left.supplies(summary.0) and @right.supplies(summary.1)
  }

  spec fn index_of(self, summary: (Left.Summary, Right.Summary)) -> Int? {
    row = try @left.index_of(summary.0)
    column = try @right.index_of(summary.1)
    row * @right.summary_count() + column
  }

  spec fn is_strictly_within(
    self,
    narrow: (Left.Summary, Right.Summary),
    wide: (Left.Summary, Right.Summary),
  ) -> Bool {
    (@left.is_strictly_within(narrow.0, wide.0) and identical(narrow.1, wide.1))
      or (identical(narrow.0, wide.0) and @right.is_strictly_within(narrow.1, wide.1))
  }

  spec fn position_of(self, index: Int, value: (Left.Value, Right.Value)) -> Int? {
    (left, right) = @split(index)
    row = try @left.position_of(left, value.0)
    column = try @right.position_of(right, value.1)
    row * @right.member_count(right) + column
  }
}
