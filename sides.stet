// A union's inputs. An operation needs a value from both sides at once, but a union keeps each
// value of either side, even if the other holds none.
import ./inputs { Inputs, Pair, vaguer_before }
import ./outputs { Outputs }

// Its summaries are those of the Pair. A combination's real inputs are the values on its left, and
// then those on its right.
pub type Sides<Side: Outputs + Owned> { pair: Pair<Side, Side> }
  claim identical(@pair.left, @pair.right)

pub fn Sides.new<Side: Outputs + Owned + Copy>(side: Side) -> Sides<Side> {
  Sides { pair: Pair(side, side) }
}

// A side that holds the lost value has to keep it. One that doesn't keeps its first value, since an
// empty side tends to take another path through a union.
fn tighten_side<Side: Outputs>(
  side: Side,
  summary: Side.Summary,
  lost: Side.Value,
  at: Int,
) -> Side.Summary? {
  if side.holds(summary, lost) { return side.tighten_input(summary, lost, at) }
  side.tighten_input(summary, try side.first_allowed(side.entry_for(summary)), at)
}

pub Sides<Side: Outputs + Owned> is Inputs {
  Value = Side.Value
  Summary = (Side.Summary, Side.Summary)

  fn holds(self, summary: (Side.Summary, Side.Summary), value: Side.Value) -> Bool {
    @pair.left.holds(summary.0, value) or @pair.right.holds(summary.1, value)
  }

  // The sides' values are added, and not multiplied.
  fn can_be_numbered(self) -> Bool {
    @pair.left.can_be_numbered()
      and @pair.left.value_count().checked_add(@pair.right.value_count()) is not none
      and @pair.left.summary_count().checked_mul(@pair.right.summary_count()) is not none
  }

  fn value_count(self) -> Int { @pair.left.value_count() + @pair.right.value_count() }

  fn summary_count(self) -> Int {
    claim every summary: (Side.Summary, Side.Summary) {
      if @index_of(summary) is some(found) { 0 <= found < result }
    }

    @pair.summary_count()
  }

  fn summary(self, index: Int) -> (Side.Summary, Side.Summary) {
    claim every value: Side.Value {
      if @has_value(value) and @holds(result, value) { @position_of(index, value) is not none }
    }

    @pair.summary(index)
  }

  fn member_count(self, index: Int) -> Int {
    (left, right) = @pair.split(index)
    @pair.left.member_count(left) + @pair.right.member_count(right)
  }

  fn member(self, index: Int, position: Int) -> Side.Value {
    (left, right) = @pair.split(index)
    on_left = @pair.left.member_count(left)
    if position < on_left { return @pair.left.member(left, position) }
    @pair.right.member(right, position - on_left)
  }

  fn part_count(self) -> Int { @pair.part_count() }

  fn tighten_input(
    self,
    summary: (Side.Summary, Side.Summary),
    value: Side.Value,
    at: Int,
  ) -> (Side.Summary, Side.Summary)? {
    claim if @holds(summary, value) and result is some(tighter) { @holds(tighter, value) }

    on_left = @pair.left.part_count()
    if at < on_left {
      return (try tighten_side(@pair.left, summary.0, value, at), summary.1)
    }

    (summary.0, try tighten_side(@pair.right, summary.1, value, at - on_left))
  }

  fn vaguer_count(self, index: Int) -> Int {
    claim result == @vaguer_inputs(index)

    @pair.vaguer_count(index)
  }

  fn vaguer(self, index: Int, position: Int) -> Int {
    claim every value: Side.Value {
      if @position_of(index, value) is not none and @summary(index) returns _ {
        @holds(@summary(result), value)
      }
    }

    claim if @summary(index) returns narrow { @is_strictly_within(narrow, @summary(result)) }

    wide = @pair.vaguer(index, position)

    // The Pair's own claim says nothing if a side is empty, so this goes by one side's values. The
    // other side is the same domain.
    prove if @summary(index) returns narrow and @summary(wide) returns vaguer {
      every value: Side.Value {
        if @pair.left.has_value(value) and @pair.left.holds(narrow.0, value) {
          @pair.left.holds(vaguer.0, value)
        }
      }
    }

    wide
  }

  fn vaguer_total(self) -> i128 {
    claim if @summary_count() returns count { result == vaguer_before(self, count) }

    @pair.vaguer_total()
  }

  spec fn real_inputs(self, index: Int) -> Int {
    claim result >= 0

    width = @pair.right.summary_count()
    if width <= 0 { return 0 }
    @pair.left.real_inputs(index / width) + @pair.right.real_inputs(index % width)
  }

  spec fn vaguer_inputs(self, index: Int) -> Int { @pair.vaguer_inputs(index) }

  spec fn has_value(self, value: Side.Value) -> Bool { @pair.has_value((value, value)) }

  spec fn supplies(self, summary: (Side.Summary, Side.Summary)) -> Bool { @pair.supplies(summary) }
  spec fn index_of(self, summary: (Side.Summary, Side.Summary)) -> Int? { @pair.index_of(summary) }

  spec fn is_strictly_within(
    self,
    narrow: (Side.Summary, Side.Summary),
    wide: (Side.Summary, Side.Summary),
  ) -> Bool {
    @pair.is_strictly_within(narrow, wide)
  }

  spec fn position_of(self, index: Int, value: Side.Value) -> Int? {
    width = @pair.right.summary_count()
    if index < 0 or width <= 0 { return none }
    if @pair.left.position_of(index / width, value) is some(found) { return found }
    @pair.left.real_inputs(index / width) + try @pair.right.position_of(index % width, value)
  }
}
