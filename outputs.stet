// An operation's outputs, which judge each part of an answer by itself, so that the tuples of its
// values never have to be listed.
part proofs/outputs

import ./inputs { Inputs, Pair }
import ./report { PartTotals }

// What an operation can give as its output. An answer allows each value of the universe, or tuple
// of the universes' values, that it holds.
pub trait Outputs: Inputs {
  // An answer and its members, so that those are only found once.
  type Entry: Owned + Copy

  // The summary can be supplied or computed.
  entry_for(self, summary: Self.Summary) -> Self.Entry

  // These return the first value that `entry` allows, and the first of those that `summary` rules
  // out. That's in the order of the author's lists, with the leftmost part changing slowest.
  first_allowed(self, entry: Self.Entry) -> Self.Value?
  ruled_out(self, entry: Self.Entry, summary: Self.Summary) -> Self.Value?

  // Replaces each loose part of an answer with its tightest, or returns none if no part is loose.
  // It adds each part's values and surplus to that part's `totals`.
  measure(
    self,
    answer: Self.Entry,
    results: [Self.Value],
    edit totals: [PartTotals],
  ) -> Tighter<Self.Summary>?

  // Whether each part that lost values since `before` is tighter. The other parts have to hold the
  // same values as they did, unless they `may_gain` some.
  is_sharper(self, after: Self.Entry, before: Self.Entry, may_gain: Bool) -> Bool

  spec is_entry_for(self, entry: Self.Entry, summary: Self.Summary) -> Bool

  // Whether each part of `tighter` is the answer's own, or a supplied summary that's tighter.
  spec is_tightening(self, tighter: Self.Summary, answer: Self.Summary) -> Bool

  // Whether each part is tighter than it was `before`, or else has lost no value of its universe.
  spec is_tighter_where_lost(self, after: Self.Summary, before: Self.Summary) -> Bool
}

// An answer that would do, and how many fewer of the universe's values it holds.
pub data Tighter<Summary> { summary: Summary, surplus: Int }

// Whether `wide` allows every value that `narrow` does.
pub spec fn allows_all<Out: Outputs>(outputs: Out, wide: Out.Summary, narrow: Out.Summary) -> Bool {
  // Like Domain's spec functions, this has a claim so that it's only proved for the types in use.
  claim if identical(wide, narrow) { result }

  every value: Out.Value {
    if outputs.has_value(value) and outputs.holds(narrow, value) { outputs.holds(wide, value) }
  }
}

internal data PairEntry<Left: Outputs, Right: Outputs> {
  summary: (Left.Summary, Right.Summary),
  left: Left.Entry,
  right: Right.Entry,
}

pub Pair<Left: Outputs + Owned, Right: Outputs + Owned> is Outputs {
  Entry = PairEntry<Left, Right>

  fn entry_for(self, summary: (Left.Summary, Right.Summary)) -> PairEntry<Left, Right> {
    PairEntry { summary, left: @left.entry_for(summary.0), right: @right.entry_for(summary.1) }
  }

  fn first_allowed(self, entry: PairEntry<Left, Right>) -> (Left.Value, Right.Value)? {
    claim if @is_entry_for(entry, entry.summary) {
      if result is some(first) {
        @has_value(first) and @holds(entry.summary, first)
      } else {
        every value: (Left.Value, Right.Value) {
          not (@has_value(value) and @holds(entry.summary, value))
        }
      }
    }

    (try @left.first_allowed(entry.left), try @right.first_allowed(entry.right))
  }

  fn ruled_out(
    self,
    entry: PairEntry<Left, Right>,
    summary: (Left.Summary, Right.Summary),
  ) -> (Left.Value, Right.Value)? {
    claim if @is_entry_for(entry, entry.summary) {
      if result is some(value) {
        @has_value(value) and @holds(entry.summary, value) and not @holds(summary, value)
      } else {
        allows_all(self, summary, entry.summary)
      }
    }

    (first_left, first_right) = try @first_allowed(entry)

    // The first value on the left is paired with every one on the right before the next is.
    if @left.holds(summary.0, first_left)
        and @right.ruled_out(entry.right, summary.1) is some(right) {
      return (first_left, right)
    }

    (try @left.ruled_out(entry.left, summary.0), first_right)
  }

  fn measure(
    self,
    answer: PairEntry<Left, Right>,
    results: [(Left.Value, Right.Value)],
    edit totals: [PartTotals],
  ) -> Tighter<(Left.Summary, Right.Summary)>? {
    claim if result is some(tighter) {
      every each in results {
        @holds(tighter.summary, each) or not @holds(answer.summary, each)
      }
    }

    claim if @is_entry_for(answer, answer.summary) and result is some(tighter) {
      @is_tightening(tighter.summary, answer.summary)
        and allows_all(self, answer.summary, tighter.summary)
    }

    on_left = @left.part_count()
    left = @left.measure(answer.left, results.map(each => each.0), edit totals[..on_left])
    right = @right.measure(answer.right, results.map(each => each.1), edit totals[on_left..])
    if left is none and right is none { return none }
    Tighter {
      summary: (left?.summary else answer.summary.0, right?.summary else answer.summary.1),
      surplus: (left?.surplus else 0) + (right?.surplus else 0),
    }
  }

  fn is_sharper(
    self,
    after: PairEntry<Left, Right>,
    before: PairEntry<Left, Right>,
    may_gain: Bool,
  ) -> Bool {
    claim if @is_entry_for(after, after.summary)
        and @is_entry_for(before, before.summary)
        and (may_gain or @first_allowed(after) is not none) {
      result
        == (@is_tighter_where_lost(after.summary, before.summary)
          and (may_gain or allows_all(self, before.summary, after.summary)))
    }

    proof allows_by_part(self, before.summary, after.summary, @first_allowed(after))
    @left.is_sharper(after.left, before.left, may_gain)
      and @right.is_sharper(after.right, before.right, may_gain)
  }

  spec fn is_entry_for(
    self,
    entry: PairEntry<Left, Right>,
    summary: (Left.Summary, Right.Summary),
  ) -> Bool {
    identical(entry.summary, summary)
      and @left.is_entry_for(entry.left, summary.0)
      and @right.is_entry_for(entry.right, summary.1)
  }

  spec fn is_tightening(
    self,
    tighter: (Left.Summary, Right.Summary),
    answer: (Left.Summary, Right.Summary),
  ) -> Bool {
    @left.is_tightening(tighter.0, answer.0) and @right.is_tightening(tighter.1, answer.1)
  }

  spec fn is_tighter_where_lost(
    self,
    after: (Left.Summary, Right.Summary),
    before: (Left.Summary, Right.Summary),
  ) -> Bool {
    @left.is_tighter_where_lost(after.0, before.0)
      and @right.is_tighter_where_lost(after.1, before.1)
  }
}
