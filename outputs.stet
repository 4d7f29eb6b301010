// An operation's outputs, which judge its answers.
import ./inputs { Inputs }

// What an operation can give as its output. An answer allows each value of the universe that it
// holds.
pub trait Outputs: Inputs {
  // An answer and its members, so that those are only found once.
  type Entry: Owned + Copy

  // The summary can be supplied or computed.
  entry_for(self, summary: Self.Summary) -> Self.Entry
  values_allowed(self, entry: Self.Entry) -> Int

  // Returns the first value that `entry` allows and `summary` rules out.
  ruled_out(self, entry: Self.Entry, summary: Self.Summary) -> Self.Value?

  // Returns the tightest answer that would hold all the results, unless that's the one given.
  tighter(self, answer: Self.Entry, results: [Self.Value]) -> Tighter<Self.Summary>?

  // Whether `narrow` is tighter than `wide`.
  is_sharper(self, narrow: Self.Entry, wide: Self.Entry) -> Bool

  spec is_entry_for(self, entry: Self.Entry, summary: Self.Summary) -> Bool
}

// An answer that would do, and how many fewer of the universe's values it holds.
pub data Tighter<Summary> { summary: Summary, surplus: Int }

// Whether `wide` allows every value that `narrow` does.
pub spec fn allows_all<Out: Outputs>(outputs: Out, wide: Out.Summary, narrow: Out.Summary) -> Bool {
  // Like Domain's spec functions, this has a claim so that it's only proved for the types in use.
  claim if identical(wide, narrow) { result }

  every value: Out.Value {
    if outputs.has_value(value) and outputs.holds(narrow, value) { outputs.holds(wide, value) }
  }
}
