// An author's summaries, and the values that each of them stands for.
import ./inputs { Inputs }

// A universe of values, the summaries that stand for sets of them, and the test that links the two.
pub type Domain<Value: Owned + Copy, Summary: Owned + Copy> {
  values: List<Value>,
  entries: List<Entry<Value, Summary>>,
  membership: fn(Summary, Value) -> Bool,
}

// A supplied summary, and the values of the universe that it holds.
type Entry<Value: Owned + Copy, Summary: Owned + Copy> { summary: Summary, members: List<Value> }

// `holds` says whether a summary stands for a value. It's also asked about real results and
// computed summaries, which needn't be in these lists.
pub fn Domain.new(
  values: [Value],
  summaries: [Summary],
  take holds: fn(Summary, Value) -> Bool,
) -> Domain<Value, Summary> {
  entries = summaries.map(summary => {
    Entry { summary, members: values.filter(value => holds(summary, value)) }
  })

  Domain { values: copy values, entries, membership: holds }
}

pub Domain<V: Owned + Copy, S: Owned + Copy> is Inputs {
  Value = V
  Summary = S

  fn holds(self, summary: S, value: V) -> Bool { @membership(summary, value) }
  fn value_count(self) -> Int { @values.size }
  fn summary_count(self) -> Int { @entries.size }
  fn summary(self, index: Int) -> S { @entries[index].summary }
  fn member_count(self, index: Int) -> Int { @entries[index].members.size }
  fn member(self, index: Int, position: Int) -> V { @entries[index].members[position] }
}
