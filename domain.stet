// An author's summaries, and the values that each of them stands for.
part domain/as_inputs, domain/as_outputs, domain/steps_up, domain/tightest, proofs/domain

import bitset { BitSet }
import ./inputs { Inputs, vaguer_before }
import ./outputs { Outputs, Tighter, allows_all }
import ./report { PartTotals }

// A universe of values, the summaries that stand for sets of them, and the test that links the two.
pub type Domain<Value: Owned + Copy, Summary: Owned + Copy> {
  values: List<Value>,
  // Those with the fewest members come first.
  entries: List<Entry<Value, Summary>>,
  membership: fn(Summary, Value) -> Bool,
  order: fn(Summary, Summary) -> Bool,
  // For each entry, the indexes of those that are one step vaguer. If many entries hold the same
  // values, there can be hundreds of millions, so they're small and equal lists are shared.
  steps_up: List<Frozen<List<u32>>>,
}
  claim every entry in @entries {
    (every member in entry.members { @membership(entry.summary, member) })
      and every value in @values {
        if @membership(entry.summary, value) { entry.members.any(each => identical(each, value)) }
      }
  }

  claim every entry in @entries {
    identical(entry.members, @values.filter(value => @membership(entry.summary, value)))
  }

  claim every index, entry in @entries {
    every earlier in @entries[..index] { earlier.members.size <= entry.members.size }
  }

  claim every index, steps in @steps_up {
    every step in steps {
      index < @entries.size
        and 0 <= step < @entries.size
        and @is_strictly_within(@entries[index].summary, @entries[step].summary)
        and every member in @entries[index].members { @membership(@entries[step].summary, member) }
    }
  }

// A summary, and the values of the universe that it holds.
internal data Entry<Value: Owned + Copy, Summary: Owned + Copy> {
  summary: Summary,
  members: List<Value>,
}

// `holds` says whether a summary stands for a value. It's also asked about real results and
// computed summaries, which needn't be in these lists.
//
// One summary is tighter than another if it holds only some of the other's members of `values`.
// That can mislead if summaries reach beyond those values, as [0, infinity) does. For such
// summaries, pass `is_within(narrow, wide)`, which then has to agree too.
pub fn Domain.new(
  values: [Value],
  summaries: [Summary],
  take holds: fn(Summary, Value) -> Bool,
  take is_within: fn(Summary, Summary) -> Bool = no_objection,
) -> Domain<Value, Summary> {
  // The claims about a check speak of a domain, so these tie it to what the author gave.
  claim every value: Value {
    result.has_value(value) == values.any(each => identical(each, value))
  }

  claim every summary: Summary {
    result.supplies(summary) == summaries.any(each => identical(each, summary))
  }

  claim identical(result.membership, old holds)
  claim identical(result.order, old is_within)

  var entries = summaries.map(summary => {
    Entry { summary, members: values.filter(value => holds(summary, value)) }
  })

  entries.sort_by(entry => entry.members.size)
  var domain = Domain {
    values: copy values,
    entries,
    membership: holds,
    order: is_within,
    steps_up: [],
  }

  domain.steps_up = domain.find_steps_up()
  domain
}

// The default order, which leaves the decision to the membership test.
fn no_objection<Summary>(_narrow: Summary, _wide: Summary) -> Bool { true }

// Whether an entry lists just the values of the universe that its summary holds.
spec fn Domain.has_right_members(self, entry: Entry<Value, Summary>) -> Bool {
  claim if result { entry.members.size <= @values.size }

  identical(entry.members, @values.filter(value => @membership(entry.summary, value)))
}

// Returns the position of an item that passes the test, from `start` on if there's one there.
fn find_from<T>(items: [T], start: Int, passes: fn(T) -> Bool) -> Int? {
  if items[start..].find_where(passes) is some(offset) { return start + offset }
  items[..start].find_where(passes)
}
