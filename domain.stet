// An author's summaries, and the values that each of them stands for.
part proofs/domain

import bitset { BitSet }
import ./inputs { Inputs, vaguer_before }
import ./outputs { Outputs, Tighter, allows_all }
import ./report { PartTotals }

// 0.618… of 2^64. However few of its multiples are taken, they're spread evenly over a u64.
const golden_fraction: u64 = 0x9E37_79B9_7F4A_7C15

// A universe of values, the summaries that stand for sets of them, and the test that links the two.
pub type Domain<Value: Owned + Copy, Summary: Owned + Copy> {
  values: List<Value>,
  // Those with the fewest members come first.
  entries: List<Entry<Value, Summary>>,
  membership: fn(Summary, Value) -> Bool,
  order: fn(Summary, Summary) -> Bool,
  // For each entry, the indexes of those that are one step vaguer. If many entries hold the same
  // values, there can be hundreds of millions, so they're small and equal lists are shared.
  steps_up: List<Frozen<List<u32>>>,
}
  claim every entry in @entries {
    (every member in entry.members { @membership(entry.summary, member) })
      and every value in @values {
        if @membership(entry.summary, value) { entry.members.any(each => identical(each, value)) }
      }
  }

  claim every entry in @entries {
    identical(entry.members, @values.filter(value => @membership(entry.summary, value)))
  }

  claim every index, entry in @entries {
    every earlier in @entries[..index] { earlier.members.size <= entry.members.size }
  }

  claim every index, steps in @steps_up {
    every step in steps {
      index < @entries.size
        and 0 <= step < @entries.size
        and @is_strictly_within(@entries[index].summary, @entries[step].summary)
        and every member in @entries[index].members { @membership(@entries[step].summary, member) }
    }
  }

// A summary, and the values of the universe that it holds.
internal data Entry<Value: Owned + Copy, Summary: Owned + Copy> {
  summary: Summary,
  members: List<Value>,
}

// `holds` says whether a summary stands for a value. It's also asked about real results and
// computed summaries, which needn't be in these lists.
//
// One summary is tighter than another if it holds only some of the other's members of `values`.
// That can mislead if summaries reach beyond those values, as [0, infinity) does. For such
// summaries, pass `is_within(narrow, wide)`, which then has to agree too.
pub fn Domain.new(
  values: [Value],
  summaries: [Summary],
  take holds: fn(Summary, Value) -> Bool,
  take is_within: fn(Summary, Summary) -> Bool = no_objection,
) -> Domain<Value, Summary> {
  // The claims about a check speak of a domain, so these tie it to what the author gave.
  claim every value: Value {
    result.has_value(value) == values.any(each => identical(each, value))
  }

  claim every summary: Summary {
    result.supplies(summary) == summaries.any(each => identical(each, summary))
  }

  claim identical(result.membership, old holds)
  claim identical(result.order, old is_within)

  var entries = summaries.map(summary => {
    Entry { summary, members: values.filter(value => holds(summary, value)) }
  })

  entries.sort_by(entry => entry.members.size)
  var domain = Domain {
    values: copy values,
    entries,
    membership: holds,
    order: is_within,
    steps_up: [],
  }

  held = domain.entries.map(entry => domain.positions_held(entry.summary))
  domain.steps_up = domain.find_steps_up(held)
  domain
}

// The positions in the universe of the values that a summary holds.
fn Domain.positions_held(self, summary: Summary) -> BitSet {
  claim @are_positions_held(summary, result)

  var positions = BitSet.new()
  for at, value in @values {
    if @membership(summary, value) { positions.add(at) }
  }

  positions
}

spec fn Domain.are_positions_held(self, summary: Summary, positions: BitSet) -> Bool {
  // Like the spec functions below, this has a claim so that it's only proved for the types in use.
  claim if result { not positions.has(@values.size) }

  every at: Int {
    positions.has(at) == (0 <= at < @values.size and @membership(summary, @values[at]))
  }
}

// Finds, for each entry, those that are vaguer with no other in between. Those steps lead to every
// vaguer entry, so a check needn't compare all the pairs.
fn Domain.find_steps_up(self, held: [BitSet]) -> List<Frozen<List<u32>>> {
  proved require held.size == @entries.size
  proved require every index, entry in @entries { @are_positions_held(entry.summary, held[index]) }
  claim result.size == @entries.size
  claim every narrow, steps in result {
    every step in steps { @is_below(narrow, step) }
  }

  classes = number_classes(held)
  var steps_up = List<Frozen<List<u32>>>()
  var previous = List<u32>(), steps = Frozen.of(List<u32>())
  for narrow in 0..@entries.size {
    invariant steps_up.size == narrow
    invariant every step in steps { previous.has(step) }

    // Entries that hold the same values often have the same vaguer ones, and so the same steps.
    vaguer = @find_vaguer(held, narrow)
    if vaguer != previous {
      steps = Frozen.of(@keep_tightest(held, classes, vaguer))
      previous = vaguer
    }

    steps_up.push(steps)
  }

  steps_up
}

// Finds the entries that the one at `index` is tighter than, without a pass over their members.
fn Domain.find_vaguer(self, held: [BitSet], index: Int) -> List<u32> {
  proved require held.size == @entries.size and 0 <= index < @entries.size
  proved require every at, entry in @entries { @are_positions_held(entry.summary, held[at]) }
  claim every wide in result { @is_below(index, wide) }

  narrow = @entries[index]
  positions = held[index]
  first = @entries.partition_point(entry => entry.members.size <= narrow.members.size)
  last = positions.last()
  var vaguer = List<u32>()
  for wide in first..@entries.size {
    if not @order(narrow.summary, @entries[wide].summary) { continue }

    // If the values are in order, `has_all` is slow to reach a position that's missing.
    if last is some(at) and not held[wide].has(at) { continue }
    if held[wide].has_all(positions) {
      proof counts_members(self, narrow.summary, @entries[wide].summary)
      vaguer.push(u32(wide))
    }
  }

  vaguer
}

// Whether the entry at one index is tighter than the entry at another.
spec fn Domain.is_below(self, narrow: Int, wide: Int) -> Bool {
  claim if result { narrow != wide }

  0 <= narrow < @entries.size
    and 0 <= wide < @entries.size
    and @is_strictly_within(@entries[narrow].summary, @entries[wide].summary)
    and every member in @entries[narrow].members { @membership(@entries[wide].summary, member) }
}

// Gives each entry a class, which is the same number for those that hold the same values.
fn number_classes(held: [BitSet]) -> List<Int> {
  var numbers = Map<List<u64>, Int>()
  held.map(positions => numbers.get_or_insert(positions.key(), numbers.size))
}

// Some entries of one class, so that one test of their values does for them all.
data Group {
  class: Int,
  member_count: Int,
  held: read BitSet,
  indexes: List<u32>,
  last_found: Int = 0,
}

// Keeps each of the entries that isn't vaguer than another that's kept. They have to be in order,
// so that any tighter one has already been seen.
fn Domain.keep_tightest(self, held: [BitSet], classes: [Int], indexes: [u32]) -> List<u32> {
  claim every index in result { indexes.has(index) }

  var kept = List<u32>(), groups = List<Group>()
  for index in indexes {
    entry = @entries[index]
    if @has_tighter(edit groups, entry, held[index]) { continue }
    kept.push(index)
    class = classes[index]
    if edit groups.last_where(group => group.class == class) is some(group) {
      group.indexes.push(index)
    } else {
      groups.push(Group {
        class,
        member_count: entry.members.size,
        held: held[index],
        indexes: [index],
      })
    }
  }

  kept
}

// Whether any of the groups' entries is tighter than `wide`, which holds the positions in `held`.
fn Domain.has_tighter(
  self,
  edit groups: [Group],
  wide: Entry<Value, Summary>,
  held: BitSet,
) -> Bool {
  for edit group in groups {
    if group.member_count >= wide.members.size { break }
    if not held.has_all(group.held) { continue }

    // The entry that was tighter last time usually is again, or else one that's just after it.
    found = find_from(group.indexes, group.last_found, index => {
      @order(@entries[index].summary, wide.summary)
    })

    group.last_found = found else continue
    return true
  }

  false
}

// Returns the position of an item that passes the test, from `start` on if there's one there.
fn find_from<T>(items: [T], start: Int, passes: fn(T) -> Bool) -> Int? {
  if items[start..].find_where(passes) is some(offset) { return start + offset }
  items[..start].find_where(passes)
}

// Whether `wide` holds every value of the universe that `narrow` does, and more, and the author's
// order agrees.
fn Domain.is_tighter(self, narrow: Entry<Value, Summary>, wide: Entry<Value, Summary>) -> Bool {
  claim if @has_right_members(narrow) and @has_right_members(wide) {
    result == @is_strictly_within(narrow.summary, wide.summary)
  }

  narrow.members.size < wide.members.size
    and @order(narrow.summary, wide.summary)
    and @find_missed(wide.summary, narrow.members, 0) is none
}

// The default order, which leaves the decision to the membership test.
fn no_objection<Summary>(_narrow: Summary, _wide: Summary) -> Bool { true }

fn Domain.holds_all(self, summary: Summary, values: [Value]) -> Bool {
  values.all(value => @membership(summary, value))
}

// Of the supplied summaries that are strictly tighter than the answer and hold all the results,
// returns the one with the fewest members. A check can spend most of its time here, and is 3%
// slower if this isn't inline.
inline fn Domain.tighten(
  self,
  answer: Entry<Value, Summary>,
  results: [Value],
) -> read Entry<Value, Summary>? {
  claim if result is some(found) {
    @supplies(found.summary)
      and @order(found.summary, answer.summary)
      and (every each in results { @holds(found.summary, each) })
      and every value: Value {
        if @has_value(value) and @holds(found.summary, value) { @holds(answer.summary, value) }
      }
  }

  claim if @has_right_members(answer) and result is some(found) {
    @is_strictly_within(found.summary, answer.summary)
  }

  // No summary that would do is overlooked.
  claim every entry in @entries {
    if @is_tighter(entry, answer) and @holds_all(entry.summary, results) {
      result is some(found) and found.members.size <= entry.members.size
    }
  }

  // A result that rules out one summary tends to rule out many, so those are tried first. Results
  // often come in order too, so each search for another starts where the last one ended.
  var missed = List<Value>(), at = 0
  for index, entry in @entries {
    invariant every value in missed { results.any(each => identical(each, value)) }
    invariant every done in @entries[..index] {
      not (@is_tighter(done, answer) and @holds_all(done.summary, results))
    }

    if entry.members.size >= answer.members.size { break }
    if not @holds_all(entry.summary, missed) or not @is_tighter(entry, answer) { continue }
    at = @find_missed(entry.summary, results, at) else return entry
    missed.insert(0, results[at])
  }

  none
}

// Returns the position of a value that `summary` rules out.
//
// Values often come in order, and those that are ruled out are then together. A search from
// `start` would be slow to reach them, and would find the one that rules out the fewest other
// summaries. So this first tries places all over the list, as if it were shuffled.
fn Domain.find_missed(self, summary: Summary, values: [Value], start: Int) -> Int? {
  claim if result is some(found) {
    0 <= found < values.size and not @membership(summary, values[found])
  } else {
    every value in values { @membership(summary, value) }
  }

  var fraction: u64 = 0
  for _ in 0..values.size / 8 {
    fraction = fraction +% golden_fraction
    at = Int((i128(fraction) * values.size) >> 64)
    if not @membership(summary, values[at]) { return at }
  }

  find_from(values, start, value => not @membership(summary, value))
}

// Whether an entry lists just the values of the universe that its summary holds.
spec fn Domain.has_right_members(self, entry: Entry<Value, Summary>) -> Bool {
  claim if result { entry.members.size <= @values.size }

  identical(entry.members, @values.filter(value => @membership(entry.summary, value)))
}

pub Domain<V: Owned + Copy, S: Owned + Copy> is Inputs {
  Value = V
  Summary = S

  fn holds(self, summary: S, value: V) -> Bool {
    // A check and its claims both call this, so they'd agree about any mistake in it.
    claim result == @membership(summary, value)

    @membership(summary, value)
  }

  fn can_be_numbered(self) -> Bool { true }
  fn value_count(self) -> Int { @values.size }
  fn summary_count(self) -> Int { @entries.size }
  fn summary(self, index: Int) -> S { @entries[index].summary }
  fn member_count(self, index: Int) -> Int { @entries[index].members.size }
  fn member(self, index: Int, position: Int) -> V { @entries[index].members[position] }
  fn vaguer_count(self, index: Int) -> Int { @steps_up[index].size }
  fn vaguer(self, index: Int, position: Int) -> Int { @steps_up[index][position] }
  fn part_count(self) -> Int { 1 }

  fn tighten_input(self, summary: S, value: V, _at: Int) -> S? {
    claim if result is some(tighter) {
      @supplies(tighter) and @holds(tighter, value) and @is_strictly_within(tighter, summary)
    }

    @tighten(@entry_for(summary), [value])?.summary
  }

  fn vaguer_total(self) -> i128 {
    claim result == vaguer_before(self, @entries.size)

    var total: i128 = 0
    for index in 0..@entries.size { total += @vaguer_count(index) }

    total
  }

  // These have claims so that they're only proved for the types in use. For any other types,
  // there's no membership test to reason about.
  spec fn has_value(self, value: V) -> Bool {
    claim if result { @values.size > 0 }

    @values.any(each => identical(each, value))
  }

  spec fn real_inputs(self, index: Int) -> Int {
    claim result >= 0
    claim if @entries.get(index) is some(entry) {
      result == @values.count(value => @membership(entry.summary, value))
    }

    entry = @entries.get(index) else return 0
    entry.members.size
  }

  spec fn vaguer_inputs(self, index: Int) -> Int {
    claim result >= 0

    steps = @steps_up.get(index) else return 0
    steps.size
  }

  spec fn supplies(self, summary: S) -> Bool {
    claim if result { @entries.size > 0 }

    @entries.any(entry => identical(entry.summary, summary))
  }

  spec fn index_of(self, summary: S) -> Int? {
    claim (result is not none) == @supplies(summary)

    @entries.find_where(entry => identical(entry.summary, summary))
  }

  spec fn is_strictly_within(self, narrow: S, wide: S) -> Bool {
    claim if result { not identical(narrow, wide) }

    @order(narrow, wide)
      and (every value in @values {
        if @membership(narrow, value) { @membership(wide, value) }
      })
      and any value in @values { @membership(wide, value) and not @membership(narrow, value) }
  }

  spec fn position_of(self, index: Int, value: V) -> Int? {
    claim if result is some(found) { found >= 0 }

    entry = try @entries.get(index)
    entry.members.find_where(each => identical(each, value))
  }
}

pub Domain<V: Owned + Copy, S: Owned + Copy> is Outputs {
  Entry = Entry<V, S>

  fn entry_for(self, summary: S) -> Entry<V, S> {
    claim identical(result.summary, summary)
    claim @has_right_members(result)
    claim every member in result.members { @has_value(member) and @holds(summary, member) }

    Entry { summary, members: @values.filter(value => @membership(summary, value)) }
  }

  fn first_allowed(self, entry: Entry<V, S>) -> V? {
    claim if @is_entry_for(entry, entry.summary) {
      if result is some(first) {
        @has_value(first) and @holds(entry.summary, first)
      } else {
        every value: V { not (@has_value(value) and @holds(entry.summary, value)) }
      }
    }

    entry.members.first()
  }

  fn ruled_out(self, entry: Entry<V, S>, summary: S) -> V? {
    claim if @is_entry_for(entry, entry.summary) {
      if result is some(value) {
        @has_value(value) and @holds(entry.summary, value) and not @holds(summary, value)
      } else {
        allows_all(self, summary, entry.summary)
      }
    }

    entry.members.first_where(value => not @membership(summary, value))
  }

  fn measure(self, answer: Entry<V, S>, results: [V], edit totals: [PartTotals]) -> Tighter<S>? {
    claim if result is some(tighter) {
      every each in results {
        @holds(tighter.summary, each) or not @holds(answer.summary, each)
      }
    }

    claim if @is_entry_for(answer, answer.summary) and result is some(tighter) {
      @is_tightening(tighter.summary, answer.summary)
        and allows_all(self, answer.summary, tighter.summary)
    }

    totals[0].values_allowed += answer.members.size
    found = try @tighten(answer, results)
    surplus = answer.members.size - found.members.size
    totals[0].surplus += surplus
    Tighter { summary: found.summary, surplus }
  }

  fn is_sharper(self, after: Entry<V, S>, before: Entry<V, S>, may_gain: Bool) -> Bool {
    claim if @has_right_members(after) and @has_right_members(before) {
      result
        == (@is_tighter_where_lost(after.summary, before.summary)
          and (may_gain or allows_all(self, before.summary, after.summary)))
    }

    prove if @has_right_members(after) {
      (@ruled_out(after, before.summary) is none) == allows_all(self, before.summary, after.summary)
    }

    proof counts_members(self, before.summary, after.summary)
    proof counts_members(self, after.summary, before.summary)
    if after.members.size < before.members.size { return @is_tighter(after, before) }
    (may_gain or after.members.size == before.members.size)
      and @holds_all(after.summary, before.members)
  }

  spec fn is_entry_for(self, entry: Entry<V, S>, summary: S) -> Bool {
    claim if result { entry.members.size <= @values.size }

    identical(entry.summary, summary) and @has_right_members(entry)
  }

  spec fn is_tightening(self, tighter: S, answer: S) -> Bool {
    claim if identical(tighter, answer) { result }

    identical(tighter, answer) or (@supplies(tighter) and @is_strictly_within(tighter, answer))
  }

  spec fn is_tighter_where_lost(self, after: S, before: S) -> Bool {
    claim if identical(after, before) { result }

    @is_strictly_within(after, before) or every value in @values {
      if @membership(before, value) { @membership(after, value) }
    }
  }
}
