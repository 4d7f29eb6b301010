// The search for each summary's steps to a vaguer one, which `Domain.new` makes.
part of domain

// The positions in the universe of the values that a summary holds.
fn Domain.positions_held(self, summary: Summary) -> BitSet {
  claim @are_positions_held(summary, result)

  var positions = BitSet.new()
  for at, value in @values {
    if @membership(summary, value) { positions.add(at) }
  }

  positions
}

spec fn Domain.are_positions_held(self, summary: Summary, positions: BitSet) -> Bool {
  // Like the spec functions below, this has a claim so that it's only proved for the types in use.
  claim if result { not positions.has(@values.size) }

  every at: Int {
    positions.has(at) == (0 <= at < @values.size and @membership(summary, @values[at]))
  }
}

// Finds, for each entry, those that are vaguer with no other in between. Those steps lead to every
// vaguer entry, so a check needn't compare all the pairs.
fn Domain.find_steps_up(self, held: [BitSet]) -> List<Frozen<List<u32>>> {
  proved require held.size == @entries.size
  proved require every index, entry in @entries { @are_positions_held(entry.summary, held[index]) }
  claim result.size == @entries.size
  claim every narrow, steps in result {
    every step in steps { @is_below(narrow, step) }
  }

  classes = number_classes(held)
  var steps_up = List<Frozen<List<u32>>>()
  var previous = List<u32>(), steps = Frozen.of(List<u32>())
  for narrow in 0..@entries.size {
    invariant steps_up.size == narrow
    invariant every step in steps { previous.has(step) }

    // Entries that hold the same values often have the same vaguer ones, and so the same steps.
    vaguer = @find_vaguer(held, narrow)
    if vaguer != previous {
      steps = Frozen.of(@keep_tightest(held, classes, vaguer))
      previous = vaguer
    }

    steps_up.push(steps)
  }

  steps_up
}

// Finds the entries that the one at `index` is tighter than, without a pass over their members.
fn Domain.find_vaguer(self, held: [BitSet], index: Int) -> List<u32> {
  proved require held.size == @entries.size and 0 <= index < @entries.size
  proved require every at, entry in @entries { @are_positions_held(entry.summary, held[at]) }
  claim every wide in result { @is_below(index, wide) }

  narrow = @entries[index]
  positions = held[index]
  first = @entries.partition_point(entry => entry.members.size <= narrow.members.size)
  last = positions.last()
  var vaguer = List<u32>()
  for wide in first..@entries.size {
    if not @order(narrow.summary, @entries[wide].summary) { continue }

    // If the values are in order, `has_all` is slow to reach a position that's missing.
    if last is some(at) and not held[wide].has(at) { continue }
    if held[wide].has_all(positions) {
      proof counts_members(self, narrow.summary, @entries[wide].summary)
      vaguer.push(u32(wide))
    }
  }

  vaguer
}

// Whether the entry at one index is tighter than the entry at another.
spec fn Domain.is_below(self, narrow: Int, wide: Int) -> Bool {
  claim if result { narrow != wide }

  0 <= narrow < @entries.size
    and 0 <= wide < @entries.size
    and @is_strictly_within(@entries[narrow].summary, @entries[wide].summary)
    and every member in @entries[narrow].members { @membership(@entries[wide].summary, member) }
}

// Gives each entry a class, which is the same number for those that hold the same values.
fn number_classes(held: [BitSet]) -> List<Int> {
  var numbers = Map<List<u64>, Int>()
  held.map(positions => numbers.get_or_insert(positions.key(), numbers.size))
}

// Some entries of one class, so that one test of their values does for them all.
data Group {
  class: Int,
  member_count: Int,
  held: read BitSet,
  indexes: List<u32>,
  last_found: Int = 0,
}

// Keeps each of the entries that isn't vaguer than another that's kept. They have to be in order,
// so that any tighter one has already been seen.
fn Domain.keep_tightest(self, held: [BitSet], classes: [Int], indexes: [u32]) -> List<u32> {
  claim every index in result { indexes.has(index) }

  var kept = List<u32>(), groups = List<Group>()
  for index in indexes {
    entry = @entries[index]
    if @has_tighter(edit groups, entry, held[index]) { continue }
    kept.push(index)
    class = classes[index]
    if edit groups.last_where(group => group.class == class) is some(group) {
      group.indexes.push(index)
    } else {
      groups.push(Group {
        class,
        member_count: entry.members.size,
        held: held[index],
        indexes: [index],
      })
    }
  }

  kept
}

// Whether any of the groups' entries is tighter than `wide`, which holds the positions in `held`.
fn Domain.has_tighter(
  self,
  edit groups: [Group],
  wide: Entry<Value, Summary>,
  held: BitSet,
) -> Bool {
  for edit group in groups {
    if group.member_count >= wide.members.size { break }
    if not held.has_all(group.held) { continue }

    // The entry that was tighter last time usually is again, or else one that's just after it.
    found = find_from(group.indexes, group.last_found, index => {
      @order(@entries[index].summary, wide.summary)
    })

    group.last_found = found else continue
    return true
  }

  false
}
