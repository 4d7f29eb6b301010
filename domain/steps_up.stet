// The search for each entry's steps, which are the vaguer entries with no other in between. Steps
// lead to every vaguer entry, so a check needn't compare all the pairs.
//
// For each entry, `find_vaguer` lists all the vaguer ones, and `keep_tightest` drops those that are
// more than a step away. There can be a billion pairs, so three things keep that quick:
// - An entry's *positions* are where its members are in the universe. Two sets of those can be
//   compared with no call of the membership test.
// - Entries with the same positions are in the same *class*. With few values, one can have
//   thousands, which only the author's order tells apart.
// - The steps that have been kept are put in a *group* for each class, so that one test of
//   positions does for the whole group.
part of domain

// `positions` and `classes` have an item for each of the domain's entries.
type StepSearch<Value: Owned + Copy, Summary: Owned + Copy> {
  domain: read Domain<Value, Summary>,
  positions: List<BitSet>,
  classes: List<Int>,
}
  claim @positions.size == @domain.entries.size and every index, entry in @domain.entries {
    @domain.are_positions_held(entry.summary, @positions[index])
  }

// Some entries of one class, by their indexes. `last_found` is a place in that list.
data Group {
  class: Int,
  member_count: Int,
  positions: read BitSet,
  indexes: List<u32>,
  last_found: Int = 0,
}

// Returns the indexes of each entry's steps.
fn Domain.find_steps_up(self) -> List<Frozen<List<u32>>> {
  claim result.size == @entries.size
  claim every narrow, steps in result {
    every step in steps { @is_below(narrow, step) }
  }

  positions = @entries.map(entry => @positions_held(entry.summary))
  classes = number_classes(positions)
  search = StepSearch { domain: self, positions, classes }
  var steps_up = List<Frozen<List<u32>>>()
  var previous = List<u32>(), steps = Frozen.of(List<u32>())
  for narrow in 0..@entries.size {
    invariant steps_up.size == narrow
    invariant every step in steps { previous.has(step) }

    // Entries of one class often have the same vaguer ones, and so the same steps.
    vaguer = search.find_vaguer(narrow)
    if vaguer != previous {
      steps = Frozen.of(search.keep_tightest(vaguer))
      previous = vaguer
    }

    steps_up.push(steps)
  }

  steps_up
}

fn Domain.positions_held(self, summary: Summary) -> BitSet {
  claim @are_positions_held(summary, result)

  var positions = BitSet.new()
  for at, value in @values {
    if @membership(summary, value) { positions.add(at) }
  }

  positions
}

fn number_classes(positions: [BitSet]) -> List<Int> {
  var numbers = Map<List<u64>, Int>()
  positions.map(each => numbers.get_or_insert(each.key(), numbers.size))
}

// Finds the entries that the one at `index` is tighter than, with the fewest members first.
fn StepSearch.find_vaguer(self, index: Int) -> List<u32> {
  proved require 0 <= index < @domain.entries.size
  claim every wide in result { @domain.is_below(index, wide) }

  // The quick comparison misses none.
  claim every wide in 0..@domain.entries.size {
    if @domain.is_below(index, wide) { result.any(found => found == wide) }
  }

  entries = @domain.entries
  narrow = entries[index]
  positions = @positions[index]
  first = entries.partition_point(entry => entry.members.size <= narrow.members.size)
  last = positions.last()

  // Neither shortcut passes over a vaguer entry.
  prove every wide in 0..first { not @domain.is_below(index, wide) } by {
    counts_members(@domain, narrow.summary, entries[wide].summary)
  }

  prove if last is some(at) { positions.has(at) }
  var vaguer = List<u32>()
  vaguer.reserve(entries.size - first)
  for wide in first..entries.size {
    if not @domain.order(narrow.summary, entries[wide].summary) { continue }

    // If the values are in order, `has_all` is slow to reach a position that's missing.
    if last is some(at) and not @positions[wide].has(at) { continue }
    if @positions[wide].has_all(positions) {
      proof counts_members(@domain, narrow.summary, entries[wide].summary)
      vaguer.push(u32(wide))
    }
  }

  vaguer
}

// Keeps each of the entries that isn't vaguer than another that's kept. Those with the fewest
// members have to come first, so that any tighter one has already been seen.
fn StepSearch.keep_tightest(self, indexes: [u32]) -> List<u32> {
  claim every index in result { indexes.has(index) }

  var kept = List<u32>(), groups = List<Group>()
  for index in indexes {
    if @has_tighter(edit groups, index) { continue }
    kept.push(index)
    class = @classes[index]
    if edit groups.last_where(group => group.class == class) is some(group) {
      group.indexes.push(index)
    } else {
      groups.push(Group {
        class,
        member_count: @domain.entries[index].members.size,
        positions: @positions[index],
        indexes: [index],
      })
    }
  }

  kept
}

// Whether any of the groups' entries is tighter than the one at `index`.
fn StepSearch.has_tighter(self, edit groups: [Group], index: Int) -> Bool {
  wide = @domain.entries[index]
  positions = @positions[index]
  for edit group in groups {
    if group.member_count >= wide.members.size { break }
    if not positions.has_all(group.positions) { continue }

    // The entry that was tighter last time usually is again, or else one that's just after it.
    found = find_from(group.indexes, group.last_found, narrow => {
      @domain.order(@domain.entries[narrow].summary, wide.summary)
    })

    group.last_found = found else continue
    return true
  }

  false
}

spec fn Domain.are_positions_held(self, summary: Summary, positions: BitSet) -> Bool {
  // Like Domain's other spec functions, this has a claim so that it's only proved for the types in
  // use.
  claim if result { not positions.has(@values.size) }

  every at: Int {
    positions.has(at) == (0 <= at < @values.size and @membership(summary, @values[at]))
  }
}

// Whether the entry at one index is tighter than the entry at another.
spec fn Domain.is_below(self, narrow: Int, wide: Int) -> Bool {
  claim if result { narrow != wide }

  0 <= narrow < @entries.size
    and 0 <= wide < @entries.size
    and @is_strictly_within(@entries[narrow].summary, @entries[wide].summary)
    and every member in @entries[narrow].members { @membership(@entries[wide].summary, member) }
}
