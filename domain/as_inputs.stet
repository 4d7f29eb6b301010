// A domain as an operation's input.
part of domain

pub Domain<V: Owned + Copy, S: Owned + Copy> is Inputs {
  Value = V
  Summary = S

  fn holds(self, summary: S, value: V) -> Bool {
    // A check and its claims both call this, so they'd agree about any mistake in it.
    claim result == @membership(summary, value)

    @membership(summary, value)
  }

  fn can_be_numbered(self) -> Bool { true }
  fn value_count(self) -> Int { @values.size }
  fn summary_count(self) -> Int { @entries.size }
  fn summary(self, index: Int) -> S { @entries[index].summary }
  fn member_count(self, index: Int) -> Int { @entries[index].members.size }
  fn member(self, index: Int, position: Int) -> V { @entries[index].members[position] }
  fn vaguer_count(self, index: Int) -> Int { @steps_up[index].size }
  fn vaguer(self, index: Int, position: Int) -> Int { @steps_up[index][position] }
  fn part_count(self) -> Int { 1 }

  fn tighten_input(self, summary: S, value: V, _at: Int) -> S? {
    claim if result is some(tighter) {
      @supplies(tighter) and @holds(tighter, value) and @is_strictly_within(tighter, summary)
    }

    @tighten(@entry_for(summary), [value])?.summary
  }

  fn vaguer_total(self) -> i128 {
    claim result == vaguer_before(self, @entries.size)

    var total: i128 = 0
    for index in 0..@entries.size { total += @vaguer_count(index) }

    total
  }

  // These have claims so that they're only proved for the types in use. For any other types,
  // there's no membership test to reason about.
  spec fn has_value(self, value: V) -> Bool {
    claim if result { @values.size > 0 }

    @values.any(each => identical(each, value))
  }

  spec fn real_inputs(self, index: Int) -> Int {
    claim result >= 0
    claim if @entries.get(index) is some(entry) {
      result == @values.count(value => @membership(entry.summary, value))
    }

    entry = @entries.get(index) else return 0
    entry.members.size
  }

  spec fn vaguer_inputs(self, index: Int) -> Int {
    claim result >= 0

    steps = @steps_up.get(index) else return 0
    steps.size
  }

  spec fn supplies(self, summary: S) -> Bool {
    claim if result { @entries.size > 0 }

    @entries.any(entry => identical(entry.summary, summary))
  }

  spec fn index_of(self, summary: S) -> Int? {
    claim (result is not none) == @supplies(summary)

    @entries.find_where(entry => identical(entry.summary, summary))
  }

  spec fn is_strictly_within(self, narrow: S, wide: S) -> Bool {
    claim if result { not identical(narrow, wide) }

    @order(narrow, wide)
      and (every value in @values {
        if @membership(narrow, value) { @membership(wide, value) }
      })
      and any value in @values { @membership(wide, value) and not @membership(narrow, value) }
  }

  spec fn position_of(self, index: Int, value: V) -> Int? {
    claim if result is some(found) { found >= 0 }

    entry = try @entries.get(index)
    entry.members.find_where(each => identical(each, value))
  }
}
