// A domain as an operation's output, or as one part of it.
part of domain

pub Domain<V: Owned + Copy, S: Owned + Copy> is Outputs {
  Entry = Entry<V, S>

  fn entry_for(self, summary: S) -> Entry<V, S> {
    claim identical(result.summary, summary)
    claim @has_right_members(result)
    claim every member in result.members { @has_value(member) and @holds(summary, member) }

    Entry { summary, members: @values.filter(value => @membership(summary, value)) }
  }

  fn first_allowed(self, entry: Entry<V, S>) -> V? {
    claim if @is_entry_for(entry, entry.summary) {
      if result is some(first) {
        @has_value(first) and @holds(entry.summary, first)
      } else {
        every value: V { not (@has_value(value) and @holds(entry.summary, value)) }
      }
    }

    entry.members.first()
  }

  fn ruled_out(self, entry: Entry<V, S>, summary: S) -> V? {
    claim if @is_entry_for(entry, entry.summary) {
      if result is some(value) {
        @has_value(value) and @holds(entry.summary, value) and not @holds(summary, value)
      } else {
        allows_all(self, summary, entry.summary)
      }
    }

    entry.members.first_where(value => not @membership(summary, value))
  }

  fn measure(self, answer: Entry<V, S>, results: [V], edit totals: [PartTotals]) -> Tighter<S>? {
    claim if result is some(tighter) {
      every each in results {
        @holds(tighter.summary, each) or not @holds(answer.summary, each)
      }
    }

    claim if @is_entry_for(answer, answer.summary) and result is some(tighter) {
      @is_tightening(tighter.summary, answer.summary)
        and allows_all(self, answer.summary, tighter.summary)
    }

    totals[0].values_allowed += answer.members.size
    found = try @tighten(answer, results)
    surplus = answer.members.size - found.members.size
    totals[0].surplus += surplus
    Tighter { summary: found.summary, surplus }
  }

  fn is_sharper(self, after: Entry<V, S>, before: Entry<V, S>, may_gain: Bool) -> Bool {
    claim if @has_right_members(after) and @has_right_members(before) {
      result
        == (@is_tighter_where_lost(after.summary, before.summary)
          and (may_gain or allows_all(self, before.summary, after.summary)))
    }

    prove if @has_right_members(after) {
      (@ruled_out(after, before.summary) is none) == allows_all(self, before.summary, after.summary)
    }

    proof counts_members(self, before.summary, after.summary)
    proof counts_members(self, after.summary, before.summary)
    if after.members.size < before.members.size { return @is_tighter(after, before) }
    (may_gain or after.members.size == before.members.size)
      and @holds_all(after.summary, before.members)
  }

  spec fn is_entry_for(self, entry: Entry<V, S>, summary: S) -> Bool {
    claim if result { entry.members.size <= @values.size }

    identical(entry.summary, summary) and @has_right_members(entry)
  }

  spec fn is_tightening(self, tighter: S, answer: S) -> Bool {
    claim if identical(tighter, answer) { result }

    identical(tighter, answer) or (@supplies(tighter) and @is_strictly_within(tighter, answer))
  }

  spec fn is_tighter_where_lost(self, after: S, before: S) -> Bool {
    claim if identical(after, before) { result }

    @is_strictly_within(after, before) or every value in @values {
      if @membership(before, value) { @membership(after, value) }
    }
  }
}
