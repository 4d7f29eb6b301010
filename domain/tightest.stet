// The search for the tightest summary that holds some results.
part of domain

// 0.618… of 2^64. However few of its multiples are taken, they're spread evenly over a u64.
const golden_fraction: u64 = 0x9E37_79B9_7F4A_7C15

// Whether `wide` holds every value of the universe that `narrow` does, and more, and the author's
// order agrees.
fn Domain.is_tighter(self, narrow: Entry<Value, Summary>, wide: Entry<Value, Summary>) -> Bool {
  claim if @has_right_members(narrow) and @has_right_members(wide) {
    result == @is_strictly_within(narrow.summary, wide.summary)
  }

  narrow.members.size < wide.members.size
    and @order(narrow.summary, wide.summary)
    and @find_missed(wide.summary, narrow.members, 0) is none
}

fn Domain.holds_all(self, summary: Summary, values: [Value]) -> Bool {
  values.all(value => @membership(summary, value))
}

// Of the supplied summaries that are strictly tighter than the answer and hold all the results,
// returns the one with the fewest members. A check can spend most of its time here, and is 3%
// slower if this isn't inline.
inline fn Domain.tighten(
  self,
  answer: Entry<Value, Summary>,
  results: [Value],
) -> read Entry<Value, Summary>? {
  claim if result is some(found) {
    @supplies(found.summary)
      and @order(found.summary, answer.summary)
      and (every each in results { @holds(found.summary, each) })
      and every value: Value {
        if @has_value(value) and @holds(found.summary, value) { @holds(answer.summary, value) }
      }
  }

  claim if @has_right_members(answer) and result is some(found) {
    @is_strictly_within(found.summary, answer.summary)
  }

  // No summary that would do is overlooked.
  claim every entry in @entries {
    if @is_tighter(entry, answer) and @holds_all(entry.summary, results) {
      result is some(found) and found.members.size <= entry.members.size
    }
  }

  // A result that rules out one summary tends to rule out many, so those are tried first. Results
  // often come in order too, so each search for another starts where the last one ended.
  var missed = List<Value>(), at = 0
  for index, entry in @entries {
    invariant every value in missed { results.any(each => identical(each, value)) }
    invariant every done in @entries[..index] {
      not (@is_tighter(done, answer) and @holds_all(done.summary, results))
    }

    if entry.members.size >= answer.members.size { break }
    if not @holds_all(entry.summary, missed) or not @is_tighter(entry, answer) { continue }
    at = @find_missed(entry.summary, results, at) else return entry
    missed.insert(0, results[at])
  }

  none
}

// Returns the position of a value that `summary` rules out.
//
// Values often come in order, and those that are ruled out are then together. A search from
// `start` would be slow to reach them, and would find the one that rules out the fewest other
// summaries. So this first tries places all over the list, as if it were shuffled.
fn Domain.find_missed(self, summary: Summary, values: [Value], start: Int) -> Int? {
  claim if result is some(found) {
    0 <= found < values.size and not @membership(summary, values[found])
  } else {
    every value in values { @membership(summary, value) }
  }

  var fraction: u64 = 0
  for _ in 0..values.size / 8 {
    fraction = fraction +% golden_fraction
    at = Int((i128(fraction) * values.size) >> 64)
    if not @membership(summary, values[at]) { return at }
  }

  find_from(values, start, value => not @membership(summary, value))
}
