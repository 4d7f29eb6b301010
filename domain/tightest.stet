// The search for the tightest summary that holds some results.
//
// There are two ways to ask whether a summary holds a list of values. `holds_all` goes through them
// in order, which suits a claim, or a list whose likeliest misses come first. `find_missed` is for
// asking many summaries about a long list that's in the author's order, or for learning which value
// was missed.
part of domain

// 0.618… of 2^64. However few of its multiples are taken, they're spread evenly over a u64.
const golden_fraction: u64 = 0x9E37_79B9_7F4A_7C15

// `find_missed` tries one in this many values out of order. That adds an eighth to the work if none
// is missed, and is enough to land in any run of 16 that are.
const values_per_probe = 8

// Whether `wide` holds every value of the universe that `narrow` does, and more, and the author's
// order agrees.
fn Domain.is_tighter(self, narrow: Entry<Value, Summary>, wide: Entry<Value, Summary>) -> Bool {
  claim if @has_right_members(narrow) and @has_right_members(wide) {
    result == @is_strictly_within(narrow.summary, wide.summary)
  }

  narrow.members.size < wide.members.size
    and @order(narrow.summary, wide.summary)
    and @find_missed(wide.summary, narrow.members, 0) is none
}

// Of the supplied summaries that are strictly tighter than the answer and hold all the results,
// returns the one with the fewest members. A check can spend most of its time here, and is 3%
// slower if this isn't inline.
inline fn Domain.tighten(
  self,
  answer: Entry<Value, Summary>,
  results: [Value],
) -> read Entry<Value, Summary>? {
  claim if result is some(found) {
    @supplies(found.summary)
      and @order(found.summary, answer.summary)
      and (every each in results { @holds(found.summary, each) })
      and every value: Value {
        if @has_value(value) and @holds(found.summary, value) { @holds(answer.summary, value) }
      }
  }

  claim if @has_right_members(answer) and result is some(found) {
    @is_strictly_within(found.summary, answer.summary)
  }

  // No summary that would do is overlooked.
  claim every entry in @entries {
    if @is_tighter(entry, answer) and @holds_all(entry.summary, results) {
      result is some(found) and found.members.size <= entry.members.size
    }
  }

  // A result that rules out one summary tends to rule out many, so each summary is asked about
  // those first, with the latest at the front. `at` is where that one is among the results.
  var missed = List<Value>(), at = 0
  for index, entry in @entries {
    invariant every value in missed { results.any(each => identical(each, value)) }
    invariant every done in @entries[..index] {
      not (@is_tighter(done, answer) and @holds_all(done.summary, results))
    }

    if entry.members.size >= answer.members.size { break }
    if not @holds_all(entry.summary, missed) or not @is_tighter(entry, answer) { continue }
    at = @find_missed(entry.summary, results, at) else return entry
    missed.insert(0, results[at])
  }

  none
}

fn Domain.holds_all(self, summary: Summary, values: [Value]) -> Bool {
  values.all(value => @membership(summary, value))
}

// Returns the position of a value that `summary` rules out.
//
// Values often come in order, and those that are ruled out are then together. A search in order
// would be slow to reach them, and would find the one that rules out the fewest other summaries. So
// this first probes places all over the list, as if it were shuffled. Only then does it go through
// them all, from `start`, since the next miss is often just after the last.
fn Domain.find_missed(self, summary: Summary, values: [Value], start: Int) -> Int? {
  claim if result is some(found) {
    0 <= found < values.size and not @membership(summary, values[found])
  } else {
    every value in values { @membership(summary, value) }
  }

  var fraction: u64 = 0
  for _ in 0..values.size / values_per_probe {
    fraction = fraction +% golden_fraction
    at = Int((i128(fraction) * values.size) >> 64)
    if not @membership(summary, values[at]) { return at }
  }

  find_from(values, start, value => not @membership(summary, value))
}
