fn wanting(real_calls: Int, vaguer_calls: Int) -> Visit {
  Visit { index: 7, real_calls, vaguer_calls, is_full: true, calls_needed: 0 }
}

test "visits share the calls for safety evenly, and are full if they get all that they want" {
  wanted = [each(0..5), each(0..5), each(0..5)].sorted()

  // This deals out the calls one at a time, to the last of those that have the fewest.
  var dealt = List.filled(3, 0)
  for budget in 3..=3 + wanted.sum() {
    var visits = wanted.map(calls => wanting(calls, 2))
    share(edit visits, budget)
    expect visits.map(visit => visit.real_calls) == dealt
    for at, visit in visits { expect visit.is_full == (dealt[at] == wanted[at]) }
    next = [2, 1, 0].filter(at => dealt[at] < wanted[at]).min_by(at => dealt[at]) else break
    dealt[next] += 1
  }
}

test "vaguer calls are cut in proportion, to exactly the limit" (
  wanted: [u8],
  limit: u8,
  seed: Int,
) {
  var visits = wanted.map(calls => wanting(1, calls))
  limit_vaguer_calls(edit visits, limit, seed)
  total = wanted.sum(calls => Int(calls))
  spent = min(total, Int(limit))
  expect visits.sum(visit => visit.vaguer_calls) == spent
  for at, visit in visits {
    expect (visit.vaguer_calls * total - wanted[at] * spent).abs() < max(total, 1)
  }
}
