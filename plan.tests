test "a visit that's cut short splits its calls evenly, and real inputs get the odd one" {
  full = Visit { index: 7, real_calls: each(0..6), vaguer_calls: each(0..6), is_full: true }

  // This deals out the calls one at a time.
  var dealt = Visit { index: 7, real_calls: 0, vaguer_calls: 0, is_full: false }
  for calls in 1..Int(full.calls()) {
    dealt.is_full = dealt.real_calls == full.real_calls
    expect full.cut_to(calls) == dealt
    is_real_next = dealt.real_calls <= dealt.vaguer_calls or dealt.vaguer_calls == full.vaguer_calls
    if is_real_next and dealt.real_calls < full.real_calls {
      dealt.real_calls += 1
    } else {
      dealt.vaguer_calls += 1
    }
  }

  expect full.cut_to(Int(full.calls()) + each(0, 1)) == full
}
