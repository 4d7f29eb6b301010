// What `check` needs in order to show that it misses no reversal.
part of precision

// Joining two lists of reversals loses none.
pub proof fn still_misses_none<In: Inputs, Result: Owned + Copy, Answer: Owned + Copy>(
  inputs: In,
  outputs: Domain<Result, Answer>,
  summarized: fn(In.Summary) -> Answer,
  a: [Reversal<In.Summary, Result, Answer>],
  b: [Reversal<In.Summary, Result, Answer>],
) {
  claim every index: Int {
    if misses_no_reversal(inputs, outputs, summarized, index, a)
        or misses_no_reversal(inputs, outputs, summarized, index, b) {
      misses_no_reversal(inputs, outputs, summarized, index, a + b)
    }
  }
}
