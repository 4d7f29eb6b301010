// What `check` needs in order to show that it misses no reversal.
part of precision

// Joining two lists of reversals loses none.
pub proof fn still_misses_none<In: Inputs, Out: Outputs>(
  inputs: In,
  outputs: Out,
  summarized: fn(In.Summary) -> Out.Summary,
  a: [Reversal<In.Summary, Out.Value, Out.Summary>],
  b: [Reversal<In.Summary, Out.Value, Out.Summary>],
) {
  claim every index: Int {
    if misses_no_reversal(inputs, outputs, summarized, index, a)
        or misses_no_reversal(inputs, outputs, summarized, index, b) {
      misses_no_reversal(inputs, outputs, summarized, index, a + b)
    }
  }
}
