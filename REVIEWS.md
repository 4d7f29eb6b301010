# Reviews

## 2027-01-08, after "Simplify a sample's first escape"
I found one bug, which is about time. I found no wrong verdict, false finding or panic.

### Bug: with a few values and many summaries, `Domain.new` takes minutes
**Input.** Every range of a signed byte as the summaries, which is 32,896 of them. The values are the
awkward ones, as README.md advises: "zero and the ends of your type".

```stet
data Range { low: Int, high: Int }

fn holds(range: Range, value: Int) -> Bool { range.low <= value <= range.high }

fn main() {
  ends = List.filled_by(256, i => i - 128)
  summaries = ends.flat_map(low => ends.filter(high => low <= high).map(high => Range { low, high }))
  _ = Domain<Int, Range>.new([-128, 0, 127], summaries, holds)
}
```

**The right answer** is a domain within seconds. The same summaries take under 4 s with all 256
values, and fewer values give less to compare. SPEC.md asks for a small universe. README.md warns of
"a few seconds for 5,000 if hundreds of them hold the same values", but not of minutes.

**What it did,** in an optimized build, for every range with its ends from -n to n - 1:

| Ranges | All 2n values | -n, -1, 0, 1 and n - 1 | -n, 0 and n - 1 |
|-|-|-|-|
| 5,050 (n = 50) | 0.09 s | 1.6 s | 11 s |
| 8,256 (n = 64) | 0.27 s | not run | 57 s |
| 32,896 (n = 128) | 3.8 s | 118 s | stopped after 9.5 minutes |

No budget limits this, and the check that follows takes under 0.02 s with a budget of 1,000. Passing
`is_within` helps, but the last row still took 19 s with five values, and was stopped after 5 minutes
with three.

### Gaps for the owner to decide
1. **An overflow's first escape usually isn't simplified, even with the default budget.** This is
   the open question in NOTES.md. Take the ticket's 2,080 ranges over 0 to 63, the real form
   (x + y) % 126, and the summary form [a + c, b + d]. Seed 1 gives the first line, and the ticket's
   steps would give the second, as seed 0 does:
   ```
   ([55, 63], [20, 63]) gives [75, 126], but (63, 63) really gives 0
   ([63, 63], [63, 63]) gives [126, 126], but (63, 63) really gives 0
   ```
   Of seeds 0 to 99, 89 found an escape, and 81 of those weren't fully simplified. With a budget of
   10 million it was 5 of 10, and one of those had 24 escapes. So it takes neither the "tiny budget"
   nor the "lone escape" that README.md names. The report doesn't say that it stopped, so a reader
   would conclude that both widths matter, when neither does. It could go over the budget by a call
   for each input, set those calls aside, or say that it stopped.
2. **Without `is_within`, a "tighter" answer can be far wider.** With the values -1 to 1 and the
   summaries [-1, 1] and [0, 1000], answering [-1, 1] for abs(x) is called loose, since "[0, 1000]
   would do". README.md warns of it, and the owner has settled that rule.
3. **Precision outside the universe isn't seen.** With the values 0 to 2, an identity that turns a
   low end of 0 into -1000 gets `precision lost: 0.0%`. Likewise, without an empty summary, a
   narrowing that overlooks an impossible branch may not be called loose there. README.md warns of
   both, and the report of neither.

### What I tried
All of it was from a separate program that added the package with `stet add`.
- 6,000 random operations and 6,000 random narrowings of three inputs, against a model of my own.
  They had answers with several parts, none as a value and as a summary, repeats, ties, empty lists,
  mistaken orders, small budgets, and the least and greatest seeds. All the reports agreed with it.
- The same cases on the commit before the ticket. Only a sample's first escape differed, in 53 of
  them, and always by the ticket's steps as far as the budget allowed.
- Budgets of 0, 1 and 2^56, and each side of README.md's two costs for 17 values.
- Known bits of a byte (6,561 summaries), all 16,384 sets of 14 values, 4,096 constants, prefixes of
  odd text, and floats with NaN, -0 and the infinities. Each took under 5 s.
- Slips in a scratch copy, to see what the proofs cover. They still pass if `check_narrowing` uses
  half its budget, always says that it tried every vaguer input, and flips `is_strictly_sharper`,
  though tests then fail. README.md now says which rules are proved for a narrowing.
- `stet prove` calls four claims about safety "empty", but they do rule something out. It's no
  longer able to prove three of them if a report's escapes are thrown away, and the fourth follows
  from one of those.
