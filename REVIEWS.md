# Reviews

## 2027-01-08, after "Simplify a sample's first escape"
I found one bug, which is about time. I found no wrong verdict, false finding or panic.

### Bug: with a few values and many summaries, `Domain.new` takes minutes
**Input.** Every range of a signed byte as the summaries, which is 32,896 of them. The values are the
awkward ones, as README.md advises: "zero and the ends of your type".

```stet
data Range { low: Int, high: Int }

fn holds(range: Range, value: Int) -> Bool { range.low <= value <= range.high }

fn main() {
  ends = List.filled_by(256, i => i - 128)
  summaries = ends.flat_map(low => ends.filter(high => low <= high).map(high => Range { low, high }))
  _ = Domain<Int, Range>.new([-128, 0, 127], summaries, holds)
}
```

**The right answer** is a domain within seconds. The same summaries take under 4 s with all 256
values, and fewer values give less to compare. SPEC.md asks for a small universe. README.md warns of
"a few seconds for 5,000 if hundreds of them hold the same values", but not of minutes.

**What it did,** in an optimized build, for every range with its ends from -n to n - 1:

| Ranges | All 2n values | -n, -1, 0, 1 and n - 1 | -n, 0 and n - 1 |
|-|-|-|-|
| 5,050 (n = 50) | 0.09 s | 1.6 s | 11 s |
| 8,256 (n = 64) | 0.27 s | not run | 57 s |
| 32,896 (n = 128) | 3.8 s | 118 s | stopped after 9.5 minutes |

No budget limits this, and the check that follows takes under 0.02 s with a budget of 1,000. Passing
`is_within` helps, but the last row still took 19 s with five values, and was stopped after 5 minutes
with three.

### Gaps for the owner to decide
1. **An overflow's first escape usually isn't simplified, even with the default budget.** This is
   the open question in NOTES.md. Take the ticket's 2,080 ranges over 0 to 63, the real form
   (x + y) % 126, and the summary form [a + c, b + d]. Seed 1 gives the first line, and the ticket's
   steps would give the second, as seed 0 does:
   ```
   ([55, 63], [20, 63]) gives [75, 126], but (63, 63) really gives 0
   ([63, 63], [63, 63]) gives [126, 126], but (63, 63) really gives 0
   ```
   Of seeds 0 to 99, 89 found an escape, and 81 of those weren't fully simplified. With a budget of
   10 million it was 5 of 10, and one of those had 24 escapes. So it takes neither the "tiny budget"
   nor the "lone escape" that README.md names. The report doesn't say that it stopped, so a reader
   would conclude that both widths matter, when neither does. It could go over the budget by a call
   for each input, set those calls aside, or say that it stopped.
2. **Without `is_within`, a "tighter" answer can be far wider.** With the values -1 to 1 and the
   summaries [-1, 1] and [0, 1000], answering [-1, 1] for abs(x) is called loose, since "[0, 1000]
   would do". README.md warns of it, and the owner has settled that rule.
3. **Precision outside the universe isn't seen.** With the values 0 to 2, an identity that turns a
   low end of 0 into -1000 gets `precision lost: 0.0%`. Likewise, without an empty summary, a
   narrowing that overlooks an impossible branch may not be called loose there. README.md warns of
   both, and the report of neither.

### What I tried
All of it was from a separate program that added the package with `stet add`.
- 6,000 random operations and 6,000 random narrowings of three inputs, against a model of my own.
  They had answers with several parts, none as a value and as a summary, repeats, ties, empty lists,
  mistaken orders, small budgets, and the least and greatest seeds. All the reports agreed with it.
- The same cases on the commit before the ticket. Only a sample's first escape differed, in 53 of
  them, and always by the ticket's steps as far as the budget allowed.
- Budgets of 0, 1 and 2^56, and each side of README.md's two costs for 17 values.
- Known bits of a byte (6,561 summaries), all 16,384 sets of 14 values, 4,096 constants, prefixes of
  odd text, and floats with NaN, -0 and the infinities. Each took under 5 s.
- Slips in a scratch copy, to see what the proofs cover. They still pass if `check_narrowing` uses
  half its budget, always says that it tried every vaguer input, and flips `is_strictly_sharper`,
  though tests then fail. README.md now says which rules are proved for a narrowing.
- `stet prove` calls four claims about safety "empty", but they do rule something out. It's no
  longer able to prove three of them if a report's escapes are thrown away, and the fourth follows
  from one of those.

## 2027-01-08, a second review of the same code
I looked where the review above didn't, and found two more bugs.

### Bug 1: with an empty summary, a wrong union is called safe, and the right one loose
**Input.** A union, checked as README.md says, with "`[x, y]` for a union". One summary holds
nothing, which README.md tells an author to supply if she also checks a narrowing. This union has a
likely slip: like an addition, it returns the empty range if either side is empty.

```stet
data Range { low: Int, high: Int }

const empty = Range { low: 1, high: 0 }

fn holds(range: Range, value: Int) -> Bool { range.low <= value <= range.high }

fn wrong_union(a: Range, b: Range) -> Range {
  if a == empty or b == empty { return empty }
  Range { low: min(a.low, b.low), high: max(a.high, b.high) }
}

fn main() {
  values = [0, 1, 2]
  summaries = values.flat_map(low => values[low..].map(high => Range { low, high }))
  ranges = Domain<Int, Range>.new(values, summaries + [empty], holds)
  report = check(Pair(ranges, ranges), ranges, ((x, y)) => [x, y], ((a, b)) => wrong_union(a, b))
  Console.print(report.describe())
}
```

**The right answer** is `unsafe`. The union of nothing and [0, 2] holds 0, 1 and 2, and this one
excludes them all. An analyzer would lose every value wherever a dead branch meets a live one.

**What it did.** It gave the wrong union a perfect report:
```
safe: checked 49 of 49 combinations in full
precision lost: 0.0%
```
The right union, which returns the other side, gets 12 loose answers and `precision lost: 18.5%`.
Each of them tells the author to make that slip:
```
([1, 0], [0, 2]) gives [0, 2], but [1, 0] would do, which rules out 0
```
Passing `is_within` changes neither report. No claim is broken, and NOTES.md has a rule for a
combination with no real results. But README.md offers this as the way to check a union, and neither
it nor the report warns of this case.

### Bug 2: a check of exact answers can take minutes, if the values are listed in order
**Input.** One domain as both the input and the output, with the values from 0 up, and an operation
whose answers are exact:
- **Upper bounds.** The summaries are [0, k] for each value k. The real form gives `[x]`, and the
  summary form returns its input.
- **Wrapping ranges of a byte.** There are 256 values, and a summary for each of the 65,536 pairs of
  ends. If low > high, it holds the values from low up, and those up to high. The real form gives
  (x + 7) % 256, and the summary form does that to both ends.

**The right answer** is `safe` with no findings, in about the time that it takes with the same values
shuffled, or less. README.md says that answers are also compared with the output's summaries, but its
worst time is 4 s, and nothing says that the order of the values matters.

**What it did.** The reports were right. These are the times of `check` alone, without `Domain.new`,
in an optimized build:

| Summaries | Budget | Values in order | Values shuffled |
|-|-|-|-|
| 1,400 upper bounds | the default | 2.2 s | 0.07 s |
| 4,096 upper bounds | 9 million | 53 s | 0.4 s |
| 8,192 upper bounds | 34 million | 409 s | 1.5 s |
| Wrapping ranges of a byte | 9 million | 158 s | 37 s |

With the default budget, the wrapping ranges took 18 s for a sample.

### Gaps for the owner to decide
1. **A listed value that no summary holds is never tried, and the report doesn't say so.** With the
   values -2 to 2 and only the ranges within 0 to 2, an abs that returns its input is `safe`. An
   author who adds "the ends of your type" to her values, as README.md advises, but not to her
   summaries, gets the same report as before.
2. **A part outside its universe hides the other parts' looseness.** With ranges over 0 to 2 and a
   truth as the outputs, answer ([a + 10, b + 10], maybe) where the result is (x + 10, false). Nothing
   is called loose, though `no` would always do, and the truths' universe is complete. README.md's
   rule for an answer that allows no tuple covers this, but here no part is really empty.
3. **Eight bytes can't be an answer's parts.** `Pair` refuses eight domains of 256 values, even with
   two summaries each, and says that "the inputs" have too many combinations. README.md gives that
   limit, but also says that the parts' costs add up, and don't multiply.
4. **A wide output universe is slow.** Multiplying two bytes, with 258 summaries each (the constants,
   everything and nothing), took 36 s with the default budget. The outputs were 65,536 values and
   three summaries, and the answer was always the widest. README.md names that cost, and advises a
   wider domain for the outputs.

### What I tried
All of it was from a separate program that added the package with `stet add`. Apart from the above,
I found nothing wrong.
- Both of README.md's examples, as they're written, and checks with the default budget inside a test.
- `stet release` and `stet prove deps` in that program, with six inputs, and with Texts, Sets, Maps,
  bytes, optionals and a recursive variant as values or summaries.
- Every budget from 0 to just past the whole cost, for 3,000 random pairs of domains, which is 433,394
  checks with no escape. Each spent exactly its budget or the whole cost, and was complete just when
  the budget covered safety. From there up, each was right about having tried every vaguer input.
- Times for boxes over 16 × 16 points, strided ranges over 128 values, and all the ranges of a byte.
  The checks took 0.2 s for a sample, and 13 s and 34 s in full, and all gave the expected report.
- Memory for samples of 20 and 40 million calls, which stayed under 10 bytes for each call.
