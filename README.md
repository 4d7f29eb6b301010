# soundness
Query planners and program analyzers compute with summaries, such as ranges, signs or bounding boxes, that stand for sets of possible values. One summary that's too narrow makes them wrong. This package checks that an operation on summaries never excludes a real result, and measures how much precision it gives away.

Add it with `stet add DIR you/soundness`, where DIR is this folder. Then give it a small universe of values, your summaries, a membership test and the operation in both forms:

```stet
import you/soundness { Domain, Pair, check }

type Sign = negative | zero | positive | unknown

fn holds(sign: Sign, value: Int) -> Bool {
  match sign {
    :negative => value < 0
    :zero => value == 0
    :positive => value > 0
    :unknown => true
  }
}

fn add_signs(a: Sign, b: Sign) -> Sign { if a == b { a } else { :unknown } }

test "adding signs never excludes a real sum" {
  signs = Domain<Int, Sign>.new([-2, -1, 0, 1, 2], Sign.all, holds)
  report = check(Pair(signs, signs), signs, ((x, y)) => [x + y], ((a, b)) => add_signs(a, b))
  expect report.verdict() == :safe

  // It's safe, but it could be sharper.
  expect "{report.loose[0]}"
    == "(zero, negative) gives unknown, but negative would do, which rules out 0"
}
```

demo/main.stet is a whole program, which finds the flaws in some operations on ranges, in a narrowing and in a union.

## Checking an operation
`check(inputs, outputs, real, summarized, budget: 1_000_000, seed: 0)`

- `inputs` is a `Domain` for one input, `Pair(a, b)` for two, `Pair(a, Pair(b, c))` for three, and so on. They can be of different kinds, and so can `outputs`, which pairs and nests in the same way. If the inputs have 2^63 or more combinations of values or of summaries, the check fails with `TooManyCombinations` before it calls your operation. The outputs have no such limit.
- `real` returns a list of the possible results. That's usually one, but it can be several, or `[]` for a division by zero. A result needn't be in the universe, and an answer needn't be a supplied summary.
- `budget` limits the calls of `real` and `summarized`, added together. It's spent on safety first, and `seed` chooses what to try when it can't cover everything.

Both forms have to give the same output whenever they get the same input. A panic in your code isn't caught.

## Answers with several parts
If `outputs` is a `Pair`, results and answers are tuples, as in `check(ranges, Pair(ranges, truths), x => [(x, x == 0)], a => (a, :maybe))`. Each part is judged by its own domain. An answer *allows* each tuple of the universes' values that it holds.
- A result escapes if any part does. That answer is then not loose, and none of it counts toward precision.
- A safe answer is loose if some part has a tighter supplied summary that holds that part of every real result. Its one finding replaces each such part with its tightest, and leaves the others as you gave them. Its `surplus` is the sum of the parts'.
- An answer that allows no tuple is never loose, and adds nothing to precision.
- There's a reversal if a vaguer input's answer rules out a tuple that was allowed. It's strictly sharper if it allows no new tuple, and each part that lost values is tighter.
- A finding names the first tuple that's ruled out, in your lists' order, with the leftmost part changing slowest.
- Precision counts the parts' values added together, and the text gives each part's share too: `precision lost: 18.2% (by part: 0.0%, 33.3%)`.

## Checking a narrowing
At `if x < y` or `WHERE x < y`, an analyzer narrows both summaries for each branch:

```stet
import you/soundness { Domain, Pair, check_narrowing }

data Range { low: Int, high: Int }

fn holds(range: Range, value: Int) -> Bool { range.low <= value <= range.high }

// What's known of x and y in each branch of `if x < y`.
fn narrow_less(given: (Range, Range), outcome: Bool) -> (Range, Range) {
  (x, y) = given
  if outcome {
    (Range { ..x, high: min(x.high, y.high - 1) }, Range { ..y, low: max(y.low, x.low + 1) })
  } else {
    (Range { ..x, low: max(x.low, y.low) }, Range { ..y, high: min(y.high, x.high) })
  }
}

test "neither branch of x < y drops an input that can take it" {
  values = [0, 1, 2]
  var summaries = values.flat_map(low => values[low..].map(high => Range { low, high }))

  // Supply a summary that holds nothing, so that an overlooked impossible branch is called loose.
  summaries.push(Range { low: 1, high: 0 })
  ranges = Domain<Int, Range>.new(values, summaries, holds)
  report = check_narrowing(Pair(ranges, ranges), ((x, y)) => [x < y], narrow_less)
  expect report.verdict() == :safe and report.loose.is_empty()
}
```

`check_narrowing(inputs, condition, narrow, budget: 1_000_000, seed: 0)`

- `condition` lists the outcomes that real inputs can have: `[true]`, `[false]`, both, or `[]` for a comparison with SQL's NULL.
- `narrow` takes the summaries and an outcome, and returns narrowed summaries. Those have to hold each real input inside the given summaries that can have that outcome. These inputs are the real results, and the outputs are the inputs' own domains.
- Each combination of summaries counts as two, one for each outcome, so the safety cost doubles, and the call fails if there are 2^62 combinations or more. Both share the budget and the report. A vaguer input keeps its outcome, and a sample favors neither.

**Supply a summary that holds nothing.** An answer is only loose beside a tighter summary of yours. Without an empty one, returning `([2, 2], [0, 0])` as it came when x < y is true goes unreported, though that branch is impossible.

You get a `NarrowingReport`, which has the fields and methods of the report below. Each finding also has its `outcome`, and an escape has that in place of a `result`:

```
([0, 1], [0, 0]) when false gives ([1, 1], [0, 0]), but (0, 0) really gives false
```

A narrowing is only `:safe` if both outcomes occurred. If a complete check with no escape saw just one, it's `:inconclusive`, and the text's second line is `the condition was never true`, or `false`.

## Checking a union
Where two branches meet, an analyzer takes the union of their summaries:

```stet
import you/soundness { Domain, check_union }

data Range { low: Int, high: Int }

const empty = Range { low: 1, high: 0 }

fn holds(range: Range, value: Int) -> Bool { range.low <= value <= range.high }

fn union(a: Range, b: Range) -> Range {
  if a == empty { return b }
  if b == empty { return a }
  Range { low: min(a.low, b.low), high: max(a.high, b.high) }
}

test "a union keeps every value of either side" {
  values = [0, 1, 2]
  summaries = values.flat_map(low => values[low..].map(high => Range { low, high }))
  ranges = Domain<Int, Range>.new(values, summaries + [empty], holds)
  report = check_union(ranges, union)
  expect report.verdict() == :safe and report.loose.is_empty()
}
```

`check_union(side, union, budget: 1_000_000, seed: 0)`

- `side` is the domain of both sides and of the answer. It can be a `Pair`, for summaries with several parts.
- The real results are the values that either side holds, even if the other holds none, so there's no real form to write. If no summary holds a value, the check is `:inconclusive`.
- Each value of each side counts as one real input, and takes one call of the budget. For n summaries with m members in all, the safety cost is n × n + 2 × n × m. The 136 ranges over 16 values and an empty one have 816 members, so theirs is 242,353.

You get a `UnionReport`, which has the fields and methods of the report below. An escape has the two `summaries`, the `answer` and a `lost` value:

```
([1, 0], [2, 2]) gives [1, 0], which loses 2
```

**Don't use `check` with `[x, y]` as the real results.** It takes a value from both sides at once, so it has nothing to try if one side holds none. That's right for an addition. But a union that wrongly gives nothing there would be called safe, and the right one loose.

## Choosing a budget
A check has two parts:
- **Safety** takes one call for each combination of summaries, plus one for each of its real inputs. That total is the *safety cost*. It finds the escapes, the loose answers and the precision lost.
- **The search for reversals** takes one call for each *vaguer input* of each combination, which is the same combination with one input a step vaguer. A summary is a step vaguer than a tighter one if no supplied summary lies between them.

For example, there are 153 ranges over 17 values, with 969 members and 272 steps to a vaguer range in all. For a `Pair` of them, the safety cost is 153 × 153 + 969 × 969 = 962,370, and the vaguer inputs take 2 × 153 × 272 = 83,232 more.

| If the budget covers | You get |
|-|-|
| Both parts | Every finding, whatever the seed. |
| Safety, but not every vaguer input | The verdict, escapes, loose answers and precision lost of an unlimited budget, in the same order, whatever the seed. The calls that are left go to vaguer inputs that the seed chooses, so reversals may be missed. |
| Less than the safety cost | A sample that the seed chooses, which can be `:unsafe` but never `:safe`. Up to one call for each input is kept back for simplifying, vaguer inputs of the sampled combinations take at most a quarter of the budget, rounded down, and safety gets the rest. It favors no input, and no place in your lists. Any kind of finding may be missed. |

A combination is *checked in full* once the budget covers its answer and all its real inputs, even if its vaguer inputs weren't tried. Only then can it be loose, or count toward precision. It stops at its first escape, and the calls that this saves are only spent on simplifying.

## A sample's first escape is simplified
A sample's escapes have whatever summaries happened to be drawn. So each kind of check tightens those of the first one, to show you which matter. If x − y wrongly gives [a − c, b − d] for ([a, b], [c, d]), a sample might draw the first line here, and you'd get the second:

```
([23, 25], [35, 59]) gives [-12, -34], but (25, 50) really gives -25
([25, 25], [35, 59]) gives [-10, -34], but (25, 50) really gives -25
```

The left range's width didn't matter, and the right one's did.
- Each input is taken once, from left to right whatever the nesting. Of your summaries that are tighter and still hold its real value, the one with the fewest values is tried, or the first that you supplied if there's a tie.
- A union's inputs are its two sides, or each of their parts. The real value of a side is the lost value if it holds that, and otherwise the first that it holds. A side that holds none stays as it is.
- If the same result escapes the new answer, that summary and answer are kept. Otherwise the input stays as it was, and no other summary is tried for it.
- The simplified escape replaces the drawn one, in `escapes` and in the text. It has the same real inputs, result and outcome, and stays first even if it repeats a later escape.
- The rest of the report doesn't change, and a check that covers every combination in full isn't simplified.

**Simplifying keeps to the budget.** Each summary that's tried takes one call of the summary form.
- If the budget is **at least ten calls for each input**, such as 20 for a `Pair`, a sample keeps back one call for each, and its first escape is always simplified in full. Those calls go unspent if there's nothing to try.
- With a smaller budget, simplifying only gets the calls that the sample saved by stopping at its escapes. If they run out, the remaining inputs stay as they were drawn, and the report doesn't say so.

## The report
| | |
|-|-|
| `verdict()` | `:unsafe` if a result escaped. `:safe` if none did and every combination was checked in full. `:inconclusive` if the budget was less than the safety cost, or there were no real results to compare. |
| `escapes` | For each combination whose answer is too narrow, real `inputs` inside their `summaries`, and a real `result` outside the `answer`. In a sample, the first is simplified. |
| `loose` | Each safe `answer` for which a supplied summary, `tighter`, would do. That's the one that holds the fewest values, or the first that you supplied if there's a tie. |
| `reversals` | Each case where making one input a step `vaguer` gave an answer that rules out a value, `dropped`, which was allowed before. |
| `precision_lost()` | The share of the values in the safe answers that tighter summaries would have ruled out, from 0 to 1. |
| `precision_lost_by_part()` | A list of that share for each part, from left to right whatever the nesting. Both are none if there was nothing to measure. |
| `combinations_checked` | How many of the `combinations` were checked in full. |
| `tried_every_vaguer_input` | Whether every vaguer input of every combination was tried. If it's false, an empty `reversals` doesn't mean that there are none. |
| `describe()` | The verdict, totals and first three findings of each kind, as text. If every combination was checked in full but some vaguer input wasn't tried, its last line is `not every vaguer input was tried`. |

Loose answers and reversals never fail the check. Findings for the combinations that need the fewest calls come first, so the simplest tend to be at the top.

## Choosing a universe
The package only knows the values that you list, so `:safe` says nothing about other inputs. Include the awkward ones, such as zero and the ends of your type.

A loose answer only speaks for those inputs too. Among the values -1 to 1, one positive number minus another is always 0, so a report says that `zero` would do. Before you adopt a tighter summary, see that it's right for other inputs too.

Summaries are compared by which of those values they hold, which has three consequences:
- Looseness and reversals outside the output's universe aren't seen. To find them, pass a wider domain as `outputs`, as the demo does.
- Among the values -1 to 1, [0, infinity) looks tighter than [-1, 1]. If your summaries reach beyond the universe, pass your own order as well, as in `Domain.new(values, summaries, holds, is_within)`. A summary is then only tighter than another if `is_within(narrow, wide)` agrees.
- If many summaries hold the same values, each has many that are a step vaguer. Trying them all can take far more calls than safety does, so list values that tell your summaries apart.

## Time and memory
These times are for a simple operation, in an optimized build.
- A million calls take 0.1 to 0.2 s. That covers every pair of ranges over 16 values, or their safety over 17.
- Each answer is also compared with the output's values and summaries, outside the budget. With 25,000 output ranges, the check over 16 values takes 2 s.
- The order of your values matters little. The identity on 4,096 upper bounds takes about a second, whether they're listed upward, downward or shuffled.
- Each part of an answer is compared with its own domain, so the parts' costs add up, and don't multiply.
- A union of every two ranges over 48 values takes 53 million calls, and a few seconds.
- Narrowing every pair of ranges over 32 values by x < y takes 74 million calls, and 4 s.
- `Domain.new` is outside the budget too, and compares every pair of summaries. That takes 0.1 s for 5,000 ranges, and a few seconds for the 32,896 of a byte, however few the values are.
- A domain keeps each summary's steps to a vaguer one. With your own order, and thousands of summaries that hold the same values, that can take hundreds of megabytes.
- A check keeps a list of the combinations that it will try, and the real results of one at a time. With Ints as the results, that's typically 8 to 40 bytes for each call, besides the findings.

## What's proved
Here one summary is *tighter* than another if it holds a strict subset of the other's values in the universe, and your `is_within` agrees, if you gave one.

For `check`, `check_narrowing` and `check_union`:
- The verdict is `:unsafe` exactly when there's an escape. `verdict()` doesn't look at loose answers or reversals.
- Your functions, added together, are never called more often than the budget allows. That includes the calls that simplify an escape.
- An answer is only called loose if a supplied summary is tighter and holds every real result. With several parts, `tighter` replaces one or more parts with tighter supplied summaries, keeps the others, and holds every real result.
- Simplifying changes only the first escape's summaries and answer, so it keeps the verdict and the number of escapes. It changes nothing if every combination was checked in full. Which summaries it tries and keeps is only tested.

For `check` and `check_narrowing`:
- Every reversal is real: just one input differs, that input is vaguer, and the new answer rules out a value that the original answer allows. In a narrowing, both answers are for the same outcome.

For `check`:
- If the verdict is `:safe`, no real result escapes, for any combination of your summaries and any of the universe's values inside them.
- Every escape is real, even a simplified one: its inputs are inside the summaries shown, your operation gives the result and the answer shown, and the result is outside the answer.

For `check_narrowing`:
- If the verdict is `:safe`, each outcome occurs for some real input inside your summaries, and neither branch drops a real input that can take it.
- Every escape is real, even a simplified one: its inputs are inside the summaries shown, can have that outcome, and are outside the narrowed summaries.

For `check_union`:
- If the verdict is `:safe`, the answer for each two of your summaries holds every value of the universe that either of them holds.
- Every escape is real, even a simplified one: the lost value is inside one of the two summaries shown, your union gives the answer shown, and the value is outside it.

These are proved for `check` alone. The other two call it, but that they carry over is only tested, as are a union's reversals:
- Whether a check is refused depends on its inputs alone, and your operation isn't called if it is. Just where the limit lies is only tested.
- With at least ten calls for each input, a sample has a call left for each when it starts to simplify.
- If the budget covers the safety cost, every combination is checked in full, and each unsafe answer has an escape in the report.
- With less than the safety cost, at most a quarter of the budget is set aside for vaguer inputs.
- If a report says that it tried every vaguer input, it misses no reversal among the vaguer inputs that `Domain.new` found. That it finds them all is only tested.
- A reversal `is_strictly_sharper` exactly when the new answer is tighter than the original. With several parts, that means that it allows no new tuple, and each part that lost values is tighter.

### Where the proofs stop
- They're for calls that return, so they don't rule out a panic, or a call that takes very long.
- They cover the demo's types, and Ints as the values and summaries with any membership test, order and operation (proved.stet). Other types, and nestings other than these, run the same code but have no proof of their own:
  - `check` with one output, and the inputs `a`, `Pair(a, b)`, `Pair(a, Pair(b, c))` or `Pair(Pair(a, b), Pair(c, d))`.
  - `check` with one input and a `Pair` of outputs.
  - `check_narrowing` with `a` or `Pair(a, b)`.
  - `check_union` with one domain.
- They would still hold if a check called nothing loose, tried no vaguer input, simplified nothing, and said `:inconclusive` where it should say `:safe`. Only tests rule those out.

## What's only tested
A plain model (tests/model.tests) is compared with `check` on random operations of one to four inputs. Their lists may have repeats, and their `is_within` may be absent, right or mistaken. It shows that:
- With less than the safety cost, a check is never complete or `:safe`.
- From the safety cost up, the budget and the seed only change the search for reversals, which gets every call that's left. Once that's covered too, the report doesn't depend on the seed.
- A complete check misses no loose answer and has the right counts, and one that tried every vaguer input misses no one-step reversal.
- A loose answer names the tightest summary, and the first that was supplied if there's a tie, and has the right `surplus`.
- A finding's input summaries and real inputs come from your lists.
- A sample's first escape is simplified by the rules above, with just the calls that they need, and only stops short if the whole budget is spent. From ten calls for each input, it never does.

Another model (tests/tuples.tests) lists every tuple. It's compared with random operations whose answers have four parts, in two nestings, and with random narrowings of three inputs. It shows that a complete check has the right verdict and misses no finding, and that the tightest parts, the tuple that's named, the `surplus` and each part's share are right.

A third (tests/union_model.tests) is compared with random unions, many with an empty summary. It shows that a complete check has the right verdict and precision and misses no finding, and that a sample's findings are true.

Examples cover sampling and the seed, simplifying in a narrowing, in a union or with several parts, that a sample with no escape spends all of its budget that it doesn't keep back and favors no input, outcome or place in your lists, what an incomplete report holds, `precision_lost()`, the order of findings, the defaults, the text, five inputs, the work that's outside the budget, and just when a check is refused. A program (large/main.stet) checks a narrowing over 32 values and a union over 48, and times some large domains.

## What's checked at run time
Each check makes sure that its inputs' combinations can be numbered. Some of the package's own indexes and arithmetic are checked as they run, and would panic if they were wrong.
