# soundness
Query planners and program analyzers compute with *summaries*, such as ranges, signs or bounding boxes, that stand for sets of possible values. One summary that's too narrow makes them wrong. This Stet package checks that an operation on summaries never excludes a real result, and measures how much precision it gives away.

You give it a small *universe* of values, your summaries, a membership test, and the operation in both its real and its summary form. It tries them on every combination of summaries that its budget of calls allows, and reports three kinds of finding:
- An *escape* is a real result that's outside your answer. It makes the operation unsafe.
- A *loose* answer is safe, but one of your summaries is tighter and would do.
- A *reversal* is a case where a vaguer input gave a sharper output.

## Try it
In the folder that holds this one, which is taken to be named soundness, make a program and add the package to it:

```sh
stet new signs tool empty
cd signs
stet add ../soundness you/soundness
```

Replace src/main.stet with this, which checks a rule for adding signs:

```stet
import you/soundness { Domain, Pair, check }

type Sign = negative | zero | positive | unknown

fn holds(sign: Sign, value: Int) -> Bool {
  match sign {
    :negative => value < 0
    :zero => value == 0
    :positive => value > 0
    :unknown => true
  }
}

fn add_signs(a: Sign, b: Sign) -> Sign {
  if a == b { a } else { :unknown }
}

fn main() {
  signs = Domain<Int, Sign>.new([-2, -1, 0, 1, 2], Sign.all, holds)
  sums = check(Pair(signs, signs), signs, ((x, y)) => [x + y], ((a, b)) => add_signs(a, b))
  Console.print(sums.describe(examples: 1))

  // The same rule is wrong for subtraction.
  differences = check(Pair(signs, signs), signs, ((x, y)) => [x - y], ((a, b)) => add_signs(a, b))
  Console.print(differences.describe(examples: 1))
}
```

Now `stet run` prints two reports:

```text
safe: checked 16 of 16 combinations in full
loose answers: 4
  (zero, negative) gives unknown, but negative would do, which rules out 0
precision lost: 17.1%
unsafe: checked 16 of 16 combinations in full
escaped results: 2
  (negative, negative) gives negative, but (-2, -2) really gives 0
loose answers: 6
  (zero, negative) gives unknown, but positive would do, which rules out -2
precision lost: 27.3%
```

The rule is safe for addition, though it could be sharper. It's unsafe for subtraction, and the report gives two numbers that show it. In a test, write `expect sums.verdict() == :safe`.

Besides `check`, there's `check_narrowing` for the branches of a condition, and `check_union` for where branches meet. To see all three find flaws in operations on ranges, run `stet run demo/main.stet` in this folder.

## What's proved
One summary is *tighter* than another if it holds a strict subset of the other's values in the universe, and your own order agrees, if you gave one. These are proved for all three kinds of check:
- **Safe means that nothing escapes.** If the verdict is `:safe`, your answer for every combination of your summaries holds every real result of the universe's values inside them. In a narrowing, both outcomes also occur.
- **Every escape is real,** even a simplified one. Your operation gives the answer shown for the summaries shown, and that answer rules out a real result of values inside them.
- **Only an escape fails a check.** The verdict is `:unsafe` exactly when there's one.
- **A loose answer really is loose.** The answer that's offered holds every real result. It replaces one or more parts of yours with tighter summaries that you supplied, and keeps any others.
- **The budget is kept.** Your functions, added together, are never called more often than it allows.
- **Simplifying an escape changes nothing else.** It only changes the first escape's summaries and answer, and only in a sample.

These are proved for `check`. The other two run the same steps, but that these carry over is only tested, except where it says so:
- **Every reversal is real.** Just one input differs, that input is vaguer, and the new answer rules out a value that the first one allows. That's proved for a narrowing too, where both answers are for the same outcome. A reversal is marked as strictly sharper exactly when the new answer allows nothing new, and each part that lost values is tighter.
- **A budget that covers the safety cost misses no unsafe answer,** and checks every combination in full.
- **A report that tried every vaguer input misses no reversal** among those that `Domain.new` kept. It's proved that `Domain.new` finds exactly the summaries that are vaguer than each one. That it keeps all of those that are one step away is only tested.
- **A sample keeps to its shares.** It sets aside at most a quarter of the budget for vaguer inputs. With at least ten calls for each input, it has a call left for each when it starts to simplify.
- **Only the inputs decide whether a check is refused,** and your operation isn't called if it is.

The proofs stop in three places:
- They're for calls that return, so they don't rule out a panic, or a call that takes very long. Some of the package's own indexes and arithmetic are checked as they run, and would panic if they were wrong.
- They cover the demo's types, and Ints with any membership test, order and operation (proved.stet). For Ints, `check` is covered with one output and the inputs `a`, `Pair(a, b)`, `Pair(a, Pair(b, c))` or `Pair(Pair(a, b), Pair(c, d))`, and with one input and a `Pair` of outputs. A narrowing is covered with `a` or `Pair(a, b)`, and a union with one domain. Other types and nestings run the same code, but have no proof of their own.
- They would still hold if a check called nothing loose, tried no vaguer input, simplified nothing, and said `:inconclusive` where it should say `:safe`. Only tests rule those out.

## What's only tested
The slow, plain models in tests/models are compared with random operations of one to four inputs, with answers of four parts, and with random narrowings and unions. Their lists may have repeats, and their order may be absent, right or mistaken. They show that:
- A complete check has the right verdict, counts and precision, and misses no loose answer. One that tried every vaguer input misses no one-step reversal.
- A finding's input summaries and real inputs come from your lists. A loose answer names the tightest summary, and has the right `surplus`.
- With less than the safety cost, a check is never complete or `:safe`. From there up, an operation's budget and seed only change the search for reversals, which gets every call that's left.
- An operation's first escape is simplified by the rules below, with just the calls that they need.

Examples test the rest, and each subject has a file in tests/:
- A sample with no escape spends all that it doesn't keep back, and favors no input, outcome or place in your lists.
- A narrowing, a union or an answer with several parts is simplified by the same rules.
- A check is refused just at its limit.
- The text, the defaults and the order of findings are as given here.
- The work that's outside the budget stays small. Scripts also run the largest cases (large/main.stet), and the examples on this page.

## What a check can't see
A check only knows the values and summaries that you list, so choose them with care.
- **`:safe` says nothing about other inputs.** Include the awkward values, such as zero and the ends of your type.
- **A listed value that no summary holds is never tried,** so adding an awkward value isn't enough. With the values -2 to 2 and only the ranges within 0 to 2, an absolute value that returns its input is called safe.
- **A loose answer only speaks for your values.** Among -1 to 1, one positive number minus another is always 0, so a report says that `zero` would do. Before you adopt a tighter summary, see that it's right for other inputs too.
- **Looseness and reversals outside the output's universe aren't seen.** To find them, pass a wider domain as `outputs`, as the demo does.
- **If one part of an answer lies wholly outside its universe, the other parts' looseness isn't seen.** With ranges over 0 to 2 as the first part, `([10, 12], maybe)` isn't called loose, even if `no` would do.
- **A summary that reaches beyond the universe can look tighter than it is.** Among -1 to 1, [0, infinity) looks tighter than [-1, 1]. So pass your own order as well, as in `Domain.new(values, summaries, holds, is_within)`. A summary is then only tighter if `is_within(narrow, wide)` agrees.
- **An overlooked impossible branch is only seen if you supply a summary that holds nothing.** Without one, a narrowing that returns `([2, 2], [0, 0])` as it came when x < y is true isn't called loose.

## Checking an operation
`check(inputs, outputs, real, summarized, budget: 1_000_000, seed: 0)`

- `inputs` is a `Domain` for one input, `Pair(a, b)` for two, `Pair(a, Pair(b, c))` for three, and so on. They can be of different kinds, and `outputs` pairs and nests in the same way.
- `real` returns a list of the possible results. That's usually one, but it can be several, or `[]` for a division by zero. A result needn't be in the universe, and an answer needn't be a supplied summary.
- Both forms have to give the same output whenever they get the same input. A panic in your code isn't caught.
- If the inputs have 2^63 or more combinations of values or of summaries, the check fails with `TooManyCombinations`. The outputs have no such limit.

### The report
| Name | What it gives |
|-|-|
| `verdict()` | It's `:unsafe` if a result escaped. Otherwise it's `:safe`, unless the budget was less than the safety cost or there were no real results to compare, which makes it `:inconclusive`. |
| `escapes` | Each answer that's too narrow has one, with real `inputs` inside their `summaries`, and a real `result` outside the `answer`. |
| `loose` | Each is a safe `answer` for which a supplied summary, `tighter`, would do. That's the one that holds the fewest values, or the first that you supplied if there's a tie. |
| `reversals` | In each, making one input a step `vaguer` gave an answer that rules out a value, `dropped`, which was allowed before. |
| `precision_lost()` | This is the share of the values in the safe answers that tighter summaries would have ruled out, from 0 to 1. It's none if there was nothing to measure. |
| `precision_lost_by_part()` | This lists that share for each part, from left to right whatever the nesting, or is none too. |
| `combinations_checked` | This counts the `combinations` that were checked in full. |
| `tried_every_vaguer_input` | If this is false, an empty `reversals` doesn't mean that there are none. |
| `describe(examples: 3)` | This gives the verdict, the totals and the first few findings of each kind. If every combination was checked in full but some vaguer input wasn't tried, it ends with `not every vaguer input was tried`. |

Findings for the combinations that need the fewest calls come first, so the simplest tend to be at the top.

### Answers with several parts
If `outputs` is a `Pair`, results and answers are tuples, and each part is judged by its own domain. An answer *allows* each tuple of the universes' values that it holds.
- A result escapes if any part does. That answer is then not loose, and none of it counts toward precision.
- A safe answer is loose if any part is. Its one finding replaces each loose part with its tightest, and its `surplus` is the sum of theirs.
- An answer that allows no tuple is never loose, and adds nothing to precision.
- There's a reversal if a vaguer input's answer rules out a tuple that was allowed.
- A finding names the first tuple that's ruled out, in your lists' order, with the leftmost part changing slowest.
- Precision counts the parts' values added together, and the text gives each part's share too, as in `precision lost: 18.2% (by part: 0.0%, 33.3%)`.

## Checking a narrowing
At `if x < y` or `WHERE x < y`, an analyzer narrows both summaries for each branch. To try this example or the next, save it in the same project as src/example.tests, and run `stet test`.

```stet
import you/soundness { Domain, Pair, check_narrowing }

data Range { low: Int, high: Int }

fn holds(range: Range, value: Int) -> Bool { range.low <= value <= range.high }

// What's known of x and y in each branch of `if x < y`.
fn narrow_less(given: (Range, Range), outcome: Bool) -> (Range, Range) {
  (x, y) = given
  if outcome {
    (Range { ..x, high: min(x.high, y.high - 1) }, Range { ..y, low: max(y.low, x.low + 1) })
  } else {
    (Range { ..x, low: max(x.low, y.low) }, Range { ..y, high: min(y.high, x.high) })
  }
}

test "neither branch of x < y drops an input that can take it" {
  values = [0, 1, 2]
  var summaries = values.flat_map(low => values[low..].map(high => Range { low, high }))

  // Supply a summary that holds nothing, so that an overlooked impossible branch is called loose.
  summaries.push(Range { low: 1, high: 0 })
  ranges = Domain<Int, Range>.new(values, summaries, holds)
  report = check_narrowing(Pair(ranges, ranges), ((x, y)) => [x < y], narrow_less)
  expect report.verdict() == :safe and report.loose.is_empty()
}
```

`check_narrowing(inputs, condition, narrow, budget: 1_000_000, seed: 0)`

- `condition` lists the outcomes that real inputs can have: `[true]`, `[false]`, both, or `[]` for a comparison with SQL's NULL.
- `narrow` takes the summaries and an outcome, and returns narrowed summaries. The real results that those have to hold are the inputs that can have that outcome.
- Each combination of summaries counts as two, one for each outcome. So the safety cost doubles, and the check is refused from 2^62 combinations. A vaguer input keeps its outcome.
- If a complete check with no escape saw just one outcome, it's `:inconclusive`, and the text's second line is `the condition was never true`, or `false`.

You get a `NarrowingReport`, in which each finding also has its `outcome`. An escape has that in place of a `result`:

```
([0, 1], [0, 0]) when false gives ([1, 1], [0, 0]), but (0, 0) really gives false
```

## Checking a union
Where two branches meet, an analyzer takes the union of their summaries:

```stet
import you/soundness { Domain, check_union }

data Range { low: Int, high: Int }

const empty = Range { low: 1, high: 0 }

fn holds(range: Range, value: Int) -> Bool { range.low <= value <= range.high }

fn union(a: Range, b: Range) -> Range {
  if a == empty { return b }
  if b == empty { return a }
  Range { low: min(a.low, b.low), high: max(a.high, b.high) }
}

test "a union keeps every value of either side" {
  values = [0, 1, 2]
  summaries = values.flat_map(low => values[low..].map(high => Range { low, high }))
  ranges = Domain<Int, Range>.new(values, summaries + [empty], holds)
  report = check_union(ranges, union)
  expect report.verdict() == :safe and report.loose.is_empty()
}
```

`check_union(side, union, budget: 1_000_000, seed: 0)`

- `side` is the domain of both sides and of the answer. It can be a `Pair`, for summaries with several parts.
- The real results are the values that either side holds, even if the other holds none. If no summary holds a value, the check is `:inconclusive`.
- Each value of each side counts as one real input, and takes one call. For n summaries with m members in all, the safety cost is n × n + 2 × n × m.

You get a `UnionReport`, in which an escape has the two `summaries`, the `answer` and a `lost` value:

```
([1, 0], [2, 2]) gives [1, 0], which loses 2
```

**Don't check a union by giving `check` the real results `[x, y]`.** That takes a value from both sides at once, so it has nothing to try if one side holds none. A union that wrongly gives nothing there would be called safe, and the right one loose.

## The budget
`budget` limits the calls of both forms, added together. They go to two jobs:
- **Safety** takes one call for each combination of summaries, plus one for each of its real inputs. That total is the *safety cost*. It finds the escapes, the loose answers and the precision lost.
- **The search for reversals** takes one call for each *vaguer input* of each combination, which is the same combination with one input a step vaguer. A summary is a step vaguer than a tighter one if no supplied summary lies between them.

For example, there are 153 ranges over 17 values, with 969 members and 272 steps in all. For a `Pair` of them, the safety cost is 153 × 153 + 969 × 969 = 962,370, and the vaguer inputs take 2 × 153 × 272 = 83,232 more. If many summaries hold the same values, the search can take far more calls than safety, so list values that tell your summaries apart.

- **If the budget covers both jobs,** you get every finding, whatever the seed.
- **If it only covers safety,** you get the verdict, escapes, loose answers and precision of an unlimited budget, in the same order. The calls that are left go to vaguer inputs that `seed` chooses, so reversals may be missed.
- **If it's less than the safety cost,** you get a *sample* that `seed` chooses, which can be `:unsafe` but never `:safe`, and may miss any kind of finding. Vaguer inputs take at most a quarter of the budget, rounded down, and safety gets the rest of what isn't kept back for simplifying.

A combination is *checked in full* once the budget covers its answer and all its real inputs, even if its vaguer inputs weren't tried. Only then can it be loose, or count toward precision. It stops at its first escape, and the calls that this saves are only spent on simplifying.

### A sample's first escape is simplified
A sample's escapes have whatever summaries happened to be drawn, so a check tightens those of the first one, to show which matter. If x − y wrongly gives [a − c, b − d] for ([a, b], [c, d]), a sample might draw the first line here. You'd get the second, which shows that only the right range's width matters:

```
([23, 25], [35, 59]) gives [-12, -34], but (25, 50) really gives -25
([25, 25], [35, 59]) gives [-10, -34], but (25, 50) really gives -25
```

- Each input is taken once, from left to right. Of your tighter summaries that hold its real value, the one with the fewest values is tried, or the first that you supplied if there's a tie. It's kept, with the new answer, if the same result still escapes.
- A union's inputs are its two sides, or each of their parts. A side's real value is the lost value if it holds that, and otherwise the first that it holds. A side that holds none stays as it is.
- The simplified escape replaces the drawn one, and stays first even if it repeats a later escape.
- Each summary that's tried takes one call. If the budget is at least ten calls for each input, a sample keeps back one for each, which goes unspent if there's nothing to try.
- With a smaller budget, simplifying only gets the calls that escapes saved. If they run out, the remaining inputs stay as they were drawn, and the report doesn't say so.

## Time and memory
These are for a simple operation, in an optimized build.
- A million calls take 0.1 to 0.2 s. That covers every pair of ranges over 16 values, or their safety over 17.
- A union of every two ranges over 48 values takes 53 million calls, and a few seconds. Narrowing every pair over 32 values by x < y takes 74 million, and 4 s.
- Each answer is also compared with the output's values and summaries, outside the budget. With 25,000 output ranges, the check over 16 values takes 2 s. The costs of an answer's parts add up, and don't multiply.
- The order of your values matters little. The identity on 4,096 upper bounds takes about a second in any order.
- `Domain.new` is outside the budget too, and compares every pair of summaries. That takes 0.1 s for 5,000 ranges, and a few seconds for the 32,896 of a byte, however few the values are.
- A domain keeps each summary's steps to a vaguer one. With your own order, and thousands of summaries that hold the same values, that can take hundreds of megabytes.
- A check keeps a list of the combinations that it will try, and the real results of one at a time. With Ints as the results, that's typically 8 to 40 bytes for each call, besides the findings.
