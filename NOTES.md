# Notes

## Open questions about the spec
None.

## Rules that must always hold
The *safety cost* is one call for each combination of summaries, plus one for each of its real inputs.
In a narrowing, each combination counts as two, one for each outcome. In a union, the real inputs are
the values of one side, and then those of the other.

1. Every safety failure that I'm shown is real: its inputs are inside their summaries, and the
   operation gives a result for them that's outside the computed summary.
2. I'm only told that an operation is safe if every combination was compared and nothing escaped.
3. An answer is only called loose if one of my summaries is strictly tighter and still holds every
   real result. With several parts, that's so of at least one part.
4. Looseness alone never fails the check.
5. I'm only told that a vaguer input gave a sharper output if it did.
6. My operation is never called more often than the budget allows.
7. If my budget covers the safety cost, every combination is checked in full, and every unsafe answer
   is reported.
8. I'm only told that every vaguer input was tried if it was.
9. I'm only told that a narrowing is safe if both outcomes occur, and neither branch drops a real
   input that can take it.
10. Each input that I'm told was dropped is inside the given summaries, can have that outcome, and is
    outside the narrowed ones.
11. A tighter answer that I'm offered holds every real result, in all its parts at once.
12. A simplified escape is real: its inputs are inside the summaries shown, my operation gives the
    answer shown for them, and the result is outside it.
13. Simplifying never changes the verdict, or the number of escapes.
14. If my budget is at least ten calls for each input, a sample's first escape is simplified in full.
15. I'm only told that a union is safe if each answer holds every value that either side holds.
16. Each value that I'm told a union lost is inside one of the two summaries shown, and outside its
    answer for them.

## Other rules
- A reversal never fails the check.
- An output is sharper if it rules out a value that the narrower input's answer allows. Only inputs
  one step apart are compared.
- Tighter is judged by the universe's values, and by the author's order if she gives one.
- "Every real result" means those for the universe's inputs.
- The budget counts calls of the operation, in either form.
- With at least the safety cost, the verdict, escapes, loose answers and precision lost are those of
  an unlimited budget, in the same order, whatever the seed. The rest of the budget goes to vaguer
  inputs, and the seed chooses among them if it's too little.
- With less, the check is a sample that the seed chooses, and is never safe. Vaguer inputs of the
  sampled combinations take at most a quarter of the budget, rounded down, and safety gets the rest.
- If its budget is at least ten calls for each input, a sample first keeps back one for each, to
  simplify with. They go unspent if there's nothing to try.
- A sample favors no input of the operation, and no place in the author's lists.
- The budget is shared out before any call, so the calls that an early escape saves are only spent on
  simplifying.
- A sample's first escape is simplified, and stays first. Each input is taken once, from left to
  right. Of the tighter summaries that hold its real value, the one with the fewest values is tried,
  or the first that was supplied on a tie. It's kept, with the new answer, if the same result escapes.
- Each summary that's tried takes one call, and an input with none to try takes no call. With
  fewer than ten calls for each input, the budget can run out, and the remaining inputs stay as they
  were drawn.
- A combination is checked in full once the budget covers its answer and all its real inputs. It can
  then be loose, and counts toward precision, even if its vaguer inputs weren't tried.
- A combination that the budget cut short can have an escape or a reversal, but is never called loose,
  and doesn't count toward precision.
- A report says whether every vaguer input of every combination was tried. That can be so in a
  sample too, and is so with any budget if nothing is vaguer than anything else.
- If every combination was checked in full but a vaguer input wasn't tried, `describe()` ends with
  `not every vaguer input was tried`.
- An answer that a result escapes is never also called loose, and doesn't count toward precision.
- If the author's order isn't transitive, a reversal may be more than one step vaguer.
- If a combination has no real results, any strictly tighter summary makes its answer loose.
- Of equally tight summaries, a loose answer names the one that was supplied first.
- Two summaries with the same members in the universe are neither tighter nor vaguer than each other.
- A value or a summary that's listed twice is tried twice and counted twice.
- A check that covers every real and vaguer input gives the same report whatever its seed.
- If one part of a vaguer input's answer is empty, it can be strictly sharper though another part
  gained values.
- Inputs are refused if any Pair inside them has 2^63 or more combinations, even beside an input
  that has none.
- A value that both sides of a union hold is tried twice, and counted twice.
- A union that's checked in full names the first lost value on its left side, or else on its right.
- A union is inconclusive if no summary holds a value.
- A union is refused if its side has 2^62 or more values, or it has 2^63 or more pairs of summaries.
- An outcome that a condition lists twice counts once.
- Of two findings for the same summaries, the one when true comes first.
- A sample or an unsafe narrowing never says that the condition was never true, or false.
