# Notes

## Open questions about the spec
None.

## Rules that must always hold
README.md defines *tighter*, a *vaguer input* and the *safety cost*.

1. Every escape that I'm shown is real, even a simplified one. My operation gives the answer shown
   for the summaries shown, and that answer rules out a real result of inputs inside them. In a
   narrowing, that result is an input that can have the outcome. In a union, it's a value that either
   side holds.
2. I'm only told that a check is safe if every combination was checked in full, and each answer holds
   all its real results. In a narrowing, both outcomes also have to occur.
3. An answer is only called loose if one of my summaries is strictly tighter, in at least one part.
   The tighter answer that I'm offered holds every real result, in all its parts at once.
4. Looseness alone never fails the check.
5. I'm only told that a vaguer input gave a sharper output if it did, and that every vaguer input was
   tried if it was.
6. My operation is never called more often than the budget allows.
7. If my budget covers the safety cost, every combination is checked in full, and every unsafe answer
   is reported.
8. Simplifying never changes the verdict, or the number of escapes. If my budget is at least ten calls
   for each input, a sample's first escape is simplified in full.

## Other rules
- A value or a summary that's listed twice is tried twice and counted twice, and so is a value that
  both sides of a union hold. An outcome that a condition lists twice counts once.
- If a combination has no real results, any strictly tighter summary makes its answer loose.
- If the author's order isn't transitive, a reversal may be more than one step vaguer.
- If one part of a vaguer input's answer is empty, it can be strictly sharper though another part
  gained values.
- A combination that the budget cut short can still have an escape or a reversal.
- A sample can have tried every vaguer input, and any budget has if nothing is vaguer than anything
  else.
- Inputs are refused if any Pair inside them has 2^63 or more combinations, even beside an input
  that has none.
- A union is refused if its side has 2^62 or more values, or it has 2^63 or more pairs of summaries.
- A union that's checked in full names the first lost value on its left side, or else on its right.
- Of a narrowing's two findings for the same summaries, the one when true comes first.
- A sample or an unsafe narrowing never says that the condition was never true, or false.
