# Notes

## Open questions about the spec
- **Does a vaguer input with a sharper output fail the check?** The spec only says that looseness
  doesn't. Here it doesn't either: only an escaped result fails.
- **What is a "sharper" output?** Here it's one that rules out a value which the narrower input's
  answer allows, even if it also allows others. Each finding says whether it's strictly sharper.
  Only inputs one step apart are compared, so an output that's strictly sharper two steps up may
  only show as findings that aren't. Comparing every pair would take many more calls.
- **How is "tighter" judged, given only a membership test?** By the values of the universe that each
  summary holds. That misjudges summaries that differ outside the universe, so the author may also
  supply her own order, which then has to agree.
- **What is "every real result"?** Those for the universe's inputs. A summary that's named as tighter
  may be unsafe for other inputs, even with the author's order.
- **What does the budget count?** Calls of the operation, in either form.
- **Should safety come first when the budget is short?** Here it doesn't: calls on vaguer inputs
  share the budget, so a check can be inconclusive, and miss an escape, when the budget would have
  covered every real input. The alternative is to look for reversals only with what's left over, so
  that a small sample would find none.

## Rules that must always hold
1. Every safety failure that I'm shown is real: its inputs are inside their summaries, and the
   operation gives a result for them that's outside the computed summary.
2. I'm only told that an operation is safe if every combination was compared and nothing escaped.
3. An answer is only called loose if one of my summaries is strictly tighter and still holds every
   real result.
4. Looseness alone never fails the check.
5. I'm only told that a vaguer input gave a sharper output if it did.
6. My operation is never called more often than the budget allows.

## Other rules
- An answer that a result escapes is never also called loose, and doesn't count toward precision.
- A combination that the budget cut short can have an escape or a reversal, but is never called loose,
  and doesn't count toward precision.
- After the call for its answer, such a combination splits its calls evenly between real inputs and
  vaguer ones, until either runs out. Real inputs get the odd call, and the seed chooses both kinds.
- If the author's order isn't transitive, a reversal may be more than one step vaguer.
- If a combination has no real results, any strictly tighter summary makes its answer loose.
- Of equally tight summaries, a loose answer names the one that was supplied first.
- Two summaries with the same members in the universe are neither tighter nor vaguer than each other.
- A value or a summary that's listed twice is tried twice and counted twice.
- A check that covers everything gives the same report whatever its seed.
