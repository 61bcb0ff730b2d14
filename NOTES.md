# Notes

## Open questions about the spec
- **Should a narrow word be scored on all of its inputs?** At 16 bits that would be quick and exact,
  but the spec says that final scores use samples that played no part in the search. So the search
  gets half of the trials that exist, and the final scores get the other half.
- **What about a costlier chain that only ties a cheaper one?** The spec allows listing it. It's
  left out, since nobody would choose it.
- **Does the budget cover the inverse?** It's taken to cover the mixer alone. Undoing a shift takes
  several steps, so an inverse often costs more.

## Rules that must always hold
1. The inverse that I'm given restores every integer exactly.
2. No chain that I'm shown costs more than my budget.
3. I'm never shown a chain if another one in the list is both cheaper and better.
4. A score isn't flattered by the search: it comes from trials that the search never made.
5. The scores, bias maps and test values are those of the code that's printed beside them.
6. The same options give me the same output, on any number of cores.
