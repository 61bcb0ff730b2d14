# Notes

## Open questions about the spec
- **Should a narrow word be scored on all of its inputs?** At 16 bits that would be quick and exact,
  but the spec says that final scores use samples that played no part in the search. So the search
  gets half of the trials that exist, and the final scores get the other half. Up to about 8 bits
  that half is a poor guide. `-w 4 -b 20 --seed 20 --rounds 5` lists cost 6 at 79% and cost 7 at
  68%, though on all inputs they have 35% and 43%. The search can also stop early there, on a chain
  that was lucky on its half.
- **What about a costlier chain that only ties a cheaper one?** The spec allows listing it. It's
  left out, since nobody would choose it.
- **What about one that's only better by chance?** It's listed, since its score is lower. After a
  starred row, that's usually all that the extra cost buys. The list could end at its first star.
- **Does the budget cover the inverse?** It's taken to cover the mixer alone. Undoing a shift takes
  several steps, so an inverse often costs more: up to 36 in `-w 64 -b 14 --multiply 99`.
- **Should masks be paid for?** At any width but 32 and 64, the C has an `&` after most steps, which
  is taken to be part of the step's price.
- **Should the C mask its argument?** It doesn't, since that would cost an operation. So a 16-bit
  mixer takes 0x12345 in its uint32_t, and the inverse then gives neither that nor 0x2345.

## Rules that must always hold
1. The inverse that I'm given restores every integer exactly.
2. No chain that I'm shown costs more than my budget.
3. I'm never shown a chain if another one in the list is both cheaper and better.
4. A score isn't flattered by the search: it comes from trials that the search never made.
5. The scores, bias maps and test values are those of the code that's printed beside them.
6. The same options give me the same output, on any number of cores.

## Other rules
- A word of w bits has only 2^(w-2) samples for the search and as many for the final scores. If
  `--samples` asks for more, all of them are used, and the summary says how many that was.
- With only one sample, "less chance" is given as unknown.
- A word under 3 bits is refused, since its trials are too few to shuffle and divide.
- Costs and the budget are whole numbers from 1 to 4,294,967,295.
- A budget that covers neither a shift nor a multiplication is refused, since rotations alone mix
  nothing. No chain begins or ends with a rotation, which would only renumber its bits.
- Once a chain scores clearly better in the search than a perfect mixer is expected to, nothing
  costlier is measured, so the list can end well below the budget. More samples move that point.
- The final scores only decide which winners are left out. They never choose between chains of the
  same cost.
- A chain without multiplications gets an inverse without any.
- A map shows a pair of bits as chance if it's within four standard errors of fair, unless its bias
  is 90% or more.
- The summary stars a chain if a perfect mixer could get both its bias and its worst pair by chance.
  For each, that means in about one run of 700 or more often, as for three standard errors.
- Progress goes to standard error, and only if that's a terminal.
- Bad options exit with 2, and a report that can't be written exits with 1, or with 141 if a pipe
  was closed.
