# Notes

## Open questions about the spec
None.

## Rules that must always hold
1. The inverse that I'm given restores every integer exactly.
2. No chain that I'm shown costs more than my budget.
3. I'm never shown a chain if another one in the list is both cheaper and better.
4. A score isn't flattered by the search: it comes from trials that none of this run's tries made.
   If I give a chain, the line under the last verdict warns that another run's search may have made
   them.
5. The scores, bias maps and test values are those of the code that's printed beside them.
6. The same options give me the same output, on any number of cores.
7. Printed `--chain` lines, given back with the same options and `--rounds 0`, print the same again,
   byte for byte: one line its section, and all of a report's lines its table and sections.
8. The code printed for my chain does exactly the steps that I gave.
9. Every try searches afresh, with my chains, and the first is the search that my seed gives alone.
10. Who wins a cost is decided on the search's samples, and never by the final scores.
    - Of the tries' winners, or of my chains with `--rounds 0`, the one that does best on all of
      those samples wins its cost. The earlier try or chain wins a tie.
    - In a search, my chain gives way only to a cheaper chain that does as well on all of those
      samples, to one of the same cost that does better there, or to one costing no more that's
      already clearly better than a perfect mixer. Of my chains that tie at one cost, the first
      wins.
    - A cost's winner is left out just if a cheaper winner's final score is at least as good.

## Other rules
- Costs and the budget are whole numbers from 1 to 4,294,967,295. A negative or larger number, of
  any size, is refused with the range "1 to 4294967295".
- A budget that covers neither a shift nor a multiplication is refused, since rotations alone mix
  nothing. None of the search's own chains begins or ends with a rotation, which would only renumber
  its bits.
- A mask in the C is part of its step's price.
- Once a chain scores clearly better in the search than a perfect mixer is expected to, nothing
  costlier is measured in that try, so the list can end well below the budget. More samples move
  that point.
- With one round or more, my chains enter in the order given, ahead of the search's own. So once one
  is clearly better than a perfect mixer, a later one that costs as much or more is left out, even
  if it does better.
- If a round finds nothing costlier, and its best chain is still clearly biased, the search also
  tries random chains of many lengths. So with `--shift 99 -b 40`, each of seeds 1 to 12 ends under
  3% at 16, 24 and 32 bits.
- Asking for more tries doesn't change the earlier ones.
- A chain may have spaces around it, and a number may have leading zeros. A tab, a sign or `0X`
  makes a bad step. Only the first fault of the first chain that has one is reported.
- A chain without multiplications gets an inverse without any.
- A map shows a pair of bits as chance if it's within four standard errors of fair, unless its bias
  is 90% or more.
- The summary stars a chain if a perfect mixer could get both its bias and its worst pair by chance.
  For each, that means in about one run of 700 or more often, as for three standard errors. The list
  goes on past a star.
- Progress goes to standard error, and only if that's a terminal. With several tries it reads
  "try 2 of 4, round 3 of 20".
- Bad options exit with 2, and a report that can't be written exits with 1, or with 141 if a pipe
  was closed.
