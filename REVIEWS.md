# Reviews

## 2027-01-07, of 7acda52
**No bug was found.**

### For the owner to decide
Each of these is allowed by README.md or NOTES.md, but could hurt a user.

1. **Without shifts, the default seed's search stalls, and nothing says so.** `--shift 999 -b 100`
   ends its list at cost 7, with a bias of 14.59%, and still does after 80 rounds. Seeds 2 to 6 go
   on to cost 31 or 35 and get under 1.7%, and `--tries 10` gets 0.73%. A user could conclude that
   spending more buys nothing. With `--shift 99`, seed 1 was the only one of 12 to stall. Should the
   search get past this by itself, or a report say that its list ends far from perfect and far under
   the budget?
2. **In a narrow word, more tries can lose a better chain.** At cost 9, `-w 8 --seed 3` lists
   18.43%, and with `--tries 4` it lists 22.20%. The second chain is worse on all inputs too, at
   17.4% against 15.6%. It happens at 16 bits as well: at cost 16, `-w 16 -b 17 --seed 3` goes from
   0.75% to 0.82%. README.md warns of "a slightly higher bias". Is a fifth more acceptable?
3. **A merged report's scores can be flattered, and the report denies it.** `-w 12 -b 17 --seed 2`
   finds `-<<3 ^>>5 +<<2 ^>>4 mul0xb27 ^>>6`, with 3.92%. Given back under seed 1, as in README.md's
   merge, it gets 3.38%, from samples that "the search didn't use". Some of them did help to find
   it. README.md warns of this, but a reader of the header isn't told. Should the header say so too?

### What was tried
- About 5,900 runs with random widths (all 62), costs, budgets, seeds, sample counts, tries and
  chains were checked against a separate scorer in C. Every score, worst pair, map, test value and
  verdict agreed. The headers compiled without warnings, and the inverses restored the words tried.
  Each `--chain` line printed its own section again, and the number of workers changed nothing.
  Where a given chain or a first try's winner lost its place to one of the same cost, the rules
  allowed it.
- The output was the same under valgrind, which has no AVX-512, at five widths. Over 1,500 seeds, a
  near-perfect mixer's scores had the mean and spread that fair coins would give.
- Each option's limits, and odd text in `--tries` and `--chain`: overflow, signs, control
  characters, bad UTF-8, and values that look like options. All were read rightly or refused with 2.
- The largest budget and seed, 2^28 samples, 20,000 short tries, 1,000 chains (16 s), a chain of
  26,000 steps (1 s), and a search from one of 100 steps (42 s). Memory stayed small.
- Merging reports at 8 to 32 bits, the same chain twice, a full disk, closed outputs, signals during
  a search, and progress on a terminal.
- The order of given chains can decide which is listed, once one is clearly better than a perfect
  mixer. That was rare, and the chains differed only by chance.
