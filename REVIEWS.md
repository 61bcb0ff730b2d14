# Reviews
The owner has decided all six of the questions below, and README.md and NOTES.md say what holds now.

## 2027-01-07, of 7acda52
**No bug was found.**

### For the owner to decide
Each of these is allowed by README.md or NOTES.md, but could hurt a user.

1. **Without shifts, the default seed's search stalls, and nothing says so.** `--shift 999 -b 100`
   ends its list at cost 7, with a bias of 14.59%, and still does after 80 rounds. Seeds 2 to 6 go
   on to cost 31 or 35 and get under 1.7%, and `--tries 10` gets 0.73%. A user could conclude that
   spending more buys nothing. With `--shift 99`, seed 1 was the only one of 12 to stall. Should the
   search get past this by itself, or a report say that its list ends far from perfect and far under
   the budget?
2. **In a narrow word, more tries can lose a better chain.** At cost 9, `-w 8 --seed 3` lists
   18.43%, and with `--tries 4` it lists 22.20%. The second chain is worse on all inputs too, at
   17.4% against 15.6%. It happens at 16 bits as well: at cost 16, `-w 16 -b 17 --seed 3` goes from
   0.75% to 0.82%. README.md warns of "a slightly higher bias". Is a fifth more acceptable?
3. **A merged report's scores can be flattered, and the report denies it.** `-w 12 -b 17 --seed 2`
   finds `-<<3 ^>>5 +<<2 ^>>4 mul0xb27 ^>>6`, with 3.92%. Given back under seed 1, as in README.md's
   merge, it gets 3.38%, from samples that "the search didn't use". Some of them did help to find
   it. README.md warns of this, but a reader of the header isn't told. Should the header say so too?

### What was tried
- About 5,900 runs with random widths (all 62), costs, budgets, seeds, sample counts, tries and
  chains were checked against a separate scorer in C. Every score, worst pair, map, test value and
  verdict agreed. The headers compiled without warnings, and the inverses restored the words tried.
  Each `--chain` line printed its own section again, and the number of workers changed nothing.
  Where a given chain or a first try's winner lost its place to one of the same cost, the rules
  allowed it.
- The output was the same under valgrind, which has no AVX-512, at five widths. Over 1,500 seeds, a
  near-perfect mixer's scores had the mean and spread that fair coins would give.
- Each option's limits, and odd text in `--tries` and `--chain`: overflow, signs, control
  characters, bad UTF-8, and values that look like options. All were read rightly or refused with 2.
- The largest budget and seed, 2^28 samples, 20,000 short tries, 1,000 chains (16 s), a chain of
  26,000 steps (1 s), and a search from one of 100 steps (42 s). Memory stayed small.
- Merging reports at 8 to 32 bits, the same chain twice, a full disk, closed outputs, signals during
  a search, and progress on a terminal.
- The order of given chains can decide which is listed, once one is clearly better than a perfect
  mixer. That was rare, and the chains differed only by chance.

## 2027-01-07, of 0ef9987
**No bug was found.** This review looked where the one above didn't.

### For the owner to decide
The three questions above are still open. These too are allowed by README.md or NOTES.md.

4. **A merge can drop a report's best chain, though its verdict shows that it's the best.**
   `-w 16 -b 20 --seed 2 --tries 4` ends with 0.8590% at cost 16 and 0.7678% at cost 17. Give back
   all of its `--chain` lines, with `-w 16 -b 20 --seed 2 --rounds 0`, and the list ends at cost 16:
   "Your chain 12 costs 17 and has a bias of 0.7678%. It is left out." That chain is better on all
   inputs too, at 0.51% against 0.60%, and it gets no code. The header's only reason is "A cost is
   left out if nothing that was found at it beats a cheaper chain", which isn't so here. The rule
   for your own chains allows it, since it goes by the search's samples. Of 168 reports at 6 to 32
   bits, half of them from four tries, 24 lost a row like this. At worst the bias went from 5.88% to
   7.38%. Should `--rounds 0` compare costs by the final scores alone, as the pooling of tries does,
   or should a verdict say why its chain lost?
5. **`--samples` also sets how hard the search works.** A 12-bit word has 1,024 samples, and both
   `-w 12` and `-w 12 --samples 1024` say that they used that many. But at cost 12 the first gets
   3.90% and the second 7.47%. Over 20 seeds the medians were 3.85% and 4.71%, and at 8 bits, with
   64 samples, 12.9% and 17.7%. README.md and `--help` say that the option changes the time, but not
   that it changes how many chains are tried. Should they, or should `--rounds` alone decide that?
6. **A larger budget can give a worse chain at the same cost.** At cost 12, `--seed 16` lists
   0.0584%, and with `-b 17` it lists 0.1564%, whose worst pair is 1.9% against 0.23%. That was the
   worst of 30 seeds, and the median hardly moved. Should README.md advise a budget no larger than
   the cost that's wanted?

### What was tried
- The search, against trying every chain on every input: up to cost 8 at 8 bits, 7 at 10 bits and 6
  at 12 bits. At each cost, at least one of ten seeds found the true best, and the median was within
  3% of it. At the default prices and budget, none of 200 runs at 16 to 64 bits stalled short of
  cost 12. Of 1,077 listed chains, none multiplied by 1, or had a shift that undid the one before.
- "Less chance", against the exact bias of about 400 winners at 9 to 20 bits. It was 1% to 4% too
  high on average, and ranged from 14% too low to 26% too high.
- Counts of 2^32 samples and more, and the whole held-out half at 32 and 34 bits. MurmurHash3's
  finalizer got 0.0265% and lowbias32 0.0174%, as published.
- README.md's example searches and their figures. Ten tries took at most ten times as long as one,
  with one round, a narrow word or a given chain. 200,000 rounds stayed under 15 MB.
- A reader that waits 40 s, a non-blocking pipe, stopping and continuing, a terminal that pauses or
  goes away, 16 workers on one core, 64 workers, and eight runs at once. The output never changed.
- Headers at eight widths, as C99 under the undefined-behavior sanitizer and as C++11, with
  `-pedantic -Wconversion`. There was no warning, the test values held, and the inverses worked both
  ways on the words tried.
