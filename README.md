# mixers

Searches short chains of shifts, rotations and multiplications for reversible integer scramblers.
It prints the best chain that it found at each cost as a C header, each with its inverse, a bias map
and test values.

    stet build -o tmp/mixers
    tmp/mixers > tmp/mixers.h        # 32 bits and a budget of 12: about 1.5 s on four cores with AVX-512
    tmp/mixers --width 16 --budget 17 --seed 2
    tmp/mixers --tries 4             # the best of four searches, in four times as long
    tmp/mixers --width 24 --budget 14 --multiply 99    # a cost over the budget rules a step out

The output begins with a summary. Here are some rows of the first one:

    // cost      bias  less chance      worst  steps
    //    3  75.5386%     75.5386%  100.0000%  mul
    //    7  14.5853%     14.5852%  100.0000%  mul rot1 mul
    //   10   6.6877%      6.6876%   63.7472%  mul ^>>24 mul ^>>8
    //   12   0.0549%      0.0252%    0.2094%  ^>>15 mul ^>>15 mul ^>>17

The C functions expect an argument that fits in the width, and don't mask it.

| Option | Default | Meaning |
|-|-|-|
| `-w`, `--width` | 32 | The bits in a word, from 3 to 64 |
| `-b`, `--budget` | 12 | The most that a chain may cost |
| `--shift` | 2 | The cost of `x ^= x >> n`, `x ^= x << n`, `x += x << n` or `x -= x << n`. The summary writes these as `^>>n`, `^<<n`, `+<<n` and `-<<n` |
| `--rotate` | 1 | The cost of a rotation to the left (`rot`) |
| `--multiply` | 3 | The cost of multiplying by an odd constant (`mul`) |
| `--rounds` | 20 | How long to search. With `--chain`, 0 only scores your chains |
| `--tries` | 1 | How many searches to make, each of `--rounds` rounds, as below |
| `--samples` | 4194304 | The inputs behind a score. Four times as many can show half as much bias. Fewer samples also mean that fewer chains are tried |
| `--seed` | 1 | Chooses the samples and the mutations. The same options always give the same output |
| `--chain` | | A chain of your own, as below. It may be repeated |

The time grows with `--tries` times `--rounds` times `--samples`, and 64 bits take three to four
times as long as 32. Past the default, samples that a narrow word doesn't have add no time.
A word of 8 bits or fewer has so few samples that its scores are rough.

The search is a heuristic, so more tries or more rounds may find better chains. With fewer
`--samples` it tries fewer chains, even in a narrow word whose samples are all still used. A larger
budget spreads the work over more costs, and can give a worse chain at the same cost: at cost 12,
`--seed 16` gets 0.0584%, and 0.1564% with `-b 17`.

**Bias** is `|2p - 1|`, where p is how often flipping one input bit flips one output bit. A chain's
score is the root mean square of that over every pair of bits, so lower is better. Samples add some
bias by chance, and "less chance" estimates the score that all of the word's inputs would give. On
that scale MurmurHash3's 32-bit finalizer, which costs 12, has 0.026%. Even a random function has
some, such as 0.55% at 16 bits. Avalanche is all that's measured: these aren't cryptographic
functions, and every chain maps 0 to 0.

"Less chance" is `unknown` for a word of 8 bits or fewer, and with only one sample, since it would
mislead. It's still rough just above 8 bits, or when it's far below the bias that chance gives.

## Several tries
A search is partly luck. `--tries N` makes N searches and prints one report. With the other options
left alone, the chain of cost 11 has a bias of 3.66% after one try, 3.60% after 4 and 2.13% after 40.

The first try is the search that `--seed` gives by itself. Each later one starts afresh, with
mutations of its own. They all use that seed's samples, so none meets the final ones, and a later
try isn't the run that another seed gives. Your chains take part in every try, and get one verdict
each. With `--rounds 0`, only the report's first line changes.

At each cost, the winner that does best on all of the search's samples is kept, and an earlier try
wins a tie. The final scores then thin the list as usual. They come from other samples, so where two
winners are close, more tries can print a slightly higher bias. In a narrow word it can be clearly
higher at some cost: at cost 9, `-w 8 --seed 3` lists 18.43%, and 22.20% with `--tries 4`.

## Your own chains
This scores and inverts MurmurHash3's 32-bit finalizer:

    tmp/mixers --rounds 0 --chain '^>>16 mul0x85ebca6b ^>>13 mul0xc2b2ae35 ^>>16'

Each of your chains gets a verdict under the table. One that's left out gets no row, map or code.

    // Your chain 1 costs 12 and has a bias of 0.0554%. It is listed.
    // A chain found under another seed may have met this run's samples, which can flatter it.

Steps are separated by spaces and written as in the summary, but `mul` is followed by its constant.
A distance is decimal, from 1 to one less than the width. A constant is odd, fits the width, and is
decimal, or hexadecimal after `0x`. A chain is priced, scored and printed as given, so it may begin
or end with a rotation. It's refused if it has a bad step, no steps, only rotations, or a cost over
the budget.

With `--rounds 0`, your chains are chosen among as the winners of tries are. At each cost, the one
that does best on all of the search's samples is kept, and the first wins a tie. Between costs, the
final scores alone thin the list.

Leave out `--rounds 0` to search on from your chains. Each is measured on all of the search's
samples, and gives way only to a cheaper chain that does as well there, to one of the same cost that
does better, or to one costing no more that's already clearly better than a perfect mixer. Of your
chains that tie at one cost, the first wins. The final scores then thin the list as usual. Such a
search can take over half as long again, since its own leaders are measured on every sample too.

Each section of a report gives its chain as a `// --chain '…'` line. Given back alone with the same
options and `--rounds 0`, that prints the same section, and all of them together print the same
table and sections. To merge two reports, give back all of their lines, with the same width, costs
and budget:

    tmp/mixers --seed 1 > tmp/first.h
    tmp/mixers --seed 2 > tmp/second.h
    sed -n 's|^// --chain|--chain|p' tmp/first.h tmp/second.h | xargs tmp/mixers --rounds 0

A chain that was found under another seed may have met this run's final samples, which can flatter
it in a narrow word. The program can't tell where a chain came from, so the warning under the
verdicts is printed whenever you give one.

## What's proved
The proofs are about runs that finish. None says that a search finds good chains. They also leave
out these jobs, which all of the rules below rely on, and which are only tested:

- Reading the options and your chains.
- The formulas that turn counts of flipped bits into a bias, and that judge whether a chain is
  falling behind or is clearly better than a perfect mixer.
- Writing the report. That includes its C, and putting the right figures in its table, verdicts,
  maps and test values.

The rules:

- **Inverses.** A chain's inverse restores every word exactly, for every chain and width.
- **The budget.** A chain's cost counts each of its steps once, at the price that you gave, and no
  listed chain costs more than the budget. That work from other cores used your prices and budget is
  checked on every round, and not proved.
- **The list.** It's never empty, its costs rise, and each chain has a lower final score than every
  cheaper one, though a small lead may be chance. The final scores remove a winner only if a cheaper
  one does at least as well.
- **Held-out samples.** The search compares chains on one set of samples, and the final scores come
  from another. No pair of inputs is in both sets, or twice in one, even in a narrow word. This
  holds within a run, so it doesn't cover a chain that you bring from another seed. That the samples
  are well spread is only tested.
- **The counts.** The program counts exactly how often each input bit flips each output bit on those
  samples, at every width, however the work is divided between cores.
- **Your chains.** In a search, yours give way only by the rules under "Your own chains", however
  many tries there are. With `--rounds 0`, only yours compete, and one is listed only if it wins its
  cost on the search's samples. One that does is left out only for a cheaper chain whose final score
  is at least as good. A verdict is made from its chain's cost and final score, and counts the chain
  as listed just if a listed one has the same steps.
- **Tries.** Unless `--rounds` is 0, every try is made. Each has the same samples and starts from
  the same chains, and a later one has its own random numbers. At each cost, the winner that does
  best on all of the search's samples goes on to the final scores. That each try makes all of its
  rounds, and that the earliest wins a tie, are only tested.
- **`--chain` lines.** Each step, as it's written there, reads back as the same step. That a whole
  line reads back as its chain is only tested.
- **Dropping weak candidates.** The search measures a candidate on more and more samples, and drops
  it once it falls behind. That can lose one that would have won on all of them. What's proved is
  that skipping some pairs of bits, or reusing a true measurement, never changes who is dropped.
- **Reused measurements.** The search saves only true measurements, finds each only for its own
  chain, and shares none with another search. These are proved separately, and that they hold
  together across cores is only tested.
- **Sharing out the work.** Neither the queue of jobs nor a core's worker loses or repeats a job.
  That each then comes back exactly once is checked on every round, and the program panics if one
  doesn't.
- **From options to output.** The search uses the options as they were read. Apart from `--help`, a
  run that succeeds prints just one report, on that search's list. It has a function for each listed
  chain and for its inverse, and no other. A chain that's refused stops the run before it searches
  or prints.

## What's only tested
- The printed C does what its chain does. The tests read and run it themselves, so they need no
  compiler. They try every kind of step at every width and distance, and recompute a run's costs,
  scores, maps and test values from its printed code, to the last digit.
- A printed `--chain` line, given back alone, prints the same section, and all of a report's lines
  print the same table and sections. The C for your chain does just its steps. test/own_chains.sh
  merges two real reports, and scores a chain of 26,000 steps.
- A real compiler takes that C without warnings at ten widths from 3 to 64, and gives the same
  answers. test/compiled.py checks that, and is skipped where there's no `cc`.
- A measurement finds the published bias of MurmurHash3's finalizer. The estimate behind "less
  chance" is right on average over every choice of samples, in words of up to 9 bits. In short
  searches at 9 to 11 bits, each printed figure is within a third of the bias on all inputs.
- A chain isn't starred if a perfect mixer would hardly ever get its bias or its worst pair, and
  fair coins are nearly always starred.
- The output is the same on any number of cores. Searches are compared with a plain version in which
  no job takes turns or waits. Simulations vary the order of cores that share records, wait for each
  other and divide their counts, and test/run.sh compares real runs with 1, 2, 3 and 16 workers.
- Several tries end with the best chains of as many separate searches, which differ from each other.
  test/tries.sh compares real runs with 1 and 16 workers, and checks that more tries do better.
- The search finds good chains. slow/full_size.sh checks that at full size, as in
  `PROGRAM=tmp/mixers slow/full_size.sh`. Without shifts, slow/no_shifts.sh checks that 12 seeds
  each end under 3% at 16, 24 and 32 bits. Short searches with many mixes of prices are compared
  with chains picked at random.

## The code
| In src/ | What it has |
|-|-|
| word, chain, costs | Steps, their inverses and their costs |
| notation | Reading and writing a chain's steps |
| samples, supply | The inputs, divided between the search and the final scores |
| model | What a trial and a count are, for the claims |
| tiles, trials, counters | Running a chain on 128 to 512 words at once, and bit-sliced counters |
| flips, tally, avalanche | Counting a batch at a time, the counts, and scores |
| race, certainty, records | Dropping weak candidates early, and not measuring a chain twice |
| mutation, frontier, jobs, leaps, pace, search | Making candidates and keeping the best, on all cores |
| contest | When your chains give way |
| pool | Keeping the best of several tries at each cost |
| listing, report, bias_map, c_code, main | The final scores and the output |
| proofs/ | The lemmas behind the claims |
| golden/ | Whole reports, for the tests to compare with |

To read a module without its proofs, use `stet doc src/flips.stet --code`.
