# mixers

A mixer is a small function that scrambles an integer, so that neighbors such as 1, 2 and 3 give
results that look unrelated. Hash tables use one to spread their keys, and procedural graphics use
one to turn coordinates into noise. The mixers here are short chains of shifts, rotations and
multiplications. Each can be undone, so no two integers get the same result.

This program searches for good mixers. You tell it how many bits are in your integers, or words, what
each kind of step costs on your machine, and how much you can spend. It prints a C header that has
the best chain that it found at each cost, with its inverse, a map of its bias and some test values.

## Finding and using a mixer
Build the program and run it. By default it looks for 32-bit mixers that cost at most 12, where a
shift costs 2, a rotation 1 and a multiplication 3. That takes about 1.5 s on four cores with
AVX-512.

    stet build -o tmp/mixers
    tmp/mixers > tmp/mixers.h

### Choose a row
The header begins with a summary. Its table has a row for each cost that beats the cheaper ones.

    // cost      bias  less chance      worst  steps
    //    2  93.3862%     93.3862%  100.0000%  -<<4
    //    3  75.5386%     75.5386%  100.0000%  mul
    //    5  57.8841%     57.8841%  100.0000%  mul ^>>15
    //    6  55.4488%     55.4487%  100.0000%  -<<13 rot13 mul
    //    7  14.5853%     14.5852%  100.0000%  mul rot1 mul
    //    8  14.4556%     14.4555%  100.0000%  mul ^>>31 mul
    //    9   9.3252%      9.3251%  100.0000%  mul rot7 ^>>5 mul
    //   10   6.6877%      6.6876%   63.7472%  mul ^>>24 mul ^>>8
    //   11   3.6647%      3.6644%   39.6319%  mul rot14 ^>>11 mul ^>>13
    //   12   0.0549%      0.0252%    0.2094%  ^>>15 mul ^>>15 mul ^>>17

In a good mixer, flipping any bit of the input flips each bit of the output half of the time. This
is called avalanche. If an input bit flips an output bit with probability p, that pair of bits has a
bias of `|2p - 1|`, so 0% is ideal and 100% means always or never. The program measures that on
sample inputs. These final scores come from samples that played no part in the search.

- "bias" is the chain's score, which is the root mean square over every pair. Lower is better.
- "less chance" estimates the score that all inputs would give, since measuring on samples adds some
  bias by chance. On that scale MurmurHash3's 32-bit finalizer, which costs 12, has 0.026%. Even a
  random function has some, such as 0.55% at 16 bits. A `*` here means that a perfect mixer could
  have got the row's bias and worst pair by chance.
- "worst" is the bias of the worst pair.
- "steps" gives the chain in the notation of the options below, without its constants.

Take the cheapest row that's good enough for you. Here only the last has no badly biased pair, so
we'll use that.

### Read its section
Each row has a section further down. This is the one for cost 12, with most of its map left out.

    // ==== Cost 12, with a bias of 0.0549% ====
    // --chain '^>>15 mul0x833358ad ^>>15 mul0x44b44d3b ^>>17'

    //   out 0               8               16              24
    // in  0 . . . . . . . . . . . . . . . . . . . . . . . . . . . . . . . .
    //     1 . . . . . . . . . . . . . . . . . . . . . . . . . . . . . . . .
    //     2 . . . . . . . . . . . . . . . . . . . . . . . . . . . . . . . .
    ...
    //    14 . . . . . . . : . . . . . . . . . . . . . . . . . . . . . . . .
    ...
    //    31 . . . . . . . . . . . . . . . . . . . . . . . . . . . . . . . .
    // bias: @ from 90%   # from 50%   * from 10%   + from 1%   : less   . may be chance

    // mix32_cost12(0x00000000) == 0x00000000
    // mix32_cost12(0x00000001) == 0xf5da9d24
    // mix32_cost12(0x00000002) == 0xcae079bd
    // mix32_cost12(0x00000003) == 0xa12f7556
    // mix32_cost12(0x80000000) == 0x7c6ccf88
    // mix32_cost12(0xffffffff) == 0x07261f17
    static inline uint32_t mix32_cost12(uint32_t x) {
        x ^= x >> 15;
        x *= 0x833358adu;
        x ^= x >> 15;
        x *= 0x44b44d3bu;
        x ^= x >> 17;
        return x;
    }

    // The inverse costs 16.
    static inline uint32_t unmix32_cost12(uint32_t x) {
        x ^= x >> 17;
        x *= 0x10a903f3u;
        x ^= x >> 15;
        x ^= x >> 30;
        x *= 0x04afcb25u;
        x ^= x >> 15;
        x ^= x >> 30;
        return x;
    }

The map has a row for each input bit and a column for each output bit, and a good one is nearly all
dots. For comparison, this is how the map begins for the lone multiplication of cost 3.

    //   out 0               8               16              24
    // in  0 @ @ . * * * * * * * * * * * * * * * * * * * * * * * * * * * * #
    //     1 @ @ . * * * * * * * * * * * * * * * * * * * * * * * * * * * * *
    //     2 @ @ @ * * * * * * * * * * * * * * * * * * * * * * * * * * * * *
    //     3 @ @ @ @ * * * * * * * * * * * * * * * * * * * * * * * * * * * *
    //     4 @ @ @ @ @ * * * * * * * * * * * * * * * * * * * * * * * * * * *
    ...

### Call it from C
A function is named for its width and its cost, and its inverse has `un` in front. Save this as
tmp/demo.c.

    #include <inttypes.h>
    #include <stdio.h>
    #include "mixers.h"

    int main(void) {
        for (uint32_t x = 1; x <= 3; x++) {
            uint32_t mixed = mix32_cost12(x);
            uint32_t back = unmix32_cost12(mixed);
            printf("%" PRIu32 " -> %08" PRIx32 " -> %" PRIu32 "\n", x, mixed, back);
        }
        return 0;
    }

Then compile it and run it.

    cc -o tmp/demo tmp/demo.c
    tmp/demo

It prints three of the test values, and gets each input back.

    1 -> f5da9d24 -> 1
    2 -> cae079bd -> 2
    3 -> a12f7556 -> 3

## Options
| Option | Default | Meaning |
|-|-|-|
| `-w`, `--width` | 32 | The bits in a word, from 3 to 64 |
| `-b`, `--budget` | 12 | The most that a chain may cost |
| `--shift` | 2 | The cost of `x ^= x >> n`, `x ^= x << n`, `x += x << n` or `x -= x << n`. The summary writes these as `^>>n`, `^<<n`, `+<<n` and `-<<n` |
| `--rotate` | 1 | The cost of a rotation to the left (`rot`) |
| `--multiply` | 3 | The cost of multiplying by an odd constant (`mul`) |
| `--rounds` | 20 | How long to search. With `--chain`, 0 only scores your chains |
| `--tries` | 1 | How many searches to make, each of `--rounds` rounds, as below |
| `--samples` | 4194304 | The inputs behind a score. Four times as many can show half as much bias. Fewer samples also mean that fewer chains are tried |
| `--seed` | 1 | Chooses the samples and the mutations. The same options always give the same output |
| `--chain` | | A chain of your own, as below. It may be repeated |

Here are some other searches.

    tmp/mixers --width 16 --budget 17 --seed 2
    tmp/mixers --tries 4                               # the best of four, in four times as long
    tmp/mixers --width 24 --budget 14 --multiply 99    # a cost over the budget rules a step out

### Several tries
A search is partly luck. `--tries N` makes N searches and prints one report. With the other options
left alone, the bias at cost 11 is 3.66% after one try, 3.60% after 4 and 2.13% after 40.

The first try is the search that `--seed` gives by itself. Each later one starts afresh, with
mutations of its own. They all use that seed's samples, so none meets the final ones, and a later
try isn't the run that another seed gives. Your chains take part in every try, and get one verdict
each. With `--rounds 0`, only the report's first line changes.

At each cost, the winner that does best on all of the search's samples is kept, and an earlier try
wins a tie. The final scores then thin the list: a winner is left out if a cheaper one scores at
least as well.

### Your own chains
You can give the program chains of your own. This scores and inverts MurmurHash3's 32-bit finalizer:

    tmp/mixers --rounds 0 --chain '^>>16 mul0x85ebca6b ^>>13 mul0xc2b2ae35 ^>>16'

Each of your chains gets a verdict under the table. One that's left out gets no row, map or code.

    // Your chain 1 costs 12 and has a bias of 0.0554%. It is listed.
    // A chain found under another seed may have met this run's samples, which can flatter it.

Steps are separated by spaces and written as in the summary, but `mul` is followed by its constant.
A distance is decimal, from 1 to one less than the width. A constant is odd, fits the width, and is
decimal, or hexadecimal after `0x`. A chain is priced, scored and printed as given, so it may begin
or end with a rotation. It's refused if it has a bad step, no steps, only rotations, or a cost over
the budget.

With `--rounds 0`, your chains are chosen among as the winners of tries are. At each cost, the one
that does best on all of the search's samples is kept, and the first wins a tie. Between costs, the
final scores alone thin the list.

Leave out `--rounds 0` to search on from your chains. Each is measured on all of the search's
samples, and gives way only to a cheaper chain that does as well there, to one of the same cost that
does better, or to one costing no more that's already clearly better than a perfect mixer. Of your
chains that tie at one cost, the first wins. The final scores then thin the list as usual.

Each section of a report gives its chain as a `// --chain '…'` line. Given back alone with the same
options and `--rounds 0`, that prints the same section, and all of them together print the same
table and sections. To merge two reports, give back all of their lines, with the same width, costs
and budget:

    tmp/mixers --seed 1 > tmp/first.h
    tmp/mixers --seed 2 > tmp/second.h
    sed -n 's|^// --chain|--chain|p' tmp/first.h tmp/second.h | xargs tmp/mixers --rounds 0

## Limits
**The functions**
- They aren't cryptographic. Avalanche is all that's measured, and every chain maps 0 to 0.
- They expect an argument that fits in the width, and don't mask it.
- The budget covers a mixer and not its inverse, which may cost more.

**The scores**
- A word of w bits has only 2^(w-2) samples for the search, and as many others for the final scores.
  If `--samples` asks for more, all of them are used, and the summary says how many that was. A word
  of 8 bits or fewer has so few that its scores are rough.
- "Less chance" is `unknown` for a word of 8 bits or fewer, and with only one sample, since it would
  mislead. It's still rough just above 8 bits, or when it's far below the bias that chance gives.
- A chain that was found under another seed may have met this run's final samples, which can flatter
  it in a narrow word. The program can't tell where a chain came from, so the warning under the
  verdicts is printed whenever you give one.

**The search**
- It's a heuristic, so more tries or more rounds may find better chains.
- With fewer `--samples` it tries fewer chains, even in a narrow word whose samples are all still
  used.
- A larger budget spreads the work over more costs, and can give a worse chain at the same cost. At
  cost 12, `--seed 16` gets 0.0584%, and 0.1564% with `-b 17`.
- The final scores come from other samples than those that choose the winners. So where two winners
  are close, more tries can print a slightly higher bias. In a narrow word it can be clearly higher:
  at cost 9, `-w 8 --seed 3` lists 18.43%, and 22.20% with `--tries 4`.

**The time**
- It grows with `--tries` times `--rounds` times `--samples`, and 64 bits take three to four times
  as long as 32. Past the default, samples that a narrow word doesn't have add no time.
- A search from your own chains can take over half as long again, since its own leaders are measured
  on every sample too.

## What's proved
The proofs are about runs that finish. None says that a search finds good chains. They also leave
out these jobs, which all of the rules below rely on, and which are only tested:

- Reading the options and your chains.
- The formulas that turn counts of flipped bits into a bias, and that judge whether a chain is
  falling behind or is clearly better than a perfect mixer.
- Writing the report. That includes its C, and putting the right figures in its table, verdicts,
  maps and test values.

These rules are about what you get:

- **Inverses.** A chain's inverse restores every word exactly, for every chain and width.
- **The budget.** A chain's cost counts each of its steps once, at the price that you gave, and no
  listed chain costs more than the budget. That work from other cores used your prices and budget is
  checked on every round, and not proved.
- **The list.** It's never empty, its costs rise, and each chain has a lower final score than every
  cheaper one, though a small lead may be chance. The final scores remove a winner only if a cheaper
  one does at least as well.
- **Held-out samples.** The search compares chains on one set of samples, and the final scores come
  from another. No pair of inputs is in both sets, or twice in one, even in a narrow word. This
  holds within a run, so it doesn't cover a chain that you bring from another seed. That the samples
  are well spread is only tested.
- **The counts.** The program counts exactly how often each input bit flips each output bit on those
  samples, at every width, however the work is divided between cores.
- **Your chains.** In a search, yours give way only by the rules under "Your own chains", however
  many tries there are. With `--rounds 0`, only yours compete, and one is listed only if it wins its
  cost on the search's samples. One that does is left out only for a cheaper chain whose final score
  is at least as good. A verdict is made from its chain's cost and final score, and counts the chain
  as listed just if a listed one has the same steps.
- **Tries.** Unless `--rounds` is 0, every try is made. Each has the same samples and starts from
  the same chains, and a later one has its own random numbers. At each cost, the winner that does
  best on all of the search's samples goes on to the final scores. That each try makes all of its
  rounds, and that the earliest wins a tie, are only tested.
- **`--chain` lines.** Each step, as it's written there, reads back as the same step. That a whole
  line reads back as its chain is only tested.
- **From options to output.** The search uses the options as they were read. Apart from `--help`, a
  run that succeeds prints just one report, on that search's list. It has a function for each listed
  chain and for its inverse, and no other. A chain that's refused stops the run before it searches
  or prints.

These are about how the search saves time:

- **Dropping weak candidates.** The search measures a candidate on more and more samples, and drops
  it once it falls behind. That can lose one that would have won on all of them. What's proved is
  that skipping some pairs of bits, or reusing a true measurement, never changes who is dropped.
- **Reused measurements.** The search saves only true measurements, finds each only for its own
  chain, and shares none with another search. These are proved separately, and that they hold
  together across cores is only tested.
- **Sharing out the work.** Neither the queue of jobs nor a core's worker loses or repeats a job.
  That each then comes back exactly once is checked on every round, and the program panics if one
  doesn't.

## What's only tested
- The printed C does what its chain does. The tests read and run it themselves, so they need no
  compiler. They try every kind of step at every width and distance, and recompute a run's costs,
  scores, maps and test values from its printed code, to the last digit.
- A printed `--chain` line, given back alone, prints the same section, and all of a report's lines
  print the same table and sections. The C for your chain does just its steps. test/own_chains.sh
  merges two real reports, and scores a chain of 26,000 steps.
- A real compiler takes that C without warnings at ten widths from 3 to 64, and gives the same
  answers. test/compiled.py checks that, and is skipped where there's no `cc`. So is
  test/readme.sh, which runs this page's first example.
- A measurement finds the published bias of MurmurHash3's finalizer. The estimate behind "less
  chance" is right on average over every choice of samples, in words of up to 9 bits. In short
  searches at 9 to 11 bits, each printed figure is within a third of the bias on all inputs.
- A chain isn't starred if a perfect mixer would hardly ever get its bias or its worst pair, and
  fair coins are nearly always starred.
- The output is the same on any number of cores. Searches are compared with a plain version in which
  no job takes turns or waits. Simulations vary the order of cores that share records, wait for each
  other and divide their counts. test/workers.sh compares real runs with 1, 2, 3 and 16 workers.
- Several tries end with the best chains of as many separate searches, which differ from each other.
  test/tries.sh checks that more tries do better, and test/workers.sh that 1 and 16 workers agree.
- The search finds good chains. slow/full_size.sh checks that at full size, as in
  `PROGRAM=tmp/mixers slow/full_size.sh`. Without shifts, slow/no_shifts.sh checks that 12 seeds
  each end under 3% at 16, 24 and 32 bits. Short searches with many mixes of prices are compared
  with chains picked at random.

## The code
| In src/ | What it has |
|-|-|
| main, settings | The options, the three kinds of run, and what the seed chooses |
| word, chain, costs | Steps, their inverses and their costs |
| notation | Reading and writing a chain's steps |
| samples, supply | The inputs, divided between the search and the final scores |
| model | What a trial and a count are, for the claims |
| tiles, trials, counters | Running a chain on 128 to 512 words at once, and bit-sliced counters |
| flips, tally | Counting a batch at a time, and the counts |
| mean_squares | The three ways of adding up squared biases, and when each is used |
| avalanche | The figures that the report prints |
| estimates, leaders | The figures that the search compares, and measuring chains on all of its samples |
| mutation, candidates | Making new chains, and entering them in races |
| race, certainty, records | Dropping weak candidates early, and not measuring a chain twice |
| search, tries, rounds | A whole run, one try of it, and one round of a try |
| jobs, leaps, pace | A round's work on all cores, and what gets a stuck search going |
| frontier | Choosing within a try, where a chain has to beat the cheaper ones too |
| contest | Keeping that choice fair to your chains |
| finalists | Choosing the best at each cost, among tries or among your chains with `--rounds 0` |
| listing | Thinning the winners by their final scores |
| report, bias_map, c_code | The output |
| proofs/ | The lemmas behind the claims |
| end_to_end/ | Tests of the whole command, with whole reports to compare in golden/ |

A module's tests are beside it in a .tests file. quality.tests checks that searches find good
chains, and examples.tests and c_reader.tests have what the tests share.

To read a module without its proofs, use `stet doc src/flips.stet --code`.
