# mixers

Searches short chains of shifts, rotations and multiplications for reversible integer scramblers.
It prints the best chain that it found at each cost as a C header, each with its inverse, a bias map
and test values.

    stet build -o tmp/mixers
    tmp/mixers > tmp/mixers.h        # 32 bits and a budget of 12: about 1.5 s on four cores with AVX-512
    tmp/mixers --width 16 --budget 17 --seed 2
    tmp/mixers --tries 4             # the best of four searches, in four times as long
    tmp/mixers --width 24 --budget 14 --multiply 99    # a cost over the budget rules a step out

The output begins with a summary. Here are some rows of the first one:

    // cost      bias  less chance      worst  steps
    //    3  75.5386%     75.5386%  100.0000%  mul
    //    7  14.5853%     14.5852%  100.0000%  mul rot1 mul
    //   10   6.6877%      6.6876%   63.7472%  mul ^>>24 mul ^>>8
    //   12   0.0549%      0.0252%    0.2094%  ^>>15 mul ^>>15 mul ^>>17

The C functions expect an argument that fits in the width, and don't mask it.

| Option | Default | Meaning |
|-|-|-|
| `-w`, `--width` | 32 | The bits in a word, from 3 to 64 |
| `-b`, `--budget` | 12 | The most that a chain may cost |
| `--shift` | 2 | The cost of `x ^= x >> n`, `x ^= x << n`, `x += x << n` or `x -= x << n`. The summary writes these as `^>>n`, `^<<n`, `+<<n` and `-<<n` |
| `--rotate` | 1 | The cost of a rotation to the left (`rot`) |
| `--multiply` | 3 | The cost of multiplying by an odd constant (`mul`) |
| `--rounds` | 20 | How long to search. With `--chain`, 0 only scores your chains |
| `--tries` | 1 | How many searches to make, each of `--rounds` rounds, as below |
| `--samples` | 4194304 | The inputs behind a score. Four times as many can show half as much bias |
| `--seed` | 1 | Chooses the samples and the mutations. The same options always give the same output |
| `--chain` | | A chain of your own, as below. It may be repeated |

The time grows with `--tries` times `--rounds` times `--samples`, and 64 bits take three to four
times as long as 32. Past the default, samples that a narrow word doesn't have add no time.
The search is a heuristic, so more tries or more rounds may find better chains. A word of 8 bits
or fewer has so few samples that its scores are rough.

**Bias** is `|2p - 1|`, where p is how often flipping one input bit flips one output bit. A chain's
score is the root mean square of that over every pair of bits, so lower is better. Samples add some
bias by chance, and "less chance" estimates the score that all of the word's inputs would give. On
that scale MurmurHash3's 32-bit finalizer, which costs 12, has 0.026%. Even a random function has
some, such as 0.55% at 16 bits. Avalanche is all that's measured: these aren't cryptographic
functions, and every chain maps 0 to 0.

## Several tries
A search is partly luck. `--tries N` makes N searches and prints one report. With the other options
left alone, the chain of cost 11 has a bias of 3.66% after one try, 3.60% after 4 and 2.13% after 40.

The first try is the search that `--seed` gives by itself. Each later one starts afresh, with
mutations of its own. They all use that seed's samples, so none meets the final ones, and a later
try isn't the run that another seed gives. Your chains take part in every try, and get one verdict
each. With `--rounds 0`, only the report's first line changes.

At each cost, the winner that does best on all of the search's samples is kept, and an earlier try
wins a tie. The final scores then thin the list as usual. They come from other samples, so where two
winners are close, more tries can print a slightly higher bias.

## Your own chains
This scores and inverts MurmurHash3's 32-bit finalizer:

    tmp/mixers --rounds 0 --chain '^>>16 mul0x85ebca6b ^>>13 mul0xc2b2ae35 ^>>16'

Each of your chains gets a verdict under the table. One that's left out gets no row, map or code.

    // Your chain 1 costs 12 and has a bias of 0.0554%. It is listed.

Steps are separated by spaces and written as in the summary, but `mul` is followed by its constant.
A distance is decimal, from 1 to one less than the width. A constant is odd, fits the width, and is
decimal, or hexadecimal after `0x`. A chain is priced, scored and printed as given, so it may begin
or end with a rotation. It's refused if it has a bad step, no steps, only rotations, or a cost over
the budget.

Leave out `--rounds 0` to search on from your chains. Each is measured on all of the search's
samples, and gives way only to a cheaper chain that does as well there, to one of the same cost that
does better, or to one costing no more that's already clearly better than a perfect mixer. Of your
chains that tie at one cost, the first wins. The final scores then thin the list as usual. Such a
search can take over half as long again, since its own leaders are measured on every sample too.

Each section of a report gives its chain as a `// --chain '…'` line. Given back alone with the same
options and `--rounds 0`, that prints the same section. To merge two reports, give back all of their
lines, with the same width, costs and budget:

    tmp/mixers --seed 1 > tmp/first.h
    tmp/mixers --seed 2 > tmp/second.h
    sed -n 's|^// --chain|--chain|p' tmp/first.h tmp/second.h | xargs tmp/mixers --rounds 0

A chain that was found under another seed may have met this run's final samples, which can flatter
it in a narrow word.

## What's proved
The proofs are about runs that finish. None says that a search finds good chains.

- **Inverses.** A chain's inverse restores every word exactly, for every chain and width. Writing
  the two as C is only tested.
- **The budget.** A chain's cost pays for each of its steps once, at the price given for its kind,
  and no listed chain costs more than the budget. One link in this is checked on every round, and
  not proved: that the jobs which come back from the cores have this search's settings.
- **The list.** It's never empty, its costs rise, and each chain scores better than every cheaper
  one on the held-out samples, though a small lead may be chance. The final scores remove a winner
  only if a cheaper one does at least as well.
- **Your chains.** Before and after every round, and once the tries are pooled, each of them is
  among the search's best, or one of those has beaten it by the rules above, on all of the search's
  samples. With no rounds, only yours are there. A verdict has its chain's cost and held-out score,
  and says "listed" just if a listed chain has the same steps. The claim and the code share their
  formulas for an estimate, which has about 16 digits, and for being clearly better than a perfect
  mixer. Those are only tested.
- **Tries.** Unless there are no rounds, every try is made. Each has the same samples and starts
  from the same chains, and a later one has its own stream of the seed's random numbers. At each cost
  where a try has a winner, one try's winner goes on to the final scores, and none is better on all
  of the search's samples, by the estimate above. Adding a try's winners to the pool only displaces
  chains that are worse. That they're added in order, so that the earliest wins a tie, is only tested.
- **`--chain` lines.** Each step that's written there reads back as the same step. Joining the steps
  into a line and splitting it again are only tested.
- **Held-out samples.** Final scores are measured on the held-out samples, and the search compares
  its candidates on the others. No pair of inputs belongs to two samples, in one set or across the
  two, even in a narrow word. That the samples are well spread is only tested.
- **The counts.** The vector code makes just those samples, and counts exactly how often each input
  bit of a chain flips each output bit, as src/model.stet defines that. This holds at every width,
  however a count is batched or divided between cores. Turning counts into scores, estimates and
  maps is only tested.
- **Shortcuts in a race.** A race that ends does so just as one would that measured every cell
  afresh at each stage, provided that the records it recalls are true. So dropping a candidate on
  some of its cells, or on cells that are certain from its steps, never changes the outcome. The two
  share their formulas for an estimate and for being behind, which are only tested.
- **Records.** A race keeps only true records, under its own chain's key. Different chains of one
  width have different keys, a record is only recalled by the key that it was kept under, and each
  table is made by one search for its own samples. These are separate claims: no proof follows a
  record from one core to another.
- **Jobs.** Neither the line of jobs nor a worker loses or repeats one. That each of a round's jobs
  then comes back exactly once is checked on every round, and the program panics if one doesn't.
- **From options to output.** There's one set of tries, with the options as they were parsed. Apart
  from `--help`, a run that succeeds prints just the report on their list. The report has
  each listed chain's function and its inverse's, and no other function is written. A chain that's
  refused stops the run before it searches or prints. Parsing the options and your chains, and the
  wording of the report, are only tested.

## What's only tested
- The printed C does what its chain does. The tests read and run it themselves, so they need no
  compiler. They try every kind of step at every width and distance, and recompute a run's costs,
  scores, maps and test values from its printed code, to the last digit.
- A printed `--chain` line, given back alone, prints the same section, and the C for your chain does
  just its steps. test/own_chains.sh merges two real reports, and scores a chain of 26,000 steps.
- A real compiler takes that C without warnings at ten widths from 3 to 64, and gives the same
  answers. test/compiled.py checks that, and is skipped where there's no `cc`.
- A measurement finds the published bias of MurmurHash3's finalizer. The estimate behind "less
  chance" is right on average over every choice of samples, in words of up to 9 bits.
- A chain isn't starred if a perfect mixer would hardly ever get its bias or its worst pair, and
  fair coins are nearly always starred.
- The output is the same on any number of cores. Searches are compared with a plain version in which
  no job takes turns or waits. Simulations vary the order of cores that share records, wait for each
  other and divide their counts, and test/run.sh compares real runs with 1, 2, 3 and 16 workers.
- Several tries end with the best chains of as many separate searches, which differ from each other.
  test/tries.sh compares real runs with 1 and 16 workers, and checks that more tries do better.
- The search finds good chains. slow/full_size.sh checks that at full size, as in
  `PROGRAM=tmp/mixers slow/full_size.sh`.

## The code
| In src/ | What it has |
|-|-|
| word, chain, costs | Steps, their inverses and their costs |
| notation | Reading and writing a chain's steps |
| samples, supply | The inputs, divided between the search and the final scores |
| model | What a trial and a count are, for the claims |
| tiles, trials, counters | Running a chain on 128 to 512 words at once, and bit-sliced counters |
| flips, tally, avalanche | Counting a batch at a time, the counts, and scores |
| race, certainty, records | Dropping weak candidates early, and not measuring a chain twice |
| mutation, frontier, jobs, pace, search | Making candidates and keeping the best, on all cores |
| contest | When your chains give way |
| pool | Keeping the best of several tries at each cost |
| listing, report, bias_map, c_code, main | The final scores and the output |
| proofs/ | The lemmas behind the claims |
| golden/ | Whole reports, for the tests to compare with |

To read a module without its proofs, use `stet doc src/flips.stet --code`.
