# mixers

Searches short chains of shifts, rotations and multiplications for reversible integer scramblers.
It prints the best chain that it found at each cost as a C header, each with its inverse, a bias map
and test values.

    stet build -o tmp/mixers
    tmp/mixers > tmp/mixers.h        # 32 bits and a budget of 12: about 1.5 s on four cores with AVX-512
    tmp/mixers --width 16 --budget 17 --seed 2
    tmp/mixers --width 24 --budget 14 --multiply 99    # a cost over the budget rules a step out

The output begins with a summary. Here are some rows of the first one:

    // cost      bias  less chance      worst  steps
    //    3  75.5386%     75.5386%  100.0000%  mul
    //    7  14.5853%     14.5852%  100.0000%  mul rot1 mul
    //   10   6.6877%      6.6876%   63.7472%  mul ^>>24 mul ^>>8
    //   12   0.0549%      0.0251%    0.2094%  ^>>15 mul ^>>15 mul ^>>17

| Option | Default | Meaning |
|-|-|-|
| `-w`, `--width` | 32 | The bits in a word, from 3 to 64 |
| `-b`, `--budget` | 12 | The most that a chain may cost |
| `--shift` | 2 | The cost of `x ^= x >> n`, `x ^= x << n`, `x += x << n` or `x -= x << n`. The summary writes these as `^>>n`, `^<<n`, `+<<n` and `-<<n` |
| `--rotate` | 1 | The cost of a rotation to the left (`rot`) |
| `--multiply` | 3 | The cost of multiplying by an odd constant (`mul`) |
| `--rounds` | 20 | How long to search |
| `--samples` | 4194304 | The inputs behind a score. Four times as many can show half as much bias |
| `--seed` | 1 | Chooses the samples and the mutations. The same options always give the same output |

The time grows with `--rounds` times `--samples`, and 64 bits take three to four times as long as 32.
The search is a heuristic, so another seed or more rounds may find better chains.

**Bias** is `|2p - 1|`, where p is how often flipping one input bit flips one output bit. A chain's
score is the root mean square of that over every pair of bits, so lower is better. Samples add some
bias by chance, and "less chance" estimates what's left without it. On that scale MurmurHash3's
32-bit finalizer, which costs 12, has 0.026%. Avalanche is all that's measured: these aren't
cryptographic functions, and every chain maps 0 to 0.

## What's proved
- A chain's inverse restores every word exactly, for every chain and width. Writing the two as C is
  only tested.
- No listed chain costs more than the budget. Adding up a chain's cost is only tested.
- Each listed chain scores better than every cheaper one in the list, and the final scores remove a
  winner only if a cheaper one does at least as well.
- Final scores are measured on the held-out samples, and the search races its candidates on the
  others. No pair of inputs that's compared for one set is compared for the other, even in a narrow
  word. That the vector code makes just those samples is only tested.

## What's only tested
- The vector code counts the same flips as a plain version, and finds the published bias of
  MurmurHash3's finalizer.
- The printed C compiles without warnings at ten widths from 3 to 64. Its inverses, test values, costs,
  scores and maps are checked from the compiled code, by test/compiled.py.
- Dropping a candidate on some of its cells, recalling earlier measurements and having jobs take
  turns don't change what's found. Plain versions of a race and of a job are compared with them.
- The output is the same on one core as on several.
- The search finds good chains. slow/full_size.sh checks that at full size, as in
  `PROGRAM=tmp/mixers slow/full_size.sh`.

## The code
| In src/ | What it has |
|-|-|
| word, chain, costs | Steps, their inverses and their costs |
| samples, supply | The inputs, divided between the search and the final scores |
| tiles, trials, counters | Running a chain on 128 to 512 words at once, and bit-sliced counters |
| flips, tally, avalanche | Counting a batch at a time, the counts, and scores |
| race, certainty, records | Dropping weak candidates early, and not measuring a chain twice |
| mutation, frontier, jobs, search | Making candidates and keeping the best, on all cores |
| listing, report, bias_map, c_code, main | The final scores and the output |
