// Mixers of 64-bit words, for a budget of 12, from seed 1.
// A shift costs 2, a rotation 1 and a multiplication 3.
//
// cost     bias  less chance     worst  steps
//   12  6.1340%    * 0.0000%  21.8750%  ^>>30 mul ^>>27 mul ^>>31
//
// Your chain 1 costs 12 and has a bias of 6.1340%. It is listed.
// A chain found under another seed may have met this run's samples, which can flatter it.
//
// A pair of bits has a bias of 0% if the input bit flips the output bit half of the time, and
// 100% if always or never. "bias" is the root mean square of all pairs, and "worst" the largest.
// They're measured on 256 samples that the search didn't use.
// There a perfect mixer, whose outputs look random, would get about 6.2500% by chance.
// "less chance" estimates the bias on all inputs, where it would get about 0.0000%.
// A cost is left out if nothing that was found at it beats a cheaper chain.
// * On these samples, a perfect mixer could get this bias and this worst pair by chance.

#include <stdint.h>

// ==== Cost 12, with a bias of 6.1340% ====
// --chain '^>>30 mul0xbf58476d1ce4e5b9 ^>>27 mul0x94d049bb133111eb ^>>31'

//   out 0       8       16      24      32      40      48      56
// in  0 ................................................................
//     1 ................................................................
//     2 ................................................................
//     3 ................................................................
//     4 ................................................................
//     5 ................................................................
//     6 ................................................................
//     7 ................................................................
//     8 ................................................................
//     9 ................................................................
//    10 ................................................................
//    11 ................................................................
//    12 ................................................................
//    13 ................................................................
//    14 ................................................................
//    15 ................................................................
//    16 ................................................................
//    17 ................................................................
//    18 ................................................................
//    19 ................................................................
//    20 ................................................................
//    21 ................................................................
//    22 ................................................................
//    23 ................................................................
//    24 ................................................................
//    25 ................................................................
//    26 ................................................................
//    27 ................................................................
//    28 ................................................................
//    29 ................................................................
//    30 ................................................................
//    31 ................................................................
//    32 ................................................................
//    33 ................................................................
//    34 ................................................................
//    35 ................................................................
//    36 ................................................................
//    37 ................................................................
//    38 ................................................................
//    39 ................................................................
//    40 ................................................................
//    41 ................................................................
//    42 ................................................................
//    43 ................................................................
//    44 ................................................................
//    45 ................................................................
//    46 ................................................................
//    47 ................................................................
//    48 ................................................................
//    49 ................................................................
//    50 ................................................................
//    51 ................................................................
//    52 ................................................................
//    53 ................................................................
//    54 ................................................................
//    55 ................................................................
//    56 ................................................................
//    57 ................................................................
//    58 ................................................................
//    59 ................................................................
//    60 ................................................................
//    61 ................................................................
//    62 ................................................................
//    63 ................................................................
// bias: @ from 90%   # from 50%   * from 10%   + from 1%   : less   . may be chance

// mix64_cost12(0x0000000000000000) == 0x0000000000000000
// mix64_cost12(0x0000000000000001) == 0x5692161d100b05e5
// mix64_cost12(0x0000000000000002) == 0xdbd238973a2b148a
// mix64_cost12(0x0000000000000003) == 0x1e535eede31428f0
// mix64_cost12(0x8000000000000000) == 0x25c26ea579cea98a
// mix64_cost12(0xffffffffffffffff) == 0xb4d055fcf2cbbd7b
static inline uint64_t mix64_cost12(uint64_t x) {
    x ^= x >> 30;
    x *= 0xbf58476d1ce4e5b9u;
    x ^= x >> 27;
    x *= 0x94d049bb133111ebu;
    x ^= x >> 31;
    return x;
}

// The inverse costs 18.
static inline uint64_t unmix64_cost12(uint64_t x) {
    x ^= x >> 31;
    x ^= x >> 62;
    x *= 0x319642b2d24d8ec3u;
    x ^= x >> 27;
    x ^= x >> 54;
    x *= 0x96de1b173f119089u;
    x ^= x >> 30;
    x ^= x >> 60;
    return x;
}
