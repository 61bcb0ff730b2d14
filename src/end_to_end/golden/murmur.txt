// Mixers of 32-bit words, for a budget of 12, from seed 1.
// A shift costs 2, a rotation 1 and a multiplication 3.
//
// cost     bias  less chance    worst  steps
//   12  1.5186%    * 0.0000%  4.8828%  ^>>16 mul ^>>13 mul ^>>16
//
// Your chain 1 costs 12 and has a bias of 1.5186%. It is listed.
// Your chain 2 costs 12 and has a bias of 9.8019%. It is left out.
// A chain found under another seed may have met this run's samples, which can flatter it.
//
// A pair of bits has a bias of 0% if the input bit flips the output bit half of the time, and
// 100% if always or never. "bias" is the root mean square of all pairs, and "worst" the largest.
// They're measured on 4,096 samples that the search didn't use.
// There a perfect mixer, whose outputs look random, would get about 1.5625% by chance.
// "less chance" estimates the bias on all inputs, where it would get about 0.0022%.
// A cost is left out if nothing that was found at it beats a cheaper chain.
// * On these samples, a perfect mixer could get this bias and this worst pair by chance.

#include <stdint.h>

// ==== Cost 12, with a bias of 1.5186% ====
// --chain '^>>16 mul0x85ebca6b ^>>13 mul0xc2b2ae35 ^>>16'

//   out 0               8               16              24
// in  0 . . . . . . . . . . . . . . . . . . . . . . . . . . . . . . . .
//     1 . . . . . . . . . . . . . . . . . . . . . . . . . . . . . . . .
//     2 . . . . . . . . . . . . . . . . . . . . . . . . . . . . . . . .
//     3 . . . . . . . . . . . . . . . . . . . . . . . . . . . . . . . .
//     4 . . . . . . . . . . . . . . . . . . . . . . . . . . . . . . . .
//     5 . . . . . . . . . . . . . . . . . . . . . . . . . . . . . . . .
//     6 . . . . . . . . . . . . . . . . . . . . . . . . . . . . . . . .
//     7 . . . . . . . . . . . . . . . . . . . . . . . . . . . . . . . .
//     8 . . . . . . . . . . . . . . . . . . . . . . . . . . . . . . . .
//     9 . . . . . . . . . . . . . . . . . . . . . . . . . . . . . . . .
//    10 . . . . . . . . . . . . . . . . . . . . . . . . . . . . . . . .
//    11 . . . . . . . . . . . . . . . . . . . . . . . . . . . . . . . .
//    12 . . . . . . . . . . . . . . . . . . . . . . . . . . . . . . . .
//    13 . . . . . . . . . . . . . . . . . . . . . . . . . . . . . . . .
//    14 . . . . . . . . . . . . . . . . . . . . . . . . . . . . . . . .
//    15 . . . . . . . . . . . . . . . . . . . . . . . . . . . . . . . .
//    16 . . . . . . . . . . . . . . . . . . . . . . . . . . . . . . . .
//    17 . . . . . . . . . . . . . . . . . . . . . . . . . . . . . . . .
//    18 . . . . . . . . . . . . . . . . . . . . . . . . . . . . . . . .
//    19 . . . . . . . . . . . . . . . . . . . . . . . . . . . . . . . .
//    20 . . . . . . . . . . . . . . . . . . . . . . . . . . . . . . . .
//    21 . . . . . . . . . . . . . . . . . . . . . . . . . . . . . . . .
//    22 . . . . . . . . . . . . . . . . . . . . . . . . . . . . . . . .
//    23 . . . . . . . . . . . . . . . . . . . . . . . . . . . . . . . .
//    24 . . . . . . . . . . . . . . . . . . . . . . . . . . . . . . . .
//    25 . . . . . . . . . . . . . . . . . . . . . . . . . . . . . . . .
//    26 . . . . . . . . . . . . . . . . . . . . . . . . . . . . . . . .
//    27 . . . . . . . . . . . . . . . . . . . . . . . . . . . . . . . .
//    28 . . . . . . . . . . . . . . . . . . . . . . . . . . . . . . . .
//    29 . . . . . . . . . . . . . . . . . . . . . . . . . . . . . . . .
//    30 . . . . . . . . . . . . . . . . . . . . . . . . . . . . . . . .
//    31 . . . . . . . . . . . . . . . . . . . . . . . . . . . . . . . .
// bias: @ from 90%   # from 50%   * from 10%   + from 1%   : less   . may be chance

// mix32_cost12(0x00000000) == 0x00000000
// mix32_cost12(0x00000001) == 0x514e28b7
// mix32_cost12(0x00000002) == 0x30f4c306
// mix32_cost12(0x00000003) == 0x85f0b427
// mix32_cost12(0x80000000) == 0x6d3c65a0
// mix32_cost12(0xffffffff) == 0x81f16f39
static inline uint32_t mix32_cost12(uint32_t x) {
    x ^= x >> 16;
    x *= 0x85ebca6bu;
    x ^= x >> 13;
    x *= 0xc2b2ae35u;
    x ^= x >> 16;
    return x;
}

// The inverse costs 14.
static inline uint32_t unmix32_cost12(uint32_t x) {
    x ^= x >> 16;
    x *= 0x7ed1b41du;
    x ^= x >> 13;
    x ^= x >> 26;
    x *= 0xa5cb9243u;
    x ^= x >> 16;
    return x;
}
