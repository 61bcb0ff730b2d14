// Mixers of 3-bit words, for a budget of 12, from seed 1.
// A shift costs 2, a rotation 1 and a multiplication 3.
//
// cost       bias  less chance      worst  steps
//    2  100.0000%    * unknown  100.0000%  ^>>1
//    7   81.6497%    * unknown  100.0000%  mul rot2 mul
//
// Your chain 1 costs 7 and has a bias of 81.6497%. It is listed.
// Your chain 2 costs 2 and has a bias of 100.0000%. It is listed.
// A chain found under another seed may have met this run's samples, which can flatter it.
//
// A pair of bits has a bias of 0% if the input bit flips the output bit half of the time, and
// 100% if always or never. "bias" is the root mean square of all pairs, and "worst" the largest.
// They're measured on 2 samples that the search didn't use.
// There a perfect mixer, whose outputs look random, would get about 70.7107% by chance.
// "less chance" estimates the bias on all inputs, where it would get about 50.0000%.
// A cost is left out if nothing that was found at it beats a cheaper chain.
// * On these samples, a perfect mixer could get this bias and this worst pair by chance.

#include <stdint.h>

// ==== Cost 2, with a bias of 100.0000% ====
// --chain '^>>1'

//   out 0
// in  0 @ @ @
//     1 @ @ @
//     2 @ @ @
// bias: @ from 90%   # from 50%   * from 10%   + from 1%   : less   . may be chance

// mix3_cost2(0x0) == 0x0
// mix3_cost2(0x1) == 0x1
// mix3_cost2(0x2) == 0x3
// mix3_cost2(0x3) == 0x2
// mix3_cost2(0x4) == 0x6
// mix3_cost2(0x7) == 0x4
static inline uint32_t mix3_cost2(uint32_t x) {
    x ^= x >> 1;
    return x;
}

// The inverse costs 4.
static inline uint32_t unmix3_cost2(uint32_t x) {
    x ^= x >> 1;
    x ^= x >> 2;
    return x;
}

// ==== Cost 7, with a bias of 81.6497% ====
// --chain 'mul0x5 rot2 mul0x3'

//   out 0
// in  0 @ @ .
//     1 @ @ .
//     2 @ @ .
// bias: @ from 90%   # from 50%   * from 10%   + from 1%   : less   . may be chance

// mix3_cost7(0x0) == 0x0
// mix3_cost7(0x1) == 0x2
// mix3_cost7(0x2) == 0x3
// mix3_cost7(0x3) == 0x5
// mix3_cost7(0x4) == 0x6
// mix3_cost7(0x7) == 0x7
static inline uint32_t mix3_cost7(uint32_t x) {
    x = (x * 0x5u) & 0x7u;
    x = ((x << 2) | (x >> 1)) & 0x7u;
    x = (x * 0x3u) & 0x7u;
    return x;
}

// The inverse costs 7.
static inline uint32_t unmix3_cost7(uint32_t x) {
    x = (x * 0x3u) & 0x7u;
    x = ((x << 1) | (x >> 2)) & 0x7u;
    x = (x * 0x5u) & 0x7u;
    return x;
}
