// Mixers of 9-bit words, for a budget of 20, from seed 13.
// A shift costs 2, a rotation 1 and a multiplication 3.
//
// cost     bias  less chance     worst  steps
//   13  8.7858%    * 6.1745%  21.8750%  ^>>1 ^>>2 -<<5 ^>>3 mul ^>>5
//   14  7.6073%    * 4.3276%  20.3125%  ^>>3 rot4 -<<2 ^>>3 mul ^>>4 ^>>8
//
// Your chain 1 costs 13 and has a bias of 7.7835%. It is left out.
// Your chain 2 costs 13 and has a bias of 8.7858%. It is listed.
// Your chain 3 costs 14 and has a bias of 7.6073%. It is listed.
// A chain found under another seed may have met this run's samples, which can flatter it.
//
// A pair of bits has a bias of 0% if the input bit flips the output bit half of the time, and
// 100% if always or never. "bias" is the root mean square of all pairs, and "worst" the largest.
// They're measured on 128 samples that the search didn't use.
// There a perfect mixer, whose outputs look random, would get about 8.8388% by chance.
// "less chance" estimates the bias on all inputs, where it would get about 6.2500%.
// A cost is left out if nothing that was found at it beats a cheaper chain.
// * On these samples, a perfect mixer could get this bias and this worst pair by chance.

#include <stdint.h>

// ==== Cost 13, with a bias of 8.7858% ====
// --chain '^>>1 ^>>2 -<<5 ^>>3 mul0x173 ^>>5'

//   out 0               8
// in  0 . . . . . . . . .
//     1 . . . . . . . . .
//     2 . . . . . . . . .
//     3 . . . . . . . . .
//     4 . . . . . . . . .
//     5 . . . . . . . . .
//     6 . . . . . . . . .
//     7 . . . . . . . . .
//     8 . . . . . . . . .
// bias: @ from 90%   # from 50%   * from 10%   + from 1%   : less   . may be chance

// mix9_cost13(0x000) == 0x000
// mix9_cost13(0x001) == 0x14d
// mix9_cost13(0x002) == 0x1db
// mix9_cost13(0x003) == 0x144
// mix9_cost13(0x100) == 0x1da
// mix9_cost13(0x1ff) == 0x1b5
static inline uint32_t mix9_cost13(uint32_t x) {
    x ^= x >> 1;
    x ^= x >> 2;
    x = (x - (x << 5)) & 0x1ffu;
    x ^= x >> 3;
    x = (x * 0x173u) & 0x1ffu;
    x ^= x >> 5;
    return x;
}

// The inverse costs 25.
static inline uint32_t unmix9_cost13(uint32_t x) {
    x ^= x >> 5;
    x = (x * 0x1bbu) & 0x1ffu;
    x ^= x >> 3;
    x ^= x >> 6;
    x = (x + (x << 5)) & 0x1ffu;
    x ^= x >> 2;
    x ^= x >> 4;
    x ^= x >> 8;
    x ^= x >> 1;
    x ^= x >> 2;
    x ^= x >> 4;
    x ^= x >> 8;
    return x;
}

// ==== Cost 14, with a bias of 7.6073% ====
// --chain '^>>3 rot4 -<<2 ^>>3 mul0x0b3 ^>>4 ^>>8'

//   out 0               8
// in  0 . . . . . . . . .
//     1 . . . . . . . . .
//     2 . . . . . . . . .
//     3 . . . . . . . . .
//     4 . . . . . . . . .
//     5 . . . . . . . . .
//     6 . . . . . . . . .
//     7 . . . . . . . . .
//     8 . . . . . . . . .
// bias: @ from 90%   # from 50%   * from 10%   + from 1%   : less   . may be chance

// mix9_cost14(0x000) == 0x000
// mix9_cost14(0x001) == 0x097
// mix9_cost14(0x002) == 0x07b
// mix9_cost14(0x003) == 0x0b1
// mix9_cost14(0x100) == 0x0b0
// mix9_cost14(0x1ff) == 0x004
static inline uint32_t mix9_cost14(uint32_t x) {
    x ^= x >> 3;
    x = ((x << 4) | (x >> 5)) & 0x1ffu;
    x = (x - (x << 2)) & 0x1ffu;
    x ^= x >> 3;
    x = (x * 0x0b3u) & 0x1ffu;
    x ^= x >> 4;
    x ^= x >> 8;
    return x;
}

// The inverse costs 24.
static inline uint32_t unmix9_cost14(uint32_t x) {
    x ^= x >> 8;
    x ^= x >> 4;
    x ^= x >> 8;
    x = (x * 0x07bu) & 0x1ffu;
    x ^= x >> 3;
    x ^= x >> 6;
    x = (x + (x << 2)) & 0x1ffu;
    x = (x + (x << 4)) & 0x1ffu;
    x = (x + (x << 8)) & 0x1ffu;
    x = ((x << 5) | (x >> 4)) & 0x1ffu;
    x ^= x >> 3;
    x ^= x >> 6;
    return x;
}
