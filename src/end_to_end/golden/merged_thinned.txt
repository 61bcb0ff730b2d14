// Mixers of 9-bit words, for a budget of 20, from seed 1.
// A shift costs 2, a rotation 1 and a multiplication 3.
//
// cost     bias  less chance     worst  steps
//   13  9.2308%    * 6.7951%  23.4375%  +<<3 ^>>4 mul ^>>3 +<<2 ^>>4
//
// Your chain 1 costs 13 and has a bias of 7.5396%. It is left out.
// Your chain 2 costs 13 and has a bias of 9.2308%. It is listed.
// Your chain 3 costs 14 and has a bias of 10.0380%. It is left out.
// A chain found under another seed may have met this run's samples, which can flatter it.
//
// A pair of bits has a bias of 0% if the input bit flips the output bit half of the time, and
// 100% if always or never. "bias" is the root mean square of all pairs, and "worst" the largest.
// They're measured on 128 samples that the search didn't use.
// There a perfect mixer, whose outputs look random, would get about 8.8388% by chance.
// "less chance" estimates the bias on all inputs, where it would get about 6.2500%.
// A cost is left out if nothing that was found at it beats a cheaper chain.
// * On these samples, a perfect mixer could get this bias and this worst pair by chance.

#include <stdint.h>

// ==== Cost 13, with a bias of 9.2308% ====
// --chain '+<<3 ^>>4 mul0x0eb ^>>3 +<<2 ^>>4'

//   out 0               8
// in  0 . . . . . . . . .
//     1 . . . . . . . . .
//     2 . . . . . . . . .
//     3 . . . . . . . . .
//     4 . . . . . . . . .
//     5 . . . . . . . . .
//     6 . . . . . . . . .
//     7 . . . . . . . . .
//     8 . . . . . . . . .
// bias: @ from 90%   # from 50%   * from 10%   + from 1%   : less   . may be chance

// mix9_cost13(0x000) == 0x000
// mix9_cost13(0x001) == 0x160
// mix9_cost13(0x002) == 0x0d6
// mix9_cost13(0x003) == 0x16e
// mix9_cost13(0x100) == 0x187
// mix9_cost13(0x1ff) == 0x0ed
static inline uint32_t mix9_cost13(uint32_t x) {
    x = (x + (x << 3)) & 0x1ffu;
    x ^= x >> 4;
    x = (x * 0x0ebu) & 0x1ffu;
    x ^= x >> 3;
    x = (x + (x << 2)) & 0x1ffu;
    x ^= x >> 4;
    return x;
}

// The inverse costs 25.
static inline uint32_t unmix9_cost13(uint32_t x) {
    x ^= x >> 4;
    x ^= x >> 8;
    x = (x - (x << 2)) & 0x1ffu;
    x = (x + (x << 4)) & 0x1ffu;
    x = (x + (x << 8)) & 0x1ffu;
    x ^= x >> 3;
    x ^= x >> 6;
    x = (x * 0x1c3u) & 0x1ffu;
    x ^= x >> 4;
    x ^= x >> 8;
    x = (x - (x << 3)) & 0x1ffu;
    x = (x + (x << 6)) & 0x1ffu;
    return x;
}
