// Mixers of 12-bit words, for a budget of 17, from seed 1.
// A shift costs 2, a rotation 1 and a multiplication 3.
//
// cost     bias  less chance    worst  steps
//   13  3.3822%    * 2.5608%  9.9609%  -<<3 ^>>5 +<<2 ^>>4 mul ^>>6
//
// Your chain 1 costs 13 and has a bias of 3.3822%. It is listed.
// A chain found under another seed may have met this run's samples, which can flatter it.
//
// A pair of bits has a bias of 0% if the input bit flips the output bit half of the time, and
// 100% if always or never. "bias" is the root mean square of all pairs, and "worst" the largest.
// They're measured on 1,024 samples that the search didn't use.
// There a perfect mixer, whose outputs look random, would get about 3.1250% by chance.
// "less chance" estimates the bias on all inputs, where it would get about 2.2097%.
// A cost is left out if nothing that was found at it beats a cheaper chain.
// * On these samples, a perfect mixer could get this bias and this worst pair by chance.

#include <stdint.h>

// ==== Cost 13, with a bias of 3.3822% ====
// --chain '-<<3 ^>>5 +<<2 ^>>4 mul0xb27 ^>>6'

//   out 0               8
// in  0 . . . . . . . . . . . .
//     1 . . . . . . . . . . . .
//     2 . . . . . . . . . . . .
//     3 . . . . . . . . . . . .
//     4 . . . . . . . . . . . .
//     5 . . . . . . . . . . . .
//     6 . . . . . . . . . . . .
//     7 . . . . . . . . . . . .
//     8 . . . . . . . . . . . .
//     9 . . . . . . . . . . . .
//    10 . . . . . . . . . . . .
//    11 . . . . . . . . . . . .
// bias: @ from 90%   # from 50%   * from 10%   + from 1%   : less   . may be chance

// mix12_cost13(0x000) == 0x000
// mix12_cost13(0x001) == 0x2da
// mix12_cost13(0x002) == 0xe52
// mix12_cost13(0x003) == 0x1d1
// mix12_cost13(0x800) == 0xb61
// mix12_cost13(0xfff) == 0x007
static inline uint32_t mix12_cost13(uint32_t x) {
    x = (x - (x << 3)) & 0xfffu;
    x ^= x >> 5;
    x = (x + (x << 2)) & 0xfffu;
    x ^= x >> 4;
    x = (x * 0xb27u) & 0xfffu;
    x ^= x >> 6;
    return x;
}

// The inverse costs 23.
static inline uint32_t unmix12_cost13(uint32_t x) {
    x ^= x >> 6;
    x = (x * 0x497u) & 0xfffu;
    x ^= x >> 4;
    x ^= x >> 8;
    x = (x - (x << 2)) & 0xfffu;
    x = (x + (x << 4)) & 0xfffu;
    x = (x + (x << 8)) & 0xfffu;
    x ^= x >> 5;
    x ^= x >> 10;
    x = (x + (x << 3)) & 0xfffu;
    x = (x + (x << 6)) & 0xfffu;
    return x;
}
