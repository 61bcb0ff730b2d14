// Mixers of 16-bit words, for a budget of 20, from seed 2.
// A shift costs 2, a rotation 1 and a multiplication 3.
//
// cost     bias  less chance    worst  steps
//   16  0.8590%    * 0.6578%  2.4780%  ^>>9 mul ^>>4 -<<5 ^>>8 mul ^>>8
//   17  0.7678%    * 0.5333%  2.3071%  ^>>9 mul ^>>7 mul ^>>6 mul ^>>7
//
// Your chain 1 costs 16 and has a bias of 0.8590%. It is listed.
// Your chain 2 costs 17 and has a bias of 0.7678%. It is listed.
// A chain found under another seed may have met this run's samples, which can flatter it.
//
// A pair of bits has a bias of 0% if the input bit flips the output bit half of the time, and
// 100% if always or never. "bias" is the root mean square of all pairs, and "worst" the largest.
// They're measured on 16,384 samples that the search didn't use.
// There a perfect mixer, whose outputs look random, would get about 0.7813% by chance.
// "less chance" estimates the bias on all inputs, where it would get about 0.5524%.
// A cost is left out if nothing that was found at it beats a cheaper chain.
// * On these samples, a perfect mixer could get this bias and this worst pair by chance.

#include <stdint.h>

// ==== Cost 16, with a bias of 0.8590% ====
// --chain '^>>9 mul0x26ad ^>>4 -<<5 ^>>8 mul0x366b ^>>8'

//   out 0               8
// in  0 . . . . . . . . . . . . . . . .
//     1 . . . . . . . . . . . . . . . .
//     2 . . . . . . . . . . . . . . . .
//     3 . . . . . . . . . . . . . . . .
//     4 . . . . . . . . . . . . . . . .
//     5 . . . . . . . . . . . . . . . .
//     6 . . . . . . . . . . . . . . . .
//     7 . . . . . . . . . . . . . . . .
//     8 . . . . . . . . . . . . . . . .
//     9 . . . . . . . . . . . . . . . .
//    10 . . . . . . . . . . . . . . . .
//    11 . . . . . . . . . . . . . . . .
//    12 . . . . . . . . . . . . . . . .
//    13 . . . . . . . . . . . . . . . .
//    14 . . . . . . . . . . . . . . . .
//    15 . . . . . . . . . . . . . . . .
// bias: @ from 90%   # from 50%   * from 10%   + from 1%   : less   . may be chance

// mix16_cost16(0x0000) == 0x0000
// mix16_cost16(0x0001) == 0x0e2a
// mix16_cost16(0x0002) == 0xb951
// mix16_cost16(0x0003) == 0x59d6
// mix16_cost16(0x8000) == 0x0570
// mix16_cost16(0xffff) == 0x74bc
static inline uint32_t mix16_cost16(uint32_t x) {
    x ^= x >> 9;
    x = (x * 0x26adu) & 0xffffu;
    x ^= x >> 4;
    x = (x - (x << 5)) & 0xffffu;
    x ^= x >> 8;
    x = (x * 0x366bu) & 0xffffu;
    x ^= x >> 8;
    return x;
}

// The inverse costs 20.
static inline uint32_t unmix16_cost16(uint32_t x) {
    x ^= x >> 8;
    x = (x * 0xc643u) & 0xffffu;
    x ^= x >> 8;
    x = (x + (x << 5)) & 0xffffu;
    x = (x + (x << 10)) & 0xffffu;
    x ^= x >> 4;
    x ^= x >> 8;
    x = (x * 0x2d25u) & 0xffffu;
    x ^= x >> 9;
    return x;
}

// ==== Cost 17, with a bias of 0.7678% ====
// --chain '^>>9 mul0x62ad ^>>7 mul0xc393 ^>>6 mul0xc755 ^>>7'

//   out 0               8
// in  0 . . . . . . . . . . . . . . . .
//     1 . . . . . . . . . . . . . . . .
//     2 . . . . . . . . . . . . . . . .
//     3 . . . . . . . . . . . . . . . .
//     4 . . . . . . . . . . . . . . . .
//     5 . . . . . . . . . . . . . . . .
//     6 . . . . . . . . . . . . . . . .
//     7 . . . . . . . . . . . . . . . .
//     8 . . . . . . . . . . . . . . . .
//     9 . . . . . . . . . . . . . . . .
//    10 . . . . . . . . . . . . . . . .
//    11 . . . . . . . . . . . . . . . .
//    12 . . . . . . . . . . . . . . . .
//    13 . . . . . . . . . . . . . . . .
//    14 . . . . . . . . . . . . . . . .
//    15 . . . . . . . . . . . . . . . .
// bias: @ from 90%   # from 50%   * from 10%   + from 1%   : less   . may be chance

// mix16_cost17(0x0000) == 0x0000
// mix16_cost17(0x0001) == 0x48a6
// mix16_cost17(0x0002) == 0x03c6
// mix16_cost17(0x0003) == 0x97cb
// mix16_cost17(0x8000) == 0x787d
// mix16_cost17(0xffff) == 0x39a6
static inline uint32_t mix16_cost17(uint32_t x) {
    x ^= x >> 9;
    x = (x * 0x62adu) & 0xffffu;
    x ^= x >> 7;
    x = (x * 0xc393u) & 0xffffu;
    x ^= x >> 6;
    x = (x * 0xc755u) & 0xffffu;
    x ^= x >> 7;
    return x;
}

// The inverse costs 23.
static inline uint32_t unmix16_cost17(uint32_t x) {
    x ^= x >> 7;
    x ^= x >> 14;
    x = (x * 0xfdfdu) & 0xffffu;
    x ^= x >> 6;
    x ^= x >> 12;
    x = (x * 0xd29bu) & 0xffffu;
    x ^= x >> 7;
    x ^= x >> 14;
    x = (x * 0x5125u) & 0xffffu;
    x ^= x >> 9;
    return x;
}
