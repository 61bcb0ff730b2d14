// Mixers of 8-bit words, for a budget of 12, from seed 6.
// A shift costs 2, a rotation 1 and a multiplication 3.
//
// cost      bias  less chance      worst  steps
//    2  84.7629%      unknown  100.0000%  +<<1
//   10   8.2310%    * unknown   46.8750%  ^>>2 ^<<1 -<<4 ^>>2 ^>>4
//
// Your chain 1 costs 2 and has a bias of 84.7629%. It is listed.
// Your chain 2 costs 10 and has a bias of 8.2310%. It is listed.
// A chain found under another seed may have met this run's samples, which can flatter it.
//
// A pair of bits has a bias of 0% if the input bit flips the output bit half of the time, and
// 100% if always or never. "bias" is the root mean square of all pairs, and "worst" the largest.
// They're measured on 64 samples that the search didn't use.
// There a perfect mixer, whose outputs look random, would get about 12.5000% by chance.
// "less chance" estimates the bias on all inputs, where it would get about 8.8388%.
// A cost is left out if nothing that was found at it beats a cheaper chain.
// * On these samples, a perfect mixer could get this bias and this worst pair by chance.

#include <stdint.h>

// ==== Cost 2, with a bias of 84.7629% ====
// --chain '+<<1'

//   out 0
// in  0 @ @ . # # @ @ @
//     1 @ @ . . . # # @
//     2 @ @ @ . . . # #
//     3 @ @ @ @ . . . #
//     4 @ @ @ @ @ . . .
//     5 @ @ @ @ @ @ . .
//     6 @ @ @ @ @ @ @ .
//     7 @ @ @ @ @ @ @ @
// bias: @ from 90%   # from 50%   * from 10%   + from 1%   : less   . may be chance

// mix8_cost2(0x00) == 0x00
// mix8_cost2(0x01) == 0x03
// mix8_cost2(0x02) == 0x06
// mix8_cost2(0x03) == 0x09
// mix8_cost2(0x80) == 0x80
// mix8_cost2(0xff) == 0xfd
static inline uint32_t mix8_cost2(uint32_t x) {
    x = (x + (x << 1)) & 0xffu;
    return x;
}

// The inverse costs 6.
static inline uint32_t unmix8_cost2(uint32_t x) {
    x = (x - (x << 1)) & 0xffu;
    x = (x + (x << 2)) & 0xffu;
    x = (x + (x << 4)) & 0xffu;
    return x;
}

// ==== Cost 10, with a bias of 8.2310% ====
// --chain '^>>2 ^<<1 -<<4 ^>>2 ^>>4'

//   out 0
// in  0 . . . . . . . .
//     1 . . . . . . . .
//     2 . . . . . . . .
//     3 . . . . . . . .
//     4 . . . . . . . .
//     5 . . . . . . . .
//     6 . . . . . . . .
//     7 . . . . . . . .
// bias: @ from 90%   # from 50%   * from 10%   + from 1%   : less   . may be chance

// mix8_cost10(0x00) == 0x00
// mix8_cost10(0x01) == 0xe9
// mix8_cost10(0x02) == 0x87
// mix8_cost10(0x03) == 0x91
// mix8_cost10(0x80) == 0xd5
// mix8_cost10(0xff) == 0x55
static inline uint32_t mix8_cost10(uint32_t x) {
    x ^= x >> 2;
    x = (x ^ (x << 1)) & 0xffu;
    x = (x - (x << 4)) & 0xffu;
    x ^= x >> 2;
    x ^= x >> 4;
    return x;
}

// The inverse costs 18.
static inline uint32_t unmix8_cost10(uint32_t x) {
    x ^= x >> 4;
    x ^= x >> 2;
    x ^= x >> 4;
    x = (x + (x << 4)) & 0xffu;
    x = (x ^ (x << 1)) & 0xffu;
    x = (x ^ (x << 2)) & 0xffu;
    x = (x ^ (x << 4)) & 0xffu;
    x ^= x >> 2;
    x ^= x >> 4;
    return x;
}
