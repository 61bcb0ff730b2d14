// Mixers of 8-bit words, for a budget of 3, from seed 1.
// A shift costs 2, a rotation 1 and a multiplication 3.
//
// cost      bias  less chance      worst  steps
//    2  86.4535%      unknown  100.0000%  +<<2
//    3  79.0000%      unknown  100.0000%  mul
//
// A pair of bits has a bias of 0% if the input bit flips the output bit half of the time, and
// 100% if always or never. "bias" is the root mean square of all pairs, and "worst" the largest.
// They're measured on 64 samples that the search didn't use.
// There a perfect mixer, whose outputs look random, would get about 12.5000% by chance.
// "less chance" estimates the bias on all inputs, where it would get about 8.8388%.
// A cost is left out if nothing that was found at it beats a cheaper chain.

#include <stdint.h>

// ==== Cost 2, with a bias of 86.4535% ====
// --chain '+<<2'

//   out 0
// in  0 @ @ @ . # # @ @
//     1 @ @ @ @ . # # @
//     2 @ @ @ . # . . #
//     3 @ @ @ @ . . . .
//     4 @ @ @ @ @ . # .
//     5 @ @ @ @ @ @ . #
//     6 @ @ @ @ @ @ @ .
//     7 @ @ @ @ @ @ @ @
// bias: @ from 90%   # from 50%   * from 10%   + from 1%   : less   . may be chance

// mix8_cost2(0x00) == 0x00
// mix8_cost2(0x01) == 0x05
// mix8_cost2(0x02) == 0x0a
// mix8_cost2(0x03) == 0x0f
// mix8_cost2(0x80) == 0x80
// mix8_cost2(0xff) == 0xfb
static inline uint32_t mix8_cost2(uint32_t x) {
    x = (x + (x << 2)) & 0xffu;
    return x;
}

// The inverse costs 4.
static inline uint32_t unmix8_cost2(uint32_t x) {
    x = (x - (x << 2)) & 0xffu;
    x = (x + (x << 4)) & 0xffu;
    return x;
}

// ==== Cost 3, with a bias of 79.0000% ====
// --chain 'mul0x2b'

//   out 0
// in  0 @ @ . . . . . .
//     1 @ @ . . . . . .
//     2 @ @ @ . . . . .
//     3 @ @ @ @ . . . .
//     4 @ @ @ @ @ . . .
//     5 @ @ @ @ @ @ . .
//     6 @ @ @ @ @ @ @ .
//     7 @ @ @ @ @ @ @ @
// bias: @ from 90%   # from 50%   * from 10%   + from 1%   : less   . may be chance

// mix8_cost3(0x00) == 0x00
// mix8_cost3(0x01) == 0x2b
// mix8_cost3(0x02) == 0x56
// mix8_cost3(0x03) == 0x81
// mix8_cost3(0x80) == 0x80
// mix8_cost3(0xff) == 0xd5
static inline uint32_t mix8_cost3(uint32_t x) {
    x = (x * 0x2bu) & 0xffu;
    return x;
}

// The inverse costs 3.
static inline uint32_t unmix8_cost3(uint32_t x) {
    x = (x * 0x83u) & 0xffu;
    return x;
}
