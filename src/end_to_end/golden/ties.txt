// Mixers of 8-bit words, for a budget of 12, from seed 1.
// A shift costs 2, a rotation 1 and a multiplication 3.
//
// cost      bias  less chance      worst  steps
//    4  79.0000%      unknown  100.0000%  mul rot2
//    6  51.8458%      unknown  100.0000%  -<<3 rot1 mul
//    7  29.2004%      unknown  100.0000%  mul rot1 mul
//
// Your chain 1 costs 7 and has a bias of 71.5484%. It is left out.
// Your chain 2 costs 6 and has a bias of 51.8458%. It is listed.
// Your chain 3 costs 7 and has a bias of 29.2004%. It is listed.
// Your chain 4 costs 8 and has a bias of 100.0000%. It is left out.
// Your chain 5 costs 4 and has a bias of 79.0000%. It is listed.
// Your chain 6 costs 4 and has a bias of 79.0000%. It is left out.
// Your chain 7 costs 7 and has a bias of 29.2004%. It is listed.
// A chain found under another seed may have met this run's samples, which can flatter it.
//
// A pair of bits has a bias of 0% if the input bit flips the output bit half of the time, and
// 100% if always or never. "bias" is the root mean square of all pairs, and "worst" the largest.
// They're measured on 64 samples that the search didn't use.
// There a perfect mixer, whose outputs look random, would get about 12.5000% by chance.
// "less chance" estimates the bias on all inputs, where it would get about 8.8388%.
// A cost is left out if nothing that was found at it beats a cheaper chain.

#include <stdint.h>

// ==== Cost 4, with a bias of 79.0000% ====
// --chain 'mul0x2b rot2'

//   out 0
// in  0 . . @ @ . . . .
//     1 . . @ @ . . . .
//     2 . . @ @ @ . . .
//     3 . . @ @ @ @ . .
//     4 . . @ @ @ @ @ .
//     5 . . @ @ @ @ @ @
//     6 @ . @ @ @ @ @ @
//     7 @ @ @ @ @ @ @ @
// bias: @ from 90%   # from 50%   * from 10%   + from 1%   : less   . may be chance

// mix8_cost4(0x00) == 0x00
// mix8_cost4(0x01) == 0xac
// mix8_cost4(0x02) == 0x59
// mix8_cost4(0x03) == 0x06
// mix8_cost4(0x80) == 0x02
// mix8_cost4(0xff) == 0x57
static inline uint32_t mix8_cost4(uint32_t x) {
    x = (x * 0x2bu) & 0xffu;
    x = ((x << 2) | (x >> 6)) & 0xffu;
    return x;
}

// The inverse costs 4.
static inline uint32_t unmix8_cost4(uint32_t x) {
    x = ((x << 6) | (x >> 2)) & 0xffu;
    x = (x * 0x83u) & 0xffu;
    return x;
}

// ==== Cost 6, with a bias of 51.8458% ====
// --chain '-<<3 rot1 mul0xab'

//   out 0
// in  0 @ @ . # . # . .
//     1 # # # . . . # .
//     2 # # # # . . . .
//     3 . . # . . . . .
//     4 # # . . . . . .
//     5 # # # # # # # .
//     6 . . . . . . . .
//     7 @ @ . . . . . .
// bias: @ from 90%   # from 50%   * from 10%   + from 1%   : less   . may be chance

// mix8_cost6(0x00) == 0x00
// mix8_cost6(0x01) == 0x51
// mix8_cost6(0x02) == 0xf7
// mix8_cost6(0x03) == 0x9d
// mix8_cost6(0x80) == 0xab
// mix8_cost6(0xff) == 0x5a
static inline uint32_t mix8_cost6(uint32_t x) {
    x = (x - (x << 3)) & 0xffu;
    x = ((x << 1) | (x >> 7)) & 0xffu;
    x = (x * 0xabu) & 0xffu;
    return x;
}

// The inverse costs 8.
static inline uint32_t unmix8_cost6(uint32_t x) {
    x = (x * 0x03u) & 0xffu;
    x = ((x << 7) | (x >> 1)) & 0xffu;
    x = (x + (x << 3)) & 0xffu;
    x = (x + (x << 6)) & 0xffu;
    return x;
}

// ==== Cost 7, with a bias of 29.2004% ====
// --chain 'mul0xab rot1 mul0xab'

//   out 0
// in  0 . . . . . . . .
//     1 . . . . . . . .
//     2 . . . . . . . .
//     3 . . . . . . . .
//     4 . . . . . . . .
//     5 . . . . . . . .
//     6 . . . . . . . .
//     7 @ @ . . . . . #
// bias: @ from 90%   # from 50%   * from 10%   + from 1%   : less   . may be chance

// mix8_cost7(0x00) == 0x00
// mix8_cost7(0x01) == 0x1d
// mix8_cost7(0x02) == 0xe4
// mix8_cost7(0x03) == 0x56
// mix8_cost7(0x80) == 0xab
// mix8_cost7(0xff) == 0x8e
static inline uint32_t mix8_cost7(uint32_t x) {
    x = (x * 0xabu) & 0xffu;
    x = ((x << 1) | (x >> 7)) & 0xffu;
    x = (x * 0xabu) & 0xffu;
    return x;
}

// The inverse costs 7.
static inline uint32_t unmix8_cost7(uint32_t x) {
    x = (x * 0x03u) & 0xffu;
    x = ((x << 7) | (x >> 1)) & 0xffu;
    x = (x * 0x03u) & 0xffu;
    return x;
}
