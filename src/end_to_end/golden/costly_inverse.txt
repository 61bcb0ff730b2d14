// Mixers of 11-bit words, for a budget of 9, from seed 1.
// A shift costs 3, a rotation 2 and a multiplication 50.
//
// cost      bias  less chance      worst  steps
//    9  65.8278%     65.7856%  100.0000%  +<<1 ^>>2 -<<3
//
// Your chain 1 costs 9 and has a bias of 65.8278%. It is listed.
// A chain found under another seed may have met this run's samples, which can flatter it.
//
// A pair of bits has a bias of 0% if the input bit flips the output bit half of the time, and
// 100% if always or never. "bias" is the root mean square of all pairs, and "worst" the largest.
// They're measured on 512 samples that the search didn't use.
// There a perfect mixer, whose outputs look random, would get about 4.4194% by chance.
// "less chance" estimates the bias on all inputs, where it would get about 3.1250%.
// A cost is left out if nothing that was found at it beats a cheaper chain.

#include <stdint.h>

// ==== Cost 9, with a bias of 65.8278% ====
// --chain '+<<1 ^>>2 -<<3'

//   out 0               8
// in  0 . # * * * . * # # # @
//     1 . * * * . . * . * # #
//     2 @ # * * * . . . * * #
//     3 @ @ * * . * . . * . *
//     4 @ @ @ * * . * . . * *
//     5 @ @ @ @ . . . . . . .
//     6 @ @ @ @ @ . . . * * .
//     7 @ @ @ @ @ @ . . . * .
//     8 @ @ @ @ @ @ @ . . . .
//     9 @ @ @ @ @ @ @ @ . . .
//    10 @ @ @ @ @ @ @ @ @ . *
// bias: @ from 90%   # from 50%   * from 10%   + from 1%   : less   . may be chance

// mix11_cost9(0x000) == 0x000
// mix11_cost9(0x001) == 0x7eb
// mix11_cost9(0x002) == 0x7cf
// mix11_cost9(0x003) == 0x7b3
// mix11_cost9(0x400) == 0x500
// mix11_cost9(0x7ff) == 0x5f2
static inline uint32_t mix11_cost9(uint32_t x) {
    x = (x + (x << 1)) & 0x7ffu;
    x ^= x >> 2;
    x = (x - (x << 3)) & 0x7ffu;
    return x;
}

// The inverse costs 27.
static inline uint32_t unmix11_cost9(uint32_t x) {
    x = (x + (x << 3)) & 0x7ffu;
    x = (x + (x << 6)) & 0x7ffu;
    x ^= x >> 2;
    x ^= x >> 4;
    x ^= x >> 8;
    x = (x - (x << 1)) & 0x7ffu;
    x = (x + (x << 2)) & 0x7ffu;
    x = (x + (x << 4)) & 0x7ffu;
    x = (x + (x << 8)) & 0x7ffu;
    return x;
}
