// Mixers of 12-bit words, for a budget of 12, from seed 5.
// A shift costs 2, a rotation 1 and a multiplication 3.
//
// cost      bias  less chance      worst  steps
//   12  51.0874%     50.8806%  100.0000%  rot3 mul mul ^>>5 +<<2 rot7
//
// Your chain 1 costs 12 and has a bias of 51.0874%. It is listed.
// A chain found under another seed may have met this run's samples, which can flatter it.
//
// A pair of bits has a bias of 0% if the input bit flips the output bit half of the time, and
// 100% if always or never. "bias" is the root mean square of all pairs, and "worst" the largest.
// They're measured on 300 samples that the search didn't use.
// There a perfect mixer, whose outputs look random, would get about 5.7735% by chance.
// "less chance" estimates the bias on all inputs, where it would get about 2.2097%.
// A cost is left out if nothing that was found at it beats a cheaper chain.

#include <stdint.h>

// ==== Cost 12, with a bias of 51.0874% ====
// --chain 'rot3 mul0xa5b mul0x001 ^>>5 +<<2 rot7'

//   out 0               8
// in  0 . * . . . . # * * * . .
//     1 . . . . . * . . # . * .
//     2 . . . . . * # @ . * . .
//     3 . . . * . . # @ @ . # .
//     4 . . . . * # * @ @ @ . *
//     5 * . . . . * # @ @ @ @ .
//     6 . * . * . . # @ @ @ @ @
//     7 @ . * . . # . @ @ @ @ @
//     8 @ @ . # * * # @ @ @ @ @
//     9 . . . . . * . # * . . .
//    10 . . . . . * # * # . . .
//    11 . . . . . * # * * . . .
// bias: @ from 90%   # from 50%   * from 10%   + from 1%   : less   . may be chance

// mix12_cost12(0x000) == 0x000
// mix12_cost12(0x001) == 0x370
// mix12_cost12(0x002) == 0x8e0
// mix12_cost12(0x003) == 0xe5f
// mix12_cost12(0x800) == 0x1ee
// mix12_cost12(0xfff) == 0x45d
static inline uint32_t mix12_cost12(uint32_t x) {
    x = ((x << 3) | (x >> 9)) & 0xfffu;
    x = (x * 0xa5bu) & 0xfffu;
    x = (x * 0x001u) & 0xfffu;
    x ^= x >> 5;
    x = (x + (x << 2)) & 0xfffu;
    x = ((x << 7) | (x >> 5)) & 0xfffu;
    return x;
}

// The inverse costs 18.
static inline uint32_t unmix12_cost12(uint32_t x) {
    x = ((x << 5) | (x >> 7)) & 0xfffu;
    x = (x - (x << 2)) & 0xfffu;
    x = (x + (x << 4)) & 0xfffu;
    x = (x + (x << 8)) & 0xfffu;
    x ^= x >> 5;
    x ^= x >> 10;
    x = (x * 0x001u) & 0xfffu;
    x = (x * 0x5d3u) & 0xfffu;
    x = ((x << 9) | (x >> 3)) & 0xfffu;
    return x;
}
