// Mixers of 12-bit words, for a budget of 3, from seed 1.
// A shift costs 9, a rotation 9 and a multiplication 3.
//
// cost      bias  less chance      worst  steps
//    3  78.2135%     77.8309%  100.0000%  mul
//
// Your chain 1 costs 3 and has a bias of 87.6228%. It is left out.
// Your chain 2 costs 3 and has a bias of 78.2135%. It is listed.
// A chain found under another seed may have met this run's samples, which can flatter it.
//
// A pair of bits has a bias of 0% if the input bit flips the output bit half of the time, and
// 100% if always or never. "bias" is the root mean square of all pairs, and "worst" the largest.
// They're measured on 64 samples that the search didn't use.
// There a perfect mixer, whose outputs look random, would get about 12.5000% by chance.
// "less chance" estimates the bias on all inputs, where it would get about 2.2097%.
// A cost is left out if nothing that was found at it beats a cheaper chain.

#include <stdint.h>

// ==== Cost 3, with a bias of 78.2135% ====
// --chain 'mul0xcab'

//   out 0               8
// in  0 @ @ . # . . . . . . # .
//     1 @ @ . . . . . . . . . #
//     2 @ @ @ # . . . . . . . .
//     3 @ @ @ @ . . . # . . . .
//     4 @ @ @ @ @ . . . . . . .
//     5 @ @ @ @ @ @ . . . . . .
//     6 @ @ @ @ @ @ @ . . # . .
//     7 @ @ @ @ @ @ @ @ . . . .
//     8 @ @ @ @ @ @ @ @ @ . . .
//     9 @ @ @ @ @ @ @ @ @ @ . #
//    10 @ @ @ @ @ @ @ @ @ @ @ .
//    11 @ @ @ @ @ @ @ @ @ @ @ @
// bias: @ from 90%   # from 50%   * from 10%   + from 1%   : less   . may be chance

// mix12_cost3(0x000) == 0x000
// mix12_cost3(0x001) == 0xcab
// mix12_cost3(0x002) == 0x956
// mix12_cost3(0x003) == 0x601
// mix12_cost3(0x800) == 0x800
// mix12_cost3(0xfff) == 0x355
static inline uint32_t mix12_cost3(uint32_t x) {
    x = (x * 0xcabu) & 0xfffu;
    return x;
}

// The inverse costs 3.
static inline uint32_t unmix12_cost3(uint32_t x) {
    x = (x * 0xe03u) & 0xfffu;
    return x;
}
