// Mixers of 10-bit words, for a budget of 12, from seed 1.
// A shift costs 2, a rotation 1 and a multiplication 3.
//
// cost       bias  less chance      worst  steps
//    2  100.0000%    * unknown  100.0000%  ^>>5
//
// Your chain 1 costs 5 and has a bias of 100.0000%. It is left out.
// Your chain 2 costs 2 and has a bias of 100.0000%. It is listed.
// A chain found under another seed may have met this run's samples, which can flatter it.
//
// A pair of bits has a bias of 0% if the input bit flips the output bit half of the time, and
// 100% if always or never. "bias" is the root mean square of all pairs, and "worst" the largest.
// They're measured on 1 sample that the search didn't use.
// There a perfect mixer, whose outputs look random, would get about 100.0000% by chance.
// "less chance" estimates the bias on all inputs, where it would get about 4.4194%.
// A cost is left out if nothing that was found at it beats a cheaper chain.
// * On these samples, a perfect mixer could get this bias and this worst pair by chance.

#include <stdint.h>

// ==== Cost 2, with a bias of 100.0000% ====
// --chain '^>>5'

//   out 0               8
// in  0 @ @ @ @ @ @ @ @ @ @
//     1 @ @ @ @ @ @ @ @ @ @
//     2 @ @ @ @ @ @ @ @ @ @
//     3 @ @ @ @ @ @ @ @ @ @
//     4 @ @ @ @ @ @ @ @ @ @
//     5 @ @ @ @ @ @ @ @ @ @
//     6 @ @ @ @ @ @ @ @ @ @
//     7 @ @ @ @ @ @ @ @ @ @
//     8 @ @ @ @ @ @ @ @ @ @
//     9 @ @ @ @ @ @ @ @ @ @
// bias: @ from 90%   # from 50%   * from 10%   + from 1%   : less   . may be chance

// mix10_cost2(0x000) == 0x000
// mix10_cost2(0x001) == 0x001
// mix10_cost2(0x002) == 0x002
// mix10_cost2(0x003) == 0x003
// mix10_cost2(0x200) == 0x210
// mix10_cost2(0x3ff) == 0x3e0
static inline uint32_t mix10_cost2(uint32_t x) {
    x ^= x >> 5;
    return x;
}

// The inverse costs 2.
static inline uint32_t unmix10_cost2(uint32_t x) {
    x ^= x >> 5;
    return x;
}
