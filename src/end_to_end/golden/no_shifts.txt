// Mixers of 10-bit words, for a budget of 24, from seed 1.
// A shift costs 99, a rotation 1 and a multiplication 3.
//
// cost      bias  less chance      worst  steps
//    3  77.9241%     77.8746%  100.0000%  mul
//   11  38.9475%     38.7334%   89.8438%  mul rot2 mul rot5 mul
//   15  17.1658%     16.6023%   45.3125%  mul rot7 mul rot3 mul rot5 mul
//   19  13.1031%     12.3459%   34.3750%  mul rot5 mul rot5 mul rot4 mul rot3 mul
//   23   8.7179%      7.5195%   25.0000%  mul rot7 mul rot5 mul rot5 mul rot7 mul rot5 mul
//
// A pair of bits has a bias of 0% if the input bit flips the output bit half of the time, and
// 100% if always or never. "bias" is the root mean square of all pairs, and "worst" the largest.
// They're measured on 256 samples that the search didn't use.
// There a perfect mixer, whose outputs look random, would get about 6.2500% by chance.
// "less chance" estimates the bias on all inputs, where it would get about 4.4194%.
// A cost is left out if nothing that was found at it beats a cheaper chain.

#include <stdint.h>

// ==== Cost 3, with a bias of 77.9241% ====
// --chain 'mul0x0ab'

//   out 0               8
// in  0 @ @ . * . * * * * *
//     1 @ @ . # * * * * * *
//     2 @ @ @ # . * * * * *
//     3 @ @ @ @ . * * * * *
//     4 @ @ @ @ @ * * * * *
//     5 @ @ @ @ @ @ * * * *
//     6 @ @ @ @ @ @ @ * * .
//     7 @ @ @ @ @ @ @ @ * *
//     8 @ @ @ @ @ @ @ @ @ *
//     9 @ @ @ @ @ @ @ @ @ @
// bias: @ from 90%   # from 50%   * from 10%   + from 1%   : less   . may be chance

// mix10_cost3(0x000) == 0x000
// mix10_cost3(0x001) == 0x0ab
// mix10_cost3(0x002) == 0x156
// mix10_cost3(0x003) == 0x201
// mix10_cost3(0x200) == 0x200
// mix10_cost3(0x3ff) == 0x355
static inline uint32_t mix10_cost3(uint32_t x) {
    x = (x * 0x0abu) & 0x3ffu;
    return x;
}

// The inverse costs 3.
static inline uint32_t unmix10_cost3(uint32_t x) {
    x = (x * 0x203u) & 0x3ffu;
    return x;
}

// ==== Cost 11, with a bias of 38.9475% ====
// --chain 'mul0x3b9 rot2 mul0x309 rot5 mul0x1cb'

//   out 0               8
// in  0 # # # # # . * * . *
//     1 * # # . * * * # # .
//     2 . * * * * * . * * *
//     3 . . . . . * . . . .
//     4 # # . . . . . # . *
//     5 * # # . . * . . * .
//     6 . # * . . . . . . .
//     7 # # # . * . * * * .
//     8 * # # # . . . * * .
//     9 . # * * * * . . * .
// bias: @ from 90%   # from 50%   * from 10%   + from 1%   : less   . may be chance

// mix10_cost11(0x000) == 0x000
// mix10_cost11(0x001) == 0x1a8
// mix10_cost11(0x002) == 0x043
// mix10_cost11(0x003) == 0x273
// mix10_cost11(0x200) == 0x170
// mix10_cost11(0x3ff) == 0x165
static inline uint32_t mix10_cost11(uint32_t x) {
    x = (x * 0x3b9u) & 0x3ffu;
    x = ((x << 2) | (x >> 8)) & 0x3ffu;
    x = (x * 0x309u) & 0x3ffu;
    x = ((x << 5) | (x >> 5)) & 0x3ffu;
    x = (x * 0x1cbu) & 0x3ffu;
    return x;
}

// The inverse costs 11.
static inline uint32_t unmix10_cost11(uint32_t x) {
    x = (x * 0x3e3u) & 0x3ffu;
    x = ((x << 5) | (x >> 5)) & 0x3ffu;
    x = (x * 0x339u) & 0x3ffu;
    x = ((x << 8) | (x >> 2)) & 0x3ffu;
    x = (x * 0x289u) & 0x3ffu;
    return x;
}

// ==== Cost 15, with a bias of 17.1658% ====
// --chain 'mul0x375 rot7 mul0x2b5 rot3 mul0x349 rot5 mul0x1cb'

//   out 0               8
// in  0 . . . . . . . . . .
//     1 * . . . . . . . . .
//     2 . . . . . * . . . .
//     3 . . . . * . . . . .
//     4 . . . . . . . * . .
//     5 . . . . . . . . . .
//     6 * . * . * . . . . .
//     7 * . . . * . . * . .
//     8 . . . . . . . . . .
//     9 * . . . * . . . * .
// bias: @ from 90%   # from 50%   * from 10%   + from 1%   : less   . may be chance

// mix10_cost15(0x000) == 0x000
// mix10_cost15(0x001) == 0x242
// mix10_cost15(0x002) == 0x194
// mix10_cost15(0x003) == 0x3fe
// mix10_cost15(0x200) == 0x3ec
// mix10_cost15(0x3ff) == 0x20e
static inline uint32_t mix10_cost15(uint32_t x) {
    x = (x * 0x375u) & 0x3ffu;
    x = ((x << 7) | (x >> 3)) & 0x3ffu;
    x = (x * 0x2b5u) & 0x3ffu;
    x = ((x << 3) | (x >> 7)) & 0x3ffu;
    x = (x * 0x349u) & 0x3ffu;
    x = ((x << 5) | (x >> 5)) & 0x3ffu;
    x = (x * 0x1cbu) & 0x3ffu;
    return x;
}

// The inverse costs 15.
static inline uint32_t unmix10_cost15(uint32_t x) {
    x = (x * 0x3e3u) & 0x3ffu;
    x = ((x << 5) | (x >> 5)) & 0x3ffu;
    x = (x * 0x2f9u) & 0x3ffu;
    x = ((x << 7) | (x >> 3)) & 0x3ffu;
    x = (x * 0x39du) & 0x3ffu;
    x = ((x << 3) | (x >> 7)) & 0x3ffu;
    x = (x * 0x0ddu) & 0x3ffu;
    return x;
}

// ==== Cost 19, with a bias of 13.1031% ====
// --chain 'mul0x375 rot5 mul0x2b5 rot5 mul0x309 rot4 mul0x1cf rot3 mul0x08d'

//   out 0               8
// in  0 . . . . . . . . . .
//     1 . . . * . . . . . .
//     2 . . . . . . . . . .
//     3 . . . . * . . . . .
//     4 . . . . . . . . . .
//     5 . . . . . . . . . .
//     6 * . . . . . . . . .
//     7 * * . * . . . . * .
//     8 . . . . . . . . . .
//     9 . . * . . . . . . .
// bias: @ from 90%   # from 50%   * from 10%   + from 1%   : less   . may be chance

// mix10_cost19(0x000) == 0x000
// mix10_cost19(0x001) == 0x1a3
// mix10_cost19(0x002) == 0x06a
// mix10_cost19(0x003) == 0x083
// mix10_cost19(0x200) == 0x3d5
// mix10_cost19(0x3ff) == 0x331
static inline uint32_t mix10_cost19(uint32_t x) {
    x = (x * 0x375u) & 0x3ffu;
    x = ((x << 5) | (x >> 5)) & 0x3ffu;
    x = (x * 0x2b5u) & 0x3ffu;
    x = ((x << 5) | (x >> 5)) & 0x3ffu;
    x = (x * 0x309u) & 0x3ffu;
    x = ((x << 4) | (x >> 6)) & 0x3ffu;
    x = (x * 0x1cfu) & 0x3ffu;
    x = ((x << 3) | (x >> 7)) & 0x3ffu;
    x = (x * 0x08du) & 0x3ffu;
    return x;
}

// The inverse costs 19.
static inline uint32_t unmix10_cost19(uint32_t x) {
    x = (x * 0x245u) & 0x3ffu;
    x = ((x << 7) | (x >> 3)) & 0x3ffu;
    x = (x * 0x12fu) & 0x3ffu;
    x = ((x << 6) | (x >> 4)) & 0x3ffu;
    x = (x * 0x339u) & 0x3ffu;
    x = ((x << 5) | (x >> 5)) & 0x3ffu;
    x = (x * 0x39du) & 0x3ffu;
    x = ((x << 5) | (x >> 5)) & 0x3ffu;
    x = (x * 0x0ddu) & 0x3ffu;
    return x;
}

// ==== Cost 23, with a bias of 8.7179% ====
// --chain 'mul0x2b5 rot7 mul0x309 rot5 mul0x375 rot5 mul0x1cb rot7 mul0x1d9 rot5 mul0x08d'

//   out 0               8
// in  0 . . . . . . . . . .
//     1 . . . . . . . . . .
//     2 . . . . . . . . . .
//     3 . . . . . . . . . .
//     4 . . . . . . . . . .
//     5 . . . . . . . . . .
//     6 . . . . . . . . . .
//     7 . . . . . . . . . .
//     8 . . . . . . . . . .
//     9 . . . . . . . . . .
// bias: @ from 90%   # from 50%   * from 10%   + from 1%   : less   . may be chance

// mix10_cost23(0x000) == 0x000
// mix10_cost23(0x001) == 0x27d
// mix10_cost23(0x002) == 0x233
// mix10_cost23(0x003) == 0x242
// mix10_cost23(0x200) == 0x321
// mix10_cost23(0x3ff) == 0x31a
static inline uint32_t mix10_cost23(uint32_t x) {
    x = (x * 0x2b5u) & 0x3ffu;
    x = ((x << 7) | (x >> 3)) & 0x3ffu;
    x = (x * 0x309u) & 0x3ffu;
    x = ((x << 5) | (x >> 5)) & 0x3ffu;
    x = (x * 0x375u) & 0x3ffu;
    x = ((x << 5) | (x >> 5)) & 0x3ffu;
    x = (x * 0x1cbu) & 0x3ffu;
    x = ((x << 7) | (x >> 3)) & 0x3ffu;
    x = (x * 0x1d9u) & 0x3ffu;
    x = ((x << 5) | (x >> 5)) & 0x3ffu;
    x = (x * 0x08du) & 0x3ffu;
    return x;
}

// The inverse costs 23.
static inline uint32_t unmix10_cost23(uint32_t x) {
    x = (x * 0x245u) & 0x3ffu;
    x = ((x << 5) | (x >> 5)) & 0x3ffu;
    x = (x * 0x269u) & 0x3ffu;
    x = ((x << 3) | (x >> 7)) & 0x3ffu;
    x = (x * 0x3e3u) & 0x3ffu;
    x = ((x << 5) | (x >> 5)) & 0x3ffu;
    x = (x * 0x0ddu) & 0x3ffu;
    x = ((x << 5) | (x >> 5)) & 0x3ffu;
    x = (x * 0x339u) & 0x3ffu;
    x = ((x << 3) | (x >> 7)) & 0x3ffu;
    x = (x * 0x39du) & 0x3ffu;
    return x;
}
