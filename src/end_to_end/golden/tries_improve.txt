// Mixers of 10-bit words, for a budget of 8, from seed 4, in 3 tries.
// A shift costs 2, a rotation 1 and a multiplication 3.
//
// cost      bias  less chance      worst  steps
//    2  86.3433%     86.3144%  100.0000%  +<<1
//    3  79.1188%     79.0724%  100.0000%  mul
//    4  74.8426%     74.7850%  100.0000%  +<<1 ^>>3
//    5  63.6548%     63.5631%  100.0000%  mul ^>>4
//    7  35.2879%     35.0439%  100.0000%  ^>>5 mul ^>>4
//
// Your chain 1 costs 7 and has a bias of 63.7028%. It is left out.
// A chain found under another seed may have met this run's samples, which can flatter it.
//
// A pair of bits has a bias of 0% if the input bit flips the output bit half of the time, and
// 100% if always or never. "bias" is the root mean square of all pairs, and "worst" the largest.
// They're measured on 256 samples that the search didn't use.
// There a perfect mixer, whose outputs look random, would get about 6.2500% by chance.
// "less chance" estimates the bias on all inputs, where it would get about 4.4194%.
// A cost is left out if nothing that was found at it beats a cheaper chain.

#include <stdint.h>

// ==== Cost 2, with a bias of 86.3433% ====
// --chain '+<<1'

//   out 0               8
// in  0 @ @ . # # # @ @ @ @
//     1 @ @ . # . # # @ @ @
//     2 @ @ @ # . * # # @ @
//     3 @ @ @ @ . * * # # @
//     4 @ @ @ @ @ * * * # #
//     5 @ @ @ @ @ @ * * * #
//     6 @ @ @ @ @ @ @ * * *
//     7 @ @ @ @ @ @ @ @ * *
//     8 @ @ @ @ @ @ @ @ @ *
//     9 @ @ @ @ @ @ @ @ @ @
// bias: @ from 90%   # from 50%   * from 10%   + from 1%   : less   . may be chance

// mix10_cost2(0x000) == 0x000
// mix10_cost2(0x001) == 0x003
// mix10_cost2(0x002) == 0x006
// mix10_cost2(0x003) == 0x009
// mix10_cost2(0x200) == 0x200
// mix10_cost2(0x3ff) == 0x3fd
static inline uint32_t mix10_cost2(uint32_t x) {
    x = (x + (x << 1)) & 0x3ffu;
    return x;
}

// The inverse costs 8.
static inline uint32_t unmix10_cost2(uint32_t x) {
    x = (x - (x << 1)) & 0x3ffu;
    x = (x + (x << 2)) & 0x3ffu;
    x = (x + (x << 4)) & 0x3ffu;
    x = (x + (x << 8)) & 0x3ffu;
    return x;
}

// ==== Cost 3, with a bias of 79.1188% ====
// --chain 'mul0x15b'

//   out 0               8
// in  0 @ @ . # . # . * . *
//     1 @ @ . # . * # . * *
//     2 @ @ @ # . * * # . *
//     3 @ @ @ @ . * * * # .
//     4 @ @ @ @ @ . # . * #
//     5 @ @ @ @ @ @ . * * *
//     6 @ @ @ @ @ @ @ . * *
//     7 @ @ @ @ @ @ @ @ . *
//     8 @ @ @ @ @ @ @ @ @ .
//     9 @ @ @ @ @ @ @ @ @ @
// bias: @ from 90%   # from 50%   * from 10%   + from 1%   : less   . may be chance

// mix10_cost3(0x000) == 0x000
// mix10_cost3(0x001) == 0x15b
// mix10_cost3(0x002) == 0x2b6
// mix10_cost3(0x003) == 0x011
// mix10_cost3(0x200) == 0x200
// mix10_cost3(0x3ff) == 0x2a5
static inline uint32_t mix10_cost3(uint32_t x) {
    x = (x * 0x15bu) & 0x3ffu;
    return x;
}

// The inverse costs 3.
static inline uint32_t unmix10_cost3(uint32_t x) {
    x = (x * 0x2d3u) & 0x3ffu;
    return x;
}

// ==== Cost 4, with a bias of 74.8426% ====
// --chain '+<<1 ^>>3'

//   out 0               8
// in  0 # # . # # # @ @ @ @
//     1 # . . * * # # @ @ @
//     2 # . * * . * # # @ @
//     3 @ . * * * . * # # @
//     4 @ @ * * * * . * # #
//     5 @ @ @ * * * * * * #
//     6 @ @ @ @ * * * * * *
//     7 @ @ @ @ @ * * @ * *
//     8 @ @ @ @ @ @ * @ @ *
//     9 @ @ @ @ @ @ @ @ @ @
// bias: @ from 90%   # from 50%   * from 10%   + from 1%   : less   . may be chance

// mix10_cost4(0x000) == 0x000
// mix10_cost4(0x001) == 0x003
// mix10_cost4(0x002) == 0x006
// mix10_cost4(0x003) == 0x008
// mix10_cost4(0x200) == 0x240
// mix10_cost4(0x3ff) == 0x382
static inline uint32_t mix10_cost4(uint32_t x) {
    x = (x + (x << 1)) & 0x3ffu;
    x ^= x >> 3;
    return x;
}

// The inverse costs 12.
static inline uint32_t unmix10_cost4(uint32_t x) {
    x ^= x >> 3;
    x ^= x >> 6;
    x = (x - (x << 1)) & 0x3ffu;
    x = (x + (x << 2)) & 0x3ffu;
    x = (x + (x << 4)) & 0x3ffu;
    x = (x + (x << 8)) & 0x3ffu;
    return x;
}

// ==== Cost 5, with a bias of 63.6548% ====
// --chain 'mul0x2a5 ^>>4'

//   out 0               8
// in  0 * # . . . * . * . *
//     1 . # # . . . # . * *
//     2 * . * . . . * # . *
//     3 . * * * . . * * # .
//     4 @ * # . * * # . * #
//     5 @ @ . * * * . * * *
//     6 @ @ @ . # * @ . # *
//     7 @ @ @ @ . * @ @ . *
//     8 @ @ @ @ @ . @ @ @ .
//     9 @ @ @ @ @ @ @ @ @ @
// bias: @ from 90%   # from 50%   * from 10%   + from 1%   : less   . may be chance

// mix10_cost5(0x000) == 0x000
// mix10_cost5(0x001) == 0x28f
// mix10_cost5(0x002) == 0x15e
// mix10_cost5(0x003) == 0x3d1
// mix10_cost5(0x200) == 0x220
// mix10_cost5(0x3ff) == 0x14e
static inline uint32_t mix10_cost5(uint32_t x) {
    x = (x * 0x2a5u) & 0x3ffu;
    x ^= x >> 4;
    return x;
}

// The inverse costs 7.
static inline uint32_t unmix10_cost5(uint32_t x) {
    x ^= x >> 4;
    x ^= x >> 8;
    x = (x * 0x12du) & 0x3ffu;
    return x;
}

// ==== Cost 7, with a bias of 35.2879% ====
// --chain '^>>5 mul0x2b5 ^>>4'

//   out 0               8
// in  0 * * # . . . # . * *
//     1 . * * # . . * # . *
//     2 * * * . * . * . # .
//     3 . # * * . * * * * #
//     4 @ . * * * . * * * *
//     5 * * . . . . . . * *
//     6 . * * . . . * . . *
//     7 * * * . . . * . . .
//     8 . # * * . . * * * .
//     9 @ . * * * . * * * *
// bias: @ from 90%   # from 50%   * from 10%   + from 1%   : less   . may be chance

// mix10_cost7(0x000) == 0x000
// mix10_cost7(0x001) == 0x29e
// mix10_cost7(0x002) == 0x17c
// mix10_cost7(0x003) == 0x01e
// mix10_cost7(0x200) == 0x145
// mix10_cost7(0x3ff) == 0x176
static inline uint32_t mix10_cost7(uint32_t x) {
    x ^= x >> 5;
    x = (x * 0x2b5u) & 0x3ffu;
    x ^= x >> 4;
    return x;
}

// The inverse costs 9.
static inline uint32_t unmix10_cost7(uint32_t x) {
    x ^= x >> 4;
    x ^= x >> 8;
    x = (x * 0x39du) & 0x3ffu;
    x ^= x >> 5;
    return x;
}
