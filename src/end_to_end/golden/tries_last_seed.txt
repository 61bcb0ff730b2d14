// Mixers of 40-bit words, for a budget of 2, from seed 18446744073709551615, in 2 tries.
// A shift costs 2, a rotation 1 and a multiplication 3.
//
// cost      bias  less chance      worst  steps
//    2  94.4597%     94.4596%  100.0000%  +<<4
//
// Your chain 1 costs 2 and has a bias of 94.4597%. It is listed.
// Your chain 2 costs 2 and has a bias of 94.4597%. It is listed.
// A chain found under another seed may have met this run's samples, which can flatter it.
//
// A pair of bits has a bias of 0% if the input bit flips the output bit half of the time, and
// 100% if always or never. "bias" is the root mean square of all pairs, and "worst" the largest.
// They're measured on 131,072 samples that the search didn't use.
// There a perfect mixer, whose outputs look random, would get about 0.2762% by chance.
// "less chance" estimates the bias on all inputs, where it would get about 0.0001%.
// A cost is left out if nothing that was found at it beats a cheaper chain.

#include <stdint.h>

// ==== Cost 2, with a bias of 94.4597% ====
// --chain '+<<4'

//   out 0       8       16      24      32
// in  0 @@@@@.###@@@@@@@@@@@@@@@@@@@@@@@@@@@@@@@
//     1 @@@@@@.###@@@@@@@@@@@@@@@@@@@@@@@@@@@@@@
//     2 @@@@@@@.*##@@@@@@@@@@@@@@@@@@@@@@@@@@@@@
//     3 @@@@@@@@.*##@@@@@@@@@@@@@@@@@@@@@@@@@@@@
//     4 @@@@@.###+*##@@@@@@@@@@@@@@@@@@@@@@@@@@@
//     5 @@@@@@.###+*##@@@@@@@@@@@@@@@@@@@@@@@@@@
//     6 @@@@@@@.*##+*##@@@@@@@@@@@@@@@@@@@@@@@@@
//     7 @@@@@@@@.*##+*##@@@@@@@@@@@@@@@@@@@@@@@@
//     8 @@@@@@@@@+###+*##@@@@@@@@@@@@@@@@@@@@@@@
//     9 @@@@@@@@@@+###+*##@@@@@@@@@@@@@@@@@@@@@@
//    10 @@@@@@@@@@@+###+*##@@@@@@@@@@@@@@@@@@@@@
//    11 @@@@@@@@@@@@+###+*##@@@@@@@@@@@@@@@@@@@@
//    12 @@@@@@@@@@@@@+###+*##@@@@@@@@@@@@@@@@@@@
//    13 @@@@@@@@@@@@@@+###+*##@@@@@@@@@@@@@@@@@@
//    14 @@@@@@@@@@@@@@@+###+*##@@@@@@@@@@@@@@@@@
//    15 @@@@@@@@@@@@@@@@+###+*##@@@@@@@@@@@@@@@@
//    16 @@@@@@@@@@@@@@@@@+###+*##@@@@@@@@@@@@@@@
//    17 @@@@@@@@@@@@@@@@@@+###+*##@@@@@@@@@@@@@@
//    18 @@@@@@@@@@@@@@@@@@@+###+*##@@@@@@@@@@@@@
//    19 @@@@@@@@@@@@@@@@@@@@+###+*##@@@@@@@@@@@@
//    20 @@@@@@@@@@@@@@@@@@@@@+###+*##@@@@@@@@@@@
//    21 @@@@@@@@@@@@@@@@@@@@@@+###+*##@@@@@@@@@@
//    22 @@@@@@@@@@@@@@@@@@@@@@@+###+*##@@@@@@@@@
//    23 @@@@@@@@@@@@@@@@@@@@@@@@+###+*##@@@@@@@@
//    24 @@@@@@@@@@@@@@@@@@@@@@@@@+###+*##@@@@@@@
//    25 @@@@@@@@@@@@@@@@@@@@@@@@@@+###+*##@@@@@@
//    26 @@@@@@@@@@@@@@@@@@@@@@@@@@@+###+*##@@@@@
//    27 @@@@@@@@@@@@@@@@@@@@@@@@@@@@+###+*##@@@@
//    28 @@@@@@@@@@@@@@@@@@@@@@@@@@@@@+###+*##@@@
//    29 @@@@@@@@@@@@@@@@@@@@@@@@@@@@@@+###+*##@@
//    30 @@@@@@@@@@@@@@@@@@@@@@@@@@@@@@@+###+*##@
//    31 @@@@@@@@@@@@@@@@@@@@@@@@@@@@@@@@+###+*##
//    32 @@@@@@@@@@@@@@@@@@@@@@@@@@@@@@@@@+###+*#
//    33 @@@@@@@@@@@@@@@@@@@@@@@@@@@@@@@@@@+###+*
//    34 @@@@@@@@@@@@@@@@@@@@@@@@@@@@@@@@@@@+###+
//    35 @@@@@@@@@@@@@@@@@@@@@@@@@@@@@@@@@@@@+###
//    36 @@@@@@@@@@@@@@@@@@@@@@@@@@@@@@@@@@@@@+##
//    37 @@@@@@@@@@@@@@@@@@@@@@@@@@@@@@@@@@@@@@+#
//    38 @@@@@@@@@@@@@@@@@@@@@@@@@@@@@@@@@@@@@@@+
//    39 @@@@@@@@@@@@@@@@@@@@@@@@@@@@@@@@@@@@@@@@
// bias: @ from 90%   # from 50%   * from 10%   + from 1%   : less   . may be chance

// mix40_cost2(0x0000000000) == 0x0000000000
// mix40_cost2(0x0000000001) == 0x0000000011
// mix40_cost2(0x0000000002) == 0x0000000022
// mix40_cost2(0x0000000003) == 0x0000000033
// mix40_cost2(0x8000000000) == 0x8000000000
// mix40_cost2(0xffffffffff) == 0xffffffffef
static inline uint64_t mix40_cost2(uint64_t x) {
    x = (x + (x << 4)) & 0xffffffffffu;
    return x;
}

// The inverse costs 8.
static inline uint64_t unmix40_cost2(uint64_t x) {
    x = (x - (x << 4)) & 0xffffffffffu;
    x = (x + (x << 8)) & 0xffffffffffu;
    x = (x + (x << 16)) & 0xffffffffffu;
    x = (x + (x << 32)) & 0xffffffffffu;
    return x;
}
