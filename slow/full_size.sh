#!/bin/sh
# Runs whole searches with an optimized build, $PROGRAM. It takes about ten seconds on four cores.
set -eu

# Checks that the search finds a chain of cost 12 whose bias matches a pattern.
expect_bias() {
  pattern=$1
  shift
  output=$("$PROGRAM" "$@")
  echo "$output" | grep -q "Cost 12, with a bias of $pattern" || { echo "$output" | head -20; exit 1; }
}

# A perfect mixer would score about 0.049%, and MurmurHash3's 32-bit finalizer 0.056%.
expect_bias '0\.0[456]'
expect_bias '0\.0[45]' --width 64 --budget 4294967295
