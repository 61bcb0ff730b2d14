#!/bin/sh
# Checks that the built program, $PROGRAM, prints the same with any number of workers.
set -eu

# Compares a run on one worker with a run on each of these counts. The options follow the counts.
same_with() {
  counts=$1
  shift
  STET_CORES=1 "$PROGRAM" "$@" > one_worker
  for count in $counts; do
    STET_CORES=$count "$PROGRAM" "$@" > several
    cmp one_worker several || { echo "$count workers changed the output of: $*"; exit 1; }
  done
}

# This search's stages are long enough to wait for and to divide.
same_with "2 3 16" --width 40 --budget 12 --samples 300000 --rounds 6 --seed 3

# A search from a chain of the user's, and several tries with and without one.
options="--width 24 --budget 14"
same_with 16 $options --samples 100000 --rounds 3 --chain 'rot3 ^>>12 mul0x9e3779 ^>>11'
same_with 16 $options --samples 50000 --rounds 2 --tries 3
same_with 16 $options --samples 50000 --rounds 2 --tries 3 --chain mul0x9e3779

# Left to count the cores itself, it prints the same twice on all of them, and on one.
options="--width 24 --budget 14 --samples 200000 --rounds 4 --seed 5"
"$PROGRAM" $options > first
"$PROGRAM" $options > second
cmp first second
if command -v taskset > /dev/null; then
  core=$(taskset -cp $$ | sed 's/.*: //; s/[-,].*//')
  taskset -c "$core" "$PROGRAM" $options > one_core
  cmp first one_core
fi
