#!/bin/sh
# Runs the built program, $PROGRAM, with several tries.
set -eu

# They give the same output with any number of workers, with or without a chain of the user's.
options="--width 24 --budget 14 --samples 50000 --rounds 2 --tries 3"
for chain in "" "--chain mul0x9e3779"; do
  STET_CORES=1 "$PROGRAM" $options $chain > one_worker
  STET_CORES=16 "$PROGRAM" $options $chain > several
  cmp one_worker several
done

# Many short tries find a better chain than the first of them does.
least_bias() {
  "$PROGRAM" --samples 2048 --rounds 1 --tries "$1" > report
  sed -n 's|^// ==== Cost .* bias of \([0-9]*\)\..*|\1|p' report | tail -1
}

[ "$(least_bias 200)" -lt "$(least_bias 1)" ]
