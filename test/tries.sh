#!/bin/sh
# Runs the built program, $PROGRAM, with several tries.
set -eu

# Many short tries find a better chain than the first of them does.
least_bias() {
  "$PROGRAM" --samples 2048 --rounds 1 --tries "$1" > report
  sed -n 's|^// ==== Cost .* bias of \([0-9]*\)\..*|\1|p' report | tail -1
}

[ "$(least_bias 200)" -lt "$(least_bias 1)" ]
