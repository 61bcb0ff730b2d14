#!/bin/sh
# Runs whole searches without shifts with the built program, $PROGRAM. Each has to end under 3%.
# slow/no_shifts.sh sets $WIDTHS and $SEEDS to try more of them.
set -eu

for width in ${WIDTHS:-16 32}; do
  for seed in ${SEEDS:-1 4}; do
    output=$("$PROGRAM" --width "$width" --shift 99 --budget 40 --seed "$seed")
    last=$(echo "$output" | grep '^// ==== Cost' | tail -1)
    echo "$last" | grep -q 'bias of [012]\.' || { echo "$width bits, seed $seed: $last"; exit 1; }
  done
done
