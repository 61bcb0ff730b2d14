#!/bin/sh
# Runs the built program, $PROGRAM, on chains of the user's own.
set -eu

# Two reports merge as README.md says, and the merge has no chain but theirs.
options="--width 24 --budget 14 --samples 20000"
"$PROGRAM" $options --rounds 4 --seed 1 > first
"$PROGRAM" $options --rounds 4 --seed 2 > second
sed -n 's|^// --chain|--chain|p' first second | xargs "$PROGRAM" $options --rounds 0 > merged
grep -h '^// --chain' first second > given
[ "$(grep -c '^// Your chain' merged)" -eq "$(wc -l < given)" ]
if grep '^// --chain' merged | grep -v -x -F -f given; then exit 1; fi

# A chain can be about as long as one argument may be.
chain=$(awk 'BEGIN { for (i = 0; i < 13000; i++) printf "^>>1 +<<1 " }')
"$PROGRAM" --width 64 --budget 52000 --samples 64 --rounds 0 --chain "$chain" > long
grep -q '^// Your chain 1 costs 52000 .* It is listed\.$' long
