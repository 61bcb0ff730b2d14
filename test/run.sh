#!/bin/sh
# Runs the built program, $PROGRAM, for what a simulated machine can't show.
set -eu

# The same options give the same output, on one core or on all of them.
options="--width 24 --budget 14 --samples 200000 --rounds 4 --seed 5"
"$PROGRAM" $options > first
"$PROGRAM" $options > second
cmp first second
if command -v taskset > /dev/null; then
  core=$(taskset -cp $$ | sed 's/.*: //; s/[-,].*//')
  taskset -c "$core" "$PROGRAM" $options > one_core
  cmp first one_core
fi

# With no options, it finds a chain near MurmurHash3's finalizer, which would score about 0.056%.
"$PROGRAM" > default
grep -q 'Cost 12, with a bias of 0\.0[456]' default || { head -20 default; exit 1; }

# Output that's lost isn't a success.
if [ -w /dev/full ] && "$PROGRAM" --samples 100 > /dev/full 2> errors; then
  echo "writing to a full disk succeeded"
  exit 1
fi
