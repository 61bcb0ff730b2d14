#!/bin/sh
# Runs the built program, $PROGRAM, for what a simulated machine can't show.
set -eu

# The same options give the same output, on one core or on all of them.
options="--width 24 --budget 14 --samples 200000 --rounds 4 --seed 5"
"$PROGRAM" $options > first
"$PROGRAM" $options > second
cmp first second
if command -v taskset > /dev/null; then
  core=$(taskset -cp $$ | sed 's/.*: //; s/[-,].*//')
  taskset -c "$core" "$PROGRAM" $options > one_core
  cmp first one_core
fi

# So do any numbers of workers, in a search whose stages are long enough to wait for and to divide.
options="--width 40 --budget 12 --samples 300000 --rounds 6 --seed 3"
STET_CORES=1 "$PROGRAM" $options > one_worker
for count in 2 3 16; do
  STET_CORES=$count "$PROGRAM" $options > several
  cmp one_worker several
done

# A short search finds a 32-bit chain that's close to perfect, which would score about 0.39% here.
"$PROGRAM" --samples 65536 --rounds 40 > short
grep -q 'Cost 12, with a bias of 0\.[34]' short || { head -20 short; exit 1; }

# Output that's lost isn't a success.
if [ -w /dev/full ] && "$PROGRAM" --samples 100 > /dev/full 2> errors; then
  echo "writing to a full disk succeeded"
  exit 1
fi
