#!/bin/sh
# Runs the built program, $PROGRAM, for what a simulated machine can't show.
set -eu

# A short search finds a 32-bit chain that's close to perfect, which would score about 0.39% here.
"$PROGRAM" --samples 65536 --rounds 40 > short
grep -q 'Cost 12, with a bias of 0\.[34]' short || { head -20 short; exit 1; }

# Output that's lost isn't a success.
if [ -w /dev/full ] && "$PROGRAM" --samples 100 > /dev/full 2> errors; then
  echo "writing to a full disk succeeded"
  exit 1
fi
