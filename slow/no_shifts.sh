#!/bin/sh
# Runs 36 whole searches without shifts, with an optimized build, $PROGRAM. It takes about two and a
# half minutes on four cores.
WIDTHS="16 24 32" SEEDS=$(seq 12) exec "$(dirname "$0")/../test/no_shifts.sh"
