#!/bin/sh
# Follows README.md's first example with the built program, $PROGRAM, and compares what it shows.
set -eu

command -v cc > /dev/null || { echo "there's no C compiler" > "$SKIP_FILE"; exit 0; }

# Prints the indented lines from one pattern to another, without their indent.
shown() { sed -n "/$1/,/$2/s/^    //p" "$(dirname "$0")/../README.md"; }

"$PROGRAM" > mixers.h
shown '^### Choose a row' '^### Call it from C' | grep -v -x -F ... > excerpts
if grep -v -x -F -f mixers.h excerpts; then exit 1; fi

shown '^### Call it from C' '^Then compile' > demo.c
cc -Wall -Werror -o demo demo.c
./demo > printed
shown '^It prints three' '^## ' | cmp - printed
