#!/bin/sh
# Tries the built program, $PROGRAM, in an empty folder.
set -eu

printf 'size 20 20\nbrush 4\ndip 0\nstroke\n0 1 1 1\n1 9 9 1\n' > dash.txt
"$PROGRAM" dash.txt out
test -s out/frame-0000.ppm
"$PROGRAM" --help | grep -q usage
