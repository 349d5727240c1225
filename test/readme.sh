#!/bin/sh
# Runs README.md's first example with $PROGRAM, and checks what README.md shows of its results.
set -eu

readme="$(dirname "$0")/../README.md"

# Prints the indented lines from the first that begins with $1 to the next that begins with $2.
shown() { sed -n "/^    $1/,/^    $2/s/^    //p" "$readme"; }

mkdir tmp
ln -s "$PROGRAM" tmp/main
shown 'cat > tmp.arch.txt' 'tmp.main' | sh -eu > summary
shown 'frames:' 'title:' | diff - summary
test -e tmp/arch/frame-0095.ppm

head -n 3 tmp/arch/water.csv > rows
shown 'frame,seconds' '1,' | diff - rows
