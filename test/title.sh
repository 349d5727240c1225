#!/bin/sh
# Has $PROGRAM make the example's ten-second title, on paving and as a matte, and then the longest
# title that there can be.
set -eu

example="$(dirname "$0")/../examples/water-stone.txt"
"$PROGRAM" "$example" title --write 3 --hold 2 --fade 5 > summary
diff - summary <<END
frames: 240, at 24 a second
most visible: 10.242 s, with 107,129 wet pixels
title: 72 writing, 48 held, 120 fading, from 0.200 s to 39.250 s
END
test "$(ls title | wc -l)" -eq 242

# It holds on the chosen picture, and ends as dry as it began.
for number in $(seq -f %04g 72 119); do cmp title/best.ppm "title/frame-$number.ppm"; done
cmp title/frame-0000.ppm title/frame-0239.ppm

# This pins every byte of the frames, so it changes only if the pictures are meant to.
test "$(cat title/frame-*.ppm | cksum)" = '385573265 373251600'

# The matte lines up with it, is darker than white at just the wet pixels, and ends white.
darkened_bytes() { tail -c $((3 * 960 * 540)) "$1" | tr -d '\377' | wc -c; }
"$PROGRAM" "$example" matte --write 3 --hold 2 --fade 5 --matte | diff summary -
cmp title/water.csv matte/water.csv
test "$(ls title)" = "$(ls matte)"
test "$(darkened_bytes matte/best.ppm)" -eq $((3 * 107129))
test "$(darkened_bytes matte/frame-0239.ppm)" -eq 0
rm -r title matte

printf 'size 4 4\nbrush 2\nwarmth 70\ndip 0\nstroke\n0.1 1 1 1\n0.2 3 3 1\n' > small.txt
"$PROGRAM" small.txt long --fps 120 --write 600 --hold 600 --fade 600 \
  | grep '^title: 72000 writing, 72000 held, 72000 fading,'
test "$(wc -l < long/water.csv)" -eq 216001
cmp long/frame-0000.ppm long/frame-215999.ppm

# Time never runs backward.
tail -n +2 long/water.csv | cut -d, -f2 | LC_ALL=C sort -c -n
rm -r long
