#!/bin/sh
# Gives $PROGRAM the largest stone and brush, for a short stroke, and then a stroke that lasts a day.
set -eu

cat > large.txt <<END
size 8192 8192
brush 500
bristles 100000
reach 1000000
porosity 100
dip 0
stroke
  0 8192 8192 1
  0.05 8100 8100 1
END
"$PROGRAM" large.txt large --fps 1 --until 0.05 | grep '^most visible: 0.050 s'
test "$(wc -c < large/best.ppm)" -eq $((17 + 3 * 8192 * 8192))
rm -r large

"$PROGRAM" large.txt large --fps 1 --until 0.05 --hold 1 | grep '^title: 1 writing, 1 held, 0 fading,'
cmp large/frame-0001.ppm large/best.ppm
rm -r large

"$PROGRAM" large.txt large --fps 1 --until 0.05 --matte | grep '^most visible: 0.050 s'
test "$(wc -c < large/best.ppm)" -eq $((17 + 3 * 8192 * 8192))
test "$(tail -c +18 large/frame-0000.ppm | tr -d '\377' | wc -c)" -eq 0
rm -r large

# A whole day would be 86,401 files, so stop after an hour.
printf 'size 1 1\nbrush 1\ndip 0\ndip 86400\nstroke\n0 0.5 0.5 1\n86400 0.5 0.5 1\n' > long.txt
"$PROGRAM" long.txt long --fps 1 --until 3600 | grep '^frames: 3601,'
