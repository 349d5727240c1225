#!/bin/sh
# Has $PROGRAM make titles of scripts that wait for hours on dry stone. Each takes a few seconds.
set -eu

# This limits the processor's time and not the clock's, so a busy machine doesn't matter.
ulimit -t 30

title_of() {
  printf "$1" > script.txt
  "$PROGRAM" script.txt out --write 1 --hold 1 --fade 1 --fps 2 --replace > summary
}

title_of 'size 1920 1080\ndip 36000\nstroke\n36000.1 100 500 1\n36001 900 500 1\n'
diff - summary <<END
frames: 6, at 2 a second
most visible: 36002.917 s, with 33,709 wet pixels
title: 2 writing, 2 held, 2 fading, from 36000.100 s to 36023.583 s
END

title_of 'size 960 540\ndip 0\nstroke\n0.1 100 200 1\n0.5 400 200 1
dip 43200\nstroke\n43200.1 100 350 1\n43201 800 350 1\ndip 86400\n'
diff - summary <<END
frames: 6, at 2 a second
most visible: 43203.067 s, with 30,810 wet pixels
title: 2 writing, 2 held, 2 fading, from 0.100 s to 43220.575 s
END

# Takes the seconds at which each of two strokes begins, and those of a last dip.
two_strokes() {
  title_of "size 1920 1080\nwarmth 70\ndip $1\nstroke\n$1 100 200 1\n$1.5 200 200 1
dip $2\nstroke\n$2 100 500 1\n$2.5 300 500 1\ndip $3\n"
}

# The longest wait is quick wherever it comes, and the chosen picture is as it is without the wait.
ulimit -t 10
two_strokes 0 20 21
mv out/best.ppm prompt.ppm
for times in '86370 86390 86400' '0 86390 86400' '0 20 86400'; do
  two_strokes $times
  cmp prompt.ppm out/best.ppm
done
