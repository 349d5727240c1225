#!/bin/sh
# Starts $PROGRAM again on a folder that it's still saving in.
set -eu

printf 'size 1 1\ndip 0\nstroke\n0 0 0 0\n86400 0 0 0\n' > first.txt
printf 'size 2 2\ndip 0\nstroke\n0 0 0 0\n0.1 0 0 0\n' > second.txt

# The first run is far too long to finish, and is paused once it has begun to save.
"$PROGRAM" first.txt out &
first=$!
trap 'kill -KILL $first' EXIT
until test -e out/frame-0001.ppm; do
  kill -0 $first
  sleep 0.05
done
kill -STOP $first

status=0
"$PROGRAM" second.txt out --replace || status=$?
test $status -eq 2
test "$(sed -n 2p out/frame-0000.ppm)" = '1 1'

# A run that was killed doesn't keep the folder.
trap - EXIT
kill -KILL $first
wait $first || true
"$PROGRAM" second.txt out --replace
test "$(sed -n 2p out/frame-0000.ppm)" = '2 2'
