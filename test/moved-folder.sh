#!/bin/sh
# Moves or removes the folder that $PROGRAM is saving in, and has another run take its name.
set -eu

printf 'size 1 1\ndip 0\nstroke\n0 0 0 0\n2000 0 0 0\n' > first.txt
printf 'size 60 40\nbrush 10\nwarmth 50\ndip 0\nstroke\n0.1 10 20 1\n0.4 50 20 1\n' > second.txt
"$PROGRAM" second.txt alone --fps 1

# Runs a command while the first run is paused among its frames, and sets that run's exit status.
interrupt_with() {
  "$PROGRAM" first.txt out &
  first=$!
  trap 'kill -KILL $first' EXIT
  until test -e out/frame-0001.ppm; do kill -0 $first; done
  kill -STOP $first
  test ! -e out/best.ppm

  "$@"
  "$PROGRAM" second.txt out --fps 1
  trap - EXIT
  kill -CONT $first
  status=0
  wait $first || status=$?

  test "$(ls -A out)" = "$(ls -A alone)"
  diff -r out alone
  rm -r out
}

interrupt_with mv out take1
test $status -eq 0
test "$(ls -A take1 | wc -l)" -eq 48004
test "$(sed -n 2p take1/best.ppm)" = '1 1'

interrupt_with rm -r out
test $status -eq 3
