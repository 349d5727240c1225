#!/bin/sh
# Runs the example through the built program, $PROGRAM, in an empty folder.
set -eu

most_in() { sed -n 's/^most visible: .* with \(.*\) wet pixels$/\1/p' "$1" | tr -d ,; }

# The example's best moment, which comes before 12 s, has within 10% of 107,129 wet pixels.
"$PROGRAM" "$(dirname "$0")/../examples/water-stone.txt" usual --fps 1 --until 12 > summary
most=$(most_in summary)
test "$most" -ge 96417
test "$most" -le 117841

# The stone is made hotter, so that the run is shorter.
sed 's/^warmth .*/warmth 55/' "$(dirname "$0")/../examples/water-stone.txt" > example.txt

"$PROGRAM" example.txt whole --fps 1 > summary
most=$(most_in summary)
test "$most" -gt 30000

# The water adds up in every frame, and no frame shows more than the chosen moment.
tail -n +2 whole/water.csv | while IFS=, read -r _frame _seconds wet dipped brush stone air; do
  test "$dipped" -eq $((brush + stone + air))
  test "$wet" -le "$most"
done

# The chosen picture differs from dry stone in all three colors of just those pixels.
test "$(cmp -l whole/frame-0000.ppm whole/best.ppm | wc -l)" -eq $((3 * most))

# It ends on dry stone.
cmp whole/frame-0000.ppm "$(ls whole/frame-*.ppm | tail -n 1)"

# Another run gives the same pictures.
"$PROGRAM" example.txt part --fps 2 --until 3 > /dev/null
cmp whole/frame-0003.ppm part/frame-0006.ppm
