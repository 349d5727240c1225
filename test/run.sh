#!/bin/sh
# Runs the example through the built program, $PROGRAM, in an empty folder.
set -eu

example="$(dirname "$0")/../examples/water-stone.txt"

# A plain run chooses the moment that test/title.sh's title does, which comes before 12 s.
"$PROGRAM" "$example" usual --fps 1 --until 12 > summary
grep -Fx 'most visible: 10.242 s, with 107,129 wet pixels' summary

# The stone is made hotter, so that the run is shorter.
sed 's/^warmth .*/warmth 55/' "$example" > hot.txt

"$PROGRAM" hot.txt whole --fps 1 > summary
most=$(sed -n 's/^most visible: .* with \(.*\) wet pixels$/\1/p' summary | tr -d ,)
test "$most" -gt 30000

# The water adds up in every frame, and no frame shows more than the chosen moment.
tail -n +2 whole/water.csv | while IFS=, read -r _frame _seconds wet dipped brush stone air; do
  test "$dipped" -eq $((brush + stone + air))
  test "$wet" -le "$most"
done

# The chosen picture differs from dry stone in all three colors of just those pixels.
test "$(cmp -l whole/frame-0000.ppm whole/best.ppm | wc -l)" -eq $((3 * most))

# It ends on dry stone.
cmp whole/frame-0000.ppm "$(ls whole/frame-*.ppm | tail -n 1)"

# Another run gives the same pictures.
"$PROGRAM" hot.txt part --fps 2 --until 3 > /dev/null
cmp whole/frame-0003.ppm part/frame-0006.ppm
