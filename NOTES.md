# Notes

## Rules that must always hold
1. No water goes missing, and none comes from nowhere. Every whole unit that I dipped is in the
   brush, on the stone or in the air.
2. A dry bristle leaves no mark, and a bristle gives only the water that it carries itself. That
   goes for a dot too.
3. The chosen moment has the most visibly wet pixels. Of several that tie, it's the earliest.
4. What's counted is what I see: a pixel is drawn darker than dry stone exactly when it counts as
   visibly wet.
5. My writing always dries away in the end.
6. The same script always gives the same pictures. Every frame is a true moment of it, just as a
   plain run pictures it, and time never runs backward.
7. A title has exactly the frames that I asked for, and always holds on the chosen moment. If it has
   a fade, it ends on dry stone, unless `--until` cut it short.
8. `--matte` changes nothing but the pictures' colors, so a matte lines up frame for frame with the
   same run on paving. Its dry stone is white, a pixel's level depends on its own water alone, and
   more water is never lighter.
9. My files are safe. A run saves and removes only in the folder that it began in, and never saves
   there while another run does, if the disk has locks. It never removes my script, or a file whose
   name no run could have saved. A script or a title that's refused leaves the folder exactly as it
   was, and doesn't make it.
10. A slip of a pixel never bends a line by more than a pixel, even with a slip at each end.
11. A dot from a full brush, 10 to 500 wide with the usual `reach` and `bristles`, is solid and fades
    along with my strokes, on any porosity. That includes any tap that reaches full pressure. Half a
    second after the lift, 95% of the pixels within a quarter of a width of its center are visibly
    wet, and half of them stay so two thirds as long as under a stroke, or longer.

    A narrow brush can fall a little short on a rare glazed stone, and its dot gets no more water for
    that. With `size 39 26`, `brush 13`, `porosity 1` and `seed 8156`, a stroke through the center
    lasts 8.1 s, so a dot there should last 5.4 s. A steady dot of 0.1 s lasts 5.3 s, and a tap 5.1 s.

## Other rules

### Scripts
- A line ends with LF or CR LF. A lone CR doesn't end a line or a comment.
- Dips may be listed in any order, and there may be dry strokes before the first.
- Of several faults, the first of these is reported: a wrong option, a mistake in a line,
  `no stroke` or `no dip`, `nothing shows`, and a folder that's refused.
- The limit on times and the settings' ranges aren't from the spec. They keep the counts of water
  within 64 bits, and a run on the largest stone within about 4.5 GB of memory.

### The brush and the stone
- Two moves that meet have an equal say in the curve's direction there, unless one is more than
  eight times as long. Then the shorter has less, the shorter it is. Travel with no pressure shapes
  the curve like any other move.
- A mark lasts from when the brush comes down until its stroke ends or reaches a point with no
  pressure. One that travels too little to wet the stone under the brush gets the rest of a dot's
  water as the brush presses down, however briefly. At full pressure that's a mark shorter than 0.85
  widths plus 12 pixels, or up to 29 pixels for a brush under 20 on glazed stone. For a brush under
  10 it's two to three widths. Longer marks get nothing extra, even at a corner or a closing press.
  Strokes that join end to end are separate marks.
- A dot takes as much from the brush as a stroke of that length, and again if the brush is dipped
  during it. Less pressure makes a smaller dot, and a tired brush a broken one.
- A dip takes no time, and may come in the middle of a stroke.
- Water doesn't evaporate from the brush. A bristle that hangs over the edge keeps its water, and no
  water runs off the edge.
- Slabs, grain and seeping have a fixed size in pixels, so a larger picture shows more pavement.

### Frames
- A frame shows the latest moment that isn't after its time, so a plain run's frame 0 is dry stone.
  `--until` is rounded to the nearest moment.
- If no writing ever shows, a plain run goes ahead, and its chosen moment is 0.
- A title starts at the moment before the first that has a visibly wet pixel, and ends at the moment
  after the last, or at `--until` if writing still shows then. Its specks run from the last moment
  with at least 1% of the chosen moment's wet pixels, to the end.
- Of a title's W frames of writing, counted from 0, frame i is i/W of the way from the start to the
  chosen moment. Of its F frames of fade, counted from 1, frame k is k/F of the way from there to
  the end, with the specks' time counting a tenth. That goes for a part at its real speed too.
- When a part's length is rounded to frames, a half goes up. That's exact for a length of up to 12
  decimal places. A fade that comes to no frames is no fade, so that title ends on the chosen moment.

### Saving
- A run begins in the folder that has the name as it starts, even a title that saves nothing for a
  while. If there's none, it begins in the one that it makes or finds when it's ready to save. On a
  disk that has no locks, it goes ahead without one.
- `water.csv` and `best.ppm` are saved last. A run that fails to save, or is stopped, leaves the
  frames that it had saved. If only the summary can't be printed, it exits with 101.
