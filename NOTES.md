# Notes

## Rules that must always hold
1. No water goes missing, and none comes from nowhere. Every whole unit that I dipped is in the
   brush, on the stone or in the air.
2. A dry bristle leaves no mark, and a bristle gives only the water that it carries itself. That
   goes for a dot too.
3. The chosen moment has the most visibly wet pixels. Of several that tie, it's the earliest.
4. What's counted is what I see: a pixel is drawn darker than dry stone exactly when it counts as
   visibly wet. That goes for a matte too, whose dry stone is white.
5. My writing always dries away in the end.
6. The same script always gives the same pictures.
7. A run never removes my script, or a file whose name no run could have saved.
8. Two runs never save in one folder at once, if its disk has locks.
9. A dot from a full brush, 10 to 500 wide with the usual `reach` and `bristles`, is solid and fades
   along with my strokes, on any porosity. That includes any tap that reaches full pressure. Half a
   second after the lift, 95% of the pixels within a quarter of a width of its center are visibly
   wet, and half of them stay so two thirds as long as under a stroke, or longer.

   A narrow brush can fall a little short on a rare glazed stone, and its dot gets no more water for
   that. With `size 39 26`, `brush 13`, `porosity 1` and `seed 8156`, a stroke through the center
   lasts 8.1 s, so a dot there should last 5.4 s. A steady dot of 0.1 s lasts 5.3 s, and a tap 5.1 s.
10. A script or a title that's refused leaves the folder exactly as it was, and doesn't make it.
11. A title has exactly the frames that I asked for, and always holds on the chosen moment.
12. Every frame is a true moment of my script, just as a plain run pictures it, and time never runs
    backward.
13. A title with a fade ends on dry stone, unless `--until` cut it short.
14. `--matte` changes nothing but the pictures' colors, so a matte lines up frame for frame with the
    same run on paving.
15. In a matte, a pixel's level depends on its own water alone, and more water is never lighter.
16. A slip of a pixel never bends a line by more than a pixel, even with a slip at each end.
17. A run never saves in, or removes from, a folder other than the one that it began in.

## Other rules
- A mistake in a line is reported before `no stroke` or `no dip`. Any other script runs, and may
  have dry strokes before its first dip. If nothing shows, a plain run goes ahead, and a title is
  refused.
- A wrong option is reported before a mistake in the script, and `nothing shows` comes after both,
  but before a folder is refused.
- A line ends with LF or CR LF. A lone CR doesn't end a line or a comment.
- A moment is any 120th of a second, so the frame rate can't change the choice, and the chosen
  moment may fall between frames.
- A pixel is visibly wet from 6,000 units, on the surface and in the pores together. A full brush
  leaves about 130,000 on each pixel.
- In a matte, a visibly wet pixel's red, green and blue are all 255, less one for every whole 250
  units of its water, and never below 0. Any other pixel is pure white.
- A plain run's frames end once the last stroke and dip are past and no pixel is visibly wet. The
  last row of water.csv may still show a little unseen damp on the stone, in a title too.
- A frame shows the latest 120th of a second that isn't after its time, so a plain run's frame 0 is
  dry stone.
- A title starts at the moment before the first that has a visibly wet pixel, and ends at the moment
  after the last, or at `--until` if writing still shows then. Its specks run from the last moment
  with at least 1% of the chosen moment's wet pixels, to the end.
- Of a title's W frames of writing, counted from 0, frame i is i/W of the way from the start to the
  chosen moment. Of its F frames of fade, counted from 1, frame k is k/F of the way from there to
  the end, with the specks' time counting a tenth. That goes for a part at its real speed too.
- A part's frames are its seconds times `--fps`, to the nearest whole number, with a half going up.
  That's exact for a length of up to 12 decimal places. At its real speed, they're rounded up.
- A fade that comes to no frames is no fade, so that title ends on the chosen moment.
- With `--until`, which is rounded to a 120th of a second, the choice is among the moments until then.
- If no writing ever shows, a plain run's chosen moment is 0.
- Two moves that meet have an equal say in the curve's direction there, unless one is more than
  eight times as long. Then the shorter has less, the shorter it is. Travel with no pressure shapes
  the curve like any other move.
- A mark lasts from when the brush comes down until its stroke ends or reaches a point with no
  pressure. One that travels too little to wet the stone under the brush gets the rest of a dot's
  water as the brush presses down, however briefly. At full pressure that's a mark shorter than 0.85
  widths plus 12 pixels, or up to 29 pixels for a brush under 20 on glazed stone. For a brush under
  10 it's two to three widths. Longer marks get nothing extra, even at a corner or a closing press.
  Strokes that join end to end are separate marks.
- A dot takes as much from the brush as a stroke of that length, and again if the brush is dipped
  during it. Less pressure makes a smaller dot, and a tired brush a broken one.
- A dip fills every bristle at once, even in the middle of a stroke. Dips may be listed in any order.
- Water doesn't evaporate from the brush, and the brush never soaks it back up.
- Points must be on the stone. A bristle that hangs over the edge keeps its water, and no water runs
  off the edge.
- A stroke has at least two points, each later than the last, and strokes can't overlap in time.
- Times are from 0 to 86,400 seconds. That limit and the settings' ranges aren't from the spec. They
  keep the counts of water within 64 bits, and a run on the largest stone within about 4.5 GB of
  memory.
- Slabs, grain and seeping have a fixed size in pixels, so a larger picture shows more pavement.
- A run begins in the folder that has the name as it starts, even a title that saves nothing for a
  while. If there's none, it begins in the one that it makes or finds when it's ready to save.
- A run that fails to save, or is stopped, leaves the frames that it had saved. `water.csv` and
  `best.ppm` are saved last.
- If the summary can't be printed, the run exits with 101, with all of its files saved.
- On a disk that has no locks, a run goes ahead without one.
