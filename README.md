# Water Writing on Stone

This program is for a calligrapher who writes with water on pavement, and wants pictures of her
strokes fading for a title sequence. You give it a script that says where and when the brush moves.
It drags a wet brush of many bristles across paving, and saves frames of the strokes as they spread,
pool and dry away. It also picks the moment when the most writing is visible, so that your title can
rest there.

## From a script to a title

Run these from the project's top. They build the program, write a script of one arching stroke, and
make a title in which it's written in one second, held for one and fades in two:

    stet build
    cat > tmp/arch.txt <<END
    size 400 200
    porosity 70
    dip 0             # fill the brush, at this many seconds
    stroke            # then a point on each line: TIME X Y PRESSURE
      0.2  40 120 0.2
      0.5 180  70 1
      0.9 360 110 0.1
    END
    tmp/main tmp/arch.txt tmp/arch --write 1 --hold 1 --fade 2

The last command prints:

    frames: 96, at 24 a second
    most visible: 3.008 s, with 10,351 wet pixels
    title: 24 writing, 24 held, 48 fading, from 0.200 s to 22.283 s

The times are on the script's clock. The water moves in steps of a 120th of a second, and each step
is a *moment*. The *chosen moment* is the one with the most visibly wet pixels, here at 3.008 s. It
may fall between frames, so the frame rate can't change it. The last line gives the frames in each
part of the title, and the moments of its first and last frames.

The folder `tmp/arch` now has the frames, as the PPM pictures `frame-0000.ppm` to `frame-0095.ppm`.
It also has `best.ppm`, which is the chosen moment, and `water.csv`, which says where the water is in
each frame. To run the command again, add `--replace`.

For a larger script, with the characters for "water" and "stone", see `examples/water-stone.txt`.

## Writing a script

A script has settings, dips and strokes. The brush starts dry, so dip it first. Times are in seconds,
from 0 to 86,400. X and Y are pixels from the top left, and must be on the stone. Pressure is from 0
to 1. A stroke has at least two points, each later than the last, and strokes can't overlap in time.

The brush follows a smooth curve through the points, with one limit: a move from point to point bends
the move before or after it by no more than its own length. So a slip of a pixel never bends a line
by more than a pixel. A curve near an edge can still leave the stone, and that part of it isn't drawn.

Give a place twice to rest there, which makes a corner or a blot. A stroke that stays in one place,
or nearly, is a dot, however quickly it's tapped. At the usual `reach` and `bristles`, a dot is as
dark as the strokes and fades with them.

These settings come before the strokes, and each may be left out:

| Setting | Range | Usually | What it sets |
|-|-|-|-|
| `size W H` | 1 to 8192 | 960 540 | The picture, in pixels |
| `porosity N` | 0 to 100 | 50 | Water lies in puddles at 0, and soaks in and feathers at 100 |
| `warmth N` | 0 to 70 | 30 | In °C. Writing dries twice as fast for every 14 degrees |
| `seed N` | 0 or more | 1 | Chooses the slabs and the brush's locks of hair |
| `brush N` | 1 to 500 | 40 | The stroke's width at full pressure, in pixels |
| `bristles N` | 1 to 100000 | 40 + width² / 3 | Fewer make a coarser stroke |
| `reach N` | 1 to 1000000 | 25 widths | About how many pixels of stroke a dip lasts. Less makes streaks sooner |

## Choosing the options

The command is `tmp/main SCRIPT FOLDER`, with any of these options:

| Option | What it does |
|-|-|
| `--write SECONDS`, `--hold SECONDS`, `--fade SECONDS` | Any of these makes a title, and sets the length of that part. Each is from 0 to 600 |
| `--fps N` | This sets the frames a second, from 1 to 120. It's usually 24 |
| `--until SECONDS` | This stops the run at that time, even if writing still shows. Only the moments until then can be chosen |
| `--matte` | This shows the water alone, dark on white |
| `--replace` | This first removes an earlier run's files from the folder |

Without `--write`, `--hold` or `--fade`, you get a *plain run*. Its frames go at real speed from time
0, until the last stroke and dip are past and no writing shows:

    tmp/main examples/water-stone.txt tmp/frames --fps 4

At the usual 24 frames a second, that example makes 1.4 GB in about 15 seconds. Frames' names have
four digits or more, so from frame 10,000 on they no longer sort by name.

## Pacing a title

In a title the water behaves as it does in a plain run, and only the moments that the frames show are
different. The frames are numbered straight through the three parts:

| Part | What it shows | If it's left out |
|-|-|-|
| `--write` | From just before the first writing shows, up to the chosen moment | Real speed |
| `--hold` | The chosen moment, exactly as in `best.ppm` | One frame |
| `--fade` | From there until the last writing has gone, with any later strokes and waits. The specks, once there's less than 1% of the chosen moment's wet pixels for good, pass ten times as fast as the rest | Real speed, but for the specks |

A part's frames are its seconds times `--fps`, to the nearest whole number. `--write 0` begins on
the chosen moment, and `--fade 0` ends on it. With `--until`, only the moments until then count, so
the title may end with writing still on the stone.

A title plays the script through once before it makes or changes the folder, so its first frame
takes a while to appear. Waits on dry stone add next to nothing, so your times can start at any hour.

## Making a matte

A matte is the water without the paving, which you can multiply over your own footage:

    tmp/main examples/water-stone.txt tmp/matte --matte --write 3 --hold 2 --fade 5

`--matte` works for a plain run or a title, and changes nothing but the colors in the frames and
`best.ppm`. They line up frame for frame with the same run on paving, and a folder of them is an
earlier run like any other. The water still runs into the joints, so it's darker where it lies in one.

| A pixel's water, on the surface and in the pores | Its red, green and blue |
|-|-|
| Under 6,000 units, which isn't visibly wet | 255, pure white |
| From 6,000 units | 255, less one for every whole 250 units. So 6,000 give 231, and 10,000 give 215 |
| 63,750 units or more | 0, black |

## Reading water.csv

The table has a row for each frame, with the time and the amounts of the moment that it shows. The
arch's begins like this:

    frame,seconds,wet_pixels,dipped,brush,stone,air
    0,0.200,0,2989530076,2989530076,0,0
    1,0.317,1255,2989530076,2873624023,115105943,800110

| Column | What it means |
|-|-|
| `frame` | The number in the frame's name |
| `seconds` | The frame's moment, on the script's clock |
| `wet_pixels` | How many pixels are visibly wet, which means that they hold 6,000 units of water or more |
| `dipped` | All the water that the brush has taken up so far |
| `brush` | The water that's still in the bristles |
| `stone` | The water that's on the stone's surface or in its pores |
| `air` | The water that has evaporated |

Water is counted in whole units, and a full brush leaves about 130,000 on each pixel. In every row,
`dipped` is the sum of `brush`, `stone` and `air`. The last row may still have a little unseen damp on
the stone.

## Using a folder again

A folder that has an earlier run's files is refused, unless you give `--replace`.

`--replace` goes by a file's name alone, so it also removes a file of your own that's called
`best.ppm`, `water.csv` or, like a frame, `frame-2027.ppm`. It removes the earlier run before it
saves anything, so if the new run then fails or is stopped, you have neither whole.

Even with `--replace`, a folder is refused while another run is saving in it, or if the script is in
it under the name of a file that a run saves. A script in the output folder that's a link to a file
elsewhere is refused too.

If you move a run's folder, the run finishes there, and if you remove it, the run stops with exit
code 3. It never touches another folder that takes the name.

## When a run fails

| Exit code | Why |
|-|-|
| 1 | The script has a mistake, or you asked for a title and nothing shows. A script with no stroke, or with no dip earlier than its last point, counts as a mistake |
| 2 | An option is wrong, the script can't be read or the folder is refused. A `--hold` that comes to no frames is a wrong option |
| 3 | The run can't save in the folder |

A script or a title that's refused leaves the folder as it was.

## What's proved, and what's tested

These rules are proved for every script. They say nothing of a run that has stopped with a panic.

- **No water goes missing.** After every step, the water that was dipped equals what's in the
  bristles, on the stone and in the air. A dip fills every bristle.
- **A dry bristle leaves no mark,** even among wet ones. Only a bristle's touch adds water to the
  stone, each pixel gains just what the bristles over it lost, and no bristle gains any as it's
  dragged. Which pixel a bristle is over is only tested, and so is how much a wet one gives, if any.
- **The chosen moment is the best.** No moment has more visibly wet pixels, even after the frames
  have ended, and every earlier one has fewer. With `--until`, that's among the moments until then.
  `best.ppm` is drawn from that very moment.
- **What's counted is what you see.** Each picture that's saved is a whole PPM of the stone's size.
  A visibly wet pixel is darker than dry stone, and any other is exactly like dry stone. How much
  darker it is on paving is only tested.
- **A matte is the water alone.** Each pixel has just the level in the table under "Making a matte",
  so it depends on that pixel's own water, and more water is never lighter. With `--matte` every
  picture is a matte, and without it none is. The other rules here hold either way. That `--matte`
  leaves the summary, `water.csv` and the refusals as they are is only tested.
- **The writing dries away.** After the last dip and point, nothing is added, and the stone loses
  water at every step until it has none. Once no pixel shows then, none shows again. A plain run ends
  with the first such frame, or at `--until`. The proof allows a loss of as little as one unit a
  step, so how fast it dries is only tested.
- **Each frame of a plain run shows its own time.** The frames are numbered without a gap, no two
  have the same name, and the water in each depends on nothing but the script and that time.
- **A title has just its three parts' frames, and holds on the chosen moment.** Each frame shows the
  script's true moment for its place in its part, and time never runs backward. A fade ends on dry
  stone, or at `--until`. A part at its real speed has the fewest frames that cover its time.
  Turning `--write`, `--hold` and `--fade` into each part's number of frames is only tested.
- **A title is refused for showing nothing just when nothing shows,** or nothing by `--until`. That
  happens before the folder is made, locked or changed.
- **A script that's accepted** has strokes of two points or more, on the stone and in order of time.
  That its numbers are read rightly, and that good lines are accepted, are only tested.
- **A script that's refused leaves the folder alone.** The folder isn't made, locked, cleared or
  saved in until the script has been accepted. One whose lines are right is accepted just when it
  has a stroke, and a dip earlier than its last point.
- **Nothing is removed without `--replace`,** and then only what's in the folder under a name that
  a run could save: a frame's, `best.ppm` or `water.csv`. That proof doesn't cover saving over a
  file, so it's only tested that an earlier run's folder is refused, and that your script is spared.
- **A run keeps to one folder.** All that it saves or removes is in the one folder that it holds
  open. That this is the folder that had the name as the run began is only tested.

The rest is only tested:

- Tests check everything that's printed or written in `water.csv`, including the chosen moment's
  time and count, and they check the exit codes.
- They check that a wrong option is refused, and that the paths, `--fps` and `--until` are passed on.
- They check that the folder ends up with one run's files alone: `--replace` removes all of the
  earlier run's, and two runs keep apart.
- They check that a moment's picture has the same bytes in every run, whether it's a title or a plain
  one, and that a wait on dry stone adds next to no time.
- They check where and when the brush moves and dips, including the limit on a bend.
- They check the look of the paving, and how streaks, stains and pools take shape. The stone's short
  cuts are compared with a version that takes none.
- They check that a dot or a quick tap is solid and fades with the strokes, at the usual `reach` and
  `bristles`. On a rare glazed stone a narrow one falls a little short, as NOTES.md shows.

Any overflow or index that the compiler couldn't rule out is checked at run time, and would stop the
run.

To check all of this, run `stet prove --thorough` and then `stet test --thorough --scripts`. The
widest dots' fading takes minutes to test, so run `slow/widest-dots.sh` for that.
