# Water Writing on Stone

Drags a many-bristled wet brush across paving, and saves pictures of the strokes as they spread,
pool and dry away. It also picks the moment when the most writing is visible.

    stet build
    tmp/main examples/water-stone.txt tmp/frames --fps 4

The folder gets `frame-0000.ppm` and the frames after it, until no writing shows. `best.ppm` is the
chosen moment, whose time is printed, and `water.csv` says where the water is in each frame. Frames'
names have four digits or more, so from frame 10,000 on they no longer sort by name.

| Option | |
|-|-|
| `--fps N` | Frames a second, from 1 to 120. At the usual 24, the example makes 1.4 GB in about 15 seconds |
| `--until SECONDS` | Stop then, even if writing still shows |
| `--write SECONDS`, `--hold SECONDS`, `--fade SECONDS` | Make a title, as below. Each is from 0 to 600 |
| `--matte` | Show the water alone, dark on white, as below |
| `--replace` | First remove an earlier run's files from the folder. Without it, such a folder is refused |

`--replace` goes by a file's name alone, so it also removes a file of your own that's called
`best.ppm`, `water.csv` or, like a frame, `frame-2027.ppm`. It removes the earlier run before it
saves anything, so if the new run then fails or is stopped, you have neither whole.

Even with `--replace`, a folder is refused while another run is saving in it, or if the script is in
it under the name of a file that a run saves. A script in the output folder that's a link to a file
elsewhere is refused too, with 2.

If you move a run's folder, the run finishes there, and if you remove it, the run stops with 3. It
never touches another folder that takes the name.

It exits with 1 for a mistake in the script, with 2 for a wrong option, a script that can't be read
or a folder that's refused, and with 3 if it can't save. A script with no stroke, or with no dip
earlier than its last point, counts as a mistake. A script that's refused leaves the folder as it
was.

## Making a title

To fit the example into ten seconds:

    tmp/main examples/water-stone.txt tmp/title --write 3 --hold 2 --fade 5

It prints the title's parts, and the moments of its first and last frames:

    frames: 240, at 24 a second
    most visible: 10.242 s, with 107,129 wet pixels
    title: 72 writing, 48 held, 120 fading, from 0.200 s to 39.250 s

Any of the three options makes a title. The water behaves as ever, and only the moments that the
frames show are different. The frames are numbered straight through the three parts:

| Part | What it shows | If it's left out |
|-|-|-|
| `--write` | From just before the first writing shows, up to the chosen moment | Real speed |
| `--hold` | The chosen moment, exactly as in `best.ppm` | One frame |
| `--fade` | From there until the last writing has gone, with any later strokes and waits. The specks, once there's less than 1% of the chosen moment's wet pixels for good, pass ten times as fast as the rest | Real speed, but for the specks |

A part's frames are its seconds times `--fps`, to the nearest whole number. `--write 0` begins on
the chosen moment, and `--fade 0` ends on it. With `--until`, only the moments until then count, so
the title may end with writing still on the stone. In `water.csv`, each row has the seconds and the
amounts of the moment that its frame shows.

A title plays the script through once before it makes or changes the folder, so its first frame
takes a while to appear. It's refused with 2 if its hold comes to no frames, and with 1 if nothing
shows. Either leaves the folder as it was. Waits on dry stone add next to nothing, so your times can
start at any hour.

## Making a matte

To get the water without the paving, so that you can multiply it over your own footage:

    tmp/main examples/water-stone.txt tmp/matte --matte --write 3 --hold 2 --fade 5

`--matte` works for a plain run or a title, and changes nothing but the colors in the frames and
`best.ppm`. They line up frame for frame with the same run on paving, and a folder of them is an
earlier run like any other. The water still runs into the joints, so it's darker where it lies in one.

| A pixel's water, on the surface and in the pores | Its red, green and blue |
|-|-|
| Under 6,000 units, which isn't visibly wet | 255, pure white |
| From 6,000 units | 255, less one for every whole 250 units. So 6,000 give 231, and 10,000 give 215 |
| 63,750 units or more | 0, black |

## Writing a script

    size 400 200
    porosity 70
    dip 0             # fill the brush, at this many seconds
    stroke            # then a point on each line: TIME X Y PRESSURE
      0.2  40 120 0.2
      0.5 180  70 1
      0.9 360 110 0.1

X and Y are pixels from the top left, and pressure is from 0 to 1. The brush follows a smooth curve
through the points, with one limit: a move from point to point bends the move before or after it by
no more than its own length. So a slip of a pixel never bends a line by more than a pixel. A curve
near an edge can still leave the stone, and that part of it isn't drawn.

Give a place twice to rest there, which makes a corner or a blot. A stroke that stays in one place,
or nearly, is a dot, however quickly it's tapped. At the usual `reach` and `bristles`, a dot is as
dark as the strokes and fades with them. The brush starts dry, so dip it first. These settings come
before the strokes, and each may be left out:

| Setting | Range | Usually | |
|-|-|-|-|
| `size W H` | 1 to 8192 | 960 540 | The picture, in pixels |
| `porosity N` | 0 to 100 | 50 | Water lies in puddles at 0, and soaks in and feathers at 100 |
| `warmth N` | 0 to 70 | 30 | In °C. Writing dries twice as fast for every 14 degrees |
| `seed N` | 0 or more | 1 | Chooses the slabs and the brush's locks of hair |
| `brush N` | 1 to 500 | 40 | The stroke's width at full pressure, in pixels |
| `bristles N` | 1 to 100000 | 40 + width² / 3 | Fewer make a coarser stroke |
| `reach N` | 1 to 1000000 | 25 widths | About how many pixels of stroke a dip lasts. Less makes streaks sooner |

## What's proved, and what's tested

These are proved for every script. They say nothing of a run that has stopped with a panic. The
water moves in steps of a 120th of a second, and each step is a moment.

- **No water goes missing.** After every step, the water that was dipped equals what's in the
  bristles, on the stone and in the air. A dip fills every bristle.
- **A dry bristle leaves no mark,** even among wet ones. Only a bristle's touch adds water to the
  stone, each pixel gains just what the bristles over it lost, and no bristle gains any as it's
  dragged. Which pixel a bristle is over is only tested, and so is how much a wet one gives, if any.
- **The chosen moment is the best.** No moment has more visibly wet pixels, even after the frames
  have ended, and every earlier one has fewer. With `--until`, that's among the moments until then.
  `best.ppm` is drawn from that very moment.
- **What's counted is what you see.** Each picture that's saved is a whole PPM of the stone's size.
  A visibly wet pixel is darker than dry stone, and any other is exactly like dry stone. How much
  darker it is on paving is only tested.
- **A matte is the water alone.** Each pixel has just the level in the table under "Making a matte",
  so it depends on that pixel's own water, and more water is never lighter. With `--matte` every
  picture is a matte, and without it none is. The other rules here hold either way. That `--matte`
  leaves the summary, `water.csv` and the refusals as they are is only tested.
- **The writing dries away.** After the last dip and point, nothing is added, and the stone loses
  water at every step until it has none. Once no pixel shows then, none shows again. A plain run ends
  with the first such frame, or at `--until`. The proof allows a loss of as little as one unit a
  step, so how fast it dries is only tested.
- **Each frame of a plain run shows its own time.** The frames are numbered without a gap, no two
  have the same name, and the water in each depends on nothing but the script and that time.
- **A title has just its three parts' frames, and holds on the chosen moment.** Each frame shows the
  script's true moment for its place in its part, and time never runs backward. A fade ends on dry
  stone, or at `--until`. A part at its real speed has the fewest frames that cover its time.
  Turning `--write`, `--hold` and `--fade` into each part's number of frames is only tested.
- **A title is refused for showing nothing just when nothing shows,** or nothing by `--until`. That
  happens before the folder is made, locked or changed.
- **A script that's accepted** has strokes of two points or more, on the stone and in order of time.
  That its numbers are read rightly, and that good lines are accepted, are only tested.
- **A script that's refused leaves the folder alone.** The folder isn't made, locked, cleared or
  saved in until the script has been accepted. One whose lines are right is accepted just when it
  has a stroke, and a dip earlier than its last point.
- **Nothing is removed without `--replace`,** and then only what's in the folder under a name that
  a run could save: a frame's, `best.ppm` or `water.csv`. That proof doesn't cover saving over a
  file, so it's only tested that an earlier run's folder is refused, and that your script is spared.
- **A run keeps to one folder.** All that it saves or removes is in the one folder that it holds
  open. That this is the folder that had the name as the run began is only tested.

These are only tested too:

- Everything that's printed or written in `water.csv`, including the chosen moment's time and count,
  and the exit codes.
- Refusing a wrong option, and passing on the paths, `--fps` and `--until`.
- That the folder ends up with one run's files alone: `--replace` removes all of the earlier run's,
  and two runs keep apart.
- That a moment's picture has the same bytes in every run, whether it's a title or a plain one.
- That a wait on dry stone adds next to no time.
- Where and when the brush moves and dips, including the limit on a bend.
- The look of the paving, and how streaks, stains and pools take shape. The stone's short cuts are
  tested against a version that takes none.
- That a dot or a quick tap is solid and fades with the strokes, at the usual `reach` and
  `bristles`. On a rare glazed stone a narrow one falls a little short, as NOTES.md shows. The widest
  dots' fading takes minutes to test, so it's in `slow/widest-dots.sh`.

Checked at run time: any overflow or index that the compiler couldn't rule out. It would stop the run.
