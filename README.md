# Water Writing on Stone

Drags a many-bristled wet brush across paving, and saves pictures of the strokes as they spread,
pool and dry away. It also picks the moment when the most writing is visible.

    stet build
    tmp/main examples/water-stone.txt tmp/frames --fps 4

The folder gets `frame-0000.ppm` and the frames after it, until no writing shows. `best.ppm` is the
chosen moment, whose time is printed, and `water.csv` says where the water is in each frame.

| Option | |
|-|-|
| `--fps N` | Frames a second, from 1 to 120. At the usual 24, the example makes 1.4 GB in about 15 seconds |
| `--until SECONDS` | Stop then, even if writing still shows |
| `--replace` | First remove an earlier run's files from the folder. Without it, such a folder is refused |

It exits with 1 for a mistake in the script, with 2 for a wrong option, a script that can't be read
or a folder that's refused, and with 3 if it can't save.

## Writing a script

    size 400 200
    porosity 70
    dip 0             # fill the brush, at this many seconds
    stroke            # then a point on each line: TIME X Y PRESSURE
      0.2  40 120 0.2
      0.5 180  70 1
      0.9 360 110 0.1

X and Y are pixels from the top left, and pressure is from 0 to 1. The brush follows a smooth curve
through the points. Give a place twice to rest there, which makes a corner or a blot. The brush
starts dry, so dip it first. These settings come before the strokes, and each may be left out:

| Setting | Range | Usually | |
|-|-|-|-|
| `size W H` | 1 to 8192 | 960 540 | The picture, in pixels |
| `porosity N` | 0 to 100 | 50 | Water lies in puddles at 0, and soaks in and feathers at 100 |
| `warmth N` | 0 to 70 | 30 | In °C. Writing dries twice as fast for every 14 degrees |
| `seed N` | 0 or more | 1 | Chooses the slabs and the brush's locks of hair |
| `brush N` | 1 to 500 | 40 | The stroke's width at full pressure, in pixels |
| `bristles N` | 1 to 100000 | 40 + width² / 3 | Fewer make a coarser stroke |
| `reach N` | 1 to 1000000 | 25 widths | About how many pixels of stroke a dip lasts. Less makes streaks sooner |

## What's proved, and what's tested

Proved, for every script:
- After every step, the water that was dipped equals what's in the bristles, on the stone and in the
  air. Soaking, seeping and pooling lose none.
- Only a bristle's touch adds water to the stone. It adds just what that bristle loses, and a dry
  one changes nothing. No bristle gains water as it's dragged.
- No moment has more visibly wet pixels than the chosen one, and every earlier one has fewer.
- A visibly wet pixel is colored darker than dry stone, and any other exactly like dry stone.
- Stone that holds any water gives some to the air at every step.

Checked on every run: `best.ppm` is drawn by playing the script again, and must have the count of
wet pixels that was chosen.

Only tested: reading the script, where and when the bristles touch, that a dip fills them, how
streaks, stains and pools take shape, that a run ends and repeats exactly, and what goes in which
file. That no arithmetic overflows and no index is out of range is partly checked at run time.
