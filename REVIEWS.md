# Reviews

## 2027-01-07, of 1963afe

I found four bugs, all seen in the built program, and none of them in `--matte`. In the scripts
below, ` / ` stands for a new line.

### Bugs, worst first

**1. If a run's folder is moved or removed and another run takes its name, the first run saves over
the second's files. Both exit with 0.** With s.txt as
`size 60 40 / brush 10 / warmth 50 / dip 0 / stroke / 0.1 10 20 1 / 0.4 50 20 1`:

    tmp/main examples/water-stone.txt out --fps 1 &
    until test -e out/water.csv; do sleep 0.1; done
    mv out take1
    tmp/main s.txt out --fps 1
    wait

- Right: `out` holds just the second run, and the first either finishes in `take1` or fails with 3.
  Rule 8 in NOTES.md keeps two runs out of one folder, and neither was given `--replace`.
- Seen, four times out of four: the second run's `best.ppm` is lost. `out/best.ppm` is the first
  run's, 960 by 540 among frames of 60 by 40, and `take1` has none.
- With `rm -r out` just after frame 12, in place of the `mv`, `out` ends up with the second run's
  frames 0 to 7 and the first run's 13 to 40. The first still prints `frames: 41`.
- The new folder has to appear between two of the first run's saves. The example waits 1.4 s
  between `water.csv` and `best.ppm`, and a run as in bug 2 waits for minutes.

**2. A title takes minutes over time in which the stone is dry and nothing happens.** The script is
`size 1920 1080 / dip 0 / stroke / 0.1 100 500 1 / 1 900 500 1`, with
`--write 1 --hold 1 --fade 1 --fps 4`. Each of these makes a title of 12 frames:

| The script | Took |
|-|-|
| As it is | 1.7 s |
| With `dip 3600` added | 23 s |
| With 3,600 added to every time, as by a timecode that starts at 01:00:00 | 44 s |
| With 36,000 added to every time, as by a clock at 10:00 | 6 min 53 s |

- Right: about 2 s for each. Times up to 86,400 are allowed, and a title leaves out the wait before
  the writing and after it. The pictures for `dip 3600` and for an hour later are byte for byte
  those of the first row.
- Nothing is printed or saved for the first half of the wait, so it looks like a hang.

**3. A quick tap that rises to full pressure and lifts again makes too small a dot, which can fade
too soon.** NOTES.md says that a dot gets its water "however briefly" it's pressed, and rule 9 that
it lasts two thirds as long as a stroke.

- `size 100 100 / dip 0 / stroke / 0.492 50 50 0 / 0.496 50 50 1 / 0.5 50 50 0` gets 61 million
  units and wets 825 pixels at most. The very same tap 0.004 s earlier gets 219 million and wets
  2,098, and a slow one (0.3, 0.4, 0.5) gets 236 million and wets 2,119. All should be about alike.
- A tap of a 20th of a second can break rule 9. After
  `size 40 20 / brush 10 / porosity 5 / seed 3360 / dip 0 / stroke`, the points
  `0.45 20 10 0 / 0.475 20 10 1 / 0.5 20 10 0` keep half of the middle wet for 4.55 s after the lift.
  The stroke `0 0 10 1 / 0.5 40 10 1` does so for 7.6 s, so the dot should last 5.07 s or more.
- Of 500 random taps, 4 broke rule 9.

**4. A folder that's spelled with `/.` at its end can't be saved in.** `tmp/main s.txt out/.` should
save in `out`, as `out/./` and `.` do. Whether or not `out` exists, it exits with 3, saying
`"(an invalid path, such as one with a name that's empty, …)"`. Nothing is lost.

### For the owner to decide

- **Should rule 9 hold with any `reach` and `bristles`?** It names no exception. At `brush 100`, a
  freshly dipped dot of 0.1 s has 85% of its middle wet with `reach 40`, and 57% with `bristles 10`,
  where the rule asks for 95%. You may well want those broken, and then the rule should say so.
- **Should a matte show faint damp?** This is NOTES.md's open question. A pixel goes from 231
  straight to 255 as it dries, so over bright footage the writing ends in a step of 9%.
- **Should `--replace` keep the earlier run until the new one is saved?** It removes it first, so a
  run that then fails or is stopped leaves neither whole. With a folder of my own that was called
  `frame-0004.ppm`, it removed `best.ppm` and frames 0 to 3, and exited with 3.
- **Should a script in the output folder be allowed to be a link to a file elsewhere?** It's refused
  with 2 and "access is denied", after a message about package.stet. The same link works from any
  other folder.

### Tried, and found right

- 200 random scripts on stones of 1 by 1 to 33 by 20, some with `--until`. The water adds up in every
  row, and `best.ppm` is the first wettest moment. Mattes match the paving's summary, table and wet
  pixels, and a single pixel's levels match its water. The 188 titles match a model that I wrote from
  NOTES.md, and each of their frames has a plain run's bytes.
- 2,500 random dots at a steady full pressure, with brushes of 10 to 40: all keep rule 9.
- Options at and past their limits, given twice and in any order. Scripts that are piped, cut short
  or doubled, or that have CR LF, odd comments, `-0`, `nan` or the tiniest numbers. The program's
  own output as a script.
- Folders through a link, with odd names, or holding a pipe, a broken link or the script itself.
  A run after six that were killed, and a full standard output.
- A matte title on the largest stone, with the widest brush across it: 105 s, in 4.4 GiB.

## 2027-01-07, a second review, of 5f01600

The code hasn't changed since the review above, so its four bugs are still open. I looked mostly at
where the brush goes and what it leaves there, and found one more, seen in the built program.

### Bug

**5. A slip of one pixel or less, beside a long straight line, bends the line by 60 to 100 pixels.**
Run `dip 0 / stroke / 0.1 50 269 1 / 0.2 50 270 1 / 1 900 270 1` with `--matte --fps 1 --until 2`,
and look at `best.ppm`. The brush lands, settles by a pixel, and draws a level line.

| The script | Wet rows at x = 300 |
|-|-|
| With 270 in place of 269 | 247 to 292 |
| As it is | 311 to 353 |
| With 269.999 in place of 269 | 311 to 353 |
| With `1.1 900 269 1` added, as a slip at the lift | 345 to 386 |

- Right: about the first row, for each. README.md promises only "a smooth curve through the points",
  but every point here is within a pixel of y = 270, and nobody would want a thousandth of a pixel
  to move a stroke by more than its whole width.
- Near an edge, writing goes missing. With 509 and 510 in place of 269 and 270, the brush leaves the
  stone, and nothing is drawn from x = 135 to 443. It exits with 0, and gives no warning.

### For the owner to decide

- **Should a press at the end of a light line make a blot, as a dot does?** README.md says that a
  rest "makes a corner or a blot", but NOTES.md gives longer marks nothing extra. Take
  `size 960 200 / brush 100 / dip 0 / stroke / 0.1 100 100 0.15 / 0.8 800 100 0.15 / 0.9 800 100 1 / 1 800 100 1`.
  The press wets 77% of its middle, and half of the middle stays wet for 3.5 s. With just the last
  two points, that's 100% and 18 s. So a dot that's joined to its letter is still faint.
- **Should strokes that join end to end count as one mark?** Each short one takes a dot's water. A
  line from x = 70 to 870, given as 80 strokes of 10 pixels, runs the usual brush dry at x = 449. As
  one stroke, it's drawn to its end.
- **Should travel with no pressure bend the next mark?** The points `0.2 50 270 0 / 1 900 270 1`
  draw a level line. With `0.1 50 100 0` before them, it sags by 62 pixels.
- **Should a dip during a dot double its water?** NOTES.md says that it does. A dot from 0.1 to 0.2 s
  wets 2,525 pixels, with or without `dip 0.2`, but 3,752 with `dip 0.1999`.

### Tried, and found right

- 6,400 random dots of 0.1 s, with brushes of 10 to 130, all keep rule 9. They include dots that
  slide in four directions, tremble, only press down or only lift, and dots on the stone's edge or
  at 0 to 70 degrees. A dot grows with its pressure, at widths of 10, 40 and 500.
- One line, given as 2 to a million points, wets the same number of pixels to within 2%. A million
  points take 24 s, and 80,000 strokes and dips take 6 s. Hairlines, and a brush that rests for 30 s.
- `--replace` over 216,000 frames, over frames that have hard links elsewhere, and with another
  run's folder inside. Of four runs started at once in a new folder, just one saved, 40 times of 40.
- A script that's replaced during a title, or isn't UTF-8. Paths with `..`, `/./` or bytes that
  aren't UTF-8. Limits on file size and on open files. SIGINT, SIGTERM and SIGHUP stop a run at once.
- The pictures have the same bytes on one core and on four.

## Since those reviews

All five bugs are mended, and the owner has answered each question. README.md and NOTES.md have the
answers.
