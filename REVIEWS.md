# Reviews

## 2027-01-07, of 1963afe

I found four bugs, all seen in the built program, and none of them in `--matte`. In the scripts
below, ` / ` stands for a new line.

### Bugs, worst first

**1. If a run's folder is moved or removed and another run takes its name, the first run saves over
the second's files. Both exit with 0.** With s.txt as
`size 60 40 / brush 10 / warmth 50 / dip 0 / stroke / 0.1 10 20 1 / 0.4 50 20 1`:

    tmp/main examples/water-stone.txt out --fps 1 &
    until test -e out/water.csv; do sleep 0.1; done
    mv out take1
    tmp/main s.txt out --fps 1
    wait

- Right: `out` holds just the second run, and the first either finishes in `take1` or fails with 3.
  Rule 8 in NOTES.md keeps two runs out of one folder, and neither was given `--replace`.
- Seen, four times out of four: the second run's `best.ppm` is lost. `out/best.ppm` is the first
  run's, 960 by 540 among frames of 60 by 40, and `take1` has none.
- With `rm -r out` just after frame 12, in place of the `mv`, `out` ends up with the second run's
  frames 0 to 7 and the first run's 13 to 40. The first still prints `frames: 41`.
- The new folder has to appear between two of the first run's saves. The example waits 1.4 s
  between `water.csv` and `best.ppm`, and a run as in bug 2 waits for minutes.

**2. A title takes minutes over time in which the stone is dry and nothing happens.** The script is
`size 1920 1080 / dip 0 / stroke / 0.1 100 500 1 / 1 900 500 1`, with
`--write 1 --hold 1 --fade 1 --fps 4`. Each of these makes a title of 12 frames:

| The script | Took |
|-|-|
| As it is | 1.7 s |
| With `dip 3600` added | 23 s |
| With 3,600 added to every time, as by a timecode that starts at 01:00:00 | 44 s |
| With 36,000 added to every time, as by a clock at 10:00 | 6 min 53 s |

- Right: about 2 s for each. Times up to 86,400 are allowed, and a title leaves out the wait before
  the writing and after it. The pictures for `dip 3600` and for an hour later are byte for byte
  those of the first row.
- Nothing is printed or saved for the first half of the wait, so it looks like a hang.

**3. A quick tap that rises to full pressure and lifts again makes too small a dot, which can fade
too soon.** NOTES.md says that a dot gets its water "however briefly" it's pressed, and rule 9 that
it lasts two thirds as long as a stroke.

- `size 100 100 / dip 0 / stroke / 0.492 50 50 0 / 0.496 50 50 1 / 0.5 50 50 0` gets 61 million
  units and wets 825 pixels at most. The very same tap 0.004 s earlier gets 219 million and wets
  2,098, and a slow one (0.3, 0.4, 0.5) gets 236 million and wets 2,119. All should be about alike.
- A tap of a 20th of a second can break rule 9. After
  `size 40 20 / brush 10 / porosity 5 / seed 3360 / dip 0 / stroke`, the points
  `0.45 20 10 0 / 0.475 20 10 1 / 0.5 20 10 0` keep half of the middle wet for 4.55 s after the lift.
  The stroke `0 0 10 1 / 0.5 40 10 1` does so for 7.6 s, so the dot should last 5.07 s or more.
- Of 500 random taps, 4 broke rule 9.

**4. A folder that's spelled with `/.` at its end can't be saved in.** `tmp/main s.txt out/.` should
save in `out`, as `out/./` and `.` do. Whether or not `out` exists, it exits with 3, saying
`"(an invalid path, such as one with a name that's empty, …)"`. Nothing is lost.

### For the owner to decide

- **Should rule 9 hold with any `reach` and `bristles`?** It names no exception. At `brush 100`, a
  freshly dipped dot of 0.1 s has 85% of its middle wet with `reach 40`, and 57% with `bristles 10`,
  where the rule asks for 95%. You may well want those broken, and then the rule should say so.
- **Should a matte show faint damp?** This is NOTES.md's open question. A pixel goes from 231
  straight to 255 as it dries, so over bright footage the writing ends in a step of 9%.
- **Should `--replace` keep the earlier run until the new one is saved?** It removes it first, so a
  run that then fails or is stopped leaves neither whole. With a folder of my own that was called
  `frame-0004.ppm`, it removed `best.ppm` and frames 0 to 3, and exited with 3.
- **Should a script in the output folder be allowed to be a link to a file elsewhere?** It's refused
  with 2 and "access is denied", after a message about package.stet. The same link works from any
  other folder.

### Tried, and found right

- 200 random scripts on stones of 1 by 1 to 33 by 20, some with `--until`. The water adds up in every
  row, and `best.ppm` is the first wettest moment. Mattes match the paving's summary, table and wet
  pixels, and a single pixel's levels match its water. The 188 titles match a model that I wrote from
  NOTES.md, and each of their frames has a plain run's bytes.
- 2,500 random dots at a steady full pressure, with brushes of 10 to 40: all keep rule 9.
- Options at and past their limits, given twice and in any order. Scripts that are piped, cut short
  or doubled, or that have CR LF, odd comments, `-0`, `nan` or the tiniest numbers. The program's
  own output as a script.
- Folders through a link, with odd names, or holding a pipe, a broken link or the script itself.
  A run after six that were killed, and a full standard output.
- A matte title on the largest stone, with the widest brush across it: 105 s, in 4.4 GiB.
