import io
import server/scenarios { CommandResult, read_file_bytes, run_command, write_file }
import ./main { amounts_in, changes_to_disk, expect_refusal, frames_in, with_tool }
import ./samples { Marks, Request, seconds_option, short_line, unseen_line }

const late_dip =
  "size 120 60\nbrush 20\nwarmth 50\ndip 2\nstroke\n3 20 30 1\n3.5 100 30 1\ndip 30\n"

const two_lines = "size 120 60\nbrush 16\nwarmth 70\ndip 0\nstroke\n0.2 10 20 1\n0.6 110 20 1\n"
  + "dip 5\nstroke\n6 40 45 0.6\n6.3 80 45 0.6\n"

test "a title's summary gives its parts, and its first and last moments" with scenarios {
  (text, options, stdout) = each(
    (
      short_line,
      "--write 1 --hold 0.5 --fade 2",
      "frames: 84, at 24 a second\nmost visible: 2.000 s, with 746 wet pixels\n"
        + "title: 24 writing, 12 held, 48 fading, from 0.100 s to 6.975 s\n",
    ),
    (
      short_line,
      "--fps 25 --write 0 --hold 0.58 --fade 0",
      "frames: 15, at 25 a second\nmost visible: 2.000 s, with 746 wet pixels\n"
        + "title: 0 writing, 15 held, 0 fading, from 2.000 s to 2.000 s\n",
    ),
    (
      late_dip,
      "--fps 30 --hold 1",
      "frames: 263, at 30 a second\nmost visible: 5.058 s, with 2,279 wet pixels\n"
        + "title: 62 writing, 30 held, 171 fading, from 3.000 s to 11.158 s\n",
    ),
    (
      late_dip,
      "--fps 12 --fade 1.5 --until 7",
      "frames: 44, at 12 a second\nmost visible: 5.058 s, with 2,279 wet pixels\n"
        + "title: 25 writing, 1 held, 18 fading, from 3.000 s to 7.000 s\n",
    ),
    (
      two_lines,
      "--fps 10 --write 2",
      "frames: 103, at 10 a second\nmost visible: 0.625 s, with 1,883 wet pixels\n"
        + "title: 20 writing, 1 held, 82 fading, from 0.200 s to 9.025 s\n",
    ),
  )

  with_tool(() => {
    write_file("new", text)
    expect run_command("new out {options}") == CommandResult { stdout }
  })
}

test "a title goes from dry stone to the chosen picture, holds it and ends dry" with scenarios {
  with_tool(() => {
    _ = run_command("dash plain --fps 1")
    expect run_command("dash out --fps 4 --write 1 --hold 0.75 --fade 2").exit_code == 0
    (frames, dry) = (frames_in("out"), frames_in("plain")[0])
    best = read_file_bytes("plain/best.ppm") else panic("no best picture")
    expect frames.size == 15 and frames[0] == dry and frames[14] == dry and frames[13] != dry
    expect frames[4..7].all(frame => frame == best) and frames[3] != best and frames[7] != best
    expect read_file_bytes("out/best.ppm") == best
  })
}

test "a title that's refused says why, and leaves the folder alone" with scenarios {
  (text, options, exit_code, words) = each(
    (unseen_line, "--hold 1", 1, "nothing shows"),
    (short_line, "--fade 1 --until 0.1", 1, "nothing shows"),
    ("{unseen_line}0.3 1 1 0", "--hold 1", 1, "line 7"),
    ("stroke\n0 1 1 1\n1 9 9 1", "--hold 1", 1, "no dip"),
    (short_line, "--write 1 --hold 0.02", 2, "--hold"),
    (unseen_line, "--hold 0", 2, "--hold"),
    ("brush 0", "--hold 0.49 --fps 1", 2, "--hold"),
    (short_line, "--hold 600.001", 2, "--hold"),
    (short_line, "--write -0.001", 2, "--write"),
    (short_line, "--write 1e300", 2, "--write"),
    (short_line, "--fade 601", 2, "--fade"),
    (short_line, "--fade nan", 2, "--fade"),
  )

  has_earlier_run = each(false, true)
  with_tool(() => {
    write_file("new", text)
    if has_earlier_run { _ = run_command("dash out --until 0") }
    changes = changes_to_disk()
    result = run_command("new out {options} --replace")
    expect_refusal(result, exit_code, words)
    expect changes_to_disk() == changes and io.exists("out") == has_earlier_run
  })
}

// A slow model of a title, which follows the rules in README.md and NOTES.md and shares no code
// with the program. `wet` has the visibly wet pixels of each moment that counts, and the lengths
// are in hundredths of a second. Returns each frame's moment.
fn model_title(wet: [Int], fps: Int, write: Int?, hold: Int?, fade: Int?) -> List<Int> {
  var start = 0, chosen = 0, specks = 0, end = 0
  while wet[start + 1] == 0 { start += 1 }
  for moment, count in wet {
    if count > wet[chosen] { chosen = moment }
    if F64(count) >= F64(wet[chosen]) / 100.0 { specks = moment }
    if count > 0 or (moment > 0 and wet[moment - 1] > 0) { end = moment }
  }

  // What shows at each 1,200th of a second of the shortened time, and then at its end.
  var ticks = List<Int>()
  for moment in chosen..end {
    ticks.grow_by(if moment < specks { 10 } else { 1 }, moment)
  }

  fade_ticks = ticks.size
  ticks.push(end)

  writing = model_frames(write, 10 * (chosen - start), fps)
  fading = model_frames(fade, fade_ticks, fps)
  List.filled_by(writing, frame => (start * (writing - frame) + chosen * frame) / writing)
    + List.filled(model_frames(hold, 1, fps), chosen)
    + List.filled_by(fading, index => ticks[(index + 1) * fade_ticks / fading])
}

// With no length, it's the frames that cover so many 1,200ths of a second.
fn model_frames(hundredths: Int?, ticks: Int, fps: Int) -> Int {
  if hundredths is some(length) { return (length * fps + 50) / 100 }
  var frames = 0
  while frames * 1200 < ticks * fps { frames += 1 }
  frames
}

// A title's pictures and rows are a plain run's, at the moments that the model gives.
fn check_against_model(marks: Marks, request: Request) {
  Request { fps, write, hold, fade, until } = request
  write_file("new", marks.script())
  _ = run_command("new plain --fps 120{seconds_option("until", until)}")
  (pictures, rows) = (frames_in("plain"), amounts_in("plain"))
  wet = rows.map(row => row.split(',').get(1)?.to_int() else panic("no count"))
  result = run_command("new out {request.options()}")
  if model_frames(hold, 1, fps) == 0 {
    expect result.exit_code == 2 and not io.exists("out")
  } else if wet.max() == 0 {
    expect result.exit_code == 1 and not io.exists("out")
  } else {
    shown = model_title(wet, fps, write, hold, fade)
    expect result.stdout.starts_with("frames: {shown.size}, at {fps} a second\n")
    expect amounts_in("out") == shown.map(moment => rows[moment])
    expect frames_in("out") == shown.map(moment => pictures[moment])
    expect read_file_bytes("out/best.ppm") == read_file_bytes("plain/best.ppm")
  }
}

test "any title is as the model says" (marks: Marks, request: Request) with scenarios {
  set_time_limit(120s)
  with_tool(() => check_against_model(marks, request))
}

test "a title with specks, and a wait before a later stroke, is as the model says" with scenarios {
  set_time_limit(120s)

  marks = Marks { first_pressure: 6, second_pressure: 3, second_start: 300 }
  request = each(
    Request { fps: 120, hold: 5 },
    Request { fps: 25, write: 58, fade: 250 },
    Request { fps: 60, fade: 100, until: 300 },
  )

  with_tool(() => check_against_model(marks, request))
}
