// These tests run the real main on a simulated machine.
import server/scenarios { CommandResult, read_file, read_file_bytes, run_command, write_file }
import ./picture
import ./samples {
  Hundredths, Marks, Request, dash, seconds_option, short_line, undipped_line, unseen_line,
}
import ./scene { FrameRate, Scene, nearest_step }
import ./script

pub fn with_tool(scene: fn()) {
  scenarios.run(main, autostart: false, files: [("dash", dash), ("bad", "\nwarmth 900")], scene)
}

// A refusal prints no summary, and its message has those words.
pub fn expect_refusal(result: CommandResult, exit_code: Int, words: Str) {
  expect result.exit_code == exit_code and result.stdout == "" and result.stderr.contains(words)
}

pub fn frames_in(folder: Str) -> List<List<u8>> {
  var frames = List<List<u8>>()
  while read_file_bytes("{folder}/frame-{frames.size.zero_pad(4)}.ppm") is some(frame) {
    frames.push(frame)
  }

  frames
}

test "the frames go from dry stone, through the writing, to dry stone again" with scenarios {
  with_tool(() => {
    expect run_command("dash out --fps 4").exit_code == 0
    frames = frames_in("out")
    expect frames.all(frame => frame.strip_prefix("P6\n48 24\n255\n")?.size == 48 * 24 * 3)
    expect frames[2] != frames[0] and frames[frames.size - 1] == frames[0]
    expect frames[frames.size - 2] != frames[0]
  })
}

test "the frame rate doesn't change what happens" with scenarios {
  with_tool(() => {
    _ = run_command("dash slow --fps 2")
    _ = run_command("dash quick --fps 6")
    expect frames_in("slow")[1] == frames_in("quick")[3]
    expect read_file_bytes("slow/best.ppm") == read_file_bytes("quick/best.ppm")
  })
}

// Judges by the pictures alone.
fn darkened_pixels(frame: [u8], dry: [u8]) -> Int {
  var count = 0
  for pixel in 1..=48 * 24 {
    red = frame.size - 3 * pixel
    if frame[red] < dry[red] { count += 1 }
  }

  count
}

test "the chosen picture is the first frame that shows the most" with scenarios {
  with_tool(() => {
    result = run_command("dash out --fps 120")
    frames = frames_in("out")
    counts = frames.map(frame => darkened_pixels(frame, frames[0]))
    most = counts.max() else panic("no frames")
    first = counts.find(most) else panic("no such frame")
    expect most > 200 and read_file_bytes("out/best.ppm") == frames[first]
    expect result == CommandResult {
      stdout: "frames: {frames.size}, at 120 a second\n"
        + "most visible: {(F64(first) / 120.0).to_fixed(3)} s, with {most} wet pixels\n",
    }
  })
}

test "the table agrees with each frame, and its water adds up" with scenarios {
  with_tool(() => {
    _ = run_command("dash out --fps 8")
    frames = frames_in("out")
    text = read_file("out/water.csv") else panic("no table")
    expect text.starts_with(
      "frame,seconds,wet_pixels,dipped,brush,stone,air\n0,0.000,0,0,0,0,0\n1,0.125,"
    )
    expect text.lines().size == frames.size + 1
    var last_air = 0
    for index, line in text.lines()[2..] {
      [frame, wet, dipped, brush, stone, air] =
        line.split(',').filter_map(cell => cell.to_int()) else panic("expected six whole numbers")
      expect frame == index + 1 and wet == darkened_pixels(frames[frame], frames[0])
      expect dipped == brush + stone + air and stone >= 6000 * wet and air > last_air
      last_air = air
    }
  })
}

test "--until stops the frames, and the choice is among the moments until then" with scenarios {
  with_tool(() => {
    expect run_command("dash early --fps 4 --until 0.35").stdout
      .starts_with("frames: 2, at 4 a second\nmost visible: 0.350 s,")
    expect run_command("dash exact --fps 4 --until 0.5").stdout.starts_with("frames: 3,")
    expect run_command("dash none --until 0").stdout
      == "frames: 1, at 24 a second\nmost visible: 0.000 s, with 0 wet pixels\n"
    expect run_command("dash late --fps 2 --until 86400") == run_command("dash whole --fps 2")
  })
}

test "of moments that tie, the first is pictured, even between frames" with scenarios {
  with_tool(() => {
    // The whole stone is soon wet, and then it only gets darker.
    write_file("blot", "size 2 2\nbrush 2\nwarmth 70\ndip 0\nstroke\n0.1 1 1 0\n0.3 1 1 1")
    _ = run_command("blot all --fps 120 --until 0.5")
    frames = frames_in("all")
    ties = frames.filter(frame => {
      [1, 2, 3, 4].all(pixel => frame[frame.size - 3 * pixel] < frames[0][frame.size - 3 * pixel])
    })

    expect ties.size > 20 and ties[1] != ties[0] and ties[ties.size - 1] != ties[0]
    _ = run_command("blot few --fps 1")
    expect read_file_bytes("few/best.ppm") == ties[0]
  })
}

pub fn changes_to_disk() -> Int {
  var count = 0
  scenarios.main_host().edit_disk(disk => { count = disk.changes_tried })
  count
}

const late_dip =
  "size 120 60\nbrush 20\nwarmth 50\ndip 2\nstroke\n3 20 30 1\n3.5 100 30 1\ndip 30\n"

const two_lines = "size 120 60\nbrush 16\nwarmth 70\ndip 0\nstroke\n0.2 10 20 1\n0.6 110 20 1\n"
  + "dip 5\nstroke\n6 40 45 0.6\n6.3 80 45 0.6\n"

test "a title's summary gives its parts, and its first and last moments" with scenarios {
  (text, options, stdout) = each(
    (
      short_line,
      "--write 1 --hold 0.5 --fade 2",
      "frames: 84, at 24 a second\nmost visible: 2.000 s, with 746 wet pixels\n"
        + "title: 24 writing, 12 held, 48 fading, from 0.100 s to 6.975 s\n",
    ),
    (
      short_line,
      "--fps 25 --write 0 --hold 0.58 --fade 0",
      "frames: 15, at 25 a second\nmost visible: 2.000 s, with 746 wet pixels\n"
        + "title: 0 writing, 15 held, 0 fading, from 2.000 s to 2.000 s\n",
    ),
    (
      late_dip,
      "--fps 30 --hold 1",
      "frames: 263, at 30 a second\nmost visible: 5.058 s, with 2,279 wet pixels\n"
        + "title: 62 writing, 30 held, 171 fading, from 3.000 s to 11.158 s\n",
    ),
    (
      late_dip,
      "--fps 12 --fade 1.5 --until 7",
      "frames: 44, at 12 a second\nmost visible: 5.058 s, with 2,279 wet pixels\n"
        + "title: 25 writing, 1 held, 18 fading, from 3.000 s to 7.000 s\n",
    ),
    (
      two_lines,
      "--fps 10 --write 2",
      "frames: 103, at 10 a second\nmost visible: 0.625 s, with 1,883 wet pixels\n"
        + "title: 20 writing, 1 held, 82 fading, from 0.200 s to 9.025 s\n",
    ),
  )

  with_tool(() => {
    write_file("new", text)
    expect run_command("new out {options}") == CommandResult { stdout }
  })
}

test "a title goes from dry stone to the chosen picture, holds it and ends dry" with scenarios {
  with_tool(() => {
    _ = run_command("dash plain --fps 1")
    expect run_command("dash out --fps 4 --write 1 --hold 0.75 --fade 2").exit_code == 0
    (frames, dry) = (frames_in("out"), frames_in("plain")[0])
    best = read_file_bytes("plain/best.ppm") else panic("no best picture")
    expect frames.size == 15 and frames[0] == dry and frames[14] == dry and frames[13] != dry
    expect frames[4..7].all(frame => frame == best) and frames[3] != best and frames[7] != best
    expect read_file_bytes("out/best.ppm") == best
  })
}

test "a title that's refused says why, and leaves the folder alone" with scenarios {
  (text, options, exit_code, words) = each(
    (unseen_line, "--hold 1", 1, "nothing shows"),
    (short_line, "--fade 1 --until 0.1", 1, "nothing shows"),
    ("{unseen_line}0.3 1 1 0", "--hold 1", 1, "line 7"),
    ("stroke\n0 1 1 1\n1 9 9 1", "--hold 1", 1, "no dip"),
    (short_line, "--write 1 --hold 0.02", 2, "--hold"),
    (unseen_line, "--hold 0", 2, "--hold"),
    ("brush 0", "--hold 0.49 --fps 1", 2, "--hold"),
    (short_line, "--hold 600.001", 2, "--hold"),
    (short_line, "--write -0.001", 2, "--write"),
    (short_line, "--write 1e300", 2, "--write"),
    (short_line, "--fade 601", 2, "--fade"),
    (short_line, "--fade nan", 2, "--fade"),
  )

  has_earlier_run = each(false, true)
  with_tool(() => {
    write_file("new", text)
    if has_earlier_run { _ = run_command("dash out --until 0") }
    changes = changes_to_disk()
    result = run_command("new out {options} --replace")
    expect_refusal(result, exit_code, words)
    expect changes_to_disk() == changes and io.exists("out") == has_earlier_run
  })
}

// A slow model of a title, written from the ticket's words. `wet` has the visibly wet pixels of
// each moment that counts, and the lengths are in hundredths of a second. Returns each frame's
// moment.
fn model_title(wet: [Int], fps: Int, write: Int?, hold: Int?, fade: Int?) -> List<Int> {
  var start = 0, chosen = 0, specks = 0, end = 0
  while wet[start + 1] == 0 { start += 1 }
  for moment, count in wet {
    if count > wet[chosen] { chosen = moment }
    if F64(count) >= F64(wet[chosen]) / 100.0 { specks = moment }
    if count > 0 or (moment > 0 and wet[moment - 1] > 0) { end = moment }
  }

  // What shows at each 1,200th of a second of the shortened time, and then at its end.
  var ticks = List<Int>()
  for moment in chosen..end {
    ticks.grow_by(if moment < specks { 10 } else { 1 }, moment)
  }

  fade_ticks = ticks.size
  ticks.push(end)

  writing = model_frames(write, 10 * (chosen - start), fps)
  fading = model_frames(fade, fade_ticks, fps)
  List.filled_by(writing, frame => (start * (writing - frame) + chosen * frame) / writing)
    + List.filled(model_frames(hold, 1, fps), chosen)
    + List.filled_by(fading, index => ticks[(index + 1) * fade_ticks / fading])
}

// With no length, it's the frames that cover so many 1,200ths of a second.
fn model_frames(hundredths: Int?, ticks: Int, fps: Int) -> Int {
  if hundredths is some(length) { return (length * fps + 50) / 100 }
  var frames = 0
  while frames * 1200 < ticks * fps { frames += 1 }
  frames
}

// The table's rows, without their frames' numbers.
pub fn amounts_in(folder: Str) -> List<Text> {
  text = read_file("{folder}/water.csv") else panic("no table")
  var rows = List<Text>()
  for frame, line in text.lines()[1..] {
    rows.push(line.strip_prefix("{frame},") else panic("a row has the wrong number"))
  }

  rows
}

// A title's pictures and rows are a plain run's, at the moments that the model gives.
fn check_against_model(marks: Marks, request: Request) {
  Request { fps, write, hold, fade, until } = request
  write_file("new", marks.script())
  _ = run_command("new plain --fps 120{seconds_option("until", until)}")
  (pictures, rows) = (frames_in("plain"), amounts_in("plain"))
  wet = rows.map(row => row.split(',').get(1)?.to_int() else panic("no count"))
  result = run_command("new out {request.options()}")
  if model_frames(hold, 1, fps) == 0 {
    expect result.exit_code == 2 and not io.exists("out")
  } else if wet.max() == 0 {
    expect result.exit_code == 1 and not io.exists("out")
  } else {
    shown = model_title(wet, fps, write, hold, fade)
    expect result.stdout.starts_with("frames: {shown.size}, at {fps} a second\n")
    expect amounts_in("out") == shown.map(moment => rows[moment])
    expect frames_in("out") == shown.map(moment => pictures[moment])
    expect read_file_bytes("out/best.ppm") == read_file_bytes("plain/best.ppm")
  }
}

test "any title is as the model says" (marks: Marks, request: Request) with scenarios {
  set_time_limit(120s)
  with_tool(() => check_against_model(marks, request))
}

test "a title with specks, and a wait before a later stroke, is as the model says" with scenarios {
  set_time_limit(120s)

  marks = Marks { first_pressure: 6, second_pressure: 3, second_start: 300 }
  request = each(
    Request { fps: 120, hold: 5 },
    Request { fps: 25, write: 58, fade: 250 },
    Request { fps: 60, fade: 100, until: 300 },
  )

  with_tool(() => check_against_model(marks, request))
}

const one_pixel = "size 1 1\nbrush 1\nwarmth 70\ndip 0\nstroke\n0.1 0.5 0.5 1\n0.3 0.5 0.5 1\n"

fn gray_pixel(level: u8) -> List<u8> { concat(["P6\n1 1\n255\n", [level, level, level]]) }

test "a matte of one pixel goes from white to black, and lightens as it dries" with scenarios {
  with_tool(() => {
    write_file("new", one_pixel)
    expect run_command("new out --matte --fps 5 --until 12.8") == CommandResult {
      stdout: "frames: 65, at 5 a second\nmost visible: 0.108 s, with 1 wet pixel\n",
    }

    frames = frames_in("out")
    for (frame, level) in [(0, 255), (1, 0), (58, 46), (60, 131), (64, 229)] {
      expect frames[frame] == gray_pixel(u8(level))
    }

    expect read_file_bytes("out/best.ppm") == gray_pixel(0)
  })
}

test "a folder of mattes is an earlier run like any other" with scenarios {
  with_tool(() => {
    write_file("new", one_pixel)
    _ = run_command("new out --matte --fps 5 --until 12.8")
    earlier = frames_in("out")
    refused = run_command("new out --fps 5")
    expect_refusal(refused, 2, "--replace")
    expect frames_in("out") == earlier

    lengths = "--write 1 --hold 0.5 --fade 1"
    expect run_command("new out --matte --replace {lengths} --fps 4 --until 12") == CommandResult {
      stdout: "frames: 10, at 4 a second\nmost visible: 0.108 s, with 1 wet pixel\n"
        + "title: 4 writing, 2 held, 4 fading, from 0.100 s to 12.000 s\n",
    }

    frames = frames_in("out")
    expect frames.size == 10 and frames[0] == gray_pixel(255) and frames[9] == gray_pixel(131)
  })
}

test "a matte can be just the held moment, with the option before the script" with scenarios {
  with_tool(() => {
    write_file("new", short_line)
    expect run_command("--matte new out --write 0 --hold 0.5 --fade 0") == CommandResult {
      stdout: "frames: 12, at 24 a second\nmost visible: 2.000 s, with 746 wet pixels\n"
        + "title: 0 writing, 12 held, 0 fading, from 2.000 s to 2.000 s\n",
    }

    best = read_file_bytes("out/best.ppm") else panic("no best picture")
    expect frames_in("out") == List.filled(12, best)
    expect best.strip_prefix("P6\n60 40\n255\n")?.count(level => level < 255) == 3 * 746
  })
}

test "if nothing shows, a plain run's mattes are white, and a title is refused" with scenarios {
  white = concat(["P6\n60 40\n255\n", List.filled(3 * 60 * 40, u8(255))])
  with_tool(() => {
    write_file("new", unseen_line)
    expect run_command("new out --matte --fps 2") == CommandResult {
      stdout: "frames: 2, at 2 a second\nmost visible: 0.000 s, with 0 wet pixels\n",
    }

    result = run_command("new out --matte --hold 1 --replace")
    expect_refusal(result, 1, "nothing shows")
    expect frames_in("out") == [white, white] and read_file_bytes("out/best.ppm") == white
  })
}

test "a matte that's refused says why, and doesn't make the folder" with scenarios {
  (text, options, exit_code, words) = each(
    (undipped_line, "--matte", 1, "no dip"),
    (short_line, "--matte --hold 0", 2, "--hold"),
    (short_line, "--matte=yes", 2, "--matte"),
  )

  with_tool(() => {
    write_file("new", text)
    result = run_command("new out {options}")
    expect_refusal(result, exit_code, words)
    expect not io.exists("out")
  })
}

// A slow model of a matte, written from the ticket's words. The paving's pictures say what's wet.
fn model_matte(stone: Stone, paved: [u8], dry: [u8]) -> List<u8> {
  var file = copy "P6\n{stone.width} {stone.height}\n255\n".bytes
  for spot in stone.spots {
    var level: u8 = 255, water = spot.film + spot.soaked
    is_wet = paved[file.size] < dry[file.size]
    while is_wet and water >= 250 and level > 0 {
      water -= 250
      level -= 1
    }

    file.grow_by(3, level)
  }

  file
}

// Only the pictures differ from those of the same run on paving, and they're as the model says.
fn check_matte(text: Str, options: Str) {
  write_file("new", text)
  result = run_command("new matte --matte {options}")
  expect result == run_command("new paved {options}")
  expect io.exists("matte") == io.exists("paved")
  if result.exit_code != 0 { return }

  expect io.list_names("matte") == io.list_names("paved")
  expect read_file("matte/water.csv") == read_file("paved/water.csv")

  var replay = Scene.new(script.parse(text))
  dry = picture.ppm(replay.stone, :paving)
  (mattes, paved) = (frames_in("matte"), frames_in("paved"))
  for frame, row in amounts_in("paved") {
    replay.advance_to(step_in(row.cut(',').0))
    expect mattes[frame] == model_matte(replay.stone, paved[frame], dry)
  }

  replay = Scene.new(script.parse(text))
  replay.advance_to(step_in(result.stdout.lines()[1].words().list()[2]))
  best = read_file_bytes("paved/best.ppm") else panic("no best picture")
  expect read_file_bytes("matte/best.ppm") == model_matte(replay.stone, best, dry)
}

fn step_in(seconds: Str) -> Int { nearest_step(seconds.to_float() else panic("no time")) }

test "any plain run's mattes line up with its paving" (
  marks: Marks,
  fps: FrameRate,
  until: Hundredths?,
) with scenarios {
  set_time_limit(120s)
  with_tool(() => check_matte(marks.script(), "--fps {fps}{seconds_option("until", until)}"))
}

test "any title's mattes line up with its paving" (marks: Marks, request: Request) with scenarios {
  set_time_limit(120s)
  with_tool(() => check_matte(marks.script(), request.options()))
}

test "a matte ends pure white, though damp is left on the stone" with scenarios {
  options = each("--fps 30", "--fps 4 --fade 1")
  with_tool(() => {
    check_matte(dash, options)
    last_row = amounts_in("matte").pop() else panic("no rows")
    var ending = Scene.new(script.parse(dash))
    ending.advance_to(step_in(last_row.cut(',').0))
    expect ending.stone.spots.any(spot => spot.water() >= 250)
    expect frames_in("matte").last()
      == concat(["P6\n48 24\n255\n", List.filled(3 * 48 * 24, u8(255))])
  })
}

// The first and last rows that are darker than white in one column of a matte.
fn wet_rows(matte: [u8], width: Int, height: Int, column: Int) -> (Int?, Int?) {
  pixels = matte.last_items(3 * width * height)
  reds = List.filled_by(height, row => pixels[3 * (row * width + column)])
  (reds.find_where(red => red < 255), reds.find_last_where(red => red < 255))
}

test "a line is level, though the brush slips as it lands or lifts" with scenarios {
  set_time_limit(120s)

  // With no slip, the line wets the rows from `first` to `last` at x = 300.
  (y, landing, lift, first, last) = each(
    (270, "269", "", 247, 292),
    (270, "269.999", "1.1 900 269 1", 247, 292),
    (510, "509", "", 490, 531),
  )

  with_tool(() => {
    write_file("new", "dip 0\nstroke\n0.1 50 {landing} 1\n0.2 50 {y} 1\n1 900 {y} 1\n{lift}")
    expect run_command("new out --matte --fps 1 --until 2").exit_code == 0
    best = read_file_bytes("out/best.ppm") else panic("no best picture")
    expect wet_rows(best, 960, 540, 300) is (some(top), some(bottom))
      and (top - first).abs() <= 1
      and (bottom - last).abs() <= 1
  })
}

test "a slip doesn't take the brush off a narrow stone" with scenarios {
  points = each(
    "0.101 0 1 1\n0.102 0 2 1\n0.107 900 2 1\n0.108 900 1 1\n",
    "0.101 0 2 1\n0.107 900 2 1\n0.108 900 1.999 1\n",
  )

  with_tool(() => {
    write_file("new", "size 900 3\nreach 100000\ndip 0\nstroke\n{points}")
    expect run_command("new out --fps 2 --until 1") == CommandResult {
      stdout: "frames: 3, at 2 a second\nmost visible: 0.108 s, with 2,700 wet pixels\n",
    }
  })
}

test "a tap within one step wets all of a small stone at once" with scenarios {
  points = "0.492 10 10 0\n0.496 10 10 1\n0.5 10 10 0\n"
  with_tool(() => {
    write_file("new", "size 20 20\nbristles 20000\ndip 0\nstroke\n{points}")
    expect run_command("new out --fps 2 --until 1") == CommandResult {
      stdout: "frames: 3, at 2 a second\nmost visible: 0.500 s, with 400 wet pixels\n",
    }
  })
}

// The files that a run was given are as they were afterward.
fn run_leaving(files: [(Text, Text)], arguments: Str) -> CommandResult {
  for (path, text) in files { write_file(path, text) }
  result = run_command(arguments)
  for (path, text) in files { expect read_file(path) == text }
  result
}

test "a script with every setting is run beside files that only look like frames" with scenarios {
  text = "\u{feff}# every setting\r\nsize 120 60\r\nporosity 80\r\nwarmth 55  # hot\r\nseed 7\r\n"
    + "brush 14\r\nbristles 90\r\nreach 70\r\n\r\ndip 0.3\r\ndip 0\r\n"
    + "stroke\r\n  0.1 10 40 0.4\r\n  0.3 60 15 1\r\n  0.6 110 45 0.6\r\n"
  with_tool(() => {
    result = run_leaving(
      [("new", text), ("out/frame-1.ppm", "mine"), ("out/frame-00001.ppm", "mine")],
      "new out --fps 4 --until 0.45",
    )

    expect result == CommandResult {
      stdout: "frames: 2, at 4 a second\nmost visible: 0.450 s, with 1,120 wet pixels\n",
    }
  })
}

test "a run that succeeds prints its frames and its chosen moment" with scenarios {
  set_time_limit(120s)

  (text, stdout) = each(
    // A dot that's dipped again just before the lift.
    (
      "size 100 100\nwarmth 60\ndip 0\ndip 0.1999\nstroke\n0.1 50 50 1\n0.2 50 50 1\n",
      "frames: 9, at 1 a second\nmost visible: 2.992 s, with 2,388 wet pixels\n",
    ),
    // A line with a closing press, and then a tap in the same stroke.
    (
      "size 200 80\nbrush 20\nwarmth 60\ndip 0\nstroke\n0.1 10 40 0.2\n0.3 60 30 1\n0.5 110 40 0.2\n"
        + "0.55 110 40 0.8\n0.6 110 40 0\n0.7 170 40 0\n0.703 170 40 0.7\n0.706 170 40 0\n",
      "frames: 6, at 1 a second\nmost visible: 1.817 s, with 1,984 wet pixels\n",
    ),
    // A stone that's soaked again after it has dried.
    (
      "size 2 2\nbrush 2\nwarmth 70\ndip 0\nstroke\n1 1 1 1\n1.1 1 1 1\n"
        + "dip 20\nstroke\n20 1 1 1\n20.5 1 1 1\n",
      "frames: 37, at 1 a second\nmost visible: 1.008 s, with 4 wet pixels\n",
    ),
  )

  with_tool(() => {
    expect run_leaving([("new", text)], "new out --fps 1") == CommandResult { stdout }
  })
}

test "each kind of failure has its own exit code and message" with scenarios {
  (arguments, exit_code, message) = each(
    ("overlapping out", 1, "line 9: a stroke can't begin until the one before it has ended"),
    ("missing.txt out", 2, `"missing.txt": no such file or folder`),
    (
      "out/water.csv out --replace",
      2,
      "the script is the folder's water.csv, which a run would replace",
    ),
    ("new taken", 3, `"taken": it isn't a folder`),
  )

  files: List<(Text, Text)> = [
    ("new", short_line),
    ("overlapping", "{short_line}stroke\n0.39 10 30 1\n0.6 50 30 1\n"),
    ("out/water.csv", short_line),
    ("taken", "mine"),
  ]

  with_tool(() => {
    expect run_leaving(files, arguments)
      == CommandResult { exit_code, stderr: "water-writing: {message}\n" }
  })
}
