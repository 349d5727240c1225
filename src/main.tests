// These tests run the real main on a simulated machine.
import server/scenarios { CommandResult, read_file, read_file_bytes, run_command, write_file }
import ./picture
import ./samples {
  Hundredths, Marks, Request, dash, seconds_option, short_line, undipped_line, unseen_line,
}
import ./scene { FrameRate, Scene, nearest_step }
import ./script

pub fn with_tool(scene: fn()) {
  scenarios.run(main, autostart: false, files: [("dash", dash), ("bad", "\nwarmth 900")], scene)
}

// A refusal prints no summary, and its message has those words.
pub fn expect_refusal(result: CommandResult, exit_code: Int, words: Str) {
  expect result.exit_code == exit_code and result.stdout == "" and result.stderr.contains(words)
}

pub fn frames_in(folder: Str) -> List<List<u8>> {
  var frames = List<List<u8>>()
  while read_file_bytes("{folder}/frame-{frames.size.zero_pad(4)}.ppm") is some(frame) {
    frames.push(frame)
  }

  frames
}

pub fn changes_to_disk() -> Int {
  var count = 0
  scenarios.main_host().edit_disk(disk => { count = disk.changes_tried })
  count
}

// The table's rows, without their frames' numbers.
pub fn amounts_in(folder: Str) -> List<Text> {
  text = read_file("{folder}/water.csv") else panic("no table")
  var rows = List<Text>()
  for frame, line in text.lines()[1..] {
    rows.push(line.strip_prefix("{frame},") else panic("a row has the wrong number"))
  }

  rows
}

const one_pixel = "size 1 1\nbrush 1\nwarmth 70\ndip 0\nstroke\n0.1 0.5 0.5 1\n0.3 0.5 0.5 1\n"

fn gray_pixel(level: u8) -> List<u8> { concat(["P6\n1 1\n255\n", [level, level, level]]) }

test "a matte of one pixel goes from white to black, and lightens as it dries" with scenarios {
  with_tool(() => {
    write_file("new", one_pixel)
    expect run_command("new out --matte --fps 5 --until 12.8") == CommandResult {
      stdout: "frames: 65, at 5 a second\nmost visible: 0.108 s, with 1 wet pixel\n",
    }

    frames = frames_in("out")
    for (frame, level) in [(0, 255), (1, 0), (58, 46), (60, 131), (64, 229)] {
      expect frames[frame] == gray_pixel(u8(level))
    }

    expect read_file_bytes("out/best.ppm") == gray_pixel(0)
  })
}

test "a folder of mattes is an earlier run like any other" with scenarios {
  with_tool(() => {
    write_file("new", one_pixel)
    _ = run_command("new out --matte --fps 5 --until 12.8")
    earlier = frames_in("out")
    refused = run_command("new out --fps 5")
    expect_refusal(refused, 2, "--replace")
    expect frames_in("out") == earlier

    lengths = "--write 1 --hold 0.5 --fade 1"
    expect run_command("new out --matte --replace {lengths} --fps 4 --until 12") == CommandResult {
      stdout: "frames: 10, at 4 a second\nmost visible: 0.108 s, with 1 wet pixel\n"
        + "title: 4 writing, 2 held, 4 fading, from 0.100 s to 12.000 s\n",
    }

    frames = frames_in("out")
    expect frames.size == 10 and frames[0] == gray_pixel(255) and frames[9] == gray_pixel(131)
  })
}

test "a matte can be just the held moment, with the option before the script" with scenarios {
  with_tool(() => {
    write_file("new", short_line)
    expect run_command("--matte new out --write 0 --hold 0.5 --fade 0") == CommandResult {
      stdout: "frames: 12, at 24 a second\nmost visible: 2.000 s, with 746 wet pixels\n"
        + "title: 0 writing, 12 held, 0 fading, from 2.000 s to 2.000 s\n",
    }

    best = read_file_bytes("out/best.ppm") else panic("no best picture")
    expect frames_in("out") == List.filled(12, best)
    expect best.strip_prefix("P6\n60 40\n255\n")?.count(level => level < 255) == 3 * 746
  })
}

test "if nothing shows, a plain run's mattes are white, and a title is refused" with scenarios {
  white = concat(["P6\n60 40\n255\n", List.filled(3 * 60 * 40, u8(255))])
  with_tool(() => {
    write_file("new", unseen_line)
    expect run_command("new out --matte --fps 2") == CommandResult {
      stdout: "frames: 2, at 2 a second\nmost visible: 0.000 s, with 0 wet pixels\n",
    }

    result = run_command("new out --matte --hold 1 --replace")
    expect_refusal(result, 1, "nothing shows")
    expect frames_in("out") == [white, white] and read_file_bytes("out/best.ppm") == white
  })
}

test "a matte that's refused says why, and doesn't make the folder" with scenarios {
  (text, options, exit_code, words) = each(
    (undipped_line, "--matte", 1, "no dip"),
    (short_line, "--matte --hold 0", 2, "--hold"),
    (short_line, "--matte=yes", 2, "--matte"),
  )

  with_tool(() => {
    write_file("new", text)
    result = run_command("new out {options}")
    expect_refusal(result, exit_code, words)
    expect not io.exists("out")
  })
}

// A slow model of a matte, written from the ticket's words. The paving's pictures say what's wet.
fn model_matte(stone: Stone, paved: [u8], dry: [u8]) -> List<u8> {
  var file = copy "P6\n{stone.width} {stone.height}\n255\n".bytes
  for spot in stone.spots {
    var level: u8 = 255, water = spot.film + spot.soaked
    is_wet = paved[file.size] < dry[file.size]
    while is_wet and water >= 250 and level > 0 {
      water -= 250
      level -= 1
    }

    file.grow_by(3, level)
  }

  file
}

// Only the pictures differ from those of the same run on paving, and they're as the model says.
fn check_matte(text: Str, options: Str) {
  write_file("new", text)
  result = run_command("new matte --matte {options}")
  expect result == run_command("new paved {options}")
  expect io.exists("matte") == io.exists("paved")
  if result.exit_code != 0 { return }

  expect io.list_names("matte") == io.list_names("paved")
  expect read_file("matte/water.csv") == read_file("paved/water.csv")

  var replay = Scene.new(script.parse(text))
  dry = picture.ppm(replay.stone, :paving)
  (mattes, paved) = (frames_in("matte"), frames_in("paved"))
  for frame, row in amounts_in("paved") {
    replay.advance_to(step_in(row.cut(',').0))
    expect mattes[frame] == model_matte(replay.stone, paved[frame], dry)
  }

  replay = Scene.new(script.parse(text))
  replay.advance_to(step_in(result.stdout.lines()[1].words().list()[2]))
  best = read_file_bytes("paved/best.ppm") else panic("no best picture")
  expect read_file_bytes("matte/best.ppm") == model_matte(replay.stone, best, dry)
}

fn step_in(seconds: Str) -> Int { nearest_step(seconds.to_float() else panic("no time")) }

test "any plain run's mattes line up with its paving" (
  marks: Marks,
  fps: FrameRate,
  until: Hundredths?,
) with scenarios {
  set_time_limit(120s)
  with_tool(() => check_matte(marks.script(), "--fps {fps}{seconds_option("until", until)}"))
}

test "any title's mattes line up with its paving" (marks: Marks, request: Request) with scenarios {
  set_time_limit(120s)
  with_tool(() => check_matte(marks.script(), request.options()))
}

test "a matte ends pure white, though damp is left on the stone" with scenarios {
  options = each("--fps 30", "--fps 4 --fade 1")
  with_tool(() => {
    check_matte(dash, options)
    last_row = amounts_in("matte").pop() else panic("no rows")
    var ending = Scene.new(script.parse(dash))
    ending.advance_to(step_in(last_row.cut(',').0))
    expect ending.stone.spots.any(spot => spot.water() >= 250)
    expect frames_in("matte").last()
      == concat(["P6\n48 24\n255\n", List.filled(3 * 48 * 24, u8(255))])
  })
}

// The first and last rows that are darker than white in one column of a matte.
fn wet_rows(matte: [u8], width: Int, height: Int, column: Int) -> (Int?, Int?) {
  pixels = matte.last_items(3 * width * height)
  reds = List.filled_by(height, row => pixels[3 * (row * width + column)])
  (reds.find_where(red => red < 255), reds.find_last_where(red => red < 255))
}

test "a line is level, though the brush slips as it lands or lifts" with scenarios {
  set_time_limit(120s)

  // With no slip, the line wets the rows from `first` to `last` at x = 300.
  (y, landing, lift, first, last) = each(
    (270, "269", "", 247, 292),
    (270, "269.999", "1.1 900 269 1", 247, 292),
    (510, "509", "", 490, 531),
  )

  with_tool(() => {
    write_file("new", "dip 0\nstroke\n0.1 50 {landing} 1\n0.2 50 {y} 1\n1 900 {y} 1\n{lift}")
    expect run_command("new out --matte --fps 1 --until 2").exit_code == 0
    best = read_file_bytes("out/best.ppm") else panic("no best picture")
    expect wet_rows(best, 960, 540, 300) is (some(top), some(bottom))
      and (top - first).abs() <= 1
      and (bottom - last).abs() <= 1
  })
}

test "a slip doesn't take the brush off a narrow stone" with scenarios {
  points = each(
    "0.101 0 1 1\n0.102 0 2 1\n0.107 900 2 1\n0.108 900 1 1\n",
    "0.101 0 2 1\n0.107 900 2 1\n0.108 900 1.999 1\n",
  )

  with_tool(() => {
    write_file("new", "size 900 3\nreach 100000\ndip 0\nstroke\n{points}")
    expect run_command("new out --fps 2 --until 1") == CommandResult {
      stdout: "frames: 3, at 2 a second\nmost visible: 0.108 s, with 2,700 wet pixels\n",
    }
  })
}

test "a tap within one step wets all of a small stone at once" with scenarios {
  points = "0.492 10 10 0\n0.496 10 10 1\n0.5 10 10 0\n"
  with_tool(() => {
    write_file("new", "size 20 20\nbristles 20000\ndip 0\nstroke\n{points}")
    expect run_command("new out --fps 2 --until 1") == CommandResult {
      stdout: "frames: 3, at 2 a second\nmost visible: 0.500 s, with 400 wet pixels\n",
    }
  })
}

// The files that a run was given are as they were afterward.
fn run_leaving(files: [(Text, Text)], arguments: Str) -> CommandResult {
  for (path, text) in files { write_file(path, text) }
  result = run_command(arguments)
  for (path, text) in files { expect read_file(path) == text }
  result
}

test "a script with every setting is run beside files that only look like frames" with scenarios {
  text = "\u{feff}# every setting\r\nsize 120 60\r\nporosity 80\r\nwarmth 55  # hot\r\nseed 7\r\n"
    + "brush 14\r\nbristles 90\r\nreach 70\r\n\r\ndip 0.3\r\ndip 0\r\n"
    + "stroke\r\n  0.1 10 40 0.4\r\n  0.3 60 15 1\r\n  0.6 110 45 0.6\r\n"
  with_tool(() => {
    result = run_leaving(
      [("new", text), ("out/frame-1.ppm", "mine"), ("out/frame-00001.ppm", "mine")],
      "new out --fps 4 --until 0.45",
    )

    expect result == CommandResult {
      stdout: "frames: 2, at 4 a second\nmost visible: 0.450 s, with 1,120 wet pixels\n",
    }
  })
}

test "a run that succeeds prints its frames and its chosen moment" with scenarios {
  set_time_limit(120s)

  (text, stdout) = each(
    // A dot that's dipped again just before the lift.
    (
      "size 100 100\nwarmth 60\ndip 0\ndip 0.1999\nstroke\n0.1 50 50 1\n0.2 50 50 1\n",
      "frames: 9, at 1 a second\nmost visible: 2.992 s, with 2,388 wet pixels\n",
    ),
    // A line with a closing press, and then a tap in the same stroke.
    (
      "size 200 80\nbrush 20\nwarmth 60\ndip 0\nstroke\n0.1 10 40 0.2\n0.3 60 30 1\n0.5 110 40 0.2\n"
        + "0.55 110 40 0.8\n0.6 110 40 0\n0.7 170 40 0\n0.703 170 40 0.7\n0.706 170 40 0\n",
      "frames: 6, at 1 a second\nmost visible: 1.817 s, with 1,984 wet pixels\n",
    ),
    // A stone that's soaked again after it has dried.
    (
      "size 2 2\nbrush 2\nwarmth 70\ndip 0\nstroke\n1 1 1 1\n1.1 1 1 1\n"
        + "dip 20\nstroke\n20 1 1 1\n20.5 1 1 1\n",
      "frames: 37, at 1 a second\nmost visible: 1.008 s, with 4 wet pixels\n",
    ),
  )

  with_tool(() => {
    expect run_leaving([("new", text)], "new out --fps 1") == CommandResult { stdout }
  })
}

test "each kind of failure has its own exit code and message" with scenarios {
  (arguments, exit_code, message) = each(
    ("overlapping out", 1, "line 9: a stroke can't begin until the one before it has ended"),
    ("missing.txt out", 2, `"missing.txt": no such file or folder`),
    (
      "out/water.csv out --replace",
      2,
      "the script is the folder's water.csv, which a run would replace",
    ),
    ("new taken", 3, `"taken": it isn't a folder`),
  )

  files: List<(Text, Text)> = [
    ("new", short_line),
    ("overlapping", "{short_line}stroke\n0.39 10 30 1\n0.6 50 30 1\n"),
    ("out/water.csv", short_line),
    ("taken", "mine"),
  ]

  with_tool(() => {
    expect run_leaving(files, arguments)
      == CommandResult { exit_code, stderr: "water-writing: {message}\n" }
  })
}
