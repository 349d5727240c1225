// Whole runs with --matte. How one picture is drawn is tested in src/picture.tests.
import io
import server/scenarios { CommandResult, read_file, read_file_bytes, run_command, write_file }
import ./main { amounts_in, expect_refusal, frames_in, with_tool }
import ./picture
import ./samples {
  Hundredths, Marks, Request, dash, seconds_option, short_line, undipped_line, unseen_line,
}
import ./scene { FrameRate, Scene, nearest_step }
import ./script
import ./stone { Stone }

const one_pixel = "size 1 1\nbrush 1\nwarmth 70\ndip 0\nstroke\n0.1 0.5 0.5 1\n0.3 0.5 0.5 1\n"

fn gray_pixel(level: u8) -> List<u8> { concat(["P6\n1 1\n255\n", [level, level, level]]) }

test "a matte of one pixel goes from white to black, and lightens as it dries" with scenarios {
  with_tool(() => {
    write_file("new", one_pixel)
    expect run_command("new out --matte --fps 5 --until 12.8") == CommandResult {
      stdout: "frames: 65, at 5 a second\nmost visible: 0.108 s, with 1 wet pixel\n",
    }

    frames = frames_in("out")
    for (frame, level) in [(0, 255), (1, 0), (58, 46), (60, 131), (64, 229)] {
      expect frames[frame] == gray_pixel(u8(level))
    }

    expect read_file_bytes("out/best.ppm") == gray_pixel(0)
  })
}

test "a folder of mattes is an earlier run like any other" with scenarios {
  with_tool(() => {
    write_file("new", one_pixel)
    _ = run_command("new out --matte --fps 5 --until 12.8")
    earlier = frames_in("out")
    refused = run_command("new out --fps 5")
    expect_refusal(refused, 2, "--replace")
    expect frames_in("out") == earlier

    lengths = "--write 1 --hold 0.5 --fade 1"
    expect run_command("new out --matte --replace {lengths} --fps 4 --until 12") == CommandResult {
      stdout: "frames: 10, at 4 a second\nmost visible: 0.108 s, with 1 wet pixel\n"
        + "title: 4 writing, 2 held, 4 fading, from 0.100 s to 12.000 s\n",
    }

    frames = frames_in("out")
    expect frames.size == 10 and frames[0] == gray_pixel(255) and frames[9] == gray_pixel(131)
  })
}

test "a matte can be just the held moment, with the option before the script" with scenarios {
  with_tool(() => {
    write_file("new", short_line)
    expect run_command("--matte new out --write 0 --hold 0.5 --fade 0") == CommandResult {
      stdout: "frames: 12, at 24 a second\nmost visible: 2.000 s, with 746 wet pixels\n"
        + "title: 0 writing, 12 held, 0 fading, from 2.000 s to 2.000 s\n",
    }

    best = read_file_bytes("out/best.ppm") else panic("no best picture")
    expect frames_in("out") == List.filled(12, best)
    expect best.strip_prefix("P6\n60 40\n255\n")?.count(level => level < 255) == 3 * 746
  })
}

test "if nothing shows, a plain run's mattes are white, and a title is refused" with scenarios {
  white = concat(["P6\n60 40\n255\n", List.filled(3 * 60 * 40, u8(255))])
  with_tool(() => {
    write_file("new", unseen_line)
    expect run_command("new out --matte --fps 2") == CommandResult {
      stdout: "frames: 2, at 2 a second\nmost visible: 0.000 s, with 0 wet pixels\n",
    }

    result = run_command("new out --matte --hold 1 --replace")
    expect_refusal(result, 1, "nothing shows")
    expect frames_in("out") == [white, white] and read_file_bytes("out/best.ppm") == white
  })
}

test "a matte that's refused says why, and doesn't make the folder" with scenarios {
  (text, options, exit_code, words) = each(
    (undipped_line, "--matte", 1, "no dip"),
    (short_line, "--matte --hold 0", 2, "--hold"),
    (short_line, "--matte=yes", 2, "--matte"),
  )

  with_tool(() => {
    write_file("new", text)
    result = run_command("new out {options}")
    expect_refusal(result, exit_code, words)
    expect not io.exists("out")
  })
}

// A slow model of a matte, which follows the table of levels in README.md. The paving's pictures
// say what's wet.
fn model_matte(stone: Stone, paved: [u8], dry: [u8]) -> List<u8> {
  var file = copy "P6\n{stone.width} {stone.height}\n255\n".bytes
  for spot in stone.spots {
    var level: u8 = 255, water = spot.film + spot.soaked
    is_wet = paved[file.size] < dry[file.size]
    while is_wet and water >= 250 and level > 0 {
      water -= 250
      level -= 1
    }

    file.grow_by(3, level)
  }

  file
}

// Only the pictures differ from those of the same run on paving, and they're as the model says.
fn check_matte(text: Str, options: Str) {
  write_file("new", text)
  result = run_command("new matte --matte {options}")
  expect result == run_command("new paved {options}")
  expect io.exists("matte") == io.exists("paved")
  if result.exit_code != 0 { return }

  expect io.list_names("matte") == io.list_names("paved")
  expect read_file("matte/water.csv") == read_file("paved/water.csv")

  var replay = Scene.new(script.parse(text))
  dry = picture.ppm(replay.stone, :paving)
  (mattes, paved) = (frames_in("matte"), frames_in("paved"))
  for frame, row in amounts_in("paved") {
    replay.advance_to(step_in(row.cut(',').0))
    expect mattes[frame] == model_matte(replay.stone, paved[frame], dry)
  }

  replay = Scene.new(script.parse(text))
  replay.advance_to(step_in(result.stdout.lines()[1].words().list()[2]))
  best = read_file_bytes("paved/best.ppm") else panic("no best picture")
  expect read_file_bytes("matte/best.ppm") == model_matte(replay.stone, best, dry)
}

fn step_in(seconds: Str) -> Int { nearest_step(seconds.to_float() else panic("no time")) }

test "any plain run's mattes line up with its paving" (
  marks: Marks,
  fps: FrameRate,
  until: Hundredths?,
) with scenarios {
  set_time_limit(120s)
  with_tool(() => check_matte(marks.script(), "--fps {fps}{seconds_option("until", until)}"))
}

test "any title's mattes line up with its paving" (marks: Marks, request: Request) with scenarios {
  set_time_limit(120s)
  with_tool(() => check_matte(marks.script(), request.options()))
}

test "a matte ends pure white, though damp is left on the stone" with scenarios {
  options = each("--fps 30", "--fps 4 --fade 1")
  with_tool(() => {
    check_matte(dash, options)
    last_row = amounts_in("matte").pop() else panic("no rows")
    var ending = Scene.new(script.parse(dash))
    ending.advance_to(step_in(last_row.cut(',').0))
    expect ending.stone.spots.any(spot => spot.water() >= 250)
    expect frames_in("matte").last()
      == concat(["P6\n48 24\n255\n", List.filled(3 * 48 * 24, u8(255))])
  })
}
