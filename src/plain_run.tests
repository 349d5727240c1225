import server/scenarios { CommandResult, read_file, read_file_bytes, run_command, write_file }
import ./main { frames_in, with_tool }

test "the frames go from dry stone, through the writing, to dry stone again" with scenarios {
  with_tool(() => {
    expect run_command("dash out --fps 4").exit_code == 0
    frames = frames_in("out")
    expect frames.all(frame => frame.strip_prefix("P6\n48 24\n255\n")?.size == 48 * 24 * 3)
    expect frames[2] != frames[0] and frames[frames.size - 1] == frames[0]
    expect frames[frames.size - 2] != frames[0]
  })
}

test "the frame rate doesn't change what happens" with scenarios {
  with_tool(() => {
    _ = run_command("dash slow --fps 2")
    _ = run_command("dash quick --fps 6")
    expect frames_in("slow")[1] == frames_in("quick")[3]
    expect read_file_bytes("slow/best.ppm") == read_file_bytes("quick/best.ppm")
  })
}

// Judges by the pictures alone.
fn darkened_pixels(frame: [u8], dry: [u8]) -> Int {
  var count = 0
  for pixel in 1..=48 * 24 {
    red = frame.size - 3 * pixel
    if frame[red] < dry[red] { count += 1 }
  }

  count
}

test "the chosen picture is the first frame that shows the most" with scenarios {
  with_tool(() => {
    result = run_command("dash out --fps 120")
    frames = frames_in("out")
    counts = frames.map(frame => darkened_pixels(frame, frames[0]))
    most = counts.max() else panic("no frames")
    first = counts.find(most) else panic("no such frame")
    expect most > 200 and read_file_bytes("out/best.ppm") == frames[first]
    expect result == CommandResult {
      stdout: "frames: {frames.size}, at 120 a second\n"
        + "most visible: {(F64(first) / 120.0).to_fixed(3)} s, with {most} wet pixels\n",
    }
  })
}

test "of moments that tie, the first is pictured, even between frames" with scenarios {
  with_tool(() => {
    // The whole stone is soon wet, and then it only gets darker.
    write_file("blot", "size 2 2\nbrush 2\nwarmth 70\ndip 0\nstroke\n0.1 1 1 0\n0.3 1 1 1")
    _ = run_command("blot all --fps 120 --until 0.5")
    frames = frames_in("all")
    ties = frames.filter(frame => {
      [1, 2, 3, 4].all(pixel => frame[frame.size - 3 * pixel] < frames[0][frame.size - 3 * pixel])
    })

    expect ties.size > 20 and ties[1] != ties[0] and ties[ties.size - 1] != ties[0]
    _ = run_command("blot few --fps 1")
    expect read_file_bytes("few/best.ppm") == ties[0]
  })
}

test "the table agrees with each frame, and its water adds up" with scenarios {
  with_tool(() => {
    _ = run_command("dash out --fps 8")
    frames = frames_in("out")
    text = read_file("out/water.csv") else panic("no table")
    expect text.starts_with(
      "frame,seconds,wet_pixels,dipped,brush,stone,air\n0,0.000,0,0,0,0,0\n1,0.125,"
    )
    expect text.lines().size == frames.size + 1
    var last_air = 0
    for index, line in text.lines()[2..] {
      [frame, wet, dipped, brush, stone, air] =
        line.split(',').filter_map(cell => cell.to_int()) else panic("expected six whole numbers")
      expect frame == index + 1 and wet == darkened_pixels(frames[frame], frames[0])
      expect dipped == brush + stone + air and stone >= 6000 * wet and air > last_air
      last_air = air
    }
  })
}

test "--until stops the frames, and the choice is among the moments until then" with scenarios {
  with_tool(() => {
    expect run_command("dash early --fps 4 --until 0.35").stdout
      .starts_with("frames: 2, at 4 a second\nmost visible: 0.350 s,")
    expect run_command("dash exact --fps 4 --until 0.5").stdout.starts_with("frames: 3,")
    expect run_command("dash none --until 0").stdout
      == "frames: 1, at 24 a second\nmost visible: 0.000 s, with 0 wet pixels\n"
    expect run_command("dash late --fps 2 --until 86400") == run_command("dash whole --fps 2")
  })
}
