// These tests run the real main on a simulated machine.
import server/scenarios { CommandResult, read_file_bytes, run_command }

const dash = """
  size 48 24
  warmth 70
  brush 8
  dip 0
  stroke
    0.1 8 12 0.5
    0.5 40 12 1
  """

fn with_tool(scene: fn()) {
  scenarios.run(main, autostart: false, files: [("dash", dash), ("bad", "\nwarmth 900")], scene)
}

fn frames_in(folder: Str) -> List<List<u8>> {
  var frames = List<List<u8>>()
  while read_file_bytes("{folder}/frame-{frames.size.zero_pad(4)}.ppm") is some(frame) {
    frames.push(frame)
  }

  frames
}

test "the frames go from dry stone, through the writing, to dry stone again" with scenarios {
  with_tool(() => {
    expect run_command("dash out --fps 4") == CommandResult {}
    frames = frames_in("out")
    expect frames.all(frame => frame.strip_prefix("P6\n48 24\n255\n")?.size == 48 * 24 * 3)
    expect frames[2] != frames[0] and frames[frames.size - 1] == frames[0]
    expect frames[frames.size - 2] != frames[0]
  })
}

test "the frame rate doesn't change what happens" with scenarios {
  with_tool(() => {
    _ = run_command("dash slow --fps 2")
    _ = run_command("dash quick --fps 6")
    expect frames_in("slow")[1] == frames_in("quick")[3]
  })
}

test "a script that's wrong or missing is reported" with scenarios {
  with_tool(() => {
    expect run_command("bad out") == CommandResult {
      exit_code: 1,
      stderr: "water-writing: line 2: warmth must be a whole number from 0 to 70\n",
    }

    expect run_command("x out")
      == CommandResult { exit_code: 2, stderr: "water-writing: \"x\": no such file or folder\n" }
  })
}
