// These tests run the real main on a simulated machine.
import server/scenarios { CommandResult, read_file_bytes, run_command }

const dash = """
  size 48 24
  warmth 70
  brush 8
  dip 0
  stroke
    0.1 8 12 0.5
    0.5 40 12 1
  """

fn with_tool(scene: fn()) {
  scenarios.run(main, autostart: false, files: [("dash", dash), ("bad", "\nwarmth 900")], scene)
}

test "saves a picture of the dry stone" with scenarios {
  with_tool(() => {
    expect run_command("dash out") == CommandResult {}
    frame = read_file_bytes("out/frame-0000.ppm") else panic("no frame")
    expect frame.strip_prefix("P6\n48 24\n255\n")?.size == 48 * 24 * 3
  })
}

test "a script that's wrong or missing is reported" with scenarios {
  with_tool(() => {
    expect run_command("bad out") == CommandResult {
      exit_code: 1,
      stderr: "water-writing: line 2: warmth must be a whole number from 0 to 70\n",
    }

    expect run_command("x out")
      == CommandResult { exit_code: 2, stderr: "water-writing: \"x\": no such file or folder\n" }
  })
}
