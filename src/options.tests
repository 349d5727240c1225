import server/scenarios { run_command }
import ./main { frames_in, with_tool }

test "an option out of its range is refused" with scenarios {
  option = each("--fps 0", "--fps 121", "--until -1", "--until nan", "--until 1e300")
  with_tool(() => {
    expect run_command("dash out {option}").exit_code == 2 and frames_in("out").is_empty()
  })
}

test "--help shows --matte" with scenarios {
  with_tool(() => {
    expect run_command("--help").stdout.contains("  --matte          show the water alone")
  })
}
