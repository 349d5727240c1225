import server/scenarios { CommandResult, run_command, write_file }
import ./main { changes_to_disk, expect_refusal, frames_in, with_tool }
import ./samples { undipped_line }

test "a script that's wrong or missing is reported" with scenarios {
  with_tool(() => {
    expect run_command("bad out") == CommandResult {
      exit_code: 1,
      stderr: "water-writing: line 2: warmth must be a whole number from 0 to 70\n",
    }

    expect run_command("x out")
      == CommandResult { exit_code: 2, stderr: "water-writing: \"x\": no such file or folder\n" }
  })
}

test "a script that can't write says why, unless a line is wrong" with scenarios {
  no_stroke = "the script has no stroke"
  no_dip = "the script has no dip before its last point, so the brush stays dry"
  (text, message) = each(
    ("", no_stroke),
    ("# title\rsize 60 40\rbrush 10\rdip 0\rstroke\r0.1 10 20 1\r0.4 50 20 1\r", no_stroke),
    ("{undipped_line}dip 0.4\n", no_dip),
    ("size 60 40\nbrush 0\n", "line 2: the brush's width must be a whole number from 1 to 500"),
    ("stroke\n0 1 1 1", "line 1: a stroke needs two points; for a dot, give one place twice"),
  )

  with_tool(() => {
    write_file("new", text)
    expect run_command("new out")
      == CommandResult { exit_code: 1, stderr: "water-writing: {message}\n" }
    expect not io.exists("out")
  })
}

test "a script with no dip is refused, and the earlier run is kept" with scenarios {
  with_tool(() => {
    _ = run_command("dash out --fps 4 --until 0.5")
    earlier = frames_in("out")
    write_file("dry", undipped_line)
    result = run_command("dry out --replace")
    expect frames_in("out") == earlier
    expect_refusal(result, 1, "no dip")
  })
}

type FewTenths = Int where 0 <= it <= 6  // of a second, and few so that they often tie

test "a script is refused, with nothing changed, just when no dip comes before its end" (
  starts: List<FewTenths>,
  dips: List<FewTenths>,
  is_pressed: Bool,
  has_earlier_run: Bool,
) with scenarios {
  var text = "size 4 4\nbrush 2\n", times = starts.sorted()
  times.dedup()
  pressure = if is_pressed { 1 } else { 0 }
  for time in times {
    text.add("stroke\n0.{time} 1 1 {pressure}\n0.{time + 1} 3 3 {pressure}\n")
  }

  for time in dips { text.add("dip 0.{time}\n") }
  refusal = match times.last() {
    none => "no stroke"
    some(last) => if dips.all(dip => dip > last) { "no dip" } else { "" }
  }

  with_tool(() => {
    write_file("new", text)
    if has_earlier_run { _ = run_command("dash out --until 0") }
    changes = changes_to_disk()
    result = run_command("new out --until 0 --replace")
    if refusal == "" {
      expect result.exit_code == 0 and frames_in("out")[0].starts_with("P6\n4 4\n")
      expect changes_to_disk() > changes
    } else {
      expect_refusal(result, 1, refusal)
      expect changes_to_disk() == changes and io.exists("out") == has_earlier_run
    }
  })
}

test "a script that could write is run, even if nothing shows" with scenarios {
  nothing = "most visible: 0.000 s, with 0 wet pixels\n"
  with_tool(() => {
    write_file(
      "late",
      "size 60 40\nbrush 10\nstroke\n0.1 30 20 1\n0.2 30 20 1\n"
        + "stroke\n0.3 10 20 1\n0.6 50 20 1\ndip 0.599\n",
    )
    expect run_command("late early --fps 10 --until 0.5")
      == CommandResult { stdout: "frames: 6, at 10 a second\n{nothing}" }

    write_file("light", "size 300 300\nbrush 100\ndip 0\nstroke\n1.0 150 150 0\n1.1 150 150 0\n")
    expect run_command("light out --fps 2")
      == CommandResult { stdout: "frames: 4, at 2 a second\n{nothing}" }
  })
}
