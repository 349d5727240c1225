import file_details
import sim
import server/scenarios { CommandResult, read_file, read_file_bytes, run_command, write_file }
import ./main { expect_refusal, frames_in, with_tool }
import ./samples { dash, short_line }

// Which files are a run's.

test "every frame's name is known as an earlier run's" (number: Size) {
  expect is_output_name(frame_name(number))
}

test is_output_name {
  "best.ppm"           => true
  "water.csv"          => true
  "frame-0000.ppm"     => true
  "frame-10368000.ppm" => true
  "frame-999.ppm"      => false
  "frame-00001.ppm"    => false
  "frame--001.ppm"     => false
  "frame-+001.ppm"     => false
  "frame-00a0.ppm"     => false
  "my-frame-0000.ppm"  => false
  "frame-0000.ppm.bak" => false
  "best.ppm.bak"       => false
  "my-water.csv"       => false
}

// An earlier run in the folder.

test "an earlier run's files are kept, unless --replace is given" with scenarios {
  with_tool(() => {
    _ = run_command("dash out --fps 8")
    earlier = frames_in("out")
    expect run_command("dash out --fps 1") == CommandResult {
      exit_code: 2,
      stderr: "water-writing: the folder has an earlier run's files; add --replace to remove them\n",
    }

    expect run_command("bad out --replace").exit_code == 1
    expect frames_in("out") == earlier

    others = ["notes.txt", "frame-1.ppm", "frame-0001-kept.ppm", "frame-0001.png"]
    for name in others { write_file("out/{name}", "mine") }
    expect run_command("dash out --fps 8 --until 0.25 --replace").exit_code == 0
    expect frames_in("out") == earlier[..3]
    expect others.all(name => read_file("out/{name}") == "mine")
  })
}

test "a title replaces an earlier run only with --replace" with scenarios {
  with_tool(() => {
    _ = run_command("dash out --fps 8")
    earlier = frames_in("out")
    result = run_command("dash out --fade 1")
    expect_refusal(result, 2, "--replace")
    expect frames_in("out") == earlier
    expect run_command("dash out --write 0 --fade 0 --replace").exit_code == 0
    expect frames_in("out").size == 1
  })
}

test "frames that are numbered as no run would number them are left alone" with scenarios {
  with_tool(() => {
    _ = run_command("dash out --until 0")
    write_file("out/frame-00001.ppm", "mine")
    expect run_command("dash out --until 0 --replace").exit_code == 0
    expect read_file("out/frame-00001.ppm") == "mine"
  })
}

test "--replace removes a link in the folder, and not what it leads to" with scenarios {
  with_tool(() => {
    write_file("out/notes.txt", "mine")
    file_details.make_symlink(each("../dash", "../bad", "../missing"), "out/best.ppm")
    expect run_command("dash out --until 0 --replace").exit_code == 0
    expect read_file_bytes("out/best.ppm") == frames_in("out")[0]
    expect read_file("dash") == dash and read_file("bad") == "\nwarmth 900"
  })
}

// The script in the folder.

test "a script that has the name of a file to be saved is kept" with scenarios {
  option = each("", "--replace")
  with_tool(() => {
    _ = run_command("dash out --until 0")
    write_file("out/water.csv", dash)
    result = run_command("out/water.csv out --until 0 {option}")
    expect read_file("out/water.csv") == dash and frames_in("out").size == 1
    expect result == CommandResult {
      exit_code: 2,
      stderr: "water-writing: the script is the folder's water.csv, which a run would replace\n",
    }
  })
}

test "no run changes its script, whatever it's called and however it's reached" with scenarios {
  name = each("best.ppm", "water.csv", "frame-0000.ppm", "frame-0900.ppm", "strokes.txt")
  paths =
    each("out/{name} out", "./out/{name} out/", "link out", "out/{name} door", "door/{name} out")
  option = each("", "--replace")
  with_tool(() => {
    write_file("out/{name}", dash)
    file_details.make_symlink_below(io.Folder.open_to_edit("."), "link", "out/{name}")
    file_details.make_symlink("out", "door")
    result = run_command("{paths} --until 0 {option}")
    expect read_file("out/{name}") == dash
    expect result.exit_code == if name == "strokes.txt" { 0 } else { 2 }
  })
}

test "a run spares its script, even if that's saved again or moved with the folder" with scenarios {
  is_moved = each(true, false)
  operation = each(1..=15)
  with_tool(() => {
    write_file("out/water.csv", dash)
    (result, change) = sim.pause_at_file_operation(
      operation,
      1m,
      () => run_command("out/water.csv out --until 0 --replace"),
      _ => if is_moved { io.rename("out", "take1") } else { io.save("out/water.csv", dash) },
    )

    if operation == 15 { expect change is none }
    folder = if is_moved and change is not none { "take1" } else { "out" }
    expect result.exit_code == 2 and read_file("{folder}/water.csv") == dash
  })
}

// Other runs.

test "two runs at once leave what they would one after the other" with scenarios {
  first = each("", "--replace")
  second = each("", "--replace")
  has_earlier_run = each(false, true)
  with_tool(() => {
    write_file("blank", "size 2 2\ndip 0\nstroke\n0 1 1 0\n0.001 1 1 0")
    if has_earlier_run { _ = run_command("dash out --fps 4 --until 0.5") }
    scenarios.check_concurrent("dash out --fps 2 --until 0.5 {first}", "blank out {second}", busy: [
      "another run",
    ])
  })
}

test "a title and another run at once leave what they would one after the other" with scenarios {
  other = each("--fps 2 --until 0.5", "--fps 1 --write 0 --fade 0")
  with_tool(() => {
    scenarios.check_concurrent("dash out --fps 1 --fade 1 --replace", "dash out {other}", busy: [
      "another run",
    ])
  })
}

test "a disk that has no locks can still be saved on" with scenarios {
  with_tool(() => {
    scenarios.main_host().edit_disk(disk => { disk.has_flock = false })
    expect run_command("dash out --until 0").exit_code == 0 and frames_in("out").size == 1
  })
}

// The folder's name.

test "a folder is the same folder, however it's spelled" with scenarios {
  spelling = each("out/.", "out/./.", "out//.", "out/./", "./out/")
  exists = each(false, true)
  saved = CommandResult {
    stdout: "frames: 8, at 1 a second\nmost visible: 2.000 s, with 746 wet pixels\n",
  }

  with_tool(() => {
    write_file("new", short_line)
    if exists { io.make_folders("out") }
    expect run_command("new {spelling} --fps 1") == saved and frames_in("out").size == 8

    refused = run_command("new out --fps 1")
    expect_refusal(refused, 2, "--replace")
    expect run_command("new {spelling} --fps 1") == refused

    write_file("out/frame-0008.ppm", "from a longer run")
    expect run_command("new {spelling} --fps 1 --replace") == saved and frames_in("out").size == 8
  })
}

test "a folder that can't be made is reported" with scenarios {
  with_tool(() => {
    result = run_command("dash bad")
    expect result.exit_code == 3 and result.stderr.starts_with("water-writing: \"bad\": ")
  })
}

fn files_in(folder: Path) -> List<(Text, List<u8>)> {
  io.list_names(folder).map(name => (copy name, io.read("{folder}/{name}")))
}

test "whenever its folder is moved or removed, a run leaves the new one alone" with scenarios {
  set_time_limit(120s)

  options = each("--fps 2 --until 0.5", "--fps 1 --write 0 --fade 1")
  is_moved = each(true, false)

  // A run begins with its first file operation, so the folder is taken away before each later one.
  operation = each(2..=60)
  with_tool(() => {
    _ = run_command("dash alone {options}")
    _ = run_command("dash out --fps 4 --until 0.5")
    _ = run_command("dash other --fps 8 --until 0.25")
    others = files_in("other")
    (result, saved_so_far) = sim.pause_at_file_operation(
      operation,
      1m,
      () => run_command("dash out {options} --replace"),
      _ => {
        saved = files_in("out")
        if is_moved { io.rename("out", "take1") } else { io.remove_tree("out") }
        io.rename("other", "out")
        saved
      },
    )

    // So no operation was left out.
    if operation == 60 { expect saved_so_far is none }
    if saved_so_far is none { return }

    expect files_in("out") == others
    if is_moved {
      expect result.exit_code == 0 and files_in("take1") == files_in("alone")
    } else {
      // A save's last operation comes after its file is in place.
      expect result.exit_code == if saved_so_far == files_in("alone") { 0 } else { 3 }
    }
  })
}
