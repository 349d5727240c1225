// Runs the real main on a simulated machine. The pub helpers are for every module's tests of whole
// runs, and the tests here sample what a run prints and how it exits.
import server/scenarios { CommandResult, read_file, read_file_bytes, run_command, write_file }
import ./samples { dash, short_line }

// The machine starts with a good script, called dash, and one with a mistake, called bad.
pub fn with_tool(body: fn()) {
  scenarios.run(main, autostart: false, files: [("dash", dash), ("bad", "\nwarmth 900")], body)
}

// A refusal prints no summary, and its message has those words.
pub fn expect_refusal(result: CommandResult, exit_code: Int, words: Str) {
  expect result.exit_code == exit_code and result.stdout == "" and result.stderr.contains(words)
}

pub fn frames_in(folder: Str) -> List<List<u8>> {
  var frames = List<List<u8>>()
  while read_file_bytes("{folder}/frame-{frames.size.zero_pad(4)}.ppm") is some(frame) {
    frames.push(frame)
  }

  frames
}

pub fn changes_to_disk() -> Int {
  var count = 0
  scenarios.main_host().edit_disk(disk => { count = disk.changes_tried })
  count
}

// The table's rows, without their frames' numbers.
pub fn amounts_in(folder: Str) -> List<Text> {
  text = read_file("{folder}/water.csv") else panic("no table")
  var rows = List<Text>()
  for frame, line in text.lines()[1..] {
    rows.push(line.strip_prefix("{frame},") else panic("a row has the wrong number"))
  }

  rows
}

// The files that a run was given are as they were afterward.
fn run_leaving(files: [(Text, Text)], arguments: Str) -> CommandResult {
  for (path, text) in files { write_file(path, text) }
  result = run_command(arguments)
  for (path, text) in files { expect read_file(path) == text }
  result
}

test "a script with every setting is run beside files that only look like frames" with scenarios {
  text = "\u{feff}# every setting\r\nsize 120 60\r\nporosity 80\r\nwarmth 55  # hot\r\nseed 7\r\n"
    + "brush 14\r\nbristles 90\r\nreach 70\r\n\r\ndip 0.3\r\ndip 0\r\n"
    + "stroke\r\n  0.1 10 40 0.4\r\n  0.3 60 15 1\r\n  0.6 110 45 0.6\r\n"
  with_tool(() => {
    result = run_leaving(
      [("new", text), ("out/frame-1.ppm", "mine"), ("out/frame-00001.ppm", "mine")],
      "new out --fps 4 --until 0.45",
    )

    expect result == CommandResult {
      stdout: "frames: 2, at 4 a second\nmost visible: 0.450 s, with 1,120 wet pixels\n",
    }
  })
}

test "a run that succeeds prints its frames and its chosen moment" with scenarios {
  set_time_limit(120s)

  (text, stdout) = each(
    // A dot that's dipped again just before the lift.
    (
      "size 100 100\nwarmth 60\ndip 0\ndip 0.1999\nstroke\n0.1 50 50 1\n0.2 50 50 1\n",
      "frames: 9, at 1 a second\nmost visible: 2.992 s, with 2,388 wet pixels\n",
    ),
    // A line with a closing press, and then a tap in the same stroke.
    (
      "size 200 80\nbrush 20\nwarmth 60\ndip 0\nstroke\n0.1 10 40 0.2\n0.3 60 30 1\n0.5 110 40 0.2\n"
        + "0.55 110 40 0.8\n0.6 110 40 0\n0.7 170 40 0\n0.703 170 40 0.7\n0.706 170 40 0\n",
      "frames: 6, at 1 a second\nmost visible: 1.817 s, with 1,984 wet pixels\n",
    ),
    // A stone that's soaked again after it has dried.
    (
      "size 2 2\nbrush 2\nwarmth 70\ndip 0\nstroke\n1 1 1 1\n1.1 1 1 1\n"
        + "dip 20\nstroke\n20 1 1 1\n20.5 1 1 1\n",
      "frames: 37, at 1 a second\nmost visible: 1.008 s, with 4 wet pixels\n",
    ),
  )

  with_tool(() => {
    expect run_leaving([("new", text)], "new out --fps 1") == CommandResult { stdout }
  })
}

test "each kind of failure has its own exit code and message" with scenarios {
  (arguments, exit_code, message) = each(
    ("overlapping out", 1, "line 9: a stroke can't begin until the one before it has ended"),
    ("missing.txt out", 2, `"missing.txt": no such file or folder`),
    (
      "out/water.csv out --replace",
      2,
      "the script is the folder's water.csv, which a run would replace",
    ),
    ("new taken", 3, `"taken": it isn't a folder`),
  )

  files: List<(Text, Text)> = [
    ("new", short_line),
    ("overlapping", "{short_line}stroke\n0.39 10 30 1\n0.6 50 30 1\n"),
    ("out/water.csv", short_line),
    ("taken", "mine"),
  ]

  with_tool(() => {
    expect run_leaving(files, arguments)
      == CommandResult { exit_code, stderr: "water-writing: {message}\n" }
  })
}
