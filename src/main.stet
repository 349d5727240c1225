import cli
import io
import system
import ./brush
import ./ledger
import ./picture
import ./recording { Recording }
import ./scene { nearest_step, seconds_at, steps_per_second }
import ./script { Script }
import ./stone { Stone }

// Only a bristle's touch puts water on the stone.
claim never uses Stone.pour except [brush.touch]

// Pictures water writing on stone as it spreads, pools and dries away.
data Options {
  script: cli.File,     // the stone, the brush, the dips and the strokes
  folder: cli.File,     // where to save the pictures
  fps: FrameRate = 24,  // how many frames to save for each second
  until: Seconds?,      // stop at this time, even if writing still shows
  replace: Bool,        // first remove what an earlier run saved in FOLDER
}

Options is cli.Cli {
  script as "SCRIPT", folder as "FOLDER", until as "--until SECONDS"
}

type FrameRate = Int where 1 <= it <= steps_per_second
type Seconds = F64 where 0.0 <= it <= F64(script.max_seconds), "must be from 0 to 86400"

// Each case holds the message for the user.
type Failure = bad_script(Text) | read_failed(Text) | write_failed(Text) | folder_in_use

fn read_script(path: Path) -> Script {
  text = io.read_text(path) catch e { fail Failure.read_failed("{e}") }
  script.parse(text) catch e { fail Failure.bad_script("line {e.line}: {e.message}") }
}

// Frames that were left from a longer run would look like the end of this one.
fn prepare_folder(folder: Path, may_replace: Bool) {
  claim if not may_replace { io.remove never called }
  claim before io.remove(_, _) { last is_output_name(_) returned true }

  io.make_folders(folder)
  for name in io.list_names(folder) {
    if not is_output_name(name) { continue }
    if not may_replace { fail Failure.folder_in_use }
    io.remove("{folder}/{name}", durable: false)
  }
}

fn is_output_name(name: Str) -> Bool {
  if name == "best.ppm" or name == "water.csv" { return true }
  name.strip_prefix("frame-")?.strip_suffix(".ppm") is some(digits)
    and digits.size >= 4
    and digits.bytes.all(byte => byte.is_digit())
}

// Saves frames until the writing has all gone, or the time is up. Returns a summary.
fn save_pictures(writing: Script, fps: FrameRate, until: Seconds?, folder: Path) -> Text {
  var recording = Recording.new(writing), frames = 0, rows = copy ledger.header
  loop {
    step = frames * steps_per_second / fps
    if until is some(time) and step > nearest_step(time) {
      // The moments since the last frame can still be chosen.
      recording.advance_to(nearest_step(time))
      break
    }

    recording.advance_to(step)
    save_picture("{folder}/frame-{frames.zero_pad(4)}.ppm", recording.scene.stone)
    rows.add(ledger.row(frames, recording.scene))
    frames += 1
    if recording.scene.is_over() { break }
  }

  io.save("{folder}/water.csv", rows, durable: false)
  best = recording.best_scene()
  save_picture("{folder}/best.ppm", best.stone)
  "frames: {frames}, at {fps} a second\n"
    + "most visible: {seconds_at(best.step).to_fixed(3)} s, "
    + "with {best.stone.wet_pixels.with_noun("wet pixel", "wet pixels")}"
}

fn save_picture(path: Path, stone: Stone) {
  claim before io.save(to, file, _) { to == path and picture.depicts(file, stone) }
  claim if succeeds { io.save returned _ }
  claim never uses files except [io.save]

  io.save(path, picture.ppm(stone), durable: false)
}

fn run(options: Options) {
  writing = read_script(options.script.path())
  folder = options.folder.path()
  summary = {
    prepare_folder(folder, options.replace)
    save_pictures(writing, options.fps, options.until, folder)
  } catch io.Error(e) {
    fail Failure.write_failed("{e}")
  }

  Console.print(summary)
}

fn report_error(exit_code: u8, message: Str) -> u8 {
  io.report(exit_code, "water-writing: {system.unquoted_line(message)}")
}

fn main() -> u8 {
  options = cli.read<Options>("water-writing") catch e { return cli.report(e) }
  run(options) catch failure {
    return match failure {
      :bad_script(message) => report_error(1, message)
      :read_failed(message) => report_error(2, message)
      :write_failed(message) => report_error(3, message)
      :folder_in_use =>
        report_error(2, "the folder has an earlier run's files; add --replace to remove them")
    }
  }

  0
}
