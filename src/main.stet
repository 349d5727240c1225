import cli
import io
import system
import ./ledger
import ./picture
import ./recording { Recording }
import ./scene { nearest_step, seconds_at, steps_per_second }
import ./script { Script }
import ./stone { Stone }

// Pictures water writing on stone as it spreads, pools and dries away.
data Options {
  script: cli.File,     // the stone, the brush, the dips and the strokes
  folder: cli.File,     // where to save the pictures
  fps: FrameRate = 24,  // how many frames to save for each second
  until: Seconds?,      // stop at this time, even if writing still shows
}

Options is cli.Cli {
  script as "SCRIPT", folder as "FOLDER", until as "--until SECONDS"
}

type FrameRate = Int where 1 <= it <= steps_per_second
type Seconds = F64 where 0.0 <= it <= F64(script.max_seconds), "must be from 0 to 86400"

// Each case holds the message for the user.
type Failure = bad_script(Text) | read_failed(Text) | write_failed(Text)

fn read_script(path: Path) -> Script {
  text = io.read_text(path) catch e { fail Failure.read_failed("{e}") }
  script.parse(text) catch e { fail Failure.bad_script("line {e.line}: {e.message}") }
}

// Saves frames until the writing has all gone, or the time is up. Returns a summary.
fn save_pictures(writing: Script, fps: FrameRate, until: Seconds?, folder: Path) -> Text {
  io.make_folders(folder)
  var recording = Recording.new(writing), frames = 0, rows = copy ledger.header
  loop {
    step = frames * steps_per_second / fps
    if until is some(time) and step > nearest_step(time) {
      // The moments since the last frame can still be chosen.
      recording.advance_to(nearest_step(time))
      break
    }

    recording.advance_to(step)
    save_picture("{folder}/frame-{frames.zero_pad(4)}.ppm", recording.scene.stone)
    rows.add(ledger.row(frames, recording.scene))
    frames += 1
    if recording.scene.is_over() { break }
  }

  io.save("{folder}/water.csv", rows, durable: false)
  best = recording.best_stone(writing)
  save_picture("{folder}/best.ppm", best)
  "frames: {frames}, at {fps} a second\n"
    + "most visible: {seconds_at(recording.best_step()).to_fixed(3)} s, "
    + "with {best.wet_pixels.with_noun("wet pixel", "wet pixels")}"
}

fn save_picture(path: Path, stone: Stone) { io.save(path, picture.ppm(stone), durable: false) }

fn run(options: Options) {
  writing = read_script(options.script.path())
  summary = save_pictures(writing, options.fps, options.until, options.folder.path()) catch e {
    fail Failure.write_failed("{e}")
  }

  Console.print(summary)
}

fn report_error(exit_code: u8, message: Str) -> u8 {
  io.report(exit_code, "water-writing: {system.unquoted_line(message)}")
}

fn main() -> u8 {
  options = cli.read<Options>("water-writing") catch e { return cli.report(e) }
  run(options) catch failure {
    return match failure {
      :bad_script(message) => report_error(1, message)
      :read_failed(message) => report_error(2, message)
      :write_failed(message) => report_error(3, message)
    }
  }

  0
}
