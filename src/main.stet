import cli
import io
import system
import ./paving
import ./picture
import ./script { Script }
import ./stone { Stone }

// Pictures water writing on stone as it spreads, pools and dries away.
data Options {
  script: cli.File,  // the stone, the brush, the dips and the strokes
  folder: cli.File,  // where to save the pictures
}

Options is cli.Cli { script as "SCRIPT", folder as "FOLDER" }

// Each case holds the message for the user.
type Failure = bad_script(Text) | read_failed(Text) | write_failed(Text)

fn read_script(path: Path) -> Script {
  text = io.read_text(path) catch e { fail Failure.read_failed("{e}") }
  script.parse(text) catch e { fail Failure.bad_script("line {e.line}: {e.message}") }
}

fn save_frames(writing: Script, folder: Path) {
  io.make_folders(folder)
  frame = picture.ppm(Stone.new(writing.width, writing.height, paving.lay(writing)))
  io.save("{folder}/frame-0000.ppm", frame, durable: false)
}

fn run(options: Options) {
  writing = read_script(options.script.path())
  save_frames(writing, options.folder.path()) catch e { fail Failure.write_failed("{e}") }
}

fn report_error(exit_code: u8, message: Str) -> u8 {
  io.report(exit_code, "water-writing: {system.unquoted_line(message)}")
}

fn main() -> u8 {
  options = cli.read<Options>("water-writing") catch e { return cli.report(e) }
  run(options) catch failure {
    return match failure {
      :bad_script(message) => report_error(1, message)
      :read_failed(message) => report_error(2, message)
      :write_failed(message) => report_error(3, message)
    }
  }

  0
}
