// The command line, and what it asks of a run. The comments on Options are the text of --help.
import cli
import ./picture { Look }
import ./scene { FrameRate, nearest_step }
import ./script
import ./title { Length, Parts }

type Seconds = F64 where 0.0 <= it <= F64(script.max_seconds), "must be from 0 to 86400"

// Pictures water writing on stone as it spreads, pools and dries away.
pub data Options {
  script: cli.File,     // the stone, the brush, the dips and the strokes
  folder: cli.File,     // where to save the pictures
  fps: FrameRate = 24,  // how many frames to save for each second
  until: Seconds?,      // stop at this time, even if writing still shows
  write: Length?,       // make a title, whose writing takes this long
  hold: Length?,        // make a title, which rests this long on the most visible moment
  fade: Length?,        // make a title, whose fading takes this long
  matte: Bool,          // show the water alone, dark on white, without the paving
  replace: Bool,        // first remove what an earlier run saved in FOLDER
} where held_frames(hold, fps) >= 1, "--hold must come to one frame or more"

Options is cli.Cli {
  script as "SCRIPT",
  folder as "FOLDER",
  until as "--until SECONDS",
  write as "--write SECONDS",
  hold as "--hold SECONDS",
  fade as "--fade SECONDS"
}

fn held_frames(hold: Length?, fps: FrameRate) -> Size {
  hold.map(seconds => title.frames_in(seconds, fps)) else 1
}

pub fn Options.last_step(self) -> Size? { @until.map(time => nearest_step(time)) }

pub fn Options.look(self) -> Look {
  if @matte { :matte } else { :paving }
}

// Returns none for a plain run.
pub fn Options.title_parts(self) -> Parts? {
  if @write is none and @hold is none and @fade is none { return none }
  Parts {
    writing: @write.map(seconds => title.frames_in(seconds, @fps)),
    held: held_frames(@hold, @fps),
    fading: @fade.map(seconds => title.frames_in(seconds, @fps)),
  }
}
