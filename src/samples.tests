// Scripts and options that several modules' tests share.
import ./scene { FrameRate }

// On a small, hot stone, so that a whole run is quick.
pub const dash = """
  size 48 24
  warmth 70
  brush 8
  dip 0
  stroke
    0.1 8 12 0.5
    0.5 40 12 1
  """

pub const short_line = "size 60 40\nbrush 10\nwarmth 50\ndip 0\nstroke\n0.1 10 20 1\n0.4 50 20 1\n"

// Its stroke has no pressure, so nothing shows.
pub const unseen_line = "size 60 40\nbrush 10\ndip 0\nstroke\n0.1 10 20 0\n0.4 50 20 0\n"

pub const undipped_line = "size 60 40\nbrush 10\nstroke\n0.1 10 20 1\n0.4 50 20 1\n"

pub type Hundredths = Int where 0 <= it <= 300  // of a second
pub type Sixths = Int where 0 <= it <= 6        // of full pressure

// The first mark may have dried before the second is written, and either may be larger or unseen.
pub data Marks { first_pressure: Sixths, second_pressure: Sixths, second_start: Hundredths }

pub fn Marks.script(self) -> Text {
  (first, second) = (F64(@first_pressure) / 6.0, F64(@second_pressure) / 6.0)
  start = 0.2 + F64(@second_start) / 100.0

  // They can cover hundreds of pixels, since with fewer there would be no specks.
  "size 60 24\nbrush 12\nwarmth 70\ndip 0\nstroke\n0.05 2 7 {first}\n0.2 58 7 {first}\n"
    + "dip {start}\nstroke\n{start} 2 17 {second}\n{start + 0.1} 58 17 {second}\n"
}

// The options of a title.
pub data Request {
  fps: FrameRate,
  write: Hundredths? = none,
  hold: Hundredths? = none,
  fade: Hundredths? = none,
  until: Hundredths? = none,
} where write is not none or hold is not none or fade is not none

pub fn Request.options(self) -> Text {
  "--fps {@fps}"
    + seconds_option("write", @write)
    + seconds_option("hold", @hold)
    + seconds_option("fade", @fade)
    + seconds_option("until", @until)
}

// Such as " --hold 0.58", or nothing if there's no time.
pub fn seconds_option(name: Str, hundredths: Int?) -> Text {
  time = hundredths else return ""
  " --{name} {time / 100}.{(time % 100).zero_pad(2)}"
}
