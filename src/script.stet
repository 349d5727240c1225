// Reads the calligrapher's script: her stone, her brush, her dips and her strokes.
import vectors { Vec2, vec2 }

pub const max_side = 8192
pub const max_seconds = 86_400

pub type Side = Int where 1 <= it <= max_side   // in pixels
pub type Porosity = Int where 0 <= it <= 100    // from glazed tile to soft sandstone
pub type Warmth = Int where 0 <= it <= 70       // in degrees Celsius
pub type BrushWidth = Int where 1 <= it <= 500  // in pixels, at full pressure
pub type BristleCount = Int where 1 <= it <= 100_000
pub type Reach = Int where 1 <= it <= 1_000_000  // about how many pixels of stroke a dip lasts

pub type Time = F64 where 0.0 <= it <= F64(max_seconds)  // in seconds

// The place is in pixels from the top left, and pressure is from 0 to 1.
pub data Point { time: Time, x: F64, y: F64, pressure: F64 }

pub fn Point.place(self) -> Vec2<F64> { vec2(@x, @y) }

pub data Script {
  width: Side = 960,
  height: Side = 540,
  porosity: Porosity = 50,
  warmth: Warmth = 30,
  seed: Int = 1,
  brush_width: BrushWidth = 40,
  bristles: BristleCount? = none,
  reach: Reach? = none,
  dips: List<Time> = [],
  strokes: List<List<Point>> = [],
}

pub data Mistake { line: Int, message: Text }

// A mistake in the line that's being read.
data Problem { message: Text }

// Each point is on the stone and later than the one before it, and no two strokes overlap in time.
spec fn Script.is_in_order(self) -> Bool {
  (every stroke in @strokes {
    every index, point in stroke {
      0.0 <= point.x <= F64(@width)
        and 0.0 <= point.y <= F64(@height)
        and 0.0 <= point.pressure <= 1.0
        and (index == 0 or stroke[index - 1].time < point.time)
    }
  })
    and every index in 1..@strokes.size {
      if @strokes[index - 1].last() is some(end) and @strokes[index].first() is some(start) {
        end.time <= start.time
      }
    }
}

// The brush is wet for some part of some stroke.
pub spec fn Script.can_write(self) -> Bool {
  any stroke in @strokes {
    any point in stroke {
      any dip in @dips { dip < point.time }
    }
  }
}

// No point is later than the last one that's written.
pub proof fn last_point_is_latest(script: Script) {
  require script.is_in_order() and every stroke in script.strokes { stroke.size >= 2 }
  claim if script.strokes.last()?.last() is some(end) {
    every stroke in script.strokes {
      every point in stroke { point.time <= end.time }
    }
  }

  prove every index, stroke in script.strokes {
    every at in 0..stroke.size { script.is_by_the_end(index, at) }
  } by {
    comes_by_the_end(script, index, at)
  }
}

spec fn Script.is_by_the_end(self, index: Int, at: Int) -> Bool {
  @strokes.last()?.last() is some(end) and @strokes[index][at].time <= end.time
}

proof fn comes_by_the_end(script: Script, index: Int, at: Int) {
  require script.is_in_order() and every stroke in script.strokes { stroke.size >= 2 }
  require 0 <= index < script.strokes.size and 0 <= at < script.strokes[index].size
  claim script.is_by_the_end(index, at)
  decreases (script.strokes.size - index, script.strokes[index].size - at)

  if at + 1 < script.strokes[index].size {
    comes_by_the_end(script, index, at + 1)
  } else if index + 1 < script.strokes.size {
    comes_by_the_end(script, index + 1, 0)
  }
}

pub fn parse(text: Str) -> Script {
  // The hand relies on these to find the curve that it's on.
  claim if succeeds {
    result.is_in_order() and every stroke in result.strokes { stroke.size >= 2 }
  }

  var script = Script {}, settings_seen = Set<Text>(), stroke_line = 0
  for index, line in text.trim_prefix("\u{feff}").lines() {
    invariant every done in 0..script.strokes.size - 1 { script.strokes[done].size >= 2 }

    words = line.cut('#').0.words().list()
    if words.is_empty() { continue }

    if words == ["stroke"] {
      script.check_last_stroke(stroke_line)
      script.strokes.push([])
      stroke_line = index + 1
    } else {
      script.read_line(words, edit settings_seen) catch problem {
        fail Mistake { line: index + 1, message: problem.message }
      }
    }
  }

  script.check_last_stroke(stroke_line)
  script
}

fn Script.check_last_stroke(self, line: Int) {
  if @strokes.last() is some(stroke) and stroke.size < 2 {
    fail Mistake { line, message: "a stroke needs two points; for a dot, give one place twice" }
  }
}

fn Script.read_line(edit self, words: [Str], edit settings_seen: Set<Text>) {
  claim if succeeds and (old self).is_in_order() { @is_in_order() }
  claim @strokes.size == old @strokes.size
  claim every done in 0..@strokes.size - 1 { @strokes[done].size == (old @strokes)[done].size }

  match words {
    ["dip", time] => @dips.push(number(time, "a time", max_seconds))
    ["dip", ..] => fail Problem { message: "expected dip TIME" }
    [first, ..] if first.to_float() is not none => @read_point(words)
    else => {
      @read_setting(words)
      name = words[0]
      if settings_seen.has(name) { fail Problem { message: "{name} is given twice" } }
      if not @strokes.is_empty() {
        fail Problem { message: "{name} must come before the strokes" }
      }

      settings_seen.add(name)
    }
  }
}

fn Script.read_setting(edit self, words: [Str]) {
  match words {
    ["size", width, height] => {
      @width = whole(width, "the width", 1, max_side)
      @height = whole(height, "the height", 1, max_side)
    }
    ["porosity", value] => @porosity = whole(value, "porosity", 0, 100)
    ["warmth", value] => @warmth = whole(value, "warmth", 0, 70)
    ["seed", value] => @seed = whole(value, "the seed", 0, Int.max_value())
    ["brush", value] => @brush_width = whole(value, "the brush's width", 1, 500)
    ["bristles", value] => @bristles = whole(value, "the number of bristles", 1, 100_000)
    ["reach", value] => @reach = whole(value, "reach", 1, 1_000_000)
    else => fail Problem {
      message: "expected size WIDTH HEIGHT, porosity N, warmth N, seed N, brush N, bristles N, "
        + "reach N, dip TIME, stroke or a point",
    }
  }
}

fn Script.read_point(edit self, words: [Str]) {
  [time, x, y, pressure] = words else fail Problem { message: "expected TIME X Y PRESSURE" }
  point = Point {
    time: number(time, "a time", max_seconds),
    x: number(x, "x", @width),
    y: number(y, "y", @height),
    pressure: number(pressure, "pressure", 1),
  }

  if @strokes.is_empty() {
    fail Problem { message: "a point needs a stroke line above it" }
  }

  current = @strokes.size - 1
  if @strokes[current].last() is some(previous) {
    if point.time <= previous.time {
      fail Problem { message: "a point must be later than the one before it" }
    }
  } else if current > 0 and @strokes[current - 1].last() is some(end) and point.time < end.time {
    fail Problem { message: "a stroke can't begin until the one before it has ended" }
  }

  @strokes[current].push(point)
}

fn whole(word: Str, name: Str, low: Int, high: Int) -> Int {
  claim if succeeds { low <= result <= high }

  if word.to_int() is some(value) and low <= value <= high { return value }
  fail Problem { message: "{name} must be a whole number from {low} to {high}" }
}

fn number(word: Str, name: Str, high: Int) -> F64 {
  claim if succeeds { 0.0 <= result <= F64(high) }

  if word.to_float() is some(value) and 0.0 <= value <= F64(high) { return value }
  fail Problem { message: "{name} must be a number from 0 to {high}" }
}
