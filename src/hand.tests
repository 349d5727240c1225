import vectors { vec2 }
import server/scenarios { CommandResult, read_file_bytes, run_command, write_file }
import ./main { with_tool }

fn hand_of(text: Str) -> Hand { Hand.new(script.parse(text)) }

fn dabs_in(actions: [Action]) -> List<Dab> {
  actions.filter_map(action => if action is :drag(dab) { dab } else { none })
}

const line = "stroke\n1 100 50 0\n2 200 50 1\n"

test "nothing happens before a stroke or after it" {
  hand = hand_of(line)
  expect hand.actions(0.0, 1.0).is_empty() and hand.actions(2.0, 3.0).is_empty()
  expect hand.finish_time == 2.0
}

test "place and pressure follow the time" {
  dabs = dabs_in(hand_of(line).actions(1.25, 1.5))
  expect dabs.all(dab => 125.0 < dab.x < 150.0 and dab.y == 50.0)
  expect dabs.all(dab => dab.pressure.is_near((dab.x - 100.0) / 100.0, 1e-9))
  expect dabs.sum(dab => dab.travel).is_near(25.0, 1e-9)
  expect dabs.sum(dab => dab.seconds).is_near(0.25, 1e-9)
}

test "the brush is lifted between strokes" {
  dabs = dabs_in(hand_of("{line}stroke\n2 400 50 1\n3 500 50 1").actions(0.0, 9.0))
  expect dabs.all(dab => dab.x < 200.0 or dab.x > 400.0)
}

test "a bend is rounded, unless the brush rests there" {
  round = dabs_in(hand_of("stroke\n0 0 50 1\n1 50 50 1\n3 50 99 1").actions(0.0, 3.0))
  sharp = dabs_in(hand_of("stroke\n0 0 50 1\n1 50 50 1\n2 50 50 1\n3 50 99 1").actions(0.0, 3.0))
  expect round.any(dab => dab.x > 52.0)
  expect sharp.all(dab => dab.x == 50.0 or dab.y == 50.0)
}

test "a dip happens once, at its own time, in whatever order it was written" {
  hand = hand_of("dip 7\ndip 1.5\ndip 1\n{line}")
  expect hand.actions(0.0, 1.0).is_empty()
  actions = hand.actions(1.0, 7.0)
  expect actions[0] == :dip and actions.count(action => action == :dip) == 2
  second = actions.find_last_where(action => action == :dip) else panic("no dip")
  expect dabs_in(actions[..second]).all(dab => dab.x < 150.0)
  expect dabs_in(actions[second..]).all(dab => dab.x > 150.0)
  expect hand.actions(7.0, 8.0) == [:dip] and hand.finish_time == 7.0
}

test "a stroke has no gaps, however fast it is" (places: List<(u8, u8)>, is_quick: Bool) {
  var text = "stroke\n0 0 0 1\n0.0001 0 0 1"
  for index, (x, y) in places.first_items(6) {
    text.add("\n{F64(index + 1) * if is_quick { 0.001 } else { 0.3 }} {x} {y} 1")
  }

  hand = hand_of(text)
  var previous = vec2(0.0, 0.0)
  for step in 0..20 {
    for dab in dabs_in(hand.actions(F64(step) / 10.0, F64(step + 1) / 10.0)) {
      expect (vec2(dab.x, dab.y) - previous).length() <= 0.7
      previous = vec2(dab.x, dab.y)
    }
  }
}

test "she finishes with her latest dip or point, wherever it's written" {
  expect hand_of("").finish_time == 0.0
  expect hand_of("dip 9\ndip 3\n{line}").finish_time == 9.0
  expect hand_of("{line}stroke\n4 0 0 1\n5 0 0 1\ndip 3").finish_time == 5.0
}

type Tick = Int where 0 <= it <= 480  // in 240ths of a second, so half fall on a step's edge

test "step by step, each dip happens once and each stroke takes all its time" (
  ticks: List<Tick>,
  dips: List<Tick>,
) {
  var times = ticks.sorted(), text = "", writing_time = 0.0
  times.dedup()
  for stroke in times.chunks(3).filter(stroke => stroke.size >= 2) {
    text.add("stroke\n")
    for tick in stroke { text.add("{F64(tick) / 240.0} {tick % 7} {tick % 5} 1\n") }
    writing_time += F64(stroke[stroke.size - 1] - stroke[0]) / 240.0
  }

  for tick in dips { text.add("dip {F64(tick) / 240.0}\n") }
  hand = hand_of(text)
  var seconds = 0.0
  for step in 0..=241 {
    actions = hand.actions(F64(step) / 120.0, F64(step + 1) / 120.0)
    expect actions.count(action => action == :dip) == dips.count(tick => tick / 2 == step)
    seconds += dabs_in(actions).sum(dab => dab.seconds)
  }

  expect (seconds - writing_time).abs() < 1e-9
}

test "a dip in the middle of a step neither repeats nor skips any of the stroke" {
  dabs = dabs_in(hand_of("dip 1.504\n{line}").actions(1.5, 1.51))
  expect dabs.sum(dab => dab.seconds).is_near(0.01, 1e-9)
}

test "the brush lands once for each mark, with that mark's swath" {
  hand = hand_of("dip 1\n{line}3 200 80 0\n4 0 0 0\n5 0 0 0.5\nstroke\n5 9 9 0.5\n6 9 19 0.5")
  var swaths = List<F64>()
  for step in 0..30 {
    for action in hand.actions(F64(step) / 4.0, F64(step + 1) / 4.0) {
      if action is :land(swath) { swaths.push(swath) }
    }
  }

  expect swaths == [65.0, 0.0, 0.0, 5.0]
}

// A move of 400 pixels down to a thousandth of one, in any direction.
data Move { halvings: Int where 0 <= it <= 19, stretch: u8, degrees: u16 }

fn Move.vector(self) -> Vec2<F64> {
  length = (200.0 + 200.0 * F64(@stretch) / 255.0) / F64(1 << @halvings)
  angle = F64(@degrees).to_radians()
  vec2(angle.cos(), angle.sin()).scale(length)
}

// Makes the moves in one stroke, from the middle of the largest stone, in a second each.
fn hand_making(moves: [Vec2<F64>]) -> Hand {
  var at = vec2(4096.0, 4096.0), text = "size 8192 8192\nstroke\n0 4096 4096 1"
  for index, move in moves {
    at = at + move
    text.add("\n{index + 1} {at.x} {at.y} 1")
  }

  hand_of(text)
}

// How far the brush strays from the straight way between the ends of a move.
fn Hand.bend_in(self, move: Int) -> F64 {
  from = @curves[move].from.place()
  way = @curves[move].to.place() - from
  var farthest = 0.0
  for dab in dabs_in(@actions(F64(move), F64(move + 1))) {
    offset = vec2(dab.x, dab.y) - from
    nearest = way.scale((offset.dot(way) / way.dot(way)).clamp(0.0, 1.0))
    farthest = max(farthest, (offset - nearest).length())
  }

  farthest
}

test "a move bends the one before or after it by no more than its own length" (
  first: Move,
  second: Move,
) {
  hand = hand_making([first.vector(), second.vector()])
  expect hand.bend_in(0) <= second.vector().length()
  expect hand.bend_in(1) <= first.vector().length()
}

test "slips at both ends bend a line no more than the larger goes sideways" (
  landing: Move,
  middle: Move,
  lift: Move,
) {
  (before, way, after) = (landing.vector(), middle.vector(), lift.vector())
  across = vec2(-way.y, way.x).scale(1.0 / way.length())
  expect hand_making([before, way, after]).bend_in(1)
    <= max(before.dot(across).abs(), after.dot(across).abs()) + 1e-6
}

test "the brush leaves a point in the direction that it came, however unlike the moves" (
  first: Move,
  second: Move,
) {
  hand = hand_making([first.vector(), second.vector()])
  (inward, outward) = (hand.curves[0], hand.curves[1])

  // Each is the way that the brush is going, for each pixel of its own move.
  coming = (inward.place(1.0) - inward.place(0.9999)).scale(1e4 / first.vector().length())
  going = (outward.place(0.0001) - outward.place(0.0)).scale(1e4 / second.vector().length())
  expect (coming - going).length() < 0.01
}

test "travel with no pressure still shapes the curve" {
  expect 62.0 < hand_of("stroke\n0 50 100 0\n1 50 270 0\n2 900 270 1").bend_in(1) < 64.0
}

// The first and last rows that are darker than white in one column of a matte.
fn wet_rows(matte: [u8], width: Int, height: Int, column: Int) -> (Int?, Int?) {
  pixels = matte.last_items(3 * width * height)
  reds = List.filled_by(height, row => pixels[3 * (row * width + column)])
  (reds.find_where(red => red < 255), reds.find_last_where(red => red < 255))
}

test "a line is level, though the brush slips as it lands or lifts" with scenarios {
  set_time_limit(120s)

  // With no slip, the line wets the rows from `first` to `last` at x = 300.
  (y, landing, lift, first, last) = each(
    (270, "269", "", 247, 292),
    (270, "269.999", "1.1 900 269 1", 247, 292),
    (510, "509", "", 490, 531),
  )

  with_tool(() => {
    write_file("new", "dip 0\nstroke\n0.1 50 {landing} 1\n0.2 50 {y} 1\n1 900 {y} 1\n{lift}")
    expect run_command("new out --matte --fps 1 --until 2").exit_code == 0
    best = read_file_bytes("out/best.ppm") else panic("no best picture")
    expect wet_rows(best, 960, 540, 300) is (some(top), some(bottom))
      and (top - first).abs() <= 1
      and (bottom - last).abs() <= 1
  })
}

test "a slip doesn't take the brush off a narrow stone" with scenarios {
  points = each(
    "0.101 0 1 1\n0.102 0 2 1\n0.107 900 2 1\n0.108 900 1 1\n",
    "0.101 0 2 1\n0.107 900 2 1\n0.108 900 1.999 1\n",
  )

  with_tool(() => {
    write_file("new", "size 900 3\nreach 100000\ndip 0\nstroke\n{points}")
    expect run_command("new out --fps 2 --until 1") == CommandResult {
      stdout: "frames: 3, at 2 a second\nmost visible: 0.108 s, with 2,700 wet pixels\n",
    }
  })
}
