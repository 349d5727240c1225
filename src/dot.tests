import server/scenarios { CommandResult, run_command, write_file }
import ./brush { Brush }
import ./main { with_tool }
import ./paving
import ./scene { Scene, nearest_step, scene_at, seconds_at }
import ./stone { Stone }

// A stone, and a brush with the usual reach and bristles.
data Setup { width: Int, height: Int, brush: Int, porosity: Int, seed: Int }

// A script of one stroke through those points. Every stroke that's given here ends by 0.5 s.
fn Setup.script(self, points: Str, dip_time: F64 = 0.0) -> Text {
  "size {@width} {@height}\nbrush {@brush}\nporosity {@porosity}\nseed {@seed}\n"
    + "dip {dip_time}\nstroke\n{points}"
}

// The lifetime that a dot's is measured against: that of a level stroke through the center.
fn Setup.stroke_lifetime(self) -> Int {
  lifetime(@script("0 0 {@height / 2} 1\n0.5 {@width} {@height / 2} 1"))
}

// The pixels within a quarter of the brush's width of the stone's center.
fn middle_of(writing: Script) -> List<Int> {
  List.filled_by(writing.width * writing.height, at => at).filter(at => {
    across = F64(at % writing.width) + 0.5 - F64(writing.width) / 2.0
    down = F64(at / writing.width) + 0.5 - F64(writing.height) / 2.0
    (across * across + down * down).sqrt() <= F64(writing.brush_width) / 4.0
  })
}

fn Scene.wet_percent(self, pixels: [Int]) -> Int {
  100 * pixels.count(at => @stone.spots[at].is_visibly_wet()) / pixels.size
}

// How much of the middle is visibly wet half a second after the lift, at 0.5 s.
fn percent_solid(text: Str) -> Int {
  scene_at(text, 120).wet_percent(middle_of(script.parse(text)))
}

// For how many steps after the lift, at 0.5 s, half of the middle is visibly wet.
fn lifetime(text: Str) -> Int {
  writing = script.parse(text)
  middle = middle_of(writing)
  var scene = Scene.new(writing)
  scene.advance_to(60)
  while scene.wet_percent(middle) >= 50 { scene.advance_to(scene.step + 10) }
  scene.step - 60
}

// What the brush has lost just after the lift, at 0.5 s.
fn water_given(text: Str) -> Int {
  scene = scene_at(text, 61)
  scene.dipped - scene.brush.water()
}

// A dot at the stone's center, which may slide a tenth of the brush's width in any direction.
data Dot {
  brush: Int where 10 <= it <= 500,
  porosity: script.Porosity,
  seed: Size,
  slide_degrees: u16?,
}

// Wider brushes take too long to dry here, so test/dots.py has those.
type SmallDot = Dot where it.brush <= 24

fn Dot.on_stone(self, width: Int, height: Int) -> Setup {
  Setup { width, height, brush: @brush, porosity: @porosity, seed: @seed }
}

// Where it begins and ends, as X Y.
fn Dot.ends(self, setup: Setup) -> (Text, Text) {
  half_slide = if @slide_degrees is none { 0.0 } else { F64(@brush) / 20.0 }
  angle = F64(@slide_degrees else 0).to_radians()
  (x, y) = (F64(setup.width) / 2.0, F64(setup.height) / 2.0)
  (across, down) = (half_slide * angle.cos(), half_slide * angle.sin())
  ("{x - across} {y - down}", "{x + across} {y + down}")
}

// A 20th of a second, halved up to ten times.
data Instant { halvings: Int where 0 <= it <= 10 }

fn Instant.seconds(self) -> F64 { 0.05 / F64(1 << @halvings) }

// A press that doesn't stay at its peak. With no rise it begins there, and with no fall it ends
// there.
data Tap { rise: Instant?, fall: Instant?, earliness: u8 }
  where rise is not none or fall is not none

// It lifts the brush at any time in the step before 0.5 s, and any slide is in its last move.
fn Tap.points(self, from: Str, to: Str, low: F64 = 0.0, peak: F64 = 1.0) -> Text {
  lift = 0.5 - F64(@earliness) / 256.0 / 120.0
  top = lift - (@fall?.seconds() else 0.0)
  rising = @rise.map(rise => "{top - rise.seconds()} {from} {low}\n") else ""
  falling = @fall.map(_ => "{top} {from} {peak}\n{lift} {to} {low}\n")
  rising + (falling else "{top} {to} {peak}\n")
}

// The ways to reach full pressure, and lift the brush at 0.5 s.
type Press = plain | quick | long | eased | tapped(Tap) | after_hovering | dipped_late

fn Dot.script(self, setup: Setup, press: Press) -> Text {
  (from, to) = @ends(setup)
  match press {
    :plain => setup.script("0.4 {from} 1\n0.5 {to} 1")
    :quick => setup.script("0.499 {from} 1\n0.5 {to} 1")
    :long => setup.script("0 {from} 1\n0.5 {to} 1")
    :eased => setup.script("0.2 {from} 0\n0.3 {from} 1\n0.4 {to} 1\n0.5 {to} 0")
    :tapped(tap) => setup.script(tap.points(from, to))
    :after_hovering => setup.script("0 0 0 0\n0.399 {from} 0\n0.4 {from} 1\n0.5 {to} 1")
    :dipped_late => setup.script("0.3 {from} 1\n0.4 {from} 1\n0.5 {to} 1", dip_time: 0.4)
  }
}

// A dot is solid, and fades along with the strokes.

test "every dot from a full brush is solid, however it's pressed" (dot: Dot, press: Press) {
  set_time_limit(120s)

  // The stone has room for the middle and no more, to keep this quick.
  side = dot.brush / 2 + 4
  expect percent_solid(dot.script(dot.on_stone(side, side), press)) >= 95
}

test "a sliding tap within one step is solid, from the narrowest brush to the widest" {
  set_time_limit(120s)

  dot = Dot { brush: each(10, 40, 500), porosity: each(0, 100), seed: 1, slide_degrees: 30 }
  setup = dot.on_stone(dot.brush / 2 + 4, dot.brush / 2 + 4)
  (from, to) = dot.ends(setup)
  expect percent_solid(setup.script("0.492 {from} 0\n0.496 {from} 1\n0.5 {to} 0")) >= 95
}

test "every dot fades along with a stroke in its place" (dot: SmallDot) {
  set_time_limit(120s)

  setup = dot.on_stone(3 * dot.brush, 2 * dot.brush)
  (of_dot, of_stroke) = (lifetime(dot.script(setup, :plain)), setup.stroke_lifetime())
  expect 3 * of_dot >= 2 * of_stroke

  // Nor is it a blot that outstays the writing.
  expect 2 * of_dot <= 3 * of_stroke
}

test "every tap that reaches full pressure is solid, and fades along with a stroke" (
  dot: SmallDot,
  tap: Tap,
) {
  set_time_limit(120s)

  setup = dot.on_stone(3 * dot.brush, 2 * dot.brush)
  place = dot.ends(setup).0
  text = setup.script(tap.points(place, place))
  expect percent_solid(text) >= 95
  expect 3 * lifetime(text) >= 2 * setup.stroke_lifetime()
}

test "a dot from a wide brush is solid, and still there after ten seconds" {
  writing = script.parse("size 300 300\nbrush 100\ndip 0\nstroke\n1.0 150 150 1\n1.1 150 150 1")
  var scene = Scene.new(writing)
  scene.advance_to(nearest_step(1.6))
  expect scene.wet_percent(middle_of(writing)) >= 95
  scene.advance_to(nearest_step(11.1))
  expect scene.wet_percent(middle_of(writing)) >= 50
}

test "a narrow brush's dot lasts on glazed stone, where a stroke's water pools" {
  seed = each(6, 18_062_223_268_472_449)
  setup = Setup { width: 30, height: 20, brush: 10, porosity: 0, seed }
  expect 3 * lifetime(setup.script("0.4 15 10 1\n0.5 15 10 1")) >= 2 * setup.stroke_lifetime()
}

test "a narrow brush's tap lasts on glazed stone" {
  setup = Setup { width: 40, height: 20, brush: 10, porosity: 5, seed: 3360 }
  of_tap = lifetime(setup.script("0.45 20 10 0\n0.475 20 10 1\n0.5 20 10 0"))
  expect of_tap > 5 * 120 and 3 * of_tap >= 2 * setup.stroke_lifetime()
}

test "a tap within one step wets all of a small stone at once" with scenarios {
  points = "0.492 10 10 0\n0.496 10 10 1\n0.5 10 10 0\n"
  with_tool(() => {
    write_file("new", "size 20 20\nbristles 20000\ndip 0\nstroke\n{points}")
    expect run_command("new out --fps 2 --until 1") == CommandResult {
      stdout: "frames: 3, at 2 a second\nmost visible: 0.500 s, with 400 wet pixels\n",
    }
  })
}

// How much water a mark gets.

test "a quick tap leaves a whole dot's water, whenever it falls" {
  start = each(483..=492)
  points = "0.{start} 50 50 0\n0.{start + 4} 50 50 1\n0.{start + 8} 50 50 0"
  expect water_given("size 100 100\ndip 0\nstroke\n{points}") >= 200_000_000
}

type PeakTenths = Int where 3 <= it <= 10

test "every tap gives about the water of a steady press as hard" (
  dot: SmallDot,
  tap: Tap,
  tenths: PeakTenths,
) {
  (setup, place, peak) = (dot.on_stone(40, 40), "20 20", F64(tenths) / 10.0)
  tapped = water_given(setup.script(tap.points(place, place, low: each(0.0, 0.2), peak: peak)))
  briefest = water_given(setup.script("0.4999 {place} {peak}\n0.5 {place} {peak}"))
  as_long = water_given(setup.script(tap.points(place, place, low: peak, peak: peak)))
  expect 95 * briefest <= 100 * tapped <= 105 * as_long
}

test "a trembling or a long press adds only what oozes" {
  start = "size 100 100\nbrush 60\ndip 0\nstroke\n0 50 50 1"
  var trembling = copy start
  for tick in 1..=50 {
    trembling.add("\n{F64(tick) / 100.0} 50 50 {1.0 - F64(tick % 2) / 10.0}")
  }

  [brief, long, shaky] = ["{start}\n0.01 50 50 1", "{start}\n0.5 50 50 1", trembling].map(
    text => water_given(text)
  ) else panic("three scripts")

  // Half a second of oozing adds less than half.
  expect brief < shaky <= long and 2 * long < 3 * brief
}

// Half a second after a dot at brush 40, and any lines that come before it.
fn after_dot(pressure: F64, before: Str = "dip 0") -> Scene {
  scene_at("size 80 80\n{before}\nstroke\n1 40 40 {pressure}\n1.1 40 40 {pressure}", 192)
}

test "less pressure makes a smaller dot, and none makes none" {
  sizes = [0.0, 0.25, 0.5, 0.75, 1.0].map(pressure => after_dot(pressure).stone.wet_pixels)
  expect sizes[0] < sizes[1] < sizes[2] < sizes[3] < sizes[4] < 2 * 40 * 40
  expect 3 * sizes[2] < sizes[4] < 5 * sizes[2]
  expect after_dot(0.0).stone.water == 0
}

test "a dry brush makes no dot" { expect after_dot(1.0, before: "dip 1.2").stone.water == 0 }

test "a tired brush makes a broken dot" {
  // It first travels 20 widths, well above the dot.
  var text = "size 220 220\ndip 0\nstroke"
  for turn in 0..=4 { text.add("\n{F64(turn) / 5.0} {10 + turn % 2 * 200} 25 1") }
  writing = script.parse("{text}\nstroke\n1 110 110 1\n1.1 110 110 1")
  var scene = Scene.new(writing)
  scene.advance_to(192)
  expect 10 <= scene.wet_percent(middle_of(writing)) <= 70
}

test "each dot gets its own water, even within one stroke" {
  between = each("stroke", "0.21 20 20 0\n0.29 100 20 0")
  scene = scene_at(
    "size 120 40\nbrush 30\ndip 0\nstroke\n0.1 20 20 1\n0.2 20 20 1\n{between}\n"
      + "0.3 100 20 1\n0.4 100 20 1",
    48,
  )

  on_left = scene.stone.spots.chunks(120).map(row => row[..60].sum(spot => spot.water())).sum()
  expect 45 <= 100 * on_left / scene.stone.water <= 55
}

test "a stroke that's longer than a dot takes only what it travels and oozes, even at a corner" {
  rest = each(
    "0.1 75 30 1",
    "2 75 30 1",
    "0.2 95 30 0.5\n0.3 95 30 1",
    "0.2 55 30 0.5\n0.4 55 30 1\n0.6 55 55 1",
  )
  writing = script.parse("size 100 60\ndip 0\nstroke\n0 25 30 1\n{rest}")

  // The second brush is only dragged, so nothing is squeezed from it.
  var scene = Scene.new(writing), brush = Brush.new(writing)
  var stone = Stone.new(100, 60, paving.lay(writing))
  _ = brush.dip()
  for step in 0..241 {
    for action in scene.hand.actions(seconds_at(step), seconds_at(step + 1)) {
      if action is :drag(dab) { brush.drag(edit stone, dab) }
    }

    scene.advance()
  }

  expect scene.brush.loads == brush.loads
}
