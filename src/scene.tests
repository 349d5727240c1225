const stroke = "size 60 40\nbrush 10\nstroke\n0.1 10 20 1\n0.4 50 20 1\n"

pub fn scene_at(text: Str, step: Int) -> Scene {
  var scene = Scene.new(script.parse(text))
  scene.advance_to(step)
  scene
}

fn steps_to_dry(text: Str) -> Int {
  var scene = Scene.new(script.parse(text))
  while not scene.is_over() { scene.advance() }
  scene.step
}

test "a stroke before the first dip leaves no mark" {
  scene = scene_at("dip 0.4\n{stroke}", 60)
  expect scene.dipped > 0 and scene.brush.water() == scene.dipped
}

test "writing appears when it's written, and not before" {
  expect scene_at("dip 0\n{stroke}", 12).stone.water == 0
  expect scene_at("dip 0\n{stroke}", 13).stone.wet_pixels > 0
}

test "writing keeps spreading after the brush has gone, and further on porous stone" {
  wet = [(20, 50), (20, 240), (90, 240)].map(((porosity, step)) => {
    scene_at("dip 0\nwarmth 0\nporosity {porosity}\n{stroke}", step).stone.wet_pixels
  })

  expect wet[0] < wet[1] < wet[2]
}

test "writing dries sooner on warm stone" {
  expect 2 * steps_to_dry("dip 0\nwarmth 60\n{stroke}") < steps_to_dry("dip 0\nwarmth 30\n{stroke}")
}

test "a dry spell doesn't end the scene while there's more to write" {
  expect steps_to_dry("dip 0\nwarmth 70\n{stroke}stroke\n30 5 5 1\n30.1 9 9 1") > 30 * 120
}

type Tenths = Int where 0 <= it <= 10

test "once it's over nothing shows again, and the water ends up in the brush or the air" (
  points: List<(Tenths, Tenths, Tenths)>,
  dips: List<Tenths>,
  porosity: script.Porosity,
) {
  var text =
    "size 20 10\nbrush 6\nreach 30\nwarmth 70\nporosity {porosity}\nstroke\n0 0 0 0\n0.01 9 9 1"
  for index, (x, y, pressure) in points.first_items(8) {
    text.add("\n{F64(index + 1) / 10.0} {2 * x} {y} {F64(pressure) / 10.0}")
  }

  for dip in dips { text.add("\ndip {F64(dip) / 10.0}") }
  var scene = Scene.new(script.parse(text))
  while not scene.is_over() { scene.advance() }
  while scene.stone.water > 0 {
    scene.advance()
    expect scene.stone.wet_pixels == 0
  }

  expect scene.stone.spots.all(spot => spot.film == 0 and spot.soaked == 0)
  expect scene.brush.loads.sum() + scene.air == scene.dipped
  expect (scene.dipped > 0) == (dips.size > 0)
}

test "a dip at the very last moment still happens" {
  var scene = Scene.new(script.parse("dip {each(0.0, 0.5, 0.504)}\nsize 9 9"))
  while not scene.is_over() { scene.advance() }
  expect scene.dipped > 0
}

test "each step plays its own 120th of a second, and then spreads and dries" {
  writing = script.parse("size 9 5\nbrush 3\ndip 0\ndip 9.001\nstroke\n0.004 1 1 1\n10 8 4 0.5")
  hand = Hand.new(writing)
  var scene = Scene.new(writing), brush = Brush.new(writing), mark = Mark.new(writing)
  var stone = Stone.new(9, 5, paving.lay(writing))
  for step in 0..1300 {
    for action in hand.actions(F64(step) / 120.0, F64(step + 1) / 120.0) {
      match action {
        :dip => {
          _ = brush.dip()
          mark.note_dip()
        }
        :land(swath) => mark.begin(swath)
        :press(dab) => if mark.squeeze(dab.pressure) is some(extra_travel) {
          brush.drag(edit stone, dab, extra_travel)
        }
        :drag(dab) => brush.drag(edit stone, dab, mark.squeeze(dab.pressure) else 0.0)
      }
    }

    stone.spread()
    _ = stone.dry()
    scene.advance()
    expect scene.stone.spots == stone.spots and scene.brush.loads == brush.loads
  }
}

test "the tiniest times, moves and pressures can be played" {
  tiny = each("5e-324", "1e-310", "1e-160", "1e-17")
  points = "-0 0 0 1\n{tiny} {each(tiny, "9")} {tiny} {tiny}\n0.1 0 -0 1"
  scene = scene_at("size 9 9\nbrush 4\ndip -0\ndip {tiny}\nstroke\n{points}", 15)
  expect scene.has_finished() and scene.stone.water > 0
}

test nearest_step {
  0.0     => 0
  0.004   => 0
  0.005   => 1
  0.35    => 42
  86400.0 => 10_368_000
}
