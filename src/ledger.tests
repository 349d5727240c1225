import ./script

test "each amount is in its own column" {
  var scene = Scene.new(script.parse("size 30 9\nbrush 4\ndip 0\nstroke\n0 2 4 1\n0.2 28 4 1"))
  scene.advance_to(30)
  wet = scene.stone.spots.count(spot => spot.film + spot.soaked >= 6000)
  in_brush = scene.brush.loads.sum()
  on_stone = scene.stone.spots.sum(spot => Int(spot.film) + spot.soaked)
  in_air = scene.dipped - in_brush - on_stone
  expect Set.of([wet, in_brush, on_stone, in_air, 0]).size == 5
  expect row(6, scene) == "6,0.250,{wet},{scene.dipped},{in_brush},{on_stone},{in_air}\n"
}
