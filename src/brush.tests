import ./paving

const wide = Script { width: 400, height: 60, brush_width: 40, reach: 300 }

fn bare_stone() -> Stone { Stone.new(wide.width, wide.height, paving.lay(wide)) }

// Draws a level line across the whole stone, and returns the stone.
fn Brush.draw_line(edit self, pressure: F64, y: F64 = 30.0) -> Stone {
  var stone = bare_stone()
  for x in 0..400 {
    @drag(edit stone, Dab { x: F64(x), y, pressure, travel: 1.0, seconds: 0.002 })
  }

  stone
}

fn dipped() -> Brush {
  var brush = Brush.new(wide)
  _ = brush.dip()
  brush
}

// The widths of the wet streaks that cross a column.
fn streaks(stone: Stone, column: Int) -> List<Int> {
  marks = List.filled_by(60, row => stone.spots[row * 400 + column].is_visibly_wet())
  marks.split_where(is_wet => not is_wet).map(streak => streak.size).filter(size => size > 0)
}

test "a brush that was never dipped leaves no mark" {
  var brush = Brush.new(wide)
  expect brush.draw_line(1.0).spots == bare_stone().spots
}

test "a brush with no pressure leaves no mark" {
  var brush = dipped()
  expect brush.draw_line(0.0).water == 0
}

test "one wet bristle among dry ones leaves a single hairline" {
  var brush = Brush.new(wide)
  brush.loads[200] = brush.bristles[200].capacity
  stone = brush.draw_line(1.0)
  expect streaks(stone, 40) == [1]
  expect stone.water == brush.bristles[200].capacity - brush.water()
}

test "a brush that's dry on one side marks only the other" {
  var brush = dipped()
  for index, bristle in brush.bristles {
    if bristle.tip.y < 0.0 or bristle.lock.y < 0.0 { brush.loads[index] = 0 }
  }

  stone = brush.draw_line(1.0)
  expect stone.spots[..30 * 400].all(spot => spot.water() == 0)
  expect stone.spots[35 * 400 + 40].is_visibly_wet()
}

test "a full brush is solid, a tiring one splits into streaks, and a spent one leaves nothing" {
  var brush = dipped()
  stone = brush.draw_line(1.0)
  expect streaks(stone, 40) is [width] and 38 <= width <= 46
  expect streaks(stone, 290).size >= 3
  _ = brush.draw_line(1.0)
  expect brush.draw_line(1.0).water == 0
}

test "half the pressure makes a line half as wide" {
  var brush = dipped()
  expect streaks(brush.draw_line(0.5), 40) is [width] and 18 <= width <= 24
}

test "a second dip takes only what the brush has lost" {
  var brush = dipped()
  expect brush.dip() == 0
  stone = brush.draw_line(0.7, y: each(30.0, 0.0, 60.0))
  expect stone.water > 0 and brush.dip() == stone.water
}

test "the smallest and largest brushes work" {
  var stone = bare_stone()
  var brush = Brush.new(Script {
    brush_width: each(1, 500),
    bristles: each(1, 100_000),
    reach: each(1, 1_000_000),
  })

  taken = brush.dip()
  brush.drag(edit stone, Dab { x: 200.0, y: 30.0, pressure: 1.0, travel: 0.5, seconds: 0.01 })
  expect taken > 0 and brush.water() + stone.water == taken
}

fn press(edit brush: Brush, x: F64, y: F64, travel: F64, seconds: F64 = 0.0) -> Stone {
  var stone = bare_stone()
  brush.drag(edit stone, Dab { x, y, pressure: 1.0, travel, seconds })
  stone
}

test "a dab surrounds the handle" {
  var brush = dipped()
  marks = List.filled_by(400 * 60, at => at)
  stone = press(edit brush, 200.0, 30.0, 1.0)
  touched = marks.filter(at => stone.spots[at].film > 0)
  expect touched.size > 500
  expect (touched.sum(at => at % 400) / touched.size - 200).abs() <= 1
  expect (touched.sum(at => at / 400) / touched.size - 30).abs() <= 1
  expect touched.all(at => (at % 400 - 200).abs() <= 25 and (at / 400 - 30).abs() <= 25)
}

test "a full brush leaves 130,000 units on each pixel, and a tiring one less" {
  var brush = dipped()
  expect press(edit brush, 200.0, 30.0, 1.0).water / 40 / 100 == 1300
  for index, bristle in brush.bristles { brush.loads[index] = bristle.capacity / 2 }
  expect press(edit brush, 200.0, 30.0, 1.0).water / 40 / 1000 == 91
}

test "a resting brush oozes" {
  var resting = dipped(), moving = dipped()
  expect press(edit resting, 200.0, 30.0, 0.0, seconds: 1.0).spots
    == press(edit moving, 200.0, 30.0, 45.0).spots
}

test "bristles over the edge keep their water, and the others write as usual" {
  var over_edge = dipped(), inside = dipped()
  half = press(edit over_edge, 200.0, 0.0, 1.0)
  whole = press(edit inside, 200.0, 30.0, 1.0)
  expect half.spots[..30 * 400] == whole.spots[30 * 400..]
  expect over_edge.dip() == half.water and half.water < whole.water
}

test "a dip usually lasts 25 widths, and the seed chooses the hair" {
  usual = Brush.new(Script { brush_width: 12 }).bristles
  expect usual == Brush.new(Script { brush_width: 12, bristles: 88, reach: 300 }).bristles
  expect usual != Brush.new(Script { brush_width: 12, seed: 2 }).bristles
}
