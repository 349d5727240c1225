// How a dot gets its water.
//
// A brush gives water for each pixel that it travels, and a dot travels too little to wet the stone
// under the brush. So pressing down squeezes out the rest:
//
// 1. A mark lasts from when the brush lands until it's lifted. Its swath is how far it travels,
//    with each pixel weighted by the pressure, so it says how much stone the travel will wet. The
//    hand works that out ahead, by `swath_from`, and reports it as the brush lands.
// 2. At every drag, the scene asks `Mark.squeeze` whether the mark falls short of a dot's swath at
//    that pressure. If so, the brush gives as much more water as if it had traveled the difference.
//    A longer mark never falls short, so it gets nothing extra.
// 3. A drag has the pressure of its middle, so drags alone would miss the peak of a quick tap. The
//    hand therefore adds a press at each point that `is_peak`. A press touches the stone only if it
//    squeezes something out.
//
// The water still comes from each bristle's own load, so a tired brush makes a broken dot.
import ./script { Point, Script }

// The mark that the brush is making.
pub type Mark {
  dot_swath: F64,       // what a fully pressed dot needs
  swath: F64? = none,   // what this mark's travel gives, or none until the brush first lands
  squeezed: F64 = 0.0,  // what squeezing has added, since the landing or a later dip
}

pub fn Mark.new(script: Script) -> Mark { Mark { dot_swath: dot_swath(script) } }

// The pixels of travel that give enough water for a fully pressed dot. The brush covers 0.85 of its
// width squared, and the rest is for what runs off on every side. On glazed stone a stroke's water
// gathers in pools, and a small dot needs still more to last as long as they do.
fn dot_swath(script: Script) -> F64 {
  width = F64(script.brush_width)
  rim = min(width, 10.0)
  max(0.85 * width + 1.2 * rim, (2.9 - F64(script.porosity) / 50.0) * rim)
}

// The brush lands, for a new mark with that swath.
pub fn Mark.begin(edit self, swath: F64) {
  @swath = swath
  @squeezed = 0.0
}

// What was squeezed before a dip may have come from a dry brush, and wet nothing. So a dot that's
// dipped gets its water afresh.
pub fn Mark.note_dip(edit self) { @squeezed = 0.0 }

// Makes up what the mark still lacks for a dot at that pressure, and returns the pixels of travel
// that would give as much. Returns none if it lacks nothing.
pub fn Mark.squeeze(edit self, pressure: F64) -> F64? {
  swath = try @swath

  // Less pressure makes a dot both narrower and shorter, so the pressure counts twice.
  shortfall = @dot_swath * pressure * pressure - swath - @squeezed
  if shortfall <= 0.0 { return none }
  @squeezed += shortfall
  shortfall / pressure
}

// The swath of the mark that begins at this point of a stroke, or none if no mark begins there. A
// point with no pressure lifts the brush, so it ends one mark and begins the next.
pub fn swath_from(points: [Point], start: Int) -> F64? {
  if start > 0 and points[start].pressure != 0.0 { return none }

  var swath = 0.0
  for index in start + 1..points.size {
    (from, to) = (points[index - 1], points[index])
    swath += (to.place() - from.place()).length() * (from.pressure + to.pressure) / 2.0
    if to.pressure == 0.0 { break }
  }

  swath
}

// She presses harder here than at the points on either side.
pub fn is_peak(points: [Point], index: Int) -> Bool {
  [index - 1, index + 1].all(side => points[index].pressure > (points.get(side)?.pressure else 0.0))
}
