// The brush: many bristles, each with its own water.
import math { tau }
import random
import vectors { Vec2, vec2 }
import ./script { Script }
import ./stone { Stone, pixel_at }

// A short piece of a stroke. The brush travels so many pixels in so many seconds.
pub data Dab { x: F64, y: F64, pressure: F64, travel: F64, seconds: F64 }

// What never changes about a bristle. Places are relative to the handle, in brush radiuses.
data Bristle {
  tip: Vec2<F64>,
  lock: Vec2<F64>,    // the middle of the lock of hair that it clings to as it dries
  touches_from: F64,  // the least pressure that brings it down on the stone
  capacity: Size where it >= 1,
}

pub type Brush {
  radius: F64,
  flow: F64,  // the units that a full bristle gives for each pixel that it travels
  bristles: List<Bristle>,
  pub readonly loads: List<Size>,  // the water in each bristle
}
  claim @loads.size == @bristles.size
  claim every index, load in @loads { load <= @bristles[index].capacity }

// About how many units a full brush leaves on each pixel that it crosses.
const coat = 130_000.0

// A resting brush gives as much water as it would by traveling this many pixels a second.
const ooze = 45.0

const lock_count = 13

// Makes a dry brush.
pub fn Brush.new(script: Script) -> Brush {
  claim result.water() == 0

  width = script.brush_width
  count = script.bristles else (40 + width * width / 3)
  flow = coat * F64(width) / F64(count)

  // A bristle gives less as it tires, so it goes further than its first pixels suggest.
  capacity = 0.65 * flow * F64(script.reach else (25 * width))
  Brush {
    radius: F64(width) / 2.0,
    flow,
    bristles: bind_bristles(count, capacity, script.seed),
    loads: List.filled(count, 0),
  }
}

// The bristles of one lock hold about the same, so they run dry together and leave a whole streak.
fn bind_bristles(count: Size, usual_capacity: F64, seed: Int) -> List<Bristle> {
  claim result.size == count

  var rng = random.stream(seed, 1), locks = List<(Vec2<F64>, F64)>(), bristles = List<Bristle>()
  for index in 0..lock_count {
    locks.push((scatter(index, lock_count, edit rng), 0.45 + 1.1 * rng.float()))
  }

  for index in 0..count {
    place = scatter(index, count, edit rng)
    (lock, plumpness) =
      locks.min_by(((middle, _)) => (middle - place).length()) else panic("a brush has locks")
    bristles.push(Bristle {
      tip: pointed(place),
      lock: pointed(lock),
      touches_from: F64(index) / F64(count),
      capacity: whole_units(usual_capacity * plumpness * (0.8 + 0.4 * rng.float())),
    })
  }

  bristles
}

// In turns. It's 2 minus the golden ratio, which no simple fraction comes near, so places that are
// this far apart never line up in spokes.
const golden_angle = 0.381966

// Spreads places over a disk of radius 1 from the middle outward, like the seeds of a sunflower
// but less tidily.
fn scatter(index: Int, count: Int, edit rng: random.Rng) -> Vec2<F64> {
  distance = ((F64(index) + rng.float()) / F64(count)).sqrt()
  angle =
    tau * (F64(index) * golden_angle).floor_mod(1.0) + 0.5 * rng.float() / F64(index + 1).sqrt()
  vec2(distance * angle.cos(), distance * angle.sin())
}

// Draws the disk out into a teardrop that points to the upper left, as a pressed brush does.
fn pointed(place: Vec2<F64>) -> Vec2<F64> {
  along = 1.25 * place.x
  across = place.y * (0.85 + 0.3 * place.x)
  vec2(along - across, along + across).scale(F64(0.5).sqrt())
}

// Rounds up, so that a wet bristle always gives something.
fn whole_units(amount: F64) -> Size {
  claim result >= 1

  max(amount.ceil().to_int(0, 1 << 56) else panic("a script's ranges keep amounts small"), 1)
}

pub fn Brush.water(self) -> Int { @loads.sum() }

// Fills every bristle, and returns how much water that took.
pub fn Brush.dip(edit self) -> Int {
  claim @water() == old @water() + result
  claim every index, load in @loads { load == @bristles[index].capacity }

  // A dip never takes water out of the count.
  claim result >= 0

  before = @water()
  @loads = @bristles.map(bristle => bristle.capacity)
  @water() - before
}

// Each bristle that's down gives water for the dab's travel and time, and for any `extra_travel` in
// pixels that's squeezed out for a dot (see src/dot.stet).
pub fn Brush.drag(edit self, edit stone: Stone, dab: Dab, extra_travel: F64 = 0.0) {
  claim @water() + stone.water == old @water() + old stone.water

  // No bristle gets water from another, or from the stone.
  claim every index, load in @loads { load <= (old @loads)[index] }

  claim if old @water() == 0 { stone.spots == old stone.spots }

  // Each pixel gains just what the bristles that landed on it lost.
  claim (old self).left_marks(old stone, stone, dab, @loads, @loads.size)

  // A dry bristle leaves no mark, even among wet ones.
  claim every at, spot in stone.spots {
    spot == (old stone.spots)[at] or (old self).has_wet_bristle_on(at, old stone, dab)
  }

  travel = dab.travel + ooze * dab.seconds + extra_travel
  for index, bristle in @bristles {
    invariant @loads.sum() + stone.water == (old @loads).sum() + old stone.water
    invariant every later in index..@loads.size { @loads[later] == (old @loads)[later] }
    invariant stone.width == old stone.width and stone.height == old stone.height
    invariant (old self).left_marks(old stone, stone, dab, @loads, index)
    invariant every at, spot in stone.spots {
      spot == (old stone.spots)[at] or (old self).has_wet_bristle_on(at, old stone, dab)
    }

    if bristle.touches_from >= dab.pressure { break }
    at = bristle.landing(@loads[index], @radius, dab, stone.width, stone.height) else continue
    fullness = bristle.fullness(@loads[index])
    wanted = @flow * travel * (0.4 + 0.6 * fullness)
    touch(edit @loads[index], edit stone, at, whole_units(wanted))
  }
}

// The stone changed by just what the first `count` bristles lost, in going down to the loads
// `left`.
spec fn Brush.left_marks(self, was: Stone, now: Stone, dab: Dab, left: [Size], count: Int) -> Bool {
  now.spots.size == was.spots.size and every at, spot in now.spots {
    spot.soaked == was.spots[at].soaked
      and spot.film == was.spots[at].film + @given_to(at, was, dab, left, count)
  }
}

spec fn Brush.given_to(self, at: Int, stone: Stone, dab: Dab, left: [Size], count: Int) -> Int {
  range_list(0, count).sum(index => {
    if @lands_on(index, at, stone, dab) and index < left.size {
      @loads[index] - left[index]
    } else {
      0
    }
  })
}

spec fn Brush.has_wet_bristle_on(self, at: Int, stone: Stone, dab: Dab) -> Bool {
  any index, load in @loads { load > 0 and @lands_on(index, at, stone, dab) }
}

spec fn Brush.lands_on(self, index: Int, at: Int, stone: Stone, dab: Dab) -> Bool {
  0 <= index < @loads.size
    and @bristles[index].landing(@loads[index], @radius, dab, stone.width, stone.height) == at
}

fn Bristle.fullness(self, load: Size) -> F64 { F64(load) / F64(@capacity) }

// The pixel under a bristle's tip, or none if it hangs over the edge.
fn Bristle.landing(self, load: Size, radius: F64, dab: Dab, width: Size, height: Size) -> Size? {
  offset = @offset(@fullness(load), dab.pressure).scale(radius)
  pixel_at(dab.x + offset.x, dab.y + offset.y, width, height)
}

// Pressure splays the bristles, and as they dry they gather into locks with gaps between.
fn Bristle.offset(self, fullness: F64, pressure: F64) -> Vec2<F64> {
  thirst = 1.0 - fullness
  @tip.mix(@lock, 0.9 * thirst * thirst * (3.0 - 2.0 * thirst)).scale(pressure.sqrt())
}

// One bristle, which carries `load`, touches one pixel.
pub fn touch(edit load: Size, edit stone: Stone, at: Size, wanted: Size) {
  claim load == max(old load - wanted, 0)
  claim stone.water - old stone.water == old load - load

  // What it loses lands on that pixel alone.
  claim stone.is_poured_on(old stone, at, old load - load)

  // A dry bristle leaves no mark.
  claim if old load == 0 { stone.spots == old stone.spots }

  given = min(load, wanted)
  load -= given
  stone.pour(at, given)
}
