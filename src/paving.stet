// Makes the dry paving: slabs, joints, and the grain that decides how each pixel treats water.
import parallel
import random
import shading { mix, noise, smoothstep, vec2 }
import ./script { Script }

// Dry stone is never so dark that water couldn't darken it.
pub type Channel = u8 where it >= 32
pub data Color { red: Channel, green: Channel, blue: Channel }

// One pixel of paving. Amounts are in units of water, and rates are for one step of time.
pub data Grain {
  floor: u32,                 // the height of the surface, which water runs down
  pores: u32,                 // how much can soak in
  thirst: u16,                // how fast it soaks in
  drying: u16 where it >= 1,  // how fast it goes to the air
  wick: u8 where it <= 64,    // how readily it seeps in from next door, in 1024ths
  color: Color,
}

// Returns the grains row by row, from the top left.
pub fn lay(script: Script) -> List<Grain> {
  var rng = random.new(script.seed)
  site = Site {
    left: F32(rng.below(4000)),
    top: F32(rng.below(4000)),
    porosity: F32(script.porosity) / 100.0,
    // Water dries twice as fast for each 14 degrees.
    drying: 22.0 * shading.exp(F32(script.warmth) / 20.0),
  }

  width = script.width
  parallel.filled_by(width * script.height, at => site.grain(at % width, at / width))
}

// The part of an endless pavement that the picture shows, and what it's like there.
data Site { left: F32, top: F32, porosity: F32, drying: F32 }

const slab_width: F32 = 430.0
const slab_height: F32 = 290.0

fn Site.grain(self, column: Int, row: Int) -> Grain {
  x = @left + F32(column)
  y = @top + F32(row)
  slab = slab_at(x, y)
  speck = shading.random(square_number(x, y))
  grit = bumps(x, y, 2.3)
  vein = bumps(x, y, 7.0)
  cloud = 0.6 * bumps(x, y, 110.0) + 0.4 * bumps(x, y, 37.0)

  relief = relief_at(x, y) - 0.5 * slab.joint
  lit = relief_at(x + 1.0, y + 1.0) - 0.5 * slab_at(x + 1.0, y + 1.0).joint - relief
  fleck = smoothstep(0.78, 0.95, grit) - 1.6 * smoothstep(0.2, 0.04, grit)
  light = 168.0
    + 14.0 * slab.tint
    + 22.0 * cloud
    + 14.0 * (speck - 0.5)
    + 13.0 * fleck
    + 90.0 * lit
    - 62.0 * slab.joint
  warm = 2.0 + 9.0 * shading.fract(slab.tint * 7.0) + 5.0 * vein

  openness = 0.55 * vein + 0.45 * grit
  Grain {
    floor: u32(units(260_000.0 * (relief + 0.5))),
    pores: u32(units(@porosity * mix(70_000.0, 130_000.0, openness))),
    thirst: u16(units(@porosity * mix(500.0, 1100.0, grit))),
    drying: u16(units(@drying * mix(0.55, 1.45, 0.5 * cloud + 0.3 * vein + 0.2 * speck))),
    wick: u8(units(@porosity * mix(2.0, 64.0, smoothstep(0.25, 0.8, openness)))),
    color: Color { red: channel(light + warm), green: channel(light), blue: channel(light - warm) },
  }
}

// The tint is from 0 to 1 for each slab. The joint is 0 on a slab, and 1 in the gap between two.
data Slab { tint: F32, joint: F32 }

// Slabs are laid like bricks, with chipped edges.
fn slab_at(x: F32, y: F32) -> Slab {
  course = shading.floor(y / slab_height)
  along = x / slab_width + 0.43 * course
  to_side = slab_width * (0.5 - shading.abs(shading.fract(along) - 0.5))
  to_end = slab_height * (0.5 - shading.abs(shading.fract(y / slab_height) - 0.5))
  Slab {
    tint: shading.random(square_number(along, course)),
    joint: smoothstep(3.6, 1.2, min(to_side, to_end) + 1.8 * (bumps(x, y, 9.0) - 0.5)),
  }
}

// The worn face of a slab, from 0 in the deepest hollows to 1.
fn relief_at(x: F32, y: F32) -> F32 {
  0.62 * bumps(x, y, 31.0) + 0.28 * bumps(x, y, 13.0) + 0.1 * bumps(x, y, 4.7)
}

// Noise from 0 to 1, with bumps about `size` pixels apart. It's turned, so that its own grid
// doesn't line up with the pixels.
fn bumps(x: F32, y: F32, size: F32) -> F32 {
  noise(vec2((0.8 * x + 0.6 * y) / size + size, (0.8 * y - 0.6 * x) / size))
}

fn square_number(x: F32, y: F32) -> Int { units(y) * 65_537 + units(x) }

fn units(amount: F32) -> Int {
  amount.to_int() else panic("the paving's numbers are all finite")
}

fn channel(level: F32) -> Channel { u8(level.to_int_clamped(32, 255)) }
