// The water on the paving, in whole units, and how it soaks in, seeps, pools and dries.
import ./paving { Grain }

// A pixel that holds this much water looks wet.
pub const visible_water = 6000

// The water at one pixel. The film lies on the surface, and the rest has soaked into the pores.
pub data Spot { film: Size = 0, soaked: Size = 0 }

pub fn Spot.water(self) -> Int { @film + @soaked }

pub fn Spot.is_visibly_wet(self) -> Bool {
  claim result == (@film + @soaked >= 6000)

  @water() >= visible_water
}

// Most of the stone is dry most of the time, so its pixels are grouped in strips, and the dry
// strips are skipped. A stone with no water isn't searched at all, since a wait can be millions of
// steps.
const strip_size = 32

pub type Stone {
  pub readonly width: Size,
  pub readonly height: Size,
  pub readonly grains: List<Grain>,
  pub readonly spots: List<Spot>,
  pub readonly water: Int = 0,
  pub readonly wet_pixels: Int = 0,
  is_strip_damp: List<Bool>,
  spreads_backward: Bool = false,
}
  claim @spots.size == @grains.size and @grains.size == @width * @height
  // Water never changes the stone itself.
  claim every method {
    @width == old @width and @height == old @height and @grains == old @grains
  }
  claim @water == @spots.sum(spot => spot.water())
  claim @wet_pixels == @spots.count(spot => spot.is_visibly_wet())
  claim @is_strip_damp.size == @spots.size / strip_size + 1
  claim every at, spot in @spots {
    if spot.water() > 0 { @is_strip_damp[at / strip_size] }
  }

pub fn Stone.new(width: Size, height: Size, take grains: List<Grain>) -> Stone {
  require grains.size == width * height
  claim result.water == 0

  spots = List.filled(grains.size, Spot {})
  Stone {
    width,
    height,
    is_strip_damp: List.filled(grains.size / strip_size + 1, false),
    grains,
    spots,
  }
}

// Returns the pixel's place in `spots`, or none if it's off the stone.
pub fn pixel_at(x: F64, y: F64, width: Size, height: Size) -> Size? {
  column = try x.floor().to_int()
  row = try y.floor().to_int()
  if 0 <= column < width and 0 <= row < height { row * width + column } else { none }
}

// The height of the water's surface, or of the stone where there's no film.
pub fn Stone.level(self, at: Size) -> Int { @spots[at].film + @grains[at].floor }

pub fn Stone.pour(edit self, at: Size, amount: Size) {
  claim @water == old @water + amount
  claim if amount == 0 { @spots == old @spots }
  claim @is_poured_on(old self, at, amount)

  @put(at, Spot { ..@spots[at], film: @spots[at].film + amount })
}

// This is `before`, with more film at one pixel, and every other pixel as it was.
pub spec fn Stone.is_poured_on(self, before: Stone, at: Int, amount: Int) -> Bool {
  @spots.size == before.spots.size and every pixel, spot in @spots {
    spot.soaked == before.spots[pixel].soaked
      and spot.film == before.spots[pixel].film + if pixel == at { amount } else { 0 }
  }
}

// Lets water soak in and evaporate for one step of time. Returns how much went to the air.
pub fn Stone.dry(edit self) -> Int {
  claim @water + result == old @water
  claim result >= 0

  // Wet stone never stops drying.
  claim if old @water > 0 { result >= 1 }

  // No pixel gets wetter, so drying can't make one show.
  claim @is_no_wetter_than(old self)
  claim if old @wet_pixels == 0 { @wet_pixels == 0 }

  if @water == 0 { return 0 }

  before = @water
  for strip in 0..@is_strip_damp.size {
    invariant @water < before or (@water == before and @is_dry_before(strip * strip_size))
    invariant @is_no_wetter_than(old self)

    if @is_strip_damp[strip] { @dry_strip(strip) }
  }

  before - @water
}

spec fn Stone.is_no_wetter_than(self, before: Stone) -> Bool {
  @spots.size == before.spots.size
    and every at, spot in @spots { spot.water() <= before.spots[at].water() }
}

spec fn Stone.is_dry_before(self, end: Int) -> Bool {
  every at, spot in @spots {
    if at < end { spot.water() == 0 }
  }
}

fn Stone.dry_strip(edit self, strip: Size) {
  claim @water <= old @water
  claim @is_no_wetter_than(old self)
  claim if @water == old @water and (old self).is_dry_before(strip * strip_size) {
    @is_dry_before((strip + 1) * strip_size)
  }

  start = strip * strip_size
  end = min(start + strip_size, @spots.size)
  var is_damp = false
  for at in start..end {
    if @spots[at].water() == 0 { continue }
    spot = evaporated(soaked_in(@spots[at], @grains[at]), @grains[at])
    @put(at, spot)
    if spot.water() > 0 { is_damp = true }
  }

  @is_strip_damp[strip] = is_damp
}

fn soaked_in(spot: Spot, grain: Grain) -> Spot {
  claim result.water() == spot.water()

  room = max(Int(grain.pores) - spot.soaked, 0)
  amount = min(min(spot.film, Int(grain.thirst)), room)
  Spot { film: spot.film - amount, soaked: spot.soaked + amount }
}

// The film goes first, and shelters the pores until it has gone. The pores then give up their water
// ever more slowly, so a thin stroke lingers beside a heavy one.
fn evaporated(spot: Spot, grain: Grain) -> Spot {
  claim if spot.water() > 0 { result.water() < spot.water() } else { result.water() == 0 }

  if spot.film > 0 {
    return Spot { ..spot, film: max(spot.film - grain.drying, 0) }
  }

  rate = 1 + grain.drying * min(spot.soaked + 16_000, 100_000) / 100_000
  Spot { soaked: max(spot.soaked - rate, 0) }
}

// Lets water run over the surface and seep through the pores for one step of time.
pub fn Stone.spread(edit self) {
  claim @water == old @water

  // Damp that's too faint to see stays where it is, so it can't gather and show again.
  claim if old @wet_pixels == 0 { @spots == old @spots }

  // Water moves a little more readily with the sweep than against it, so the sweeps alternate.
  @spreads_backward = not @spreads_backward
  if @water == 0 { return }

  strips = @is_strip_damp.size
  for index in 0..strips {
    strip = if @spreads_backward { strips - 1 - index } else { index }
    if @is_strip_damp[strip] { @spread_strip(strip) }
  }
}

fn Stone.spread_strip(edit self, strip: Size) {
  claim @water == old @water
  claim if old @wet_pixels == 0 { @spots == old @spots }

  start = strip * strip_size
  end = min(start + strip_size, @spots.size)
  for index in start..end {
    @spread_from(if @spreads_backward { start + end - 1 - index } else { index })
  }
}

fn Stone.spread_from(edit self, at: Size) {
  claim @water == old @water
  claim if old @wet_pixels == 0 { @spots == old @spots }

  spot = @spots[at]
  if spot.film <= clinging_film and spot.soaked <= seep_threshold { return }

  // Each flow comes from what the pixel began with, so that no side is served first.
  column = at % @width
  if column > 0 { @flow(spot, at, at - 1) }
  if column + 1 < @width { @flow(spot, at, at + 1) }
  if at >= @width { @flow(spot, at, at - @width) }
  if at + @width < @spots.size { @flow(spot, at, at + @width) }
}

// Moves film and soaked water to one neighbor. `source` is what the pixel `from` began with.
inline fn Stone.flow(edit self, source: Spot, from: Size, to: Size) {
  claim @water == old @water

  // Most of a stain has settled, and this is the quick way to see it.
  if source.film <= clinging_film and source.soaked - @spots[to].soaked <= seep_threshold { return }

  film = runoff(source, @grains[from], @spots[to], @grains[to])
  soaked = seepage(source, @spots[to], @grains[to])
  if film == 0 and soaked == 0 { return }
  @put(from, Spot { film: @spots[from].film - film, soaked: @spots[from].soaked - soaked })
  @put(to, Spot { film: @spots[to].film + film, soaked: @spots[to].soaked + soaked })
}

// A film this thin clings where it is.
const clinging_film = 20_000

// Surface tension holds back a step this high at the edge of a puddle.
const meniscus = 90_000

// How much of the film runs to a neighbor whose water level is lower.
fn runoff(from: Spot, from_grain: Grain, to: Spot, to_grain: Grain) -> Size {
  // So there's always enough for four neighbors.
  claim 4 * result <= from.film

  edge = if to.film == 0 and to.soaked < visible_water { meniscus } else { 0 }
  drop = (from.film + from_grain.floor) - (to.film + to_grain.floor) - edge
  max(min(drop, from.film - clinging_film), 0) / 6
}

// Pores draw water only from a neighbor that's wetter by this much. That keeps a stain's edge
// crisp, and lets the streaks of a tired brush stay apart.
const seep_threshold = 7000

// How much seeps into a neighbor's pores.
fn seepage(from: Spot, to: Spot, to_grain: Grain) -> Size {
  claim 4 * result <= from.soaked

  pull = max(from.soaked - to.soaked - seep_threshold, 0)
  min(pull * to_grain.wick / 1024, max(Int(to_grain.pores) - to.soaked, 0))
}

// Every change to a spot goes through here, to keep the totals right.
inline fn Stone.put(edit self, at: Size, spot: Spot) {
  before = @spots[at]
  @spots[at] = spot
  @water += spot.water() - before.water()
  if before.is_visibly_wet() { @wet_pixels -= 1 }
  if spot.is_visibly_wet() { @wet_pixels += 1 }
  if spot.water() > 0 { @is_strip_damp[at / strip_size] = true }
}
