// Draws the water, with or without its stone, as a binary PPM.
import ./paving { Channel, Color }
import ./stone { Spot, Stone, visible_water }

// A matte is the water alone, dark on white.
pub type Look = paving | matte

pub fn ppm(stone: Stone, look: Look) -> List<u8> {
  claim depicts(result, stone, look)

  pixels = match look {
    :paving => paving_pixels(stone)
    :matte => matte_pixels(stone.spots)
  }

  concat(["P6\n{stone.width} {stone.height}\n255\n", pixels])
}

// The file is a PPM of the stone's size and nothing more, in which each pixel shows its own water.
pub spec fn depicts(file: [u8], stone: Stone, look: Look) -> Bool {
  header = "P6\n{stone.width} {stone.height}\n255\n".bytes
  file.size == header.size + 3 * stone.width * stone.height
    and file[..header.size] == header
    and match look {
      :paving => is_paving_of(file[header.size..], stone)
      :matte => is_matte_of(file[header.size..], stone.spots)
    }
}

spec fn is_paving_of(bytes: [u8], stone: Stone) -> Bool {
  bytes.size == 3 * stone.spots.size and every at, spot in stone.spots {
    is_paving_pixel(
      bytes[3 * at],
      bytes[3 * at + 1],
      bytes[3 * at + 2],
      stone.grains[at].color,
      spot,
    )
  }
}

// Returns three bytes for each pixel.
fn paving_pixels(stone: Stone) -> List<u8> {
  claim is_paving_of(result, stone)

  var bytes = List.filled(3 * stone.spots.size, u8(0))
  for at, spot in stone.spots {
    dry = stone.grains[at].color
    (red, green, blue) = if spot.is_visibly_wet() {
      wet_color(dry, spot, glint(stone, at))
    } else {
      (u8(dry.red), u8(dry.green), u8(dry.blue))
    }

    bytes[3 * at] = red
    bytes[3 * at + 1] = green
    bytes[3 * at + 2] = blue
  }

  bytes
}

// A visibly wet pixel is darker than dry stone, and any other looks exactly like dry stone.
spec fn is_paving_pixel(red: u8, green: u8, blue: u8, dry: Color, spot: Spot) -> Bool {
  if spot.is_visibly_wet() {
    red < dry.red and green < dry.green and blue < dry.blue
  } else {
    red == dry.red and green == dry.green and blue == dry.blue
  }
}

// Stone gets no darker beyond this much water.
const soaking = 56_000

// A film this deep mirrors the sky as much as any can.
const puddle = 60_000

fn wet_color(dry: Color, spot: Spot, sparkle: Fraction) -> (u8, u8, u8) {
  claim result.0 < dry.red and result.1 < dry.green and result.2 < dry.blue

  // The first water darkens stone the most.
  dryness = 256 - fraction(spot.water() - visible_water, soaking)
  tone = 112 + 116 * dryness * dryness / 65_536
  gloss = fraction(spot.film, puddle)
  shine = gloss * sparkle / 560
  (
    dimmed(dry.red, tone - gloss / 14 + shine),
    dimmed(dry.green, tone - 2 - gloss / 24 + shine),
    dimmed(dry.blue, tone - 4 + shine),
  )
}

// How much the water's surface tilts toward the sun, which is at the upper left.
fn glint(stone: Stone, at: Size) -> Fraction {
  sunward = at - stone.width - 1
  if sunward < 0 or at % stone.width == 0 { return 0 }
  rise = stone.level(at) - stone.level(sunward)
  fraction(rise - 2500, 11_000)
}

// From nothing to the whole, in 256ths.
type Fraction = Int where 0 <= it <= 256

fn fraction(amount: Int, whole: Int) -> Fraction { amount.clamp(0, whole) * 256 / whole }

// The tone is in 256ths. Even the brightest glint stays darker than dry stone.
fn dimmed(level: Channel, tone: Int) -> u8 {
  claim result < level

  u8(Int(level) * tone.clamp(0, 248) / 256)
}

spec fn is_matte_of(bytes: [u8], spots: [Spot]) -> Bool {
  bytes.size == 3 * spots.size and every at, spot in spots {
    level = level_for(spot.film + spot.soaked)
    bytes[3 * at] == level and bytes[3 * at + 1] == level and bytes[3 * at + 2] == level
  }
}

spec fn level_for(water: Int) -> Int {
  if water < 6000 { 255 } else if water >= 63_750 { 0 } else { 255 - water / 250 }
}

// Returns three bytes for each pixel. It isn't given the grains, so no paving can come through.
fn matte_pixels(spots: [Spot]) -> List<u8> {
  claim is_matte_of(result, spots)

  var bytes = List.filled(3 * spots.size, u8(255))
  for at, spot in spots {
    // Fainter damp stays white, or the last frame would keep a ghost of the writing.
    if not spot.is_visibly_wet() { continue }
    level = u8(max(255 - spot.water() / water_per_level, 0))
    bytes[3 * at] = level
    bytes[3 * at + 1] = level
    bytes[3 * at + 2] = level
  }

  bytes
}

const water_per_level = 250

// Wherever two pixels are, in one matte or in two, the one with more water is never lighter. So the
// same water always has the same level.
pub proof fn wetter_is_never_lighter(drier: [Spot], here: Size, wetter: [Spot], there: Size) {
  require here < drier.size and there < wetter.size
  require drier[here].water() <= wetter[there].water()
  claim matte_pixels(drier)[3 * here] >= matte_pixels(wetter)[3 * there]
}

// A matte darkens her footage under all the writing that's counted, and nowhere else.
pub proof fn matte_shows_what_counts(spots: [Spot], at: Size) {
  require at < spots.size
  claim (matte_pixels(spots)[3 * at] < 255) == spots[at].is_visibly_wet()
}
