// Draws the stone and its water as a binary PPM.
import ./paving { Channel, Color }
import ./stone { Spot, Stone, visible_water }

pub fn ppm(stone: Stone) -> List<u8> {
  claim depicts(result, stone)

  concat(["P6\n{stone.width} {stone.height}\n255\n", pixels(stone)])
}

// The file is a PPM of the stone's size and nothing more, in which each pixel shows its own water.
pub spec fn depicts(file: [u8], stone: Stone) -> Bool {
  header = "P6\n{stone.width} {stone.height}\n255\n".bytes
  file.size == header.size + 3 * stone.width * stone.height
    and file[..header.size] == header
    and shows_all(file[header.size..], stone)
}

spec fn shows_all(bytes: [u8], stone: Stone) -> Bool {
  bytes.size == 3 * stone.spots.size and every at, spot in stone.spots {
    shows(bytes[3 * at], bytes[3 * at + 1], bytes[3 * at + 2], stone.grains[at].color, spot)
  }
}

// Returns three bytes for each pixel.
fn pixels(stone: Stone) -> List<u8> {
  claim shows_all(result, stone)

  var bytes = List.filled(3 * stone.spots.size, u8(0))
  for at, spot in stone.spots {
    dry = stone.grains[at].color
    (red, green, blue) = if spot.is_visibly_wet() {
      wet_color(dry, spot, glint(stone, at))
    } else {
      (u8(dry.red), u8(dry.green), u8(dry.blue))
    }

    bytes[3 * at] = red
    bytes[3 * at + 1] = green
    bytes[3 * at + 2] = blue
  }

  bytes
}

// A visibly wet pixel is darker than dry stone, and any other looks exactly like dry stone.
spec fn shows(red: u8, green: u8, blue: u8, dry: Color, spot: Spot) -> Bool {
  if spot.is_visibly_wet() {
    red < dry.red and green < dry.green and blue < dry.blue
  } else {
    red == dry.red and green == dry.green and blue == dry.blue
  }
}

// Stone gets no darker beyond this much water.
const soaking = 56_000

// A film this deep mirrors the sky as much as any can.
const puddle = 60_000

fn wet_color(dry: Color, spot: Spot, sparkle: Share) -> (u8, u8, u8) {
  claim result.0 < dry.red and result.1 < dry.green and result.2 < dry.blue

  // The first water darkens stone the most.
  dryness = 256 - share(spot.water() - visible_water, soaking)
  tone = 112 + 116 * dryness * dryness / 65_536
  gloss = share(spot.film, puddle)
  shine = gloss * sparkle / 560
  (
    dimmed(dry.red, tone - gloss / 14 + shine),
    dimmed(dry.green, tone - 2 - gloss / 24 + shine),
    dimmed(dry.blue, tone - 4 + shine),
  )
}

// How much the water's surface tilts toward the sun, which is at the upper left.
fn glint(stone: Stone, at: Size) -> Share {
  sunward = at - stone.width - 1
  if sunward < 0 or at % stone.width == 0 { return 0 }
  rise = stone.level(at) - stone.level(sunward)
  share(rise - 2500, 11_000)
}

// A fraction in 256ths.
type Share = Int where 0 <= it <= 256

fn share(amount: Int, whole: Int) -> Share { amount.clamp(0, whole) * 256 / whole }

// The tone is in 256ths. Even the brightest glint stays darker than dry stone.
fn dimmed(level: Channel, tone: Int) -> u8 {
  claim result < level

  u8(Int(level) * tone.clamp(0, 248) / 256)
}
