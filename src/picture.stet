// Draws the stone as a binary PPM.
import ./paving { Grain }

pub fn ppm(width: Int, height: Int, grains: [Grain]) -> List<u8> {
  var bytes = copy "P6\n{width} {height}\n255\n".bytes
  for grain in grains {
    bytes.extend([grain.color.red, grain.color.green, grain.color.blue])
  }

  bytes
}
