import ./paving { Grain }

fn gray_stone(width: Size, height: Size) -> Stone {
  color = Color { red: 200, green: 190, blue: 180 }
  grain = Grain { floor: 0, pores: 0, thirst: 0, drying: 1, wick: 0, color }
  Stone.new(width, height, List.filled(width * height, grain))
}

test "a PPM has its header, and then each pixel" {
  var stone = gray_stone(2, 1)
  stone.pour(0, 5999)
  stone.pour(1, 6000)
  expect ppm(stone, :paving) == concat(["P6\n2 1\n255\n", [200, 190, 180, 177, 166, 157]])
}

test "more water is darker" {
  var stone = gray_stone(4, 1)
  for at, amount in [0, 10_000, 30_000, 80_000] { stone.pour(at, amount) }
  bytes = paving_pixels(stone)
  expect bytes[0] > bytes[3] > bytes[6] > bytes[9]
}

test "a puddle glints on its sunward side" {
  var stone = gray_stone(3, 3)
  for at in [4, 5, 7, 8] { stone.pour(at, 100_000) }
  bytes = paving_pixels(stone)
  expect bytes[3 * 4] > bytes[3 * 8]
}

test "a matte is a PPM of the same size, with no stone in it and no glint" {
  var stone = gray_stone(3, 2)
  for at in [1, 2, 4, 5] { stone.pour(at, 30_000) }
  row: List<u8> = [255, 255, 255, 135, 135, 135, 135, 135, 135]
  expect ppm(stone, :matte) == concat(["P6\n3 2\n255\n", row, row])
}

test "a matte's level goes by the water on the surface and in the pores together" {
  (water, level) = each(
    (0, 255),
    (250, 255),
    (5999, 255),
    (6000, 231),
    (10_000, 215),
    (30_249, 135),
    (30_250, 134),
    (63_749, 1),
    (63_750, 0),
    (64_000, 0),
    (1 << 56, 0),
  )

  film = each(0, water / 3, water)
  expect matte_pixels([Spot { film, soaked: water - film }]) == List.filled(3, u8(level))
}
