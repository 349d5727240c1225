import ./paving { Grain }

fn gray_stone(width: Size, height: Size) -> Stone {
  color = Color { red: 200, green: 190, blue: 180 }
  grain = Grain { floor: 0, pores: 0, thirst: 0, drying: 1, wick: 0, color }
  Stone.new(width, height, List.filled(width * height, grain))
}

test "a PPM has its header, and then each pixel" {
  var stone = gray_stone(2, 1)
  stone.pour(0, 5999)
  stone.pour(1, 6000)
  expect ppm(stone) == concat(["P6\n2 1\n255\n", [200, 190, 180, 177, 166, 157]])
}

test "more water is darker" {
  var stone = gray_stone(4, 1)
  for at, amount in [0, 10_000, 30_000, 80_000] { stone.pour(at, amount) }
  bytes = pixels(stone)
  expect bytes[0] > bytes[3] > bytes[6] > bytes[9]
}

test "a puddle glints on its sunward side" {
  var stone = gray_stone(3, 3)
  for at in [4, 5, 7, 8] { stone.pour(at, 100_000) }
  bytes = pixels(stone)
  expect bytes[3 * 4] > bytes[3 * 8]
}
