import ./paving { Color }

const plain = Grain {
  floor: 0,
  pores: 50_000,
  thirst: 400,
  drying: 100,
  wick: 32,
  color: Color { red: 180, green: 180, blue: 180 },
}

fn even_stone(width: Size, height: Size, grain: Grain = plain) -> Stone {
  Stone.new(width, height, List.filled(width * height, grain))
}

test "a place is on the stone up to its far edges" {
  stone = even_stone(4, 3)
  expect stone.pixel_at(0.0, 0.0) == 0 and stone.pixel_at(3.9, 2.9) == 11
  expect stone.pixel_at(each(-0.1, 4.0), 1.0) is none
  expect stone.pixel_at(1.0, each(-0.1, 3.0)) is none
}

test "a pixel is visibly wet from 6000 units" {
  var stone = even_stone(2, 1)
  stone.pour(0, 5999)
  expect stone.wet_pixels == 0
  stone.pour(0, 1)
  expect stone.wet_pixels == 1
  expect stone.dry() == 100
  expect stone.wet_pixels == 0
}

test "water soaks in until the pores are full, and the film dries first" {
  var stone = even_stone(1, 1)
  stone.pour(0, 100_000)
  _ = stone.dry()
  expect stone.spots[0] == Spot { film: 99_500, soaked: 400 }
  for _ in 1..200 { _ = stone.dry() }
  expect stone.spots[0] == Spot { film: 30_000, soaked: 50_000 }
}

test "the last drop dries" {
  var stone = even_stone(40, 2)
  stone.pour(each(0, 31, 32, 79), 250)
  expect [stone.dry(), stone.dry(), stone.dry(), stone.dry()] == [100, 100, 50, 0]
}
