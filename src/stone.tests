import ./paving { Color }
import ./script

const plain = Grain {
  floor: 0,
  pores: 50_000,
  thirst: 400,
  drying: 100,
  wick: 32,
  color: Color { red: 180, green: 180, blue: 180 },
}

fn even_stone(width: Size, height: Size, grain: Grain = plain) -> Stone {
  Stone.new(width, height, List.filled(width * height, grain))
}

test "a place is on the stone up to its far edges" {
  expect pixel_at(0.0, 0.0, 4, 3) == 0 and pixel_at(3.9, 2.9, 4, 3) == 11
  expect pixel_at(each(-0.1, 4.0), 1.0, 4, 3) is none
  expect pixel_at(1.0, each(-0.1, 3.0), 4, 3) is none
}

test "a pixel is visibly wet from 6000 units" {
  var stone = even_stone(2, 1)
  stone.pour(0, 5999)
  expect stone.wet_pixels == 0
  stone.pour(0, 1)
  expect stone.wet_pixels == 1
  expect stone.dry() == 100
  expect stone.wet_pixels == 0
}

test "water soaks in until the pores are full, and the film dries first" {
  var stone = even_stone(1, 1)
  stone.pour(0, 100_000)
  _ = stone.dry()
  expect stone.spots[0] == Spot { film: 99_500, soaked: 400 }
  for _ in 1..200 { _ = stone.dry() }
  expect stone.spots[0] == Spot { film: 30_000, soaked: 50_000 }
}

test "the last drop soaks in, and dries slowly" {
  var stone = even_stone(40, 2)
  stone.pour(each(0, 31, 32, 79), 250)
  for _ in 0..14 { expect stone.dry() == 17 }
  expect [stone.dry(), stone.dry()] == [12, 0]
}

fn Stone.wait(edit self, steps: Int) {
  for _ in 0..steps {
    @spread()
    _ = @dry()
  }
}

test "a wet spot seeps outward, evenly on every side" {
  var stone = even_stone(21, 21, Grain { ..plain, thirst: 60_000, drying: 1 })
  for row in 8..=12 {
    for column in 8..=12 { stone.pour(row * 21 + column, 50_000) }
  }

  stone.wait(200)
  expect stone.spots.all(spot => spot.film == 0)
  sides = [7 * 21 + 10, 13 * 21 + 10, 10 * 21 + 7, 10 * 21 + 13].map(at => stone.spots[at].soaked)
  expect sides.all(side => side >= visible_water and (side - sides[0]).abs() < side / 100)
  expect stone.spots[0].water() == 0
}

test "water pools in a hollow" {
  glazed = Grain { ..plain, pores: 0, drying: 1 }
  var stone =
    Stone.new(5, 1, [2, 1, 0, 1, 2].map(level => Grain { ..glazed, floor: u32(level * 90_000) }))
  for at in 0..5 { stone.pour(at, 40_000) }
  stone.wait(100)
  expect stone.spots[2].film > 110_000 and stone.spots[0].film <= clinging_film
}

test "water doesn't run off one side and onto the other" {
  var stone = even_stone(30, 3)
  edge = each(0, 29)
  stone.pour(30 + edge, 900_000)
  stone.wait(20)
  expect stone.spots[30 + edge].water() < 450_000
  for row in 0..3 { expect stone.spots[row * 30 + 29 - edge].water() == 0 }
}

test "skipping the dry strips changes nothing" (drops: List<(u8, u16)>, porosity: script.Porosity) {
  var quick = Stone.new(37, 7, paving.lay(script.Script { width: 37, height: 7, porosity }))
  var thorough = copy quick
  for (at, amount) in drops {
    quick.pour(Int(at), Int(amount) * 20)
    thorough.pour(Int(at), Int(amount) * 20)
    for _ in 0..4 {
      quick.wait(1)
      for edit is_damp in thorough.is_strip_damp { is_damp = true }
      thorough.wait(1)
    }
  }

  expect quick.spots == thorough.spots
}

// Spreads as the stone should, but with no short cuts: every pixel, to each of its neighbors.
fn spread_plainly(edit spots: List<Spot>, grains: [Grain], width: Int, is_backward: Bool) {
  for index in 0..spots.size {
    from = if is_backward { spots.size - 1 - index } else { index }
    source = spots[from]
    for (across, down) in [(-1, 0), (1, 0), (0, -1), (0, 1)] {
      (column, row) = (from % width + across, from / width + down)
      if not (0 <= column < width and 0 <= row < spots.size / width) { continue }
      to = row * width + column
      film = runoff(source, grains[from], spots[to], grains[to])
      soaked = seepage(source, spots[to], grains[to])
      spots[from] = Spot { film: spots[from].film - film, soaked: spots[from].soaked - soaked }
      spots[to] = Spot { film: spots[to].film + film, soaked: spots[to].soaked + soaked }
    }
  }
}

type Across = Int where 1 <= it <= 40
type Down = Int where 1 <= it <= 4
type Drops = List<(u8, u16)> where it.size <= 12

fn expect_plain_stone(width: Across, height: Down, drops: Drops, porosity: script.Porosity) {
  grains = paving.lay(script.Script { width, height, porosity })
  var stone = Stone.new(width, height, grains), spots = List.filled(grains.size, Spot {})
  for step in 0..60 {
    if drops.get(step) is some((place, amount)) {
      stone.pour(Int(place) % spots.size, Int(amount) * 20)
      spots[Int(place) % spots.size].film += Int(amount) * 20
    }

    stone.wait(1)
    spread_plainly(edit spots, grains, width, is_backward: step % 2 == 0)
    for at, grain in grains { spots[at] = evaporated(soaked_in(spots[at], grain), grain) }
    expect stone.spots == spots
  }
}

test "the stone agrees with one that takes no short cuts" (
  width: Across,
  height: Down,
  drops: Drops,
  porosity: script.Porosity,
) {
  expect_plain_stone(width, height, drops, porosity)
}

test "they agree in every corner, where a stain is faint and where it's a puddle" {
  corner = each(0, 10, 33, 43)
  expect_plain_stone(11, 4, [(u8(corner), u16(each(900, 60_000)))], each(0, 5, 100))
}

test "they agree after a wait on dry stone, whether its steps are odd or even" {
  wait = List.filled(each(1, 2), (u8(0), u16(0)))
  expect_plain_stone(11, 4, wait + [(u8(16), u16(60_000))], 50)
}

test "pores never hold more than they can, however full their neighbors are" {
  tight = Grain { ..plain, pores: 2000 }
  var stone = Stone.new(2, 1, [Grain { ..plain, thirst: 60_000 }, tight])
  stone.pour(0, 50_000)
  for _ in 0..20 {
    stone.wait(1)
    expect stone.spots[1].soaked <= 2000
  }

  expect stone.spots[1].soaked > 1900
}
