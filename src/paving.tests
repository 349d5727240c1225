fn patch(porosity: script.Porosity = 50, warmth: script.Warmth = 30, seed: Int = 1) -> List<Grain> {
  lay(Script { width: 20, height: 10, porosity, warmth, seed })
}

test "any stone can be laid" (porosity: script.Porosity, warmth: script.Warmth, seed: Size) {
  expect patch(porosity, warmth, seed).size == 200
}

test "the seed chooses the stone" {
  expect patch(seed: 1) == patch(seed: 1)
  expect patch(seed: 1) != patch(seed: 2)
}

test "glazed stone takes in no water" {
  expect patch(porosity: 0).all(grain => grain.pores == 0 and grain.wick == 0)
}

test "porous stone holds more, and warm stone dries faster" {
  usual = patch()
  for at, grain in patch(porosity: 90, warmth: 50) {
    expect grain.pores > usual[at].pores and grain.drying > usual[at].drying
  }
}

test "14 more degrees dry it twice as fast" {
  cool = each(0, 28, 56)
  rates = [cool, cool + 14].map(warmth => patch(warmth: warmth).sum(grain => Int(grain.drying)))
  expect 195 * rates[0] <= 100 * rates[1] <= 208 * rates[0]
}

test "a larger picture shows more of the same pavement" {
  large = lay(Script { width: 33, height: 14 })
  for at, grain in patch() { expect grain == large[at / 20 * 33 + at % 20] }
}
