test "if nothing ever shows, the first moment is chosen" {
  expect Recording.whole(script.parse("size 9 9\nstroke\n0 1 1 1\n1 8 8 1"), none).best_step() == 0
}

test "the earliest of many equal moments is chosen" {
  // The whole stone is soon wet, and it's soaked again after it has dried.
  soak = "size 2 2\nbrush 2\nwarmth 70\ndip 0\nstroke\n1 1 1 1\n1.1 1 1 1"
  recording = Recording.whole(script.parse("{soak}\ndip 20\nstroke\n20 1 1 1\n21 1 1 1"), none)
  expect recording.wet_counts[20 * 120] == 0 and recording.wet_counts[21 * 120] == 4
  expect recording.best_step() == recording.wet_counts.find(4)

  // The later moments have as many wet pixels, but not the same water.
  var first = Scene.new(recording.script)
  while first.stone.wet_pixels < 4 { first.advance() }
  best = recording.best_scene()
  expect best.step == first.step and best.stone.spots == first.stone.spots
  first.advance()
  expect first.stone.wet_pixels == 4 and best.stone.spots != first.stone.spots
}

test "a larger stroke wins, whether it comes first or after the other has dried" {
  (first_end, second_end) = each((55, 15), (15, 55))
  writing = script.parse(
    "size 60 20\nbrush 6\nwarmth 70\ndip 0\ndip 20\n"
      + "stroke\n0 5 9 1\n0.2 {first_end} 9 1\nstroke\n20 5 9 1\n20.2 {second_end} 9 1"
  )
  recording = Recording.whole(writing, none)
  expect (recording.best_step() > 20 * 120) == (second_end > first_end)
  expect recording.best_scene().stone.wet_pixels == recording.wet_counts.max()
}
