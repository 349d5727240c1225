test frames_in {
  0.0, 24            => 0
  0.02, 24           => 0
  0.02, 25           => 1
  0.58, 25           => 15
  0.579999999999, 25 => 14
  5e-324, 120        => 0
  600.0, 120         => 72_000
}

test "every length in thousandths has the frames that exact arithmetic gives" {
  for thousandths in 0..=600_000 {
    seconds = F64(thousandths) / 1000.0
    for fps in 1..=120 {
      expect frames_in(seconds, fps) == (thousandths * fps + 500) / 1000
    }
  }
}

fn Title.steps(self) -> List<Size> { List.filled_by(@frames(), frame => @step_at(frame)) }

// The fade's shortened time is 4 steps and 20 tenths, which makes 6.
const sample = Timeline { start: 3, chosen: 13, specks: 17, end: 37 }

test "the writing stops short of the chosen moment, and the fade begins after it" {
  expect Title { timeline: sample, writing: 4, held: 2, fading: 6 }.steps()
    == [3, 5, 8, 10, 13, 13, 14, 15, 16, 17, 27, 37]
}

test "the writing and the fade may have no frames" {
  expect Title { timeline: sample, writing: 0, held: 1, fading: 0 }.steps() == [13]
}

test "moments repeat in a slow part" {
  timeline = Timeline { start: 0, chosen: 2, specks: 2, end: 2 }
  expect Title { timeline, writing: 4, held: 1, fading: 2 }.steps() == [0, 0, 1, 1, 2, 2, 2]
}

test "a part that's left out keeps its real speed, with its frames rounded up" {
  (fps, writing, fading) = each((120, 10, 6), (60, 5, 3), (61, 6, 4), (1, 1, 1))
  expect Title.new(sample, Parts { writing: none, held: 7, fading: none }, fps)
    == Title { timeline: sample, writing, held: 7, fading }
}

test "each frame of the fade shows the latest moment that it has reached" (
  plain_steps: u8,
  speck_steps: u8,
  fading: u8,
) {
  specks = 1 + Int(plain_steps)
  timeline = Timeline { start: 0, chosen: 1, specks, end: specks + speck_steps }

  // The step that shows at each tenth of the shortened time.
  var shown = List<Int>()
  for step in 1..=timeline.end {
    shown.grow_by(if step < specks { 10 } else { 1 }, step)
  }

  steps = Title { timeline, writing: 0, held: 1, fading }.steps()
  for frame in 1..=Int(fading) {
    expect steps[frame] == shown[frame * (shown.size - 1) / fading]
  }
}
