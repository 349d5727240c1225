// Paces a title: how many frames each of its parts has, and which moment each frame shows.
import ./scene { FrameRate, steps_per_second }
import ./timeline { Timeline }

pub type Length = F64 where 0.0 <= it <= 600.0, "must be from 0 to 600"  // in seconds

// The nearest whole number of frames, with a half going up.
pub fn frames_in(seconds: Length, fps: FrameRate) -> Size {
  // Rounding the product would lose halves: as floats, 0.58 times 25 is just under 14.5. But 14.5
  // divided by 25 is the very float that 0.58 is read as.
  whole = (seconds * F64(fps)).floor().to_int() else panic("a length is finite")
  if seconds >= F64(2 * whole + 1) / F64(2 * fps) { whole + 1 } else { whole }
}

// The frames that she asked for. A part that has none here keeps its real speed.
pub data Parts { writing: Size?, held: Size where it >= 1, fading: Size? }

pub data Title { timeline: Timeline, writing: Size, held: Size where it >= 1, fading: Size }

pub fn Title.new(timeline: Timeline, parts: Parts, fps: FrameRate) -> Title {
  claim result.timeline == timeline and result.has(parts)

  // A part that's left out has the fewest frames that cover its own time.
  claim if parts.writing is none {
    (result.writing - 1) * 120 < (timeline.chosen - timeline.start) * fps <= result.writing * 120
  }

  claim if parts.fading is none {
    (result.fading - 1) * 1200 < shortened(timeline, timeline.end) * fps <= result.fading * 1200
  }

  Title {
    timeline,
    writing: parts.writing
      else ((timeline.chosen - timeline.start) * fps).ceil_div(steps_per_second),
    held: parts.held,
    fading: parts.fading else (fade_tenths(timeline) * fps).ceil_div(10 * steps_per_second),
  }
}

pub spec fn Title.has(self, parts: Parts) -> Bool {
  @writing == (parts.writing else @writing)
    and @held == parts.held
    and @fading == (parts.fading else @fading)
}

pub fn Title.frames(self) -> Int { @writing + @held + @fading }

// The step that a frame shows. Frames are numbered from 0, straight through the three parts.
pub fn Title.step_at(self, frame: Size) -> Size {
  require frame < @frames()
  claim @shows(frame, result)

  Timeline { start, chosen, specks, .. } = @timeline
  if frame < @writing { return start + frame * (chosen - start) / @writing }
  if frame < @writing + @held { return chosen }

  tenths = (frame + 1 - @writing - @held) * fade_tenths(@timeline) / @fading
  until_specks = 10 * (specks - chosen)
  if tenths < until_specks { chosen + tenths / 10 } else { specks + tenths - until_specks }
}

// The step is the latest that isn't further through its part than the frame is.
pub spec fn Title.shows(self, frame: Int, step: Int) -> Bool {
  (start, chosen, end) = (@timeline.start, @timeline.chosen, @timeline.end)
  if frame < @writing {
    start <= step < chosen
      and (step - start) * @writing <= frame * (chosen - start) < (step + 1 - start) * @writing
  } else if frame < @writing + @held {
    step == chosen
  } else {
    way = (frame - @writing - @held + 1) * shortened(@timeline, end)
    chosen <= step <= end
      and shortened(@timeline, step) * @fading <= way < shortened(@timeline, step + 1) * @fading
  }
}

// The tenths of a step from the chosen moment to this one, with the specks ten times as fast.
spec fn shortened(timeline: Timeline, step: Int) -> Int {
  10 * (step - timeline.chosen) - 9 * max(step - timeline.specks, 0)
}

// So the script can be played once, straight through, as the frames are saved.
pub proof fn never_runs_backward(title: Title, frame: Size, step: Int, next_step: Int) {
  require title.shows(frame, step) and title.shows(frame + 1, next_step)
  claim step <= next_step
}

// The fade's shortened time, in tenths of a step. Each step of the specks counts as one tenth.
fn fade_tenths(timeline: Timeline) -> Int {
  10 * (timeline.specks - timeline.chosen) + (timeline.end - timeline.specks)
}
