// The brush, the stone and the air together, a step of time at a time.
import ./brush { Brush }
import ./dot { Mark }
import ./hand { Action, Hand }
import ./moments { is_moment_of }
import ./paving
import ./script { Script }
import ./stone { Stone }

pub const steps_per_second = 120

pub type FrameRate = Int where 1 <= it <= steps_per_second

pub fn seconds_at(step: Int) -> F64 { F64(step) / F64(steps_per_second) }

pub fn nearest_step(seconds: F64) -> Int {
  (seconds * F64(steps_per_second)).round().to_int() else panic("times are checked as they're read")
}

pub type Scene {
  pub readonly hand: Hand,
  pub readonly brush: Brush,
  mark: Mark,
  pub readonly stone: Stone,
  pub readonly air: Int = 0,
  pub readonly dipped: Int = 0,  // all the water that the brush has taken up
  pub readonly step: Size = 0,
}
  // No water goes missing, and none comes from nowhere.
  claim @dipped == @brush.loads.sum() + @stone.spots.sum(spot => spot.film + spot.soaked) + @air
  claim @air >= 0
  // Every picture is of the same stone.
  claim every method {
    @stone.width == old @stone.width
      and @stone.height == old @stone.height
      and @stone.grains == old @stone.grains
  }

// Everything starts dry.
pub fn Scene.new(script: Script) -> Scene {
  claim result.step == 0 and result.dipped == 0
  claim result.stone.width == script.width and result.stone.height == script.height

  Scene {
    hand: Hand.new(script),
    brush: Brush.new(script),
    mark: Mark.new(script),
    stone: Stone.new(script.width, script.height, paving.lay(script)),
  }
}

pub fn Scene.advance(edit self) {
  claim @step == old @step + 1

  // Water never comes back from the air.
  claim @air >= old @air

  // Once she has finished, nothing is added, and the stone loses water until it's dry.
  claim if (old self).has_finished() {
    @has_finished() and @dipped == old @dipped and @brush.loads == old @brush.loads
  }

  claim if (old self).has_finished() { @stone.water <= max(old @stone.water - 1, 0) }

  // Writing that has gone never shows again.
  claim if (old self).is_over() { @is_over() }

  for action in @hand.actions(seconds_at(@step), seconds_at(@step + 1)) { @perform(action) }
  @stone.spread()
  @air += @stone.dry()
  @step += 1
}

fn Scene.perform(edit self, action: Action) {
  match action {
    :dip => {
      @dipped += @brush.dip()
      @mark.note_dip()
    }
    :land(swath) => @mark.begin(swath)
    :press(dab) => if @mark.squeeze(dab.pressure) is some(extra_travel) {
      @brush.drag(edit @stone, dab, extra_travel)
    }
    :drag(dab) => @brush.drag(edit @stone, dab, @mark.squeeze(dab.pressure) else 0.0)
  }
}

pub fn Scene.advance_to(edit self, step: Int) {
  require step >= @step
  claim @step == step
  claim every script: Script {
    if is_moment_of(script, old self) { is_moment_of(script, self) }
  }

  while @step < step { @advance() }
}

// The last dip and the last point are past.
pub fn Scene.has_finished(self) -> Bool { seconds_at(@step) > @hand.finish_time }

// She has finished, and none of her writing shows. The damp that's left is too faint to spread, so
// it can't show again.
pub fn Scene.is_over(self) -> Bool { @has_finished() and @stone.wet_pixels == 0 }
