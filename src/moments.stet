// The moments of a script, from the first to long after the frames have ended. Only claims use
// this, and none of it runs.
import ./hand { last_time }
import ./scene { Scene, seconds_at }
import ./script { Script }

// The scene after so many steps. It's none if playing that far would panic, as when a count
// overflows.
pub spec fn moment(script: Script, step: Int) -> Scene? {
  claim if result is some(scene) { scene.step == max(step, 0) }

  if step <= 0 { opening(script) } else { following(try moment(script, step - 1)) }
}

fn opening(script: Script) -> Scene? { Scene.new(script) }

fn following(scene: Scene) -> Scene? {
  var next = copy scene
  next.advance()
  next
}

// Every unit of water is just where the script has it at that step.
pub spec fn is_moment_of(script: Script, scene: Scene) -> Bool {
  moment(script, scene.step) is some(played) and identical(scene, played)
}

pub spec fn wet_count(scene: Scene) -> Int {
  scene.stone.spots.count(spot => spot.is_visibly_wet())
}

// Of the moments up to the step `last`, or of all of them if that's none, this one has the most
// visibly wet pixels, and every earlier one has fewer.
pub spec fn is_best(script: Script, chosen: Scene, last: Int?) -> Bool {
  is_moment_of(script, chosen) and chosen.step <= (last else chosen.step) and every step: Size {
    if step <= (last else step) and moment(script, step) is some(other) {
      wet_count(other) <= wet_count(chosen)
        and (step >= chosen.step or wet_count(other) < wet_count(chosen))
    }
  }
}

// Claims use `is_over`, so this says what it has to mean.
pub proof fn is_over_on_time(script: Script, scene: Scene) {
  require is_moment_of(script, scene)
  claim scene.is_over() == (seconds_at(scene.step) > last_time(script) and wet_count(scene) == 0)

  finishes_on_time(script, scene.step)
}

// So ending the frames then can't cut off any writing, or miss a better moment.
pub proof fn stays_over(script: Script, end: Int, later: Int) {
  require 0 <= end <= later
  claim if moment(script, end) is some(ended)
      and ended.is_over()
      and moment(script, later) is some(scene) {
    scene.is_over()
  }

  if later > end { stays_over(script, end, later - 1) }
}

// After the script's last time, the stone dries in at most one step for each unit of its water.
pub proof fn dries_away(script: Script, step: Size, wait: Size) {
  require seconds_at(step) > last_time(script)
  claim if moment(script, step) is some(wet) and moment(script, step + wait) is some(scene) {
    scene.has_finished()
      and scene.stone.water <= max(wet.stone.water - wait, 0)
      and (wait < wet.stone.water or scene.is_over())
  }

  if wait > 0 { dries_away(script, step, wait - 1) } else { finishes_on_time(script, step) }
}

// The count is no more than the steps that `dries_away` allows, from any step after the last time.
pub spec fn is_within_drying_time(script: Script, count: Int) -> Bool {
  every step: Size {
    if seconds_at(step) > last_time(script) and moment(script, step) is some(wet) {
      count <= step + wet.stone.water
    }
  }
}

pub proof fn shows_only_so_long(script: Script, scene: Scene) {
  require is_moment_of(script, scene)
  claim scene.is_over() or is_within_drying_time(script, scene.step + 1)

  prove every step: Size {
    if not scene.is_over()
        and seconds_at(step) > last_time(script)
        and moment(script, step) is some(wet) {
      scene.step < step + wet.stone.water
    }
  } by {
    if step <= scene.step { dries_away(script, step, scene.step - step) }
  }
}

proof fn finishes_on_time(script: Script, step: Int) {
  claim if moment(script, step) is some(scene) { scene.hand.finish_time == last_time(script) }

  if step > 0 { finishes_on_time(script, step - 1) }
}
