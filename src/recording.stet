// Watches a scene at every step, to choose the moment when the most writing is visible.
import ./moments { is_best, is_moment_of, moment, stays_over, wet_count }
import ./scene { Scene }
import ./script { Script }

pub type Recording {
  pub readonly script: Script,
  pub readonly scene: Scene,
  pub readonly wet_counts: List<Int>,  // the visibly wet pixels at each step so far
}
  claim @wet_counts.size == @scene.step + 1
  claim is_moment_of(@script, @scene)
  claim every step, count in @wet_counts {
    moment(@script, step) is some(scene) and wet_count(scene) == count
  }
  claim every method { identical(@script, old @script) }

pub fn Recording.new(script: Script) -> Recording {
  claim result.scene.step == 0 and identical(result.script, script)

  scene = Scene.new(script)
  Recording { script, wet_counts: [scene.stone.wet_pixels], scene }
}

// Records until the writing has all gone, or until the step `last` if that comes first.
pub fn Recording.whole(script: Script, last: Size?) -> Recording {
  claim identical(result.script, script)
  claim result.scene.step <= (last else result.scene.step)
  claim result.scene.is_over() or result.scene.step == last

  var recording = Recording.new(script)
  while not recording.scene.is_over() and recording.scene.step != last { recording.advance() }
  recording
}

pub fn Recording.advance_to(edit self, step: Int) {
  require step >= @scene.step
  claim @scene.step == step

  while @scene.step < step { @advance() }
}

fn Recording.advance(edit self) {
  claim @scene.step == old @scene.step + 1
  claim @wet_counts == old @wet_counts + [wet_count(@scene)]

  @scene.advance()
  @wet_counts.push(@scene.stone.wet_pixels)
}

// The step with the most visibly wet pixels. The earliest wins a tie.
pub fn Recording.best_step(self) -> Size {
  claim result < @wet_counts.size
  claim every count in @wet_counts { count <= @wet_counts[result] }
  claim every step in 0..result { @wet_counts[step] < @wet_counts[result] }

  var best = 0
  for step, count in @wet_counts {
    if count > @wet_counts[best] { best = step }
  }

  best
}

// Plays the script that was recorded again, as far as the best step. That's cheaper than copying
// the stone whenever it's wetter than before, which is at nearly every step of a stroke.
pub fn Recording.best_scene(self) -> Scene {
  claim is_best(@script, result, @scene.step)

  // Once it's over, no moment that's still to come could be better.
  claim if @scene.is_over() { is_best(@script, result, none) } by {
    prove every later: Size {
      if later >= @scene.step and moment(@script, later) is some(scene) { wet_count(scene) == 0 }
    } by {
      stays_over(@script, @scene.step, later)
    }
  }

  var replay = Scene.new(@script)
  replay.advance_to(@best_step())
  replay
}
