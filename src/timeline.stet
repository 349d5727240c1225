// Finds the moments that a title is paced by.
import ./moments { is_best, moment, stays_over, wet_count }
import ./recording { Recording }
import ./script { Script }

// Each of these is a step.
pub data Timeline {
  start: Size,   // just before anything shows
  chosen: Size,  // when the most shows
  specks: Size,  // the last with at least 1% as much
  end: Size,     // just after the last that shows anything, unless the time is up first
} where start < chosen <= specks <= end

// These are the script's own moments, of those up to the step `last`, or of all if that's none.
pub spec fn Timeline.fits(self, script: Script, last: Size?) -> Bool {
  moment(script, @chosen) is some(best)
    and is_best(script, best, last)
    and shows_at(script, @start + 1)
    and moment(script, @specks) is some(thinned)
    and 100 * wet_count(thinned) >= wet_count(best)
    and @end <= (last else @end)
    and moment(script, @end) is some(ended)
    and (if wet_count(ended) > 0 { @end == last } else { shows_at(script, @end - 1) })
    and every step: Size {
      if step <= (last else step) and moment(script, step) is some(other) {
        (@start < step <= @end or wet_count(other) == 0)
          and (step <= @specks or 100 * wet_count(other) < wet_count(best))
      }
    }
}

spec fn shows_at(script: Script, step: Int) -> Bool {
  moment(script, step) is some(scene) and wet_count(scene) > 0
}

// Only the steps up to `last` count. Returns none if nothing shows in them.
pub fn Timeline.find(script: Script, last: Size?) -> Timeline? {
  claim if result is some(found) { found.fits(script, last) }
  claim if result is none {
    every step: Size { step > (last else step) or not shows_at(script, step) }
  }

  recording = Recording.whole(script, last)
  prove every later: Size {
    if recording.scene.step < later <= (last else later) and moment(script, later) is some(scene) {
      wet_count(scene) == 0
    }
  } by {
    stays_over(script, recording.scene.step, later)
  }

  from_counts(recording.wet_counts, recording.best_step())
}

// Takes the visibly wet pixels at each step, of which the first has none.
fn from_counts(counts: [Int], chosen: Size) -> Timeline? {
  first_wet = try counts.find_where(count => count > 0)
  last_wet = try counts.find_last_where(count => count > 0)
  specks = try counts.find_last_where(count => 100 * count >= counts[chosen])
  Timeline { start: first_wet - 1, chosen, specks, end: min(last_wet + 1, counts.size - 1) }
}
