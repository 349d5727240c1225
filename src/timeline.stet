// Finds the moments that a title is paced by.
import ./recording { Recording }
import ./script { Script }

// Each of these is a step.
pub data Timeline {
  start: Size,   // just before anything shows
  chosen: Size,  // when the most shows
  specks: Size,  // the last with at least 1% as much
  end: Size,     // just after the last that shows anything, unless the time is up first
} where start < chosen <= specks <= end

// Only the steps up to `last` count. Returns none if nothing shows in them.
pub fn Timeline.find(script: Script, last: Int?) -> Timeline? {
  recording = Recording.whole(script, last)
  from_counts(recording.wet_counts, recording.best_step())
}

// Takes the visibly wet pixels at each step, of which the first has none.
fn from_counts(counts: [Int], chosen: Size) -> Timeline? {
  first_wet = try counts.find_where(count => count > 0)
  last_wet = try counts.find_last_where(count => count > 0)
  specks = try counts.find_last_where(count => 100 * count >= counts[chosen])
  Timeline { start: first_wet - 1, chosen, specks, end: min(last_wet + 1, counts.size - 1) }
}
