// Saves a plain run, which is one that isn't a title: each frame shows its own time.
import ./ledger
import ./moments { is_best, is_moment_of, is_within_drying_time, shows_only_so_long }
import ./output { LockedFolder, save_best, save_frame, save_table }
import ./picture { Look }
import ./recording { Recording }
import ./scene { FrameRate, steps_per_second }
import ./script { Script }
import ./summary

// Saves frames until the writing has all gone, or the step `last` is past. Returns a summary.
pub fn save_plain_run(
  writing: Script,
  fps: FrameRate,
  last: Int?,
  folder: LockedFolder,
  look: Look,
) -> Text {
  // The frames are numbered without a gap, and each is the script's moment for its own time.
  claim before save_frame(_, number, scene, _) {
    number == save_frame.calls.size
      and is_moment_of(writing, scene)
      and scene.step == number * 120 / fps
      and scene.step <= (last else scene.step)
  }

  // They end as soon as the writing has gone, and no sooner unless the time is up.
  claim before save_frame(_, _, _, _) {
    every save_frame(_, _, earlier, _) returned _ { not earlier.is_over() }
  }

  claim if succeeds {
    (any save_frame(_, _, scene, _) returned _ { scene.is_over() })
      or (last is some(step) and save_frame.calls.size * 120 / fps > step)
  }

  // And they do end.
  claim before save_frame(_, number, _, _) { is_within_drying_time(writing, number) }

  // The best moment is the one that's pictured, and the one that the summary is about.
  claim before save_best(_, scene, _) { is_best(writing, scene, last) }
  claim if succeeds {
    any save_best(_, best, _) returned _ {
      result == summary.of_run(save_frame.calls.size, fps, best)
    }
  }

  claim never uses files except [save_frame, save_best, save_table]

  var recording = Recording.new(writing), frames = 0, rows = copy ledger.header
  loop {
    invariant frames == save_frame.calls.size
    invariant recording.scene.step == max(frames - 1, 0) * 120 / fps
    invariant frames == 0 or not recording.scene.is_over()

    proof shows_only_so_long(writing, recording.scene)

    step = frames * steps_per_second / fps
    if last is some(limit) and step > limit {
      // The moments since the last frame can still be chosen.
      recording.advance_to(limit)
      break
    }

    recording.advance_to(step)
    save_frame(folder, frames, recording.scene, look)
    rows.add(ledger.row(frames, recording.scene))
    frames += 1
    if recording.scene.is_over() { break }
  }

  save_table(folder, rows)
  best = recording.best_scene()
  save_best(folder, best, look)
  summary.of_run(frames, fps, best)
}
