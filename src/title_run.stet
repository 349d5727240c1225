// Plans a title by playing the script once, and then saves it by playing the script again.
import ./failure { Failure }
import ./ledger
import ./moments { is_best, is_moment_of, wet_count }
import ./output { LockedFolder, save_best, save_frame, save_table }
import ./picture { Look }
import ./scene { FrameRate, Scene }
import ./script { Script }
import ./summary
import ./timeline { Timeline }
import ./title { Parts, Title }

pub fn plan_title(writing: Script, parts: Parts, fps: FrameRate, last: Size?) -> Title {
  claim if succeeds { result.timeline.fits(writing, last) and result.has(parts) }

  // It's refused only if nothing shows.
  claim fails == (Timeline.find(writing, last) is none)

  found = Timeline.find(writing, last) else {
    when = if last is none { "at any moment" } else { "by the time of --until" }
    fail Failure.bad_script("nothing shows {when}, so there's no title")
  }

  Title.new(found, parts, fps)
}

// Plays the script again, saving the moments that the title shows. Returns a summary.
pub fn save_title(
  writing: Script,
  plan: Title,
  fps: FrameRate,
  folder: LockedFolder,
  look: Look,
) -> Text {
  // There are just the planned frames, without a gap, and each is the script's moment for its
  // place.
  claim if succeeds {
    save_frame.calls.size == plan.writing + plan.held + plan.fading
  }

  claim before save_frame(_, number, scene, _) {
    number == save_frame.calls.size
      and is_moment_of(writing, scene)
      and plan.shows(number, scene.step)
  }

  // Time never runs backward.
  claim before save_frame(_, _, scene, _) {
    every save_frame(_, _, earlier, _) returned _ { earlier.step <= scene.step }
  }

  // It holds on the best moment, which is the one in best.ppm and in the summary.
  claim before save_frame(_, number, scene, _) {
    if plan.writing <= number < plan.writing + plan.held {
      every last: Size? {
        if plan.timeline.fits(writing, last) { is_best(writing, scene, last) }
      }
    }
  }

  claim before save_best(_, scene, _) {
    every last: Size? {
      if plan.timeline.fits(writing, last) { is_best(writing, scene, last) }
    }
  }

  claim if succeeds {
    any save_best(_, best, _) returned _ { result == summary.of_title(plan, fps, best) }
  }

  // A fade ends on dry stone, unless the time is up first.
  claim before save_frame(_, number, scene, _) {
    if plan.fading > 0 and number == plan.writing + plan.held + plan.fading - 1 {
      every last: Size? {
        if plan.timeline.fits(writing, last) { wet_count(scene) == 0 or scene.step == last }
      }
    }
  }

  claim never uses files except [save_frame, save_best, save_table]

  var scene = Scene.new(writing), held: Scene? = none, rows = copy ledger.header
  for frame in 0..plan.frames() {
    invariant frame == save_frame.calls.size and is_moment_of(writing, scene)
    invariant every save_frame(_, _, earlier, _) returned _ { earlier.step <= scene.step }
    invariant if held is some(kept) {
      is_moment_of(writing, kept) and kept.step == plan.timeline.chosen
    }

    scene.advance_to(plan.step_at(frame))
    save_frame(folder, frame, scene, look)
    rows.add(ledger.row(frame, scene))

    // best.ppm is saved last, and a copy is quicker than playing the script a third time.
    if frame == plan.writing { held = scene }
  }

  save_table(folder, rows)
  best = held else panic("a title holds for a frame or more")
  save_best(folder, best, look)
  summary.of_title(plan, fps, best)
}
