import cli
import io { Folder }
import ./brush
import ./failure { Failure }
import ./input { read_script }
import ./ledger
import ./moments { is_best, is_moment_of, is_within_drying_time, shows_only_so_long, wet_count }
import ./options { Options }
import ./output { Destination, LockedFolder, save_best, save_frame, save_table }
import ./picture { Look }
import ./recording { Recording }
import ./scene { FrameRate, Scene, nearest_step, seconds_at, steps_per_second }
import ./script { Script }
import ./stone { Stone }
import ./timeline { Timeline }
import ./title { Parts, Title }

// Only a bristle's touch puts water on the stone.
claim never uses Stone.pour except [brush.touch]

// Files are removed and saved only under these functions' claims.
claim never uses files except [
  files.read,
  Destination.new,
  Destination.take_over,
  save_pictures,
  save_title,
]

// The folder isn't made or changed until a script that can write has been accepted.
claim before Destination.take_over(_, _) {
  any read_script(_) returned writing { writing.can_write() }
}

claim before save_pictures(writing, _, _, _, _) { read_script returned _ and writing.can_write() }
claim before save_title(writing, _, _, _, _) { read_script returned _ and writing.can_write() }

fn plan_title(writing: Script, parts: Parts, fps: FrameRate, last: Size?) -> Title {
  claim if succeeds { result.timeline.fits(writing, last) and result.has(parts) }

  // It's refused only if nothing shows.
  claim fails == (Timeline.find(writing, last) is none)

  found = Timeline.find(writing, last) else {
    when = if last is none { "at any moment" } else { "by the time of --until" }
    fail Failure.bad_script("nothing shows {when}, so there's no title")
  }

  Title.new(found, parts, fps)
}

// Saves frames until the writing has all gone, or the step `last` is past. Returns a summary.
fn save_pictures(
  writing: Script,
  fps: FrameRate,
  last: Int?,
  folder: LockedFolder,
  look: Look,
) -> Text {
  // The frames are numbered without a gap, and each is the script's moment for its own time.
  claim before save_frame(_, number, scene, _) {
    number == save_frame.calls.size
      and is_moment_of(writing, scene)
      and scene.step == number * 120 / fps
      and scene.step <= (last else scene.step)
  }

  // They end as soon as the writing has gone, and no sooner unless the time is up.
  claim before save_frame(_, _, _, _) {
    every save_frame(_, _, earlier, _) returned _ { not earlier.is_over() }
  }

  claim if succeeds {
    (any save_frame(_, _, scene, _) returned _ { scene.is_over() })
      or (last is some(step) and save_frame.calls.size * 120 / fps > step)
  }

  // And they do end.
  claim before save_frame(_, number, _, _) { is_within_drying_time(writing, number) }

  // The best moment is the one that's pictured, and the one that the summary is about.
  claim before save_best(_, scene, _) { is_best(writing, scene, last) }
  claim if succeeds {
    any save_best(_, best, _) returned _ { result == summary(save_frame.calls.size, fps, best) }
  }

  claim never uses files except [save_frame, save_best, save_table]

  var recording = Recording.new(writing), frames = 0, rows = copy ledger.header
  loop {
    invariant frames == save_frame.calls.size
    invariant recording.scene.step == max(frames - 1, 0) * 120 / fps
    invariant frames == 0 or not recording.scene.is_over()

    proof shows_only_so_long(writing, recording.scene)

    step = frames * steps_per_second / fps
    if last is some(limit) and step > limit {
      // The moments since the last frame can still be chosen.
      recording.advance_to(limit)
      break
    }

    recording.advance_to(step)
    save_frame(folder, frames, recording.scene, look)
    rows.add(ledger.row(frames, recording.scene))
    frames += 1
    if recording.scene.is_over() { break }
  }

  save_table(folder, rows)
  best = recording.best_scene()
  save_best(folder, best, look)
  summary(frames, fps, best)
}

fn summary(frames: Int, fps: FrameRate, best: Scene) -> Text {
  "frames: {frames}, at {fps} a second\n"
    + "most visible: {seconds_at(best.step).to_fixed(3)} s, "
    + "with {best.stone.wet_pixels.with_noun("wet pixel", "wet pixels")}"
}

// Plays the script again, saving the moments that the title shows. Returns a summary.
fn save_title(
  writing: Script,
  plan: Title,
  fps: FrameRate,
  folder: LockedFolder,
  look: Look,
) -> Text {
  // There are just the planned frames, without a gap, and each is the script's moment for its
  // place.
  claim if succeeds {
    save_frame.calls.size == plan.writing + plan.held + plan.fading
  }

  claim before save_frame(_, number, scene, _) {
    number == save_frame.calls.size
      and is_moment_of(writing, scene)
      and plan.shows(number, scene.step)
  }

  // Time never runs backward.
  claim before save_frame(_, _, scene, _) {
    every save_frame(_, _, earlier, _) returned _ { earlier.step <= scene.step }
  }

  // It holds on the best moment, which is the one in best.ppm and in the summary.
  claim before save_frame(_, number, scene, _) {
    if plan.writing <= number < plan.writing + plan.held {
      every last: Size? {
        if plan.timeline.fits(writing, last) { is_best(writing, scene, last) }
      }
    }
  }

  claim before save_best(_, scene, _) {
    every last: Size? {
      if plan.timeline.fits(writing, last) { is_best(writing, scene, last) }
    }
  }

  claim if succeeds {
    any save_best(_, best, _) returned _ { result == title_summary(plan, fps, best) }
  }

  // A fade ends on dry stone, unless the time is up first.
  claim before save_frame(_, number, scene, _) {
    if plan.fading > 0 and number == plan.writing + plan.held + plan.fading - 1 {
      every last: Size? {
        if plan.timeline.fits(writing, last) { wet_count(scene) == 0 or scene.step == last }
      }
    }
  }

  claim never uses files except [save_frame, save_best, save_table]

  var scene = Scene.new(writing), held: Scene? = none, rows = copy ledger.header
  for frame in 0..plan.frames() {
    invariant frame == save_frame.calls.size and is_moment_of(writing, scene)
    invariant every save_frame(_, _, earlier, _) returned _ { earlier.step <= scene.step }
    invariant if held is some(kept) {
      is_moment_of(writing, kept) and kept.step == plan.timeline.chosen
    }

    scene.advance_to(plan.step_at(frame))
    save_frame(folder, frame, scene, look)
    rows.add(ledger.row(frame, scene))

    // best.ppm is saved last, and a copy is quicker than playing the script a third time.
    if frame == plan.writing { held = scene }
  }

  save_table(folder, rows)
  best = held else panic("a title holds for a frame or more")
  save_best(folder, best, look)
  title_summary(plan, fps, best)
}

fn title_summary(plan: Title, fps: FrameRate, best: Scene) -> Text {
  (first, last) = (plan.step_at(0), plan.step_at(plan.frames() - 1))
  summary(plan.frames(), fps, best)
    + "\ntitle: {plan.writing} writing, {plan.held} held, {plan.fading} fading, "
    + "from {seconds_at(first).to_fixed(3)} s to {seconds_at(last).to_fixed(3)} s"
}

fn run(options: Options) {
  claim if not options.replace { Folder.remove never called }

  // All that's saved or removed is in one open folder, whatever becomes of its name.
  claim output.lock_folder.calls.size <= 1
  claim before Folder.save(folder, _, _, _, _) { output.lock_folder(folder) returned _ }
  claim before Folder.remove(folder, _, _) { output.lock_folder(folder) returned _ }

  // A title is planned as she asked, and before the folder is made or changed.
  claim before Destination.take_over(_, _) {
    options.title_parts() is none or plan_title returned _
  }

  claim if succeeds {
    (save_title returned _) == (options.title_parts() is not none)
  }

  claim before save_title(writing, plan, _, _, _) {
    plan.timeline.fits(writing, options.last_step())
      and options.title_parts() is some(parts)
      and plan.has(parts)
  }

  // Every picture is a matte if she asked for that, and otherwise none is.
  claim before output.save_picture(_, _, _, look) { (look is :matte) == options.matte }

  destination = Destination.new(options.folder.path(), options.script.path())
  writing = read_script(options.script.path())
  last = options.last_step()
  planned = options.title_parts().map(parts => plan_title(writing, parts, options.fps, last))
  report = {
    folder = destination.take_over(options.replace)
    match planned {
      some(plan) => save_title(writing, plan, options.fps, folder, options.look())
      none => save_pictures(writing, options.fps, last, folder, options.look())
    }
  } catch io.Error(e) {
    fail Failure.write_failed("{e}")
  }

  Console.print(report)
}

fn main() -> u8 {
  options = cli.read<Options>("water-writing") catch e { return cli.report(e) }
  run(options) catch failure { return failure.report() }
  0
}
