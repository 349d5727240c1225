import cli
import io { Folder }
import ./brush
import ./failure { Failure }
import ./input { read_script }
import ./ledger
import ./moments { is_best, is_moment_of, is_within_drying_time, shows_only_so_long, wet_count }
import ./options { Options }
import ./picture { Look }
import ./recording { Recording }
import ./scene { FrameRate, Scene, nearest_step, seconds_at, steps_per_second }
import ./script { Script }
import ./stone { Stone }
import ./timeline { Timeline }
import ./title { Parts, Title }

// Only a bristle's touch puts water on the stone.
claim never uses Stone.pour except [brush.touch]

// Files are removed and saved only under these functions' claims.
claim never uses files except [
  files.read,
  Folder.open_to_edit,
  Folder.open_or_create,
  lock_folder,
  clear_folder,
  save_pictures,
  save_title,
]

// The folder isn't made or changed until a script that can write has been accepted.
claim before Folder.open_or_create(_) {
  any read_script(_) returned writing { writing.can_write() }
}

claim before lock_folder(_) {
  any read_script(_) returned writing { writing.can_write() }
}

claim before clear_folder(_, _, _, _) {
  any read_script(_) returned writing { writing.can_write() }
}

claim before save_pictures(writing, _, _, _, _) { read_script returned _ and writing.can_write() }
claim before save_title(writing, _, _, _, _) { read_script returned _ and writing.can_write() }

fn plan_title(writing: Script, parts: Parts, fps: FrameRate, last: Size?) -> Title {
  claim if succeeds { result.timeline.fits(writing, last) and result.has(parts) }

  // It's refused only if nothing shows.
  claim fails == (Timeline.find(writing, last) is none)

  found = Timeline.find(writing, last) else {
    when = if last is none { "at any moment" } else { "by the time of --until" }
    fail Failure.bad_script("nothing shows {when}, so there's no title")
  }

  Title.new(found, parts, fps)
}

// Keeps other runs out of the folder until the lock is dropped. On a disk that has no locks, it
// returns none and the run goes on without one.
fn lock_folder(folder: Folder) -> io.Lock? {
  claim never uses files except [Folder.lock]

  folder.lock(0s) catch e {
    match e.reason {
      :busy => fail Failure.folder_refused("another run is saving in the folder")
      :unsupported => return none
      else => fail e
    }
  }
}

// Frames that were left from a longer run would look like the end of this one.
fn clear_folder(folder: Folder, script_path: Path, script_at_start: io.Stat?, may_replace: Bool) {
  claim if not may_replace { Folder.remove never called }
  claim before Folder.remove(from, name, _) {
    identical(from, folder) and last is_output_name(name) returned true
  }

  claim never uses files except [files.read, Folder.remove]

  if output_name_of_script(folder, script_path, script_at_start) is some(name) {
    fail Failure.folder_refused("the script is the folder's {name}, which a run would replace")
  }

  for name in folder.list_names() {
    if not is_output_name(name) { continue }
    if not may_replace {
      fail Failure.folder_refused(
        "the folder has an earlier run's files; add --replace to remove them"
      )
    }

    folder.remove(name, durable: false)
  }
}

// Compares the files themselves, since a link can give the script another path. The script may be
// moved or saved again at any time, so it's looked up both before the listing and after it.
fn output_name_of_script(folder: Folder, script_path: Path, script_at_start: io.Stat?) -> Text? {
  outputs = folder.list().filter(entry => is_output_name(entry.name))
  script_files = [script_at_start, io.stat(script_path)].filter_map(file => file)
  outputs.first_where(entry => script_files.any(file => entry.stat.is_same_file(file)))?.name
}

fn frame_name(number: Int) -> Text { "frame-{number.zero_pad(4)}.ppm" }

// So a frame is never saved over another of the run's files.
pub proof fn frame_names_differ(first: Int, second: Int) {
  claim frame_name(first) != "best.ppm" and frame_name(first) != "water.csv"
  claim if frame_name(first) == frame_name(second) { first == second }
}

spec fn is_frame_name(name: Str) -> Bool {
  any number: Int { number >= 0 and name == frame_name(number) }
}

fn is_output_name(name: Str) -> Bool {
  // These are just the names that a run could save, so none of hers that only looks like one.
  claim result == (name == "best.ppm" or name == "water.csv" or is_frame_name(name))

  if name == "best.ppm" or name == "water.csv" { return true }
  name.strip_prefix("frame-")?.strip_suffix(".ppm")?.to_int() is some(number)
    and number >= 0
    and name == frame_name(number)
}

// Saves frames until the writing has all gone, or the step `last` is past. Returns a summary.
fn save_pictures(writing: Script, fps: FrameRate, last: Int?, folder: Folder, look: Look) -> Text {
  // The frames are numbered without a gap, and each is the script's moment for its own time.
  claim before save_frame(_, number, scene, _) {
    number == save_frame.calls.size
      and is_moment_of(writing, scene)
      and scene.step == number * 120 / fps
      and scene.step <= (last else scene.step)
  }

  // They end as soon as the writing has gone, and no sooner unless the time is up.
  claim before save_frame(_, _, _, _) {
    every save_frame(_, _, earlier, _) returned _ { not earlier.is_over() }
  }

  claim if succeeds {
    (any save_frame(_, _, scene, _) returned _ { scene.is_over() })
      or (last is some(step) and save_frame.calls.size * 120 / fps > step)
  }

  // And they do end.
  claim before save_frame(_, number, _, _) { is_within_drying_time(writing, number) }

  // The best moment is the one that's pictured, and the one that the summary is about.
  claim before save_best(_, scene, _) { is_best(writing, scene, last) }
  claim if succeeds {
    any save_best(_, best, _) returned _ { result == summary(save_frame.calls.size, fps, best) }
  }

  claim never uses files except [save_frame, save_best, save_table]

  var recording = Recording.new(writing), frames = 0, rows = copy ledger.header
  loop {
    invariant frames == save_frame.calls.size
    invariant recording.scene.step == max(frames - 1, 0) * 120 / fps
    invariant frames == 0 or not recording.scene.is_over()

    proof shows_only_so_long(writing, recording.scene)

    step = frames * steps_per_second / fps
    if last is some(limit) and step > limit {
      // The moments since the last frame can still be chosen.
      recording.advance_to(limit)
      break
    }

    recording.advance_to(step)
    save_frame(folder, frames, recording.scene, look)
    rows.add(ledger.row(frames, recording.scene))
    frames += 1
    if recording.scene.is_over() { break }
  }

  save_table(folder, rows)
  best = recording.best_scene()
  save_best(folder, best, look)
  summary(frames, fps, best)
}

fn summary(frames: Int, fps: FrameRate, best: Scene) -> Text {
  "frames: {frames}, at {fps} a second\n"
    + "most visible: {seconds_at(best.step).to_fixed(3)} s, "
    + "with {best.stone.wet_pixels.with_noun("wet pixel", "wet pixels")}"
}

// Plays the script again, saving the moments that the title shows. Returns a summary.
fn save_title(writing: Script, plan: Title, fps: FrameRate, folder: Folder, look: Look) -> Text {
  // There are just the planned frames, without a gap, and each is the script's moment for its
  // place.
  claim if succeeds {
    save_frame.calls.size == plan.writing + plan.held + plan.fading
  }

  claim before save_frame(_, number, scene, _) {
    number == save_frame.calls.size
      and is_moment_of(writing, scene)
      and plan.shows(number, scene.step)
  }

  // Time never runs backward.
  claim before save_frame(_, _, scene, _) {
    every save_frame(_, _, earlier, _) returned _ { earlier.step <= scene.step }
  }

  // It holds on the best moment, which is the one in best.ppm and in the summary.
  claim before save_frame(_, number, scene, _) {
    if plan.writing <= number < plan.writing + plan.held {
      every last: Size? {
        if plan.timeline.fits(writing, last) { is_best(writing, scene, last) }
      }
    }
  }

  claim before save_best(_, scene, _) {
    every last: Size? {
      if plan.timeline.fits(writing, last) { is_best(writing, scene, last) }
    }
  }

  claim if succeeds {
    any save_best(_, best, _) returned _ { result == title_summary(plan, fps, best) }
  }

  // A fade ends on dry stone, unless the time is up first.
  claim before save_frame(_, number, scene, _) {
    if plan.fading > 0 and number == plan.writing + plan.held + plan.fading - 1 {
      every last: Size? {
        if plan.timeline.fits(writing, last) { wet_count(scene) == 0 or scene.step == last }
      }
    }
  }

  claim never uses files except [save_frame, save_best, save_table]

  var scene = Scene.new(writing), held: Scene? = none, rows = copy ledger.header
  for frame in 0..plan.frames() {
    invariant frame == save_frame.calls.size and is_moment_of(writing, scene)
    invariant every save_frame(_, _, earlier, _) returned _ { earlier.step <= scene.step }
    invariant if held is some(kept) {
      is_moment_of(writing, kept) and kept.step == plan.timeline.chosen
    }

    scene.advance_to(plan.step_at(frame))
    save_frame(folder, frame, scene, look)
    rows.add(ledger.row(frame, scene))

    // best.ppm is saved last, and a copy is quicker than playing the script a third time.
    if frame == plan.writing { held = scene }
  }

  save_table(folder, rows)
  best = held else panic("a title holds for a frame or more")
  save_best(folder, best, look)
  title_summary(plan, fps, best)
}

fn title_summary(plan: Title, fps: FrameRate, best: Scene) -> Text {
  (first, last) = (plan.step_at(0), plan.step_at(plan.frames() - 1))
  summary(plan.frames(), fps, best)
    + "\ntitle: {plan.writing} writing, {plan.held} held, {plan.fading} fading, "
    + "from {seconds_at(first).to_fixed(3)} s to {seconds_at(last).to_fixed(3)} s"
}

fn save_table(folder: Folder, rows: Str) {
  // So it can't replace a picture.
  claim before Folder.save(into, name, _, _, _) { identical(into, folder) and name == "water.csv" }
  claim never uses files except [Folder.save]

  folder.save("water.csv", rows, durable: false)
}

fn save_frame(folder: Folder, number: Int, scene: Scene, look: Look) {
  claim before Folder.save(into, name, file, _, _) {
    identical(into, folder)
      and name == frame_name(number)
      and picture.depicts(file, scene.stone, look)
  }

  claim if succeeds { Folder.save returned _ }
  claim never uses files except [save_picture]

  save_picture(folder, frame_name(number), scene.stone, look)
}

fn save_best(folder: Folder, scene: Scene, look: Look) {
  claim before Folder.save(into, name, file, _, _) {
    identical(into, folder) and name == "best.ppm" and picture.depicts(file, scene.stone, look)
  }

  claim if succeeds { Folder.save returned _ }
  claim never uses files except [save_picture]

  save_picture(folder, "best.ppm", scene.stone, look)
}

fn save_picture(folder: Folder, name: Str, stone: Stone, look: Look) {
  claim before Folder.save(into, saved_name, file, _, _) {
    identical(into, folder) and saved_name == name and picture.depicts(file, stone, look)
  }

  claim if succeeds { Folder.save returned _ }
  claim never uses files except [Folder.save]

  folder.save(name, picture.ppm(stone, look), durable: false)
}

fn run(options: Options) {
  claim if not options.replace { Folder.remove never called }

  // All that's saved or removed is in one open folder, whatever becomes of its name.
  claim lock_folder.calls.size <= 1
  claim before Folder.save(folder, _, _, _, _) { lock_folder(folder) returned _ }
  claim before Folder.remove(folder, _, _) { lock_folder(folder) returned _ }

  // A title is planned as she asked, and before the folder is made or changed.
  claim before Folder.open_or_create(_) { options.title_parts() is none or plan_title returned _ }
  claim before lock_folder(_) { options.title_parts() is none or plan_title returned _ }
  claim before clear_folder(_, _, _, _) { lock_folder returned _ }
  claim if succeeds {
    (save_title returned _) == (options.title_parts() is not none)
  }

  claim before save_title(writing, plan, _, _, _) {
    plan.timeline.fits(writing, options.last_step())
      and options.title_parts() is some(parts)
      and plan.has(parts)
  }

  // Every picture is a matte if she asked for that, and otherwise none is.
  claim before save_picture(_, _, _, look) { (look is :matte) == options.matte }

  // Reading and planning can take long enough for a name to pass to another file or folder. If the
  // folder can't be opened yet, it's tried again below, which makes it or says what's wrong.
  existing: Folder? = Folder.open_to_edit(options.folder.path()) catch _ { none }
  script_at_start = io.stat(options.script.path()) catch e { fail Failure.read_failed("{e}") }

  writing = read_script(options.script.path())
  last = options.last_step()
  planned = options.title_parts().map(parts => plan_title(writing, parts, options.fps, last))
  report = {
    folder = existing else Folder.open_or_create(options.folder.path())
    _lock = lock_folder(folder)
    clear_folder(folder, options.script.path(), script_at_start, options.replace)
    match planned {
      some(plan) => save_title(writing, plan, options.fps, folder, options.look())
      none => save_pictures(writing, options.fps, last, folder, options.look())
    }
  } catch io.Error(e) {
    fail Failure.write_failed("{e}")
  }

  Console.print(report)
}

fn main() -> u8 {
  options = cli.read<Options>("water-writing") catch e { return cli.report(e) }
  run(options) catch failure { return failure.report() }
  0
}
