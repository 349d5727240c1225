// The folder that a run saves in. Every file that's saved or removed goes through here, and this is
// what keeps the folder safe:
//
// 1. `Destination.new` notes which folder and which script the names mean as the run starts. It
//    changes nothing, so a run that's refused for its script or its title leaves no trace.
// 2. `Destination.take_over` makes the folder if need be, and locks other runs out. It then refuses
//    the folder if the script is at risk there, or if an earlier run's files may not be removed.
// 3. Only that gives a LockedFolder, which every save needs. It's an open folder and not a name, so
//    a run keeps to it even if it's moved.
// 4. Only the names that a run could save are ever removed.
//
// src/main.stet claims that a run takes these steps in order, and has no other way to change files.
import io { Folder }
import ./failure { Failure }
import ./picture { Look }
import ./scene { Scene }
import ./stone { Stone }

// Reading a script and planning a title can take long enough for a name to pass to another folder
// or file, so this holds on to what the names meant at first.
pub type Destination {
  folder_path: Path,
  folder_at_start: Folder?,
  script_path: Path,
  script_at_start: io.Stat?,
}

// Nothing reads the lock, but holding it keeps other runs out until this is dropped.
pub type LockedFolder { folder: Folder, lock: io.Lock? }

pub fn Destination.new(folder_path: Path, script_path: Path) -> Destination {
  claim never uses files except [files.read, Folder.open_to_edit]

  // If the folder can't be opened yet, `take_over` tries again, and makes it or says what's wrong.
  folder_at_start: Folder? = Folder.open_to_edit(folder_path) catch _ { none }
  script_at_start = io.stat(script_path) catch e { fail Failure.read_failed("{e}") }
  Destination { folder_path, folder_at_start, script_path, script_at_start }
}

// Returns the folder, locked and with none of an earlier run's files in it.
pub fn Destination.take_over(take self, may_replace: Bool) -> LockedFolder {
  claim before clear_folder(_, _, _, _) { lock_folder returned _ }
  claim never uses files except [Folder.open_or_create, lock_folder, clear_folder]

  Destination { folder_path, folder_at_start, script_path, script_at_start } = take self
  folder = folder_at_start else Folder.open_or_create(folder_path)
  lock = lock_folder(folder)
  clear_folder(folder, script_path, script_at_start, may_replace)
  LockedFolder { folder, lock }
}

// Keeps other runs out of the folder until the lock is dropped. On a disk that has no locks, it
// returns none and the run goes on without one.
fn lock_folder(folder: Folder) -> io.Lock? {
  claim never uses files except [Folder.lock]

  folder.lock(0s) catch e {
    match e.reason {
      :busy => fail Failure.folder_refused("another run is saving in the folder")
      :unsupported => return none
      else => fail e
    }
  }
}

// Frames that were left from a longer run would look like the end of this one.
fn clear_folder(folder: Folder, script_path: Path, script_at_start: io.Stat?, may_replace: Bool) {
  claim if not may_replace { Folder.remove never called }
  claim before Folder.remove(from, name, _) {
    identical(from, folder) and last is_output_name(name) returned true
  }

  claim never uses files except [files.read, Folder.remove]

  if output_name_of_script(folder, script_path, script_at_start) is some(name) {
    fail Failure.folder_refused("the script is the folder's {name}, which a run would replace")
  }

  for name in folder.list_names() {
    if not is_output_name(name) { continue }
    if not may_replace {
      fail Failure.folder_refused(
        "the folder has an earlier run's files; add --replace to remove them"
      )
    }

    folder.remove(name, durable: false)
  }
}

// Compares the files themselves, since a link can give the script another path. The script may be
// moved or saved again at any time, so it's looked up both before the listing and after it.
fn output_name_of_script(folder: Folder, script_path: Path, script_at_start: io.Stat?) -> Text? {
  outputs = folder.list().filter(entry => is_output_name(entry.name))
  script_files = [script_at_start, io.stat(script_path)].filter_map(file => file)
  outputs.first_where(entry => script_files.any(file => entry.stat.is_same_file(file)))?.name
}

fn is_output_name(name: Str) -> Bool {
  // These are just the names that a run could save, so none of hers that only looks like one.
  claim result == (name == "best.ppm" or name == "water.csv" or is_frame_name(name))

  if name == "best.ppm" or name == "water.csv" { return true }
  name.strip_prefix("frame-")?.strip_suffix(".ppm")?.to_int() is some(number)
    and number >= 0
    and name == frame_name(number)
}

spec fn is_frame_name(name: Str) -> Bool {
  any number: Int { number >= 0 and name == frame_name(number) }
}

fn frame_name(number: Int) -> Text { "frame-{number.zero_pad(4)}.ppm" }

// So a frame is never saved over another of the run's files.
pub proof fn frame_names_differ(first: Int, second: Int) {
  claim frame_name(first) != "best.ppm" and frame_name(first) != "water.csv"
  claim if frame_name(first) == frame_name(second) { first == second }
}

pub fn save_frame(locked: LockedFolder, number: Int, scene: Scene, look: Look) {
  claim before Folder.save(into, name, file, _, _) {
    identical(into, locked.folder)
      and name == frame_name(number)
      and picture.depicts(file, scene.stone, look)
  }

  claim if succeeds { Folder.save returned _ }
  claim never uses files except [save_picture]

  save_picture(locked, frame_name(number), scene.stone, look)
}

pub fn save_best(locked: LockedFolder, scene: Scene, look: Look) {
  claim before Folder.save(into, name, file, _, _) {
    identical(into, locked.folder)
      and name == "best.ppm"
      and picture.depicts(file, scene.stone, look)
  }

  claim if succeeds { Folder.save returned _ }
  claim never uses files except [save_picture]

  save_picture(locked, "best.ppm", scene.stone, look)
}

fn save_picture(locked: LockedFolder, name: Str, stone: Stone, look: Look) {
  claim before Folder.save(into, saved_name, file, _, _) {
    identical(into, locked.folder) and saved_name == name and picture.depicts(file, stone, look)
  }

  claim if succeeds { Folder.save returned _ }
  claim never uses files except [Folder.save]

  locked.folder.save(name, picture.ppm(stone, look), durable: false)
}

pub fn save_table(locked: LockedFolder, rows: Str) {
  // So it can't replace a picture.
  claim before Folder.save(into, name, _, _, _) {
    identical(into, locked.folder) and name == "water.csv"
  }

  claim never uses files except [Folder.save]

  locked.folder.save("water.csv", rows, durable: false)
}
