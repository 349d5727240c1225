// The command. It puts a run's steps in order, and has the claims that span the whole program.
import cli
import io { Folder }
import ./brush
import ./failure { Failure }
import ./input { read_script }
import ./options { Options }
import ./output { Destination }
import ./plain_run { save_plain_run }
import ./stone { Stone }
import ./title_run { plan_title, save_title }

// Only a bristle's touch puts water on the stone.
claim never uses Stone.pour except [brush.touch]

// Files are removed and saved only under these functions' claims.
claim never uses files except [
  files.read,
  Destination.new,
  Destination.take_over,
  save_plain_run,
  save_title,
]

// The folder isn't made or changed until a script that can write has been accepted.
claim before Destination.take_over(_, _) {
  any read_script(_) returned writing { writing.can_write() }
}

claim before save_plain_run(writing, _, _, _, _) { read_script returned _ and writing.can_write() }
claim before save_title(writing, _, _, _, _) { read_script returned _ and writing.can_write() }

fn run(options: Options) {
  claim if not options.replace { Folder.remove never called }

  // All that's saved or removed is in one open folder, whatever becomes of its name.
  claim output.lock_folder.calls.size <= 1
  claim before Folder.save(folder, _, _, _, _) { output.lock_folder(folder) returned _ }
  claim before Folder.remove(folder, _, _) { output.lock_folder(folder) returned _ }

  // A title is planned as she asked, and before the folder is made or changed.
  claim before Destination.take_over(_, _) {
    options.title_parts() is none or plan_title returned _
  }

  claim if succeeds {
    (save_title returned _) == (options.title_parts() is not none)
  }

  claim before save_title(writing, plan, _, _, _) {
    plan.timeline.fits(writing, options.last_step())
      and options.title_parts() is some(parts)
      and plan.has(parts)
  }

  // Every picture is a matte if she asked for that, and otherwise none is.
  claim before output.save_picture(_, _, _, look) { (look is :matte) == options.matte }

  destination = Destination.new(options.folder.path(), options.script.path())
  writing = read_script(options.script.path())
  last = options.last_step()
  planned = options.title_parts().map(parts => plan_title(writing, parts, options.fps, last))
  report = {
    folder = destination.take_over(options.replace)
    match planned {
      some(plan) => save_title(writing, plan, options.fps, folder, options.look())
      none => save_plain_run(writing, options.fps, last, folder, options.look())
    }
  } catch io.Error(e) {
    fail Failure.write_failed("{e}")
  }

  Console.print(report)
}

fn main() -> u8 {
  options = cli.read<Options>("water-writing") catch e { return cli.report(e) }
  run(options) catch failure { return failure.report() }
  0
}
