// Reads the script's file, and decides whether to accept it.
import io
import ./failure { Failure }
import ./script { Script }

// Accepts a script whose lines are right, if it has a stroke and a dip before its last point.
pub fn read_script(path: Path) -> Script {
  // A script whose lines are right is refused just when it can't write.
  claim every script.parse(_) returned writing { succeeds == writing.can_write() }

  text = io.read_text(path) catch e { fail Failure.read_failed("{e}") }
  writing = script.parse(text) catch e { fail Failure.bad_script("line {e.line}: {e.message}") }
  proof script.last_point_is_latest(writing)
  last_point =
    writing.strokes.last()?.last() else fail Failure.bad_script("the script has no stroke")
  if not writing.dips.any(dip => dip < last_point.time) {
    fail Failure.bad_script("the script has no dip before its last point, so the brush stays dry")
  }

  writing
}
