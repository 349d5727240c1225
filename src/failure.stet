// The ways that a run can fail, and the exit code of each.
import io
import system

// Each case holds the message for the user.
pub type Failure = bad_script(Text) | read_failed(Text) | write_failed(Text) | folder_refused(Text)

// Prints the message, and returns the exit code.
pub fn Failure.report(self) -> u8 {
  match self {
    :bad_script(message) => report_error(1, message)
    :read_failed(message) => report_error(2, message)
    :write_failed(message) => report_error(3, message)
    :folder_refused(message) => report_error(2, message)
  }
}

fn report_error(exit_code: u8, message: Str) -> u8 {
  io.report(exit_code, "water-writing: {system.unquoted_line(message)}")
}
