// Writes warnings and errors to standard error. They look alike, but take different routes. A lost
// warning has to change the exit code, so it goes by `Stderr`, which says whether it was written.
// An error has its exit code already, so it goes by the log, which hides its failures.
import io
import system
import unix { Stderr }
import ./day { Day }
import ./day_file { Snap }
import ./report
import ./starting { Starting }

// Escapes any control characters, since a message can quote the file.
fn message_line(message: Str) -> LogLine { "spacing: {system.unquoted_line(message)}" }

// Returns the exit code that it's given.
pub fn report_error(exit_code: u8, message: Str) -> u8 {
  io.report(exit_code, message_line(message))
}

// Returns whether the warning was written.
fn warn(message: Str) -> Bool { Stderr.write("{message_line(message)}\n") is :done }

// This is a function of its own so that claims can say which start was told. A call of `warn` would
// only show them its text.
fn warn_of_snap(snap: Snap) -> Bool {
  claim Stderr.write.calls.size == 1

  warn(report.snap_text(snap))
}

// Warns of each start that was snapped, and then of a starting template that was left out. Returns
// whether all of that was written.
pub fn write_warnings(day: Day, snaps: [Snap], starting: Starting) -> Bool {
  claim every snap in snaps { warn_of_snap(snap) returned _ }
  claim if Stderr.write returned :failed(_) { not result }

  var are_written = true
  for snap in snaps {
    if not warn_of_snap(snap) { are_written = false }
  }

  if starting is :left_out(breach) and not warn(report.left_out_text(day, breach)) { return false }
  are_written
}
