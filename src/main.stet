// spacing FILE
//
// Reads a day file, and prints a template for the day with a forecast of how it will run.
import cli
import io
import unix { Stderr }
import ./day { Day, Limits, Slot }
import ./day_file { DayFile }
import ./layout
import ./messages { report_error }
import ./report
import ./score { keeps_every_limit, score }
import ./search
import ./starting { check_starting, valid_or_none }

// Spaces a day's appointments to cut waiting, idle chair time and overtime.
data Options {
  file: cli.FileOrDash,  // the day's hours, costs and visit types, or - for standard input
}

Options is cli.Cli { file as "FILE" }

// The ways that a run can fail. Each one holds the message for the user.
type Failure = bad_day(Text) | read_failed(Text) | write_failed(Text) | limit_missed(Text)

fn read_text(file: cli.FileOrDash) -> Text {
  bytes = io.reader_or_stdin(file.path()).read_all() catch e { fail Failure.read_failed("{e}") }
  bytes.into_text() else fail Failure.bad_day("the file has to be plain text, saved as UTF-8")
}

// Refuses a file with a mistake, and a day that can't be booked.
fn read_day(path: cli.FileOrDash) -> DayFile {
  claim if succeeds { layout.can_be_booked(result.day) }

  text = read_text(path)
  file = day_file.parse(text) catch e {
    fail Failure.bad_day(if e.line is some(line) { "line {line}: {e.message}" } else { e.message })
  }

  if layout.find_obstacle(file.day) is some(obstacle) {
    fail Failure.bad_day(report.obstacle_text(file.day, obstacle))
  }

  file
}

fn check_limits(day: Day, limits: Limits, slots: [Slot]) {
  claim succeeds == keeps_every_limit(day, limits, slots)

  if not score(day, limits, slots).keeps_limits() {
    fail Failure.limit_missed(report.missed_text(day, limits, slots))
  }
}

fn run(options: Options) {
  // The search is given the starting template if that's valid, once each snap has been told.
  claim before search.plan(_, given) {
    last day_file.parse returned file
      and given == valid_or_none(file.day, file.starting)
      and every snap in file.snaps { messages.warn_of_snap(snap) returned _ }
  }

  claim if Stderr.write returned :failed(_) { fails :write_failed(_) }

  DayFile { day, starting: given, snaps, limits } = read_day(options.file)
  starting = check_starting(day, given)
  are_warnings_written = messages.write_warnings(day, snaps, starting)

  plan = search.plan(day, starting.usable(), limits)
  io.write_stdout(report.template_text(day, limits, plan, starting.usable())) catch e {
    fail Failure.write_failed("the output is incomplete: {e.text()}")
  }

  if not are_warnings_written { fail Failure.write_failed("a warning couldn't be written") }
  check_limits(day, limits, plan.slots)
}

fn main() -> u8 {
  // A template that misses a limit is never reported with exit code 0.
  claim after report.template_text(day, limits, plan, _) returned _ {
    result != 0 or keeps_every_limit(day, limits, plan.slots)
  }

  // No warning is lost without exit code 3, and only errors go to the log.
  claim if Stderr.write returned :failed(_) { result == 3 }
  claim after Log.line(_) returned _ { result != 0 }

  options = cli.read<Options>("spacing") catch e { return cli.report(e) }
  run(options) catch failure {
    return match failure {
      :bad_day(message) => report_error(1, message)
      :read_failed(message) => report_error(2, message)
      :write_failed(message) => report_error(3, message)
      :limit_missed(message) => report_error(4, message)
    }
  }

  0
}
