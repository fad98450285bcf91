// spacing FILE
//
// Reads a day file, and prints a template for the day with a forecast of how it will run.
import cli
import io
import system
import unix { Stderr }
import ./day { Day, Limits, Slot }
import ./day_file
import ./layout
import ./report
import ./rules { is_valid }
import ./score { keeps_every_limit, score }
import ./search
import ./starting { check_starting }

// Spaces a day's appointments to cut waiting, idle chair time and overtime.
data Options {
  file: cli.FileOrDash,  // the day's hours, costs and visit types, or - for standard input
}

Options is cli.Cli { file as "FILE" }

// The ways that a run can fail. Each one holds the message for the user.
type Failure = bad_day(Text) | read_failed(Text) | write_failed(Text) | limit_missed(Text)

fn read_text(file: cli.FileOrDash) -> Text {
  bytes = io.reader_or_stdin(file.path()).read_all() catch e { fail Failure.read_failed("{e}") }
  bytes.into_text() else fail Failure.bad_day("the file has to be plain text, saved as UTF-8")
}

fn check_limits(day: Day, limits: Limits, slots: [Slot]) {
  claim succeeds == keeps_every_limit(day, limits, slots)

  if not score(day, limits, slots).keeps_limits() {
    fail Failure.limit_missed(report.missed_text(day, limits, slots))
  }
}

// Prints the message on standard error, with any control characters escaped, and returns whether
// it was written.
fn warn(message: Str) -> Bool {
  Stderr.write("spacing: {system.unquoted_line(message)}\n") is :done
}

fn tell_move(moved: day_file.MovedStart) -> Bool {
  claim Stderr.write.calls.size == 1

  warn(report.moved_text(moved))
}

fn run(options: Options) {
  // The starting template isn't used until each of its moves has been told.
  claim before search.plan(_, given) {
    last day_file.parse returned file
      and given
        == if file.starting is some(slots) and is_valid(file.day, slots) { slots } else { none }
      and every moved in file.moved { tell_move(moved) returned _ }
  }

  claim if Stderr.write returned :failed(_) { fails :write_failed(_) }

  text = read_text(options.file)
  day_file.DayFile { day, starting: given, moved, limits } = day_file.parse(text) catch e {
    fail Failure.bad_day(if e.line is some(line) { "line {line}: {e.message}" } else { e.message })
  }

  if layout.find_obstacle(day) is some(obstacle) {
    fail Failure.bad_day(report.obstacle_text(day, obstacle))
  }

  starting = check_starting(day, given)
  var is_warning_lost = false
  for start in moved {
    invariant if Stderr.write returned :failed(_) { is_warning_lost }

    if not tell_move(start) { is_warning_lost = true }
  }

  if starting is :left_out(breach) {
    reason = report.breach_text(day, breach)
    if not warn("the starting template was left out: {reason}") { is_warning_lost = true }
  }

  plan = search.plan(day, starting.usable(), limits)
  io.write_stdout(report.template_text(day, limits, plan, starting.usable())) catch e {
    fail Failure.write_failed("the output is incomplete: {e.text()}")
  }

  if is_warning_lost { fail Failure.write_failed("a warning couldn't be written") }
  check_limits(day, limits, plan.slots)
}

// Prints the message on standard error, with any control characters escaped, and returns the code.
fn report_error(exit_code: u8, message: Str) -> u8 {
  io.report(exit_code, "spacing: {system.unquoted_line(message)}")
}

fn main() -> u8 {
  // A template that misses a limit is never reported with exit code 0.
  claim after report.template_text(day, limits, plan, _) returned _ {
    result != 0 or keeps_every_limit(day, limits, plan.slots)
  }

  // No warning is lost without exit code 3. The log hides its failures, so it's only for errors.
  claim if Stderr.write returned :failed(_) { result == 3 }
  claim after Log.line(_) returned _ { result != 0 }

  options = cli.read<Options>("spacing") catch e { return cli.report(e) }
  run(options) catch failure {
    return match failure {
      :bad_day(message) => report_error(1, message)
      :read_failed(message) => report_error(2, message)
      :write_failed(message) => report_error(3, message)
      :limit_missed(message) => report_error(4, message)
    }
  }

  0
}
