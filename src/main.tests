// Runs the real main, mostly on variants of one day that can be worked out by hand. Generated days
// are judged in printed.tests, and the owner's examples are in the *_cases.tests files.
import random
import system { FakeEnv, FakeLog, FakeStdin, FakeStdout }
import unix { FakeStderr }
import server/scenarios { CommandResult, run_command }
import ./day { Hours }
import ./samples { Sketch, clock, file_text, limits_text, random_limits }
import ./tool { expect_run, refusal, with_tool }

// Every visit is pinned, so the figures can be worked out by hand.
const pinned_day = """
  hours 11:00-14:00
  lunch 12:00-13:00
  grid 10
  waiting-cost 1
  idle-cost 2
  overtime-cost 4
  visit checkup
    count 2
    lengths 20:1 40:1
  visit filling
    count 1
    no-show 25%
    lengths 50:1 70:1
  pin 13:00 filling
  pin 11:00 checkup
  pin 11:30 checkup
  """

const pinned_report = """
  Start  Visit             Average wait  Half wait at most  9 in 10 at most
  11:00  checkup (pinned)           0.0                  0                0
  11:30  checkup (pinned)           5.0                  0               10
  12:00  -- lunch --
  13:00  filling (pinned)           0.0                  0                0

  Chance of finishing after 14:00  37.5%
  Expected waiting, all patients     5.0
  Expected idle chair time           7.5
  Expected overtime in lunch         7.5
  Expected overtime after 14:00      3.8
  Expected cost                    65.00

  Waits and other lengths are in minutes.

  """

fn run_edited(before: Str, after: Str) -> CommandResult {
  run_command("-", input: pinned_day.replace(before, after))
}

test "a day is read from a file or from standard input" with scenarios {
  expect_run(pinned_day, CommandResult { stdout: pinned_report })
}

// The first checkup takes 20, 40 or 60 minutes, so the second patient waits 0, 10 or 30.
test "a row has the average wait, the median and the wait on nine days in ten" with scenarios {
  with_tool(() => {
    expect run_edited("20:1 40:1", "20:1 40:6 60:3").stdout.lines()[2]
      == "11:30  checkup (pinned)          15.0                 10               30"
  })
}

test "a wrong command line or a missing file exits with 2" with scenarios {
  with_tool(() => {
    expect run_command("x")
      == CommandResult { exit_code: 2, stderr: "spacing: \"x\": no such file or folder\n" }
    expect run_command("").exit_code == 2
    expect run_command("--help").stdout.contains("usage")
  })
}

test "a mistake in the file exits with 1" with scenarios {
  with_tool(() => {
    expect run_edited("25%", "0.25")
      == refusal("line 12: no-show: expected a percentage from 0% to 100%, with its % sign")
    expect run_command("-", input: "") == refusal("there's no hours line")
    scenarios.write_file("binary", [u8(0xff), 0xfe])
    expect run_command("binary") == refusal("the file has to be plain text, saved as UTF-8")
  })
}

test "a day that can't be booked exits with 1" with scenarios {
  with_tool(() => {
    expect run_edited("11:30", "12:30") == refusal("a pin can't be kept: 12:30 is during lunch")
    expect run_edited("11:30", "14:00")
      == refusal("a pin can't be kept: 14:00 is outside the day's hours")
    expect run_edited("11:30", "11:35")
      == refusal("a pin can't be kept: 11:35 isn't on the 10-minute grid from 11:00")
    expect run_edited("11:30", "11:00") == refusal("there are two pins at 11:00")
    expect run_edited("count 2", "count 1") == refusal("\"checkup\" has 2 pins, but its count is 1")
    expect run_edited("count 2", "count 12")
      == refusal("the counts add up to 13, but the grid has room for 12")
  })
}

fn run_with_starting(slots: Str) -> CommandResult {
  run_edited("pin 11:00 checkup\npin 11:30 checkup", slots)
}

// With the checkups 20 minutes apart, the second ends at 11:40, 12:00, 12:00 or 12:20.
const compared_report = """
  Start  Visit             Average wait  Half wait at most  9 in 10 at most
  11:00  checkup                    0.0                  0                0
  11:20  checkup                   10.0                  0               20
  12:00  -- lunch --
  13:00  filling (pinned)           0.0                  0                0

                                   This template  Starting template
  Chance of finishing after 14:00          37.5%              37.5%
  Expected waiting, all patients            10.0                5.0
  Expected idle chair time                   5.0                7.5
  Expected overtime in lunch                 5.0                7.5
  Expected overtime after 14:00              3.8                3.8
  Expected cost                            55.00              65.00

  Waits and other lengths are in minutes.

  """

test "a valid starting template is improved, and shown for comparison" with scenarios {
  with_tool(() => {
    expect run_with_starting("slot 11:30 checkup\nslot 11:00 checkup")
      == CommandResult { stdout: compared_report }
  })
}

test "an invalid starting template is left out with a warning" with scenarios {
  (slots, reason) = each(
    ("slot 11:00 checkup", "counting pins, it has 1 of \"checkup\", whose count is 2"),
    ("slot 11:00 checkup\nslot 12:50 checkup", "12:50 is during lunch"),
    ("slot 11:00 checkup\nslot 13:00 checkup", "counting pins, it has more than one slot at 13:00"),
  )
  with_tool(() => {
    expect run_with_starting(slots) == CommandResult {
      stdout: run_with_starting("").stdout,
      stderr: "spacing: the starting template was left out: {reason}\n",
    }
  })
}

fn snap_warning(line: Int, typed: Str, start: Str) -> Text {
  "spacing: line {line}: {typed} was moved to {start}, the nearest time on the grid\n"
}

test "a snap to a time that's taken is told, and the template is left out" with scenarios {
  (typed, start, reason) = each(
    ("11:03", "11:00", "counting pins, it has more than one slot at 11:00"),
    ("13:03", "13:00", "counting pins, it has more than one slot at 13:00"),
  )
  with_tool(() => {
    expect run_with_starting("slot 11:00 checkup\nslot {typed} checkup") == CommandResult {
      stdout: run_with_starting("").stdout,
      stderr: snap_warning(16, typed, start)
        + "spacing: the starting template was left out: {reason}\n",
    }
  })
}

test "a start just before lunch or closing snaps earlier, and the template is kept" with scenarios {
  (typed, start) = each(("11:58", "11:50"), ("13:58", "13:50"))
  with_tool(() => {
    expect run_with_starting("slot 11:00 checkup\nslot {typed} checkup") == CommandResult {
      stdout: run_with_starting("slot 11:00 checkup\nslot {start} checkup").stdout,
      stderr: snap_warning(16, typed, start),
    }
  })
}

test "a start that's snapped onto a pin of its own type is that pin" with scenarios {
  with_tool(() => {
    expect run_with_starting("slot 11:00 checkup\nslot 11:30 checkup\nslot 13:05 filling")
      == CommandResult { stdout: compared_report, stderr: snap_warning(17, "13:05", "13:00") }
  })
}

test "a pin isn't snapped, even if a slot line repeats it" with scenarios {
  with_tool(() => {
    expect run_with_starting("slot 11:00 checkup\nslot 11:35 checkup\npin 11:35 checkup")
      == refusal("a pin can't be kept: 11:35 isn't on the 10-minute grid from 11:00")
  })
}

test "a start whose nearest grid time is after midnight snaps earlier" with scenarios {
  day = "hours 23:00-24:00\ngrid 35\nwaiting-cost 1\nidle-cost 1\nvisit a\ncount 1\nlengths 5:1"
  with_tool(() => {
    expect run_command("-", input: "{day}\nslot 23:59 a") == CommandResult {
      stdout: run_command("-", input: "{day}\nslot 23:35 a").stdout,
      stderr: snap_warning(8, "23:59", "23:35"),
    }
  })
}

// Snaps a start by hand, by trying every time that can be booked.
fn retyped(hours: Hours, typed: Int) -> Int {
  if typed < hours.open.from or typed >= hours.open.until { return typed }
  if hours.lunch is some(lunch) and lunch.from <= typed < lunch.until { return typed }

  samples.grid_times(hours).min_by(time => ((time - typed).abs(), time)) else typed
}

// Some starts stay, some are a little off, and some go as far as a neighbor, lunch or closing.
test "a file gives what it would with its starts retyped, and tells of each that differs" (
  sketch: Sketch,
  seed: u32,
) with scenarios {
  (day, template) = sketch.day_and_template()
  var rng = random.new(seed), notes = ""
  var as_typed = file_text(day, []) + limits_text(day, random_limits(seed, day))
  var by_hand = copy as_typed
  for slot in rng.sample(template, template.size) {
    reach = [0, day.hours.grid / 2, day.hours.grid][rng.below(3)]
    typed = (slot.start + rng.between(-reach, reach)).clamp(0, 24 * 60)
    start = retyped(day.hours, typed)
    as_typed.add("slot {clock(typed)} {day.visits[slot.visit].name}\n")
    by_hand.add("slot {clock(start)} {day.visits[slot.visit].name}\n")
    if start != typed {
      notes.add(snap_warning(as_typed.lines().size, clock(typed), clock(start)))
    }
  }

  with_tool(() => {
    expected = run_command("-", input: by_hand)
    expect not expected.stderr.contains("was moved")
    expect run_command("-", input: as_typed)
      == CommandResult { ..expected, stderr: notes + expected.stderr }
  })
}

// Three checkups are over the general limit, and the filling is within its own.
test "each limit that's missed is named once" with scenarios {
  more = """
    pin 11:40 checkup
    pin 13:10 checkup
    pin 13:20 quick look
    visit quick look
    count 1
    lengths 5:1
    wait-limit 1
    wait-limit 20 quick look
    wait-limit 0 filling
    late-limit 30%
    """
  with_tool(() => {
    expect run_command("-", input: "{pinned_day.replace("count 2", "count 4")}\n{more}").stderr
      == "spacing: no template was found to keep every limit. This one misses the wait limit of "
        + "1 minute and the wait limit of 20 minutes for \"quick look\" and the late limit\n"
  })
}

test "a limit for a visit type that doesn't exist exits with 1" with scenarios {
  with_tool(() => {
    expect run_command("-", input: "{pinned_day}\nwait-limit 10 crown")
      == refusal("line 17: there's no visit type \"crown\"")
  })
}

test "the largest and smallest values that a file allows are planned" with scenarios {
  cost = each("0", "1000000000000")
  no_show = each("0%", "100%")
  lengths = each("1:1", "1440:1", "10:1000000000000 1440:0.{"0".repeat(320)}1")
  input = """
    hours 00:00-24:00
    grid 240
    waiting-cost {cost}
    idle-cost {cost}
    visit long
    count 3
    no-show {no_show}
    lengths {lengths}
    """
  with_tool(() => {
    outcome = run_command("-", input: input)
    expect outcome.exit_code == 0 and outcome.stderr == ""
    expect outcome.stdout.lines().count(line => line.contains("  long  ")) == 3

    loosest = run_command("-", input: "{input}\nlate-limit 100%\nwait-limit 1440 long")
    tightest = run_command("-", input: "{input}\nlate-limit 0%\nwait-limit 0")
    takes_all_day = no_show == "0%" and lengths == "1440:1"
    for limited in [loosest, tightest] {
      expect limited.exit_code == if takes_all_day { 4 } else { 0 }
      expect limited.stdout.lines().count(line => line.contains("  long  ")) == 3
    }
  })
}

// Changes one byte of a valid file, or truncates the file there.
test "a damaged file is planned or refused, with no crash" (position: u16, new_byte: u8?)
    with scenarios {
  var input = copy "{pinned_day}\nslot 11:00 checkup # A note".bytes
  index = Int(position) % input.size
  if new_byte is some(byte) { input[index] = byte } else { input.truncate(index) }
  with_tool(() => {
    scenarios.write_file("damaged", input)
    outcome = run_command("damaged")
    expect (outcome.exit_code == 0 and outcome.stdout.contains("Expected cost"))
      or (outcome.exit_code == 1
        and outcome.stdout == ""
        and outcome.stderr.starts_with("spacing: "))
  })
}

test "output that nobody reads exits with 3, even if a limit is missed" with scenarios {
  limit = each("", "late-limit 0%")
  with_tool(() => {
    scenarios.write_file("day.txt", "{pinned_day}\n{limit}")
    process = scenarios.start_command("day.txt")
    process.close_output()
    expect process.wait_for_exit(1m) == 3
  })
}

// Returns the exit code and the report. A simulated machine's standard error can't be made to fail.
fn run_with_stderr(input: Str, is_broken: Bool) -> (u8, Text) {
  var output = FakeStdout.new()
  exit_code = with Env = FakeEnv { arguments: ["-"] },
      Stdin = FakeStdin.new(input),
      Stdout, Console = edit output,
      Stderr = FakeStderr { fails: is_broken },
      Log = FakeLog.new() {
    main()
  }

  (exit_code, output.out.utf8_lossy())
}

test "a warning that can't be written exits with 3 after the whole report, whatever the limits" {
  (slots, has_warning) = each(
    ("", false),
    ("slot 11:30 checkup", false),
    ("slot 11:35 checkup", true),
    ("slot 12:30 checkup", true),
    ("slot 11:45 checkup", true),
  )
  (limit, usual_code) = each(("", u8(0)), ("late-limit 0%", u8(4)))
  input = "{pinned_day}\n{slots}\n{limit}"
  (exit_code, page) = run_with_stderr(input, is_broken: false)
  expect exit_code == usual_code and page.ends_with("are in minutes.\n")
  expect run_with_stderr(input, is_broken: true) == (if has_warning { 3 } else { usual_code }, page)
}
