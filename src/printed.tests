// The proofs end where printing begins, so these tests run the real main on generated days, and
// judge what it prints by the rules and by the slow model.
import server/scenarios { run_command }
import ./day { Day, Limits, Slot }
import ./model { Figures }
import ./page {
  Row, find_summary_cells, is_lunch_line, is_percentage, is_rounded, read_rows, read_template,
  summary_cells, timed_lines,
}
import ./rules
import ./samples { Sketch, clock, file_text, grid_times, large_day, limits_text, random_limits }
import ./tool { with_tool }

fn expect_rules_kept(day: Day, page: Str) {
  rows = read_rows(day, page)
  slots = rows.map(row => row.slot)
  for visit, visit_type in day.visits {
    expect slots.count(slot => slot.visit == visit) == visit_type.count
  }

  expect rows.filter(row => row.is_pinned).map(row => row.slot)
    == day.pins.sorted_by(pin => pin.start)

  // The starts can all be booked, and are in order, with none twice.
  starts = slots.map(slot => Int(slot.start))
  expect starts == grid_times(day.hours).filter(time => starts.has(time))

  // Lunch has a row of its own, between the morning's and the afternoon's.
  timed = timed_lines(page)
  expect timed.is_sorted()
  expect timed.first_where(line => is_lunch_line(line)).map(line => Text(line))
    == day.hours.lunch.map(lunch => "{clock(lunch.from)}  -- lunch --")
}

test "the printed template keeps every rule" (sketch: Sketch) with scenarios {
  (day, starting) = sketch.day_and_template()
  with_tool(() => {
    outcome = run_command("-", input: file_text(day, starting))
    expect outcome.exit_code == 0 and outcome.stderr == ""
    expect_rules_kept(day, outcome.stdout)
    if not starting.is_empty() {
      costs = summary_cells(outcome.stdout, "Expected cost").filter_map(cell => cell.to_float())
      expect costs.size == 2 and costs[0] <= costs[1]
    }
  })
}

// What the model says of a template that has a column in the summary.
data Column { figures: Figures, minutes_over: List<Int>, points_over: Int }

fn Column.new(limits: Limits, slots: [Slot], take figures: Figures) -> Column {
  minutes_over = figures.minutes_over(limits, slots)
  points_over = figures.points_over(limits)
  Column { figures, minutes_over, points_over }
}

fn Column.excess(self) -> (Int, Int) { (@minutes_over.sum(), @points_over) }

fn has_wait_limit(limits: Limits) -> Bool { limits.wait is not none or limits.by_visit.size > 0 }

fn expect_true_rows(limits: Limits, rows: [Row], own: Column) {
  for at, row in rows {
    expect is_rounded(row.cells[0], own.figures.average_wait(at), 1)
    expect row.cells[1].to_int() is some(median) and own.figures.is_shortest_wait(at, median, 0.5)
    expect row.cells[2].to_int() is some(most) and own.figures.is_shortest_wait(at, most, 0.9)

    limit = model.wait_limit(limits, row.slot.visit).map(minutes => "{minutes}") else "-"
    marked = if own.minutes_over[at] > 0 { "{limit} missed" } else { limit }
    expect row.cells[3..].join(" ") == if has_wait_limit(limits) { marked } else { "" }
  }
}

fn expected_verdicts(is_given: Bool, excesses: [Int]) -> List<Text>? {
  if not is_given { return none }
  excesses.map(excess => if excess == 0 { "kept" } else { "missed" })
}

fn expect_true_summary(day: Day, limits: Limits, page: Str, columns: [Column]) {
  closing = clock(day.hours.open.until)
  expect summary_cells(page, "Expected cost").size == columns.size
  for at, column in columns {
    figures = column.figures
    chance = summary_cells(page, "Chance of finishing after {closing}")[at]
    expect is_percentage(chance, figures.late_chance)
    expect is_rounded(summary_cells(page, "Expected cost")[at], figures.cost(day.costs), 2)

    minutes: List<(Text, F64)> = [
      ("Expected waiting, all patients", figures.waiting),
      ("Expected idle chair time", figures.idle),
      ("Expected overtime in lunch", figures.in_lunch),
      ("Expected overtime after {closing}", figures.after_close),
    ]
    for (label, exact) in minutes { expect is_rounded(summary_cells(page, label)[at], exact, 1) }
  }

  expect find_summary_cells(page, "Wait limits")
    == expected_verdicts(has_wait_limit(limits), columns.map(column => column.minutes_over.sum()))
  expect find_summary_cells(page, "Late limit")
    == expected_verdicts(limits.late is not none, columns.map(column => column.points_over))
}

fn expect_no_worse(day: Day, own: Column, other: Column) {
  expect own.excess() <= other.excess()
  if own.excess() == other.excess() {
    expect own.figures.cost(day.costs) <= other.figures.cost(day.costs) + 1.0e-8
  }
}

// Runs the program, reads the template off its page, and compares all else with the model.
fn expect_true_report(day: Day, limits: Limits, starting: [Slot], play: fn([Slot]) -> Figures) {
  outcome = run_command("-", input: file_text(day, starting) + limits_text(day, limits))
  page = outcome.stdout
  expect_rules_kept(day, page)

  var templates: List<List<Slot>> = [read_template(day, page)]
  expect rules.find_breach(day, templates[0]) is none
  if not starting.is_empty() { templates.push(starting) }
  if limits != Limits {} {
    templates.push(read_template(day, run_command("-", input: file_text(day, [])).stdout))
  }

  columns = templates.map(slots => Column(limits, slots, play(slots)))
  own = columns[0]
  expect_true_rows(limits, read_rows(day, page), own)
  expect_true_summary(day, limits, page, columns)
  for other in columns { expect_no_worse(day, own, other) }

  (minutes, points) = own.excess()
  expect outcome.exit_code == if minutes > 0 or points > 0 { 4 } else { 0 }
  expect outcome.stderr.contains("wait limit") == (minutes > 0)
  expect outcome.stderr.contains("late limit") == (points > 0)
}

fn expect_true_on_small_day(sketch: Sketch, is_given: Bool, limits_for: fn(Day) -> Limits) {
  (day, template) = sketch.day_and_template()
  starting: List<Slot> = if is_given { template } else { [] }
  limits = limits_for(day)
  with_tool(() => expect_true_report(day, limits, starting, slots => model.play_out(day, slots)))
}

// Every slot is pinned, which spares the search.
fn expect_true_on_large_day(seed: u32, limits_for: fn(Day) -> Limits) {
  (unpinned_day, template) = large_day(seed, most: 24)
  day = Day { ..unpinned_day, pins: template }
  limits = limits_for(day)
  with_tool(() => expect_true_report(day, limits, template, slots => model.play_merged(day, slots)))
}

test "every printed figure agrees with playing out the printed template" (
  sketch: Sketch,
  is_given: Bool,
) with scenarios {
  expect_true_on_small_day(sketch, is_given, _ => Limits {})
}

test "every printed figure agrees with the model on days of a real size" (seed: u32)
    with scenarios {
  expect_true_on_large_day(seed, _ => Limits {})
}

test "what's printed about limits agrees with playing out each template" (
  sketch: Sketch,
  is_given: Bool,
  seed: u32,
) with scenarios {
  expect_true_on_small_day(sketch, is_given, day => random_limits(seed, day))
}

test "what's printed about limits agrees with the model on days of a real size" (seed: u32)
    with scenarios {
  expect_true_on_large_day(seed, day => random_limits(seed, day))
}
