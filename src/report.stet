// Words the results, and the reasons for refusing a day, for the front desk.
import unicode
import ./day { Day, Limits, Slot, clock_text }
import ./day_file { Snap }
import ./forecast { Wait }
import ./layout { Obstacle }
import ./rules { Breach }
import ./score { is_gain, is_no_worse, keeps_late_limit, keeps_wait_limits, minutes_over, score }
import ./search { Plan }

fn breach_text(day: Day, breach: Breach) -> Text {
  match breach {
    :closed(time) => "{clock_text(time)} is outside the day's hours"
    :during_lunch(time) => "{clock_text(time)} is during lunch"
    :off_grid(time) => {
      opening = clock_text(day.hours.open.from)
      "{clock_text(time)} isn't on the {day.hours.grid}-minute grid from {opening}"
    }
    :shared_start(time) => "counting pins, it has more than one slot at {clock_text(time)}"
    :out_of_order(time) => "the slot at {clock_text(time)} is earlier than the one before it"
    :unknown_visit(time) => "the slot at {clock_text(time)} has no visit type"
    :wrong_count(visit, found) => {
      visit_type = day.visits[visit]
      "counting pins, it has {found} of \"{visit_type.name}\", whose count is {visit_type.count}"
    }
    :missing_pin(time) => "it doesn't keep the pin at {clock_text(time)}"
  }
}

pub fn obstacle_text(day: Day, obstacle: Obstacle) -> Text {
  match obstacle {
    :unbookable_pin(breach) => "a pin can't be kept: {breach_text(day, breach)}"
    :pins_collide(time) => "there are two pins at {clock_text(time)}"
    :too_many_pins(visit, pinned) => {
      visit_type = day.visits[visit]
      pins = pinned.with_noun("pin", "pins")
      "\"{visit_type.name}\" has {pins}, but its count is {visit_type.count}"
    }
    :too_many_visits(requested, room) => {
      "the counts add up to {requested}, but the grid has room for {room}"
    }
  }
}

pub fn left_out_text(day: Day, breach: Breach) -> Text {
  "the starting template was left out: {breach_text(day, breach)}"
}

pub fn snap_text(snap: Snap) -> Text {
  (typed, start) = (clock_text(snap.typed), clock_text(snap.start))
  "line {snap.line}: {typed} was moved to {start}, the nearest time on the grid"
}

// A chance is only printed as 0% or 100% if it's that to within rounding error.
fn percent_text(chance: F64) -> Text {
  if 0.0 < chance < 0.001 { return "<0.1%" }
  if 0.999 < chance < 1.0 - forecast.rounding_error { return ">99.9%" }
  "{(100.0 * chance).to_fixed(1)}%"
}

fn slot_row(day: Day, slot: Slot, wait: Wait) -> List<Text> {
  name = day.visits[slot.visit].name
  [
    clock_text(slot.start),
    if day.pins.has(slot) { "{name} (pinned)" } else { name },
    wait.average.to_fixed(1),
    "{wait.median}",
    "{wait.nine_in_ten}",
  ]
}

fn limit_cells(limits: Limits, slot: Slot, wait: Wait) -> List<Text> {
  limit = limits.wait_for(slot.visit) else return ["-"]
  if minutes_over(limits, slot, wait) > 0 { ["{limit}", "missed"] } else { ["{limit}"] }
}

fn template_table(day: Day, limits: Limits, slots: [Slot]) -> Text {
  waits = forecast.forecast(day, slots).waits
  var header: List<Text> = [
    "Start", "Visit", "Average wait", "Half wait at most", "9 in 10 at most",
  ]
  var rows = List.filled_by(slots.size, at => slot_row(day, slots[at], waits[at]))
  if limits.has_wait() {
    header.push("Wait limit")
    for at, slot in slots { rows[at] += limit_cells(limits, slot, waits[at]) }
  }

  if day.hours.lunch is some(lunch) {
    morning_count = slots.count(slot => slot.start < lunch.from)
    rows.insert(morning_count, [clock_text(lunch.from), "-- lunch --"])
  }

  rows.insert(0, header)
  unicode.format_table(rows, [:left, :left, :right, :right, :right, :right, :left])
}

fn verdict(excess: Size) -> Text {
  if excess == 0 { "kept" } else { "missed" }
}

// Says whether the template keeps each kind of limit that's given.
fn verdicts(day: Day, limits: Limits, slots: [Slot]) -> List<(Text, Text)> {
  spec outlook = forecast.forecast(day, slots)
  claim result.size == Int(limits.has_wait()) + Int(limits.late is not none)
  claim if limits.has_wait() {
    result[0].0 == "Wait limits"
      and (result[0].1 == "kept") == keeps_wait_limits(limits, slots, outlook.waits)
  }

  claim if limits.late is not none {
    last = result[result.size - 1]
    last.0 == "Late limit" and (last.1 == "kept") == keeps_late_limit(limits, outlook.late_chance)
  }

  scored = score(day, limits, slots)
  var rows = List<(Text, Text)>()
  if limits.has_wait() { rows.push(("Wait limits", verdict(scored.wait_excess))) }
  if limits.late is not none { rows.push(("Late limit", verdict(scored.late_excess))) }
  rows
}

// The day's figures, each with its label.
fn summary(day: Day, limits: Limits, slots: [Slot]) -> List<(Text, Text)> {
  outlook = forecast.forecast(day, slots)
  totals = outlook.totals
  closing = clock_text(day.hours.open.until)
  figures: List<(Text, Text)> = [
    ("Chance of finishing after {closing}", percent_text(outlook.late_chance)),
    ("Expected waiting, all patients", totals.waiting.to_fixed(1)),
    ("Expected idle chair time", totals.idle.to_fixed(1)),
    ("Expected overtime in lunch", totals.in_lunch.to_fixed(1)),
    ("Expected overtime after {closing}", totals.after_close.to_fixed(1)),
    ("Expected cost", totals.cost(day.costs).to_fixed(2)),
  ]
  figures + verdicts(day, limits, slots)
}

// A starting template gets a column of its own, and so does the template without limits.
fn summary_table(day: Day, limits: Limits, plan: Plan, starting: List<Slot>?) -> Text {
  var columns: List<(Text, List<Slot>)> = [("This template", plan.slots)]
  if starting is some(given) { columns.push(("Starting template", given)) }

  if limits.has_any() { columns.push(("Without limits", plan.without_limits)) }

  var rows = List<List<Text>>()
  for (_, slots) in columns {
    for at, (label, figure) in summary(day, limits, slots) {
      if at == rows.size { rows.push([label]) }
      rows[at].push(figure)
    }
  }

  if columns.size > 1 { rows.insert(0, [""] + columns.map(column => column.0)) }
  unicode.format_table(rows, [:left, :right, :right, :right])
}

pub fn template_text(day: Day, limits: Limits, plan: Plan, starting: List<Slot>?) -> Text {
  // Whatever finds the template, one that breaks a rule is never printed.
  proved require rules.is_valid(day, plan.slots)
  proved require if starting is some(given) {
    rules.is_valid(day, given)
      and is_no_worse(score(day, limits, plan.slots), score(day, limits, given))
  }

  proved require not is_gain(
    score(day, limits, plan.slots),
    score(day, limits, plan.without_limits),
  )

  sections: List<Text> = [
    template_table(day, limits, plan.slots),
    summary_table(day, limits, plan, starting),
    "Waits and other lengths are in minutes.\n",
  ]
  sections.join("\n")
}

fn wait_limit_text(day: Day, limits: Limits, visit: Size) -> Text {
  minutes = limits.wait_for(visit) else panic("only a slot that has a limit can miss it")
  text = "the wait limit of {minutes.with_noun("minute", "minutes")}"
  is_own = limits.by_visit.any(limit => limit.visit == visit)
  if is_own { "{text} for \"{day.visits[visit].name}\"" } else { text }
}

// The search is local, so this mustn't say that no template could keep the limits.
pub fn missed_text(day: Day, limits: Limits, slots: [Slot]) -> Text {
  waits = forecast.forecast(day, slots).waits
  var missed = List<Text>()
  for at, slot in slots {
    if minutes_over(limits, slot, waits[at]) > 0 {
      missed.push_unique(wait_limit_text(day, limits, slot.visit))
    }
  }

  if score(day, limits, slots).late_excess > 0 { missed.push("the late limit") }
  "no template was found to keep every limit. This one misses {missed.join(" and ")}"
}

expect [0.0, 0.0002, 0.375, 0.9998, 1.0].map(chance => percent_text(chance))
  == ["0.0%", "<0.1%", "37.5%", ">99.9%", "100.0%"]

expect [0.00099, 0.001, 0.999, 0.99901].map(chance => percent_text(chance))
  == ["<0.1%", "0.1%", "99.9%", ">99.9%"]
