// Builds a day from its file. Each line is a keyword and its value, and README.md lists them.
part proofs/day_file

import unicode
import ./day {
  Bar, Chance, Costs, Day, Hours, Limits, Minutes, Slot, Span, Time, VisitLimit, VisitType,
  WaitLimit, Weight,
}
import ./grid { is_on_grid, snapped_start }
import ./text { cut_line, cut_word, plain_lines }
import ./values

// A slot line whose start was snapped to the grid.
pub data Snap { line: Int, typed: Time, start: Time }

// `starting` is the starting template, earliest first and with the pins in it. It may be invalid.
// `snaps` lists the starts in it that aren't as they were typed, in the order of the file.
pub data DayFile {
  day: Day,
  starting: List<Slot>?,
  snaps: List<Snap> = [],
  limits: Limits = Limits {},
}

// `line` is none if the mistake isn't on any one line.
pub data Mistake { line: Int?, message: Text }

// Unless overtime has a cost of its own, it costs this many times the larger of the other two.
const overtime_premium = 1.5

table Keyword   | word: Str {
  hours         | "hours"
  lunch         | "lunch"
  grid          | "grid"
  waiting_cost  | "waiting-cost"
  idle_cost     | "idle-cost"
  overtime_cost | "overtime-cost"
  visit         | "visit"
  count         | "count"
  no_show       | "no-show"
  lengths       | "lengths"
  pin           | "pin"
  slot          | "slot"
  late_limit    | "late-limit"
  wait_limit    | "wait-limit"
}

type VisitDraft {
  line: Int,
  name: Text,
  count: Size? = none,
  no_show: Chance? = none,
  weights: Map<Minutes, Weight> = Map(),
}

// A slot or a limit may come before its visit type, so its name is looked up at the end.
type SlotDraft { line: Int, start: Time, name: Text }
type LimitDraft { line: Int, minutes: WaitLimit, name: Text }

// What the lines have said so far.
type Draft {
  open: Span? = none,
  lunch: Span? = none,
  grid: Minutes? = none,
  waiting_cost: Weight? = none,
  idle_cost: Weight? = none,
  overtime_cost: Weight? = none,
  visits: List<VisitDraft> = [],
  pins: List<SlotDraft> = [],
  slots: List<SlotDraft> = [],
  late_limit: Chance? = none,
  wait_limit: WaitLimit? = none,
  visit_limits: List<LimitDraft> = [],
}

// A mistake on the line that's being read.
data BadLine { message: Text }

fn set_once<T: Plain>(edit setting: T?, value: T) {
  if setting is not none { fail BadLine { message: "this was already given" } }
  setting = value
}

fn is_same_name(a: Str, b: Str) -> Bool { unicode.name_key(a) == unicode.name_key(b) }

fn Draft.find_visit(self, name: Str) -> Size? {
  @visits.find_where(visit => is_same_name(visit.name, name))
}

fn Draft.add_visit(edit self, line: Int, name: Str) {
  if name.is_empty() { fail BadLine { message: "expected a name" } }
  if @find_visit(name) is not none { fail BadLine { message: "\"{name}\" was already described" } }
  @visits.push(VisitDraft { line, name })
}

fn Draft.latest_visit(self) -> edit VisitDraft fails BadLine {
  if @visits.is_empty() {
    fail BadLine { message: "this has to come after a visit line" }
  }

  @visits[@visits.size - 1]
}

fn VisitDraft.add_lengths(edit self, text: Str) {
  for word in text.words() {
    (minutes, weight) = values.bar(word)
    if @weights.has(minutes) {
      fail BadLine { message: "the length {minutes} was already given" }
    }

    @weights[minutes] = weight
  }
}

fn read_slot(line: Int, text: Str) -> SlotDraft {
  (time, name) = cut_word(text)
  start = values.time(time)
  if name.is_empty() {
    fail BadLine { message: "expected a visit type after the time" }
  }

  SlotDraft { line, start, name }
}

fn Draft.add_wait_limit(edit self, line: Int, text: Str) {
  (number, name) = cut_word(text)
  minutes = values.wait_limit(number)
  if name.is_empty() {
    set_once(edit @wait_limit, minutes)
  } else if @visit_limits.any(limit => is_same_name(limit.name, name)) {
    fail BadLine { message: "this was already given for \"{name}\"" }
  } else {
    @visit_limits.push(LimitDraft { line, minutes, name })
  }
}

fn Draft.add_line(edit self, line: Int, keyword: Keyword, text: Str) {
  claim if succeeds and keyword is not :pin { @pins == old @pins }
  claim if succeeds and keyword is :pin { @pins == old @pins + [read_slot(line, text)] }
  claim if succeeds and keyword is not :slot { @slots == old @slots }
  claim if succeeds and keyword is :slot { @slots == old @slots + [read_slot(line, text)] }

  match keyword {
    :hours => set_once(edit @open, values.span(text))
    :lunch => set_once(edit @lunch, values.span(text))
    :grid => set_once(edit @grid, values.minutes(text))
    :waiting_cost => set_once(edit @waiting_cost, values.weight(text))
    :idle_cost => set_once(edit @idle_cost, values.weight(text))
    :overtime_cost => set_once(edit @overtime_cost, values.weight(text))
    :visit => @add_visit(line, text)
    :count => set_once(edit @latest_visit().count, values.count(text))
    :no_show => set_once(edit @latest_visit().no_show, values.percentage(text))
    :lengths => @latest_visit().add_lengths(text)
    :pin => @pins.push(read_slot(line, text))
    :slot => @slots.push(read_slot(line, text))
    :late_limit => set_once(edit @late_limit, values.percentage(text))
    :wait_limit => @add_wait_limit(line, text)
  }
}

fn missing(keyword: Keyword) -> Mistake {
  Mistake { line: none, message: "there's no {keyword.word} line" }
}

fn Draft.finish_hours(self) -> Hours {
  open = @open else fail missing(:hours)
  if @lunch is some(lunch) and (lunch.from < open.from or lunch.until > open.until) {
    fail Mistake { line: none, message: "lunch has to be within the day's hours" }
  }

  Hours { open, lunch: @lunch, grid: @grid else fail missing(:grid) }
}

fn Draft.finish_costs(self) -> Costs {
  waiting = @waiting_cost else fail missing(:waiting_cost)
  idle = @idle_cost else fail missing(:idle_cost)
  overtime: F64? = @overtime_cost
  Costs { waiting, idle, overtime: overtime else (overtime_premium * max(waiting, idle)) }
}

fn VisitDraft.finish(self) -> VisitType {
  claim if succeeds { result.name == @name and @count == result.count }

  count = @count else fail Mistake { line: @line, message: "\"{@name}\" has no count" }
  seen = @weights.entry_list().filter(entry => entry.value > 0.0)
  if seen.is_empty() {
    fail Mistake { line: @line, message: "\"{@name}\" has no lengths" }
  }

  var total = 0.0
  for entry in seen { total += entry.value }
  lengths = seen.map(entry => Bar { minutes: entry.key, chance: entry.value / total })
  VisitType { name: @name, count, no_show: @no_show else 0.0, lengths }
}

fn Draft.visit_named(self, line: Int, name: Str) -> Size {
  @find_visit(name) else fail Mistake { line, message: "there's no visit type \"{name}\"" }
}

fn Draft.finish_slot(self, slot: SlotDraft) -> Slot {
  claim if succeeds {
    result.start == slot.start
      and result.visit < @visits.size
      and is_same_name(@visits[result.visit].name, slot.name)
  }

  Slot { start: slot.start, visit: @visit_named(slot.line, slot.name) }
}

// A pin belongs to the starting template, whether or not a slot line repeats it.
fn Draft.finish_starting(self, on_grid: [SlotDraft], pins: [Slot]) -> List<Slot>? {
  claim if succeeds {
    every slot in on_grid { has_start(result, slot.start) }
  }

  if on_grid.is_empty() { return none }
  var slots = on_grid.map(slot => @finish_slot(slot))
  for pin in pins { slots.push_unique(pin) }
  slots.sorted_by(slot => slot.start)
}

// Lists the slot lines whose starts aren't the same in `on_grid` as they were typed.
fn Draft.snaps(self, on_grid: [SlotDraft]) -> List<Snap> {
  require on_grid.size == @slots.size

  List
    .filled_by(@slots.size, at => Snap {
      line: @slots[at].line,
      typed: @slots[at].start,
      start: on_grid[at].start,
    })
    .filter(snap => snap.start != snap.typed)
}

fn Draft.finish_limits(self) -> Limits {
  by_visit = @visit_limits.map(limit => {
    VisitLimit { visit: @visit_named(limit.line, limit.name), minutes: limit.minutes }
  })

  Limits { late: @late_limit, wait: @wait_limit, by_visit }
}

fn Draft.finish(self) -> DayFile {
  claim if succeeds {
    every pin in @pins { has_pin(result.day, pin.start, pin.name) }
  }

  claim if succeeds {
    every slot in @slots { is_kept_or_listed(result, slot.line, slot.start) }
  }

  claim if succeeds {
    every snap in result.snaps {
      not is_on_grid(result.day.hours, snap.typed)
        and any slot in @slots { slot.line == snap.line and slot.start == snap.typed }
    }
  }

  hours = @finish_hours()
  costs = @finish_costs()
  if @visits.is_empty() { fail missing(:visit) }
  visits = @visits.map(visit => visit.finish())
  pins = @pins.map(pin => @finish_slot(pin))

  // Each pin has the time of its line, and finishing the visit types keeps their names and order.
  prove every at in 0..pins.size {
    pins[at].start == @pins[at].start
      and pins[at].visit < visits.size
      and is_same_name(visits[pins[at].visit].name, @pins[at].name)
  }

  on_grid = @slots.map(slot => SlotDraft { ..slot, start: snapped_start(hours, slot.start) })
  DayFile {
    day: Day { hours, costs, visits, pins },
    starting: @finish_starting(on_grid, pins),
    snaps: @snaps(on_grid),
    limits: @finish_limits(),
  }
}

pub fn parse(text: Str) -> DayFile { parse_lines(plain_lines(text)) }

fn parse_lines(lines: [Text]) -> DayFile {
  // No pin is lost between the file and the day, where the proofs about templates begin.
  claim if succeeds {
    every line in lines {
      if pin_on(line) is some((start, name)) { has_pin(result.day, start, name) }
    }
  }

  // No start is lost or snapped in silence, and only one that's off the grid is listed as a snap.
  claim if succeeds {
    every at, line in lines {
      if start_on(line) is some(typed) { is_kept_or_listed(result, at + 1, typed) }
    }
  }

  claim if succeeds {
    every snap in result.snaps {
      1 <= snap.line <= lines.size
        and start_on(lines[snap.line - 1]) == snap.typed
        and not is_on_grid(result.day.hours, snap.typed)
    }
  }

  var draft = Draft {}
  for index, whole_line in lines {
    invariant every done in lines[..index] {
      if pin_on(done) is some((start, name)) {
        any pin in draft.pins { pin.start == start and pin.name == name }
      }
    }

    invariant every at in 0..index {
      if start_on(lines[at]) is some(typed) {
        any slot in draft.slots { slot.line == at + 1 and slot.start == typed }
      }
    }

    invariant every slot in draft.slots {
      1 <= slot.line <= index and start_on(lines[slot.line - 1]) == slot.start
    }

    line = index + 1
    (word, rest) = cut_line(whole_line)
    if word.is_empty() { continue }

    keyword = Keyword.all.first_where(known => known.word.equals_no_case_ascii(word)) else {
      words = Keyword.all.map(known => known.word).join(", ")
      fail Mistake { line, message: "\"{word}\" isn't one of these: {words}" }
    }

    draft.add_line(line, keyword, rest) catch e {
      reason = match e {
        BadLine(bad) => bad.message
        values.BadValue(bad) => "expected {bad.expected}"
      }

      fail Mistake { line, message: "{keyword.word}: {reason}" }
    }
  }

  draft.finish()
}
