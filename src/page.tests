// Reads a printed report back, for the tests that judge it.
import ./day { Day, Slot }

// A slot's line of the report. `cells` are the words after its name and any "(pinned)".
pub data Row { slot: Slot, is_pinned: Bool, cells: List<Text> }

// Returns the lines that begin with a time, which are the slots' and lunch's.
pub fn timed_lines(page: Str) -> List<Str> { page.lines().filter(line => line.get(2) == ':') }

pub fn is_lunch_line(line: Str) -> Bool { line.contains("lunch") }

fn words_in(text: Str) -> List<Text> { text.words().map(word => Text(word)) }

fn read_row(day: Day, line: Str) -> Row {
  hour = line[..2].to_int() else panic("a row begins with its hour")
  minute = line[3..5].to_int() else panic("the minute comes next")
  visit = day.visits.find_where(known => line[5..].starts_with("  {known.name} "))
    else panic("a row names its visit type")
  rest = line[7 + day.visits[visit].name.size..]
  Row {
    slot: Slot { start: hour * 60 + minute, visit },
    is_pinned: rest.starts_with(" (pinned)"),
    cells: words_in(rest.trim_prefix(" (pinned)")),
  }
}

pub fn read_rows(day: Day, page: Str) -> List<Row> {
  timed_lines(page).filter(line => not is_lunch_line(line)).map(line => read_row(day, line))
}

pub fn read_template(day: Day, page: Str) -> List<Slot> {
  read_rows(day, page).map(row => row.slot)
}

// Returns the words that follow a label in the summary, one for each column, if it has that label.
pub fn find_summary_cells(page: Str, label: Str) -> List<Text>? {
  page.lines().filter_map(line => line.strip_prefix("{label} ")).first().map(rest => words_in(rest))
}

pub fn summary_cells(page: Str, label: Str) -> List<Text> {
  find_summary_cells(page, label) else panic("the summary has each label")
}

// Whether the text is the exact figure, rounded to this many places.
pub fn is_rounded(text: Str, exact: F64, places: Int) -> Bool {
  text.to_float() is some(printed)
    and text.cut('.').1?.size == places
    and (printed - exact).abs() <= 0.5 / (10.0).powi(places) + 1.0e-8
}

pub fn is_percentage(text: Str, exact: F64) -> Bool {
  match text {
    "0.0%" => exact == 0.0
    "<0.1%" => 0.0 < exact < 0.001
    ">99.9%" => 0.999 < exact < 1.0
    "100.0%" => exact > 1.0 - 1.0e-11
    else => text.strip_suffix("%") is some(digits) and is_rounded(digits, 100.0 * exact, 1)
  }
}
