import random
import ./samples {
  checkup, file_text, filling, large_day, limits_text, random_limits, short_day, slot_at,
}

const short_file = """
  hours 11:00-14:00
  lunch 12:00-13:00
  grid 10
  waiting-cost 1
  idle-cost 2
  overtime-cost 4
  visit checkup
    count 2
    lengths 20:7 40:7
  visit filling
    count 1
    no-show 25%
    lengths 50:0.5 60:0
    lengths 70:0.5
  """

test "a whole day is read, and its histograms become chances" {
  expect parse(short_file) == DayFile { day: short_day(), starting: none }
}

// The proofs about templates begin at the day as it was read, so nothing may be lost before that.
test "a day of any size reads back as it was written" (seed: u32) {
  (day, template) = large_day(seed)
  expect parse(file_text(day, [])) == DayFile { day, starting: none }
  if not template.is_empty() {
    expect parse(file_text(day, template.reversed())) == DayFile { day, starting: template }
  }
}

// Unicode's line breaks. Text that was pasted from other programs can have a mix of them.
const line_ends: List<Text> = [
  "\n",
  "\r\n",
  "\r",
  "\u{B}",
  "\u{C}",
  "\u{85}",
  "\u{2028}",
  "\u{2029}",
]

test "every line counts, however it ends" (seed: u32) {
  (day, template) = large_day(seed, most: 20)
  lines = file_text(day, template).lines().map(line => Text(line))
  var rng = random.new(seed), text = ""
  for line in lines {
    text.add(line)
    if rng.chance(0.5) { text.add(" # A note") }
    text.add(line_ends[rng.below(line_ends.size)])
  }

  expect parse(text).day == day
  expect (parse(text).starting else []) == template
  expect mistake_in("{text}mistake").0 == lines.size + 1
}

// Any line can begin a joined file. Marks pile up where such a file holds nothing else.
test "a file reads the same, whichever lines begin with byte-order marks" (seed: u32) {
  (day, template) = large_day(seed, most: 20)
  plain = file_text(day, template) + "\n# A note\n \t" + limits_text(day, random_limits(seed, day))
  var rng = random.new(seed), marked = ""
  line_end = line_ends[rng.below(line_ends.size)]
  for line in plain.lines() {
    marked.add("\u{FEFF}".repeat(rng.below(4)) + line + line_end)
  }

  expect parse(marked) == parse(plain)
  expect mistake_in("{marked}mistake").0 == plain.lines().size + 1
}

// Tabs, and the plain, no-break, thin, narrow and ideographic spaces.
const spaces: List<Text> = [" ", "\t", "\u{A0}", "\u{2009}", "\u{202F}", "\u{3000}"]

test "a day reads the same, whatever spaces are between its words" (seed: u32) {
  (day, template) = large_day(seed, most: 20)
  var rng = random.new(seed), text = ""
  for piece in file_text(day, template).replace("\n", " \n ").split(' ') {
    text.add(piece)
    for _ in 0..rng.between(1, 3) { text.add(spaces[rng.below(spaces.size)]) }
  }

  expect parse(text).day == day
  expect (parse(text).starting else []) == template
}

test "a pin or a starting slot can be at any minute of the day" {
  var day = short_day()
  day.hours = Hours { open: Span { from: 0, until: 24 * 60 }, lunch: none, grid: 1 }
  day.visits[checkup].count = 12 * 60
  day.visits[filling].count = 12 * 60
  template = List.filled_by(24 * 60, start => Slot { start, visit: start % 2 })
  expect parse(file_text(day, template)).starting == template

  day.pins = template
  expect parse(file_text(day, [])).day == day
}

test "a length is kept however rare it is, and however small the shares are" {
  lengths = parse(short_file.replace("20:7 40:7", "20:0.001 40:0.000000001")).day.visits[0].lengths
  expect lengths.map(bar => Int(bar.minutes)) == [20, 40]
  expect (lengths[1].chance * 1_000_001.0 - 1.0).abs() < 1.0e-12
}

test "comments, blank lines, tabs, capitals and a Windows editor's marks are allowed" {
  text = short_file.replace("grid 10", "\n# A note\n\tGrid\t10  # minutes").replace("\n", "\r\n")
  expect parse("\u{FEFF}{text}").day == short_day()
}

test "a comment ends at a bare carriage return, so the pin after it is kept" {
  expect parse("{short_file}\n# Mrs Lee\rpin 13:00 filling").day.pins == [slot_at(13, 0, filling)]
}

test "a pin finds its visit type, though one has a no-break space in the name" {
  text = short_file.replace("filling", "deep\u{A0}filling") + "\npin 13:00 deep filling"
  expect parse(text).day.pins == [slot_at(13, 0, filling)]
}

test "a pin names its visit type in any case, before or after it's described" {
  text = "pin 13:00 deep FILLING\n" + short_file.replace("filling", "Deep filling")
  expect parse(text).day.pins == [slot_at(13, 0, filling)]
}

test "the starting template is sorted, and has each pin once" {
  repeated = each("", "slot 11:30 checkup")
  text = "{short_file}\nslot 13:00 filling\npin 11:30 checkup\nslot 11:00 checkup\n{repeated}"
  expect parse(text).starting
    == [slot_at(11, 0, checkup), slot_at(11, 30, checkup), slot_at(13, 0, filling)]
}

test "lunch and the cost of overtime may be left out" {
  text = short_file.replace("lunch 12:00-13:00", "").replace("overtime-cost 4", "")
  expect parse(text).day.hours.lunch is none
  expect parse(text).day.costs.overtime == 3.0
  expect parse(text.replace("idle-cost 2", "idle-cost 0")).day.costs.overtime == 1.5
}

test "limits read back as they were written, anywhere in the file" (seed: u32, place: u16) {
  day = large_day(seed, most: 20).0
  limits = random_limits(seed, day)
  var lines = file_text(day, []).lines().map(line => Text(line))
  lines.insert(Int(place) % (lines.size + 1), limits_text(day, limits))
  expect parse(lines.join("\n")) == DayFile { day, starting: none, limits }
}

test "a visit type's wait limit replaces the general one, and also works alone" {
  (general, minutes) = each(("wait-limit 30", 10), ("wait-limit 30", 45), ("", 0))
  limits = parse("Wait-Limit {minutes} FILLING\n{short_file}\n{general}").limits
  expect limits.wait_for(filling) == minutes
  expect limits.wait_for(checkup) == if general.is_empty() { none } else { 30 }
}

// Returns the file's mistake, with its line or else 0.
fn mistake_in(text: Str) -> (Int, Text) {
  _ = parse(text) catch e { return (e.line else 0, e.message) }
  panic("the file has a mistake")
}

fn mistake_after(before: Str, after: Str) -> (Int, Text) {
  mistake_in(short_file.replace(before, after))
}

test "a mistake on a line is reported with that line" {
  expect mistake_after("grid 10", "grid 0")
    == (3, "grid: expected a whole number of minutes from 1 to 1440")
  expect mistake_after("grid 10", "grid 10\ngrid 5") == (4, "grid: this was already given")
  expect mistake_after("grid 10", "count 1") == (3, "count: this has to come after a visit line")
  expect mistake_after("grid 10", "gird 10").1.starts_with("\"gird\" isn't one of these: hours, ")
  expect mistake_after("visit filling", "visit") == (10, "visit: expected a name")
  expect mistake_after("filling", "Checkup") == (10, "visit: \"Checkup\" was already described")
  expect mistake_after("visit filling", "") == (11, "count: this was already given")
  expect mistake_after("70:0.5", "50:1") == (14, "lengths: the length 50 was already given")
  expect mistake_after("count 2", "") == (7, "\"checkup\" has no count")
  expect mistake_after("20:7 40:7", each("", "20:0")) == (7, "\"checkup\" has no lengths")
  expect mistake_after("overtime-cost 4", "pin 11:00")
    == (6, "pin: expected a visit type after the time")
  expect mistake_after("overtime-cost 4", each("pin 11:00 crown", "slot 11:00 crown"))
    == (6, "there's no visit type \"crown\"")
}

test "a mistake in a limit is reported with its line" {
  (lines, line, message) = each(
    ("late-limit 10", 1, "late-limit: expected a percentage from 0% to 100%, with its % sign"),
    ("late-limit 5%\nlate-limit 5%", 2, "late-limit: this was already given"),
    ("wait-limit 1441", 1, "wait-limit: expected a whole number of minutes from 0 to 1440"),
    ("wait-limit filling", 1, "wait-limit: expected a whole number of minutes from 0 to 1440"),
    ("wait-limit 0\nwait-limit 5", 2, "wait-limit: this was already given"),
    (
      "wait-limit 5 filling\nwait-limit 5 Filling",
      2,
      "wait-limit: this was already given for \"Filling\"",
    ),
    ("wait-limit 5\nwait-limit 5 crown", 2, "there's no visit type \"crown\""),
  )
  expect mistake_in("{lines}\n{short_file}") == (line, message)
}

test "a setting that's needed can't be left out" {
  word = each("hours", "grid", "waiting-cost", "idle-cost")
  expect mistake_after(word, "#") == (0, "there's no {word} line")
}

test "a day needs a visit type" {
  expect parse(short_file.cut_text("visit").0) fails Mistake {
    message: "there's no visit line",
    ..,
  }
}

test "lunch is within the hours" {
  expect mistake_after("12:00-13:00", each("10:59-12:00", "13:00-14:01"))
    == (0, "lunch has to be within the day's hours")
}
