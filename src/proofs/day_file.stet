// The terms that the reader's claims use. The program never runs any of this. `pin_on` and
// `start_on` say what a line holds apart from the reader, so that one slip can't change both.
part of day_file

// Returns the time and the name on a pin line, and none for any other line.
spec fn pin_on(line: Str) -> (Time, Str)? {
  (word, rest) = cut_line(line)
  if not "pin".equals_no_case_ascii(word) { return none }
  (time, name) = cut_word(rest)
  (values.time(time) catch _ { return none }, name)
}

// Returns the time on a slot line, and none for any other line.
spec fn start_on(line: Str) -> Time? {
  (word, rest) = cut_line(line)
  if not "slot".equals_no_case_ascii(word) { return none }
  values.time(cut_word(rest).0) catch _ { return none }
}

spec fn has_start(starting: List<Slot>?, start: Int) -> Bool {
  starting is some(slots) and any slot in slots { slot.start == start }
}

// The starting template has this line's start, and if that isn't as typed, the snap is listed.
spec fn is_kept_or_listed(file: DayFile, line: Int, typed: Time) -> Bool {
  start = snapped_start(file.day.hours, typed)
  has_start(file.starting, start)
    and (start == typed or any snap in file.snaps {
      snap.line == line and snap.typed == typed and snap.start == start
    })
}

spec fn has_pin(day: Day, start: Int, name: Str) -> Bool {
  any pin in day.pins {
    pin.start == start
      and pin.visit < day.visits.size
      and is_same_name(day.visits[pin.visit].name, name)
  }
}
