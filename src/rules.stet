// What makes a template valid. The spec functions state the rules, and `find_breach` is the check
// that the program runs.
import ./day { Day, Hours, Slot, Time }

pub spec fn has_requested_visits(day: Day, slots: [Slot]) -> Bool {
  slots.all(slot => slot.visit < day.visits.size) and every visit in 0..day.visits.size {
    slots.count(slot => slot.visit == visit) == day.visits[visit].count
  }
}

pub spec fn is_bookable(hours: Hours, start: Int) -> Bool {
  hours.open.from <= start < hours.open.until
    and (start - hours.open.from) % hours.grid == 0
    and not (hours.lunch is some(lunch) and lunch.from <= start < lunch.until)
}

pub spec fn is_in_order(slots: [Slot]) -> Bool {
  every at in 1..slots.size { slots[at - 1].start < slots[at].start }
}

pub spec fn is_valid(day: Day, slots: [Slot]) -> Bool {
  has_requested_visits(day, slots)
    and slots.all(slot => is_bookable(day.hours, slot.start))
    and day.pins.all(pin => slots.has(pin))
    and is_in_order(slots)
}

// Nobody is double-booked, and so nobody is booked over a pin either.
pub proof fn no_start_is_shared(day: Day, slots: [Slot]) {
  require is_valid(day, slots)
  claim every later in 0..slots.size {
    every earlier in 0..later { slots[earlier].start != slots[later].start }
  }
}

pub type Breach =
  | closed(Time)
  | during_lunch(Time)
  | off_grid(Time)
  | shared_start(Time)
  | out_of_order(Time)
  | unknown_visit(Time)
  | wrong_count(visit: Size, found: Size)
  | missing_pin(Time)

// Returns the reason that no slot may start at this time, if there is one.
pub fn start_breach(hours: Hours, start: Time) -> Breach? {
  claim (result is none) == is_bookable(hours, start)

  if not hours.open.has(start) { return :closed(start) }
  if hours.lunch is some(lunch) and lunch.has(start) { return :during_lunch(start) }
  if (start - hours.open.from) % hours.grid != 0 { return :off_grid(start) }
  none
}

// Returns the first rule that the template breaks, if there is one.
pub fn find_breach(day: Day, slots: [Slot]) -> Breach? {
  claim (result is none) == is_valid(day, slots)

  for at, slot in slots {
    if start_breach(day.hours, slot.start) is some(breach) { return breach }
    if at > 0 and slots[at - 1].start == slot.start { return :shared_start(slot.start) }
    if at > 0 and slots[at - 1].start > slot.start { return :out_of_order(slot.start) }
    if slot.visit >= day.visits.size { return :unknown_visit(slot.start) }
  }

  for visit, visit_type in day.visits {
    found = slots.count(slot => slot.visit == visit)
    if found != visit_type.count { return :wrong_count(visit, found) }
  }

  for pin in day.pins {
    if not slots.has(pin) { return :missing_pin(pin.start) }
  }

  none
}
