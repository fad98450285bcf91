// Snaps the starts of a starting template to the booking grid. The desk is told that such a start
// "was moved", but in the code a move is always a step of the search.
import ./day { Hours, Time, minutes_per_day }
import ./rules { is_bookable }

spec fn is_working_time(hours: Hours, time: Int) -> Bool {
  hours.open.from <= time < hours.open.until
    and not (hours.lunch is some(lunch) and lunch.from <= time < lunch.until)
}

pub spec fn is_on_grid(hours: Hours, time: Int) -> Bool {
  (time - hours.open.from) % hours.grid == 0
}

// Whether `one` is nearer to the start than `other` is, or else as near and no later.
spec fn is_preferred(start: Int, one: Int, other: Int) -> Bool {
  ((one - start).abs(), one) <= ((other - start).abs(), other)
}

fn bookable_time(hours: Hours, minutes: Int) -> Time? {
  time = try Time.of(minutes)
  if rules.start_breach(hours, time) is none { time } else { none }
}

// Returns the nearest time that can be booked, if there is one and the start's only fault is that
// it's off the grid, and otherwise the start itself. Another slot may have that time, so the
// template still has to be checked.
pub fn snapped_start(hours: Hours, start: Time) -> Time {
  claim if is_on_grid(hours, start) or not is_working_time(hours, start) { result == start }
  claim every time in 0..=minutes_per_day {
    if is_working_time(hours, start) and is_bookable(hours, time) {
      is_bookable(hours, result) and is_preferred(start, result, time)
    }
  }

  // No snap books a patient during lunch, outside the hours or off the grid.
  claim result == start or is_bookable(hours, result)

  if rules.start_breach(hours, start) is not some(:off_grid(_)) { return start }

  for distance in 1..minutes_per_day {
    if bookable_time(hours, start - distance) is some(earlier) { return earlier }
    if bookable_time(hours, start + distance) is some(later) { return later }
  }

  start
}
