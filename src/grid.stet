// Moves the starts of a starting template onto the booking grid.
import ./day { Hours, Time, minutes_per_day }
import ./rules

spec fn is_working_time(hours: Hours, time: Int) -> Bool {
  hours.open.from <= time < hours.open.until
    and not (hours.lunch is some(lunch) and lunch.from <= time < lunch.until)
}

pub spec fn is_on_grid(hours: Hours, time: Int) -> Bool {
  (time - hours.open.from) % hours.grid == 0
}

// A grid time less than half a step away, or exactly half a step earlier.
spec fn is_nearest(hours: Hours, start: Int, time: Int) -> Bool {
  is_on_grid(hours, time) and -hours.grid <= 2 * (time - start) < hours.grid
}

// Returns the nearest grid time if the start's only fault is that it's off the grid, and otherwise
// the start itself. That time may be in lunch or after closing, so the template still has to be
// checked.
pub fn moved_start(hours: Hours, start: Time) -> Time {
  claim if is_on_grid(hours, start) or not is_working_time(hours, start) { result == start }
  claim result == start or is_nearest(hours, start, result)
  claim every time in 0..=minutes_per_day {
    if is_working_time(hours, start) and is_nearest(hours, start, time) { result == time }
  }

  // No move books a patient before opening, or further off than any other grid time would.
  claim result == start or result >= hours.open.from
  claim every time in 0..=minutes_per_day {
    if is_on_grid(hours, time) { (result - start).abs() <= (time - start).abs() }
  }

  if rules.start_breach(hours, start) is not some(:off_grid(_)) { return start }

  past = (start - hours.open.from) % hours.grid
  earlier = start - past
  if 2 * past <= hours.grid { return earlier }

  // The day doesn't cross midnight, so there may be no later time to move to.
  Time.of(earlier + hours.grid) else start
}
