// Moves the starts of a starting template onto the booking grid.
import ./day { Hours, Time, minutes_per_day }
import ./rules { is_bookable }

spec fn is_working_time(hours: Hours, time: Int) -> Bool {
  hours.open.from <= time < hours.open.until
    and not (hours.lunch is some(lunch) and lunch.from <= time < lunch.until)
}

pub spec fn is_on_grid(hours: Hours, time: Int) -> Bool {
  (time - hours.open.from) % hours.grid == 0
}

// Whether `one` is nearer to the start than `other` is, or else as near and no later.
spec fn is_preferred(start: Int, one: Int, other: Int) -> Bool {
  ((one - start).abs(), one) <= ((other - start).abs(), other)
}

// Returns the nearest grid time if the start's only fault is that it's off the grid, and otherwise
// the start itself. That time may be in lunch or after closing, so the template still has to be
// checked.
pub fn moved_start(hours: Hours, start: Time) -> Time {
  claim if is_on_grid(hours, start) or not is_working_time(hours, start) { result == start }
  claim every time in 0..=minutes_per_day {
    if is_working_time(hours, start) and is_bookable(hours, time) {
      is_bookable(hours, result) and is_preferred(start, result, time)
    }
  }

  // No move books a patient during lunch, outside the hours or off the grid.
  claim result == start or is_bookable(hours, result)

  if rules.start_breach(hours, start) is not some(:off_grid(_)) { return start }

  past = (start - hours.open.from) % hours.grid
  earlier = start - past
  if 2 * past <= hours.grid { return earlier }

  // The day doesn't cross midnight, so there may be no later time to move to.
  Time.of(earlier + hours.grid) else start
}
