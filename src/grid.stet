// Moves the starts of a starting template onto the booking grid.
import ./day { Hours, Time }
import ./rules

// Returns the nearest grid time if the start's only fault is that it's off the grid, and otherwise
// the start itself. That time may be in lunch or after closing, so the template still has to be
// checked.
pub fn moved_start(hours: Hours, start: Time) -> Time {
  if rules.start_breach(hours, start) is not some(:off_grid(_)) { return start }

  past = (start - hours.open.from) % hours.grid
  earlier = start - past
  if 2 * past <= hours.grid { return earlier }

  // The day doesn't cross midnight, so there may be no later time to move to.
  Time.of(earlier + hours.grid) else start
}
