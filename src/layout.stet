// Lays the unpinned visits out over the times that are left for them.
import ./day { Day, Slot, Time, VisitType }
import ./rules

// Why a day has no valid template at all.
pub type Obstacle =
  | unbookable_pin(rules.Breach)
  | pins_collide(Time)
  | too_many_pins(visit: Size, pinned: Size)
  | too_many_visits(requested: Size, room: Size)

// An unpinned slot. `position` is an index into the free times, so however it's changed, the slot
// can't end up off the grid, in lunch or on a pin.
pub data Placement { position: Int, visit: Size }

fn bookable_times(day: Day) -> List<Time> {
  var times = List<Time>()
  for time in day.hours.open.from..day.hours.open.until {
    if rules.start_breach(day.hours, time) is none { times.push(time) }
  }

  times
}

pub fn free_times(day: Day) -> List<Time> {
  bookable_times(day).filter(time => not day.pins.any(pin => pin.start == time))
}

pub fn find_obstacle(day: Day) -> Obstacle? {
  for at, pin in day.pins {
    if rules.start_breach(day.hours, pin.start) is some(breach) { return :unbookable_pin(breach) }
    if day.pins[..at].any(other => other.start == pin.start) { return :pins_collide(pin.start) }
  }

  for visit, visit_type in day.visits {
    pinned = day.pins.count(pin => pin.visit == visit)
    if pinned > visit_type.count { return :too_many_pins(visit, pinned) }
  }

  requested = day.visits.sum(visit_type => visit_type.count)
  room = bookable_times(day).size
  if requested > room { :too_many_visits(requested, room) } else { none }
}

// Lists a visit type once for each of its visits that isn't pinned.
pub fn unpinned_visits(day: Day) -> List<Size> {
  var visits = List<Size>()
  for visit, visit_type in day.visits {
    visits.grow_by(visit_type.count - day.pins.count(pin => pin.visit == visit), visit)
  }

  visits
}

// The chair time that a booking takes on average, counting no-shows.
fn average_minutes(visit_type: VisitType) -> F64 {
  var minutes = 0.0
  for bar in visit_type.lengths { minutes += bar.chance * F64(bar.minutes) }
  (1.0 - visit_type.no_show) * minutes
}

// Books visits in this order at their average lengths, or closer if they wouldn't fit into the
// `room` free times.
pub fn spread(day: Day, order: [Size], room: Size) -> List<Placement> {
  require order.size <= room

  var total = 0.0
  for visit in order { total += average_minutes(day.visits[visit]) }
  minutes_per_position = max(F64(day.hours.grid), total / F64(max(room, 1)))

  var placements = List<Placement>(), elapsed = 0.0, earliest = 0
  for at, visit in order {
    latest = room - (order.size - at)
    position = (elapsed / minutes_per_position).round().to_int_clamped(earliest, latest)
    placements.push(Placement { position, visit })
    earliest = position + 1
    elapsed += average_minutes(day.visits[visit])
  }

  placements
}

// Returns the template that has these placements and the day's pins.
pub fn to_slots(day: Day, times: [Time], placements: [Placement]) -> List<Slot> {
  var slots = placements.map(placed => Slot { start: times[placed.position], visit: placed.visit })
  slots.extend(day.pins)
  slots.sort_by(slot => slot.start)
  slots
}

// Returns the unpinned slots of a valid template.
pub fn to_placements(times: [Time], slots: [Slot]) -> List<Placement> {
  slots.filter_map(slot => Placement { position: try times.find(slot.start), visit: slot.visit })
}

// Returns a template with the unpinned visits in this order. The day has to have no obstacle.
pub fn first_template(day: Day, order: [Size]) -> List<Slot> {
  claim rules.is_valid(day, result)

  times = free_times(day)
  slots = to_slots(day, times, spread(day, order, times.size))
  if rules.find_breach(day, slots) is not none { panic("a day with no obstacle can be laid out") }
  slots
}
