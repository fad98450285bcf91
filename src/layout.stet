// Lays the unpinned visits out over the times that are left for them.
part proofs/layout

import random { Rng }
import ./day { Day, Hours, Slot, Time, VisitType }
import ./rules { is_bookable, is_valid }

// Why a day has no valid template at all.
pub type Obstacle =
  | unbookable_pin(rules.Breach)
  | pins_collide(Time)
  | too_many_pins(visit: Size, pinned: Size)
  | too_many_visits(requested: Size, room: Size)

// An unpinned slot. `position` is an index into the free times, so however it's changed, the slot
// can't end up off the grid, in lunch or on a pin.
pub data Placement { position: Int, visit: Size }

spec fn bookable_starts(hours: Hours) -> [Int] {
  range_list(hours.open.from, hours.open.until).filter(time => is_bookable(hours, time))
}

// The pins can all be kept, and there's a start for every visit.
pub spec fn can_be_booked(day: Day) -> Bool {
  day.pins.all(pin => is_bookable(day.hours, pin.start) and pin.visit < day.visits.size)
    and day.pins.all_distinct(pin => pin.start)
    and every visit in 0..day.visits.size {
      day.pins.count(pin => pin.visit == visit) <= day.visits[visit].count
    }
    and day.visits.sum(visit_type => visit_type.count) <= bookable_starts(day.hours).size
}

// A day is never refused if any template at all would keep its rules, unless a pin is given twice.
pub proof fn bookable_day_is_not_refused(day: Day, slots: [Slot]) {
  require is_valid(day, slots), day.pins.all_distinct(pin => pin)
  claim find_obstacle(day) is none

  valid_template_shows_room(day, slots)
}

fn bookable_times(day: Day) -> List<Time> {
  claim result.size == bookable_starts(day.hours).size
  claim result.all(time => is_bookable(day.hours, time)) and is_rising(result)

  var times = List<Time>()
  for time in day.hours.open.from..day.hours.open.until {
    if rules.start_breach(day.hours, time) is none { times.push(time) }
  }

  times
}

spec fn is_rising(times: [Time]) -> Bool {
  every later in 0..times.size {
    every earlier in 0..later { times[earlier] < times[later] }
  }
}

// Different times at which a slot may start, none of them pinned.
spec fn are_free(day: Day, times: [Time]) -> Bool {
  is_rising(times) and every time in times {
    is_bookable(day.hours, time) and not day.pins.any(pin => pin.start == time)
  }
}

pub fn free_times(day: Day) -> List<Time> {
  claim are_free(day, result)
  claim result.size >= bookable_starts(day.hours).size - day.pins.size

  bookable = bookable_times(day)
  proof each_pin_takes_one_time(bookable, day.pins)
  bookable.filter(time => not day.pins.any(pin => pin.start == time))
}

pub fn find_obstacle(day: Day) -> Obstacle? {
  claim (result is none) == can_be_booked(day)

  for at, pin in day.pins {
    if rules.start_breach(day.hours, pin.start) is some(breach) { return :unbookable_pin(breach) }
    if pin.visit >= day.visits.size { return :unbookable_pin(:unknown_visit(pin.start)) }
    if day.pins[..at].any(other => other.start == pin.start) { return :pins_collide(pin.start) }
  }

  for visit, visit_type in day.visits {
    pinned = day.pins.count(pin => pin.visit == visit)
    if pinned > visit_type.count { return :too_many_pins(visit, pinned) }
  }

  requested = day.visits.sum(visit_type => visit_type.count)
  room = bookable_times(day).size
  if requested > room { :too_many_visits(requested, room) } else { none }
}

// Whether these visits and the pins together are just what was requested.
pub spec fn completes_pins(day: Day, visits: [Size]) -> Bool {
  visits.all(visit => visit < day.visits.size) and every visit in 0..day.visits.size {
    visits.count(other => other == visit) + day.pins.count(pin => pin.visit == visit)
      == day.visits[visit].count
  }
}

// Lists a visit type once for each of its visits that isn't pinned.
pub fn unpinned_visits(day: Day) -> List<Size> {
  proved require can_be_booked(day)
  claim completes_pins(day, result)

  var visits = List<Size>()
  for visit, visit_type in day.visits {
    invariant visits.all(listed => listed < visit)
    invariant every done in 0..visit {
      visits.count(other => other == done) + day.pins.count(pin => pin.visit == done)
        == day.visits[done].count
    }

    visits.grow_by(visit_type.count - day.pins.count(pin => pin.visit == visit), visit)
  }

  visits
}

// The chair time that a booking takes on average, counting no-shows.
fn average_minutes(visit_type: VisitType) -> F64 {
  var minutes = 0.0
  for bar in visit_type.lengths { minutes += bar.chance * F64(bar.minutes) }
  (1.0 - visit_type.no_show) * minutes
}

// Whether the placements are in order, each at a different one of the `room` free times.
spec fn fits(placements: [Placement], room: Int) -> Bool {
  placements.all(placed => 0 <= placed.position < room) and every later in 0..placements.size {
    every earlier in 0..later { placements[earlier].position < placements[later].position }
  }
}

// Puts each visit at the position that's wanted for it, or as near as leaves room for the others.
fn place_near(order: [Size], wanted: [F64], room: Size) -> List<Placement> {
  require order.size <= room, wanted.size == order.size
  claim result.map(placed => placed.visit) == order
  claim fits(result, room)

  var placements = List<Placement>(), earliest = 0
  for at, visit in order {
    invariant 0 <= earliest <= room - (order.size - at) and fits(placements, earliest)

    latest = room - (order.size - at)
    position = wanted[at].round().to_int_clamped(earliest, latest)
    placements.push(Placement { position, visit })
    earliest = position + 1
  }

  placements
}

// Books visits in this order at their average lengths, or closer if they wouldn't fit into the
// `room` free times.
pub fn spread(day: Day, order: [Size], room: Size) -> List<Placement> {
  require order.size <= room
  proved require order.all(visit => visit < day.visits.size)
  claim result.map(placed => placed.visit) == order
  claim fits(result, room)

  var total = 0.0
  for visit in order { total += average_minutes(day.visits[visit]) }
  minutes_per_position = max(F64(day.hours.grid), total / F64(max(room, 1)))

  var wanted = List<F64>(), elapsed = 0.0
  for visit in order {
    wanted.push(elapsed / minutes_per_position)
    elapsed += average_minutes(day.visits[visit])
  }

  place_near(order, wanted, room)
}

// Whether the placements put every unpinned visit at a free time of its own.
spec fn is_layout(day: Day, times: [Time], placements: [Placement]) -> Bool {
  can_be_booked(day)
    and are_free(day, times)
    and fits(placements, times.size)
    and completes_pins(day, placements.map(placed => placed.visit))
}

// Returns the template that has these placements and the day's pins.
pub fn to_slots(day: Day, times: [Time], placements: [Placement]) -> List<Slot> {
  claim if is_layout(day, times, placements) { is_valid(day, result) }

  var slots = placements.map(placed => Slot { start: times[placed.position], visit: placed.visit })
  slots.extend(day.pins)
  slots.sort_by(slot => slot.start)
  slots
}

// Returns the unpinned slots of a valid template.
pub fn to_placements(times: [Time], slots: [Slot]) -> List<Placement> {
  slots.filter_map(slot => Placement { position: try times.find(slot.start), visit: slot.visit })
}

// Returns the free times, of which there's at least one for each of the unpinned visits.
fn times_for(day: Day, order: [Size]) -> List<Time> {
  proved require can_be_booked(day) and completes_pins(day, order)
  claim are_free(day, result) and order.size <= result.size

  // The visits and the pins are as many as the counts add up to, so there's a time for each visit.
  proof visits_and_pins_add_up(day, order, day.visits.size)

  // That lemma counts the visits and the pins of a known type, which is all of them.
  prove order.count(visit => visit < day.visits.size) == order.size
  prove day.pins.count(pin => pin.visit < day.visits.size) == day.pins.size
  free_times(day)
}

// Returns a template with the unpinned visits in this order.
pub fn first_template(day: Day, order: [Size]) -> List<Slot> {
  proved require can_be_booked(day) and completes_pins(day, order)
  claim is_valid(day, result)
  claim never panics

  times = times_for(day, order)
  to_slots(day, times, spread(day, order, times.size))
}

// Returns a template with the unpinned visits in this order, at random times.
pub fn scattered_template(day: Day, order: [Size], edit rng: Rng) -> List<Slot> {
  proved require can_be_booked(day) and completes_pins(day, order)
  claim is_valid(day, result)
  claim never panics

  times = times_for(day, order)
  wanted = List.filled_by(order.size, _ => rng.float() * F64(times.size)).sorted_by(place => place)
  to_slots(day, times, place_near(order, wanted, times.size))
}
