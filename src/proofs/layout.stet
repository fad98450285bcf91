// The counting arguments behind the layout's claims.
part of layout

// The slots of the first few visit types are as many as those types' counts add up to.
proof fn counts_add_up(day: Day, slots: [Slot], types: Int) {
  require rules.has_requested_visits(day, slots), 0 <= types <= day.visits.size
  claim slots.count(slot => slot.visit < types)
    == day.visits[..types].sum(visit_type => visit_type.count)

  if types > 0 { counts_add_up(day, slots, types - 1) }
}

proof fn starts_are_distinct(slots: [Slot]) {
  require rules.is_in_order(slots)
  claim slots.all_distinct(slot => slot.start)
}

proof fn bookable_start_is_listed(hours: Hours, start: Int) {
  require is_bookable(hours, start)
  claim bookable_starts(hours).has(start)

  prove range_list(hours.open.from, hours.open.until)[start - hours.open.from] == start

  filter_is(range_list(hours.open.from, hours.open.until), time => is_bookable(hours, time))
}

// Each pin of a visit type is a different one of that type's slots.
proof fn pins_are_among_slots(pins: [Slot], slots: [Slot], visit: Int) {
  require pins.all_distinct(pin => pin.start), pins.all(pin => slots.has(pin))
  claim pins.count(pin => pin.visit == visit) <= slots.count(slot => slot.visit == visit)

  filter_is(pins, pin => pin.visit == visit)
  filter_is(slots, slot => slot.visit == visit)
  pigeonhole(
    pins.filter(pin => pin.visit == visit),
    pin => pin,
    slots.filter(slot => slot.visit == visit),
  )
}

proof fn valid_template_shows_room(day: Day, slots: [Slot]) {
  require is_valid(day, slots), day.pins.all_distinct(pin => pin.start)
  claim can_be_booked(day)

  prove every visit in 0..day.visits.size {
    day.pins.count(pin => pin.visit == visit) <= day.visits[visit].count
  } by {
    pins_are_among_slots(day.pins, slots, visit)
  }

  counts_add_up(day, slots, day.visits.size)
  prove slots.size == day.visits.sum(visit_type => visit_type.count)
  starts_are_distinct(slots)
  prove every slot in slots { bookable_starts(day.hours).has(slot.start) } by {
    bookable_start_is_listed(day.hours, slot.start)
  }

  pigeonhole(slots, slot => Int(slot.start), bookable_starts(day.hours))
}

proof fn each_pin_takes_one_time(times: [Time], pins: [Slot]) {
  require is_rising(times)
  claim times.count(time => not pins.any(pin => pin.start == time)) >= times.size - pins.size

  spec taken = times.filter(time => pins.any(pin => pin.start == time))
  filter_is(times, time => pins.any(pin => pin.start == time))
  pigeonhole(taken, time => time, pins.map(pin => pin.start))
}

proof fn visits_and_pins_add_up(day: Day, order: [Size], types: Int) {
  require completes_pins(day, order), 0 <= types <= day.visits.size
  claim order.count(visit => visit < types) + day.pins.count(pin => pin.visit < types)
    == day.visits[..types].sum(visit_type => visit_type.count)

  if types > 0 { visits_and_pins_add_up(day, order, types - 1) }
}

spec fn are_apart_from_pins(day: Day, unpinned: [Slot]) -> Bool {
  every slot in unpinned {
    is_bookable(day.hours, slot.start) and not day.pins.any(pin => pin.start == slot.start)
  }
}

proof fn sorting_in_pins_is_valid(day: Day, unpinned: [Slot], slots: [Slot]) {
  require can_be_booked(day), are_apart_from_pins(day, unpinned)
  require unpinned.all_distinct(slot => slot.start)
  require completes_pins(day, unpinned.map(slot => slot.visit))
  require is_permutation(slots, unpinned + day.pins)
  require every at in 1..slots.size { slots[at - 1].start <= slots[at].start }
  claim is_valid(day, slots)

  prove (unpinned + day.pins).all_distinct(slot => slot.start)

  permutation_distinct(slots, unpinned + day.pins, slot => slot.start)
  prove rules.is_in_order(slots)
  prove rules.has_requested_visits(day, unpinned + day.pins)
  prove rules.has_requested_visits(day, slots)
}
