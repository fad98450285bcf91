// The counting arguments behind the layout's claims.
part of layout

// The slots of the first few visit types are as many as those types' counts add up to.
proof fn counts_add_up(day: Day, slots: [Slot], types: Int) {
  require rules.has_requested_visits(day, slots), 0 <= types <= day.visits.size
  claim slots.count(slot => slot.visit < types)
    == day.visits[..types].sum(visit_type => visit_type.count)

  if types > 0 { counts_add_up(day, slots, types - 1) }
}

proof fn starts_are_distinct(slots: [Slot]) {
  require rules.is_in_order(slots)
  claim slots.all_distinct(slot => slot.start)
}

proof fn bookable_start_is_listed(hours: Hours, start: Int) {
  require is_bookable(hours, start)
  claim bookable_starts(hours).has(start)

  prove range_list(hours.open.from, hours.open.until)[start - hours.open.from] == start
}

// Each pin of a visit type is a different one of that type's slots.
proof fn pins_are_among_slots(pins: [Slot], slots: [Slot], visit: Int) {
  require pins.all_distinct(pin => pin.start), pins.all(pin => slots.has(pin))
  claim pins.count(pin => pin.visit == visit) <= slots.count(slot => slot.visit == visit)

  pigeonhole(
    pins.filter(pin => pin.visit == visit),
    pin => pin,
    slots.filter(slot => slot.visit == visit),
  )
}

proof fn valid_template_shows_room(day: Day, slots: [Slot]) {
  require is_valid(day, slots), day.pins.all_distinct(pin => pin.start)
  claim can_be_booked(day)

  prove every visit in 0..day.visits.size {
    day.pins.count(pin => pin.visit == visit) <= day.visits[visit].count
  } by {
    pins_are_among_slots(day.pins, slots, visit)
  }

  counts_add_up(day, slots, day.visits.size)
  starts_are_distinct(slots)
  prove every slot in slots { bookable_starts(day.hours).has(slot.start) } by {
    bookable_start_is_listed(day.hours, slot.start)
  }

  pigeonhole(slots, slot => Int(slot.start), bookable_starts(day.hours))
}

proof fn each_pin_takes_one_time(times: [Time], pins: [Slot]) {
  require is_rising(times)
  claim times.count(time => not pins.any(pin => pin.start == time)) >= times.size - pins.size

  spec taken = times.filter(time => pins.any(pin => pin.start == time))
  pigeonhole(taken, time => time, pins.map(pin => pin.start))
}

proof fn visits_and_pins_add_up(day: Day, order: [Size], types: Int) {
  require completes_pins(day, order), 0 <= types <= day.visits.size
  claim order.count(visit => visit < types) + day.pins.count(pin => pin.visit < types)
    == day.visits[..types].sum(visit_type => visit_type.count)

  if types > 0 { visits_and_pins_add_up(day, order, types - 1) }
}
