import ./samples { Sketch, checkup, filling, grid_times, large_day, short_day, slot_at }

fn with_pins(pins: List<Slot>) -> Day { Day { ..short_day(), pins } }

test "visits are booked at their average lengths, around lunch" {
  expect first_template(short_day(), [checkup, checkup, filling])
    == [slot_at(11, 0, checkup), slot_at(11, 30, checkup), slot_at(13, 0, filling)]
}

test "a pin takes one of its type's visits, and its time" {
  day = with_pins([slot_at(11, 0, checkup)])
  expect unpinned_visits(day) == [checkup, filling]
  expect first_template(day, [checkup, filling])
    == [slot_at(11, 0, checkup), slot_at(11, 10, checkup), slot_at(11, 40, filling)]
}

test "every start can be booked, but no more" {
  var day = with_pins([slot_at(13, 50, checkup)])
  day.visits[filling].count = 10
  expect find_obstacle(day) is none
  expect first_template(day, unpinned_visits(day)).size == 12

  day.visits[filling].count = 11
  expect find_obstacle(day) == :too_many_visits(13, 12)
}

test "pins that can't be kept are obstacles" {
  expect find_obstacle(with_pins([slot_at(12, 0, filling)])) == :unbookable_pin(:during_lunch(720))
  expect find_obstacle(with_pins([slot_at(11, 5, filling)])) == :unbookable_pin(:off_grid(665))
  expect find_obstacle(with_pins([slot_at(11, 0, 2)])) == :unbookable_pin(:unknown_visit(660))
  expect find_obstacle(with_pins([slot_at(14, 0, filling)])) == :unbookable_pin(:closed(840))
  expect find_obstacle(with_pins([slot_at(11, 0, checkup), slot_at(11, 0, each(checkup, filling))]))
    == :pins_collide(660)
  expect find_obstacle(with_pins([slot_at(11, 0, filling), slot_at(13, 0, filling)]))
    == :too_many_pins(filling, 2)
}

test "a day that has a valid template is never refused" (sketch: Sketch) {
  (day, template) = sketch.day_and_template()
  expect rules.find_breach(day, template) is none
  expect find_obstacle(day) is none
  expect rules.find_breach(day, first_template(day, unpinned_visits(day))) is none
}

test "a day of any size is laid out, until it has more visits than starts" (seed: u32) {
  var day = large_day(seed).0
  room = grid_times(day.hours).size
  spare = room - day.visits.sum(visit_type => visit_type.count)
  for extra in [0, spare] {
    day.visits[0].count += extra
    expect find_obstacle(day) is none
    expect rules.find_breach(day, first_template(day, unpinned_visits(day))) is none
  }

  day.visits[0].count += 1
  expect find_obstacle(day) == :too_many_visits(room + 1, room)
}
