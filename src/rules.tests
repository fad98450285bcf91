import ./samples { checkup, filling, short_day, slot_at }

test "a start is refused outside the hours, in lunch and off the grid" {
  hours = short_day().hours
  expect start_breach(hours, each(660, 710, 780, 830)) is none
  expect start_breach(hours, each(650, 840)) is some(:closed(_))
  expect start_breach(hours, each(720, 770)) is some(:during_lunch(_))
  expect start_breach(hours, 665) == :off_grid(665)
}

test "the grid is counted from opening" {
  hours = Hours { ..short_day().hours, grid: 25 }
  expect start_breach(hours, each(660, 685, 785)) is none
  expect start_breach(hours, each(675, 780)) is some(:off_grid(_))
}

test "each broken rule is named" {
  day = Day { ..short_day(), pins: [slot_at(13, 0, filling)] }
  first = slot_at(11, 0, checkup)
  second = slot_at(11, 30, checkup)
  pin = slot_at(13, 0, filling)
  expect find_breach(day, [first, second, pin]) is none
  expect find_breach(day, [first, pin]) == :wrong_count(checkup, 1)
  expect find_breach(day, [first, first, pin]) == :shared_start(660)
  expect find_breach(day, [second, first, pin]) == :out_of_order(660)
  expect find_breach(day, [first, slot_at(12, 0, checkup), pin]) == :during_lunch(720)
  expect find_breach(day, [first, second, pin, slot_at(13, 50, 2)]) == :unknown_visit(830)
  expect find_breach(day, [first, second, slot_at(13, 10, filling)]) == :missing_pin(780)
  expect find_breach(day, [first, slot_at(11, 30, filling), slot_at(13, 0, checkup)])
    == :missing_pin(780)
}
