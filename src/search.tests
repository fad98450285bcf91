import ./day { Bar, Costs, VisitLimit }
import ./day_file
import ./samples { Sketch, checkup, filling, random_limits, short_day, slot_at, two_checkups }
import ./score { Score }
import ./starting { check_starting }

test "costly waiting spreads slots out, and costly idleness packs them" {
  expect plan(two_checkups(waiting: 3.0, idle: 1.0), none).slots
    == [slot_at(11, 0, checkup), slot_at(11, 40, checkup)]
  expect plan(two_checkups(waiting: 1.0, idle: 3.0), none).slots
    == [slot_at(11, 0, checkup), slot_at(11, 20, checkup)]
}

// At 11:20 the filling runs 20 minutes into lunch on average. At 13:00 it runs only 5 past closing,
// but leaves the chair idle for 40.
test "dearer overtime can make finishing late more likely" {
  var day = Day { ..short_day(), pins: [slot_at(11, 0, checkup)] }
  day.visits[checkup].count = 1
  day.visits[checkup].lengths = [Bar { minutes: 20, chance: 1.0 }]
  day.visits[filling].no_show = 0.0

  (overtime, late_chance) = each((1.0, 0.0), (10.0, 0.5))
  day.costs = Costs { waiting: 1.0, idle: 1.0, overtime }
  expect forecast.forecast(day, plan(day, none).slots).late_chance == late_chance
}

test "when nothing costs anything, nothing moves" {
  start = [slot_at(11, 10, checkup), slot_at(13, 50, checkup)]
  expect plan(two_checkups(waiting: 0.0, idle: 0.0), start).slots == start
}

test "an invalid starting template is left out, however cheap it is" {
  starting = check_starting(short_day(), [slot_at(11, 0, checkup)])
  expect plan(short_day(), starting.usable()).slots == plan(short_day(), none).slots
}

test "a plan is valid, and no worse than the starting template" (sketch: Sketch) {
  (day, start) = sketch.day_and_template()
  slots = plan(day, start).slots
  expect rules.find_breach(day, slots) is none
  expect expected_cost(day, slots) <= expected_cost(day, start)
}

// Tries every way to book the remaining visits at `from` or later, and returns the lowest score.
fn lowest_score(
  day: Day,
  limits: Limits,
  edit slots: List<Slot>,
  from: Int,
  remaining: Int,
) -> Score? {
  if remaining == 0 {
    return if rules.find_breach(day, slots) is none { score(day, limits, slots) } else { none }
  }

  var found = List<Score>()
  for start in from..day.hours.open.until by day.hours.grid {
    for visit in 0..day.visits.size {
      slots.push(Slot { start, visit })
      if lowest_score(day, limits, edit slots, start + day.hours.grid, remaining - 1)
          is some(lowest) {
        found.push(lowest)
      }

      _ = slots.pop()
    }
  }

  found.min_by(scored => (scored.wait_excess, scored.late_excess, scored.cost))
}

fn expect_best_plan(day: Day, limits: Limits) {
  var slots = List<Slot>()
  count = day.visits.sum(visit_type => visit_type.count)
  lowest = lowest_score(day, limits, edit slots, day.hours.open.from, count)
    else panic("the day can be booked")
  planned = score(day, limits, plan(day, none, limits).slots)
  expect planned.excess() == lowest.excess() and (planned.cost - lowest.cost).abs() < 1.0e-9
}

test "on these small days, the plan is as cheap as any template" {
  var day = short_day()
  day.costs = Costs { waiting: 1.0, idle: each(0.25, 1.0, 4.0), overtime: each(0.5, 6.0) }
  day.visits[filling].count = 2
  if each(false, true) { day.pins.push(slot_at(11, 30, checkup)) }
  expect_best_plan(day, Limits {})
}

test "on these small days, the plan under limits scores as well as any template" {
  var day = short_day()
  day.costs = each(day.costs, Costs { waiting: 0.0, idle: 0.0, overtime: 0.0 })
  day.visits[filling].count = 2
  if each(false, true) { day.pins.push(slot_at(11, 30, checkup)) }
  expect_best_plan(
    day,
    each(
      Limits { late: 0.0 },
      Limits { wait: 0 },
      Limits { late: 0.4, wait: 30 },
      Limits { late: 0.1, by_visit: [VisitLimit { visit: checkup, minutes: 10 }] },
    ),
  )
}

// From 08:00 to 17:00 with an hour for lunch, and nothing but cleanings of about 40 minutes.
fn hygiene_day(count: Size, grid: Int, waiting: Int, idle: Int, overtime: Int) -> Day {
  day_file.parse("""
    hours 08:00-17:00
    lunch 12:00-13:00
    grid {grid}
    waiting-cost {waiting}
    idle-cost {idle}
    overtime-cost {overtime}
    visit cleaning
    count {count}
    no-show 5%
    lengths 30:2 35:6 40:12 45:9 50:4 60:2
    """).day
}

// Five before lunch and three after it cost 140.80. The best with six before lunch costs 170.61.
test "a day of one visit type isn't crowded into the morning" {
  day = hygiene_day(8, grid: 10, waiting: 3, idle: 2, overtime: 2)
  expect expected_cost(day, plan(day, none).slots) < 140.81
}

// Lunch and a pin cut the day into parts, and it's hard for a search to carry a visit between
// parts.
test "a plan is within 1% of the best way to share the visits among the parts of the day" {
  set_time_limit(120s)
  (waiting, idle, overtime) = each((1, 1, 4), (3, 2, 2), (1, 2, 8), (3, 1, 4))
  var day = hygiene_day(each(7..=10), grid: each(10, 15), waiting, idle, overtime)
  day.pins = each([], [slot_at(10, 0, 0)], [slot_at(15, 0, 0)])
  cost = expected_cost(day, plan(day, none).slots)

  times = samples.grid_times(day.hours).filter(time => not day.pins.any(pin => pin.start == time))
  second = times.count(time => time < 12 * 60 and day.pins.all(pin => time < pin.start))
  third = times.count(time => time < 12 * 60 or day.pins.any(pin => time < pin.start))
  count = day.visits[0].count - day.pins.size
  for in_first in 0..=count {
    for in_second in 0..=min(count - in_first, third - second) {
      starts = times[..second].first_items(in_first)
        + times[second..third].first_items(in_second)
        + times[third..].first_items(count - in_first - in_second)
      if starts.size < count { continue }

      given =
        (starts.map(start => Slot { start, visit: 0 }) + day.pins).sorted_by(slot => slot.start)
      expect cost <= 1.01 * expected_cost(day, climb(day, given))
    }
  }
}

test "a plan that's given back as the starting template is kept" (sketch: Sketch) {
  (day, start) = sketch.day_and_template()
  slots = plan(day, start).slots
  expect plan(day, slots).slots == slots
}

// The cheapest template puts the checkups 20 minutes apart, where the second may wait 20.
test "a wait limit spreads slots out, though that costs more than the starting template" {
  day = two_checkups(waiting: 1.0, idle: 3.0)
  cheapest = [slot_at(11, 0, checkup), slot_at(11, 20, checkup)]
  (wait, minute) = each((20, 20), (19, 30), (10, 30), (9, 40))
  expect plan(day, cheapest, Limits { wait }) == Plan {
    slots: [slot_at(11, 0, checkup), slot_at(11, minute, checkup)],
    without_limits: cheapest,
  }
}

test "a plan under limits is valid, no worse than the others, and kept if it's given back" (
  sketch: Sketch,
  seed: u32,
) {
  (day, start) = sketch.day_and_template()
  limits = random_limits(seed, day)
  Plan { slots, without_limits } = plan(day, each(none, start), limits)
  expect rules.find_breach(day, slots) is none
  expect without_limits == plan(day, none).slots
  expect not is_gain(score(day, limits, slots), score(day, limits, without_limits))
  expect plan(day, slots, limits).slots == slots
}
