import ./samples { Sketch, checkup, filling, short_day, slot_at }

test "a day that's small enough to work out by hand" {
  slots = [slot_at(11, 0, checkup), slot_at(11, 30, checkup), slot_at(13, 0, filling)]

  // The first checkup leaves a gap of 10 minutes or a delay of 10. So the second ends at 11:50,
  // 12:00, 12:10 or 12:20. The filling ends at 14:10 if its patient comes and is slow.
  expect forecast(short_day(), slots) == Forecast {
    waits: [
      Wait { average: 0.0, median: 0, nine_in_ten: 0 },
      Wait { average: 5.0, median: 0, nine_in_ten: 10 },
      Wait { average: 0.0, median: 0, nine_in_ten: 0 },
    ],
    totals: Totals { waiting: 5.0, idle: 7.5, in_lunch: 7.5, after_close: 3.75 },
    late_chance: 0.375,
  }

  expect expected_cost(short_day(), slots) == 5.0 + 2.0 * 7.5 + 4.0 * 11.25
}

test "a long morning takes all of lunch, and delays the afternoon" {
  slots = [slot_at(11, 40, filling), slot_at(11, 50, filling), slot_at(13, 0, checkup)]
  var day = short_day()
  day.visits[filling].no_show = 0.0
  outlook = forecast(day, slots)
  expect outlook.totals.in_lunch == 60.0
  expect outlook.waits[2] == Wait { average: 40.0, median: 40, nine_in_ten: 60 }
}

test "ending exactly at closing time isn't late" {
  expect forecast(short_day(), [slot_at(13, 20, checkup)]).late_chance == 0.0
  expect forecast(short_day(), [slot_at(13, 30, checkup)]).late_chance == 0.5
}

test "a day with no slots costs nothing" { expect expected_cost(short_day(), []) == 0.0 }

// One way that the day can go: each patient's length, or none for a no-show.
data Outcome { chance: F64, lengths: List<Int?> }

fn every_outcome(day: Day, slots: [Slot]) -> List<Outcome> {
  var outcomes: List<Outcome> = [Outcome { chance: 1.0, lengths: [] }]
  for slot in slots {
    visit_type = day.visits[slot.visit]
    var choices: List<(F64, Int?)> = [(visit_type.no_show, none)]
    for bar in visit_type.lengths {
      choices.push(((1.0 - visit_type.no_show) * bar.chance, Int(bar.minutes)))
    }

    outcomes = outcomes.flat_map(before => choices.map(((chance, length)) => {
      var lengths = before.lengths
      lengths.push(length)
      Outcome { chance: before.chance * chance, lengths }
    }))
  }

  outcomes
}

// The model plays out every outcome, and looks at the chair one minute at a time. It returns the
// totals, the chance of finishing late, and the chance of each wait for each slot.
fn play_out(day: Day, slots: [Slot]) -> (Totals, F64, List<Map<Int, F64>>) {
  var totals = Totals {}, late_chance = 0.0
  var waits = List.filled(slots.size, Map<Int, F64>())
  is_lunch = List.filled_by(2 * 24 * 60, minute => {
    day.hours.lunch is some(lunch) and lunch.from <= minute < lunch.until
  })

  for outcome in every_outcome(day, slots) {
    var now: Int = day.hours.open.from, is_late = false
    for at, slot in slots {
      while now < slot.start {
        if not is_lunch[now] { totals.idle += outcome.chance }
        now += 1
      }

      waits[at].get_or_insert(now - slot.start, 0.0) += outcome.chance
      length = outcome.lengths[at] else continue
      totals.waiting += outcome.chance * F64(now - slot.start)
      for _ in 0..length {
        if is_lunch[now] { totals.in_lunch += outcome.chance }
        if now >= day.hours.open.until {
          totals.after_close += outcome.chance
          is_late = true
        }

        now += 1
      }
    }

    if is_late { late_chance += outcome.chance }
  }

  (totals, late_chance, waits)
}

fn is_near(a: F64, b: F64) -> Bool { (a - b).abs() < 1.0e-8 }

fn chance_within(waits: Map<Int, F64>, limit: Int) -> F64 {
  var sum = 0.0
  for minutes, chance in waits {
    if minutes <= limit { sum += chance }
  }

  sum
}

test "the forecast agrees with playing out every outcome" (sketch: Sketch) {
  (day, slots) = sketch.day_and_template()
  (totals, late_chance, waits) = play_out(day, slots)
  outlook = forecast(day, slots)
  expect is_near(outlook.totals.waiting, totals.waiting)
  expect is_near(outlook.totals.idle, totals.idle)
  expect is_near(outlook.totals.in_lunch, totals.in_lunch)
  expect is_near(outlook.totals.after_close, totals.after_close)
  expect is_near(outlook.late_chance, late_chance)
  expect is_near(
    expected_cost(day, slots),
    day.costs.waiting * totals.waiting
      + day.costs.idle * totals.idle
      + day.costs.overtime * (totals.in_lunch + totals.after_close),
  )

  expect outlook.waits.size == slots.size
  for at, wait in outlook.waits {
    var average = 0.0
    for minutes, chance in waits[at] { average += chance * F64(minutes) }
    expect is_near(wait.average, average)
    for (limit, share) in [(wait.median, 0.5), (wait.nine_in_ten, 0.9)] {
      expect chance_within(waits[at], limit - 1)
        < share - 1.0e-12
        <= chance_within(waits[at], limit)
    }
  }
}
