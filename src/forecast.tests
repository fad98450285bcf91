import ./day { Bar }
import ./model { Figures }
import ./samples { Sketch, checkup, filling, large_day, short_day, slot_at }

test "a day that's small enough to work out by hand" {
  slots = [slot_at(11, 0, checkup), slot_at(11, 30, checkup), slot_at(13, 0, filling)]

  // The first checkup leaves a gap of 10 minutes or a delay of 10. So the second ends at 11:50,
  // 12:00, 12:10 or 12:20. The filling ends at 14:10 if its patient comes and is slow.
  expect forecast(short_day(), slots) == Forecast {
    waits: [
      Wait { average: 0.0, median: 0, nine_in_ten: 0 },
      Wait { average: 5.0, median: 0, nine_in_ten: 10 },
      Wait { average: 0.0, median: 0, nine_in_ten: 0 },
    ],
    totals: Totals { waiting: 5.0, idle: 7.5, in_lunch: 7.5, after_close: 3.75 },
    late_chance: 0.375,
  }

  expect expected_cost(short_day(), slots) == 5.0 + 2.0 * 7.5 + 4.0 * 11.25
}

test "a long morning takes all of lunch, and delays the afternoon" {
  slots = [slot_at(11, 40, filling), slot_at(11, 50, filling), slot_at(13, 0, checkup)]
  var day = short_day()
  day.visits[filling].no_show = 0.0
  outlook = forecast(day, slots)
  expect outlook.totals.in_lunch == 60.0
  expect outlook.waits[2] == Wait { average: 40.0, median: 40, nine_in_ten: 60 }
}

test "ending exactly at closing time isn't late" {
  expect forecast(short_day(), [slot_at(13, 20, checkup)]).late_chance == 0.0
  expect forecast(short_day(), [slot_at(13, 30, checkup)]).late_chance == 0.5
}

test "every minute of a visit counts, however long it is" {
  var day = short_day()
  for minutes in 1..=24 * 60 {
    day.visits[checkup].lengths = [Bar { minutes, chance: 1.0 }]
    expect forecast(day, [slot_at(13, 50, checkup)]).totals.after_close == F64(max(minutes - 10, 0))
  }
}

test "a day with no slots costs nothing" { expect expected_cost(short_day(), []) == 0.0 }

// The models add in another order, so past 10,000 the figures agree to twelve digits.
fn is_near(a: F64, b: F64) -> Bool { (a - b).abs() < max(1.0e-8, 1.0e-12 * b.abs()) }

fn expect_agreement(day: Day, slots: [Slot], figures: Figures) {
  outlook = forecast(day, slots)
  expect is_near(outlook.totals.waiting, figures.waiting)
  expect is_near(outlook.totals.idle, figures.idle)
  expect is_near(outlook.totals.in_lunch, figures.in_lunch)
  expect is_near(outlook.totals.after_close, figures.after_close)
  expect is_near(outlook.late_chance, figures.late_chance)
  expect is_near(expected_cost(day, slots), figures.cost(day.costs))

  expect outlook.waits.size == slots.size
  for at, wait in outlook.waits {
    expect is_near(wait.average, figures.average_wait(at))
    expect figures.is_shortest_wait(at, wait.median, 0.5)
    expect figures.is_shortest_wait(at, wait.nine_in_ten, 0.9)
  }
}

test "the forecast agrees with playing out every outcome" (sketch: Sketch) {
  (day, slots) = sketch.day_and_template()
  expect_agreement(day, slots, model.play_out(day, slots))
}

test "the forecast agrees with the merged model on small days" (sketch: Sketch) {
  (day, slots) = sketch.day_and_template()
  expect_agreement(day, slots, model.play_merged(day, slots))
}

test "the forecast agrees with the merged model on days of a real size" (seed: u32) {
  (day, slots) = large_day(seed, most: 30)
  expect_agreement(day, slots, model.play_merged(day, slots))
}

test "the forecast agrees with the merged model on a day that costs over 100,000" {
  (day, slots) = large_day(85686, most: 30)
  expect_agreement(day, slots, model.play_merged(day, slots))
}
