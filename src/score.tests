import ./day { Bar, VisitLimit }
import ./model
import ./samples { Sketch, checkup, filling, large_day, random_limits, short_day, slot_at }

test "points over the late limit are rounded up" {
  expect [0.0, 0.1, 0.1001, 0.11, 0.1101, 1.0].map(chance => steps_over(0.1, chance, :points))
    == [0, 0, 1, 1, 2, 90]
}

test "rounding error neither misses a limit nor adds a point" {
  for limit in 0..=100 {
    var chance = 0.0
    for percent in 1..=100 {
      chance += 0.01
      expect steps_over(F64(limit) / 100.0, chance, :points) == max(percent - limit, 0)
    }
  }
}

test "any chance of finishing late misses a limit of 0%" {
  var day = short_day()
  day.visits[checkup].lengths = [
    Bar { minutes: 10, chance: 1.0 },
    Bar { minutes: 40, chance: 1.0e-20 },
  ]
  limits = Limits { late: 0.0 }
  expect score(day, limits, [slot_at(13, 20, checkup)]).late_excess == 0
  expect score(day, limits, [slot_at(13, 30, checkup)]).late_excess == 1
}

// On nine days in ten, these wait at most 0, 30 and 60 minutes.
test "minutes over the wait limits are added up, and a short wait doesn't offset a long one" {
  slots = [slot_at(11, 0, checkup), slot_at(11, 10, checkup), slot_at(11, 20, filling)]
  (limits, excess) = each(
    (Limits {}, 0),
    (Limits { wait: 60 }, 0),
    (Limits { wait: 59 }, 1),
    (Limits { wait: 25 }, 5 + 35),
    (Limits { wait: 25, by_visit: [VisitLimit { visit: filling, minutes: 90 }] }, 5),
    (Limits { by_visit: [VisitLimit { visit: checkup, minutes: 0 }] }, 30),
  )
  expect score(short_day(), limits, slots).wait_excess == excess
}

test "waits come before lateness, and lateness comes before cost" {
  best_first = [(0, 0, 9.0), (0, 1, 1.0), (0, 1, 2.0), (0, 90, 0.0), (1, 0, 0.0)].map(
    ((wait_excess, late_excess, cost)) => Score { wait_excess, late_excess, cost }
  )
  for at, one in best_first {
    for other_at, other in best_first {
      expect is_better(one, other) == (at < other_at)
      expect is_gain(other, one) == (at < other_at)
    }
  }
}

fn expect_agreement(day: Day, limits: Limits, slots: [Slot], figures: model.Figures) {
  found = score(day, limits, slots)
  expect found.wait_excess == figures.minutes_over(limits, slots).sum()
  expect found.late_excess == figures.points_over(limits)
  expect score(day, limits, slots, :fine).late_excess.ceil_div(10_000) == found.late_excess
  expect found.cost == forecast.expected_cost(day, slots)
}

test "the score agrees with playing out every outcome" (sketch: Sketch, seed: u32) {
  (day, slots) = sketch.day_and_template()
  expect_agreement(day, random_limits(seed, day), slots, model.play_out(day, slots))
}

test "the score agrees with the merged model on days of a real size" (seed: u32) {
  (day, slots) = large_day(seed, most: 30)
  expect_agreement(day, random_limits(seed, day), slots, model.play_merged(day, slots))
}
