import random
import ./day { Bar, VisitType }
import ./day_file
import ./forecast { expected_cost }
import ./restarts { climb_from_layout }
import ./samples { Sketch, checkup, filling, large_day, slot_at, two_checkups }
import ./search { plan }

fn is_no_better(day: Day, other: [Slot], slots: [Slot]) -> Bool {
  rules.find_breach(day, other) is not none
    or expected_cost(day, other) >= expected_cost(day, slots) - 1.0e-5
}

// Moves each run of unpinned slots by one bookable time, stepping over lunch and the pins.
fn expect_no_shift_helps(day: Day, slots: [Slot]) {
  times = samples.grid_times(day.hours).filter(time => not day.pins.any(pin => pin.start == time))
  unpinned = slots.filter(slot => not day.pins.has(slot))
  for first in 0..unpinned.size {
    for steps in [-1, 1] {
      var other = copy unpinned
      for last in first..unpinned.size {
        position = times.find(other[last].start) else panic("the template is valid")
        other[last].start = times.get(position + steps) else break
        expect is_no_better(day, (other + day.pins).sorted_by(slot => slot.start), slots)
      }
    }
  }
}

fn expect_no_swap_helps(day: Day, slots: [Slot]) {
  for at, slot in slots {
    for with_at in 0..at {
      var other = copy slots
      other[at].visit = slots[with_at].visit
      other[with_at].visit = slot.visit
      expect is_no_better(day, other, slots)
    }
  }
}

fn expect_no_other_time_helps(day: Day, slots: [Slot]) {
  for at in 0..slots.size {
    for time in day.hours.open.from..day.hours.open.until {
      var other = copy slots
      other[at].start = time
      expect is_no_better(day, other.sorted_by(moved => moved.start), slots)
    }
  }
}

test "shifting a run of slots doesn't help" (sketch: Sketch) {
  (day, start) = sketch.day_and_template()
  expect_no_shift_helps(day, plan(day, start).slots)
}

const mixed_file: [u8] = embed "../test/days/mixed.txt"

// One restart is enough here, since the plan is the cheapest of them.
test "on a day of a real size, no shift, swap or other time helps" {
  day = day_file.parse(mixed_file.utf8_lossy()).day
  slots = climb_from_layout(day, each(0..3))
  expect_no_shift_helps(day, slots)
  expect_no_swap_helps(day, slots)
  expect_no_other_time_helps(day, slots)
}

test "a search on a day of any hours ends with a valid template" (seed: u32) {
  (day, start) = large_day(seed, most: 9)
  expect rules.find_breach(day, climb(day, start)) is none
  expect rules.find_breach(day, climb_from_layout(day, 0)) is none
}

// The search skips a move that breaks a rule, so a fault there would only show as a dearer plan.
test "no move breaks a rule" (seed: u32) {
  (day, start) = large_day(seed, most: 6)
  times = layout.free_times(day)
  placements = layout.to_placements(times, start)
  expect layout.to_slots(day, times, placements) == start
  var all_moves = moves.shifts(placements.size) + moves.rearrangements(placements.size, times.size)
  var rng = random.new(seed)
  for _ in 0..20 * placements.size {
    all_moves.push(moves.random_move(edit rng, placements.size, times.size))
  }

  for move in all_moves {
    moved = move.applied_to(placements, times.size) else continue
    expect rules.find_breach(day, layout.to_slots(day, times, moved)) is none
  }
}

test "swapping two visits, or moving one to any other time, doesn't help" (sketch: Sketch) {
  (day, start) = sketch.day_and_template()
  slots = climb(day, start)
  expect_no_swap_helps(day, slots)
  expect_no_other_time_helps(day, slots)
}

test "the visit whose length is certain goes first" {
  var day = two_checkups(waiting: 1.0, idle: 1.0)
  day.visits[checkup].count = 1
  day.visits[filling] = VisitType {
    name: "filling",
    count: 1,
    no_show: 0.0,
    lengths: [Bar { minutes: 30, chance: 1.0 }],
  }

  expect climb(day, [slot_at(11, 0, checkup), slot_at(11, 30, filling)])
    == [slot_at(11, 0, filling), slot_at(11, 30, checkup)]
}
