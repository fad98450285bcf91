// Days and slots for the tests of several modules.
import random { Rng }
import ./day { Bar, Costs, Day, Hours, Limits, Slot, Span, VisitLimit, VisitType }

pub const checkup = 0
pub const filling = 1

pub fn slot_at(hour: Int, minute: Int, visit: Size) -> Slot {
  Slot { start: hour * 60 + minute, visit }
}

// Open from 11:00 to 14:00, with lunch from 12:00 to 13:00, for two checkups and a filling.
pub fn short_day() -> Day {
  Day {
    hours: Hours {
      open: Span { from: 11 * 60, until: 14 * 60 },
      lunch: Span { from: 12 * 60, until: 13 * 60 },
      grid: 10,
    },
    costs: Costs { waiting: 1.0, idle: 2.0, overtime: 4.0 },
    visits: [
      VisitType {
        name: "checkup",
        count: 2,
        no_show: 0.0,
        lengths: [Bar { minutes: 20, chance: 0.5 }, Bar { minutes: 40, chance: 0.5 }],
      },
      VisitType {
        name: "filling",
        count: 1,
        no_show: 0.25,
        lengths: [Bar { minutes: 50, chance: 0.5 }, Bar { minutes: 70, chance: 0.5 }],
      },
    ],
    pins: [],
  }
}

// Two checkups of 20 or 40 minutes, and nothing else.
pub fn two_checkups(waiting: F64, idle: F64) -> Day {
  var day = Day { ..short_day(), costs: Costs { waiting, idle, overtime: 0.0 } }
  day.visits[filling].count = 0
  day
}

// The times when a slot may start, found without the program's help.
pub fn grid_times(hours: Hours) -> List<Int> {
  var times = List<Int>()
  for time in hours.open.from..hours.open.until by hours.grid {
    if not (hours.lunch is some(lunch) and lunch.from <= time < lunch.until) { times.push(time) }
  }

  times
}

type Tiny = Int where 0 <= it <= 3
type Small = Int where 0 <= it <= 15

// A sketched day lasts two hours at most, so it can end as late as midnight.
type Opening = Int where 0 <= it <= 22 * 60

// A generated slot: how many bookable times to skip before it, and its visit type.
pub data SlotSketch { skip: Tiny, visit: Tiny, is_pinned: Bool }

data VisitSketch { no_show_quarters: Tiny, never_shows: Bool, bars: [(Small, Tiny); 3] }

// The numbers from which a small day, and a valid template for it, are generated.
pub data Sketch {
  opens: Opening,
  unit: Tiny,
  grid: Tiny,
  morning: Small,
  lunch: Small,
  afternoon: Small,
  costs: [Tiny; 3],
  visits: [VisitSketch; 4],
  slots: [SlotSketch?; 6],
}

fn VisitSketch.visit_type(self, name: Str, count: Size, unit: Int) -> VisitType {
  total = @bars.sum(bar => bar.1 + 1)
  VisitType {
    name,
    count,
    no_show: if @never_shows { 1.0 } else { F64(@no_show_quarters) / 4.0 },
    lengths: @bars.map(((size, weight)) => {
      Bar { minutes: (size + 1) * unit, chance: F64(weight + 1) / F64(total) }
    }),
  }
}

// Lunch and closing can fall between grid times, and lunch can be at either end of the day.
fn Sketch.hours(self) -> Hours {
  lunch_from = @opens + @morning * 3
  lunch_until = lunch_from + @lunch * 2
  Hours {
    open: Span { from: @opens, until: max(lunch_until + @afternoon * 3, @opens + 1) },
    lunch: if @lunch > 0 { Span { from: lunch_from, until: lunch_until } } else { none },
    grid: (@grid + 1) * (@unit + 1),
  }
}

pub fn Sketch.day_and_template(self) -> (Day, List<Slot>) {
  hours = @hours()
  times = grid_times(hours)
  var slots = List<Slot>(), pins = List<Slot>(), next = 0
  for maybe in @slots {
    sketch = maybe else continue
    slot = Slot { start: times.get(next + sketch.skip) else continue, visit: sketch.visit }
    next += sketch.skip + 1
    slots.push(slot)
    if sketch.is_pinned { pins.insert(0, slot) }
  }

  visits = List.filled_by(4, visit => {
    @visits[visit].visit_type("type {visit}", slots.count(slot => slot.visit == visit), @unit + 1)
  })

  costs = Costs { waiting: F64(@costs[0]), idle: F64(@costs[1]), overtime: F64(@costs[2]) }
  (Day { hours, costs, visits, pins }, slots)
}

fn random_span(edit rng: Rng, from: Int, until: Int) -> Span {
  start = if rng.chance(0.2) { from } else { from + rng.below((until - from + 1) / 2) }
  end = if rng.chance(0.2) { until } else { until - rng.below(until - start) }
  Span { from: start, until: end }
}

// Chances are whole numbers of 64ths, which a file can hold exactly.
fn random_visit_type(edit rng: Rng, name: Str, count: Size) -> VisitType {
  var lengths = List<Bar>(), minutes = 0, left = 64
  while left > 0 {
    share = 1 + rng.below(left)
    minutes += 1 + rng.below(20)
    lengths.push(Bar { minutes, chance: F64(share) / 64.0 })
    left -= share
  }

  VisitType { name, count, no_show: F64(rng.below(65)) / 64.0, lengths }
}

// Returns a day of any hours, with up to `most` slots, and a valid template for it. Often every
// start is booked, or every slot is pinned.
pub fn large_day(seed: u32, most: Size = 24 * 60) -> (Day, List<Slot>) {
  var rng = random.new(seed)
  open = random_span(edit rng, 0, 24 * 60)
  hours = Hours {
    open,
    lunch: if rng.chance(0.8) { random_span(edit rng, open.from, open.until) } else { none },
    grid: [1, 5, 10, 15, 1 + rng.below(90)][rng.below(5)],
  }

  times = grid_times(hours)
  slot_count = min(if rng.chance(0.3) { times.size } else { rng.below(times.size + 1) }, most)
  type_count = 1 + rng.below(12)
  slots = rng.sample(times, slot_count)
    .sorted()
    .map(start => { Slot { start, visit: rng.below(type_count) } })

  pins = rng.sample(slots, if rng.chance(0.2) { slots.size } else { rng.below(slots.size + 1) })
  visits = List.filled_by(type_count, visit => {
    random_visit_type(edit rng, "type {visit}", slots.count(slot => slot.visit == visit))
  })

  prices = List.filled_by(3, _ => F64(rng.below(400)) / 4.0)
  costs = Costs { waiting: prices[0], idle: prices[1], overtime: prices[2] }
  (Day { hours, costs, visits, pins }, slots)
}

// Returns any mix of limits, or none. The late limit is a whole number of 64ths, like the chances.
pub fn random_limits(seed: u32, day: Day) -> Limits {
  var rng = random.new(seed), limits = Limits {}
  longest = [0, 10, 40, 200][rng.below(4)]
  if rng.chance(0.6) { limits.late = F64(rng.below(65)) / 64.0 }
  if rng.chance(0.5) { limits.wait = rng.below(longest + 1) }
  for visit in 0..day.visits.size {
    if rng.chance(0.2) {
      limits.by_visit.push(VisitLimit { visit, minutes: rng.below(longest + 1) })
    }
  }

  limits
}

pub fn clock(time: Int) -> Text { "{(time / 60).zero_pad(2)}:{(time % 60).zero_pad(2)}" }
fn span_text(span: Span) -> Text { "{clock(span.from)}-{clock(span.until)}" }

// Histograms are written as counts out of 64, so the reader has to turn them back into chances.
pub fn file_text(day: Day, starting: [Slot]) -> Text {
  var text = "hours {span_text(day.hours.open)}\ngrid {day.hours.grid}\n"
  if day.hours.lunch is some(lunch) { text.add("lunch {span_text(lunch)}\n") }
  text.add("waiting-cost {day.costs.waiting}\nidle-cost {day.costs.idle}\n")
  text.add("overtime-cost {day.costs.overtime}\n")
  for visit in day.visits {
    text.add("visit {visit.name}\ncount {visit.count}\nno-show {100.0 * visit.no_show}%\n")
    for bars in visit.lengths.sorted_by(bar => bar.minutes).chunks_by(bar => bar.minutes) {
      var chance = 0.0
      for bar in bars { chance += bar.chance }
      text.add("lengths {bars[0].minutes}:{64.0 * chance}\n")
    }
  }

  for pin in day.pins {
    text.add("pin {clock(pin.start)} {day.visits[pin.visit].name}\n")
  }

  for slot in starting {
    text.add("slot {clock(slot.start)} {day.visits[slot.visit].name}\n")
  }

  text
}

pub fn limits_text(day: Day, limits: Limits) -> Text {
  var text = ""
  if limits.late is some(chance) { text.add("late-limit {100.0 * chance}%\n") }
  for limit in limits.by_visit {
    text.add("wait-limit {limit.minutes} {day.visits[limit.visit].name}\n")
  }

  if limits.wait is some(minutes) { text.add("wait-limit {minutes}\n") }
  text
}
