// Days and slots for the tests of several modules.
import ./day { Bar, Costs, Day, Hours, Slot, Span, VisitType }

pub const checkup = 0
pub const filling = 1

pub fn slot_at(hour: Int, minute: Int, visit: Size) -> Slot {
  Slot { start: hour * 60 + minute, visit }
}

// Open from 11:00 to 14:00, with lunch from 12:00 to 13:00, for two checkups and a filling.
pub fn short_day() -> Day {
  Day {
    hours: Hours {
      open: Span { from: 11 * 60, until: 14 * 60 },
      lunch: Span { from: 12 * 60, until: 13 * 60 },
      grid: 10,
    },
    costs: Costs { waiting: 1.0, idle: 2.0, overtime: 4.0 },
    visits: [
      VisitType {
        name: "checkup",
        count: 2,
        no_show: 0.0,
        lengths: [Bar { minutes: 20, chance: 0.5 }, Bar { minutes: 40, chance: 0.5 }],
      },
      VisitType {
        name: "filling",
        count: 1,
        no_show: 0.25,
        lengths: [Bar { minutes: 50, chance: 0.5 }, Bar { minutes: 70, chance: 0.5 }],
      },
    ],
    pins: [],
  }
}

type Tiny = Int where 0 <= it <= 3
type Small = Int where 0 <= it <= 15

// A generated slot: how many bookable times to skip before it, and its visit type.
pub data SlotSketch { skip: Tiny, visit: Tiny, is_pinned: Bool }

data VisitSketch { no_show_quarters: Tiny, never_shows: Bool, bars: [(Small, Tiny); 3] }

// The numbers from which a small day, and a valid template for it, are generated.
pub data Sketch {
  unit: Tiny,
  grid: Tiny,
  morning: Small,
  lunch: Small,
  afternoon: Small,
  costs: [Tiny; 3],
  visits: [VisitSketch; 4],
  slots: [SlotSketch?; 6],
}

fn VisitSketch.visit_type(self, name: Str, count: Size, unit: Int) -> VisitType {
  total = @bars.sum(bar => bar.1 + 1)
  VisitType {
    name,
    count,
    no_show: if @never_shows { 1.0 } else { F64(@no_show_quarters) / 4.0 },
    lengths: @bars.map(((size, weight)) => {
      Bar { minutes: (size + 1) * unit, chance: F64(weight + 1) / F64(total) }
    }),
  }
}

// Lunch and closing can fall between grid times, and lunch can be at either end of the day.
fn Sketch.hours(self) -> Hours {
  opens = 8 * 60 + 5
  lunch_from = opens + @morning * 3
  lunch_until = lunch_from + @lunch * 2
  Hours {
    open: Span { from: opens, until: max(lunch_until + @afternoon * 3, opens + 1) },
    lunch: if @lunch > 0 { Span { from: lunch_from, until: lunch_until } } else { none },
    grid: (@grid + 1) * (@unit + 1),
  }
}

pub fn Sketch.day_and_template(self) -> (Day, List<Slot>) {
  hours = @hours()
  var times = List<Int>()
  for time in hours.open.from..hours.open.until by hours.grid {
    if not (hours.lunch is some(lunch) and lunch.from <= time < lunch.until) { times.push(time) }
  }

  var slots = List<Slot>(), pins = List<Slot>(), next = 0
  for maybe in @slots {
    sketch = maybe else continue
    slot = Slot { start: times.get(next + sketch.skip) else continue, visit: sketch.visit }
    next += sketch.skip + 1
    slots.push(slot)
    if sketch.is_pinned { pins.insert(0, slot) }
  }

  visits = List.filled_by(4, visit => {
    @visits[visit].visit_type("type {visit}", slots.count(slot => slot.visit == visit), @unit + 1)
  })

  costs = Costs { waiting: F64(@costs[0]), idle: F64(@costs[1]), overtime: F64(@costs[2]) }
  (Day { hours, costs, visits, pins }, slots)
}
