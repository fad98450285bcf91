// Days and slots for the tests of several modules.
import ./day { Bar, Costs, Day, Hours, Slot, Span, VisitType }

pub const checkup = 0
pub const filling = 1

pub fn slot_at(hour: Int, minute: Int, visit: Size) -> Slot {
  Slot { start: hour * 60 + minute, visit }
}

// Open from 11:00 to 14:00, with lunch from 12:00 to 13:00, for two checkups and a filling.
pub fn short_day() -> Day {
  Day {
    hours: Hours {
      open: Span { from: 11 * 60, until: 14 * 60 },
      lunch: Span { from: 12 * 60, until: 13 * 60 },
      grid: 10,
    },
    costs: Costs { waiting: 1.0, idle: 2.0, overtime: 4.0 },
    visits: [
      VisitType {
        name: "checkup",
        count: 2,
        no_show: 0.0,
        lengths: [Bar { minutes: 20, chance: 0.5 }, Bar { minutes: 40, chance: 0.5 }],
      },
      VisitType {
        name: "filling",
        count: 1,
        no_show: 0.25,
        lengths: [Bar { minutes: 50, chance: 0.5 }, Bar { minutes: 70, chance: 0.5 }],
      },
    ],
    pins: [],
  }
}
