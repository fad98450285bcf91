// Says how far a template is from keeping the desk's limits, and which of two templates is better.
import ./day { Chance, Day, Limits, Slot }
import ./forecast { Cost, Wait, rounding_error }

// Templates compare by these in order, and lower is better. `wait_excess` is in minutes, and
// `late_excess` is in percentage points.
pub data Score { wait_excess: Size, late_excess: Size, cost: Cost }

pub spec fn is_no_worse(one: Score, other: Score) -> Bool {
  if one.wait_excess != other.wait_excess { return one.wait_excess < other.wait_excess }
  if one.late_excess != other.late_excess { return one.late_excess < other.late_excess }
  one.cost <= other.cost
}

pub fn Score.excess(self) -> (Int, Int) { (@wait_excess, @late_excess) }
pub fn Score.keeps_limits(self) -> Bool { @wait_excess == 0 and @late_excess == 0 }

// Returns the minutes by which a slot is over its wait limit, if it has one.
pub fn minutes_over(limits: Limits, slot: Slot, wait: Wait) -> Size {
  limit = limits.wait_for(slot.visit) else return 0
  max(wait.nine_in_ten - limit, 0)
}

// Returns the percentage points by which a chance is over its limit, rounded up.
fn points_over(limit: Chance, chance: F64) -> Size {
  // Rounding never turns no chance into some, so a limit of 0% needs no allowance.
  if chance <= limit + min(rounding_error, limit) { return 0 }
  points = (100.0 * (chance - limit - rounding_error)).ceil()
  max(points.to_int() else panic("a chance is finite"), 1)
}

pub fn score(day: Day, limits: Limits, slots: [Slot]) -> Score {
  outlook = forecast.forecast(day, slots)
  var wait_excess = 0
  for at, slot in slots { wait_excess += minutes_over(limits, slot, outlook.waits[at]) }
  Score {
    wait_excess,
    late_excess: if limits.late is some(limit) {
      points_over(limit, outlook.late_chance)
    } else {
      0
    },
    cost: outlook.totals.cost(day.costs),
  }
}
