// Says how far a template is from keeping the desk's limits, and which of two templates is better.
import ./day { Chance, Day, Limits, Slot }
import ./forecast { Cost, Wait, rounding_error }

// Templates are judged in whole percentage points over the late limit. But most moves gain less
// than a point, so a search has to count more finely to tell that it's getting closer.
pub table Precision | steps_per_point: F64 {
  points            | 1.0
  fine              | 10_000.0
}

// Templates compare by these in order, and lower is better. `wait_excess` is in minutes, and
// `late_excess` is in the steps of a Precision.
pub data Score { wait_excess: Size, late_excess: Size, cost: Cost }

pub spec fn is_no_worse(one: Score, other: Score) -> Bool {
  if one.wait_excess != other.wait_excess { return one.wait_excess < other.wait_excess }
  if one.late_excess != other.late_excess { return one.late_excess < other.late_excess }
  one.cost <= other.cost
}

pub fn Score.excess(self) -> (Int, Int) { (@wait_excess, @late_excess) }
pub fn Score.keeps_limits(self) -> Bool { @wait_excess == 0 and @late_excess == 0 }

// A smaller share of the cost than this is rounding error, and no reason to move anybody.
const least_gain = 1.0e-9

pub fn is_gain(before: Score, after: Score) -> Bool {
  // The limit is written out, so that this doesn't follow a slip in `least_gain`.
  claim result
    == (not is_no_worse(before, after)
      and (after.excess() != before.excess() or before.cost - after.cost > 1.0e-9 * before.cost))

  if after.excess() != before.excess() { return after.excess() < before.excess() }
  after.cost < before.cost and before.cost - after.cost > least_gain * before.cost
}

// Returns the minutes by which a slot is over its wait limit, if it has one.
pub fn minutes_over(limits: Limits, slot: Slot, wait: Wait) -> Size {
  limit = limits.wait_for(slot.visit) else return 0
  max(wait.nine_in_ten - limit, 0)
}

// Returns the steps by which a chance is over its limit, rounded up.
fn steps_over(limit: Chance, chance: F64, precision: Precision) -> Size {
  // Rounding never turns no chance into some, so a limit of 0% needs no allowance.
  if chance <= limit + min(rounding_error, limit) { return 0 }
  steps = (100.0 * precision.steps_per_point * (chance - limit - rounding_error)).ceil()
  max(steps.to_int() else panic("a chance is finite"), 1)
}

pub fn score(day: Day, limits: Limits, slots: [Slot], precision: Precision = :points) -> Score {
  outlook = forecast.forecast(day, slots)
  var wait_excess = 0
  for at, slot in slots { wait_excess += minutes_over(limits, slot, outlook.waits[at]) }
  Score {
    wait_excess,
    late_excess: if limits.late is some(limit) {
      steps_over(limit, outlook.late_chance, precision)
    } else {
      0
    },
    cost: outlook.totals.cost(day.costs),
  }
}
