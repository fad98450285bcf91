// Says how far a template is from keeping the desk's limits, and which of two templates is better.
import ./day { Chance, Day, Limits, Slot }
import ./forecast { Cost, Wait, rounding_error }

// Templates are judged in whole percentage points over the late limit. But most moves gain less
// than a point, so a search has to count more finely to tell that it's getting closer.
pub table Precision | steps_per_point: F64 {
  points            | 1.0
  fine              | 10_000.0
}

// Templates compare by these in order, and lower is better. `wait_excess` is in minutes, and
// `late_excess` is in the steps of a Precision.
pub data Score { wait_excess: Size, late_excess: Size, cost: Cost }

pub spec fn is_no_worse(one: Score, other: Score) -> Bool {
  if one.wait_excess != other.wait_excess { return one.wait_excess < other.wait_excess }
  if one.late_excess != other.late_excess { return one.late_excess < other.late_excess }
  one.cost <= other.cost
}

pub fn Score.excess(self) -> (Int, Int) { (@wait_excess, @late_excess) }
pub fn Score.keeps_limits(self) -> Bool { @wait_excess == 0 and @late_excess == 0 }

// Any difference in cost counts here, while `is_gain` allows for rounding error.
pub fn is_better(one: Score, other: Score) -> Bool {
  claim result == not is_no_worse(other, one)

  (one.excess(), one.cost) < (other.excess(), other.cost)
}

// A smaller share of the cost than this is rounding error, and no reason to move anybody.
const least_gain = 1.0e-9

pub fn is_gain(before: Score, after: Score) -> Bool {
  // The limit is written out, so that this doesn't follow a slip in `least_gain`.
  claim result
    == (not is_no_worse(before, after)
      and (after.excess() != before.excess() or before.cost - after.cost > 1.0e-9 * before.cost))

  if after.excess() != before.excess() { return after.excess() < before.excess() }
  after.cost < before.cost and before.cost - after.cost > least_gain * before.cost
}

pub proof fn worse_is_no_gain(before: Score, one: Score) {
  claim every worse: Score {
    if is_no_worse(one, worse) and not is_gain(before, one) { not is_gain(before, worse) }
  }
}

// Each slot is within its visit type's limit, or the general one if its type has none.
pub spec fn keeps_wait_limits(limits: Limits, slots: [Slot], waits: [Wait]) -> Bool {
  slots.size <= waits.size and every at in 0..slots.size {
    if limits.by_visit.first_where(limit => limit.visit == slots[at].visit) is some(own) {
      waits[at].nine_in_ten <= own.minutes
    } else {
      if limits.wait is some(minutes) { waits[at].nine_in_ten <= minutes }
    }
  }
}

// The allowance is written out, so that this doesn't follow a slip in `rounding_error`.
pub spec fn keeps_late_limit(limits: Limits, chance: F64) -> Bool {
  if limits.late is some(limit) { chance <= limit + min(1.0e-12, limit) }
}

pub spec fn keeps_every_limit(day: Day, limits: Limits, slots: [Slot]) -> Bool {
  outlook = forecast.forecast(day, slots)
  keeps_wait_limits(limits, slots, outlook.waits) and keeps_late_limit(limits, outlook.late_chance)
}

// Returns the minutes by which a slot is over its wait limit, if it has one.
pub fn minutes_over(limits: Limits, slot: Slot, wait: Wait) -> Size {
  limit = limits.wait_for(slot.visit) else return 0
  max(wait.nine_in_ten - limit, 0)
}

fn total_minutes_over(limits: Limits, slots: [Slot], waits: [Wait]) -> Size {
  require slots.size == waits.size
  claim (result == 0) == keeps_wait_limits(limits, slots, waits)

  if not limits.has_wait() { return 0 }
  var total = 0
  for at, slot in slots {
    invariant total >= 0 and (total == 0) == keeps_wait_limits(limits, slots[..at], waits)

    total += minutes_over(limits, slot, waits[at])
  }

  total
}

// Returns the steps by which a chance is over its limit, rounded up.
fn steps_over(limit: Chance, chance: F64, precision: Precision) -> Size {
  // Rounding never turns no chance into some, so a limit of 0% needs no allowance.
  if chance <= limit + min(rounding_error, limit) { return 0 }
  steps = (100.0 * precision.steps_per_point * (chance - limit - rounding_error)).ceil()
  max(steps.to_int() else panic("a chance is finite"), 1)
}

pub fn score(day: Day, limits: Limits, slots: [Slot], precision: Precision = :points) -> Score {
  claim (result.wait_excess == 0)
    == keeps_wait_limits(limits, slots, forecast.forecast(day, slots).waits)
  claim (result.late_excess == 0)
    == keeps_late_limit(limits, forecast.forecast(day, slots).late_chance)
  claim result.cost == forecast.expected_cost(day, slots)

  outlook = forecast.forecast(day, slots)
  Score {
    wait_excess: total_minutes_over(limits, slots, outlook.waits),
    late_excess: if limits.late is some(limit) {
      steps_over(limit, outlook.late_chance, precision)
    } else {
      0
    },
    cost: outlook.totals.cost(day.costs),
  }
}
