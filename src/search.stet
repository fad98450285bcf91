// Plans a day, in three stages:
// 1. restarts.stet finds the cheapest template without limits, by climbing from many layouts.
// 2. under_limits.stet looks for one that keeps the limits, if that one doesn't.
// 3. This module chooses between that and a climb from the desk's starting template.
import ./climb { climb }
import ./day { Day, Limits, Slot }
import ./forecast { expected_cost }
import ./layout { can_be_booked }
import ./restarts { cheapest_climb }
import ./rules { is_valid }
import ./score { is_gain, is_no_worse, keeps_every_limit, score, worse_is_no_gain }
import ./under_limits { best_annealed, best_with_each_kind }

// `without_limits` is the plan for the same day with no limits and no starting template.
pub data Plan { slots: List<Slot>, without_limits: List<Slot> }

// Returns the best template found. A starting template is only given up for a real gain.
pub fn plan(day: Day, starting: List<Slot>?, limits: Limits = Limits {}) -> Plan {
  proved require can_be_booked(day)
  proved require if starting is some(given) { is_valid(day, given) }
  claim is_valid(day, result.slots) and is_valid(day, result.without_limits)
  claim if starting is some(given) {
    is_no_worse(score(day, limits, result.slots), score(day, limits, given))
  }

  // Nobody is moved for nothing.
  claim if starting is some(given) {
    result.slots == given
      or not is_no_worse(score(day, limits, given), score(day, limits, result.slots))
  }

  // Limits don't lead to a template that's worse, by their own score, than the one without them.
  claim result.without_limits == cheapest_climb(day)
  claim if starting is none and limits == Limits {} { result.slots == result.without_limits }
  claim not is_gain(score(day, limits, result.slots), score(day, limits, result.without_limits))

  // The desk never gets a template that misses a limit when one that keeps them all was at hand.
  claim if keeps_every_limit(day, limits, result.without_limits) {
    keeps_every_limit(day, limits, result.slots)
  }

  claim if starting is some(given) and keeps_every_limit(day, limits, given) {
    keeps_every_limit(day, limits, result.slots)
      and expected_cost(day, result.slots) <= expected_cost(day, given)
  }

  // A poor starting template doesn't hold the search back, and a good one is improved on.
  claim if starting is none {
    result.slots == best_with_each_kind(day, limits, cheapest_climb(day))
  }

  claim not is_gain(
    score(day, limits, result.slots),
    score(day, limits, best_with_each_kind(day, limits, cheapest_climb(day))),
  )
  claim if starting is some(given) {
    is_no_worse(score(day, limits, result.slots), score(day, limits, climb(day, given, limits)))
  }

  // Nor does a starting template hold on against what either kind of limit finds alone.
  claim if limits.has_both() {
    for_waits = best_annealed(day, limits.wait_only(), result.without_limits)
    not is_gain(score(day, limits, result.slots), score(day, limits, for_waits))
  }

  claim if limits.has_both() {
    for_lateness = best_annealed(day, limits.late_only(), result.without_limits)
    not is_gain(score(day, limits, result.slots), score(day, limits, for_lateness))
  }

  without_limits = cheapest_climb(day)
  fresh = best_with_each_kind(day, limits, without_limits)
  if starting is some(given) {
    improved = climb(day, given, limits)
    proof worse_is_no_gain(score(day, limits, improved), score(day, limits, fresh))
    if not is_gain(score(day, limits, improved), score(day, limits, fresh)) {
      return Plan { slots: improved, without_limits }
    }
  }

  Plan { slots: fresh, without_limits }
}

// Adding the other kind of limit never leads to a template that's worse by all of the limits.
pub proof fn both_limits_are_no_worse_than_one(
  day: Day,
  starting: List<Slot>?,
  limits: Limits,
  alone: Limits,
) {
  require can_be_booked(day), limits.has_wait(), limits.late is not none
  require if starting is some(given) { is_valid(day, given) }
  require identical(alone, Limits { wait: limits.wait, by_visit: limits.by_visit })
    or identical(alone, Limits { late: limits.late })
  claim if plan(day, starting, limits) returns both and plan(day, none, alone) returns one {
    not is_gain(score(day, limits, both.slots), score(day, limits, one.slots))
  }
}
