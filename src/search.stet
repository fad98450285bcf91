// Plans a day, in three stages:
// 1. restarts.stet finds the cheapest template without limits, by climbing from many layouts.
// 2. under_limits.stet looks for one that keeps the limits, if that one doesn't.
// 3. This module chooses between that and a climb from the desk's starting template.
part proofs/search

import ./climb { climb }
import ./day { Day, Limits, Slot }
import ./forecast { expected_cost }
import ./layout { can_be_booked }
import ./restarts { cheapest_climb }
import ./rules { is_valid }
import ./score { is_gain, is_no_worse, keeps_every_limit, score, worse_is_no_gain }
import ./under_limits { best_annealed, best_with_each_kind }

// `without_limits` is the plan for the same day with no limits and no starting template.
pub data Plan { slots: List<Slot>, without_limits: List<Slot> }

// Returns the best template found. Its claims, and the lemmas below it, are what the desk is
// promised.
pub fn plan(day: Day, starting: List<Slot>?, limits: Limits = Limits {}) -> Plan {
  proved require can_be_booked(day)
  proved require if starting is some(given) { is_valid(day, given) }
  claim is_valid(day, result.slots) and is_valid(day, result.without_limits)

  // The result never scores worse than the starting template, and nobody is rebooked for nothing.
  claim if starting is some(given) {
    is_no_worse(score(day, limits, result.slots), score(day, limits, given))
  }

  claim if starting is some(given) {
    result.slots == given
      or not is_no_worse(score(day, limits, given), score(day, limits, result.slots))
  }

  // Limits don't lead to a template that's worse, by their own score, than the one without them.
  claim result.without_limits == cheapest_climb(day)
  claim not is_gain(score(day, limits, result.slots), score(day, limits, result.without_limits))

  // The desk never gets a template that misses a limit when one that keeps them all was at hand.
  claim if keeps_every_limit(day, limits, result.without_limits) {
    keeps_every_limit(day, limits, result.slots)
  }

  claim if starting is some(given) and keeps_every_limit(day, limits, given) {
    keeps_every_limit(day, limits, result.slots)
      and expected_cost(day, result.slots) <= expected_cost(day, given)
  }

  without_limits = cheapest_climb(day)
  fresh = best_with_each_kind(day, limits, without_limits)
  if starting is some(given) {
    climbed = climb(day, given, limits)

    // Finding `fresh` has already scored `without_limits`.
    prove score(day, limits, without_limits) returns _

    // What holds its own against `fresh` does so against anything worse, such as `without_limits`.
    prove is_no_worse(score(day, limits, fresh), score(day, limits, without_limits))
    proof worse_is_no_gain(score(day, limits, climbed), score(day, limits, fresh))
    if not is_gain(score(day, limits, climbed), score(day, limits, fresh)) {
      return Plan { slots: climbed, without_limits }
    }
  }

  Plan { slots: fresh, without_limits }
}

// The template without limits is what the day gets with no limits and no starting template.
pub proof fn without_limits_is_the_plain_plan(day: Day, starting: List<Slot>?, limits: Limits) {
  require can_be_booked(day)
  require if starting is some(given) { is_valid(day, given) }
  claim if plan(day, starting, limits) returns limited and plan(day, none) returns plain {
    limited.without_limits == plain.slots
  }

  // With no limits and no starting template, the later stages hand back what the first one found.
  plan_follows_its_stages(day, none, Limits {})
}

// A poor starting template doesn't hold the search back.
pub proof fn starting_is_no_worse_than_none(day: Day, given: List<Slot>, limits: Limits) {
  require can_be_booked(day), is_valid(day, given)
  claim if plan(day, given, limits) returns started and plan(day, none, limits) returns fresh {
    not is_gain(score(day, limits, started.slots), score(day, limits, fresh.slots))
  }
}

// Adding the other kind of limit never leads to a template that's worse by all of the limits.
pub proof fn both_limits_are_no_worse_than_one(
  day: Day,
  starting: List<Slot>?,
  limits: Limits,
  alone: Limits,
) {
  require can_be_booked(day), limits.has_wait(), limits.late is not none
  require if starting is some(given) { is_valid(day, given) }
  require identical(alone, Limits { wait: limits.wait, by_visit: limits.by_visit })
    or identical(alone, Limits { late: limits.late })
  claim if plan(day, starting, limits) returns both
      and plan(day, none, alone) returns one
      and score(day, limits, both.slots) returns own
      and score(day, limits, one.slots) returns other {
    not is_gain(own, other)
  }

  plan_follows_its_stages(day, starting, limits)
  plan_follows_its_stages(day, none, alone)
  if plan(day, starting, limits) returns both
      and plan(day, none, alone) returns one
      and score(day, limits, both.slots) returns own
      and score(day, limits, one.slots) returns other {
    fresh = best_with_each_kind(day, limits, cheapest_climb(day))
    prove one.slots == best_annealed(day, alone, cheapest_climb(day))
    prove score(day, limits, fresh) returns _
    prove is_no_worse(score(day, limits, fresh), other)
    prove not is_gain(own, score(day, limits, fresh))
    worse_is_no_gain(own, score(day, limits, fresh))
  }
}
