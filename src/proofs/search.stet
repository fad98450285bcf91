// The stepping stones from the search's stages to the promises that compare two plans.
part of search

proof fn plan_follows_its_stages(day: Day, starting: List<Slot>?, limits: Limits) {
  require can_be_booked(day)
  require if starting is some(given) { is_valid(day, given) }

  // A proof knows nothing about a call until it knows that the call returns.
  claim if plan(day, starting, limits) returns _ {
    cheapest_climb(day) returns _
      and best_with_each_kind(day, limits, cheapest_climb(day)) returns _
  }

  // The plan is what the stages found, unless a starting template holds its own against that.
  claim if starting is none and plan(day, starting, limits) returns planned {
    planned.slots == best_with_each_kind(day, limits, cheapest_climb(day))
  }

  claim if starting is not none and plan(day, starting, limits) returns planned {
    fresh = best_with_each_kind(day, limits, cheapest_climb(day))
    score(day, limits, fresh) returns _
      and not is_gain(score(day, limits, planned.slots), score(day, limits, fresh))
  }

  // A good starting template is improved on.
  claim if starting is some(given) and plan(day, starting, limits) returns planned {
    is_no_worse(score(day, limits, planned.slots), score(day, limits, climb(day, given, limits)))
  }
}
