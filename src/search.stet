// Looks for a good template, by making one move after another while the score falls.
import parallel
import random
import ./anneal { anneal }
import ./day { Day, Limits, Slot, Time }
import ./forecast { Cost, expected_cost }
import ./layout { Placement, can_be_booked }
import ./moves { Move }
import ./rules { is_valid }
import ./score {
  Precision, Score, is_gain, is_no_worse, keeps_every_limit, score, worse_is_no_gain,
}

// The number of floats from 0 up to this cost. It can't fall forever, so the search ends.
spec fn rank(cost: Cost) -> Int { Int(cost.abs().bits()) }

proof fn lower_cost_has_lower_rank(lower: Cost, higher: Cost) {
  about rank(lower), rank(higher)
  claim if lower < higher { rank(lower) < rank(higher) }
  claim if lower == higher { rank(lower) == rank(higher) }
}

// The best template so far. `placements` are its unpinned slots.
type Best { slots: List<Slot>, placements: List<Placement>, score: Score }

spec fn Best.is_sound(self, day: Day, limits: Limits, precision: Precision) -> Bool {
  is_valid(day, @slots) and @score == score(day, limits, @slots, precision)
}

// Makes the move if it leads to a valid template that's better, and returns whether it did.
fn Best.try_move(
  edit self,
  day: Day,
  limits: Limits,
  precision: Precision,
  times: [Time],
  move: Move,
) -> Bool {
  proved require @is_sound(day, limits, precision)
  claim @is_sound(day, limits, precision)
  claim if result { not is_no_worse(old @score, @score) } else { identical(self, old self) }

  placements = move.applied_to(@placements, times.size) else return false
  slots = layout.to_slots(day, times, placements)
  after = score(day, limits, slots, precision)
  if not is_gain(@score, after) or rules.find_breach(day, slots) is not none { return false }
  self = Best { slots, placements, score: after }
  true
}

// Returns a template that no single move improves.
pub fn improve(
  day: Day,
  start: [Slot],
  limits: Limits = Limits {},
  precision: Precision = :points,
) -> List<Slot> {
  proved require is_valid(day, start)
  claim is_valid(day, result)
  claim is_no_worse(score(day, limits, result, precision), score(day, limits, start, precision))
  claim result == start
    or not is_no_worse(score(day, limits, start, precision), score(day, limits, result, precision))
  claim terminates

  times = layout.free_times(day)
  var best = Best {
    slots: start,
    placements: layout.to_placements(times, start),
    score: score(day, limits, start, precision),
  }

  spec first = best.score
  all_moves =
    moves.shifts(best.placements.size) + moves.rearrangements(best.placements.size, times.size)
  loop {
    // The best so far is always valid, and never worse than the start.
    invariant best.is_sound(day, limits, precision) and is_no_worse(best.score, first)
    decreases (best.score.wait_excess, best.score.late_excess, rank(best.score.cost))

    before = best.score
    for move in all_moves {
      while best.try_move(day, limits, precision, times, move) {
        invariant best.is_sound(day, limits, precision) and is_no_worse(best.score, before)
        invariant best.slots == start or not is_no_worse(first, best.score)
        decreases (best.score.wait_excess, best.score.late_excess, rank(best.score.cost))
      }
    }

    if best.score == before { return best.slots }
  }
}

// A search can get stuck where no single move helps, so it's run from several first layouts.
// One run's work grows with about the fourth power of the slots, so a crowded day gets fewer.
table attempt_count(slot_count: Int) -> Int {
  0..=24  => 64
  25..=32 => 32
  33..=48 => 8
  else    => 4
}

// The seed is the attempt's number, so the same day always gets the same template.
fn visit_order(day: Day, number: Size) -> List<Size> {
  proved require can_be_booked(day)
  claim layout.completes_pins(day, result)

  var order = layout.unpinned_visits(day), rng = random.new(u64(number))
  rng.shuffle(edit order)
  order
}

// A day with few visit types has few orders. An attempt whose order was already tried would only
// find the same template again, so it begins from random times.
fn first_layout(day: Day, number: Size) -> List<Slot> {
  proved require can_be_booked(day)
  claim is_valid(day, result)
  claim never panics

  order = visit_order(day, number)
  is_new = every earlier in 0..number { visit_order(day, earlier) != order }
  if is_new { return layout.first_template(day, order) }

  var rng = random.new(u64(number))
  layout.scattered_template(day, order, edit rng)
}

fn attempt(day: Day, number: Size) -> List<Slot> {
  proved require can_be_booked(day)
  claim is_valid(day, result)
  claim terminates

  improve(day, first_layout(day, number))
}

fn best_attempt(day: Day) -> List<Slot> {
  proved require can_be_booked(day)
  claim is_valid(day, result)
  claim every number in 0..attempt_count(layout.unpinned_visits(day).size) {
    expected_cost(day, result) <= expected_cost(day, attempt(day, number))
  }

  count = attempt_count(layout.unpinned_visits(day).size)
  found = parallel.filled_by(count, number => attempt(day, number))
  found.min_by(slots => expected_cost(day, slots)) else panic("there's at least one attempt")
}

// The runs under limits, and the steps in each. A small day does better with many short runs.
table effort(slot_count: Size) -> (Size, Size) {
  0..=6   => (64, 300 * slot_count)
  7..=16  => (64, 2000 * slot_count)
  17..=24 => (16, 4000 * slot_count)
  25..=32 => (8, 4000 * slot_count)
  else    => (4, 4000 * slot_count)
}

// Anneals from a first layout, gets as close to the limits as single moves can, and then looks for
// savings that the score's rounding allows.
fn run_within(day: Day, limits: Limits, steps: Size, number: Size) -> List<Slot> {
  proved require can_be_booked(day)
  claim is_valid(day, result)
  claim terminates

  // A fine count passes over a cheaper template that's a little later, so some runs are coarse.
  precision: Precision = if number % 4 == 3 { :points } else { :fine }
  var rng = random.new(u64(number))
  annealed = anneal(day, limits, precision, first_layout(day, number), steps, edit rng)
  improve(day, improve(day, annealed, limits, precision), limits)
}

// Returns the best template found under the limits, given the cheapest one found without them.
fn best_within(day: Day, limits: Limits, cheapest: [Slot]) -> List<Slot> {
  proved require can_be_booked(day) and is_valid(day, cheapest)
  claim is_valid(day, result)
  claim is_no_worse(score(day, limits, result), score(day, limits, cheapest))
  claim if score(day, limits, cheapest).keeps_limits() { result == cheapest }

  if score(day, limits, cheapest).keeps_limits() { return cheapest }

  (count, steps) = effort(layout.unpinned_visits(day).size)
  runs = parallel.filled_by(count, number => run_within(day, limits, steps, number))
  var best = improve(day, cheapest, limits)
  for found in runs {
    if is_gain(score(day, limits, best), score(day, limits, found)) { best = found }
  }

  best
}

// Returns `best`, unless improving `other` beats it. Even a rounding error counts here, since
// `plan` makes its own allowance for those, and two allowances would add up.
fn better_of(day: Day, limits: Limits, best: [Slot], other: [Slot]) -> List<Slot> {
  proved require is_valid(day, best) and is_valid(day, other)
  claim is_valid(day, result)
  claim is_no_worse(score(day, limits, result), score(day, limits, best))
  claim is_no_worse(score(day, limits, result), score(day, limits, other))

  improved = improve(day, other, limits)
  (before, after) = (score(day, limits, best), score(day, limits, improved))
  if (after.excess(), after.cost) < (before.excess(), before.cost) { improved } else { best }
}

// Returns the best template found without a starting one. One kind of limit can lead the search
// away from a template that keeps both, so each kind is also tried alone.
fn best_fresh(day: Day, limits: Limits, cheapest: [Slot]) -> List<Slot> {
  proved require can_be_booked(day) and is_valid(day, cheapest)
  claim is_valid(day, result)
  claim is_no_worse(score(day, limits, result), score(day, limits, cheapest))
  claim if not limits.has_both() { result == best_within(day, limits, cheapest) }
  claim if limits.has_both() {
    own = score(day, limits, result)
    is_no_worse(own, score(day, limits, best_within(day, limits.wait_only(), cheapest)))
      and is_no_worse(own, score(day, limits, best_within(day, limits.late_only(), cheapest)))
  }

  var best = best_within(day, limits, cheapest)
  if limits.has_both() {
    best = better_of(day, limits, best, best_within(day, limits.wait_only(), cheapest))
    best = better_of(day, limits, best, best_within(day, limits.late_only(), cheapest))
  }

  best
}

// `without_limits` is the plan for the same day with no limits and no starting template.
pub data Plan { slots: List<Slot>, without_limits: List<Slot> }

// Returns the best template found. An invalid starting template is left out, and a valid one is
// only given up for a real gain.
pub fn plan(day: Day, starting: List<Slot>?, limits: Limits = Limits {}) -> Plan {
  proved require can_be_booked(day)
  claim is_valid(day, result.slots) and is_valid(day, result.without_limits)
  claim if starting is some(given) and is_valid(day, given) {
    is_no_worse(score(day, limits, result.slots), score(day, limits, given))
  }

  // Nobody is moved for nothing.
  claim if starting is some(given) and is_valid(day, given) {
    result.slots == given
      or not is_no_worse(score(day, limits, given), score(day, limits, result.slots))
  }

  // Limits don't lead to a template that's worse, by their own score, than the one without them.
  claim result.without_limits == best_attempt(day)
  claim if starting is none and limits == Limits {} { result.slots == result.without_limits }
  claim not is_gain(score(day, limits, result.slots), score(day, limits, result.without_limits))

  // The desk never gets a template that misses a limit when one that keeps them all was at hand.
  claim if keeps_every_limit(day, limits, result.without_limits) {
    keeps_every_limit(day, limits, result.slots)
  }

  claim if starting is some(given)
      and is_valid(day, given)
      and keeps_every_limit(day, limits, given) {
    keeps_every_limit(day, limits, result.slots)
      and expected_cost(day, result.slots) <= expected_cost(day, given)
  }

  // A poor starting template doesn't hold the search back, and a good one is improved on.
  claim if starting is none { result.slots == best_fresh(day, limits, best_attempt(day)) }
  claim not is_gain(
    score(day, limits, result.slots),
    score(day, limits, best_fresh(day, limits, best_attempt(day))),
  )
  claim if starting is some(given) and is_valid(day, given) {
    is_no_worse(score(day, limits, result.slots), score(day, limits, improve(day, given, limits)))
  }

  // Nor does a starting template hold on against what either kind of limit finds alone.
  claim if limits.has_both() {
    for_waits = best_within(day, limits.wait_only(), result.without_limits)
    not is_gain(score(day, limits, result.slots), score(day, limits, for_waits))
  }

  claim if limits.has_both() {
    for_lateness = best_within(day, limits.late_only(), result.without_limits)
    not is_gain(score(day, limits, result.slots), score(day, limits, for_lateness))
  }

  without_limits = best_attempt(day)
  fresh = best_fresh(day, limits, without_limits)
  if starting is some(given) and rules.find_breach(day, given) is none {
    improved = improve(day, given, limits)
    proof worse_is_no_gain(score(day, limits, improved), score(day, limits, fresh))
    if not is_gain(score(day, limits, improved), score(day, limits, fresh)) {
      return Plan { slots: improved, without_limits }
    }
  }

  Plan { slots: fresh, without_limits }
}

// Adding the other kind of limit never leads to a template that's worse by all of the limits.
pub proof fn both_limits_are_no_worse_than_one(
  day: Day,
  starting: List<Slot>?,
  limits: Limits,
  alone: Limits,
) {
  require can_be_booked(day), limits.has_wait(), limits.late is not none
  require identical(alone, Limits { wait: limits.wait, by_visit: limits.by_visit })
    or identical(alone, Limits { late: limits.late })
  claim if plan(day, starting, limits) returns both and plan(day, none, alone) returns one {
    not is_gain(score(day, limits, both.slots), score(day, limits, one.slots))
  }
}
