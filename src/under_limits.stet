// Finds a template that keeps the limits, or comes closest, by several runs of annealing. A
// starting template plays no part here, and `cheapest` is the one that was found without limits.
import parallel
import random
import ./anneal { anneal }
import ./climb { climb }
import ./day { Day, Limits, Slot }
import ./layout { can_be_booked }
import ./restarts { first_layout }
import ./rules { is_valid }
import ./score { Precision, is_better, is_gain, is_no_worse, keeps_every_limit, score }

// The number of runs, and the steps in each. A small day does better with many short runs.
table effort(slot_count: Size) -> (Size, Size) {
  0..=6   => (64, 300 * slot_count)
  7..=16  => (64, 2000 * slot_count)
  17..=24 => (16, 4000 * slot_count)
  25..=32 => (8, 4000 * slot_count)
  else    => (4, 4000 * slot_count)
}

// Anneals from a first layout, gets as close to the limits as single moves can, and then looks for
// savings that the score's rounding allows.
fn anneal_and_climb(day: Day, limits: Limits, steps: Size, number: Size) -> List<Slot> {
  proved require can_be_booked(day)
  claim is_valid(day, result)
  claim terminates

  // A fine count passes over a cheaper template that's a little later, so some runs are coarse.
  precision: Precision = if number % 4 == 3 { :points } else { :fine }
  var rng = random.new(u64(number))
  annealed = anneal(day, limits, precision, first_layout(day, number), steps, edit rng)
  climb(day, climb(day, annealed, limits, precision), limits)
}

// Returns the best of the runs and a climb from `cheapest`, unless that keeps the limits already.
pub fn best_annealed(day: Day, limits: Limits, cheapest: [Slot]) -> List<Slot> {
  proved require can_be_booked(day) and is_valid(day, cheapest)
  claim is_valid(day, result)
  claim is_no_worse(score(day, limits, result), score(day, limits, cheapest))
  claim if score(day, limits, cheapest).keeps_limits() { result == cheapest }

  if score(day, limits, cheapest).keeps_limits() { return cheapest }

  (count, steps) = effort(layout.unpinned_visits(day).size)
  runs = parallel.filled_by(count, number => anneal_and_climb(day, limits, steps, number))
  var best = climb(day, cheapest, limits)
  for found in runs {
    if is_gain(score(day, limits, best), score(day, limits, found)) { best = found }
  }

  best
}

// Returns `best`, unless a climb from `other` beats it. Even a rounding error counts here, since
// `plan` makes its own allowance for those, and two allowances would add up.
fn climb_if_better(day: Day, limits: Limits, best: [Slot], other: [Slot]) -> List<Slot> {
  proved require is_valid(day, best) and is_valid(day, other)
  claim is_valid(day, result)
  claim is_no_worse(score(day, limits, result), score(day, limits, best))
  claim is_no_worse(score(day, limits, result), score(day, limits, other))

  climbed = climb(day, other, limits)
  if is_better(score(day, limits, climbed), score(day, limits, best)) { climbed } else { best }
}

// One kind of limit can lead the search away from a template that keeps both, so this anneals under
// all of the limits, and then under each kind alone.
pub fn best_with_each_kind(day: Day, limits: Limits, cheapest: [Slot]) -> List<Slot> {
  proved require can_be_booked(day) and is_valid(day, cheapest)
  claim is_valid(day, result)
  claim is_no_worse(score(day, limits, result), score(day, limits, cheapest))
  claim if keeps_every_limit(day, limits, cheapest) { keeps_every_limit(day, limits, result) }
  claim if not limits.has_any() { result == cheapest }
  claim if not limits.has_both() { result == best_annealed(day, limits, cheapest) }
  claim if limits.has_both() {
    for_waits = best_annealed(day, limits.wait_only(), cheapest)
    is_no_worse(score(day, limits, result), score(day, limits, for_waits))
  }

  claim if limits.has_both() {
    for_lateness = best_annealed(day, limits.late_only(), cheapest)
    is_no_worse(score(day, limits, result), score(day, limits, for_lateness))
  }

  var best = best_annealed(day, limits, cheapest)
  if limits.has_both() {
    best = climb_if_better(day, limits, best, best_annealed(day, limits.wait_only(), cheapest))
    best = climb_if_better(day, limits, best, best_annealed(day, limits.late_only(), cheapest))
  }

  best
}
