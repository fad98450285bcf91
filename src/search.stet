// Looks for a cheap template, by making one move after another while the expected cost falls.
import parallel
import random
import ./day { Day, Slot, Time }
import ./forecast { Cost, expected_cost }
import ./layout { Placement, can_be_booked }
import ./moves { Move }
import ./rules { is_valid }

// A smaller share of the cost than this is rounding error, and no reason to move anybody.
const least_gain = 1.0e-9

fn is_gain(before: Cost, after: Cost) -> Bool {
  // The limit is written out, so that this doesn't follow a slip in `least_gain`.
  claim result == (after < before and before - after > 1.0e-9 * before)

  after < before and before - after > least_gain * before
}

// The number of floats from 0 up to this cost. It can't fall forever, so the search ends.
spec fn rank(cost: Cost) -> Int { Int(cost.abs().bits()) }

proof fn lower_cost_has_lower_rank(lower: Cost, higher: Cost) {
  about rank(lower), rank(higher)
  claim if lower < higher { rank(lower) < rank(higher) }
  claim if lower == higher { rank(lower) == rank(higher) }
}

// The best template so far. `placements` are its unpinned slots.
type Best { slots: List<Slot>, placements: List<Placement>, cost: Cost }

spec fn Best.is_sound(self, day: Day) -> Bool {
  is_valid(day, @slots) and @cost == expected_cost(day, @slots)
}

// Makes the move if it leads to a valid template that's cheaper, and returns whether it did.
fn Best.try_move(edit self, day: Day, times: [Time], move: Move) -> Bool {
  proved require @is_sound(day)
  claim @is_sound(day)
  claim if result { @cost < old @cost } else { identical(self, old self) }

  placements = move.applied_to(@placements, times.size) else return false
  slots = layout.to_slots(day, times, placements)
  cost = expected_cost(day, slots)
  if not is_gain(@cost, cost) or rules.find_breach(day, slots) is not none { return false }
  self = Best { slots, placements, cost }
  true
}

// Returns a template that no single move improves.
pub fn improve(day: Day, start: [Slot]) -> List<Slot> {
  proved require is_valid(day, start)
  claim is_valid(day, result)
  claim expected_cost(day, result) <= expected_cost(day, start)
  claim result == start or expected_cost(day, result) < expected_cost(day, start)
  claim terminates

  times = layout.free_times(day)
  var best = Best {
    slots: start,
    placements: layout.to_placements(times, start),
    cost: expected_cost(day, start),
  }

  spec first_cost = best.cost
  all_moves =
    moves.shifts(best.placements.size) + moves.rearrangements(best.placements.size, times.size)
  loop {
    invariant best.is_sound(day) and best.cost <= first_cost
    decreases rank(best.cost)

    before = best.cost
    for move in all_moves {
      invariant best.is_sound(day) and best.cost <= before
      invariant best.slots == start or best.cost < first_cost

      while best.try_move(day, times, move) {
        invariant best.is_sound(day) and best.cost <= before
        invariant best.slots == start or best.cost < first_cost
        decreases rank(best.cost)
      }
    }

    if best.cost == before { return best.slots }
  }
}

// A search can get stuck where no single move helps, so it's run from several first layouts.
// One run's work grows with about the fourth power of the slots, so a crowded day gets fewer.
table attempt_count(slot_count: Int) -> Int {
  0..=24  => 64
  25..=32 => 32
  33..=48 => 8
  else    => 4
}

// The seed is the attempt's number, so the same day always gets the same template.
fn visit_order(day: Day, number: Size) -> List<Size> {
  proved require can_be_booked(day)
  claim layout.completes_pins(day, result)

  var order = layout.unpinned_visits(day), rng = random.new(u64(number))
  rng.shuffle(edit order)
  order
}

// A day with few visit types has few orders. An attempt whose order was already tried would only
// find the same template again, so it begins from random times.
fn first_layout(day: Day, number: Size) -> List<Slot> {
  proved require can_be_booked(day)
  claim is_valid(day, result)
  claim never panics

  order = visit_order(day, number)
  is_new = every earlier in 0..number { visit_order(day, earlier) != order }
  if is_new { return layout.first_template(day, order) }

  var rng = random.new(u64(number))
  layout.scattered_template(day, order, edit rng)
}

fn attempt(day: Day, number: Size) -> List<Slot> {
  proved require can_be_booked(day)
  claim is_valid(day, result)
  claim terminates

  improve(day, first_layout(day, number))
}

fn best_attempt(day: Day) -> List<Slot> {
  proved require can_be_booked(day)
  claim is_valid(day, result)
  claim every number in 0..attempt_count(layout.unpinned_visits(day).size) {
    expected_cost(day, result) <= expected_cost(day, attempt(day, number))
  }

  count = attempt_count(layout.unpinned_visits(day).size)
  found = parallel.filled_by(count, number => attempt(day, number))
  found.min_by(slots => expected_cost(day, slots)) else panic("there's at least one attempt")
}

// Returns the cheapest template found. An invalid starting template is left out, and a valid one is
// only given up for a real gain.
pub fn plan(day: Day, starting: List<Slot>?) -> List<Slot> {
  proved require can_be_booked(day)
  claim is_valid(day, result)
  claim if starting is some(given) and is_valid(day, given) {
    expected_cost(day, result) <= expected_cost(day, given)
  }

  // Nobody is moved for nothing.
  claim if starting is some(given) and is_valid(day, given) {
    result == given or expected_cost(day, result) < expected_cost(day, given)
  }

  // A poor starting template doesn't hold the search back, and a good one is improved on.
  claim if starting is none { result == best_attempt(day) }
  claim not is_gain(expected_cost(day, result), expected_cost(day, best_attempt(day)))
  claim if starting is some(given) and is_valid(day, given) {
    expected_cost(day, result) <= expected_cost(day, improve(day, given))
  }

  fresh = best_attempt(day)
  if starting is some(given) and rules.find_breach(day, given) is none {
    improved = improve(day, given)
    if not is_gain(expected_cost(day, improved), expected_cost(day, fresh)) { return improved }
  }

  fresh
}
