// Improves a template by making one move after another while the score falls.
import ./day { Day, Limits, Slot, Time }
import ./forecast { Cost }
import ./layout { Placement }
import ./moves { Move }
import ./rules { is_valid }
import ./score { Precision, Score, is_gain, is_no_worse, score }

// The number of floats from 0 up to this cost. It can't fall forever, so the climb ends.
spec fn rank(cost: Cost) -> Int { Int(cost.abs().bits()) }

proof fn lower_cost_has_lower_rank(lower: Cost, higher: Cost) {
  about rank(lower), rank(higher)
  claim if lower < higher { rank(lower) < rank(higher) }
  claim if lower == higher { rank(lower) == rank(higher) }
}

// The best template so far. `placements` are its unpinned slots.
type Best { slots: List<Slot>, placements: List<Placement>, score: Score }

spec fn Best.is_sound(self, day: Day, limits: Limits, precision: Precision) -> Bool {
  is_valid(day, @slots) and @score == score(day, limits, @slots, precision)
}

// Makes the move if it leads to a valid template that's better, and returns whether it did.
fn Best.try_move(
  edit self,
  day: Day,
  limits: Limits,
  precision: Precision,
  times: [Time],
  move: Move,
) -> Bool {
  proved require @is_sound(day, limits, precision)
  claim @is_sound(day, limits, precision)
  claim if result { not is_no_worse(old @score, @score) } else { identical(self, old self) }

  placements = move.applied_to(@placements, times.size) else return false
  slots = layout.to_slots(day, times, placements)
  after = score(day, limits, slots, precision)
  if not is_gain(@score, after) or rules.find_breach(day, slots) is not none { return false }
  self = Best { slots, placements, score: after }
  true
}

// Returns a template that no single move improves.
pub fn climb(
  day: Day,
  start: [Slot],
  limits: Limits = Limits {},
  precision: Precision = :points,
) -> List<Slot> {
  proved require is_valid(day, start)
  claim is_valid(day, result)
  claim is_no_worse(score(day, limits, result, precision), score(day, limits, start, precision))
  claim result == start
    or not is_no_worse(score(day, limits, start, precision), score(day, limits, result, precision))
  claim terminates

  times = layout.free_times(day)
  var best = Best {
    slots: start,
    placements: layout.to_placements(times, start),
    score: score(day, limits, start, precision),
  }

  spec first = best.score
  all_moves =
    moves.shifts(best.placements.size) + moves.rearrangements(best.placements.size, times.size)
  loop {
    // The best so far is always valid, and never worse than the start.
    invariant best.is_sound(day, limits, precision) and is_no_worse(best.score, first)
    decreases (best.score.wait_excess, best.score.late_excess, rank(best.score.cost))

    before = best.score
    for move in all_moves {
      while best.try_move(day, limits, precision, times, move) {
        invariant best.is_sound(day, limits, precision) and is_no_worse(best.score, before)
        invariant best.slots == start or not is_no_worse(first, best.score)
        decreases (best.score.wait_excess, best.score.late_excess, rank(best.score.cost))
      }
    }

    if best.score == before { return best.slots }
  }
}
