// Simulated annealing. Keeping a limit can take several moves at once, each of which alone makes
// the score worse, so this makes random moves and lets some of the bad ones stand.
import random { Rng }
import ./day { Day, Limits, Slot }
import ./layout
import ./moves
import ./rules { is_valid }
import ./score { Precision, Score, is_gain, score }

// The temperature falls from the first of these to the second. These and the prices are shares of
// what the best template so far costs, and were chosen by trying limits on the days in test/days.
const first_temperature = 0.04
const last_temperature = 0.003

// What a minute over a wait limit, and a point over the late limit, are charged at first.
const minute_price = 0.002
const point_price = 0.006

// Those prices are multiplied by a markup. At the highest, hardly any saving outweighs a miss.
const lowest_markup = 0.1
const highest_markup = 1000.0

// Waits come first, so lateness drops to this once they can't be priced any higher.
const yielding_markup = 3.0

// A price rises while its limit is missed and falls while it's kept, so that the walk stays near
// the edge of the limit, where the cheap templates are. It can cross its whole range in a sixteenth
// of the steps, so it bites before the order of the visits has settled.
fn adjusted(markup: F64, is_missed: Bool, steps: Size) -> F64 {
  change = 150.0 / F64(steps)
  factor = if is_missed { 1.0 + change } else { 1.0 - change }
  (markup * factor).clamp(lowest_markup, highest_markup)
}

// `cost_scale` is what the best template so far costs. Any scale will do while that's nothing.
type Prices {
  precision: Precision,
  cost_scale: F64 = 1.0,
  wait_markup: F64 = 1.0,
  late_markup: F64 = 1.0,
}

fn Prices.adjust(edit self, current: Score, best: Score, steps: Size) {
  // Keeping the limits can cost a hundred times as much as ignoring them, so the scale follows.
  if best.cost > 0.0 { @cost_scale = best.cost }

  @wait_markup = adjusted(@wait_markup, current.wait_excess > 0, steps)
  @late_markup = adjusted(@late_markup, current.late_excess > 0, steps)
  if @wait_markup == highest_markup { @late_markup = min(@late_markup, yielding_markup) }
}

// Turns a score into one number, so that a limit can be traded for cost on the way.
fn Prices.total(self, scored: Score) -> F64 {
  points = F64(scored.late_excess) / @precision.steps_per_point
  scored.cost / @cost_scale
    + @wait_markup * minute_price * F64(scored.wait_excess)
    + @late_markup * point_price * points
}

// Tries this many random moves from `start`, and returns the best template that it came across.
pub fn anneal(
  day: Day,
  limits: Limits,
  precision: Precision,
  start: [Slot],
  steps: Size,
  edit rng: Rng,
) -> List<Slot> {
  proved require is_valid(day, start)
  claim is_valid(day, result)
  claim terminates

  times = layout.free_times(day)
  var placements = layout.to_placements(times, start)
  if placements.is_empty() { return start }

  var current = score(day, limits, start, precision)
  var best = copy start, best_score = current
  var prices = Prices { precision }
  for step in 0..steps {
    prices.adjust(current, best_score, steps)
    move = moves.random_move(edit rng, placements.size, times.size)
    moved = move.applied_to(placements, times.size) else continue
    if moved == placements { continue }

    slots = layout.to_slots(day, times, moved)
    after = score(day, limits, slots, precision)
    if is_gain(best_score, after) and rules.find_breach(day, slots) is none {
      best = slots
      best_score = after
    }

    temperature =
      first_temperature * (last_temperature / first_temperature).pow(F64(step) / F64(steps))
    if rng.float() < ((prices.total(current) - prices.total(after)) / temperature).exp() {
      placements = moved
      current = after
    }
  }

  best
}
