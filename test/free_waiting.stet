// Draws days with limits, and plans each with waiting free, nearly free and priced. By its own
// costs, each plan has to be about as good as the templates that the other prices lead to.
import random { Rng }
import /src/day { Costs, Day, Limits }
import /src/day_file
import /src/layout
import /src/score { Score, score }
import /src/search

const day_count = 16
const waiting_costs = [0.0, 0.1, 1.0]

table Visit | minutes: Int | no_show: Int | lengths: Str {
  checkup   | 20           | 10           | "15:6 20:14 25:11 30:5 40:2"
  cleaning  | 40           | 8            | "40:3 45:9 50:3"
  crown     | 65           | 3            | "50:4 60:9 75:5 90:2"
  emergency | 15           | 40           | "15:4 30:5 45:2"
  exam      | 15           | 12           | "10:20 15:45 20:25 25:7 35:3"
  filling   | 40           | 5            | "30:5 35:9 40:12 50:7 60:3 75:1"
}

// Six or seven hours of work, in a day of eight or nine.
fn random_file(edit rng: Rng) -> Text {
  var booked = List<Visit>()
  while booked.sum(visit => visit.minutes) < 6 * 60 {
    booked.push(Visit.all[rng.below(Visit.all.size)])
  }

  var text = "hours 08:00-{rng.between(16, 17)}:00\ngrid {5 * rng.between(1, 3)}\n"
  text.add("waiting-cost 0\nidle-cost {rng.between(1, 3)}\novertime-cost {rng.between(2, 6)}\n")
  for visit in Visit.all {
    text.add("visit {visit.name}\ncount {booked.count(other => other == visit)}\n")
    text.add("no-show {visit.no_show}%\nlengths {visit.lengths}\n")
  }

  if rng.chance(0.25) { text.add("lunch 12:00-13:00\n") }
  if rng.chance(0.5) { text.add("pin {rng.between(9, 11)}:00 {booked[0].name}\n") }
  if rng.chance(0.5) { text.add("late-limit {5 * rng.between(1, 8)}%\n") }
  text + "wait-limit {5 * rng.between(2, 4)}\n"
}

// How a plan falls short of a template that another price led to.
type Shortfall =
  | dearer       // by over 5%, and no closer to the limits
  | missed       // the other keeps every limit
  | further_off  // both miss a limit

fn shortfall(own: Score, other: Score) -> Shortfall? {
  if other.excess() == own.excess() and own.cost > 1.05 * other.cost { return :dearer }
  if other.excess() >= own.excess() { return none }
  if other.keeps_limits() { :missed } else { :further_off }
}

// Lists each way in which any of the day's plans falls short, once.
fn shortfalls(day: Day, limits: Limits) -> List<Shortfall> {
  days = waiting_costs.map(waiting => Day { ..day, costs: Costs { ..day.costs, waiting } })
  templates = days.map(priced => {
    if layout.find_obstacle(priced) is not none { panic("a drawn day can be booked") }
    search.plan(priced, none, limits).slots
  })

  var found = Set<Shortfall>()
  for at, priced in days {
    scores = templates.map(slots => score(priced, limits, slots))
    found.extend(scores.filter_map(other => shortfall(scores[at], other)))
  }

  found.keys()
}

fn main() -> u8 {
  var all = List<Shortfall>()
  for seed in 0..day_count {
    var rng = random.new(u64(seed))
    text = random_file(edit rng)
    file = day_file.parse(text)
    found = shortfalls(file.day, file.limits)
    if not found.is_empty() { Console.print("{found} on this day:\n{text}") }
    all += found
  }

  // The search is local. Where no price keeps the limits, luck can decide which comes closest.
  if all.is_empty() or all == [:further_off] { 0 } else { 1 }
}
