// A slow, plain account of how a template runs. It shares no code with the forecast that it checks.
import ./day { Costs, Day, Limits, Slot, Span }

// Expected minutes for the whole day. `waits` has the chance of each wait, for each slot.
pub data Figures {
  waits: List<Map<Int, F64>>,
  waiting: F64 = 0.0,
  idle: F64 = 0.0,
  in_lunch: F64 = 0.0,
  after_close: F64 = 0.0,
  late_chance: F64 = 0.0,
}

pub fn Figures.cost(self, costs: Costs) -> F64 {
  costs.waiting * @waiting + costs.idle * @idle + costs.overtime * (@in_lunch + @after_close)
}

pub fn Figures.average_wait(self, at: Size) -> F64 {
  var average = 0.0
  for minutes, chance in @waits[at] { average += chance * F64(minutes) }
  average
}

fn Figures.chance_within(self, at: Size, limit: Int) -> F64 {
  var sum = 0.0
  for minutes, chance in @waits[at] {
    if minutes <= limit { sum += chance }
  }

  sum
}

// Whether `limit` is the shortest wait that isn't exceeded on this share of all days.
pub fn Figures.is_shortest_wait(self, at: Size, limit: Int, share: F64) -> Bool {
  @chance_within(at, limit - 1) < share - 1.0e-12 <= @chance_within(at, limit)
}

pub fn wait_limit(limits: Limits, visit: Size) -> Int? {
  for limit in limits.by_visit {
    if limit.visit == visit { return limit.minutes }
  }

  limits.wait
}

// For each slot, the minutes that its limit would have to rise to be kept on nine days in ten.
pub fn Figures.minutes_over(self, limits: Limits, slots: [Slot]) -> List<Int> {
  List.filled_by(slots.size, at => {
    limit = wait_limit(limits, slots[at].visit) else return 0
    var over = 0
    while @chance_within(at, limit + over) < 0.9 - 1.0e-12 { over += 1 }
    over
  })
}

// The whole percentage points that the late limit would have to rise to be kept.
pub fn Figures.points_over(self, limits: Limits) -> Int {
  limit = limits.late else return 0
  var over = Int(limit == 0.0 and @late_chance > 0.0)
  while @late_chance > limit + F64(over) / 100.0 + 1.0e-12 { over += 1 }
  over
}

// One way that the day can go: each patient's length, or none for a no-show.
data Outcome { chance: F64, lengths: List<Int?> }

fn every_outcome(day: Day, slots: [Slot]) -> List<Outcome> {
  var outcomes: List<Outcome> = [Outcome { chance: 1.0, lengths: [] }]
  for slot in slots {
    visit_type = day.visits[slot.visit]
    var choices: List<(F64, Int?)> = [(visit_type.no_show, none)]
    for bar in visit_type.lengths {
      choices.push(((1.0 - visit_type.no_show) * bar.chance, Int(bar.minutes)))
    }

    outcomes = outcomes.flat_map(before => choices.map(((chance, length)) => {
      var lengths = before.lengths
      lengths.push(length)
      Outcome { chance: before.chance * chance, lengths }
    }))
  }

  outcomes
}

// Plays out every outcome, and looks at the chair one minute at a time.
pub fn play_out(day: Day, slots: [Slot]) -> Figures {
  var figures = Figures { waits: List.filled(slots.size, Map<Int, F64>()) }
  is_lunch = List.filled_by(2 * 24 * 60, minute => {
    day.hours.lunch is some(lunch) and lunch.from <= minute < lunch.until
  })

  for outcome in every_outcome(day, slots) {
    var now: Int = day.hours.open.from, is_late = false
    for at, slot in slots {
      while now < slot.start {
        if not is_lunch[now] { figures.idle += outcome.chance }
        now += 1
      }

      figures.waits[at].get_or_insert(now - slot.start, 0.0) += outcome.chance
      length = outcome.lengths[at] else continue
      figures.waiting += outcome.chance * F64(now - slot.start)
      for _ in 0..length {
        if is_lunch[now] { figures.in_lunch += outcome.chance }
        if now >= day.hours.open.until {
          figures.after_close += outcome.chance
          is_late = true
        }

        now += 1
      }
    }

    if is_late { figures.late_chance += outcome.chance }
  }

  figures
}

fn minutes_in(span: Span?, from: Int, until: Int) -> Int {
  known = span else return 0
  max(min(until, known.until) - max(from, known.from), 0)
}

// Gives the same figures for a day with too many outcomes to list, by treating as one all those
// that leave the chair free at the same time.
pub fn play_merged(day: Day, slots: [Slot]) -> Figures {
  var figures = Figures { waits: List.filled(slots.size, Map<Int, F64>()) }
  var free_at = Map<Int, F64>()
  free_at[day.hours.open.from] = 1.0
  for at, slot in slots {
    visit_type = day.visits[slot.visit]
    var next = Map<Int, F64>()
    for free, chance in free_at {
      begin = max(free, slot.start)
      figures.idle += chance * F64(begin - free - minutes_in(day.hours.lunch, free, begin))
      figures.waits[at].get_or_insert(begin - slot.start, 0.0) += chance
      next.get_or_insert(begin, 0.0) += chance * visit_type.no_show
      for bar in visit_type.lengths {
        seen = chance * (1.0 - visit_type.no_show) * bar.chance
        end = begin + bar.minutes
        figures.waiting += seen * F64(begin - slot.start)
        figures.in_lunch += seen * F64(minutes_in(day.hours.lunch, begin, end))
        figures.after_close += seen * F64(max(end - max(begin, day.hours.open.until), 0))
        next.get_or_insert(end, 0.0) += seen
      }
    }

    free_at = next
  }

  for free, chance in free_at {
    if free > day.hours.open.until { figures.late_chance += chance }
  }

  figures
}
