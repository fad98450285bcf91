// Works out how a template will run, by carrying the distribution of delay from slot to slot.
import ./day { Costs, Day, Hours, Slot, Time, VisitType }

// Expected minutes for the whole day. Waiting is added up over the patients who turn up.
pub data Totals { waiting: F64 = 0.0, idle: F64 = 0.0, in_lunch: F64 = 0.0, after_close: F64 = 0.0 }

// A patient's wait in minutes, if they turn up. `median` and `nine_in_ten` are the shortest waits
// that aren't exceeded on half of all days, and on nine days in ten.
pub data Wait { average: F64, median: Int, nine_in_ten: Int }

pub data Forecast { waits: List<Wait>, totals: Totals, late_chance: F64 }

pub type Cost = F64 where it >= 0.0

// The chair, partway through the day. `chances[k]` is the chance that it's next free at
// `from + k * step`, where `from` is the latest slot's start, or else opening time.
type Chair { from: Time, step: Int, chances: List<F64>, totals: Totals }

// Sums of chances can miss their exact values by this much.
pub const rounding_error = 1.0e-12

pub fn Totals.cost(self, costs: Costs) -> Cost {
  costs.waiting * @waiting + costs.idle * @idle + costs.overtime * (@in_lunch + @after_close)
}

// Every delay is a multiple of this, so histograms in five-minute bars need a fifth of the work.
fn common_step(day: Day) -> Int {
  var step: Int = day.hours.grid
  for visit_type in day.visits {
    for bar in visit_type.lengths { step = step.gcd(bar.minutes) }
  }

  step
}

fn Chair.at_opening(day: Day) -> Chair {
  Chair { from: day.hours.open.from, step: common_step(day), chances: [1.0], totals: Totals {} }
}

// Returns the expected value of a function of the time when the chair is next free.
fn Chair.expected(self, value: fn(Int) -> Int) -> F64 {
  var sum = 0.0
  for k, chance in @chances { sum += chance * F64(value(@from + k * @step)) }
  sum
}

// Counts the morning's work that falls in lunch, if lunch begins on the way to `time`. All of the
// morning's patients have arrived by then, so the chair is busy until it's next free.
fn Chair.pass_lunch(edit self, hours: Hours, time: Time) {
  if hours.lunch is some(lunch) and @from < lunch.from < time {
    @totals.in_lunch += @expected(free => free.clamp(lunch.from, lunch.until) - lunch.from)
  }
}

fn minutes_outside_lunch(hours: Hours, from: Int, until: Int) -> Int {
  lunch = hours.lunch else return until - from
  until - from - max(min(until, lunch.until) - max(from, lunch.from), 0)
}

// Moves on to a slot's start, after which `chances` is the distribution of that slot's delay.
fn Chair.advance_to(edit self, hours: Hours, start: Time) {
  require start >= @from and (start - @from) % @step == 0

  @pass_lunch(hours, start)
  early_count = min((start - @from) / @step, @chances.size)
  var early_chance = 0.0
  for k in 0..early_count {
    early_chance += @chances[k]
    @totals.idle += @chances[k] * F64(minutes_outside_lunch(hours, @from + k * @step, start))
  }

  @chances.remove_range(0, early_count)
  @chances.grow_to(1, 0.0)
  @chances[0] += early_chance
  @from = start
}

fn Chair.average_delay(self) -> F64 { @expected(free => free - @from) }

// Returns the shortest delay that isn't exceeded with at least this chance.
fn Chair.delay_quantile(self, share: F64) -> Int {
  var sum = 0.0
  for k, chance in @chances {
    sum += chance
    if sum >= share - rounding_error { return k * @step }
  }

  panic("the chances add up to 1")
}

simd fn add_scaled(edit sums: [F64], terms: [F64], scale: F64) {
  require sums.size == terms.size

  for k in 0..terms.size { sums[k] += scale * terms[k] }
}

// Sees the patient whose slot has just started. A no-show doesn't wait, and takes no time.
fn Chair.treat(edit self, visit_type: VisitType) {
  show_chance = 1.0 - visit_type.no_show
  @totals.waiting += show_chance * @average_delay()

  longest = visit_type.lengths.max_by(bar => bar.minutes) else panic("a histogram has a bar")
  size = @chances.size
  var next = List.filled(size + longest.minutes / @step, 0.0)
  add_scaled(edit next[..size], @chances, visit_type.no_show)
  for bar in visit_type.lengths {
    offset = bar.minutes / @step
    add_scaled(edit next[offset..offset + size], @chances, show_chance * bar.chance)
  }

  @chances = next
}

fn Chair.close(edit self, hours: Hours) {
  @pass_lunch(hours, hours.open.until)
  @totals.after_close = @expected(free => max(free - hours.open.until, 0))
}

// The slots have to be in order and on the grid.
pub fn forecast(day: Day, slots: [Slot]) -> Forecast {
  var chair = Chair.at_opening(day), waits = List<Wait>()
  for slot in slots {
    chair.advance_to(day.hours, slot.start)
    waits.push(Wait {
      average: chair.average_delay(),
      median: chair.delay_quantile(0.5),
      nine_in_ten: chair.delay_quantile(0.9),
    })

    chair.treat(day.visits[slot.visit])
  }

  chair.close(day.hours)
  late_chance = chair.expected(free => Int(free > day.hours.open.until))
  Forecast { waits, totals: chair.totals, late_chance }
}

// What the template's waiting, idle time and overtime cost on an average day.
pub fn expected_cost(day: Day, slots: [Slot]) -> Cost {
  forecast(day, slots).totals.cost(day.costs)
}
