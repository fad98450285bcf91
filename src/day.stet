// What the front desk knows about a day: its hours, its visit types, its costs, pins and limits.

pub const minutes_per_day = 24 * 60

// A time of day, in minutes since midnight.
pub type Time = Int where 0 <= it <= minutes_per_day

pub type Minutes = Int where 1 <= it <= minutes_per_day
pub type WaitLimit = Int where 0 <= it <= minutes_per_day
pub type Chance = F64 where 0.0 <= it <= 1.0

// Only the ratios between weights matter. The upper bound keeps their sums and products finite.
pub type Weight = F64 where 0.0 <= it <= 1.0e12

// The times from `from` up to, but not including, `until`.
pub data Span { from: Time, until: Time } where from < until

// `grid` is the time between possible starts, counted from opening.
pub data Hours { open: Span, lunch: Span?, grid: Minutes }

// One bar of a histogram: the chance that a patient who turns up takes this long.
pub data Bar { minutes: Minutes, chance: Chance }

pub data VisitType { name: Text, count: Size, no_show: Chance, lengths: List<Bar> }

// What a minute of each costs.
pub data Costs { waiting: F64, idle: F64, overtime: F64 }

// `visit` is a position in the day's `visits`. A template is a list of slots, earliest first.
pub data Slot { start: Time, visit: Size }

pub data Day { hours: Hours, costs: Costs, visits: List<VisitType>, pins: List<Slot> }

pub data VisitLimit { visit: Size, minutes: WaitLimit }

// The highest chance of finishing after closing, and the longest wait on nine days in ten. These
// aren't part of the Day, so they have no say in whether a template is valid.
pub data Limits { late: Chance? = none, wait: WaitLimit? = none, by_visit: List<VisitLimit> = [] }

pub fn Limits.has_wait(self) -> Bool { @wait is not none or not @by_visit.is_empty() }
pub fn Limits.has_any(self) -> Bool { @late is not none or @has_wait() }
pub fn Limits.has_both(self) -> Bool { @late is not none and @has_wait() }

pub fn Limits.wait_only(self) -> Limits { Limits { ..self, late: none } }
pub fn Limits.late_only(self) -> Limits { Limits { late: @late } }

// A visit type's own limit replaces the general one, whether it's tighter or looser.
pub fn Limits.wait_for(self, visit: Size) -> WaitLimit? {
  @by_visit.first_where(limit => limit.visit == visit)?.minutes else @wait
}

pub fn Span.has(self, time: Int) -> Bool { @from <= time < @until }

pub fn clock_text(time: Time) -> Text { "{(time / 60).zero_pad(2)}:{(time % 60).zero_pad(2)}" }

expect clock_text(8 * 60 + 5) == "08:05"
expect clock_text(minutes_per_day) == "24:00"
