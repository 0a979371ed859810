// A neighbor's dates to avoid, and which days they cover.
import time { Date }
import ../share/period { Day, Period, date_label, weekday_name }

pub table Repeat | label: Str   | max_length: Int? {
  once           | "Just once"  | none
  yearly         | "Every year" | 365
  weekly         | "Every week" | 6
}

// Dates that repeat do so from `days` onward, and never reach back before it. If they're
// `only_for` one job, they don't hold up any other.
pub data Avoided {
  id: Text,
  days: Period,
  repeat: Repeat = :once,
  reason: Text = "",
  only_for: Text? = none,
}

pub fn Avoided.covers(self, day: Day) -> Bool {
  claim if @days.has(day) { result }
  claim if @repeat is :once or day < @days.start() { result == @days.has(day) }

  if @days.has(day) { return true }
  if day < @days.start() { return false }
  match @repeat {
    :once => false
    :weekly => (day - @days.start()) % 7 < @days.length()
    :yearly => is_same_season(@days, Date.from_day_number(day))
  }
}

// Going by the month and the day keeps a season in place through leap years.
fn is_same_season(season: Period, date: Date) -> Bool {
  has_begun = (date.month, date.day) >= (season.first.month, season.first.day)
  is_not_over = (date.month, date.day) <= (season.last.month, season.last.day)
  spans_new_year = season.first.year != season.last.year
  if spans_new_year { has_begun or is_not_over } else { has_begun and is_not_over }
}

pub fn Avoided.touches(self, run: Period) -> Bool {
  claim result == (any day in run.start()..=run.end() { @covers(day) })

  if @repeat is :once {
    prove if @days.overlaps(run) { @covers(max(@days.start(), run.start())) }
    return @days.overlaps(run)
  }

  for day in run.start()..=run.end() {
    if @covers(day) { return true }
  }

  false
}

pub fn Avoided.concerns(self, job_id: Str) -> Bool { @only_for is none or @only_for == job_id }

pub fn Avoided.name(self) -> Text {
  if @reason.is_blank() { @days.label() } else { @reason.trim() }
}

// Which of a run's days these dates take, and why, as in "Apr 9–10 (Lambing)".
pub fn Avoided.clash_with(self, run: Period) -> Text {
  taken = run.stretches(day => @covers(day)).map(stretch => stretch.short_label())
  days = if taken.size > 2 { "{taken[0]} and {taken.size - 1} more" } else { taken.join(" and ") }
  if @reason.is_blank() { days } else { "{days} ({@reason.trim()})" }
}

pub fn Avoided.is_over(self, today: Day) -> Bool { @repeat is :once and @days.end() < today }

// Says when the dates are. It names the first time for those that repeat and haven't begun.
pub fn Avoided.when(self, today: Day) -> Text {
  is_ahead = @days.start() > today
  (first, last) = (@days.first, @days.last)
  match @repeat {
    :once => @days.label()
    :yearly if is_ahead => "{@days.short_label()}, every year from {first.year}"
    :yearly => "{@days.short_label()}, every year"
    :weekly if is_ahead => "{every_week(first, last)} from {date_label(first)}"
    :weekly => every_week(first, last)
  }
}

fn every_week(first: Date, last: Date) -> Text {
  if first == last { return "Every {weekday_name(first)}" }
  "Every {weekday_name(first)} to {weekday_name(last)}"
}
