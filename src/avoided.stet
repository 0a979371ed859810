// A neighbor's dates to avoid, and which days they cover.
import time { Date }
import ../share/period { Day, Period, date_label, weekday_name }

pub table Repeat | label: Str   | max_length: Int? {
  once           | "Just once"  | none
  yearly         | "Every year" | 365
  weekly         | "Every week" | 6
}

// Dates that repeat do so from `days` onward, and never reach back before it. If they're
// `only_for` one job, they don't hold up any other.
//
// An edit that changes their days or their repeat begins a new version. An exception for all of the
// dates names the version that it was made for, so it never comes to stand for other days. The
// first version has the dates' own id.
pub data Avoided {
  id: Text,
  days: Period,
  repeat: Repeat = :once,
  reason: Text = "",
  only_for: Text? = none,
  version_id: Text? = none,
  earlier: List<Version> = [],
}

pub data Version { id: Text, days: Period, repeat: Repeat }

pub fn Version.dates(self) -> Avoided { Avoided { id: "", days: @days, repeat: @repeat } }

// The id that an exception for all of these dates, as they are now, has to name.
pub fn Avoided.version(self) -> Str {
  if @version_id is some(id) { id } else { @id }
}

pub fn Avoided.has_id(self, id: Str) -> Bool {
  @id == id or @version() == id or @earlier.any(version => version.id == id)
}

// `new_id` is only used if the days or the repeat change.
pub fn Avoided.edited(self, days: Period, repeat: Repeat, reason: Str, new_id: Str) -> Avoided {
  if days == @days and repeat == @repeat { return Avoided { ..self, reason } }
  was = Version { id: @version(), days: @days, repeat: @repeat }
  Avoided { ..self, days, repeat, reason, version_id: Text(new_id), earlier: @earlier + [was] }
}

// Whether one of these exceptions, each for all of some dates, gives up a day that these cover.
pub fn Avoided.is_excepted(self, exceptions: [Text], day: Day) -> Bool {
  claim result
    == (exceptions.has(@version())
      or any version in @earlier { exceptions.has(version.id) and version.dates().falls_on(day) })

  exceptions.has(@version()) or @earlier.any(it => exceptions.has(it.id) and it.dates().covers(day))
}

// Whether these dates have only been shortened since they were `other`. It may miss rarer ways in
// which they could have no day that those lacked, so it only decides how an exception is shown.
pub fn Avoided.lies_within(self, other: Avoided) -> Bool {
  claim every day: Day {
    if result and @falls_on(day) { other.falls_on(day) }
  }

  (@repeat == other.repeat or @repeat is :once)
    and other.days.first <= @days.first
    and @days.last <= other.days.last
}

// What a repeat means: the first time, moved on by a whole number of weeks or of years. A yearly
// season can also run on into a leap day.
pub spec fn Avoided.falls_on(self, day: Day) -> Bool {
  opaque

  match @repeat {
    :once => @days.first <= Date.from_day_number(day) <= @days.last
    :weekly => any weeks: Int { weeks >= 0 and is_within_week(@days, weeks, day) }
    :yearly => any years: Int {
      date = Date.from_day_number(day)
      years >= 0 and (is_within_year(@days, years, date) or is_leap_day_after(@days, years, date))
    }
  }
}

spec fn is_within_week(first_time: Period, weeks: Int, day: Day) -> Bool {
  first_time.start() + 7 * weeks <= day <= first_time.end() + 7 * weeks
}

// Whether the date is in the season that comes this many years after the first one.
spec fn is_within_year(season: Period, years: Int, date: Date) -> Bool {
  is_in_order(season.first, date, years) and is_in_order(date, season.last, -years)
}

// Whether that season has two or more days and ends on February 28, and the date is its leap day.
spec fn is_leap_day_after(season: Period, years: Int, date: Date) -> Bool {
  season.first < season.last
    and (season.last.month, season.last.day) == (2, 28)
    and date.year == season.last.year + years
    and (date.month, date.day) == (2, 29)
}

// Whether `earlier`, moved on by these years, comes no later than `later`.
spec fn is_in_order(earlier: Date, later: Date, years: Int) -> Bool {
  if earlier.year + years != later.year { return earlier.year + years < later.year }
  if earlier.month != later.month { earlier.month < later.month } else { earlier.day <= later.day }
}

// This is inline since the search asks it of every day of every run.
pub inline fn Avoided.covers(self, day: Day) -> Bool {
  claim result == @falls_on(day)
  claim if @days.has(day) { result }
  claim if @repeat is :once or day < @days.start() { result == @days.has(day) }

  if @days.has(day) { return true }
  if day < @days.start() { return false }

  // The week that began last is the one to try.
  prove is_within_week(@days, (day - @days.start()) / 7, day)
    == ((day - @days.start()) % 7 < @days.length())
  match @repeat {
    :once => false
    :weekly => (day - @days.start()) % 7 < @days.length()
    :yearly => is_same_season(@days, Date.from_day_number(day))
  }
}

// Going by the month and the day keeps a season in place through leap years.
fn is_same_season(season: Period, date: Date) -> Bool {
  proved require is_in_order(season.first, season.last, 0) and not is_in_order(date, season.last, 0)
  claim result == (any years: Int {
    years >= 0 and (is_within_year(season, years, date) or is_leap_day_after(season, years, date))
  })

  // Someone who says "until February 28" means until the end of February.
  is_leap_day = (date.month, date.day) == (2, 29)
  if is_leap_day and (season.last.month, season.last.day) == (2, 28) and season.length() > 1 {
    prove is_leap_day_after(season, date.year - season.last.year, date)
    return true
  }

  has_begun = (date.month, date.day) >= (season.first.month, season.first.day)
  is_not_over = (date.month, date.day) <= (season.last.month, season.last.day)
  is_in_season = match season.last.year - season.first.year {
    0 => has_begun and is_not_over
    1 => has_begun or is_not_over
    else => true  // It has a whole year in it.
  }

  // The season that began last is the one to try.
  spec latest = date.year - season.first.year - (if has_begun { 0 } else { 1 })
  prove latest >= 0 and is_within_year(season, latest, date) == is_in_season
  is_in_season
}

// Nobody finds work booked over their lambing in a later year, or their market day in a later week.
pub proof fn repeats_never_lapse(avoided: Avoided, first_time: Date, later: Date) {
  require avoided.days.first <= first_time <= avoided.days.last and first_time <= later

  claim if avoided.repeat is :weekly and later.weekday() == first_time.weekday() {
    avoided.covers(later.day_number())
  }

  claim if avoided.repeat is :yearly
      and (later.month, later.day) == (first_time.month, first_time.day) {
    avoided.covers(later.day_number())
  }
}

// Nobody whose season runs up to the end of February finds work booked on a leap day.
pub proof fn leap_day_leaves_no_gap(avoided: Avoided, feb_27: Date, feb_28: Date, feb_29: Date) {
  require avoided.repeat is :yearly and feb_27.year == feb_28.year and feb_28.year == feb_29.year
  require feb_27.month == 2 and feb_28.month == 2 and feb_29.month == 2
  require feb_27.day == 27 and feb_28.day == 28 and feb_29.day == 29

  claim if avoided.covers(feb_27.day_number()) and avoided.covers(feb_28.day_number()) {
    avoided.covers(feb_29.day_number())
  }
}

pub fn Avoided.touches(self, run: Period) -> Bool {
  claim result == (any day in run.start()..=run.end() { @covers(day) })

  if @repeat is :once {
    prove if @days.overlaps(run) { @covers(max(@days.start(), run.start())) }
    return @days.overlaps(run)
  }

  for day in run.start()..=run.end() {
    if @covers(day) { return true }
  }

  false
}

pub fn Avoided.concerns(self, job_id: Str) -> Bool { @only_for is none or @only_for == job_id }

pub fn Avoided.name(self) -> Text {
  if @reason.is_blank() { @days.label() } else { @reason.trim() }
}

pub fn Avoided.with_reason(self, days: Str) -> Text {
  if @reason.is_blank() { days } else { "{days} ({@reason.trim()})" }
}

pub fn Avoided.is_over(self, today: Day) -> Bool { @repeat is :once and @days.end() < today }

// Says when the dates are. It names the first time for those that repeat and haven't begun.
pub fn Avoided.when(self, today: Day) -> Text { @wording(names_first: @days.start() > today) }

// This always names the first time, since an edit may change nothing else.
pub fn Avoided.when_in_full(self) -> Text { @wording(names_first: true) }

fn Avoided.wording(self, names_first: Bool) -> Text {
  (first, last) = (@days.first, @days.last)
  match @repeat {
    :once => @days.label()
    :yearly if names_first => "{@days.short_label()}, every year from {first.year}"
    :yearly => "{@days.short_label()}, every year"
    :weekly if names_first => "{every_week(first, last)} from {date_label(first)}"
    :weekly => every_week(first, last)
  }
}

fn every_week(first: Date, last: Date) -> Text {
  if first == last { return "Every {weekday_name(first)}" }
  "Every {weekday_name(first)} to {weekday_name(last)}"
}
