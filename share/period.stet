// Stretches of calendar days, and how they're written. The rules count in day numbers, which are
// easier to reason about than years and months.
import time { Date }

pub type Day = time.DayNumber

// Both ends are included.
pub data Period { first: Date, last: Date }
  where first.day_number() <= last.day_number(), "The last day can't come before the first."

pub fn Period.between(start: Day, end: Day) -> Period {
  require start <= end
  claim result.start() == start and result.end() == end

  Period { first: Date.from_day_number(start), last: Date.from_day_number(end) }
}

pub fn Period.start(self) -> Day { @first.day_number() }
pub fn Period.end(self) -> Day { @last.day_number() }
pub fn Period.length(self) -> Int { @end() - @start() + 1 }
pub fn Period.has(self, day: Int) -> Bool { @start() <= day <= @end() }

// The rules and the code both use the four functions above, so only this would notice a slip there.
pub proof fn day_numbers_follow_the_calendar(period: Period, date: Date) {
  claim period.has(date.day_number()) == (period.first <= date <= period.last)
  claim (period.start() <= date.day_number() <= period.end()) == period.has(date.day_number())
  claim period.length() == period.first.through(period.last).size
}

pub fn Period.overlaps(self, other: Period) -> Bool {
  @start() <= other.end() and other.start() <= @end()
}

pub fn is_weekend(day: Day) -> Bool {
  // Days 2 and 3 are January 3 and 4, 1970, which were a Saturday and a Sunday.
  claim result == (day.floor_mod(7) == 2 or day.floor_mod(7) == 3)

  Date.from_day_number(day).weekday() >= 6
}

pub fn Period.has_any(self, passes: fn(Day) -> Bool) -> Bool {
  claim result == (any day in @start()..=@end() { passes(day) })

  for day in @start()..=@end() {
    invariant every earlier in @start()..day { not passes(earlier) }

    if passes(day) { return true }
  }

  false
}

// The days of this period that pass a test, joined up into stretches, in order.
pub fn Period.stretches(self, passes: fn(Day) -> Bool) -> List<Period> {
  claim every day: Day {
    (any stretch in result { stretch.has(day) }) == (@has(day) and passes(day))
  }

  var found = List<Period>(), since: Day? = none
  for day in @start()..@end() + 1 {
    invariant if since is some(start) { @start() <= start < day }
    invariant every stretch in found { @start() <= stretch.start() and stretch.end() < day }
    invariant every earlier: Day {
      if @start() <= earlier < day {
        passes(earlier)
          == ((any stretch in found { stretch.has(earlier) })
            or (since is some(start) and start <= earlier))
      }
    }

    if passes(day) {
      since = since else day
    } else if since is some(start) {
      found.push(Period.between(start, day - 1))
      since = none
    }
  }

  if since is some(start) { found.push(Period.between(start, @end())) }
  found
}

// ## In words
// The server writes dates into histories, so these don't use the browser's `locale`.

const weekday_names: [Str; 7] = [
  "Monday", "Tuesday", "Wednesday", "Thursday", "Friday", "Saturday", "Sunday",
]

pub fn weekday_name(date: Date) -> Str { weekday_names[date.weekday() - 1] }
pub fn month_name(date: Date) -> Str { time.month_names[date.month - 1] }

// As in "Apr 12".
pub fn month_and_day(date: Date) -> Text { "{month_name(date).first_bytes(3)} {date.day}" }

// As in "Apr 12, 2027".
pub fn date_label(date: Date) -> Text { "{month_and_day(date)}, {date.year}" }

// As in "Mon, Apr 12".
pub fn day_label(date: Date) -> Text {
  "{weekday_name(date).first_bytes(3)}, {month_and_day(date)}"
}

// As in "Apr 12–14" or "Mar 30 – Apr 2".
pub fn Period.short_label(self) -> Text {
  if @first == @last { return month_and_day(@first) }
  if @first.year_month() == @last.year_month() { return "{month_and_day(@first)}–{@last.day}" }
  "{month_and_day(@first)} – {month_and_day(@last)}"
}

// As in "Apr 12–14, 2027".
pub fn Period.label(self) -> Text {
  if @first.year == @last.year { return "{@short_label()}, {@last.year}" }
  "{date_label(@first)} – {date_label(@last)}"
}

// As in "Apr 10, Apr 17–18, 2027". The periods have to be in order.
pub fn list_label(periods: [Period]) -> Text {
  var labels = List<Text>()
  for i, period in periods {
    next_has_its_year = periods.get(i + 1)?.first.year == period.first.year
    labels.push(if next_has_its_year { period.short_label() } else { period.label() })
  }

  labels.join(", ")
}

// As in "Mon, Apr 12 – Wed, Apr 14, 2027".
pub fn Period.long_label(self) -> Text {
  ending = "{day_label(@last)}, {@last.year}"
  if @first == @last { return ending }
  if @first.year == @last.year { return "{day_label(@first)} – {ending}" }
  "{day_label(@first)}, {@first.year} – {ending}"
}
