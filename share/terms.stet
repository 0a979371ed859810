// What a job asks of its neighbors: the work, how long it takes, and when it might be.
import time { Date }
import ./period { Day, Period, is_weekend }

pub table Kind | label: Str {
  felling      | "Felling"
  closure      | "Track closure"
  haulage      | "Timber haulage"
  other        | "Other fieldwork"
}

// All of a job's possible dates lie within this many days, so that they fit on one chart.
pub const max_span = 366
pub const max_windows = 12

pub type Place = Text where it.char_count() <= 200, "Keep this to 200 characters."
pub type Length = Int where 1 <= it <= max_span, "Enter a number of days from 1 to 366."

pub type Windows = List<Period>
  where 1 <= it.size <= max_windows, "Give from 1 to 12 ranges of possible dates."

// The windows are the possible dates. They may be in any order, and may touch or overlap.
pub data Terms {
  kind: Kind = :felling,
  place: Place = "",
  length: Length,
  windows: Windows,
  weekdays_only: Bool = false,
}

pub fn Terms.allows(self, day: Day) -> Bool {
  spec date = Date.from_day_number(day)
  claim result
    == ((any window in @windows { window.first <= date <= window.last })
      and (not @weekdays_only or 1 <= date.weekday() <= 5))

  @windows.any(window => window.has(day)) and not (@weekdays_only and is_weekend(day))
}

// From the first possible date to the last.
pub fn Terms.span(self) -> Period {
  claim every window in @windows {
    result.start() <= window.start() and window.end() <= result.end()
  }

  var start = @windows[0].start(), end = @windows[0].end()
  for window in @windows {
    start = min(start, window.start())
    end = max(end, window.end())
  }

  Period.between(start, end)
}

// The run that begins on this day, or none unless all of its days are possible.
pub fn Terms.run_from(self, start: Day) -> Period? {
  claim if result is some(run) { run.start() == start and run.length() == @length }
  claim (result is not none)
    == (every day in start..start + @length { Day.of(day) is some(valid) and @allows(valid) })

  end = try Day.of(start + @length - 1)
  for day in start..=end {
    if not @allows(day) { return none }
  }

  Period.between(start, end)
}

pub fn Terms.has_room_from(self, today: Day) -> Bool {
  claim result == (any start: Day { start >= today and @run_from(start) is not none })

  span = @span()
  for start in max(today, span.start())..=span.end() {
    if @run_from(start) is not none { return true }
  }

  false
}

// Whether someone who agreed to the `earlier` terms has to be asked again.
pub fn Terms.asks_more_than(self, earlier: Terms) -> Bool {
  claim result
    == (@kind != earlier.kind
      or @place != earlier.place
      or @length > earlier.length
      or (any day: Day { @allows(day) and not earlier.allows(day) }))

  if @kind != earlier.kind or @place != earlier.place or @length > earlier.length { return true }
  span = @span()
  for day in span.start()..=span.end() {
    if @allows(day) and not earlier.allows(day) { return true }
  }

  false
}

// As in "Felling, North Ride".
pub fn Terms.work(self) -> Text {
  if @place.is_blank() { @kind.label } else { "{@kind.label}, {@place}" }
}

// As in "3 days within Apr 1–30, 2027".
pub fn Terms.summary(self) -> Text {
  length = if @weekdays_only {
    @length.with_noun("weekday", "weekdays")
  } else {
    @length.with_noun("day", "days")
  }

  windows = @windows.sorted_by(window => window.start()).map(window => window.label())
  "{length} within {windows.join(" or ")}"
}
