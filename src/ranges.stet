// Exceptions that are for just some days of a neighbor's dates to avoid.
import ../share/period { Day, Period }
import ../share/terms { Terms }
import ./avoided { Avoided }

pub data Range { dates_id: Text, days: Period }

pub fn include(ranges: [Range], dates_id: Str, day: Day) -> Bool {
  claim result == (any range in ranges { range.dates_id == dates_id and range.days.has(day) })

  ranges.any(range => range.days.has(day) and range.dates_id == dates_id)
}

pub fn Range.gives_a_day(self, dates: Avoided, terms: Terms) -> Bool {
  claim result == (any day: Day { @days.has(day) and dates.covers(day) and terms.allows(day) })

  // A range that was typed may be thousands of years long.
  terms.span().has_any(day => @days.has(day) and dates.covers(day) and terms.allows(day))
}

// Which days of these dates the ranges give up, for a job with these terms.
fn days_given_up(ranges: [Range], dates: Avoided, terms: Terms) -> List<Period> {
  claim every day: Day {
    (any stretch in result { stretch.has(day) })
      == (include(ranges, dates.id, day) and dates.covers(day) and terms.allows(day))
  }

  own = ranges.filter(range => range.dates_id == dates.id)
  if own.is_empty() { return [] }
  terms.span()
    .stretches(day => dates.covers(day) and terms.allows(day) and include(own, dates.id, day))
}

// The same days always come out as the same ranges, however they were split, ordered or padded.
pub fn exact(ranges: [Range], avoided: [Avoided], terms: Terms) -> List<Range> {
  claim every id: Text {
    every day: Day {
      include(result, id, day)
        == (include(ranges, id, day)
          and terms.allows(day)
          and (any dates in avoided { dates.id == id and dates.covers(day) }))
    }
  }

  claim every range in result {
    any dates in avoided {
      dates.id == range.dates_id and every day: Day {
        if range.days.has(day) { dates.covers(day) and terms.allows(day) }
      }
    }
  }

  avoided.flat_map(dates => of(dates, days_given_up(ranges, dates, terms)))
}

pub fn of(dates: Avoided, stretches: [Period]) -> List<Range> {
  claim every range in result { range.dates_id == dates.id and stretches.has(range.days) }
  claim every id: Text {
    every day: Day {
      include(result, id, day) == (id == dates.id and any days in stretches { days.has(day) })
    }
  }

  stretches.map(days => Range { dates_id: dates.id, days })
}
