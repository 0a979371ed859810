// The rules about days, worked out slowly on calendar dates, for tests to compare the app with.
// This uses the app's records, but none of its functions.
import time { Date }
import ../share/terms { Terms }
import ./avoided { Avoided }
import ./job { Answer, Job }

pub fn later(date: Date, days: Int) -> Date { date.plus_days(days) else never }

// Moves the date back a week or a year at a time, to see if it lands on the first time.
pub fn is_taken(dates: Avoided, date: Date) -> Bool {
  (first, last) = (dates.days.first, dates.days.last)
  match dates.repeat {
    :once => first <= date <= last
    :weekly => {
      var back = date
      while back > last { back = later(back, -7) }
      back >= first
    }
    :yearly => {
      last_day = if first < last and (last.month, last.day) == (2, 28) { 29 } else { last.day }

      // These are tuples, since February 29 has to be compared in years that don't have one.
      for year in first.year..=date.year {
        back = (Int(year), date.month, date.day)
        from = (Int(first.year), first.month, first.day)
        if from <= back <= (Int(last.year), last.month, last_day) { return true }
      }

      false
    }
  }
}

pub fn is_possible(terms: Terms, date: Date) -> Bool {
  if terms.weekdays_only and date >= later(date.monday(), 5) { return false }
  terms.windows.any(window => window.first <= date <= window.last)
}

// The days of the run that begins on `start`, or none if any of them isn't possible.
pub fn run_from(terms: Terms, start: Date) -> List<Date>? {
  run = start.through(later(start, terms.length - 1))
  if run.all(date => is_possible(terms, date)) { run } else { none }
}

// Whether one of the answer's ranges gives up this day of these dates.
pub fn is_in_range(terms: Terms, answer: Answer, dates: Avoided, date: Date) -> Bool {
  names(answer, dates, date) and is_taken(dates, date) and is_possible(terms, date)
}

pub fn names(answer: Answer, dates: Avoided, date: Date) -> Bool {
  answer.ranges.any(it => it.dates_id == dates.id and it.days.first <= date <= it.days.last)
}

// The dates as they've been and as they are, each under the id that an exception for them names.
pub fn versions(dates: Avoided) -> List<Avoided> {
  dates.earlier.map(it => Avoided { id: it.id, days: it.days, repeat: it.repeat })
    + [Avoided { ..dates, id: dates.version_id else dates.id }]
}

// Whether they gave up all of these dates at a time when this was one of their days.
fn is_in_exception(answer: Answer, dates: Avoided, date: Date) -> Bool {
  versions(dates).any(version => answer.exceptions.has(version.id) and is_taken(version, date))
}

// A neighbor's dates that fall on the day, either those that they've given up or the others.
pub fn dates_on(
  job: Job,
  answer: Answer,
  all: [Avoided],
  date: Date,
  is_given_up: Bool,
) -> List<Avoided> {
  all.filter(dates => {
    if (dates.only_for else job.id) != job.id or not is_taken(dates, date) { return false }
    is_given_up
      == (is_in_exception(answer, dates, date) or is_in_range(job.plan.terms, answer, dates, date))
  })
}

// Whether a neighbor who gave this answer, and has these dates, keeps the day free of this job.
pub fn avoids(job: Job, answer: Answer, all: [Avoided], date: Date) -> Bool {
  not dates_on(job, answer, all, date, is_given_up: false).is_empty()
}

pub fn has_given_up(job: Job, answer: Answer, all: [Avoided], date: Date) -> Bool {
  not dates_on(job, answer, all, date, is_given_up: true).is_empty()
}

pub fn is_in_the_way(job: Job, answer: Answer, all: [Avoided], run: [Date]) -> Bool {
  answer.stance is not :agreed or run.any(date => avoids(job, answer, all, date))
}
