// A job's possible dates as a chart, with a column for each day and a row for each neighbor.
import time { Date }
import server/backend { Now, ServerZone, Staff }
import ../share/period { Day, Period }
import ../share/stance { Stance }
import ./access
import ./avoided { Avoided }
import ./forest_time
import ./job { Job }
import ./runs { Opening }
import ./state { State }

// The best that can be said of any run that has the day in it.
pub type Outlook = clear | one_away | blocked | impossible

// `start` is the first day of such a run.
pub data Column { date: Date, outlook: Outlook, start: Date }

pub data Bar { days: Period, label: Text }

// `given_up` has the days for which the neighbor makes an exception. Their other dates may still
// take one of those, which is then in `avoided` too.
pub data Row { key id: Text, name: Text, stance: Stance, avoided: List<Bar>, given_up: List<Bar> }

pub data Chart { days: Period, columns: List<Column>, rows: List<Row> }

// There's a column for each day that's still possible, and a row for each neighbor.
spec fn Chart.is_right(self, db: State, job: Job, today: Day) -> Bool {
  (every day: Day {
    if day >= today and job.plan.terms.allows(day) { @days.has(day) }
  })
    and @columns.size == @days.length()
    and (every i, column in @columns {
      column.date.day_number() == @days.start() + i and column.is_right(db, job, today)
    })
    and @rows.size == job.plan.neighbor_ids.size
    and (every i, row in @rows {
      row.id == job.plan.neighbor_ids[i] and row.is_right(db, job, @days)
    })
}

// A day has the color of the best run that it's in, and a click on it chooses such a run.
spec fn Column.is_right(self, db: State, job: Job, today: Day) -> Bool {
  opaque

  (day, chosen) = (@date.day_number(), @start.day_number())
  is_possible = day >= today and job.plan.terms.allows(day)
  match @outlook {
    :clear => is_in_run(job, chosen, day) and db.verdict_on(job, today, chosen) is :clear
    :one_away => is_in_run(job, chosen, day)
      and db.verdict_on(job, today, chosen) is :one_away(_)
      and (every start: Day {
        if is_in_run(job, start, day) { db.verdict_on(job, today, start) is not :clear }
      })
    :blocked => is_possible
      and (every start: Day {
        if is_in_run(job, start, day) { db.verdict_on(job, today, start) is :blocked }
      })
    :impossible => not is_possible
  }
}

spec fn is_in_run(job: Job, start: Day, day: Day) -> Bool {
  start <= day < start + job.plan.terms.length
}

// A row has the neighbor's answer, and bars under just the days that they avoid for this job, and
// just those that they've given up.
spec fn Row.is_right(self, db: State, job: Job, days: Period) -> Bool {
  opaque

  @stance == job.answer_of(@id).stance
    and (every day: Day {
      (any bar in @avoided { bar.days.has(day) }) == (days.has(day) and db.avoids(job, @id, day))
    })
    and (every day: Day {
      (any bar in @given_up { bar.days.has(day) })
        == (days.has(day) and db.has_given_up(job, @id, day))
    })
}

export query of_job(staff: Staff, db: State, zone: ServerZone, now: Now, id: Text) -> Chart {
  claim if succeeds {
    db.saved_job(id) is some(job) and result.is_right(db, job, forest_time.today(zone, now))
  }

  (job, today) = (access.job(db, staff, id), forest_time.today(zone, now))
  days = days_to_show(job, today)
  openings = db.openings(staff, job, today)
  Chart {
    days,
    columns: days.first.through(days.last).map(date => column(job, openings, today, date)),
    rows: job.plan.neighbor_ids.map(neighbor_id => row(db, staff, job, neighbor_id, days)),
  }
}

// Days that have passed are left out, unless they're booked, or that's all of them.
fn days_to_show(job: Job, today: Day) -> Period {
  span = job.plan.terms.span()
  start = min(today, job.status.booked_run()?.start() else today)
  if span.has(start) { Period.between(start, span.end()) } else { span }
}

fn column(job: Job, openings: [Opening], today: Day, date: Date) -> Column {
  claim result.date == date
  claim every db: State {
    if db.are_the_openings(job, today, openings) { result.is_right(db, job, today) }
  }

  (terms, day) = (job.plan.terms, date.day_number())
  if day < today or not terms.allows(day) {
    return Column { date, outlook: :impossible, start: date }
  }

  around = openings.filter(it => it.first_start <= day < it.last_start + terms.length)
  best = around.last_where(it => it.verdict is :clear)
    else around.last()
    else return Column { date, outlook: :blocked, start: date }

  Column {
    date,
    outlook: if best.verdict is :clear { :clear } else { :one_away },
    start: Date.from_day_number(min(day, best.last_start)),
  }
}

fn row(db: State, staff: Staff, job: Job, id: Str, days: Period) -> Row {
  claim if succeeds { result.id == id and result.is_right(db, job, days) }

  (answer, terms) = (job.answer_of(id), job.plan.terms)
  all = db.avoided_by(staff, id).filter(dates => dates.concerns(job.id))
  with_exceptions = all.filter(dates => answer.is_about(dates))
  Row {
    id,
    name: access.name_of(db, staff, id),
    stance: answer.stance,
    avoided: bars(all, days, (dates, day) => not answer.gives_up(dates, day, terms)),
    given_up: bars(with_exceptions, days, (dates, day) => answer.gives_up(dates, day, terms)),
  }
}

// Dates that touch or overlap become one bar, which has all their reasons.
fn bars(all: [Avoided], days: Period, counts: fn(Avoided, Day) -> Bool) -> List<Bar> {
  claim every day: Day {
    (any bar in result { bar.days.has(day) })
      == (days.has(day) and any dates in all { dates.covers(day) and counts(dates, day) })
  }

  days.stretches(day => all.any(dates => dates.covers(day) and counts(dates, day))).map(stretch => {
    reasons = all
      .filter(
        it => not it.reason.is_blank()
          and stretch.has_any(day => it.covers(day) and counts(it, day))
      )
      .map(it => it.reason)
    Bar { days: stretch, label: reasons.join(", ") }
  })
}
