// What a run asks of a neighbor who is in its way, and which run asks the least.
import server/backend { Staff }
import ../share/period { Day, Period }
import ./avoided { Avoided }
import ./job { Job }
import ./ranges { Range }
import ./state { State }

// `ranges` has the days under each of the dates to avoid that still take them, ready to add to an
// answer. `day_count` counts each day once.
pub data Ask { run: Period, needs_yes: Bool, ranges: List<Range>, day_count: Int, words: Text }

// It asks for all that stands between this neighbor and the run, and for nothing else.
pub spec fn Ask.is_right(self, db: State, job: Job, id: Text) -> Bool {
  opaque

  @needs_yes == (job.answer_of(id).stance is not :agreed)
    and @day_count == db.days_asked(job, id, @run.start(), @run.length())
    and (every dates_id: Text {
      every day: Day {
        ranges.include(@ranges, dates_id, day)
          == (@run.has(day) and any dates in db.saved_dates(id) {
            dates.id == dates_id and state.still_takes(job, id, dates, day)
          })
      }
    })
}

// The run that begins on `start` needs more days than this ask's, or as many and is no earlier.
pub spec fn Ask.beats(self, db: State, job: Job, id: Text, start: Int) -> Bool {
  other = db.days_asked(job, id, start, job.plan.terms.length)
  @day_count < other or (@day_count == other and @run.start() <= start)
}

pub spec fn Ask.is_smallest_in(self, db: State, job: Job, id: Text, days: Period) -> Bool {
  length = job.plan.terms.length
  @is_right(db, job, id)
    and @run.length() == length
    and days.start() <= @run.start()
    and @run.end() <= days.end()
    and (every start in days.start()..=days.end() - length + 1 { @beats(db, job, id, start) })
}

// It's the smallest among all the runs that this neighbor alone blocks.
pub spec fn Ask.is_smallest_in_job(self, db: State, job: Job, today: Day, id: Text) -> Bool {
  opaque

  @is_right(db, job, id)
    and @run.length() == job.plan.terms.length
    and db.verdict_on(job, today, @run.start()) == :one_away(id)
    and (every start: Day {
      if db.verdict_on(job, today, start) == :one_away(id) { @beats(db, job, id, start) }
    })
}

pub fn of_run(db: State, staff: Staff, job: Job, id: Str, run: Period) -> Ask {
  claim result.run == run and result.is_right(db, job, id)

  avoided = db.avoided_by(staff, id)
  needs_yes = job.answer_of(id).stance is not :agreed
  day_count = count_days(db, staff, job, id, run)
  Ask {
    run,
    needs_yes,
    ranges: avoided.flat_map(dates => ranges_taken(job, id, dates, run)),
    day_count,
    words: "{describe(job, id, avoided, run, needs_yes, day_count)}, for the run {run.label()}",
  }
}

fn ranges_taken(job: Job, id: Str, dates: Avoided, run: Period) -> List<Range> {
  claim every dates_id: Text {
    every day: Day {
      ranges.include(result, dates_id, day)
        == (dates.id == dates_id and run.has(day) and state.still_takes(job, id, dates, day))
    }
  }

  ranges.of(dates, run.stretches(day => takes(job, id, dates, day)))
}

// The smallest ask of any run within these days.
pub fn smallest(db: State, staff: Staff, job: Job, id: Str, days: Period) -> Ask {
  require days.length() >= job.plan.terms.length
  claim result.is_smallest_in(db, job, id, days)

  (avoided, length) = (db.avoided_by(staff, id), job.plan.terms.length)
  var best = days.start()
  var count = count_days(db, staff, job, id, Period.between(best, best + length - 1))
  var fewest = count

  // Each run has the days of the one before, less one at its start and with one more at its end.
  for start in days.start() + 1..=days.end() - length + 1 {
    invariant count == db.days_asked(job, id, start - 1, length)
    invariant days.start() <= best < start and fewest == db.days_asked(job, id, best, length)
    invariant every other in days.start()..start {
      fewest < db.days_asked(job, id, other, length)
        or (fewest == db.days_asked(job, id, other, length) and best <= other)
    }

    proof one_day_later(db, job, id, start - 1, length)
    if avoids(job, id, avoided, start - 1) { count -= 1 }
    if avoids(job, id, avoided, start + length - 1) { count += 1 }
    if count < fewest { (best, fewest) = (start, count) }
  }

  of_run(db, staff, job, id, Period.between(best, best + length - 1))
}

proof fn one_day_later(db: State, job: Job, id: Text, start: Int, length: Int) {
  require length >= 0
  claim db.days_asked(job, id, start, 1) + db.days_asked(job, id, start + 1, length)
    == db.days_asked(job, id, start, length) + db.days_asked(job, id, start + length, 1)

  if length > 0 { one_day_later(db, job, id, start, length - 1) }
}

fn count_days(db: State, staff: Staff, job: Job, id: Str, run: Period) -> Int {
  claim result == db.days_asked(job, id, run.start(), run.length())

  avoided = db.avoided_by(staff, id)
  var count = 0
  for day in run.start()..=run.end() {
    invariant count == db.days_asked(job, id, run.start(), day - run.start())

    if avoids(job, id, avoided, day) { count += 1 }
  }

  count
}

fn avoids(job: Job, id: Str, avoided: [Avoided], day: Day) -> Bool {
  claim result == (any dates in avoided { state.still_takes(job, id, dates, day) })

  avoided.any(dates => takes(job, id, dates, day))
}

fn takes(job: Job, id: Str, dates: Avoided, day: Day) -> Bool {
  claim result == state.still_takes(job, id, dates, day)

  dates.covers(day)
    and dates.concerns(job.id)
    and not (job.answers.get(id) is some(answer) and answer.gives_up(dates, day, job.plan.terms))
}

// As in "their yes and 3 days, Apr 1–3 (Lambing, Vet)".
fn describe(
  job: Job,
  id: Str,
  avoided: [Avoided],
  run: Period,
  needs_yes: Bool,
  day_count: Int,
) -> Text {
  if day_count == 0 { return "just their yes" }
  days = run.stretches(day => avoids(job, id, avoided, day)).map(it => it.short_label())
  explained =
    avoided.filter(it => not it.reason.is_blank() and run.has_any(day => takes(job, id, it, day)))
  reasons = Set.of(explained.map(it => it.name())).into_list()
  why: Text = if reasons.is_empty() { "" } else { " ({reasons.join(", ")})" }
  yes = if needs_yes { "their yes and " } else { "" }
  "{yes}{day_count.with_noun("day", "days")}, {days.join(", ")}{why}"
}
