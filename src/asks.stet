// What a run asks of a neighbor who is in its way, and which run asks the least.
import server/backend { Staff }
import ../share/period { Day, Period }
import ../share/terms { Terms }
import ./avoided { Avoided }
import ./job { Job }
import ./ranges { Range }
import ./runs { Party }
import ./state { State }

// `ranges` has the days under each of the dates to avoid that still take them, ready to add to an
// answer. `day_count` counts each day once.
pub data Ask { run: Period, needs_yes: Bool, ranges: List<Range>, day_count: Int, words: Text }

// It asks for all that stands between this neighbor and the run, and for nothing else.
pub spec fn Ask.is_right(self, db: State, job: Job, id: Text) -> Bool {
  opaque

  @needs_yes == (job.answer_of(id).stance is not :agreed)
    and @day_count == db.days_asked(job, id, @run.start(), @run.length())
    and (every dates_id: Text {
      every day: Day {
        ranges.include(@ranges, dates_id, day)
          == (@run.has(day) and any dates in db.saved_dates(id) {
            dates.id == dates_id and state.still_takes(job, id, dates, day)
          })
      }
    })
}

// The run that begins on `start` needs more days than this ask's, or as many and is no earlier.
pub spec fn Ask.beats(self, db: State, job: Job, id: Text, start: Int) -> Bool {
  other = db.days_asked(job, id, start, job.plan.terms.length)
  @day_count < other or (@day_count == other and @run.start() <= start)
}

pub spec fn Ask.is_smallest_in(self, db: State, job: Job, id: Text, days: Period) -> Bool {
  length = job.plan.terms.length
  @is_right(db, job, id)
    and @run.length() == length
    and days.start() <= @run.start()
    and @run.end() <= days.end()
    and (every start in days.start()..=days.end() - length + 1 { @beats(db, job, id, start) })
}

// It's the smallest among all the runs that this neighbor alone blocks.
pub spec fn Ask.is_smallest_in_job(self, db: State, job: Job, today: Day, id: Text) -> Bool {
  opaque

  @is_right(db, job, id)
    and @run.length() == job.plan.terms.length
    and db.verdict_on(job, today, @run.start()) == :one_away(id)
    and (every start: Day {
      if db.verdict_on(job, today, start) == :one_away(id) { @beats(db, job, id, start) }
    })
}

pub fn of_run(db: State, staff: Staff, job: Job, id: Str, run: Period) -> Ask {
  claim result.run == run and result.is_right(db, job, id)

  (party, terms) = (party_of(db, staff, job, id), job.plan.terms)
  needs_yes = party.answer.stance is not :agreed
  day_count = count_days(db, job, party, run)
  Ask {
    run,
    needs_yes,
    ranges: ranges_asked(party, terms, run),
    day_count,
    words: "{describe(party, terms, run, needs_yes, day_count)}, for the run {run.label()}",
  }
}

fn party_of(db: State, staff: Staff, job: Job, id: Str) -> Party {
  claim result.id == id and result.answer == job.answer_of(id)
  claim every dates: Avoided {
    every day: Day {
      (result.avoided.has(dates) and result.answer.still_avoids(dates, day, job.plan.terms))
        == (db.saved_dates(id).has(dates) and state.still_takes(job, id, dates, day))
    }
  }

  claim every day: Day {
    avoids(result, job.plan.terms, day) == db.avoids(job, id, day)
  }

  Party.of(job, id, db.avoided_by(staff, id))
}

fn avoids(party: Party, terms: Terms, day: Day) -> Bool {
  party.avoided.any(dates => party.answer.still_avoids(dates, day, terms))
}

fn ranges_asked(party: Party, terms: Terms, run: Period) -> List<Range> {
  claim every dates_id: Text {
    every day: Day {
      ranges.include(result, dates_id, day)
        == (run.has(day) and any dates in party.avoided {
          dates.id == dates_id and party.answer.still_avoids(dates, day, terms)
        })
    }
  }

  party.avoided.flat_map(dates => {
    ranges.of(dates, run.stretches(day => party.answer.still_avoids(dates, day, terms)))
  })
}

// The smallest ask of any run within these days.
pub fn smallest(db: State, staff: Staff, job: Job, id: Str, days: Period) -> Ask {
  require days.length() >= job.plan.terms.length
  claim result.is_smallest_in(db, job, id, days)

  (party, terms) = (party_of(db, staff, job, id), job.plan.terms)
  length = terms.length
  var best = days.start()
  var count = count_days(db, job, party, Period.between(best, best + length - 1))
  var fewest = count

  // Each run has the days of the one before, less one at its start and with one more at its end.
  for start in days.start() + 1..=days.end() - length + 1 {
    invariant count == db.days_asked(job, id, start - 1, length)
    invariant days.start() <= best < start and fewest == db.days_asked(job, id, best, length)
    invariant every other in days.start()..start {
      fewest < db.days_asked(job, id, other, length)
        or (fewest == db.days_asked(job, id, other, length) and best <= other)
    }

    proof one_day_later(db, job, id, start - 1, length)
    if avoids(party, terms, start - 1) { count -= 1 }
    if avoids(party, terms, start + length - 1) { count += 1 }
    if count < fewest { (best, fewest) = (start, count) }
  }

  of_run(db, staff, job, id, Period.between(best, best + length - 1))
}

proof fn one_day_later(db: State, job: Job, id: Text, start: Int, length: Int) {
  require length >= 0
  claim db.days_asked(job, id, start, 1) + db.days_asked(job, id, start + 1, length)
    == db.days_asked(job, id, start, length) + db.days_asked(job, id, start + length, 1)

  if length > 0 { one_day_later(db, job, id, start, length - 1) }
}

// `db` is only there for the claim.
fn count_days(db: State, job: Job, party: Party, run: Period) -> Int {
  proved require every day: Day {
    avoids(party, job.plan.terms, day) == db.avoids(job, party.id, day)
  }

  claim result == db.days_asked(job, party.id, run.start(), run.length())

  var count = 0
  for day in run.start()..=run.end() {
    invariant count == db.days_asked(job, party.id, run.start(), day - run.start())

    if avoids(party, job.plan.terms, day) { count += 1 }
  }

  count
}

// As in "their yes and 3 days, Apr 1–3 (Lambing, Vet)".
fn describe(party: Party, terms: Terms, run: Period, needs_yes: Bool, day_count: Int) -> Text {
  if day_count == 0 { return "just their yes" }
  days = run.stretches(day => avoids(party, terms, day)).map(it => it.short_label())
  explained = party.avoided.filter(it => {
    not it.reason.is_blank() and run.has_any(day => party.answer.still_avoids(it, day, terms))
  })

  reasons = Set.of(explained.map(it => it.name())).into_list()
  why: Text = if reasons.is_empty() { "" } else { " ({reasons.join(", ")})" }
  yes = if needs_yes { "their yes and " } else { "" }
  "{yes}{day_count.with_noun("day", "days")}, {days.join(", ")}{why}"
}
