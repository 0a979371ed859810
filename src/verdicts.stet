// What it means for a run to be clear or one person away, given what's saved. The claims on
// booking, the lists, the chart and "Who to ask" are all made in these terms.
part of state

// The brief's rule, in terms of what's saved: the neighbor has agreed, and avoids no day of the
// run, apart from dates that are for another job, and dates or days that they've given up.
pub spec fn State.suits(self, job: Job, neighbor_id: Text, run: Period) -> Bool {
  job.answers.get(neighbor_id) is some(answer)
    and answer.stance is :agreed
    and (every dates in (@avoided.row(neighbor_id) else []) {
      (dates.only_for is some(other) and other != job.id)
        or (every day in run.start()..=run.end() {
          not dates.covers(day)
            or dates.is_excepted(answer.exceptions, day)
            or ranges.include(answer.ranges, dates.id, day)
        })
    })
}

// Whether some of their dates take this day from the job, and they haven't given it up.
pub spec fn State.avoids(self, job: Job, neighbor_id: Text, day: Day) -> Bool {
  any dates in (@avoided.row(neighbor_id) else []) { still_takes(job, neighbor_id, dates, day) }
}

// How many days they avoid in the run that has this start and length.
pub spec fn State.days_asked(self, job: Job, neighbor_id: Text, start: Int, length: Int) -> Int {
  range_list(start, start + length)
    .count(day => Day.of(day) is some(it) and @avoids(job, neighbor_id, it))
}

// Whether some of their dates would take it, but for an exception.
pub spec fn State.has_given_up(self, job: Job, neighbor_id: Text, day: Day) -> Bool {
  any dates in (@avoided.row(neighbor_id) else []) {
    counts_on(job, dates, day) and is_given_up(job, neighbor_id, dates, day)
  }
}

pub spec fn still_takes(job: Job, neighbor_id: Text, dates: Avoided, day: Day) -> Bool {
  counts_on(job, dates, day) and not is_given_up(job, neighbor_id, dates, day)
}

spec fn counts_on(job: Job, dates: Avoided, day: Day) -> Bool {
  dates.covers(day) and (dates.only_for is none or dates.only_for == job.id)
}

spec fn is_given_up(job: Job, neighbor_id: Text, dates: Avoided, day: Day) -> Bool {
  answer = job.answer_of(neighbor_id)
  dates.is_excepted(answer.exceptions, day)
    or (job.plan.terms.allows(day)
      and any range in answer.ranges { range.dates_id == dates.id and range.days.has(day) })
}

pub spec fn State.suits_everyone(self, job: Job, run: Period) -> Bool {
  every id in job.plan.neighbor_ids { @suits(job, id, run) }
}

pub spec fn State.in_the_way(self, job: Job, run: Period) -> List<Text> {
  job.plan.neighbor_ids.filter(id => not @suits(job, id, run))
}

// What the screens have to say of the run that starts on this day.
pub spec fn State.verdict_on(self, job: Job, today: Day, start: Day) -> Verdict {
  opaque

  run = job.plan.terms.run_from(start) else return :blocked
  if start < today { :blocked } else { runs.verdict_of(@in_the_way(job, run)) }
}

// Whatever is listed is right, and no good day is missed.
pub spec fn State.are_the_openings(self, job: Job, today: Day, openings: [Opening]) -> Bool {
  (every opening in openings {
    opening.first_start <= opening.last_start
      and opening.verdict is not :blocked
      and (every start in opening.first_start..=opening.last_start {
        @verdict_on(job, today, start) == opening.verdict
      })
  })
    and (every start: Day {
      @verdict_on(job, today, start) is :blocked or (any opening in openings { opening.has(start) })
    })
}

// Nobody finds work offered on a day of their dates unless they gave up that very day, of those
// dates, in their answer to that job. If they gave up all of them before an edit, that has to have
// been one of their days then.
pub proof fn only_given_days_are_freed(
  db: State,
  job: Job,
  run: Period,
  id: Text,
  dates: Avoided,
  date: Date,
) {
  require db.suits_everyone(job, run) and job.plan.neighbor_ids.has(id)
  require db.saved_dates(id).has(dates) and (dates.only_for is none or dates.only_for == job.id)
  require run.first <= date <= run.last and dates.falls_on(date.day_number())

  claim job.answers.get(id) is some(answer)
    and (answer.exceptions.has(dates.version())
      or (any was in dates.earlier {
        answer.exceptions.has(was.id) and was.dates().falls_on(date.day_number())
      })
      or (any range in answer.ranges {
        range.dates_id == dates.id and range.days.first <= date <= range.days.last
      }))

  prove db.suits(job, id, run) and run.has(date.day_number()) and dates.covers(date.day_number())
  prove dates.is_excepted(job.answer_of(id).exceptions, date.day_number())
    or ranges.include(job.answer_of(id).ranges, dates.id, date.day_number())
}

// ## From the saved rows to the search

fn State.is_clear(self, job: Job, run: Period) -> Bool {
  claim result == @suits_everyone(job, run)

  runs.judge(@parties_of(job), run) is :clear
}

fn State.party_of(self, job: Job, id: Str) -> Party {
  claim result.id == id
  claim every run: Period { runs.can_live_with(result, run) == @suits(job, id, run) }

  Party.of(job, id, @avoided.get(id) else [])
}

fn State.parties_of(self, job: Job) -> List<Party> {
  claim every run: Period { runs.blockers(result, run) == @in_the_way(job, run) }

  parties = job.plan.neighbor_ids.map(id => @party_of(job, id))
  prove every run: Period { runs.blockers(parties, run) == @in_the_way(job, run) } by {
    same_blockers(self, job, job.plan.neighbor_ids, parties, run)
  }

  parties
}

proof fn same_blockers(db: State, job: Job, ids: [Text], parties: [Party], run: Period) {
  require parties.size == ids.size
  require every i, party in parties {
    party.id == ids[i] and runs.can_live_with(party, run) == db.suits(job, ids[i], run)
  }

  claim runs.blockers(parties, run) == ids.filter(id => not db.suits(job, id, run))

  if ids.size > 0 {
    same_blockers(db, job, ids[..ids.size - 1], parties[..ids.size - 1], run)
  }
}
