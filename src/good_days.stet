// A job's runs as the page lists them, with names and reasons in place of ids.
import time { Date }
import server/backend { Now, ServerZone, Staff }
import ../share/period { Day, Period }
import ./access
import ./asks { Ask }
import ./forest_time
import ./job { Job }
import ./runs { Opening, Party, Verdict }
import ./state { State }
import ./thanks { Thanks }

// Any run of the job's length within `days` will do, and there are `run_count` of those.
pub data Stretch { days: Period, run_count: Int }

// A stretch that only one neighbor is in the way of, why they are, and its smallest ask.
pub data NearMiss { neighbor_id: Text, name: Text, stretch: Stretch, reasons: List<Text>, ask: Ask }

pub data GoodDays { clear: List<Stretch> = [], near_misses: List<NearMiss> = [] }

pub spec fn Stretch.offers(self, job: Job, start: Day) -> Bool {
  @days.start() <= start and start + job.plan.terms.length - 1 <= @days.end()
}

// The lists offer each clear run and each that's one person away, under the right name, and no
// other. Each near miss has the smallest ask among its runs.
pub spec fn GoodDays.is_right(self, db: State, job: Job, today: Day) -> Bool {
  (every stretch in @clear { stretch.has_only(db, job, today, :clear) })
    and (every miss in @near_misses { miss.is_right(db, job, today) })
    and (every start: Day { @has(job, start, db.verdict_on(job, today, start)) })
}

spec fn NearMiss.is_right(self, db: State, job: Job, today: Day) -> Bool {
  @stretch.has_only(db, job, today, :one_away(@neighbor_id))
    and @ask.is_smallest_in(db, job, @neighbor_id, @stretch.days)
}

spec fn Stretch.has_only(self, db: State, job: Job, today: Day, verdict: Verdict) -> Bool {
  @run_count >= 1
    and @run_count == @days.length() - job.plan.terms.length + 1
    and db.verdict_on(job, today, @days.start()) == verdict
    and (every start: Day {
      if @offers(job, start) { db.verdict_on(job, today, start) == verdict }
    })
}

spec fn GoodDays.has(self, job: Job, start: Day, verdict: Verdict) -> Bool {
  match verdict {
    :clear => any stretch in @clear { stretch.offers(job, start) }
    :one_away(id) => any miss in @near_misses {
      miss.neighbor_id == id and miss.stretch.offers(job, start)
    }
    :blocked => true
  }
}

export query of_job(staff: Staff, db: State, zone: ServerZone, now: Now, id: Text) -> GoodDays {
  claim if succeeds {
    db.saved_job(id) is some(job) and result.is_right(db, job, forest_time.today(zone, now))
  }

  find(db, staff, access.job(db, staff, id), forest_time.today(zone, now))
}

pub fn find(db: State, staff: Staff, job: Job, today: Day) -> GoodDays {
  claim if succeeds { result.is_right(db, job, today) }

  openings = db.openings(staff, job, today)
  var found = GoodDays {}
  for done, opening in openings {
    invariant every stretch in found.clear { stretch.has_only(db, job, today, :clear) }
    invariant every miss in found.near_misses { miss.is_right(db, job, today) }
    invariant every i in 0..done {
      every start: Day {
        if openings[i].has(start) { found.has(job, start, openings[i].verdict) }
      }
    }

    stretch = stretch_of(opening, job.plan.terms.length)
    if opening.verdict is :clear { found.clear.push(stretch) }
    if opening.verdict is :one_away(neighbor_id) {
      found.near_misses.push(NearMiss {
        neighbor_id,
        name: access.name_of(db, staff, neighbor_id),
        stretch,
        reasons: reasons_against(db, staff, job, neighbor_id, stretch.days),
        ask: asks.smallest(db, staff, job, neighbor_id, stretch.days),
      })
    }
  }

  found
}

// The one of this neighbor's near misses that asks the least of them.
pub fn GoodDays.with_smallest_ask(self, id: Str) -> NearMiss? {
  claim (result is none) == (every miss in @near_misses { miss.neighbor_id != id })
  claim every db: State {
    every job: Job {
      every today: Day {
        if @is_right(db, job, today) and result is some(miss) {
          miss.ask.is_smallest_in_job(db, job, today, id)
        }
      }
    }
  }

  own = @near_misses.filter(miss => miss.neighbor_id == id)
  own.min_by(miss => (miss.ask.day_count, miss.ask.run.start()))
}

fn stretch_of(opening: Opening, length: Int) -> Stretch {
  Stretch {
    days: Period.between(opening.first_start, opening.last_start + length - 1),
    run_count: opening.last_start - opening.first_start + 1,
  }
}

// Each reason follows the name, as in "said no" or "avoids Apr 9–10 (Lambing)".
pub data Objector { key neighbor_id: Text, name: Text, reasons: List<Text>, ask: Ask }

pub spec fn Objector.is_asked_for(self, db: State, job: Job, run: Period) -> Bool {
  @ask.run == run and @ask.is_right(db, job, @neighbor_id)
}

fn objector(db: State, staff: Staff, job: Job, id: Str, run: Period) -> Objector {
  claim if succeeds {
    result.neighbor_id == id and result.is_asked_for(db, job, run)
  }

  Objector {
    neighbor_id: id,
    name: access.name_of(db, staff, id),
    reasons: reasons_against(db, staff, job, id, run),
    ask: asks.of_run(db, staff, job, id, run),
  }
}

fn reasons_against(db: State, staff: Staff, job: Job, id: Str, days: Period) -> List<Text> {
  Party { answer, avoided, .. } = Party.of(job, id, db.avoided_by(staff, id))
  var reasons = List<Text>()
  if answer.stance is not :agreed { reasons.push(answer.stance.phrase) }
  for dates in avoided {
    if answer.still_avoids_any(dates, days) {
      reasons.push("avoids {answer.describe_clash(dates, days)}")
    }
  }

  reasons
}

pub fn objectors(db: State, staff: Staff, job: Job, run: Period) -> List<Objector> {
  claim if succeeds { result.map(it => it.neighbor_id) == db.in_the_way(job, run) }
  claim if succeeds {
    every objector in result { objector.is_asked_for(db, job, run) }
  }

  db.blockers(staff, job, run).map(id => objector(db, staff, job, id, run))
}

// `also_booked` has the titles of other jobs that share a day with the run.
pub data Possible {
  run: Period,
  objectors: List<Objector>,
  thanks: List<Thanks>,
  also_booked: List<Text>,
}

// What there is to say about the run that starts on a day that someone has chosen.
pub type Choice = passed | does_not_fit | possible(Possible)

export query choice(
  staff: Staff,
  db: State,
  zone: ServerZone,
  now: Now,
  id: Text,
  start: Date?,
) -> Choice? {
  // A run that's possible comes with just those who are in its way, what it asks of each, and whose
  // given-up days it uses.
  claim if succeeds and start is some(date) {
    db.saved_job(id) is some(job) and match result {
      some(:passed) => date.day_number() < forest_time.today(zone, now)
      some(:does_not_fit) => job.plan.terms.run_from(date.day_number()) is none
      some(:possible(possible)) => date.day_number() >= forest_time.today(zone, now)
        and job.plan.terms.run_from(date.day_number()) == possible.run
        and possible.objectors.map(it => it.neighbor_id) == db.in_the_way(job, possible.run)
        and (every objector in possible.objectors { objector.is_asked_for(db, job, possible.run) })
        and thanks.are_right(possible.thanks, db, job, possible.run)
      none => false
    }
  }

  job = access.job(db, staff, id)
  day = (try start).day_number()
  if day < forest_time.today(zone, now) { return Choice.passed }
  run = job.plan.terms.run_from(day) else return Choice.does_not_fit
  others =
    db.all_jobs(staff).filter(it => it.id != id and it.status.booked_run()?.overlaps(run) == true)
  also_booked = others.map(other => Text(other.plan.title))
  Choice.possible(Possible {
    run,
    objectors: objectors(db, staff, job, run),
    thanks: thanks.owed_for(db, staff, job, run),
    also_booked,
  })
}
