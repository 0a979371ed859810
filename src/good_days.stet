// A job's runs as the page lists them, with names and reasons in place of ids.
import time { Date }
import server/backend { Now, ServerZone, Staff }
import ../share/period { Day, Period }
import ./access
import ./forest_time
import ./job { Job }
import ./runs { Opening, Party }
import ./state { State }

// Any run of the job's length within `days` will do, and there are `run_count` of those.
pub data Stretch { days: Period, run_count: Int }

// A stretch that only one neighbor is in the way of, and why they are.
pub data NearMiss { neighbor_id: Text, name: Text, stretch: Stretch, reasons: List<Text> }

pub data GoodDays { clear: List<Stretch> = [], near_misses: List<NearMiss> = [] }

export query of_job(staff: Staff, db: State, zone: ServerZone, now: Now, id: Text) -> GoodDays {
  find(db, staff, access.job(db, staff, id), forest_time.today(zone, now))
}

pub fn find(db: State, staff: Staff, job: Job, today: Day) -> GoodDays {
  parties = db.parties(staff, job)
  var found = GoodDays {}
  for opening in runs.openings(job.plan.terms, parties, today) {
    stretch = stretch_of(opening, job.plan.terms.length)
    if opening.verdict is :clear { found.clear.push(stretch) }
    for party in parties {
      if opening.verdict != :one_away(party.id) { continue }
      Objector { neighbor_id, name, reasons } = objector(db, staff, job, party, stretch.days)
      found.near_misses.push(NearMiss { neighbor_id, name, stretch, reasons })
    }
  }

  found
}

pub fn stretch_of(opening: Opening, length: Int) -> Stretch {
  Stretch {
    days: Period.between(opening.first_start, opening.last_start + length - 1),
    run_count: opening.last_start - opening.first_start + 1,
  }
}

// Each reason follows the name, as in "said no" or "avoids Apr 9–10 (Lambing)".
pub data Objector { key neighbor_id: Text, name: Text, reasons: List<Text> }

fn objector(db: State, staff: Staff, job: Job, party: Party, days: Period) -> Objector {
  var reasons = List<Text>()
  if not party.has_agreed { reasons.push(job.answer_of(party.id).stance.phrase) }
  for avoided in party.avoided {
    if avoided.touches(days) { reasons.push("avoids {avoided.clash_with(days)}") }
  }

  Objector { neighbor_id: party.id, name: access.name_of(db, staff, party.id), reasons }
}

pub fn objectors(db: State, staff: Staff, job: Job, run: Period) -> List<Objector> {
  in_the_way = db.parties(staff, job).filter(party => party.blocks(run))
  in_the_way.map(party => objector(db, staff, job, party, run))
}

// `also_booked` has the titles of other jobs that share a day with the run.
pub data Possible { run: Period, objectors: List<Objector>, also_booked: List<Text> }

// What there is to say about the run that starts on a day that someone has chosen.
pub type Choice = passed | does_not_fit | possible(Possible)

export query choice(
  staff: Staff,
  db: State,
  zone: ServerZone,
  now: Now,
  id: Text,
  start: Date?,
) -> Choice? {
  job = access.job(db, staff, id)
  day = (try start).day_number()
  if day < forest_time.today(zone, now) { return Choice.passed }
  run = job.plan.terms.run_from(day) else return Choice.does_not_fit
  others =
    db.all_jobs(staff).filter(it => it.id != id and it.status.booked_run()?.overlaps(run) == true)
  also_booked = others.map(other => Text(other.plan.title))
  Choice.possible(Possible { run, objectors: objectors(db, staff, job, run), also_booked })
}
