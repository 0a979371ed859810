// Whose given-up days a run uses.
import server/backend { Staff }
import ../share/period { Day, Period }
import ./access
import ./job { Job }
import ./state { State }

pub data Thanks { key neighbor_id: Text, name: Text, days: List<Period> }

// Each of the job's neighbors is thanked for just the days of the run that they've given up.
pub spec fn are_right(all: [Thanks], db: State, job: Job, run: Period) -> Bool {
  opaque

  every id: Text {
    every day: Day {
      (any thanks in all { thanks.neighbor_id == id and thanks.has(day) })
        == (job.plan.neighbor_ids.has(id) and run.has(day) and db.has_given_up(job, id, day))
    }
  }
}

spec fn Thanks.has(self, day: Day) -> Bool {
  any stretch in @days { stretch.has(day) }
}

pub fn owed_for(db: State, staff: Staff, job: Job, run: Period) -> List<Thanks> {
  claim if succeeds { are_right(result, db, job, run) }

  job.plan.neighbor_ids
    .map(id => owed_to(db, staff, job, id, run))
    .filter(it => not it.days.is_empty())
}

fn owed_to(db: State, staff: Staff, job: Job, id: Str, run: Period) -> Thanks {
  claim if succeeds {
    result.neighbor_id == id and every day: Day {
      result.has(day) == (run.has(day) and db.has_given_up(job, id, day))
    }
  }

  answer = job.answer_of(id)
  all = db.avoided_by(staff, id).filter(dates => dates.concerns(job.id) and answer.is_about(dates))
  days = run.stretches(
    day => all.any(dates => dates.covers(day) and answer.gives_up(dates, day, job.plan.terms))
  )
  Thanks { neighbor_id: id, name: access.name_of(db, staff, id), days }
}
