// What the office sees of a job.
import time { Date }
import server/backend { Now, ServerZone, Staff }
import ../share/period { Day }
import ../share/status { Status }
import ../share/terms { Terms }
import ./access
import ./dates { ListedDates }
import ./forest_time
import ./good_days { Objector }
import ./job { Answer, Job, Plan }
import ./state { Contact, State }
import ./thanks { Thanks }

// `clashing_ids` says which of the `dates` fall within the job's, and so could use an exception,
// or have one that another edit could bring back into use. `passed_dates` are over, but fell on a
// booked run, so they could use one too. `exceptions` has a sentence for each that they've made.
pub data Affected {
  key id: Text,
  contact: Contact,
  has_left: Bool,
  answer: Answer,
  dates: List<ListedDates>,
  passed_dates: List<ListedDates>,
  clashing_ids: List<Text>,
  exceptions: List<Text>,
}

// All that a manager's decision depends on, apart from the dates to avoid, which it tests afresh.
pub data Standing { id: Text, plan: Plan, status: Status, answers: List<Answer> }

pub fn standing(job: Job) -> Standing {
  answers = job.plan.neighbor_ids.map(id => job.answer_of(id))
  Standing { id: job.id, plan: job.plan, status: job.status, answers }
}

// All that a neighbor's answer is an answer to.
pub data Proposal { title: Text, description: Text, terms: Terms }

pub fn proposal(plan: Plan) -> Proposal {
  Proposal { title: plan.title, description: plan.description, terms: plan.terms }
}

// `objectors` are those who are in the way of the booked run as things stand, and `thanks` are
// for the given-up days that it uses. `has_any_consent` says whether there's a yes or an exception
// that new words could undo.
pub data JobPage {
  id: Text,
  plan: Plan,
  status: Status,
  affected: List<Affected>,
  objectors: List<Objector>,
  thanks: List<Thanks>,
  standing: Standing,
  proposal: Proposal,
  has_any_consent: Bool,
  today: Date,
}

export query one(staff: Staff, db: State, zone: ServerZone, now: Now, id: Text) -> JobPage {
  claim if succeeds and db.saved_job(id) is some(job) and job.status is :booked(booking) {
    thanks.are_right(result.thanks, db, job, booking.run)
  }

  // Once what was given up for a job has been saved, no dates to avoid have a say in it.
  claim if succeeds and db.saved_job(id) is some(job) and db.saved_given_up(job.id) is some(saved) {
    every neighbor in result.affected { saved.get(neighbor.id) == neighbor.exceptions }
  }

  (job, today) = (access.job(db, staff, id), forest_time.today(zone, now))
  given_up = db.given_up_for(staff, job)
  JobPage {
    id,
    plan: job.plan,
    status: job.status,
    objectors: job.status.booked_run().map(run => good_days.objectors(db, staff, job, run)) else [],
    thanks: job.status.booked_run().map(run => thanks.owed_for(db, staff, job, run)) else [],
    standing: standing(job),
    proposal: proposal(job.plan),
    has_any_consent: job.has_any_consent(),
    today: Date.from_day_number(today),
    affected: job.plan.neighbor_ids.map(
      neighbor_id => affected(db, staff, job, neighbor_id, given_up[neighbor_id], today)
    ),
  }
}

fn affected(
  db: State,
  staff: Staff,
  job: Job,
  id: Str,
  exceptions: List<Text>,
  today: Day,
) -> Affected {
  neighbor = access.neighbor(db, staff, id)
  avoided = db.avoided_by(staff, id).filter(it => it.concerns(job.id))
  (span, answer) = (job.plan.terms.span(), job.answer_of(id))
  passed_dates = job.status.booked_run().map(run => {
    dates.listed(
      db,
      staff,
      avoided.filter(it => it.is_over(today) and it.touches(run)),
      run.start(),
    )
  })

  Affected {
    id,
    contact: neighbor.contact,
    has_left: neighbor.has_left,
    answer,
    dates: dates.listed(db, staff, avoided, today),
    passed_dates: passed_dates else [],
    clashing_ids: avoided
      .filter(it => it.touches(span) or (not it.earlier.is_empty() and answer.is_about(it)))
      .map(it => it.id),
    exceptions,
  }
}
