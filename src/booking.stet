// The manager's decisions about a job. Each takes the job as they saw it, so none is made on a
// screen that's out of date.
import calls { Seen }
import time { Date }
import server/backend { ServerZone, Staff, Tx }
import ../share/period { Day, Period, date_label }
import ../share/status { Booking, Status }
import ./access
import ./forest_time
import ./good_days
import ./history
import ./job { Answer, Job }
import ./job_rules
import ./jobs { Standing }
import ./roles { Role }
import ./state { State }

// If the job is booked already, this moves it.
export mutation book(
  staff: Staff,
  edit db: State,
  edit tx: Tx,
  zone: ServerZone,
  seen: Seen<Standing>,
  start: Date,
) {
  // A manager whose screen is up to date can book any clear run from today on, and nothing else.
  spec today = forest_time.today(zone, (old tx).now)
  claim succeeds
    == (may_decide(old db, (old tx).role, seen) is some(job)
      and job.status is :planning | :booked(_)
      and start.day_number() >= today
      and job.plan.terms.run_from(start.day_number()) is some(run)
      and (old db).suits_everyone(job, run))

  // It's the run that they chose, and it isn't contested.
  claim if succeeds {
    db.saved_job(seen.value.id) is some(job)
      and job.status is :booked(booking)
      and booking.run.first == start
      and booking.objections.is_empty()
  }

  job = job_to_decide(db, staff, tx.role, seen)
  access.check_open(job)
  run = run_to_book(job, start.day_number(), forest_time.today(zone, tx.now))
  check_clear(db, staff, job, run)

  verb = if job.status is :booked(_) { "Moved to" } else { "Booked for" }
  db.put_booking(job, run, zone, tx)
  history.record(edit db, edit tx, job.id, "{verb} {run.long_label()}.")
}

// Takes the contested mark off a booking that's clear again, even if the work has begun.
export mutation keep(staff: Staff, edit db: State, edit tx: Tx, seen: Seen<Standing>) {
  claim succeeds
    == (may_decide(old db, (old tx).role, seen) is some(job)
      and job.status is :booked(booking)
      and (booking.objections.is_empty() or (old db).suits_everyone(job, booking.run)))
  claim if succeeds {
    db.saved_job(seen.value.id) is some(job)
      and job.status is :booked(booking)
      and booking.objections.is_empty()
      and booking.run == seen.value.status.booked_run()
  }

  job = job_to_decide(db, staff, tx.role, seen)
  run = booked_run(job)
  if not job.status.is_contested() { return }

  check_clear(db, staff, job, run)
  decide(
    edit db,
    edit tx,
    job,
    :booked(Booking { run }),
    "Kept {run.label()}. No longer contested.",
  )
}

export mutation release(staff: Staff, edit db: State, edit tx: Tx, seen: Seen<Standing>) {
  claim if succeeds {
    may_decide(old db, (old tx).role, seen) is some(job)
      and db.saved_job(job.id) == Job { ..job, status: :planning }
  }

  job = job_to_decide(db, staff, tx.role, seen)
  decide(edit db, edit tx, job, :planning, "Released {booked_run(job).label()}.")
}

export mutation finish(
  staff: Staff,
  edit db: State,
  edit tx: Tx,
  zone: ServerZone,
  seen: Seen<Standing>,
) {
  // A job can be finished from its first day, or once its last has passed if it's contested.
  spec now = forest_time.today(zone, (old tx).now)
  claim succeeds
    == (may_decide(old db, (old tx).role, seen) is some(job)
      and job.status is :booked(booking)
      and (if booking.objections.is_empty() {
        booking.run.start() <= now
      } else {
        booking.run.end() < now
      }))

  job = job_to_decide(db, staff, tx.role, seen)
  (run, today) = (booked_run(job), forest_time.today(zone, tx.now))
  if job.status.is_contested() and run.end() >= today {
    fail calls.invalid(
      "This booking is contested, so it can't be marked as done until {date_label(run.last)} has passed. Before then, you can keep its dates once they're clear again, move it to a clear run, or release its dates."
    )
  }

  if run.start() > today { fail calls.invalid("This job hasn't begun yet.") }

  ending = if job.status.is_contested() { " It ended contested." } else { "" }
  db.put_done(job, run, zone, tx)
  history.record(edit db, edit tx, job.id, "Marked as done.{ending}")
}

export mutation cancel(staff: Staff, edit db: State, edit tx: Tx, seen: Seen<Standing>) {
  claim if succeeds { may_decide(old db, (old tx).role, seen) is not none }

  job = job_to_decide(db, staff, tx.role, seen)
  access.check_open(job)
  decide(edit db, edit tx, job, :canceled, "Canceled.")
}

export mutation reopen(staff: Staff, edit db: State, edit tx: Tx, seen: Seen<Standing>) {
  claim if succeeds { may_decide(old db, (old tx).role, seen) is not none }

  // Nobody could take back a yes while the job was canceled, so every answer lapses.
  claim if succeeds {
    (old db).saved_job(seen.value.id) is some(was)
      and db.saved_job(seen.value.id) is some(now)
      and now.status is :planning
      and (every id: Text { now.answer_of(id) == was.answer_of(id).lapsed() })
  }

  job = job_to_decide(db, staff, tx.role, seen)
  if job.status is not :canceled { fail calls.invalid("Only a canceled job can be reopened.") }
  var reopened = Job { ..job, status: :planning }
  reopened.ask_everyone_again()
  db.put_job(job.id, reopened)
  history.record(edit db, edit tx, job.id, "Reopened. Anyone who agreed has to be asked again.")
}

// The job, if the caller is a manager and has seen its plan, its status and each answer as they
// are.
spec fn may_decide(db: State, rank: Int, seen: Seen<Standing>) -> Job? {
  Standing { id, plan, status, answers } = seen.value
  job = try db.saved_job(id)
  is_as_seen = job.id == id
    and job.plan == plan
    and job.status == status
    and answers.size == plan.neighbor_ids.size
    and (every i, neighbor_id in plan.neighbor_ids {
      answers[i] == (job.answers.get(neighbor_id) else Answer {})
    })

  if rank >= Role.manager.rank() and is_as_seen { job } else { none }
}

fn job_to_decide(db: State, staff: Staff, rank: Int, seen: Seen<Standing>) -> Job {
  claim succeeds == (may_decide(db, rank, seen) is not none)
  claim if succeeds { identical(may_decide(db, rank, seen), some(result)) }

  access.check_manager(rank)
  job = access.job(db, staff, seen.value.id)
  seen.check_unchanged(
    jobs.standing(job),
    "This job, or an answer to it, has just changed. Have another look, and then try again.",
  )

  job
}

fn decide(edit db: State, edit tx: Tx, job: Job, status: Status, summary: Str) {
  proved require db.saved_job(job.id) == job and status is not :done(_)
  proved require job_rules.new_run(job, Job { ..job, status }) is none

  db.put_job(job.id, Job { ..job, status })
  history.record(edit db, edit tx, job.id, summary)
}

fn booked_run(job: Job) -> Period {
  job.status.booked_run() else fail calls.invalid("This job isn't booked.")
}

fn run_to_book(job: Job, start: Day, today: Day) -> Period {
  claim succeeds == (start >= today and job.plan.terms.run_from(start) is not none)
  claim if succeeds { job.plan.terms.run_from(start) == result }

  if start < today { fail calls.invalid("That day has already passed.") }
  job.plan.terms.run_from(start)
    else fail calls.invalid("That run doesn't fit the job's possible dates.")
}

fn check_clear(db: State, staff: Staff, job: Job, run: Period) {
  claim succeeds == db.suits_everyone(job, run)

  if db.is_clear_for(staff, job, run) { return }
  reasons =
    good_days.objectors(db, staff, job, run).map(it => "{it.name} {it.reasons.join(" and ")}.")
  fail calls.invalid("That run isn't clear. {reasons.join(" ")}")
}
