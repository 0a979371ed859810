// The manager's decisions about a job. Each takes the job as they saw it, so none is made on a
// screen that's out of date.
import calls { Seen }
import time { Date }
import server/backend { ServerZone, Staff, Tx }
import ../share/period { Day, Period }
import ../share/status { Booking, Status }
import ./access
import ./forest_time
import ./good_days
import ./history
import ./job { Job }
import ./job_rules
import ./jobs { Standing }
import ./state { State }

// If the job is booked already, this moves it.
export mutation book(
  staff: Staff,
  edit db: State,
  edit tx: Tx,
  zone: ServerZone,
  seen: Seen<Standing>,
  start: Date,
) {
  job = job_to_decide(db, staff, tx.role, seen)
  access.check_open(job)
  run = run_to_book(job, start.day_number(), forest_time.today(zone, tx.now))
  check_clear(db, staff, job, run)

  verb = if job.status is :booked(_) { "Moved to" } else { "Booked for" }
  db.put_booking(job, run, zone, tx)
  history.record(edit db, edit tx, job.id, "{verb} {run.long_label()}.")
}

// Takes the contested mark off a booking that's clear again, even if the work has begun.
export mutation keep(staff: Staff, edit db: State, edit tx: Tx, seen: Seen<Standing>) {
  job = job_to_decide(db, staff, tx.role, seen)
  run = booked_run(job)
  if not job.status.is_contested() { return }

  check_clear(db, staff, job, run)
  decide(
    edit db,
    edit tx,
    job,
    :booked(Booking { run }),
    "Kept {run.label()}. No longer contested.",
  )
}

export mutation release(staff: Staff, edit db: State, edit tx: Tx, seen: Seen<Standing>) {
  job = job_to_decide(db, staff, tx.role, seen)
  decide(edit db, edit tx, job, :planning, "Released {booked_run(job).label()}.")
}

export mutation finish(
  staff: Staff,
  edit db: State,
  edit tx: Tx,
  zone: ServerZone,
  seen: Seen<Standing>,
) {
  job = job_to_decide(db, staff, tx.role, seen)
  run = booked_run(job)
  if run.start() > forest_time.today(zone, tx.now) {
    fail calls.invalid("This job hasn't begun yet.")
  }

  decide(edit db, edit tx, job, :done(run), "Marked as done.")
}

export mutation cancel(staff: Staff, edit db: State, edit tx: Tx, seen: Seen<Standing>) {
  job = job_to_decide(db, staff, tx.role, seen)
  access.check_open(job)
  decide(edit db, edit tx, job, :canceled, "Canceled.")
}

export mutation reopen(staff: Staff, edit db: State, edit tx: Tx, seen: Seen<Standing>) {
  job = job_to_decide(db, staff, tx.role, seen)
  if job.status is not :canceled { fail calls.invalid("Only a canceled job can be reopened.") }
  decide(edit db, edit tx, job, :planning, "Reopened.")
}

fn job_to_decide(db: State, staff: Staff, rank: Int, seen: Seen<Standing>) -> Job {
  access.check_manager(rank)
  job = access.job(db, staff, seen.value.id)
  seen.check_unchanged(
    jobs.standing(job),
    "This job, or an answer to it, has just changed. Have another look, and then try again.",
  )

  job
}

fn decide(edit db: State, edit tx: Tx, job: Job, status: Status, summary: Str) {
  proved require job_rules.new_run(db.saved_job(job.id), Job { ..job, status }) is none

  db.put_job(job.id, Job { ..job, status })
  history.record(edit db, edit tx, job.id, summary)
}

fn booked_run(job: Job) -> Period {
  job.status.booked_run() else fail calls.invalid("This job isn't booked.")
}

fn run_to_book(job: Job, start: Day, today: Day) -> Period {
  claim succeeds == (start >= today and job.plan.terms.run_from(start) is not none)
  claim if succeeds { job.plan.terms.run_from(start) == result }

  if start < today { fail calls.invalid("That day has already passed.") }
  job.plan.terms.run_from(start)
    else fail calls.invalid("That run doesn't fit the job's possible dates.")
}

fn check_clear(db: State, staff: Staff, job: Job, run: Period) {
  claim succeeds == db.suits_everyone(job, run)

  if db.is_clear_for(staff, job, run) { return }
  reasons =
    good_days.objectors(db, staff, job, run).map(it => "{it.name} {it.reasons.join(" and ")}.")
  fail calls.invalid("That run isn't clear. {reasons.join(" ")}")
}
