// Marking a booking as contested. Nothing here takes the mark off, which is up to the manager.
import server/backend { Staff, Tx }
import ../share/period { Period }
import ../share/status { Cause, Objection }
import ./access
import ./asks
import ./avoided { Avoided }
import ./history
import ./job { Job }
import ./job_rules
import ./state { State }

// Saves a neighbor's dates to avoid, in place of `was` unless they're new, and contests every
// booking that they've come to take a day from.
pub fn save_avoided(
  edit db: State,
  edit tx: Tx,
  staff: Staff,
  neighbor_id: Str,
  was: Avoided?,
  now: Avoided,
) {
  claim if succeeds and (old db).is_valid() { db.is_valid() }

  ids = db.job_ids(staff)
  for done, id in ids {
    invariant if (old db).is_valid() { db.is_valid() }

    // Contesting a booking changes nobody's answer, and moves or reopens nothing.
    invariant every other: Text {
      identical(db.saved_job(other)?.answers, (old db).saved_job(other)?.answers)
        and job_rules.new_run((old db).saved_job(other), db.saved_job(other)) is none
        and job_rules.consent_is_unbroken((old db).saved_job(other), db.saved_job(other))
    }

    invariant every other: Text {
      if db.saved_job(other) is not none { ids.has(other) }
    }

    invariant every i in 0..done {
      if db.saved_job(ids[i]) is some(job)
          and clashing_run(job, neighbor_id, was, now) is not none {
        job.status.is_contested()
      }
    }

    var job = db.job(staff, id) else continue
    run = clashing_run(job, neighbor_id, was, now) else continue
    cause: Cause = if was is none { :dates_added } else { :dates_changed }
    job.contest(Objection { neighbor_id, cause })
    db.put_job(id, job)

    (name, answer) = (access.name_of(db, staff, neighbor_id), job.answer_of(neighbor_id))
    clash = now.clash_with(run, answer.ranges, answer.exceptions)
    how = if was is none { "" } else { " has changed their dates, and" }
    history.record(edit db, edit tx, id, "Booking contested: {name}{how} now avoids {clash}.")
  }

  saved = db.avoided_by(staff, neighbor_id)
  all = if was is none {
    saved + [now]
  } else {
    saved.map(it => if it == was { now } else { it })
  }

  spec marked = db
  db.put_avoided(neighbor_id, all)

  // A booking that's still unmarked suits each of its neighbors as it did.
  prove every id: Text {
    if db.saved_job(id) is some(job)
        and job.status is :booked(booking)
        and booking.objections.is_empty() {
      clashing_run(job, neighbor_id, was, now) is none
    }
  }

  prove every job: Job {
    if job.status is :booked(booking)
        and clashing_run(job, neighbor_id, was, now) is none
        and marked.suits_everyone(job, booking.run) {
      db.suits_everyone(job, booking.run)
    }
  }
}

// The job's booked run, if this neighbor's dates take a day of it that they didn't before.
fn clashing_run(job: Job, neighbor_id: Str, was: Avoided?, now: Avoided) -> Period? {
  run = try job.status.booked_run()
  if not job.plan.neighbor_ids.has(neighbor_id) { return none }
  takes_more = run.has_any(day => {
    asks.takes(job, neighbor_id, now, day)
      and not (was is some(earlier) and asks.takes(job, neighbor_id, earlier, day))
  })

  if takes_more { run } else { none }
}

// Ends the yes and the exceptions of a neighbor who has moved away, on each open job of theirs.
pub fn end_consent(edit db: State, edit tx: Tx, staff: Staff, neighbor_id: Str, name: Str) {
  claim every id: Text {
    follows_from_move((old db).saved_job(id), db.saved_job(id), neighbor_id)
  }

  ids = db.job_ids(staff)
  for done, id in ids {
    invariant every other: Text {
      if ids[..done].has(other) {
        follows_from_move((old db).saved_job(other), db.saved_job(other), neighbor_id)
      } else {
        identical(db.saved_job(other), (old db).saved_job(other))
      }
    }

    var job = db.job(staff, id) else continue
    answer = job.answer_of(neighbor_id)
    is_affected = job.status.is_open() and job.plan.neighbor_ids.has(neighbor_id)
    if not is_affected or not answer.gives_consent() { continue }

    job.change_answer(neighbor_id, answer.lapsed(), :moved_away)
    db.put_job(id, job)
    history.record(
      edit db,
      edit tx,
      id,
      "{name} has moved away, which ends any yes or exception that they gave.",
    )
    if job.status.is_contested() {
      history.record(edit db, edit tx, id, "Booking contested: {name} has moved away.")
    }
  }
}

// Their answer lapses, and any booking is contested where it stands. A job on which that would
// change no answer is left alone.
pub spec fn follows_from_move(before: Job?, after: Job?, neighbor_id: Text) -> Bool {
  (some(was), some(now)) = (before, after) else return identical(before, after)
  answer = was.answer_of(neighbor_id)
  if was.status is :done(_) | :canceled
      or not was.plan.neighbor_ids.has(neighbor_id)
      or not answer.gives_consent() {
    return identical(now, was)
  }

  now.answer_of(neighbor_id) == answer.lapsed()
    and (every other: Text {
      other == neighbor_id or now.answer_of(other) == was.answer_of(other)
    })
    and now.id == was.id
    and now.plan == was.plan
    and (if was.status is :booked(booking) {
      now.status.is_contested() and now.status.booked_run() == booking.run
    } else {
      now.status is :planning
    })
}
