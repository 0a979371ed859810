// Marking a booking as contested. Nothing here takes the mark off, which is up to the manager.
import server/backend { Staff, Tx }
import ../share/period { Period }
import ../share/status { Cause, Objection }
import ./avoided { Avoided }
import ./history
import ./job { Job }
import ./job_rules
import ./state { State }

// Saves a neighbor's dates to avoid, in place of `was` unless they're new, and contests every
// booking that they've come to take a day from.
pub fn save_avoided(
  edit db: State,
  edit tx: Tx,
  staff: Staff,
  neighbor_id: Str,
  name: Str,
  was: Avoided?,
  now: Avoided,
) {
  proved require if was is some(earlier) { db.saved_dates(neighbor_id).has(earlier) }
  claim if (old db).is_valid() { db.is_valid() }
  claim history.is_only_added_to(old db, db)
  claim marks_just_those_in_the_way(old db, db, neighbor_id)
  claim db.saved_dates(neighbor_id) == with_dates((old db).saved_dates(neighbor_id), was, now)
  claim every id: Text {
    id == neighbor_id or db.saved_dates(id) == (old db).saved_dates(id)
  }

  claim every id: Text {
    follows_from_dates((old db).saved_job(id), db.saved_job(id), neighbor_id, was, now)
  }

  ids = db.job_ids(staff)
  for done, id in ids {
    invariant if (old db).is_valid() { db.is_valid() }
    invariant history.is_only_added_to(old db, db)

    // Contesting a booking changes nobody's answer, and moves or reopens nothing.
    invariant every other: Text {
      identical(db.saved_job(other)?.answers, (old db).saved_job(other)?.answers)
        and job_rules.new_run((old db).saved_job(other), db.saved_job(other)) is none
        and job_rules.consent_is_unbroken((old db).saved_job(other), db.saved_job(other))
    }

    invariant every other: Text {
      if ids[..done].has(other) {
        follows_from_dates((old db).saved_job(other), db.saved_job(other), neighbor_id, was, now)
      } else {
        identical(db.saved_job(other), (old db).saved_job(other))
      }
    }

    var job = db.job(staff, id) else continue
    run = clashing_run(job, neighbor_id, was, now) else continue
    cause: Cause = if was is none { :dates_added } else { :dates_changed }
    job.contest(Objection { neighbor_id, cause })
    db.put_job(id, job)

    clash = job.answer_of(neighbor_id).describe_clash(now, run)
    how = if was is none { "" } else { " has changed their dates, and" }
    history.record(edit db, edit tx, id, "Booking contested: {name}{how} now avoids {clash}.")
  }

  var all = db.avoided_by(staff, neighbor_id)
  if was is some(earlier) {
    all = all.map(it => if it == earlier { now } else { it })
  } else {
    all.push(now)
  }

  spec marked = db
  db.put_avoided(neighbor_id, all)

  prove every job: Job {
    if job.status is :booked(booking) {
      if takes_more(job, neighbor_id, was, now, booking.run) {
        not db.suits(job, neighbor_id, booking.run)
      } else if marked.suits(job, neighbor_id, booking.run) {
        db.suits(job, neighbor_id, booking.run)
      }
    }
  } by {
    if job.status is :booked(booking) {
      in_the_way_by_taking_more(marked, db, job, neighbor_id, was, now, booking.run)
    }
  }

  // A booking that's still unmarked suits each of its neighbors as it did.
  prove every id: Text {
    if db.saved_job(id) is some(job)
        and job.status is :booked(booking)
        and booking.objections.is_empty() {
      clashing_run(job, neighbor_id, was, now) is none
    }
  }

  prove every job: Job {
    if job.status is :booked(booking)
        and clashing_run(job, neighbor_id, was, now) is none
        and marked.suits_everyone(job, booking.run) {
      db.suits_everyone(job, booking.run)
    }
  }
}

// A booking is contested if the neighbor has come to be in its way, and left alone if they aren't.
pub spec fn marks_just_those_in_the_way(before: State, after: State, neighbor_id: Text) -> Bool {
  every id: Text {
    if before.saved_job(id) is some(job) and job.status is :booked(booking) {
      if after.suits(job, neighbor_id, booking.run) or not job.plan.neighbor_ids.has(neighbor_id) {
        identical(after.saved_job(id), some(job))
      } else if before.suits(job, neighbor_id, booking.run) {
        after.saved_job(id)?.status.is_contested() == true
      }
    }
  }
}

pub spec fn with_dates(saved: [Avoided], was: Avoided?, now: Avoided) -> [Avoided] {
  earlier = was else return saved + [now]
  saved.map(it => if it == earlier { now } else { it })
}

proof fn in_the_way_by_taking_more(
  before: State,
  after: State,
  job: Job,
  id: Text,
  was: Avoided?,
  now: Avoided,
  run: Period,
) {
  require after.saved_dates(id) == with_dates(before.saved_dates(id), was, now)
  require if was is some(earlier) { before.saved_dates(id).has(earlier) }

  claim if takes_more(job, id, was, now, run) { not after.suits(job, id, run) }
  claim if before.suits(job, id, run) and not takes_more(job, id, was, now, run) {
    after.suits(job, id, run)
  }
}

// A booking that the dates have come to take a day from is contested where it stands. Any other job
// is left alone.
spec fn follows_from_dates(
  before: Job?,
  after: Job?,
  neighbor_id: Text,
  was: Avoided?,
  now: Avoided,
) -> Bool {
  (some(job), some(later)) = (before, after) else return identical(before, after)
  run = clashing_run(job, neighbor_id, was, now) else return identical(later, job)
  identical(later, Job { ..job, status: later.status })
    and later.status.is_contested()
    and later.status.booked_run() == run
}

// The job's booked run, if this neighbor's dates take a day of it that they didn't before.
fn clashing_run(job: Job, neighbor_id: Str, was: Avoided?, now: Avoided) -> Period? {
  run = try job.status.booked_run()
  is_affected = job.plan.neighbor_ids.has(neighbor_id)
  if is_affected and takes_more(job, neighbor_id, was, now, run) { run } else { none }
}

pub fn takes_more(job: Job, neighbor_id: Str, was: Avoided?, now: Avoided, run: Period) -> Bool {
  if not now.concerns(job.id) { return false }
  answer = job.answer_of(neighbor_id)
  run.has_any(day => {
    answer.still_avoids(now, day)
      and not (was is some(earlier)
        and earlier.concerns(job.id)
        and answer.still_avoids(earlier, day))
  })
}

// Ends the yes and the exceptions of a neighbor who has moved away, on each open job of theirs.
pub fn end_consent(edit db: State, edit tx: Tx, staff: Staff, neighbor_id: Str, name: Str) {
  claim every id: Text {
    follows_from_move((old db).saved_job(id), db.saved_job(id), neighbor_id)
  }

  ids = db.job_ids(staff)
  for done, id in ids {
    invariant every other: Text {
      if ids[..done].has(other) {
        follows_from_move((old db).saved_job(other), db.saved_job(other), neighbor_id)
      } else {
        identical(db.saved_job(other), (old db).saved_job(other))
      }
    }

    var job = db.job(staff, id) else continue
    answer = job.answer_of(neighbor_id)
    is_affected = job.status.is_open() and job.plan.neighbor_ids.has(neighbor_id)
    if not is_affected or not answer.gives_consent() { continue }

    job.change_answer(neighbor_id, answer.lapsed(), :moved_away)
    db.put_job(id, job)
    history.record(
      edit db,
      edit tx,
      id,
      "{name} has moved away, which ends any yes or exception that they gave.",
    )
    if job.status.is_contested() {
      history.record(edit db, edit tx, id, "Booking contested: {name} has moved away.")
    }
  }
}

// Their answer lapses, and any booking is contested where it stands. A job on which that would
// change no answer is left alone.
pub spec fn follows_from_move(before: Job?, after: Job?, neighbor_id: Text) -> Bool {
  (some(was), some(now)) = (before, after) else return identical(before, after)
  answer = was.answer_of(neighbor_id)
  if was.status is :done(_) | :canceled
      or not was.plan.neighbor_ids.has(neighbor_id)
      or not answer.gives_consent() {
    return identical(now, was)
  }

  now.answer_of(neighbor_id) == answer.lapsed()
    and (every other: Text {
      other == neighbor_id or now.answer_of(other) == was.answer_of(other)
    })
    and now.id == was.id
    and now.plan == was.plan
    and (if was.status is :booked(booking) {
      now.status.is_contested() and now.status.booked_run() == booking.run
    } else {
      now.status is :planning
    })
}
