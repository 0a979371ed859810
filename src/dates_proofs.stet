// The terms that `update` makes its claims in, and the steps of their proof. Nothing here runs.
part of dates

spec fn is_edited_to(before: Avoided, after: Avoided, typed: Details) -> Bool {
  (after.id, after.only_for) == (before.id, before.only_for)
    and (after.days.first, after.days.last) == (typed.first, typed.last else typed.first)
    and (after.repeat, after.reason) == (typed.repeat, typed.reason)
}

// Whether the answer has an exception to these dates for this day, even if they no longer cover it.
spec fn stands_for(answer: Answer, dates: Avoided, day: Day) -> Bool {
  (answer.exceptions.has(dates.version()) and dates.falls_on(day))
    or (any was in dates.earlier { answer.exceptions.has(was.id) and was.dates().falls_on(day) })
    or (any range in answer.ranges { range.dates_id == dates.id and range.days.has(day) })
}

spec fn has_same_runs(before: State, after: State) -> Bool {
  every job: Job {
    every id: Text {
      every run: Period { after.suits(job, id, run) == before.suits(job, id, run) }
    }
  }
}

// `after` is what `contests.save_avoided` makes of `before`.
proof fn edit_keeps_meaning(
  before: State,
  after: State,
  id: Text,
  was: Avoided,
  now: Avoided,
  new_id: Text,
) {
  spec earlier = before.saved_dates(id)

  require earlier.has(was) and now != was and before.has_no_use_for(id, new_id)
  require now == was.edited(now.days, now.repeat, now.reason, new_id)
  require after.saved_dates(id) == contests.with_dates(earlier, was, now)
  require every other: Text {
    other == id or after.saved_dates(other) == before.saved_dates(other)
  }

  claim before.ids_keep_meaning(id, earlier, contests.with_dates(earlier, was, now))
  claim every job_id: Text {
    if before.saved_job(job_id) is some(job) {
      every day: Day {
        stands_for(job.answer_of(id), now, day) == stands_for(job.answer_of(id), was, day)
      }
    }
  }

  claim if now.days == was.days and now.repeat == was.repeat { has_same_runs(before, after) }
  claim if now.days == was.days and now.repeat == was.repeat {
    every job: Job {
      every run: Period { not contests.takes_more(job, id, was, now, run) }
    }
  }

  edit_keeps_ids(before, id, was, now, new_id)
  prove every job_id: Text {
    if before.saved_job(job_id) is some(job) {
      every day: Day {
        stands_for(job.answer_of(id), now, day) == stands_for(job.answer_of(id), was, day)
      }
    }
  } by {
    if before.saved_job(job_id) is some(job) {
      edit_keeps_exceptions(job.answer_of(id), was, now, new_id)
    }
  }

  if now.days == was.days and now.repeat == was.repeat {
    reason_changes_no_run(before, after, id, was, now)
  }
}

proof fn edit_keeps_ids(db: State, neighbor_id: Text, was: Avoided, now: Avoided, new_id: Text) {
  spec earlier = db.saved_dates(neighbor_id)

  require earlier.has(was) and now != was and db.has_no_use_for(neighbor_id, new_id)
  require now == was.edited(now.days, now.repeat, now.reason, new_id)

  claim db.ids_keep_meaning(neighbor_id, earlier, contests.with_dates(earlier, was, now))
}

proof fn edit_keeps_exceptions(answer: Answer, was: Avoided, now: Avoided, new_id: Text) {
  require now == was.edited(now.days, now.repeat, now.reason, new_id) and not answer.names(new_id)
  claim every day: Day { stands_for(answer, now, day) == stands_for(answer, was, day) }
}

proof fn reason_changes_no_run(before: State, after: State, id: Text, was: Avoided, now: Avoided) {
  require now == Avoided { ..was, reason: now.reason }
  require after.saved_dates(id) == contests.with_dates(before.saved_dates(id), was, now)
  require every other: Text {
    other == id or after.saved_dates(other) == before.saved_dates(other)
  }

  claim has_same_runs(before, after)
  claim every job: Job {
    every run: Period { not contests.takes_more(job, id, was, now, run) }
  }
}
