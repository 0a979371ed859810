// What `State.rules` asks of a whole change, by subject. job_rules.stet and dates_rules.stet say
// how one job, or one neighbor's dates, may change.
part of state

// ## Who may change what

fn names_suit_role(before: State, after: State, tx: saved_state.Tx) -> Bool {
  tx.role >= Role.manager.rank()
    or after.names.all_changes(before.names, (user_id, _, _) => user_id == tx.user_id)
}

fn book_suits_role(before: State, after: State, rank: Int) -> Bool {
  rank >= Role.liaison.rank()
    or (after.neighbors.all_changes(before.neighbors, (_, _, _) => false)
      and after.avoided.all_changes(before.avoided, (_, _, _) => false)
      and after.jobs.all_changes(before.jobs, (_, _, _) => false)
      and after.history.all_changes(before.history, (_, _, _) => false))
}

fn jobs_suit_role(before: State, after: State, rank: Int) -> Bool {
  rank >= Role.manager.rank()
    or after.jobs.all_changes(before.jobs, (_, was, now) => job_rules.liaison_may(was, now))
}

// ## When a yes or an exception lapses

fn asking_more_ends_consent(before: State, after: State) -> Bool {
  after.jobs.all_changes(before.jobs, (_, was, now) => job_rules.consent_is_fresh(was, now))
}

fn coming_back_ends_consent(before: State, after: State) -> Bool {
  after.jobs.all_changes(before.jobs, (_, was, now) => job_rules.consent_is_unbroken(was, now))
}

// Whoever has just moved away has no yes or exception left on any open job of theirs.
spec fn leavers_give_no_consent(before: State, after: State) -> Bool {
  every neighbor_id: Text {
    if after.has_moved_away(neighbor_id) and not before.has_moved_away(neighbor_id) {
      every job_id: Text {
        if after.jobs.row(job_id) is some(job)
            and job.status is :planning | :booked(_)
            and job.plan.neighbor_ids.has(neighbor_id) {
          not job.answer_of(neighbor_id).gives_consent()
        }
      }
    }
  }
}

// ## Bookings

fn changes_are_marked(before: State, after: State) -> Bool {
  after.jobs.all_changes(before.jobs, (_, was, now) => job_rules.is_marked(was, now))
}

fn bookings_fit(before: State, after: State) -> Bool {
  after.jobs.all_new_values(
    before.jobs,
    job => (job.status.booked_run(), job.plan.terms),
    ((booked, terms)) => job_rules.fits(booked, terms),
  )
}

// Unlike `is_valid`, this holds even if the change leaves the booking contested.
fn new_runs_are_clear(before: State, after: State) -> Bool {
  after.jobs.all_changes(before.jobs, (_, was, now) => {
    (some(job), some(run)) = (now, job_rules.new_run(was, now)) else return true
    after.is_clear(job, run)
  })
}

fn plans_stay_as_booked(before: State, after: State) -> Bool {
  after.jobs.all_changes(before.jobs, (_, was, now) => job_rules.keeps_what_was_booked(was, now))
}

fn are_done_as_booked(before: State, after: State) -> Bool {
  after.jobs.all_changes(before.jobs, (_, was, now) => job_rules.is_done_as_booked(was, now))
}

// ## Dates to avoid, and the exceptions to them

fn ids_keep_their_days(before: State, after: State) -> Bool {
  after.avoided.all_changes(before.avoided, (neighbor_id, was, now) => {
    before.keeps_ids(neighbor_id, was else [], now else [])
  })
}

// This also limits an answer's size, which matters since edits and decisions send it back.
fn exceptions_are_real(before: State, after: State) -> Bool {
  after.jobs.all_changes(before.jobs, (_, was, now) => {
    job = now else return true
    job.answers.all((id, answer) => {
      earlier = was?.answer_of(id).exceptions else []
      job_rules.are_real_exceptions(earlier, answer.exceptions, after.avoided.get(id) else [])
    })
  })
}

fn ranges_are_real(before: State, after: State) -> Bool {
  after.jobs.all_changes(before.jobs, (_, was, now) => {
    job = now else return true
    job.answers.all((id, answer) => {
      (earlier, all) = (was?.answer_of(id).ranges else [], after.avoided.get(id) else [])
      job_rules.are_real_ranges(earlier, answer.ranges, all, job.plan.terms)
    })
  })
}

// ## Finished jobs and histories

fn done_is_final(before: State, after: State) -> Bool {
  after.jobs.all_old_rows(before.jobs, job => job.status is not :done(_))
}

// A finished job's page is read from this table, and not from dates that can still be edited.
fn given_up_is_final(before: State, after: State) -> Bool {
  after.given_up.all_changes(before.given_up, (id, was, _) => {
    was is none and after.jobs.get(id)?.status is some(:done(_))
  })
}

// A job that has just been marked as done is saved with what its page said was given up.
spec fn finishing_saves_given_up(before: State, after: State) -> Bool {
  every id: Text {
    if before.jobs.row(id) is some(was)
        and was.status is not :done(_)
        and after.jobs.row(id)?.status is some(:done(_)) {
      identical(after.given_up.row(id), some(before.describe_given_up(was)))
    }
  }
}

fn history_is_final(before: State, after: State) -> Bool {
  after.history.all_old_rows(before.history, _ => false)
}
