// How a saved job may change, for `State.rules`. `was` is none for a job that's being added, and
// `now` for one that's being removed.
import ../share/period { Period }
import ../share/terms { Terms }
import ./job { Job }

// All that a liaison may do is record answers, and contest a booking where it stands.
pub fn liaison_may(was: Job?, now: Job?) -> Bool {
  (some(earlier), some(later)) = (was, now) else return false
  is_contesting =
    later.status.is_contested() and later.status.booked_run() == earlier.status.booked_run()
  later.plan == earlier.plan and (later.status == earlier.status or is_contesting)
}

// If a booked job's answers change, it ends up contested.
pub fn is_marked(was: Job?, now: Job?) -> Bool {
  (some(earlier), some(later)) = (was, now) else return true
  earlier.status is not :booked(_)
    or later.answers == earlier.answers
    or later.status.is_contested()
}

// If a job comes to ask for more, nobody is left as having agreed.
pub fn consent_is_fresh(was: Job?, now: Job?) -> Bool {
  (some(earlier), some(later)) = (was, now) else return true
  not later.plan.terms.asks_more_than(earlier.plan.terms)
    or later.answers.all((_, answer) => answer.stance is not :agreed)
}

pub fn fits(booked: Period?, terms: Terms) -> Bool {
  run = booked else return true
  terms.run_from(run.start()) == run
}
