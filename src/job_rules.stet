// How a saved job may change, for `State.rules`. `was` is none for a job that's being added, and
// `now` for one that's being removed.
import ../share/period { Period }
import ../share/terms { Terms }
import ./avoided { Avoided }
import ./job { Job, Rewording }
import ./ranges { Range }

// All that a liaison may do is record answers, and contest a booking where it stands.
pub fn liaison_may(was: Job?, now: Job?) -> Bool {
  (some(earlier), some(later)) = (was, now) else return false
  is_contesting =
    later.status.is_contested() and later.status.booked_run() == earlier.status.booked_run()
  later.plan == earlier.plan and (later.status == earlier.status or is_contesting)
}

// If a booked job's answers change, it ends up contested.
pub fn is_marked(was: Job?, now: Job?) -> Bool {
  (some(earlier), some(later)) = (was, now) else return true
  earlier.status is not :booked(_)
    or later.answers == earlier.answers
    or later.status.is_contested()
}

// If a job is new, or comes to ask for more, nobody is left as having agreed to it, or as having
// given up any dates for it.
pub fn consent_is_fresh(was: Job?, now: Job?) -> Bool {
  later = now else return true
  if was is some(earlier) and not later.plan.terms.asks_more_than(earlier.plan.terms) {
    return true
  }

  later.answers.all((_, answer) => not answer.gives_consent())
}

// A neighbor can't take anything back while the job is closed or they're off it, so when either
// ends, they're left with no yes or exception.
pub fn consent_is_unbroken(was: Job?, now: Job?) -> Bool {
  (some(earlier), some(later)) = (was, now) else return true
  if later.status is :done(_) | :canceled { return true }
  later.plan.neighbor_ids.all(id => {
    could_withdraw = earlier.status is :planning | :booked(_) and earlier.plan.neighbor_ids.has(id)
    could_withdraw or not later.answer_of(id).gives_consent()
  })
}

// Nobody who was on the job is left as having agreed to words that they never heard, unless the
// manager has called those a correction.
pub spec fn consent_fits_words(was: Job?, now: Job, rewording: Rewording?) -> Bool {
  earlier = was else return true
  (now.plan.title == earlier.plan.title and now.plan.description == earlier.plan.description)
    or rewording is some(:correction)
    or (every id in earlier.plan.neighbor_ids { not now.answer_of(id).gives_consent() })
}

// Any answer that has a yes or an exception is just as it was.
pub spec fn adds_no_consent(was: Job?, now: Job) -> Bool {
  every id: Text {
    not now.answer_of(id).gives_consent() or was?.answer_of(id) == now.answer_of(id)
  }
}

// Each new exception names some of the neighbor's dates, and only once. An earlier one may stay
// after its dates are removed.
pub fn are_real_exceptions(earlier: [Text], later: [Text], avoided: [Avoided]) -> Bool {
  if later == earlier { return true }
  Set.of(later).size == later.size
    and later.all(id => earlier.has(id) or avoided.any(dates => dates.has_id(id)))
}

// When ranges change, each has only days that its dates cover and that are possible. They may stay
// as they are after their dates are removed, or the possible dates shrink.
pub fn are_real_ranges(earlier: [Range], later: [Range], avoided: [Avoided], terms: Terms) -> Bool {
  later == earlier or later.all(range => avoided.any(dates => {
    dates.id == range.dates_id
      and not range.days.has_any(day => not dates.covers(day) or not terms.allows(day))
  }))
}

pub fn fits(booked: Period?, terms: Terms) -> Bool {
  run = booked else return true
  terms.run_from(run.start()) == run
}

// The run that a change books the job for or moves it to, if it does either.
pub fn new_run(was: Job?, now: Job?) -> Period? {
  :booked(booking) = (try now).status else return none
  if was?.status is some(:booked(earlier)) and earlier.run == booking.run { return none }
  booking.run
}

// While a job stays on the calendar, it needs the same things of the same neighbors.
pub fn keeps_what_was_booked(was: Job?, now: Job?) -> Bool {
  (some(earlier), some(later)) = (was, now) else return true
  if earlier.status is not :booked(_) or later.status is :planning | :canceled { return true }
  later.plan.terms == earlier.plan.terms and later.plan.neighbor_ids == earlier.plan.neighbor_ids
}

// Otherwise marking a job as done would be a way to put any days on the calendar.
pub fn is_done_as_booked(was: Job?, now: Job?) -> Bool {
  some(:done(run)) = now?.status else return true
  was?.status is some(:booked(booking)) and booking.run == run
}

// With nobody, every run would be clear. Someone who's there twice would count as two people.
pub fn names_each_neighbor_once(ids: [Text]) -> Bool {
  claim result
    == (ids.size > 0 and every j in 0..ids.size {
      every i in 0..j { ids[i] != ids[j] }
    })

  not ids.is_empty() and Set.of(ids).size == ids.size
}
