// The liaisons' list of who is worth talking to next, and about what.
import server/backend { Now, ServerZone, Staff }
import ../share/period { Day }
import ../share/stance { Stance }
import ./access
import ./asks { Ask }
import ./forest_time
import ./good_days { GoodDays }
import ./history { Entry }
import ./job { Job }
import ./state { Contact, State }

// The most urgent comes first.
pub type Need = contests_booking | holds_up_job | has_not_answered

pub data Question {
  key job_id: Text,
  title: Text,
  stance: Stance,
  need: Need,
  detail: Text,
  ask: Ask?,
}

// `last_note` shows whether a colleague has just rung.
pub data Call { key id: Text, contact: Contact, questions: List<Question>, last_note: Entry? }

// Why this neighbor is worth asking about this job, if they are.
spec fn need_to_ask(db: State, job: Job, today: Day, id: Text) -> Need? {
  opaque

  if not job.plan.neighbor_ids.has(id) { return none }
  if job.status is :booked(booking) {
    return if db.suits(job, id, booking.run) { none } else { some(:contests_booking) }
  }

  if job.status is not :planning or not job.plan.terms.has_room_from(today) { return none }
  if any start: Day { db.verdict_on(job, today, start) is :clear } { return none }
  if any start: Day { db.verdict_on(job, today, start) == :one_away(id) } {
    return some(:holds_up_job)
  }

  if job.answer_of(id).stance is :agreed | :declined { none } else { some(:has_not_answered) }
}

// Whoever is in the way of a booking is asked for that run. Whoever alone blocks some runs gets the
// smallest ask among all of those.
spec fn has_right_ask(db: State, job: Job, today: Day, id: Text, question: Question) -> Bool {
  ask = question.ask else return question.need is :has_not_answered
  match question.need {
    :contests_booking => ask.run == job.status.booked_run() and ask.is_right(db, job, id)
    :holds_up_job => ask.is_smallest_in_job(db, job, today, id)
    :has_not_answered => false
  }
}

spec fn is_right_for(db: State, job: Job, today: Day, id: Text, question: Question) -> Bool {
  question.job_id == job.id
    and need_to_ask(db, job, today, id) == question.need
    and has_right_ask(db, job, today, id, question)
}

spec fn is_worth_asking(db: State, today: Day, id: Text, question: Question) -> Bool {
  any (_, job) in db.saved_jobs() { is_right_for(db, job, today, id, question) }
}

export query calls(staff: Staff, db: State, zone: ServerZone, now: Now) -> List<Call> {
  // Nobody is troubled for nothing, or asked for more than is needed.
  claim if succeeds {
    every call in result {
      every question in call.questions {
        is_worth_asking(db, forest_time.today(zone, now), call.id, question)
      }
    }
  }

  // Nobody who's worth asking is left out.
  claim if succeeds {
    every (_, job) in db.saved_jobs() {
      every id: Text {
        if need_to_ask(db, job, forest_time.today(zone, now), id) is not none {
          any call in result {
            call.id == id and (any question in call.questions { question.job_id == job.id })
          }
        }
      }
    }
  }

  all = calls_about(db, staff, all_questions(db, staff, forest_time.today(zone, now)))
  all.sorted_by(call => (Int(call.questions[0].need), call.contact.name.lower_ascii()))
}

fn calls_about(db: State, staff: Staff, asked: [(Text, Question)]) -> List<Call> {
  claim if succeeds {
    every call in result {
      every question in call.questions { asked.has((call.id, question)) }
    }
  }

  claim if succeeds {
    every (id, question) in asked {
      any call in result { call.id == id and call.questions.has(question) }
    }
  }

  by_neighbor(asked).map((id, questions) => call_to(db, staff, id, questions))
}

fn call_to(db: State, staff: Staff, id: Str, questions: [Question]) -> Call {
  claim if succeeds {
    result.id == id
      and every question: Question { result.questions.has(question) == questions.has(question) }
  }

  Call {
    id,
    contact: access.neighbor(db, staff, id).contact,
    questions: questions.sorted_by(question => Int(question.need)),
    last_note: history.newest_first(db, staff, id).first_where(entry => entry.is_note),
  }
}

fn by_neighbor(asked: [(Text, Question)]) -> Map<Text, List<Question>> {
  claim every id, questions in result {
    every question in questions { asked.has((id, question)) }
  }

  claim every (id, question) in asked {
    result.get(id) is some(questions) and questions.has(question)
  }

  var grouped = Map<Text, List<Question>>()
  for (id, question) in asked { grouped.get_or_insert(id, []).push(question) }
  grouped
}

fn all_questions(db: State, staff: Staff, today: Day) -> List<(Text, Question)> {
  claim if succeeds {
    every (id, question) in result { is_worth_asking(db, today, id, question) }
  }

  claim if succeeds {
    every (_, job) in db.saved_jobs() {
      every id: Text {
        if need_to_ask(db, job, today, id) is not none {
          any (asked, question) in result { asked == id and question.job_id == job.id }
        }
      }
    }
  }

  db.all_jobs(staff).flat_map(job => questions_about(db, staff, job, today))
}

// Each question comes with the id of the neighbor that it's for.
fn questions_about(db: State, staff: Staff, job: Job, today: Day) -> List<(Text, Question)> {
  claim if succeeds {
    every (id, question) in result { is_right_for(db, job, today, id, question) }
  }

  claim if succeeds {
    every id: Text {
      if need_to_ask(db, job, today, id) is not none {
        any (asked, _) in result { asked == id }
      }
    }
  }

  if job.status.booked_run() is some(run) {
    return good_days.objectors(db, staff, job, run).map(objector => {
      detail = "Booked for {run.label()}, but {objector.reasons.join(" and ")}."
      question(job, objector.neighbor_id, :contests_booking, detail, objector.ask)
    })
  }

  if job.status is not :planning or not job.plan.terms.has_room_from(today) { return [] }

  // Once a job has a clear run, there's no need to trouble anyone again.
  found = good_days.find(db, staff, job, today)
  if not found.clear.is_empty() { return [] }
  job.plan.neighbor_ids.filter_map(id => question_while_planning(db, job, today, id, found))
}

// Only the claims use `db` and `today`.
fn question_while_planning(
  db: State,
  job: Job,
  today: Day,
  id: Str,
  found: GoodDays,
) -> (Text, Question)? {
  proved require job.status is :planning and job.plan.terms.has_room_from(today)
  proved require job.plan.neighbor_ids.has(id)
    and found.is_right(db, job, today)
    and found.clear.is_empty()
  claim (result is none) == (need_to_ask(db, job, today, id) is none)
  claim if result is some((asked, question)) {
    asked == id and is_right_for(db, job, today, id, question)
  }

  prove every start: Day { db.verdict_on(job, today, start) is not :clear }
  prove (any miss in found.near_misses { miss.neighbor_id == id })
    == (any start: Day { db.verdict_on(job, today, start) == :one_away(id) })

  if found.with_smallest_ask(id) is some(miss) {
    detail = "The only one in the way of {miss.stretch.days.label()}: {miss.reasons.join(" and ")}."
    return question(job, id, :holds_up_job, detail, miss.ask)
  }

  if job.answer_of(id).stance is :agreed | :declined { return none }
  question(job, id, :has_not_answered, "{job.plan.terms.summary()}.")
}

fn question(job: Job, id: Str, need: Need, detail: Str, ask: Ask? = none) -> (Text, Question) {
  stance = job.answer_of(id).stance
  (Text(id), Question { job_id: job.id, title: job.plan.title, stance, need, detail, ask })
}
