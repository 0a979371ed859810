// The liaisons' list of who is worth talking to next, and about what.
import server/backend { Now, ServerZone, Staff }
import ../share/period { Day }
import ../share/stance { Stance }
import ./access
import ./forest_time
import ./good_days { GoodDays }
import ./history { Entry }
import ./job { Job }
import ./state { Contact, State }

// The most urgent comes first.
pub type Need = contests_booking | holds_up_job | has_not_answered

pub data Question { key job_id: Text, title: Text, stance: Stance, need: Need, detail: Text }

// `last_note` shows whether a colleague has just rung.
pub data Call { key id: Text, contact: Contact, questions: List<Question>, last_note: Entry? }

export query calls(staff: Staff, db: State, zone: ServerZone, now: Now) -> List<Call> {
  today = forest_time.today(zone, now)
  var by_neighbor = Map<Text, List<Question>>()
  for job in db.all_jobs(staff) {
    for (id, question) in questions_about(db, staff, job, today) {
      by_neighbor.get_or_insert(id, []).push(question)
    }
  }

  all = by_neighbor.map((id, questions) => Call {
    id,
    contact: access.neighbor(db, staff, id).contact,
    questions: questions.sorted_by(question => Int(question.need)),
    last_note: history.newest_first(db, staff, id).first_where(entry => entry.is_note),
  })

  all.sorted_by(call => (Int(call.questions[0].need), call.contact.name.lower_ascii()))
}

// Each question comes with the id of the neighbor that it's for.
fn questions_about(db: State, staff: Staff, job: Job, today: Day) -> List<(Text, Question)> {
  if job.status.booked_run() is some(run) {
    return good_days.objectors(db, staff, job, run).map(objector => {
      detail = "Booked for {run.label()}, but {objector.reasons.join(" and ")}."
      question(job, objector.neighbor_id, :contests_booking, detail)
    })
  }

  if job.status is not :planning or not job.plan.terms.has_room_from(today) { return [] }

  // Once a job has a clear run, there's no need to trouble anyone again.
  found = good_days.find(db, staff, job, today)
  if not found.clear.is_empty() { return [] }
  job.plan.neighbor_ids.filter_map(id => question_while_planning(job, id, found))
}

fn question_while_planning(job: Job, id: Str, found: GoodDays) -> (Text, Question)? {
  if found.near_misses.first_where(miss => miss.neighbor_id == id) is some(miss) {
    detail = "The only one in the way of {miss.stretch.days.label()}: {miss.reasons.join(" and ")}."
    return question(job, id, :holds_up_job, detail)
  }

  if job.answer_of(id).stance is :agreed | :declined { return none }
  question(job, id, :has_not_answered, "{job.plan.terms.summary()}.")
}

fn question(job: Job, id: Str, need: Need, detail: Str) -> (Text, Question) {
  stance = job.answer_of(id).stance
  (Text(id), Question { job_id: job.id, title: job.plan.title, stance, need, detail })
}
