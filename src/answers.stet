// Recording what a neighbor has said about a job.
import calls { Edit, Seen }
import server/backend { Staff, Tx }
import ./access
import ./avoided { Avoided }
import ./history
import ./job
import ./job_rules
import ./jobs { Proposal }
import ./state { State }

pub type Answer = job.Answer

// `put_to_them` is what the liaison's screen said about the job, since a yes is only a yes to that.
export mutation record(
  staff: Staff,
  edit db: State,
  edit tx: Tx,
  job_id: Text,
  neighbor_id: Text,
  put_to_them: Seen<Proposal>,
  change: Edit<Answer>,
) -> Answer {
  // An open job takes an answer from any of its neighbors, unless the liaison's screen is behind.
  claim succeeds
    == ((old db).saved_job(job_id) is some(was)
      and was.status is :planning | :booked(_)
      and was.plan.neighbor_ids.has(neighbor_id)
      and (old db).neighbors.has(neighbor_id)
      and put_to_them.value.title == was.plan.title
      and put_to_them.value.description == was.plan.description
      and put_to_them.value.terms == was.plan.terms
      and change.over(was.answer_of(neighbor_id)) succeeds)

  // What's saved is what was entered, less any exceptions that name nothing. Nobody else's answer
  // changes.
  claim if succeeds {
    (old db).saved_job(job_id) is some(was)
      and db.saved_job(job_id) is some(now)
      and change.over(was.answer_of(neighbor_id)) returns entered
      and now.answer_of(neighbor_id)
        == Answer { ..entered, exceptions: now.answer_of(neighbor_id).exceptions }
      and (every id: Text {
        now.answer_of(neighbor_id).exceptions.has(id)
          == (entered.exceptions.has(id)
            and (was.answer_of(neighbor_id).exceptions.has(id)
              or (any dates in (old db).saved_dates(neighbor_id) { dates.id == id })))
      })
      and (every other: Text {
        other == neighbor_id or now.answers.get(other) == was.answers.get(other)
      })
  }

  job = access.job(db, staff, job_id)
  access.check_open(job)
  name = access.name_of(db, staff, neighbor_id)
  if not job.plan.neighbor_ids.has(neighbor_id) {
    fail calls.invalid("{name} isn't one of this job's neighbors.")
  }

  put_to_them.check_unchanged(
    jobs.proposal(job.plan),
    "The manager has just changed this job. Check that the answer still stands, and save it again.",
  )

  saved = job.answer_of(neighbor_id)
  answer = tidied(change.over(saved), saved, db.avoided_by(staff, neighbor_id))
  if answer == saved { return answer }

  said = describe(db, staff, neighbor_id, answer)
  history.record(edit db, edit tx, job_id, "{name}: {said}")
  history.record(edit db, edit tx, neighbor_id, "{job.plan.title}: {said}")
  if job.status is :booked(_) {
    history.record(edit db, edit tx, job_id, "Booking contested: {name}’s answer has changed.")
  }

  db.put_answer(job_id, job, neighbor_id, answer)
  answer
}

// An exception that names nothing is dropped and not refused, since a colleague may have just
// removed its dates, and the form then has no box to untick. One that's already saved stays, so
// that saving an answer again doesn't change it. Nor does the order in which boxes were ticked.
fn tidied(entered: Answer, saved: Answer, avoided: [Avoided]) -> Answer {
  claim job_rules.are_real_exceptions(saved.exceptions, result.exceptions, avoided)
  claim every id: Text {
    result.exceptions.has(id)
      == (entered.exceptions.has(id)
        and (saved.exceptions.has(id) or (any dates in avoided { dates.id == id })))
  }

  known =
    entered.exceptions.filter(id => saved.exceptions.has(id) or avoided.any(it => it.id == id))
  Answer { ..entered, exceptions: Set.of(known).into_list().sorted() }
}

fn describe(db: State, staff: Staff, neighbor_id: Str, answer: Answer) -> Text {
  var parts: List<Text> = ["{answer.stance.label}."]
  if not answer.conditions.is_blank() { parts.push("“{answer.conditions.trim()}”") }
  for avoided in db.avoided_by(staff, neighbor_id) {
    if answer.exceptions.has(avoided.id) { parts.push("Makes an exception for {avoided.name()}.") }
  }

  parts.join(" ")
}
