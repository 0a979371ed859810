// Recording what a neighbor has said about a job.
part answer_proofs

import calls { Edit, Seen }
import server/backend { Staff, Tx }
import ../share/period { Day }
import ../share/terms { Terms }
import ../share/warnings { job_has_changed }
import ./access
import ./answer_change { AnswerChange }
import ./asks { Ask }
import ./avoided { Avoided }
import ./history
import ./job { Job }
import ./jobs { Proposal }
import ./new_ranges
import ./ranges
import ./state { State }

pub type Answer = job.Answer

// `put_to_them` is what the liaison's screen said about the job, since a yes is only a yes to that.
// `entered_for` does the same for new ranges. It has version ids: for each new range, the one that
// its dates had on the screen when it was typed. Dates that have never been edited may be left out.
export mutation record(
  staff: Staff,
  edit db: State,
  edit tx: Tx,
  job_id: Text,
  neighbor_id: Text,
  put_to_them: Seen<Proposal>,
  change: Edit<Answer>,
  entered_for: List<Text> = [],
) -> Answer {
  // An open job takes an answer from any of its neighbors, unless the liaison's screen is behind,
  // or a new range was entered before its dates were edited, or gives up no day.
  claim succeeds
    == ((old db).saved_job(job_id) is some(was)
      and was.status is :planning | :booked(_)
      and was.plan.neighbor_ids.has(neighbor_id)
      and (old db).neighbors.has(neighbor_id)
      and put_to_them.value.title == was.plan.title
      and put_to_them.value.description == was.plan.description
      and put_to_them.value.terms == was.plan.terms
      and change.over(was.answer_of(neighbor_id)) returns entered
      and not new_ranges.has_outdated(change_to(old db, was, neighbor_id, entered), entered_for)
      and not new_ranges.has_one_giving_no_day(change_to(old db, was, neighbor_id, entered)))

  // What's saved is what was entered, less any exceptions that name nothing, and with ranges that
  // give up the same days. Nobody else's answer changes.
  claim if succeeds {
    (old db).saved_job(job_id) is some(was)
      and db.saved_job(job_id) is some(now)
      and change.over(was.answer_of(neighbor_id)) returns entered
      and now.answer_of(neighbor_id) == Answer {
        ..entered,
        exceptions: now.answer_of(neighbor_id).exceptions,
        ranges: now.answer_of(neighbor_id).ranges,
      }
      and change_to(old db, was, neighbor_id, entered).has_same_days(now.answer_of(neighbor_id))
      and (every id: Text {
        now.answer_of(neighbor_id).exceptions.has(id)
          == (entered.exceptions.has(id)
            and (was.answer_of(neighbor_id).exceptions.has(id)
              or (any dates in (old db).saved_dates(neighbor_id) { dates.has_id(id) })))
      })
      and (every other: Text {
        other == neighbor_id or now.answers.get(other) == was.answers.get(other)
      })
  }

  // An exception frees nothing for another job.
  claim every other: Text {
    other == job_id or identical(db.saved_job(other), (old db).saved_job(other))
  }

  job = access.job(db, staff, job_id)
  access.check_open(job)
  name = access.name_of(db, staff, neighbor_id)
  if not job.plan.neighbor_ids.has(neighbor_id) {
    fail calls.invalid("{name} isn't one of this job's neighbors.")
  }

  put_to_them.check_unchanged(jobs.proposal(job.plan), job_has_changed)

  saved = job.answer_of(neighbor_id)
  pending = AnswerChange {
    entered: change.over(saved),
    saved,
    avoided: db.avoided_by(staff, neighbor_id),
    terms: job.plan.terms,
  }

  new_ranges.refuse_outdated(pending, entered_for, name)
  new_ranges.refuse_one_giving_no_day(pending)
  answer = pending.to_save() else return pending.saved

  said = describe(answer, pending.avoided, pending.terms)
  history.record(edit db, edit tx, job_id, "{name}: {said}")
  history.record(edit db, edit tx, neighbor_id, "{job.plan.title}: {said}")
  if job.status is :booked(_) {
    history.record(edit db, edit tx, job_id, "Booking contested: {name}’s answer has changed.")
  }

  db.put_answer(job_id, job, neighbor_id, answer)
  answer
}

spec fn change_to(db: State, job: Job, neighbor_id: Text, entered: Answer) -> AnswerChange {
  AnswerChange {
    entered,
    saved: job.answer_of(neighbor_id),
    avoided: db.saved_dates(neighbor_id),
    terms: job.plan.terms,
  }
}

fn describe(answer: Answer, avoided: [Avoided], terms: Terms) -> Text {
  var parts: List<Text> = ["{answer.stance.label}."]
  if not answer.conditions.is_blank() { parts.push("“{answer.conditions.trim()}”") }
  parts.append(answer.describe_exceptions(avoided, terms))
  parts.join(" ")
}
