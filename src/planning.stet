// Setting up a job, and changing its plan. These are for the manager.
import calls { Edit }
import server/backend { ServerZone, Staff, Tx }
import ../share/period { Day }
import ../share/terms { Terms, max_span }
import ./access
import ./forest_time
import ./history
import ./job { Job, Rewording }
import ./job_rules
import ./state { State }

pub type Plan = job.Plan

// Someone who can be added to a job.
pub data Choice { key id: Text, name: Text, place: Text, has_left: Bool }

export query choices(staff: Staff, db: State) -> List<Choice> {
  access.check_manager(staff.role)
  access.neighbors(db, staff).map(((id, neighbor)) => Choice {
    id,
    name: neighbor.contact.name,
    place: neighbor.contact.place,
    has_left: neighbor.has_left,
  })
}

export mutation create(
  staff: Staff,
  edit db: State,
  edit tx: Tx,
  zone: ServerZone,
  plan: Plan,
) -> Text {
  claim if succeeds { db.saved_job(result)?.plan == plan }

  // A new job's neighbors are all in the book, and no other job changes.
  claim if succeeds {
    every id in plan.neighbor_ids { db.neighbors.has(id) }
  }

  claim if succeeds {
    every other: Text {
      other == result or identical(db.saved_job(other), (old db).saved_job(other))
    }
  }

  access.check_manager(tx.role)
  check_terms(plan.terms, forest_time.today(zone, tx.now))
  check_neighbors(db, staff, plan.neighbor_ids, already_affected: [])

  id = tx.new_id()
  db.add_job(staff, Job { id, plan })
  history.record(edit db, edit tx, id, "Set up.")
  id
}

export mutation update(
  staff: Staff,
  edit db: State,
  edit tx: Tx,
  zone: ServerZone,
  id: Text,
  change: Edit<Plan>,
  rewording: Rewording? = none,
) -> Plan {
  // What's saved is what was entered, over a plan that the manager had seen.
  claim if succeeds {
    (old db).saved_job(id) is some(was)
      and change.over(was.plan) returns entered
      and db.saved_job(id)?.plan == entered
  }

  claim if succeeds {
    (old db).saved_job(id) is some(was)
      and db.saved_job(id) is some(now)
      and follows_from_new_plan(was, now, rewording)
      and job_rules.consent_fits_words(was, now, rewording)
  }

  // A new plan's neighbors are all in the book.
  claim if succeeds and db.saved_job(id) is some(now) and (old db).saved_job(id) is some(was) {
    now.plan == was.plan
      or every neighbor_id in now.plan.neighbor_ids { db.neighbors.has(neighbor_id) }
  }

  access.check_manager(tx.role)
  saved = access.job(db, staff, id)
  access.check_open(saved)
  plan = change.over(saved.plan)
  if plan == saved.plan { return plan }

  is_only_reworded = plan.terms == saved.plan.terms and plan.neighbor_ids == saved.plan.neighbor_ids
  if saved.status is :booked(_) and not is_only_reworded {
    fail calls.invalid("This job is booked. Release its dates before you change what it needs.")
  }

  if plan.terms != saved.plan.terms { check_terms(plan.terms, forest_time.today(zone, tx.now)) }
  check_neighbors(db, staff, plan.neighbor_ids, saved.plan.neighbor_ids)

  chosen = rewording_to_apply(saved, plan, rewording)
  summary = describe_change(db, staff, saved, plan, chosen)
  var changed = saved
  changed.set_plan(plan, chosen)
  db.put_job(id, changed, chosen)
  history.record(edit db, edit tx, id, summary)
  if chosen is some(:changed_work) and changed.status.is_contested() {
    history.record(edit db, edit tx, id, "Booking contested: the work has changed.")
  }

  plan
}

// Changed work or a bigger job lapses every answer, and contests any booking where it stands.
// Someone who is put back has just their own answer lapse. Any other change, such as a correction,
// leaves the answers and the booking as they are.
spec fn follows_from_new_plan(was: Job, now: Job, rewording: Rewording?) -> Bool {
  is_reworded = now.plan.title != was.plan.title or now.plan.description != was.plan.description
  asks_again = (is_reworded and rewording is some(:changed_work))
    or now.plan.terms.asks_more_than(was.plan.terms)
  (every id: Text {
    is_added = now.plan.neighbor_ids.has(id) and not was.plan.neighbor_ids.has(id)
    now.answer_of(id)
      == (if asks_again or is_added { was.answer_of(id).lapsed() } else { was.answer_of(id) })
  })
    and (if asks_again and was.status is :booked(booking) {
      now.status.is_contested() and now.status.booked_run() == booking.run
    } else {
      now.status == was.status
    })
}

// The manager's choice means nothing if the words are the same, or the job asks for more anyway.
fn rewording_to_apply(job: Job, plan: Plan, chosen: Rewording?) -> Rewording? {
  if plan.has_same_words(job.plan) or plan.terms.asks_more_than(job.plan.terms) { return none }
  if chosen is none and job.has_any_consent() {
    fail calls.invalid(
      "Say whether this is only a correction, or the work has changed.",
      field: "rewording",
    )
  }

  chosen
}

fn check_terms(terms: Terms, today: Day) {
  span = terms.span()
  if span.length() > max_span {
    fail calls.invalid("Keep all the possible dates within a year.")
  }

  if span.end() < today { fail calls.invalid("Those dates have already passed.") }
  if terms.weekdays_only and terms.length > 5 {
    fail calls.invalid(
      "A run is consecutive days, so a job that keeps to weekdays can take up to 5.",
      field: "terms.length",
    )
  }

  if terms.has_room_from(today) { return }
  fail calls.invalid(
    "The possible dates from today on have no room for {terms.length.with_noun("day", "days")} of work."
  )
}

// With nobody to ask, every run would count as clear.
fn check_neighbors(db: State, staff: Staff, ids: [Text], already_affected: [Text] = []) {
  claim if succeeds {
    job_rules.names_each_neighbor_once(ids) and every id in ids { db.neighbors.has(id) }
  }

  if ids.is_empty() { fail calls.invalid("Choose the neighbors who are affected.") }
  if Set.of(ids).size < ids.size { fail calls.invalid("Choose each neighbor only once.") }
  for id in ids {
    neighbor = access.neighbor(db, staff, id)
    if neighbor.has_left and not already_affected.has(id) {
      fail calls.invalid("{neighbor.contact.name} has moved away.")
    }
  }
}

// It names whoever is taken off, since that makes their answer stop counting.
fn describe_change(db: State, staff: Staff, job: Job, after: Plan, chosen: Rewording?) -> Text {
  before = job.plan
  var parts: List<Text> = ["Plan changed."]
  if after.title != before.title {
    parts.push("The title was {quoted(before.title)}, and is now {quoted(after.title)}.")
  }

  if after.description != before.description {
    (was, now) = (quoted(before.description), quoted(after.description))
    parts.push("The description was {was}, and is now {now}.")
  }

  if chosen is some(rewording) { parts.push("{rewording.label}.") }
  if after.terms != before.terms { parts.push("It now needs {after.terms.summary()}.") }
  if chosen is some(:changed_work) or after.terms.asks_more_than(before.terms) {
    parts.push("Anyone who agreed has to be asked again.")
  }

  for id in after.neighbor_ids {
    if before.neighbor_ids.has(id) { continue }
    parts.push("{access.name_of(db, staff, id)} added.")
    if job.answer_of(id).gives_consent() {
      parts.push("That ends any yes or exception that they gave before.")
    }
  }

  for id in before.neighbor_ids {
    if not after.neighbor_ids.has(id) { parts.push("{access.name_of(db, staff, id)} taken off.") }
  }

  parts.join(" ")
}

fn quoted(words: Str) -> Text {
  if words.is_empty() { "blank" } else { "“{words}”" }
}
