// These tests break each rule on purpose. The mutations never do, so nothing else would notice if
// a rule were weakened or removed.
import ../share/period { days }
import ../share/status { Booking, Objection }
import ./avoided { avoiding }
import ./job { Answer, Plan }
import ./ranges { Range }
import ./helpers/office { thinning }

// Returns whether the rules let Bo make this edit, if Bo has this role.
fn is_allowed(role: Role, job: Job = sample_job(), make_edit: fn(edit State)) -> Bool {
  is_allowed_from(sample_state(job), role, make_edit)
}

fn is_allowed_from(before: State, role: Role, make_edit: fn(edit State)) -> Bool {
  var after = copy before, tx = saved_state.fake_tx("bo", Moment.epoch(), role.rank())
  make_edit(edit after)
  saved_state.run_rules(before, after, edit tx)
  tx.broken_rule is none
}

// Morag has agreed to it.
fn sample_job() -> Job {
  var sample = Job { id: "thinning", plan: thinning(["morag"]) }
  sample.answers["morag"] = Answer { stance: :agreed }
  sample
}

fn sample_state(job: Job) -> State {
  var sample = State {}
  for id in ["morag", "tom"] {
    sample.neighbors.insert(id, Private(office, Neighbor { contact: Contact { name: id } }))
  }

  added = Event { at: Moment.epoch(), author_id: "ann", text: "Added to the book." }
  sample.history.insert(("morag", "1"), Private(office, added))
  sample.jobs.insert("thinning", job)
  sample
}

test "only a manager can set someone else's name" {
  expect is_allowed(:crew, db => db.names.put("bo", "Bo"))
  expect not is_allowed(each(:crew, :liaison), db => db.names.put("ann", "Ann"))
  expect is_allowed(:manager, db => db.names.put("ann", "Ann"))
}

test "only the office keeps the book" {
  (id, tom) = (each("morag", "new"), Private(office, Neighbor { contact: Contact { name: "Tom" } }))
  expect is_allowed(:liaison, db => db.neighbors.put(id, tom))
  expect not is_allowed(:crew, db => db.neighbors.put(id, tom))
  expect is_allowed(:liaison, db => db.avoided.put("morag", [avoiding("06-01", "06-02")]))
  expect not is_allowed(:crew, db => db.avoided.put("morag", [avoiding("06-01", "06-02")]))
}

test "a history is only ever added to" {
  event = Private(office, Event { at: Moment.epoch(), author_id: "bo", text: "Rewritten" })
  expect is_allowed(:liaison, db => db.history.put(("morag", "2"), event))
  expect not is_allowed(:crew, db => db.history.put(("morag", "2"), event))
  expect not is_allowed(:manager, db => db.history.put(("morag", "1"), event))
  expect not is_allowed(:manager, db => db.history.remove(("morag", "1")))
}

test "only a manager sets up or changes a job" {
  (id, plan) = (each("thinning", "new"), Plan { ..thinning(["morag"]), title: "Clear felling" })
  expect is_allowed(:manager, db => db.jobs.put(id, Job { id, plan }))
  expect not is_allowed(each(:crew, :liaison), db => db.jobs.put(id, Job { id, plan }))
}

test "only the office records an answer" {
  var answered = sample_job()
  answered.answers["morag"] = Answer { stance: :declined }
  expect is_allowed(:liaison, db => db.jobs.put("thinning", answered))
  expect not is_allowed(:crew, db => db.jobs.put("thinning", answered))
}

test "no yes is carried over to a job that asks for more" {
  var longer = sample_job()
  longer.plan.terms.length = 4
  expect not is_allowed(:manager, db => db.jobs.put("thinning", longer))
  longer.answers["morag"] = Answer { stance: :ask_again }
  expect is_allowed(:manager, db => db.jobs.put("thinning", longer))
}

// An exception for all of "lambing", or for some days of it.
fn either_exception() -> Answer {
  some_days = Range { dates_id: "lambing", days: days("04-01", "04-03") }
  each(Answer { exceptions: ["lambing"] }, Answer { ranges: [some_days] })
}

test "no exception is carried over to a job that asks for more, even one that came with a no" {
  var job = sample_job()
  job.answers["morag"] = Answer { ..either_exception(), stance: each(:ask_again, :declined) }
  var shorter = copy job, later = copy job
  shorter.plan.terms.length = 2
  later.plan.terms.windows = [days("2028-04-01", "2028-04-30")]
  expect is_allowed(:manager, job: job, db => db.jobs.put("thinning", shorter))
  expect not is_allowed(:manager, job: job, db => db.jobs.put("thinning", later))
}

test "no consent comes back that couldn't be withdrawn" {
  var job = sample_job()
  job.answers["morag"] =
    each(Answer { stance: :agreed }, Answer { ..either_exception(), stance: :declined })
  var lapsed = copy job
  lapsed.answers["morag"] = Answer { stance: :ask_again }
  for from in [Job { ..job, status: :canceled }, Job { ..job, plan: thinning(["tom"]) }] {
    expect is_allowed(:manager, job: job, db => db.jobs.put("thinning", from))
    expect not is_allowed(:manager, job: from, db => db.jobs.put("thinning", job))
    expect is_allowed(:manager, job: from, db => db.jobs.put("thinning", lapsed))
  }
}

fn booked(first: Str, last: Str) -> Job {
  Job { ..sample_job(), status: :booked(Booking { run: days(first, last) }) }
}

test "only a manager books a job" {
  expect is_allowed(:manager, db => db.jobs.put("thinning", booked("04-05", "04-07")))
  expect not is_allowed(:liaison, db => db.jobs.put("thinning", booked("04-05", "04-07")))
}

test "a booking is as long as its job, and within its possible dates" {
  for job in [booked("04-05", "04-06"), booked("04-05", "04-08"), booked("04-29", "05-01")] {
    expect not is_allowed(:manager, db => db.jobs.put("thinning", job))
  }
}

test "a finished job never changes" {
  done = Job { ..sample_job(), status: :done(days("04-05", "04-07")) }
  expect not is_allowed(:manager, job: done, db => db.jobs.put("thinning", sample_job()))
  expect not is_allowed(:manager, job: done, db => db.jobs.remove("thinning"))
}

test "what a finished job says was given up never changes" {
  done = Job { ..sample_job(), status: :done(days("04-05", "04-07")) }
  sentences: GivenUp =
    Map.of(["morag"], id => (Text(id), [Text("Makes an exception for Lambing.")]))
  expect is_allowed(:manager, job: done, db => db.given_up.put("thinning", sentences))
  expect not is_allowed(:manager, db => db.given_up.put("thinning", sentences))

  var before = sample_state(done)
  before.given_up.put("thinning", sentences)
  expect not is_allowed_from(before, :manager, db => db.given_up.put("thinning", Map()))
  expect not is_allowed_from(before, :manager, db => db.given_up.remove("thinning"))
}

test "a job that an earlier release finished keeps what it says was given up at the next start" {
  var job = Job { ..sample_job(), status: each(:done(days("04-05", "04-07")), :canceled) }
  job.answers["morag"] = Answer { stance: :agreed, exceptions: ["lambing"] }
  var db = sample_state(job)
  db.avoided.put("morag", [
    Avoided { ..avoiding("04-01", "04-10"), id: "lambing", reason: "Lambing" },
  ])
  expect is_allowed_from(db, :crew, started => started.save_missing_given_up())

  db.save_missing_given_up()
  db.avoided.put("morag", [])
  db.save_missing_given_up()
  if job.status is :canceled {
    expect db.given_up.size() == 0
  } else {
    expect db.given_up.get("thinning")?.values() == some([["Makes an exception for Lambing."]])
  }
}

fn contested(take job: Job) -> Job {
  job.contest(Objection { neighbor_id: "morag", cause: :answer_changed })
  job
}

test "a liaison can contest a booking, but can't move it or take the mark off" {
  (firm, moved) = (booked("04-05", "04-07"), booked("04-06", "04-08"))
  expect is_allowed(:liaison, job: firm, db => db.jobs.put("thinning", contested(firm)))
  expect not is_allowed(:liaison, job: firm, db => db.jobs.put("thinning", contested(moved)))
  expect not is_allowed(:liaison, job: contested(firm), db => db.jobs.put("thinning", firm))
  expect is_allowed(:manager, job: contested(firm), db => db.jobs.put("thinning", firm))
}

test "an answer that changes after booking marks the booking as contested" {
  firm = booked("04-05", "04-07")
  var changed = copy firm
  changed.answers["morag"] = Answer { stance: :agreed, conditions: "Not before ten" }
  expect not is_allowed(:manager, job: firm, db => db.jobs.put("thinning", changed))
  expect is_allowed(:liaison, job: firm, db => db.jobs.put("thinning", contested(changed)))
}

test "a booking that isn't contested is clear" {
  (firm, lambing) = (booked("04-05", "04-07"), avoiding("04-07", "04-20"))
  expect not is_allowed(:manager, db => db.jobs.put("thinning", Job { ..firm, answers: Map() }))
  expect not is_allowed(:manager, job: firm, db => db.avoided.put("morag", [lambing]))
  expect is_allowed(:liaison, job: contested(firm), db => db.avoided.put("morag", [lambing]))
}

test "a job is only booked or moved to a clear run, even if it's left contested" {
  (firm, moved) = (booked("04-05", "04-07"), booked("04-19", "04-21"))
  from = each(sample_job(), firm, contested(firm))
  for (lambing, is_clear) in [
    (avoiding("04-21", "04-30"), false), (avoiding("04-22", "04-30"), true),
  ] {
    expect is_clear == is_allowed(:manager, job: from, db => {
      db.avoided.put("morag", [lambing])
      db.jobs.put("thinning", contested(moved))
    })
  }

  unasked = Job { ..sample_job(), answers: Map() }
  expect not is_allowed(:manager, job: unasked, db => db.jobs.put("thinning", contested(Job {
    ..firm,
    answers: Map(),
  })))
}

test "a booked job keeps its terms and its neighbors" {
  var shared = booked("04-05", "04-07")
  shared.plan.neighbor_ids.push("tom")
  shared.answers["tom"] = Answer { stance: :agreed }
  var without_tom = copy shared, narrower = copy shared, reworded = copy shared
  without_tom.plan.neighbor_ids = ["morag"]
  narrower.plan.terms.windows = [days("04-01", "04-10")]
  reworded.plan.title = "Larch thinning"

  changed = each(without_tom, narrower)
  for status in [shared.status, contested(shared).status, :done(days("04-05", "04-07"))] {
    expect not is_allowed(:manager, job: shared, db => db.jobs.put("thinning", Job {
      ..changed,
      status,
    }))
  }

  expect is_allowed(:manager, job: shared, db => db.jobs.put("thinning", Job {
    ..changed,
    status: :planning,
  }))

  expect is_allowed(:manager, job: shared, db => db.jobs.put("thinning", reworded))
}

test "a job is only done on the days that were booked" {
  done = Job { ..sample_job(), status: :done(days("04-05", "04-07")) }
  expect is_allowed(:manager, job: booked("04-05", "04-07"), db => db.jobs.put("thinning", done))
  expect not is_allowed(
    :manager,
    job: booked("04-06", "04-08"),
    db => db.jobs.put("thinning", done),
  )
  expect not is_allowed(:manager, db => db.jobs.put("thinning", done))
}

test "a copy of a job doesn't bring its yeses along" {
  expect not is_allowed(:manager, db => db.jobs.put("copy", Job { ..sample_job(), id: "copy" }))
}

test "a job has neighbors who are in the book, and none of them twice" {
  (id, from) = (each("thinning", "new"), Job { ..sample_job(), answers: Map() })
  expect is_allowed(:manager, job: from, db => db.jobs.put(id, Job {
    id,
    plan: thinning(["tom", "morag"]),
  }))

  for plan in [thinning([]), thinning(["morag", "tom", "morag"]), thinning(["morag", "nobody"])] {
    expect not is_allowed(:manager, job: from, db => db.jobs.put(id, Job { id, plan }))
  }
}

test "nobody is deleted from the book" {
  expect not is_allowed(:manager, db => db.neighbors.remove(each("morag", "tom")))
}

test "a job is saved under its own id, and is never removed" {
  expect not is_allowed(:liaison, db => db.jobs.put("thinning", Job {
    ..sample_job(),
    id: "other",
  }))

  expect not is_allowed(:manager, db => db.jobs.put("new", Job {
    id: "other",
    plan: thinning(["tom"]),
  }))

  expect not is_allowed(:manager, db => db.jobs.remove("thinning"))
}

// Morag avoids "lambing" and Tom avoids "wedding". Her exception for "vet" has outlived its dates.
fn may_make_exceptions(exceptions: List<Text>) -> Bool {
  var job = sample_job()
  job.answers["morag"] = Answer { exceptions: ["vet"] }
  var before = sample_state(job)
  before.avoided.put("morag", [Avoided { ..avoiding("04-01", "04-10"), id: "lambing" }])
  before.avoided.put("tom", [Avoided { ..avoiding("04-09", "04-12"), id: "wedding" }])
  job.answers["morag"] = Answer { stance: :agreed, exceptions }
  is_allowed_from(before, :liaison, db => db.jobs.put("thinning", job))
}

test "an exception is for its neighbor's own dates" {
  expect may_make_exceptions([]) and may_make_exceptions(["lambing", "vet"])
  expect not may_make_exceptions([each("wedding", "made up")])
  expect not may_make_exceptions(["lambing", "lambing"])
}

test "a range has only days that can be given up" {
  var before = sample_state(sample_job())
  before.avoided.put("morag", [Avoided { ..avoiding("03-20", "04-10"), id: "lambing" }])
  before.avoided.put("tom", [Avoided { ..avoiding("04-01", "04-12"), id: "wedding" }])
  for (dates_id, given, is_real) in [
    ("lambing", days("04-01", "04-10"), true),
    ("lambing", days("04-01", "04-11"), false),
    ("lambing", days("03-31", "04-10"), false),
    ("wedding", days("04-01", "04-10"), false),
  ] {
    var job = sample_job()
    job.answers["morag"] = Answer { ranges: [Range { dates_id, days: given }] }
    expect is_allowed_from(before, :liaison, db => db.jobs.put("thinning", job)) == is_real
  }
}

// Morag has these dates to avoid, and has made an exception for "lambing".
fn may_replace_dates(
  was: List<Avoided>,
  now: List<Avoided>,
  answer: Answer = Answer { exceptions: ["lambing"] },
) -> Bool {
  var job = sample_job()
  job.answers["morag"] = answer
  var before = sample_state(job)
  before.avoided.put("morag", was)
  is_allowed_from(before, :liaison, db => db.avoided.put("morag", now))
}

test "the id of some dates to avoid keeps its meaning" {
  lambing = Avoided { ..avoiding("04-01", "04-10"), id: "lambing" }
  vet = Avoided { ..avoiding("04-20", "04-20"), id: "vet" }
  expect may_replace_dates([lambing], [lambing, vet]) and may_replace_dates([lambing, vet], [vet])

  longer = Avoided { ..lambing, days: days("04-01", "04-30") }
  expect not may_replace_dates([lambing], [longer])
  expect not may_replace_dates([lambing], [Avoided { ..lambing, repeat: :yearly }])
  expect not may_replace_dates([lambing], [lambing, longer])

  // The first dates have been removed, but the exception for them is still there.
  expect not may_replace_dates([], [longer], either_exception())

  // An exception for these may be on its way from someone's screen.
  other_vet = Avoided { ..vet, days: days("04-21", "04-21") }
  expect not may_replace_dates([vet], [other_vet]) and not may_replace_dates([], [vet, other_vet])
}

test "an edit keeps the days that dates had, under their id, and the jobs that they apply to" {
  lambing = Avoided { ..avoiding("04-01", "04-10"), id: "lambing" }
  vet = Avoided { ..avoiding("04-20", "04-20"), id: "vet" }
  longer = lambing.edited(days("04-01", "04-30"), :once, "", "longer")
  expect may_replace_dates([lambing, vet], [Avoided { ..lambing, reason: "Lambing" }, vet])
  expect may_replace_dates([lambing, vet], [longer, vet])

  stretched = Version { id: "lambing", days: longer.days, repeat: :once }
  for wrong in [
    Avoided { ..longer, earlier: [] },
    Avoided { ..longer, earlier: [stretched] },
    Avoided { ..longer, version_id: each("lambing", "vet") },
    Avoided { ..longer, only_for: "thinning" },
    Avoided { ..lambing, only_for: "thinning" },
  ] {
    expect not may_replace_dates([lambing, vet], [wrong, vet])
  }

  expect not may_replace_dates([lambing], [lambing, longer])
  expect not may_replace_dates([lambing], [longer], Answer { exceptions: ["longer"] })
  expect not may_replace_dates([longer], [longer.edited(vet.days, :once, "", "lambing")], Answer {})

  // New dates can't pass themselves off as an edit of some that have been removed.
  expect not may_replace_dates([], [Avoided { ..longer, id: "longer" }])
}
