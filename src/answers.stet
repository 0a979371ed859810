// Recording what a neighbor has said about a job.
import calls { Edit, Seen }
import server/backend { Staff, Tx }
import ../share/period { Day }
import ../share/terms { Terms }
import ../share/warnings { job_has_changed }
import ./access
import ./asks { Ask }
import ./avoided { Avoided }
import ./history
import ./job { Job }
import ./job_rules
import ./jobs { Proposal }
import ./ranges
import ./state { State }

pub type Answer = job.Answer

// `put_to_them` is what the liaison's screen said about the job, since a yes is only a yes to that.
// `entered_for` has the version that some dates had on that screen, each time that a new range of
// them was entered. It needn't name dates that have never been edited.
export mutation record(
  staff: Staff,
  edit db: State,
  edit tx: Tx,
  job_id: Text,
  neighbor_id: Text,
  put_to_them: Seen<Proposal>,
  change: Edit<Answer>,
  entered_for: List<Text> = [],
) -> Answer {
  // An open job takes an answer from any of its neighbors, unless the liaison's screen is behind,
  // or a new range was entered before its dates were edited, or gives up no day.
  claim succeeds
    == ((old db).saved_job(job_id) is some(was)
      and was.status is :planning | :booked(_)
      and was.plan.neighbor_ids.has(neighbor_id)
      and (old db).neighbors.has(neighbor_id)
      and put_to_them.value.title == was.plan.title
      and put_to_them.value.description == was.plan.description
      and put_to_them.value.terms == was.plan.terms
      and change.over(was.answer_of(neighbor_id)) returns entered
      and not has_outdated_range(
        entered,
        was.answer_of(neighbor_id),
        (old db).saved_dates(neighbor_id),
        entered_for,
      )
      and not has_idle_range(
        entered,
        was.answer_of(neighbor_id),
        (old db).saved_dates(neighbor_id),
        was.plan.terms,
      ))

  // What's saved is what was entered, less any exceptions that name nothing, and with ranges that
  // give up the same days. Nobody else's answer changes.
  claim if succeeds {
    (old db).saved_job(job_id) is some(was)
      and db.saved_job(job_id) is some(now)
      and change.over(was.answer_of(neighbor_id)) returns entered
      and now.answer_of(neighbor_id) == Answer {
        ..entered,
        exceptions: now.answer_of(neighbor_id).exceptions,
        ranges: now.answer_of(neighbor_id).ranges,
      }
      and give_up_the_same(
        now.answer_of(neighbor_id),
        entered,
        (old db).saved_dates(neighbor_id),
        was.plan.terms,
      )
      and (every id: Text {
        now.answer_of(neighbor_id).exceptions.has(id)
          == (entered.exceptions.has(id)
            and (was.answer_of(neighbor_id).exceptions.has(id)
              or (any dates in (old db).saved_dates(neighbor_id) { dates.has_id(id) })))
      })
      and (every other: Text {
        other == neighbor_id or now.answers.get(other) == was.answers.get(other)
      })
  }

  // An exception frees nothing for another job.
  claim every other: Text {
    other == job_id or identical(db.saved_job(other), (old db).saved_job(other))
  }

  job = access.job(db, staff, job_id)
  access.check_open(job)
  name = access.name_of(db, staff, neighbor_id)
  if not job.plan.neighbor_ids.has(neighbor_id) {
    fail calls.invalid("{name} isn't one of this job's neighbors.")
  }

  put_to_them.check_unchanged(jobs.proposal(job.plan), job_has_changed)

  (saved, avoided, terms) =
    (job.answer_of(neighbor_id), db.avoided_by(staff, neighbor_id), job.plan.terms)
  entered = change.over(saved)
  check_not_edited(entered, saved, avoided, entered_for, name)
  check_ranges(entered, saved, avoided, terms)
  answer = with_exact_ranges(tidied(entered, saved, avoided), avoided, terms)
  prove give_up_the_same(answer, entered, avoided, terms)

  // The saved ranges may have days that have stopped counting, which make no difference.
  if answer == with_exact_ranges(saved, avoided, terms)
      and not takes_back_idle_day(entered, saved, avoided, terms) {
    return saved
  }

  said = describe(answer, avoided, terms)
  history.record(edit db, edit tx, job_id, "{name}: {said}")
  history.record(edit db, edit tx, neighbor_id, "{job.plan.title}: {said}")
  if job.status is :booked(_) {
    history.record(edit db, edit tx, job_id, "Booking contested: {name}’s answer has changed.")
  }

  db.put_answer(job_id, job, neighbor_id, answer)
  answer
}

// A neighbor who grants exactly what a run asks of them is no longer in its way. `entered` is their
// answer with the ask added, which `record` doesn't refuse, and `now` is the job as it saves it.
pub proof fn granting_an_ask_is_enough(
  db: State,
  was: Job,
  now: Job,
  id: Text,
  ask: Ask,
  entered: Answer,
) {
  spec saved = was.answer_of(id)
  spec avoided = db.saved_dates(id)
  spec terms = was.plan.terms

  require ask.is_right(db, was, id) and terms.run_from(ask.run.start()) == ask.run
  require entered.stance == (if ask.needs_yes { :agreed } else { saved.stance })
  require entered.exceptions == saved.exceptions
  require entered.ranges == saved.ranges + ask.ranges

  claim not has_idle_range(entered, saved, avoided, terms)
  claim if now.id == was.id
      and now.answer_of(id).stance == entered.stance
      and give_up_the_same(now.answer_of(id), entered, avoided, terms) {
    db.suits(now, id, ask.run)
  }

  prove every day: Day {
    if ask.run.has(day) { terms.allows(day) }
  }

  prove every range in ask.ranges {
    ranges.include(ask.ranges, range.dates_id, range.days.start())
  }

  prove every range in ask.ranges {
    any dates in avoided {
      dates.id == range.dates_id and range.gives_a_day(dates, terms)
    }
  } by {
    spec day = range.days.start()
    prove ranges.include(ask.ranges, range.dates_id, day)
    prove ask.run.has(day) and range.days.has(day) and terms.allows(day)
    prove any dates in avoided { dates.id == range.dates_id and dates.covers(day) }
  }

  prove every dates_id: Text {
    every day: Day {
      ranges.include(entered.ranges, dates_id, day)
        == (ranges.include(saved.ranges, dates_id, day)
          or ranges.include(ask.ranges, dates_id, day))
    }
  }

  prove every dates in avoided {
    every day: Day {
      if ask.run.has(day) and state.still_takes(was, id, dates, day) {
        ranges.include(ask.ranges, dates.id, day)
      }
    }
  }

  prove every dates in avoided {
    every day: Day {
      if ask.run.has(day) and dates.covers(day) and dates.concerns(was.id) {
        entered.gives_up(dates, day, terms)
      }
    }
  }
}

// Nobody finds that a range has given up a day of other dates than those that it was entered for.
// `entered` is an answer that `record` doesn't refuse, and `now` is what it saves.
pub proof fn no_day_is_given_up_unseen(
  saved: Answer,
  entered: Answer,
  now: Answer,
  avoided: [Avoided],
  terms: Terms,
  entered_for: [Text],
) {
  require not has_outdated_range(entered, saved, avoided, entered_for)
  require give_up_the_same(now, entered, avoided, terms)

  claim every dates in avoided {
    every day: Day {
      if dates.covers(day) and now.gives_up(dates, day, terms) {
        dates.is_excepted(entered.exceptions, day)
          or ranges.include(saved.ranges, dates.id, day)
          or dates.earlier.is_empty()
          or (entered_for.has(dates.version())
            and not dates.earlier.any(it => entered_for.has(it.id)))
      }
    }
  }
}

// A new range, of dates that aren't given up altogether, may have been entered for other days than
// they have now.
spec fn has_outdated_range(
  entered: Answer,
  saved: Answer,
  avoided: [Avoided],
  entered_for: [Text],
) -> Bool {
  any dates in avoided {
    (any range in entered.ranges { range.dates_id == dates.id and not saved.ranges.has(range) })
      and not entered.exceptions.has(dates.version())
      and (any version in dates.earlier {
        entered_for.has(version.id) or not entered_for.has(dates.version())
      })
  }
}

// A new range, of dates that aren't given up altogether, has no day that it could give up.
spec fn has_idle_range(entered: Answer, saved: Answer, avoided: [Avoided], terms: Terms) -> Bool {
  any range in entered.ranges {
    not saved.ranges.has(range)
      and (any dates in avoided {
        dates.id == range.dates_id and not entered.exceptions.has(dates.version())
      })
      and not (any dates in avoided {
        dates.id == range.dates_id and range.gives_a_day(dates, terms)
      })
  }
}

spec fn give_up_the_same(a: Answer, b: Answer, avoided: [Avoided], terms: Terms) -> Bool {
  every dates in avoided {
    every day: Day {
      if dates.covers(day) {
        a.gives_up(dates, day, terms) == b.gives_up(dates, day, terms)
      }
    }
  }
}

fn check_not_edited(
  entered: Answer,
  saved: Answer,
  avoided: [Avoided],
  entered_for: [Text],
  name: Str,
) {
  claim fails == has_outdated_range(entered, saved, avoided, entered_for)

  edited = avoided.filter(dates => {
    if dates.earlier.is_empty() or entered.exceptions.has(dates.version()) { return false }
    (not entered_for.has(dates.version()) or dates.earlier.any(it => entered_for.has(it.id)))
      and entered.ranges.any(range => range.dates_id == dates.id and not saved.ranges.has(range))
  })

  if edited.is_empty() { return }
  now = edited.map(dates => dates.with_reason(dates.when_in_full())).join(" and ")
  fail calls.invalid(
    "Some dates have been edited since you entered a range of them, and are now: {now}. Check those days with {name}, and save again."
  ).with_code("dates_edited")
}

fn check_ranges(entered: Answer, saved: Answer, avoided: [Avoided], terms: Terms) {
  claim fails == has_idle_range(entered, saved, avoided, terms)

  for i, range in entered.ranges {
    is_idle = avoided.any(
      dates => dates.id == range.dates_id and not entered.exceptions.has(dates.version())
    ) and not avoided.any(dates => dates.id == range.dates_id and range.gives_a_day(dates, terms))
    if is_idle and not saved.ranges.has(range) {
      fail calls.invalid(
        "That range gives up no day. It needs one that these dates cover, and that's possible for this job.",
        field: "ranges[{i}].days.first",
      )
    }
  }
}

// Whether it takes back a day that an edit has taken out of its dates. That has to be saved, or the
// day would be given up again if another edit put it back.
fn takes_back_idle_day(entered: Answer, saved: Answer, avoided: [Avoided], terms: Terms) -> Bool {
  avoided.any(dates => {
    if dates.earlier.is_empty() { return false }
    own = saved.ranges.filter(range => range.dates_id == dates.id)
    terms.span().has_any(day => {
      not dates.covers(day)
        and terms.allows(day)
        and ranges.include(own, dates.id, day)
        and not ranges.include(entered.ranges, dates.id, day)
    })
  })
}

// An exception is for all of some dates as they are, or for ranges of them, and never both.
fn with_exact_ranges(answer: Answer, avoided: [Avoided], terms: Terms) -> Answer {
  claim result == Answer { ..answer, ranges: result.ranges }
  claim give_up_the_same(result, answer, avoided, terms)
  claim job_rules.are_real_ranges([], result.ranges, avoided, terms)

  others = avoided.filter(dates => not answer.exceptions.has(dates.version()))
  Answer { ..answer, ranges: ranges.exact(answer.ranges, others, terms) }
}

// An exception that names nothing is dropped and not refused, since a colleague may have just
// removed its dates, and the form then has no box to untick. One that's already saved stays, so
// that saving an answer again doesn't change it. Nor does the order in which boxes were ticked.
fn tidied(entered: Answer, saved: Answer, avoided: [Avoided]) -> Answer {
  claim job_rules.are_real_exceptions(saved.exceptions, result.exceptions, avoided)
  claim every id: Text {
    result.exceptions.has(id)
      == (entered.exceptions.has(id)
        and (saved.exceptions.has(id) or (any dates in avoided { dates.has_id(id) })))
  }

  known =
    entered.exceptions.filter(id => saved.exceptions.has(id) or avoided.any(it => it.has_id(id)))
  Answer { ..entered, exceptions: Set.of(known).into_list().sorted() }
}

fn describe(answer: Answer, avoided: [Avoided], terms: Terms) -> Text {
  var parts: List<Text> = ["{answer.stance.label}."]
  if not answer.conditions.is_blank() { parts.push("“{answer.conditions.trim()}”") }
  parts.append(answer.describe_exceptions(avoided, terms))
  parts.join(" ")
}
