// What a neighbor can rely on, given what `record` claims. Nothing here runs.
part of answers

// A neighbor who grants exactly what a run asks of them is no longer in its way. `entered` is their
// answer with the ask added, which `record` doesn't refuse, and `now` is the job as it saves it.
pub proof fn granting_an_ask_is_enough(
  db: State,
  was: Job,
  now: Job,
  id: Text,
  ask: Ask,
  entered: Answer,
) {
  spec saved = was.answer_of(id)
  spec avoided = db.saved_dates(id)
  spec terms = was.plan.terms
  spec change = change_to(db, was, id, entered)

  require ask.is_right(db, was, id) and terms.run_from(ask.run.start()) == ask.run
  require entered.stance == (if ask.needs_yes { :agreed } else { saved.stance })
  require entered.exceptions == saved.exceptions
  require entered.ranges == saved.ranges + ask.ranges

  claim not new_ranges.has_one_giving_no_day(change)
  claim if now.id == was.id
      and now.answer_of(id).stance == entered.stance
      and change.has_same_days(now.answer_of(id)) {
    db.suits(now, id, ask.run)
  }

  prove every day: Day {
    if ask.run.has(day) { terms.allows(day) }
  }

  prove every range in ask.ranges {
    ranges.include(ask.ranges, range.dates_id, range.days.start())
  }

  prove every range in ask.ranges {
    any dates in avoided {
      dates.id == range.dates_id and range.gives_a_day(dates, terms)
    }
  } by {
    spec day = range.days.start()
    prove ranges.include(ask.ranges, range.dates_id, day)
    prove ask.run.has(day) and range.days.has(day) and terms.allows(day)
    prove any dates in avoided { dates.id == range.dates_id and dates.covers(day) }
  }

  prove every dates_id: Text {
    every day: Day {
      ranges.include(entered.ranges, dates_id, day)
        == (ranges.include(saved.ranges, dates_id, day)
          or ranges.include(ask.ranges, dates_id, day))
    }
  }

  prove every dates in avoided {
    every day: Day {
      if ask.run.has(day) and state.still_takes(was, id, dates, day) {
        ranges.include(ask.ranges, dates.id, day)
      }
    }
  }

  prove every dates in avoided {
    every day: Day {
      if ask.run.has(day) and dates.covers(day) and dates.concerns(was.id) {
        entered.gives_up(dates, day, terms)
      }
    }
  }
}

// Nobody finds that a range has given up a day of other dates than those that it was entered for.
// `change` is one that `record` doesn't refuse, and `now` is what it saves.
pub proof fn no_day_is_given_up_unseen(change: AnswerChange, now: Answer, entered_for: [Text]) {
  require not new_ranges.has_outdated(change, entered_for) and change.has_same_days(now)

  claim every dates in change.avoided {
    every day: Day {
      if dates.covers(day) and now.gives_up(dates, day, change.terms) {
        dates.is_excepted(change.entered.exceptions, day)
          or ranges.include(change.saved.ranges, dates.id, day)
          or dates.earlier.is_empty()
          or (entered_for.has(dates.version())
            and not dates.earlier.any(it => entered_for.has(it.id)))
      }
    }
  }
}
