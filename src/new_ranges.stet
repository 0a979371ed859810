// The two reasons to refuse a range that isn't saved yet. Neither applies to a range of dates that
// have been removed, or that the same answer gives up altogether, since that range is dropped.
import calls
import ./answer_change { AnswerChange }

// ## Its dates have been edited since it was entered

// The page notes which version of its dates it showed as each new range was entered, and
// `entered_for` has the ids of all those versions. So a range is outdated if that list has an
// earlier version of its dates, or lacks the present one of dates that have ever been edited.
pub spec fn has_outdated(change: AnswerChange, entered_for: [Text]) -> Bool {
  AnswerChange { entered, saved, avoided, .. } = change
  any dates in avoided {
    (any range in entered.ranges { range.dates_id == dates.id and not saved.ranges.has(range) })
      and not entered.exceptions.has(dates.version())
      and (any version in dates.earlier {
        entered_for.has(version.id) or not entered_for.has(dates.version())
      })
  }
}

// `name` is the neighbor's.
pub fn refuse_outdated(change: AnswerChange, entered_for: [Text], name: Str) {
  claim fails == has_outdated(change, entered_for)

  AnswerChange { entered, saved, avoided, .. } = change
  edited = avoided.filter(dates => {
    if dates.earlier.is_empty() or entered.gives_up_all(dates) { return false }
    (not entered_for.has(dates.version()) or dates.earlier.any(it => entered_for.has(it.id)))
      and entered.ranges.any(range => range.dates_id == dates.id and not saved.ranges.has(range))
  })

  if edited.is_empty() { return }
  now = edited.map(dates => dates.with_reason(dates.when_in_full())).join(" and ")
  fail calls.invalid(
    "Some dates have been edited since you entered a range of them, and are now: {now}. Check those days with {name}, and save again."
  ).with_code("dates_edited")
}

// ## It gives up no day

pub spec fn has_one_giving_no_day(change: AnswerChange) -> Bool {
  AnswerChange { entered, saved, avoided, terms } = change
  any range in entered.ranges {
    not saved.ranges.has(range)
      and (any dates in avoided {
        dates.id == range.dates_id and not entered.exceptions.has(dates.version())
      })
      and not (any dates in avoided {
        dates.id == range.dates_id and range.gives_a_day(dates, terms)
      })
  }
}

pub fn refuse_one_giving_no_day(change: AnswerChange) {
  claim fails == has_one_giving_no_day(change)

  AnswerChange { entered, saved, avoided, terms } = change
  for i, range in entered.ranges {
    gives_no_day = avoided.any(
      dates => dates.id == range.dates_id and not entered.gives_up_all(dates)
    ) and not avoided.any(dates => dates.id == range.dates_id and range.gives_a_day(dates, terms))
    if gives_no_day and not saved.ranges.has(range) {
      fail calls.invalid(
        "That range gives up no day. It needs one that these dates cover, and that's possible for this job.",
        field: "ranges[{i}].days.first",
      )
    }
  }
}
