// An answer on its way from the form, and how it's put into its saved form.
import ../share/period { Day }
import ../share/terms { Terms }
import ./avoided { Avoided }
import ./job { Answer }
import ./job_rules
import ./ranges

// `entered` is to take the place of `saved`. `avoided` has all of that neighbor's dates, and
// `terms` are the job's.
pub data AnswerChange { entered: Answer, saved: Answer, avoided: List<Avoided>, terms: Terms }

// Whether this answer gives up just the days that were entered.
pub spec fn AnswerChange.has_same_days(self, answer: Answer) -> Bool {
  give_up_the_same(answer, @entered, @avoided, @terms)
}

spec fn give_up_the_same(a: Answer, b: Answer, avoided: [Avoided], terms: Terms) -> Bool {
  every dates in avoided {
    every day: Day {
      if dates.covers(day) {
        a.gives_up(dates, day, terms) == b.gives_up(dates, day, terms)
      }
    }
  }
}

// What was entered, in its saved form, or none if that would be no change.
pub fn AnswerChange.to_save(self) -> Answer? {
  claim @has_same_days(result else @saved)

  answer = @with_exact_ranges(Answer { ..@entered, exceptions: @known_exceptions() })

  // The saved ranges may have days that have stopped counting, which make no difference.
  if answer == @with_exact_ranges(@saved) and not @takes_back_day_edited_out() { return none }
  answer
}

// An exception that names nothing is dropped and not refused, since a colleague may have just
// removed its dates, and the form then has no box to untick. One that's already saved stays, so
// that saving an answer again doesn't change it. Nor does the order in which boxes were ticked.
fn AnswerChange.known_exceptions(self) -> List<Text> {
  claim job_rules.are_real_exceptions(@saved.exceptions, result, @avoided)
  claim every id: Text {
    result.has(id)
      == (@entered.exceptions.has(id)
        and (@saved.exceptions.has(id) or (any dates in @avoided { dates.has_id(id) })))
  }

  known =
    @entered.exceptions.filter(id => @saved.exceptions.has(id) or @avoided.any(it => it.has_id(id)))
  Set.of(known).into_list().sorted()
}

// An exception is for all of some dates as they are, or for ranges of them, and never both.
fn AnswerChange.with_exact_ranges(self, answer: Answer) -> Answer {
  claim result == Answer { ..answer, ranges: result.ranges }
  claim give_up_the_same(result, answer, @avoided, @terms)
  claim job_rules.are_real_ranges([], result.ranges, @avoided, @terms)

  others = @avoided.filter(dates => not answer.gives_up_all(dates))
  Answer { ..answer, ranges: ranges.exact(answer.ranges, others, @terms) }
}

// Whether it takes back a day that an edit has taken out of its dates. That has to be saved, or the
// day would be given up again if another edit put it back.
fn AnswerChange.takes_back_day_edited_out(self) -> Bool {
  @avoided.any(dates => {
    if dates.earlier.is_empty() { return false }
    own = @saved.ranges.filter(range => range.dates_id == dates.id)
    @terms.span().has_any(day => {
      not dates.covers(day)
        and @terms.allows(day)
        and ranges.include(own, dates.id, day)
        and not ranges.include(@entered.ranges, dates.id, day)
    })
  })
}
