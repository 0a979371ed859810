// A job as it's saved, and the ways in which it can change.
import ../share/period { Day, Period, list_label }
import ../share/stance { Stance }
import ../share/status { Cause, Objection, Status }
import ../share/terms { Terms }
import ./avoided { Avoided }
import ./ranges { Range }
import ./state { Paragraph }

pub type Title = Text
  where not it.is_blank() and it.char_count() <= 100, "Enter a title of up to 100 characters."

// All that the manager sets up.
pub data Plan { title: Title, description: Paragraph = "", terms: Terms, neighbor_ids: List<Text> }

pub fn Plan.has_same_words(self, other: Plan) -> Bool {
  @title == other.title and @description == other.description
}

// What the manager says of a new title or description.
pub table Rewording | label: Str {
  correction        | "Only a correction"
  changed_work      | "The work has changed"
}

// `exceptions` has the ids of any versions of dates to avoid that the neighbor will give up
// altogether for this job, and `ranges` has the exceptions that are for just some days.
pub data Answer {
  stance: Stance = :not_asked,
  conditions: Paragraph = "",
  exceptions: List<Text> = [],
  ranges: List<Range> = [],
}

// A yes and an exception are the two ways in which a neighbor can make room for a job.
pub fn Answer.gives_consent(self) -> Bool {
  claim result == (@stance is :agreed or @exceptions.size > 0 or @ranges.size > 0)

  @stance is :agreed or not @exceptions.is_empty() or not @ranges.is_empty()
}

// Whether it gives up a day that these dates cover. The search, the asks, the chart and the
// contests all go by this.
//
// A range gives up no day that has stopped being possible. So `terms` may be left out, which only
// saves time, for a day that's known to be possible, as each day of a run is.
pub inline fn Answer.gives_up(self, dates: Avoided, day: Day, terms: read Terms? = none) -> Bool {
  (ranges.include(@ranges, dates.id, day) and terms?.allows(day) != false)
    or dates.is_excepted(@exceptions, day)
}

// Whether it has an exception for all of these dates, as they are now.
pub fn Answer.gives_up_all(self, dates: Avoided) -> Bool { @exceptions.has(dates.version()) }

// Whether these dates still take this day. It's for the caller to see that they concern the job.
pub inline fn Answer.still_avoids(
  self,
  dates: Avoided,
  day: Day,
  terms: read Terms? = none,
) -> Bool {
  dates.covers(day) and not @gives_up(dates, day, terms)
}

pub fn Answer.still_avoids_any(self, dates: Avoided, run: Period) -> Bool {
  claim result == (any day in run.start()..=run.end() { @still_avoids(dates, day) })

  if not dates.touches(run) { return false }

  // With no ranges and no edits, either all of their days are given up or none is.
  if @ranges.is_empty() and dates.earlier.is_empty() { return not @gives_up_all(dates) }
  run.has_any(day => @still_avoids(dates, day))
}

// Which of a run's days these dates still take, and why, as in "Apr 9–10 (Lambing)".
pub fn Answer.describe_clash(self, dates: Avoided, run: Period) -> Text {
  taken = run.stretches(day => @still_avoids(dates, day)).map(it => it.short_label())
  dates.with_reason(
    if taken.size > 2 { "{taken[0]} and {taken.size - 1} more" } else { taken.join(" and ") }
  )
}

// Whether it has an exception of either kind with this id.
pub fn Answer.names(self, dates_id: Str) -> Bool {
  claim result == (@exceptions.has(dates_id) or any range in @ranges { range.dates_id == dates_id })

  @exceptions.has(dates_id) or @ranges.any(range => range.dates_id == dates_id)
}

// Whether it has one for these dates, as they are or as they were.
pub fn Answer.is_about(self, dates: Avoided) -> Bool {
  @names(dates.id) or @gives_up_all(dates) or dates.earlier.any(it => @exceptions.has(it.id))
}

// What's left of an answer once the thing that it was given for has gone.
pub fn Answer.lapsed(self) -> Answer {
  claim not result.gives_consent() and result.conditions == @conditions
  claim if @stance is :agreed { result.stance is :ask_again } else { result.stance == @stance }

  stance: Stance = if @stance is :agreed { :ask_again } else { @stance }
  Answer { ..self, stance, exceptions: [], ranges: [] }
}

// A sentence for each of these dates that the answer makes an exception for.
pub fn Answer.describe_exceptions(self, avoided: [Avoided], terms: Terms) -> List<Text> {
  avoided.filter_map(dates => {
    if not @is_about(dates) { return none }
    if @gives_up_all(dates)
        or dates.earlier.any(it => @exceptions.has(it.id) and dates.lies_within(it.dates())) {
      return "Makes an exception for {dates.name()}."
    }

    // An answer can have thousands of ranges, so other dates' are set aside before the days are
    // tried.
    own = Answer {
      exceptions: copy @exceptions,
      ranges: @ranges.filter(it => it.dates_id == dates.id),
    }

    days = terms.span()
      .stretches(day => dates.covers(day) and terms.allows(day) and own.gives_up(dates, day))

    if days.is_empty() { none } else { some("Gives up {dates.with_reason(list_label(days))}.") }
  })
}

// `answers` is by neighbor id. One stays when its neighbor is taken off the plan, so that putting
// them back doesn't forget a no.
pub data Job {
  id: Text,
  plan: Plan,
  answers: Map<Text, Answer> = Map(),
  status: Status = :planning,
}

pub fn Job.answer_of(self, neighbor_id: Str) -> Answer { @answers.get(neighbor_id) else Answer {} }

// Someone who has been taken off the job doesn't count.
pub fn Job.has_any_consent(self) -> Bool {
  @plan.neighbor_ids.any(id => @answer_of(id).gives_consent())
}

// Does nothing unless the job is booked.
pub fn Job.contest(edit self, objection: Objection) {
  claim @status.booked_run() == (old @status).booked_run()
  claim @status.is_contested() == (old @status is :booked(_))

  if edit @status is :booked(booking) and not booking.objections.has(objection) {
    booking.objections.push(objection)
  }
}

pub fn Job.change_answer(edit self, neighbor_id: Str, answer: Answer, cause: Cause) {
  claim @answer_of(neighbor_id) == answer

  @answers[neighbor_id] = answer
  @contest(Objection { neighbor_id, cause })
}

pub fn Job.ask_everyone_again(edit self) {
  claim every id: Text { @answers.get(id) == (old @answers).get(id)?.lapsed() }

  for _, edit answer in @answers { answer = answer.lapsed() }
}

// Whoever is about to be put back on the job couldn't take anything back while they were off it.
fn Job.ask_returners_again(edit self, neighbor_ids: [Text]) {
  claim identical(self, Job { ..old self, answers: @answers })
  claim if neighbor_ids == @plan.neighbor_ids { @answers == old @answers }
  claim every id: Text {
    if neighbor_ids.has(id) and not @plan.neighbor_ids.has(id) {
      @answers.get(id) == (old @answers).get(id)?.lapsed()
    } else {
      @answers.get(id) == (old @answers).get(id)
    }
  }

  for id, edit answer in @answers {
    if neighbor_ids.has(id) and not @plan.neighbor_ids.has(id) { answer = answer.lapsed() }
  }
}

pub fn Job.set_plan(edit self, take plan: Plan, rewording: Rewording?) {
  claim identical(@plan, old plan) and @status.is_open() == (old @status).is_open()

  // Nobody's yes or exception is carried over to more than they gave it for.
  claim if rewording is some(:changed_work) or (old plan).terms.asks_more_than((old @plan).terms) {
    every _, answer in @answers { not answer.gives_consent() }
  }

  is_changed_work = rewording is some(:changed_work)
  if is_changed_work or plan.terms.asks_more_than(@plan.terms) { @ask_everyone_again() }
  @ask_returners_again(plan.neighbor_ids)
  if is_changed_work {
    @contest(Objection { neighbor_id: none, cause: :work_changed })
  }

  @plan = plan
}
