// The rules in SPEC.md and NOTES.md as a plain model, which series.tests compares with the server.
// Like plain.tests, it uses the app's records but none of its functions.
import time { Date }
import ../share/period { Period }
import ../share/status { Booking, Objection, Status }
import ../share/terms { Terms }
import ./avoided { Avoided, Version }
import ./job { Answer, Job, Plan, Rewording }
import ./plain
import ./ranges { Range }
import ./roles { Role }

pub data Model {
  today: Date,
  names: Map<Text, Text>,  // by neighbor id
  moved_away: List<Text> = [],
  dates: Map<Text, List<Avoided>> = Map(),  // by neighbor id
  jobs: List<Job> = [],
}

pub type Decision = book(Date) | keep | release | finish | cancel | reopen

// A job is named by its place in `Model.jobs`.
pub type Step =
  | set_up(Plan)
  | change_plan(job: Int, plan: Plan, rewording: Rewording?)
  | decide(job: Int, decision: Decision)
  | answer(job: Int, neighbor: Text, answer: Answer)
  | add_dates(neighbor: Text, dates: Avoided)
  | edit_dates(neighbor: Text, dates: Avoided)
  | remove_dates(neighbor: Text, id: Text)
  | set_left(neighbor: Text, has_left: Bool)

pub fn said(job: Job, neighbor: Str) -> Answer { job.answers.get(neighbor) else Answer {} }
pub fn Model.dates_of(self, neighbor: Str) -> List<Avoided> { @dates.get(neighbor) else [] }

pub fn Model.find_dates(self, neighbor: Str, id: Str) -> Avoided? {
  @dates_of(neighbor).first_where(it => it.id == id)
}

pub fn Model.in_the_way(self, job: Job, run: [Date]) -> List<Text> {
  job.plan.neighbor_ids.filter(id => plain.is_in_the_way(job, said(job, id), @dates_of(id), run))
}

// Every run that fits the terms and hasn't begun before today.
pub fn Model.runs_left(self, terms: Terms) -> List<List<Date>> {
  last = terms.windows.map(window => window.last).max() else never
  @today.through(last).filter_map(start => plain.run_from(terms, start))
}

// Takes the step if it's allowed, and returns whether it was. `screen` is how things stood when the
// person last looked. A new job, new dates or the new days of edited ones get the id `new_id`.
pub fn Model.take_step(edit self, role: Role, screen: Model, step: Step, new_id: Str) -> Bool {
  is_for_manager = step is :set_up(_) | :change_plan(_, _, _) | :decide(_, _)
  if role is :crew or (role is :liaison and is_for_manager) { return false }
  match step {
    :set_up(plan) => {
      if not @could_be_done(plan.terms) or not @may_affect(plan.neighbor_ids, []) { return false }
      @jobs.push(Job { id: new_id, plan })
    }
    :change_plan(at, plan, rewording) =>
      @jobs[at] = @replanned(@jobs[at], screen.jobs[at], plan, rewording) else return false
    :decide(at, decision) => {
      @jobs[at].status = @decided(@jobs[at], screen.jobs[at], decision) else return false
      if decision is :reopen {
        for id in @jobs[at].answers.keys() { ask_again(edit @jobs[at], id) }
      }
    }
    :answer(at, id, answer) => @jobs[at] = @answered(screen, at, id, answer) else return false
    :add_dates(id, dates) => {
      if not @may_avoid(dates) { return false }
      @add_dates(id, Avoided { ..dates, id: new_id })
    }
    :edit_dates(id, dates) => {
      saved = @find_dates(id, dates.id) else return false
      if not screen.shows(id, saved) or not @may_avoid(dates) { return false }
      @edit_dates(id, saved, dates, new_id)
    }
    :remove_dates(id, dates_id) => {
      if @find_dates(id, dates_id) is some(saved) and not screen.shows(id, saved) { return false }
      @dates[id] = @dates_of(id).filter(it => it.id != dates_id)
    }
    :set_left(id, has_left) => {
      if has_left and not @moved_away.has(id) { @move_away(id) }
      @moved_away.retain(other => other != id)
      if has_left { @moved_away.push(id) }
    }
  }

  true
}

fn Model.may_avoid(self, dates: Avoided) -> Bool {
  match dates.repeat {
    :once => dates.days.last >= @today
    :weekly => dates.days.last < plain.later(dates.days.first, 6)
    :yearly => dates.days.last < plain.later(dates.days.first, 365)
  }
}

fn Model.shows(self, neighbor: Str, dates: Avoided) -> Bool {
  @find_dates(neighbor, dates.id) is some(seen)
    and (seen.days, seen.repeat, seen.reason) == (dates.days, dates.repeat, dates.reason)
}

// Whether the days or the repeat of these dates have been edited since the screen showed them.
pub fn Model.has_edited_days(self, screen: Model, neighbor: Str, id: Str) -> Bool {
  @find_dates(neighbor, id) is some(now)
    and screen.find_dates(neighbor, id) is some(seen)
    and now.earlier.size > seen.earlier.size
}

fn Model.could_be_done(self, terms: Terms) -> Bool { not @runs_left(terms).is_empty() }

fn Model.may_affect(self, ids: [Text], already: [Text]) -> Bool {
  not ids.is_empty()
    and ids.all(id => ids.count(other => other == id) == 1)
    and ids.all(id => already.has(id) or not @moved_away.has(id))
}

fn Model.replanned(self, job: Job, seen: Job, plan: Plan, rewording: Rewording?) -> Job? {
  if job.status is :done(_) | :canceled or seen.plan != job.plan { return none }
  (was, now) = (job.plan.terms, plan.terms)
  if job.status is :booked(_) and (now != was or plan.neighbor_ids != job.plan.neighbor_ids) {
    return none
  }

  if now != was and not @could_be_done(now) { return none }
  if not @may_affect(plan.neighbor_ids, job.plan.neighbor_ids) { return none }

  named = now.windows.flat_map(window => window.first.through(window.last))
  has_new_date =
    named.any(date => plain.is_possible(now, date) and not plain.is_possible(was, date))
  asks_more =
    has_new_date or now.length > was.length or (now.kind, now.place) != (was.kind, was.place)
  var changed = Job { ..job, plan }
  var is_changed_work = false
  if not asks_more and (plan.title, plan.description) != (job.plan.title, job.plan.description) {
    answers = job.plan.neighbor_ids.map(id => said(job, id))
    must_choose = answers.any(it => it.stance is :agreed or it.exceptions.size + it.ranges.size > 0)
    if must_choose and rewording is none { return none }
    is_changed_work = rewording is some(:changed_work)
  }

  if asks_more or is_changed_work {
    for id in job.answers.keys() { ask_again(edit changed, id) }
  }

  for id in plan.neighbor_ids {
    if not job.plan.neighbor_ids.has(id) { ask_again(edit changed, id) }
  }

  if is_changed_work {
    object(edit changed, Objection { neighbor_id: none, cause: :work_changed })
  }

  changed
}

fn ask_again(edit job: Job, id: Str) {
  Answer { stance, conditions, .. } = said(job, id)
  job.answers[id] = Answer {
    stance: if stance is :agreed { :ask_again } else { stance },
    conditions,
  }
}

fn Model.decided(self, job: Job, seen: Job, decision: Decision) -> Status? {
  if seen.plan != job.plan or seen.status != job.status { return none }
  if job.plan.neighbor_ids.any(id => said(seen, id) != said(job, id)) { return none }
  match (decision, job.status) {
    (:book(start), :planning | :booked(_)) if start >= @today =>
      @firm_booking(job, try plain.run_from(job.plan.terms, start))
    (:keep, :booked(booking)) => @firm_booking(job, booking.run.first.through(booking.run.last))
    (:release, :booked(_)) | (:reopen, :canceled) => Status.planning
    (:finish, :booked(booking)) if booking.run.last < @today => Status.done(booking.run)
    (:finish, :booked(booking)) if booking.run.first <= @today and booking.objections.is_empty() =>
      Status.done(booking.run)
    (:cancel, :planning | :booked(_)) => Status.canceled
    else => none
  }
}

fn Model.firm_booking(self, job: Job, run: [Date]) -> Status? {
  if not @in_the_way(job, run).is_empty() { return none }
  Status.booked(Booking { run: Period { first: run[0], last: run[run.size - 1] } })
}

fn Model.answered(self, screen: Model, at: Int, id: Str, given: Answer) -> Job? {
  (job, seen) = (@jobs[at], screen.jobs[at])
  if job.status is :done(_) | :canceled or not job.plan.neighbor_ids.has(id) { return none }
  if said(seen, id) != said(job, id) { return none }

  // All of the plan is put to a neighbor, apart from who else is affected.
  if seen.plan != (Plan { ..job.plan, neighbor_ids: seen.plan.neighbor_ids }) { return none }
  var answer = Answer { ..given, exceptions: [] }
  for known in (
    said(job, id).exceptions + @dates_of(id).flat_map(plain.versions).map(it => it.id)
  ).sorted() {
    if given.exceptions.has(known) and not answer.exceptions.has(known) {
      answer.exceptions.push(known)
    }
  }

  (saved, terms) = (said(job, id), job.plan.terms)
  partly = @dates_of(id).filter(dates => not answer.exceptions.has(dates.version_id else dates.id))
  for range in given.ranges {
    is_new = not saved.ranges.has(range) and partly.any(dates => dates.id == range.dates_id)
    if is_new and written_out(terms, Answer { ranges: [range] }, partly).is_empty() { return none }
    if is_new and @has_edited_days(screen, id, range.dates_id) { return none }
  }

  answer.ranges = written_out(terms, given, partly)

  // Ranges can also have days that an edit has taken out of their dates, and could put back.
  takes_one_back = @dates_of(id).any(dates => {
    named = terms.windows.flat_map(window => window.first.through(window.last))
    named.any(
      date => plain.is_possible(terms, date)
        and not plain.is_taken(dates, date)
        and plain.names(saved, dates, date)
        and not plain.names(given, dates, date)
    )
  })

  if answer == (Answer { ..saved, ranges: written_out(terms, saved, partly) })
      and not takes_one_back {
    return job
  }

  var changed = copy job
  changed.answers[id] = answer
  object(edit changed, Objection { neighbor_id: id, cause: :answer_changed })
  changed
}

// The days that the answer's ranges give up, each joined to any that comes just before it.
fn written_out(terms: Terms, answer: Answer, all: [Avoided]) -> List<Range> {
  named = terms.windows.flat_map(window => window.first.through(window.last))
  var found = List<Range>()
  for dates in all {
    for date in Set.of(named).into_list().sorted() {
      if not plain.is_in_range(terms, answer, dates, date) { continue }
      var first = date
      if found.last() is some(latest)
          and (latest.dates_id, plain.later(latest.days.last, 1)) == (dates.id, date) {
        first = latest.days.first
        _ = found.pop()
      }

      found.push(Range { dates_id: dates.id, days: Period { first, last: date } })
    }
  }

  found
}

fn Model.add_dates(edit self, id: Str, dates: Avoided) {
  @dates[id] = @dates_of(id) + [dates]
  for edit job in @jobs {
    :booked(booking) = copy job.status else continue
    days = booking.run.first.through(booking.run.last)
    if job.plan.neighbor_ids.has(id)
        and days.any(date => plain.avoids(job, Answer {}, [dates], date)) {
      object(edit job, Objection { neighbor_id: id, cause: :dates_added })
    }
  }
}

fn Model.edit_dates(edit self, id: Str, was: Avoided, entered: Avoided, new_id: Str) {
  var now = Avoided { ..was, days: entered.days, repeat: entered.repeat, reason: entered.reason }
  if (now.days, now.repeat) != (was.days, was.repeat) {
    now.earlier.push(Version { id: was.version_id else was.id, days: was.days, repeat: was.repeat })
    now.version_id = Text(new_id)
  }

  @dates[id] = @dates_of(id).map(it => if it.id == was.id { now } else { it })
  for edit job in @jobs {
    :booked(booking) = copy job.status else continue
    (days, answer) = (booking.run.first.through(booking.run.last), said(job, id))
    if job.plan.neighbor_ids.has(id)
        and days.any(
          date => plain.avoids(job, answer, [now], date) and not plain.is_taken(was, date)
        ) {
      object(edit job, Objection { neighbor_id: id, cause: :dates_changed })
    }
  }
}

fn Model.move_away(edit self, id: Str) {
  for edit job in @jobs {
    if job.status is :done(_) | :canceled or not job.plan.neighbor_ids.has(id) { continue }
    before = said(job, id)
    ask_again(edit job, id)
    if said(job, id) != before {
      object(edit job, Objection { neighbor_id: id, cause: :moved_away })
    }
  }
}

fn object(edit job: Job, objection: Objection) {
  if edit job.status is :booked(booking) and not booking.objections.has(objection) {
    booking.objections.push(objection)
  }
}
