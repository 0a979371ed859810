// Draws the steps for series.tests. Most make sense as things stand, since steps that were drawn
// blindly would hardly ever get a job booked.
import random { Rng }
import ../share/period { Period }
import ../share/stance { Stance }
import ../share/terms { Terms, Windows }
import ./avoided { Avoided, Repeat }
import ./job { Answer, Job, Plan, Rewording }
import ./model { Decision, Model, Step }
import ./plain
import ./ranges { Range }

const max_live_jobs = 3

pub fn one_in(edit rng: Rng, count: Int) -> Bool { rng.below(count) == 0 }
pub fn pick<T: Copy + Owned>(edit rng: Rng, choices: [T]) -> T { choices[rng.below(choices.size)] }

pub fn step(edit rng: Rng, screen: Model) -> Step {
  var live = List<Int>()
  for at, job in screen.jobs {
    if job.status is not :done(_) { live.push(at) }
  }

  if live.is_empty() or (live.size < max_live_jobs and one_in(edit rng, 8)) {
    return :set_up(Plan {
      title: "Job {screen.jobs.size}",
      terms: terms(edit rng, screen),
      neighbor_ids: neighbor_ids(edit rng, screen),
    })
  }

  at = if one_in(edit rng, 10) { rng.below(screen.jobs.size) } else { pick(edit rng, live) }
  job = screen.jobs[at]

  // A clear run seldom lasts, so the manager is quick to take one.
  if job.status is :planning
      and screen.runs_left(job.plan.terms).any(run => screen.in_the_way(job, run).is_empty())
      and one_in(edit rng, 2) {
    return :decide(at, decision(edit rng, screen, job))
  }

  id = neighbor(edit rng, screen, job)
  avoided = screen.dates_of(id)
  match rng.below(24) {
    0..=6 => :answer(at, id, answer(edit rng, job, model.said(job, id), avoided))
    7..=12 => :decide(at, decision(edit rng, screen, job))
    13..=15 => :change_plan(at, changed_plan(edit rng, screen, job.plan), rewording(edit rng))
    16 => :set_left(id, one_in(edit rng, 3))
    17..=20 if not avoided.is_empty() =>
      :edit_dates(id, edited_dates(edit rng, screen, job, pick(edit rng, avoided)))
    _ if rng.below(4) < avoided.size => :remove_dates(id, pick(edit rng, avoided).id)
    else => :add_dates(id, dates(edit rng, screen))
  }
}

// An answer of this neighbor's, if they're on an open job.
pub fn answer_from(edit rng: Rng, screen: Model, id: Str) -> Step? {
  at = try screen.jobs.find_last_where(
    job => job.status is :planning | :booked(_) and job.plan.neighbor_ids.has(id)
  )
  job = screen.jobs[at]
  Step.answer(at, id, answer(edit rng, job, model.said(job, id), screen.dates_of(id)))
}

// It's likeliest to be one of the job's who hasn't agreed yet.
fn neighbor(edit rng: Rng, screen: Model, job: Job) -> Text {
  if one_in(edit rng, 8) { return pick(edit rng, screen.names.keys()) }
  waiting = job.plan.neighbor_ids.filter(id => model.said(job, id).stance is not :agreed)
  if waiting.is_empty() or one_in(edit rng, 4) {
    pick(edit rng, job.plan.neighbor_ids)
  } else {
    pick(edit rng, waiting)
  }
}

// A form keeps the saved exceptions, even for dates that have gone. A direct call can send any.
fn answer(edit rng: Rng, job: Job, saved: Answer, avoided: [Avoided]) -> Answer {
  var exceptions = List<Text>()
  if one_in(edit rng, 3) { exceptions.extend(saved.exceptions) }
  if one_in(edit rng, 8) { exceptions.push("made up") }
  for dates in reverse avoided {
    if one_in(edit rng, 3) { exceptions.push(dates.version_id else dates.id) }
    if one_in(edit rng, 8) { exceptions.push(pick(edit rng, plain.versions(dates)).id) }
  }

  Answer {
    stance: if one_in(edit rng, 4) { pick(edit rng, Stance.all) } else { :agreed },
    conditions: if one_in(edit rng, 4) { "Not before ten" } else { "" },
    exceptions,
    ranges: given_ranges(edit rng, job.plan.terms, saved, avoided),
  }
}

// Most are around a day that can be given up. They may overlap, and come in any order.
fn given_ranges(edit rng: Rng, terms: Terms, saved: Answer, avoided: [Avoided]) -> List<Range> {
  var given = if one_in(edit rng, 3) { List<Range>() } else { copy saved.ranges }
  if one_in(edit rng, 12) {
    given.push(Range { dates_id: "made up", days: terms.windows[0] })
  }

  named = terms.windows.flat_map(window => window.first.through(window.last))
  for dates in avoided {
    useful = named.filter(date => plain.is_taken(dates, date) and plain.is_possible(terms, date))
    choices = if one_in(edit rng, 12) { named } else { useful }
    while not choices.is_empty() and one_in(edit rng, 2) {
      day = pick(edit rng, choices)
      days = Period { first: plain.later(day, -rng.below(2)), last: plain.later(day, rng.below(3)) }
      given.push(Range { dates_id: dates.id, days })
    }
  }

  rng.shuffle(edit given)
  given
}

fn decision(edit rng: Rng, screen: Model, job: Job) -> Decision {
  // Some are runs that would do, if only they hadn't begun.
  earlier = Model { ..screen, today: plain.later(screen.today, -rng.below(3)) }
  clear = earlier.runs_left(job.plan.terms).filter(run => screen.in_the_way(job, run).is_empty())
  start = if clear.is_empty() or one_in(edit rng, 4) {
    plain.later(screen.today, rng.below(12) - 2)
  } else {
    clear[rng.below(min(clear.size, 3))][0]
  }

  if one_in(edit rng, 5) {
    return pick<Decision>(edit rng, [:book(start), :keep, :release, :finish, :cancel, :reopen])
  }

  match job.status {
    :booked(_) => pick<Decision>(edit rng, [:keep, :keep, :keep, :book(start), :release, :finish])
    :canceled => :reopen
    else => :book(start)
  }
}

// It begins up to three days ago.
fn period(edit rng: Rng, screen: Model, max_length: Int) -> Period {
  first = plain.later(screen.today, rng.below(13) - 3)
  Period { first, last: plain.later(first, rng.below(max_length)) }
}

fn terms(edit rng: Rng, screen: Model) -> Terms {
  var windows = List<Period>()
  for _ in 0..=rng.below(3) { windows.push(period(edit rng, screen, 12)) }
  Terms {
    length: 1 + rng.below(4),
    windows: Windows.of(windows) else never,
    weekdays_only: one_in(edit rng, 3),
  }
}

fn neighbor_ids(edit rng: Rng, screen: Model) -> List<Text> {
  var ids = screen.names.keys()
  rng.shuffle(edit ids)
  ids.truncate(if one_in(edit rng, 10) { 0 } else { 1 + rng.below(ids.size) })
  if not ids.is_empty() and one_in(edit rng, 10) { ids.push(ids[0]) }
  ids
}

fn changed_plan(edit rng: Rng, screen: Model, take plan: Plan) -> Plan {
  // New words can come with any other change.
  if one_in(edit rng, 4) { plan.description = "Description {rng.below(3)}" }
  match rng.below(11) {
    0 | 1 => plan.title = "Title {rng.below(100)}"
    2 | 3 => plan.neighbor_ids = neighbor_ids(edit rng, screen)
    4 => plan.terms.length = 1 + rng.below(4)
    5 => plan.terms.weekdays_only = not plan.terms.weekdays_only
    6 => plan.terms.windows = [plan.terms.windows[0]]
    7 => plan.terms.place = "Ride {rng.below(2)}"
    8 => plan.terms.kind = if plan.terms.kind is :felling { :closure } else { :felling }
    9 => plan.terms = terms(edit rng, screen)
    else => plan.description = "Description {rng.below(3)}"
  }

  plan
}

// A direct call can send a choice that nobody asked for.
fn rewording(edit rng: Rng) -> Rewording? {
  if one_in(edit rng, 3) { none } else { pick(edit rng, Rewording.all) }
}

fn dates(edit rng: Rng, screen: Model) -> Avoided {
  repeat = pick(edit rng, Repeat.all)
  Period { first, last } = period(edit rng, screen, if repeat is :weekly { 2 } else { 5 })
  earlier = if repeat is :yearly { -365 * rng.below(3) } else { 0 }
  only_for: Text? = if one_in(edit rng, 4) { pick(edit rng, screen.jobs).id } else { none }
  days = Period { first: plain.later(first, earlier), last: plain.later(last, earlier) }
  Avoided { id: "", days, repeat, only_for }
}

// Most edits leave some of the days. Some bring back earlier ones, or reach into the booking.
fn edited_dates(edit rng: Rng, screen: Model, job: Job, take saved: Avoided) -> Avoided {
  if one_in(edit rng, 3) { saved.reason = "Reason {rng.below(2)}" }
  Period { first, last } = copy saved.days
  shift = rng.below(7) - 3
  match rng.below(8) {
    0 | 1 => saved.days = Period {
      first: plain.later(first, shift),
      last: plain.later(last, shift),
    }
    2 | 3 => saved.days = Period { first, last: plain.later(first, rng.below(9)) }
    4 => saved.repeat = pick(edit rng, Repeat.all)
    5 => {
      other = pick(edit rng, plain.versions(saved) + [dates(edit rng, screen)])
      (saved.days, saved.repeat) = (other.days, other.repeat)
    }
    6 if job.status.booked_run() is some(run) => saved.days = Period {
      first: min(first, run.first),
      last: run.first,
    }
    else => {}
  }

  saved
}
