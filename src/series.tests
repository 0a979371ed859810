// A manager, a liaison and one of the crew take a long series of drawn steps, some from screens
// that are out of date, while days pass and the server crashes. After each, it has to agree with
// model.tests, on every screen that screens.tests looks at.
import calls { Edit, Seen }
import random
import server/scenarios { Reply, TestClient, kill, move_clock, start }
import ../share/period { on }
import ./answers
import ./avoided { Avoided }
import ./booking
import ./dates { Details, NewDates }
import ./draws { one_in }
import ./job { Job, Plan }
import ./jobs { Proposal }
import ./main { play }
import ./model { Decision, Model, Step, said }
import ./neighbors
import ./overview
import ./plain
import ./planning
import ./roles { Role }
import ./screens { standing_of }
import ./helpers/office { add_neighbor }
import ./helpers/users { invited, signed_in }

test "the server agrees with a plain model over a drawn series of steps" (seed: u32)
    with scenarios {
  set_time_limit(5m)
  play(() => { _ = take_steps(seed, 60) })
}

test "a long series tries every kind of step, and has each both allowed and refused"
    with scenarios {
  set_time_limit(5m)
  play(() => {
    tried = take_steps(1, 800)
    for kind in [
      "set up", "change plan", "book", "keep", "release", "finish", "cancel", "reopen", "answer",
      "give up days", "add dates", "edit dates", "contest by an edit", "remove dates", "set left",
    ] {
      expect tried.has((kind, true)) and tried.has((kind, false))
    }

    expect tried.has(("give up days of edited dates", false))
  })
}

// Returns each kind of step that was tried, and whether it was allowed.
fn take_steps(seed: u32, count: Int) -> Set<(Text, Bool)> {
  (manager, (lena, _), (crew, _)) =
    (signed_in("admin"), invited("lena", :liaison), invited("cy", :crew))
  names = Map.of(["Tom", "Morag", "Priya"], name => (add_neighbor(lena, name), Text(name)))
  var rng = random.new(seed), tried = Set<(Text, Bool)>()
  var model = Model { today: on("03-01"), names }
  var old_screen = copy model, late_answer: Step? = none
  for _ in 0..count {
    // Nobody stays signed in for more than 30 days.
    if one_in(edit rng, 20) and model.today < on("03-28") {
      move_clock(24h)
      model.today = plain.later(model.today, 1)
    }

    if one_in(edit rng, 40) {
      kill()
      start([])
    }

    if late_answer is none and one_in(edit rng, 10) { old_screen = model }
    screen = if late_answer is not none or one_in(edit rng, 6) {
      copy old_screen
    } else {
      copy model
    }

    step = late_answer.take() else draws.step(edit rng, screen)

    // An answer is often being entered as its neighbor's dates are edited.
    if step is :edit_dates(id, _) and one_in(edit rng, 2) {
      (old_screen, late_answer) = (model, draws.answer_from(edit rng, model, id))
    }

    var kind = kind_of(step)
    (role, client) = match rng.below(12) {
      0 | 1 => (Role.crew, crew)
      2 | 3 => (Role.liaison, lena)
      else => (Role.manager, manager)
    }

    if step is :answer(_, id, answer)
        and answer.ranges.any(range => model.has_edited_days(screen, id, range.dates_id)) {
      kind = "give up days of edited dates"
    }

    (reply, jobs_before) = (send(client, screen, step), copy model.jobs)
    is_allowed = model.take_step(role, screen, step, new_id(lena, step, reply))
    expect reply.status() / 100 == (if is_allowed { 2 } else { 4 })
    _ = tried.add((kind, is_allowed))
    if step is :edit_dates(_, _) and is_allowed {
      _ = tried.add(("contest by an edit", model.jobs != jobs_before))
    }

    screens.compare_all(lena, crew, model)
  }

  tried
}

// Makes the call that a page would, if it showed `screen`.
fn send(client: TestClient, screen: Model, step: Step) -> Reply {
  match step {
    :set_up(plan) => client.post_call(Server.planning.create(plan))
    :change_plan(at, plan, rewording) => {
      job = screen.jobs[at]
      client.post_call(Server.planning.update(job.id, Edit.of(job.plan, plan), rewording))
    }
    :decide(at, decision) => client.post_call(deciding(screen.jobs[at], decision))
    :answer(at, id, answer) => {
      job = screen.jobs[at]
      change = Edit.of(said(job, id), answer)
      Plan { title, description, terms, .. } = job.plan
      seen = Seen.of(Proposal { title, description, terms })
      versions = screen.dates_of(id).map(dates => dates.version_id else dates.id)
      client.post_call(Server.answers.record(job.id, id, seen, change, versions))
    }
    :add_dates(id, Avoided { days, repeat, only_for, .. }) => {
      client.post_call(Server.dates.add(id, NewDates {
        first: days.first,
        last: days.last,
        repeat,
        only_for,
      }))
    }
    :edit_dates(id, dates) => {
      change = Edit.of(form_for(screen.find_dates(id, dates.id) else never), form_for(dates))
      client.post_call(Server.dates.update(id, dates.id, change))
    }
    :remove_dates(id, dates_id) => {
      seen = Seen.of(form_for(screen.find_dates(id, dates_id) else never))
      client.post_call(Server.dates.remove(id, dates_id, seen))
    }
    :set_left(id, has_left) => client.post_call(Server.neighbors.set_left(id, has_left))
  }
}

fn form_for(dates: Avoided) -> Details {
  (first, last) = (dates.days.first, dates.days.last)
  Details {
    first,
    last: if first < last { last } else { none },
    repeat: dates.repeat,
    reason: dates.reason,
  }
}

fn deciding(job: Job, decision: Decision) -> calls.ExportCall<()> {
  seen = Seen.of(standing_of(job))
  match decision {
    :book(first_day) => Server.booking.book(seen, first_day)
    :keep => Server.booking.keep(seen)
    :release => Server.booking.release(seen)
    :finish => Server.booking.finish(seen)
    :cancel => Server.booking.cancel(seen)
    :reopen => Server.booking.reopen(seen)
  }
}

// The id that the server has just given out, if it has. Later ids sort after earlier ones.
fn new_id(office: TestClient, step: Step, reply: Reply) -> Text {
  if reply.status() >= 300 { return "" }
  ids = match step {
    :set_up(_) => office.send(Server.overview.all()).map(it => it.id)
    :add_dates(id, _) => office.send(Server.dates.diary(id)).listed.map(it => it.id)
    :edit_dates(id, _) => office.send(Server.dates.diary(id)).listed.map(it => it.version)
    else => []
  }

  ids.max() else ""
}

fn kind_of(step: Step) -> Text {
  match step {
    :set_up(_) => "set up"
    :change_plan(_, _, _) => "change plan"
    :decide(_, :book(_)) => "book"
    :decide(_, decision) => "{decision}"
    :answer(_, _, answer) => if answer.ranges.is_empty() { "answer" } else { "give up days" }
    :add_dates(_, _) => "add dates"
    :edit_dates(_, _) => "edit dates"
    :remove_dates(_, _) => "remove dates"
    :set_left(_, _) => "set left"
  }
}
