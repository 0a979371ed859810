// Compares what each screen is sent with what model.tests says, for series.tests.
import time { Date }
import server/scenarios { TestClient }
import ../share/period { Period }
import ./asking { Need }
import ./asks { Ask }
import ./calendar { Firmness }
import ./chart { Bar, Outlook }
import ./good_days { GoodDays, Stretch }
import ./job { Job }
import ./jobs { Standing }
import ./model { Model, said }
import ./overview
import ./plain

// A run that hasn't begun before today, and who is in its way.
data Run { days: List<Date>, in_the_way: List<Text> }

fn runs_of(model: Model, job: Job) -> List<Run> {
  model.runs_left(job.plan.terms).map(days => Run { days, in_the_way: model.in_the_way(job, days) })
}

fn days_of(period: Period) -> List<Date> { period.first.through(period.last) }

pub fn standing_of(job: Job) -> Standing {
  answers = job.plan.neighbor_ids.map(id => said(job, id))
  Standing { id: job.id, plan: job.plan, status: job.status, answers }
}

pub fn compare_all(office: TestClient, crew: TestClient, model: Model) {
  summaries = office.send(Server.overview.all())
  expect summaries.size == model.jobs.size
  for job in model.jobs {
    compare_page(office, model, job)
    summary = summaries.first_where(it => it.id == job.id) else panic("the job isn't listed")
    expect summary.voices.map(it => it.stance) == standing_of(job).answers.map(it => it.stance)
    if job.status is :done(_) | :canceled { continue }

    (runs, found) = (runs_of(model, job), office.send(Server.good_days.of_job(job.id)))
    compare_lists(model, job, runs, found)
    compare_chart(office, model, job, runs)
    if job.status is :planning {
      expect summary.found == found and summary.is_overdue == runs.is_empty()
    }
  }

  compare_asking(office, model)
  compare_calendar(office, crew, model)
}

fn compare_page(office: TestClient, model: Model, job: Job) {
  page = office.send(Server.jobs.one(job.id))
  expect page.today == model.today and page.standing == standing_of(job)
  expect (page.plan, page.status) == (job.plan, job.status)
  expect page.affected.map(it => (it.id, it.answer))
    == job.plan.neighbor_ids.map(id => (id, said(job, id)))
  for affected in page.affected {
    current = model.dates_of(affected.id)
      .filter(it => it.repeat is not :once or it.days.last >= model.today)
    for_this_job = current.filter(it => (it.only_for else job.id) == job.id)
    expect affected.dates.map(it => it.id).sorted() == for_this_job.map(it => it.id).sorted()
    for listed in affected.dates {
      (form, dates) = (listed.details, model.find_dates(affected.id, listed.id) else never)
      expect (form.first, form.last else form.first) == (dates.days.first, dates.days.last)
      expect (form.repeat, form.reason) == (dates.repeat, dates.reason)
    }
  }

  if job.status is :booked(booking) {
    in_the_way = model.in_the_way(job, days_of(booking.run))
    expect page.objectors.map(it => (it.neighbor_id, it.name))
      == in_the_way.map(id => (id, model.names[id]))
    expect page.objectors.all(it => not it.reasons.is_empty())
    for it in page.objectors {
      compare_ask(model, job, it.neighbor_id, [days_of(booking.run)], it.ask)
    }

    used = job.plan.neighbor_ids.map(id => {
      (answer, all) = (said(job, id), model.dates_of(id))
      (
        model.names[id],
        days_of(booking.run).filter(date => plain.has_given_up(job, answer, all, date)),
      )
    })

    expect page.thanks.map(it => (it.name, it.days.flat_map(days_of)))
      == used.filter(it => not it.1.is_empty())
    expect in_the_way.is_empty() or not booking.objections.is_empty()
  }
}

fn starts_in(stretch: Stretch, job: Job) -> List<Date> {
  starts = stretch.days.first.through(plain.later(stretch.days.last, 1 - job.plan.terms.length))
  expect stretch.run_count == starts.size
  starts
}

// Each run is listed once, in order.
fn compare_lists(model: Model, job: Job, runs: [Run], found: GoodDays) {
  expect found.clear.flat_map(stretch => starts_in(stretch, job))
    == runs.filter(run => run.in_the_way.is_empty()).map(run => run.days[0])
  expect found.near_misses.flat_map(
    miss => starts_in(miss.stretch, job).map(start => (start, miss.neighbor_id))
  ) == runs.filter(run => run.in_the_way.size == 1).map(run => (run.days[0], run.in_the_way[0]))
  expect found.near_misses.all(
    it => it.name == model.names[it.neighbor_id] and not it.reasons.is_empty()
  )
  for miss in found.near_misses {
    own = runs.filter(run => starts_in(miss.stretch, job).has(run.days[0])).map(run => run.days)
    compare_ask(model, job, miss.neighbor_id, own, miss.ask)
  }
}

// The ask has to be the smallest among these runs, which are in order.
fn compare_ask(model: Model, job: Job, id: Str, runs: [List<Date>], ask: Ask) {
  (answer, all) = (said(job, id), model.dates_of(id))
  counts = runs.map(run => run.count(date => plain.avoids(job, answer, all, date)))
  best = counts.find(counts.min() else never) else never
  expect days_of(ask.run) == runs[best] and ask.day_count == counts[best]
  expect ask.needs_yes == (answer.stance is not :agreed)

  needed = runs[best].flat_map(date => {
    plain.dates_on(job, answer, all, date, is_given_up: false).map(dates => (dates.id, date))
  })

  asked = ask.ranges.flat_map(range => days_of(range.days).map(date => (range.dates_id, date)))
  expect asked.sorted() == needed.sorted()
}

fn compare_chart(office: TestClient, model: Model, job: Job, runs: [Run]) {
  chart = office.send(Server.chart.of_job(job.id))
  shown = chart.columns.map(column => column.date)
  expect shown == days_of(chart.days) and runs.all(run => run.days.all(date => shown.has(date)))
  for column in chart.columns {
    around = runs.filter(run => run.days.has(column.date))
    fewest = around.map(run => run.in_the_way.size).min() else 2
    is_possible = column.date >= model.today and plain.is_possible(job.plan.terms, column.date)
    expected: Outlook = match fewest {
      0 => :clear
      1 => :one_away
      _ if is_possible => :blocked
      else => :impossible
    }

    expect column.outlook == expected
    expect fewest > 1
      or around.any(run => run.days[0] == column.start and run.in_the_way.size == fewest)
  }

  expect chart.rows.map(row => row.id) == job.plan.neighbor_ids
  for row in chart.rows {
    (answer, all) = (said(job, row.id), model.dates_of(row.id))
    expect row.name == model.names[row.id] and row.stance == answer.stance
    expect days_under(row.avoided) == shown.filter(date => plain.avoids(job, answer, all, date))
    expect days_under(row.given_up)
      == shown.filter(date => plain.has_given_up(job, answer, all, date))
  }
}

fn days_under(bars: [Bar]) -> List<Date> { bars.flat_map(bar => days_of(bar.days)) }

fn need_of(model: Model, job: Job, id: Text) -> Need? {
  if job.status is :booked(booking) {
    return if model.in_the_way(job, days_of(booking.run)).has(id) {
      some(:contests_booking)
    } else {
      none
    }
  }

  runs = if job.status is :planning { runs_of(model, job) } else { [] }
  if runs.is_empty() or runs.any(run => run.in_the_way.is_empty()) { return none }
  if runs.any(run => run.in_the_way == [id]) { return some(:holds_up_job) }
  if said(job, id).stance is :agreed | :declined { none } else { some(:has_not_answered) }
}

fn compare_asking(office: TestClient, model: Model) {
  var expected = List<(Int, Text, Text)>()
  for job in model.jobs {
    for id in job.plan.neighbor_ids {
      if need_of(model, job, id) is some(need) {
        expected.push((Int(need), model.names[id], job.id))
      }
    }
  }

  calls = office.send(Server.asking.calls())
  listed =
    calls.map(call => call.questions.map(it => (Int(it.need), Text(call.contact.name), it.job_id)))
  expect listed.flat_map(questions => questions).sorted() == expected.sorted()

  for call in calls {
    for question in call.questions {
      expect (question.ask is none) == (question.need is :has_not_answered)
      ask = question.ask else continue
      job = model.jobs.first_where(it => it.id == question.job_id) else never
      runs: List<List<Date>> = match job.status {
        :booked(booking) => [days_of(booking.run)]
        else => runs_of(model, job).filter(run => run.in_the_way == [call.id]).map(run => run.days)
      }

      compare_ask(model, job, call.id, runs, ask)
    }
  }

  // Each neighbor has one card, and the most urgent come first.
  expect Set.of(calls.map(call => call.id)).size == calls.size
  expect listed == listed.map(questions => questions.sorted()).sorted()
}

fn compare_calendar(office: TestClient, crew: TestClient, model: Model) {
  var expected = List<(Text, Period, Firmness)>()
  for job in model.jobs {
    match job.status {
      :booked(booking) if booking.objections.is_empty() =>
        expected.push((job.id, booking.run, :booked))
      :booked(booking) => expected.push((job.id, booking.run, :contested))
      :done(run) => expected.push((job.id, run, :done))
      else => {}
    }
  }

  expected.sort_by(it => it.1.first)
  page = crew.send(Server.calendar.month_page(none))
  expect page.work.map(it => (it.id, it.run, it.firmness))
    == expected.filter(it => it.1.first.month == model.today.month)
  expect page.upcoming.map(it => (it.id, it.run, it.firmness))
    == expected.filter(it => it.1.last >= model.today and it.2 is not :done)
  expect office.send(Server.overview.contested_count()) == expected.count(it => it.2 is :contested)
}
