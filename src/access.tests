import calls { Edit }
import server/access_test { Customer }
import server/scenarios { TestClient, anonymous }
import server/two_worlds
import ../share/period { on }
import ../share/terms { Kind }
import ./answers { Answer }
import ./booking
import ./calendar
import ./dates { Details, NewDates }
import ./good_days
import ./main { play }
import ./neighbors
import ./people
import ./planning
import ./state { Contact }
import ./helpers/forests { Forest, april_forest, booked_forest, range, small_forest }
import ./helpers/office {
  add_neighbor, answering, as_seen, avoid, book_from, change_plan, removing, say, thinning,
}
import ./helpers/users { disabling, invited, joined, signed_in }

// This fails if someone can use what's only for a higher role. It finds each export by itself.
test "each route keeps users apart" with scenarios {
  set_time_limit(5m)
  access_test.run(play, set_up_users, [
    :shared("/_calls/account/join"),
    :shared("/_calls/reset/*"),
    :shared("/_calls/calendar/*"),
  ])
}

// Each of the next tests plays a scene twice, changing only a secret, and fails if any route then
// sends an outsider something different.
test "only a manager can tell what a user's email address is" with scenarios {
  set_time_limit(5m)
  two_worlds.run(play, worlds => {
    (manager, (bo, _)) = (signed_in("admin"), invited("bo", :liaison))
    _ = worlds.secretly_either(
      owner: manager,
      outsiders: [bo, anonymous()],
      () => manager.post_call(Server.people.invite("Ann", "ann@example.com", :crew)),
      () => manager.post_call(Server.people.invite("Ann", "amy@example.com", :crew)),
    )
  })
}

test "the crew can't tell who is in the book" with scenarios {
  set_time_limit(5m)
  two_worlds.run(play, worlds => {
    (manager, (crew, _)) = (signed_in("admin"), invited("cy", :crew))
    _ = worlds.secretly(
      owner: manager,
      outsiders: [crew, anonymous()],
      () => manager.post_call(Server.neighbors.add(Contact { name: "Morag Reid" })),
    )
    look_at_calendar(crew)
  })
}

test "the crew can't tell which neighbor contests a booking, or why" with scenarios {
  set_time_limit(5m)
  two_worlds.run(play, worlds => {
    (Forest { lena, morag, tom, job, .. }, (crew, _)) = (booked_forest(), invited("cy", :crew))
    refusal = answering(lena, job, tom, Answer { stance: :declined, conditions: "Never again" })
    new_dates = Server.dates.add(morag, NewDates { first: on("04-14"), reason: "Hospital" })
    _ = worlds.secretly_either(
      owner: lena,
      outsiders: [crew, anonymous()],
      () => lena.post_call(refusal),
      () => lena.post_call(new_dates),
    )
    look_at_calendar(crew)
    try_to_edit(crew, lena, morag)
  })
}

test "the crew can't tell that a neighbor has set a condition, or has dates to avoid"
    with scenarios {
  set_time_limit(5m)
  two_worlds.run(play, worlds => {
    (Forest { lena, morag, job, .. }, (crew, _)) = (small_forest(), invited("cy", :crew))
    answer =
      answering(lena, job, morag, Answer { stance: :agreed, conditions: "Ring my solicitor" })
    new_dates = Server.dates.add(morag, NewDates { first: on("04-14"), reason: "Hospital" })
    _ = worlds.secretly(owner: lena, outsiders: [crew, anonymous()], () => {
      _ = lena.send(answer)
      lena.post_call(new_dates)
    })

    look_at_calendar(crew)
    try_to_edit(crew, lena, morag)
  })
}

test "the crew can't tell that a booking uses days that were given up" with scenarios {
  set_time_limit(5m)
  two_worlds.run(play, worlds => {
    (forest, (crew, _)) = (april_forest(), invited("cy", :crew))
    Forest { manager, morag, job, .. } = copy forest
    seen = as_seen(manager, job)
    given = range(forest, "Lambing", "04-28", "04-30")
    removal = removing(manager, morag, given.dates_id)
    giving = answering(manager, job, morag, Answer { stance: :agreed, ranges: [given] })
    _ = worlds.secretly_either(
      owner: manager,
      outsiders: [crew, anonymous()],
      () => manager.post_call(giving),
      () => manager.post_call(removal),
    )
    book_from(manager, job, "04-28")
    look_at_calendar(crew)
    try_to_edit(crew, manager, morag)
    for outsider in [crew, anonymous()] {
      _ = outsider.post_call(Server.booking.keep(seen))
      _ = outsider.post_call(Server.booking.release(seen))
      _ = outsider.post_call(Server.booking.finish(seen))
      _ = outsider.post_call(Server.booking.reopen(seen))
    }
  })
}

// two_worlds skips a query that it can't get to work, so by itself it would miss a refusal that
// names the secret.
fn look_at_calendar(crew: TestClient) {
  _ = crew.post_call(Server.calendar.month_page(on("04-01").year_month()))
}

// These are the neighbor's last dates to avoid, if they have any.
fn try_to_edit(crew: TestClient, office: TestClient, neighbor_id: Str) {
  (listed, guess) =
    (office.send(Server.dates.diary(neighbor_id)).listed, Details { first: on("04-14") })
  change = Edit.of(listed.last()?.details else guess, guess)
  for outsider in [crew, anonymous()] {
    _ = outsider.post_call(Server.dates.update(neighbor_id, listed.last()?.id else "none", change))
  }
}

// What a role may use comes after `except`, so that a route that's added later is refused too.
const closed_to_crew = """
  /_calls/* except /_calls/account/* /_calls/reset/* /_calls/session /_calls/sign_out
  /_calls/calendar/*
  """

const closed_to_liaisons = """
  /_calls/* except /_calls/account/* /_calls/reset/* /_calls/session /_calls/sign_out
  /_calls/answers/* /_calls/asking/* /_calls/calendar/* /_calls/chart/* /_calls/dates/* /_calls/good_days/* /_calls/jobs/* /_calls/history/* /_calls/neighbors/* /_calls/overview/*
  """

// This is called for each of two users, on one server.
fn set_up_users(name: Str) -> Customer {
  (crew, signed_out, manager) = (joined(name), joined("old-{name}"), signed_in("admin"))
  expect signed_out.post("/_calls/sign_out", "").status() == 204
  (liaison, _) = invited("liaison-{name}", :liaison)
  (leaver, leaver_id) = invited("left-{name}", :liaison)
  dismissal = manager.new_call(disabling(manager, leaver_id))
  set_up_job(manager, name)
  Customer {
    people: [copy crew],
    staff: [copy manager, copy liaison],
    staff_only: [
      "/_calls/people/*", "/_calls/asking/*", "/_calls/booking/*", "/_calls/chart/*",
      "/_calls/dates/*", "/_calls/answers/*", "/_calls/good_days/*", "/_calls/history/*",
      "/_calls/jobs/*", "/_calls/planning/*", "/_calls/neighbors/*", "/_calls/overview/*",
    ],
    refused: [
      (signed_out, "/_calls/account/me"),
      (crew, closed_to_crew),
      (liaison, closed_to_liaisons),
    ],
    leavers: [(leaver, dismissal)],
  }
}

// The test can't make up a valid plan, so this gives it some requests to copy.
fn set_up_job(manager: TestClient, name: Str) {
  neighbor = add_neighbor(manager, "Neighbor {name}")
  was = manager.send(Server.neighbors.one(neighbor)).contact
  now = Contact { name: "Renamed {name}", place: name, phone: name, email: name, notes: name }
  _ = manager.send(Server.neighbors.update(neighbor, Edit.of(was, now)))
  job = manager.send(Server.planning.create(thinning([neighbor])))
  change_plan(manager, job, plan => plan.title = "Thinning {name}")
  other = add_neighbor(manager, "Other {name}")
  for kind in Kind.all { change_plan(manager, job, plan => plan.terms.kind = kind) }
  change_plan(manager, job, plan => plan.neighbor_ids = [neighbor, other])
  for id in [neighbor, other] { say(manager, job, id, :agreed) }
  _ = manager.send(Server.good_days.choice(job, on("04-13")))
  book_from(manager, job, "04-13")

  for last in ["06-02", "06-03"] { avoid(manager, neighbor, "06-01", last, name) }
  listed = manager.send(Server.dates.diary(neighbor)).listed
  longer = Edit.of(listed[0].details, Details { ..listed[0].details, last: on("06-10") })
  _ = manager.send(Server.dates.update(neighbor, listed[0].id, longer))
  manager.send(removing(manager, neighbor, listed[1].id))
}
