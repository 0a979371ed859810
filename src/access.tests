import server/access_test { Customer }
import server/scenarios { anonymous }
import server/two_worlds
import ./account { joined, signed_in }
import ./main { play }
import ./people { invited }
import ./state { Contact }
import ./neighbors

// This fails if someone can use what's only for a higher role. It finds each export by itself.
test "each route keeps users apart" with scenarios {
  set_time_limit(5m)
  access_test.run(play, set_up_users, [
    :shared("/_calls/account/join"),
    :shared("/_calls/reset/*"),
  ])
}

// Each of the next tests plays a scene twice, changing only a secret, and fails if any route then
// sends an outsider something different.
test "only a manager can tell what a user's email address is" with scenarios {
  set_time_limit(5m)
  two_worlds.run(play, worlds => {
    (manager, (bo, _)) = (signed_in("admin"), invited("bo", :liaison))
    _ = worlds.secretly_either(
      owner: manager,
      outsiders: [bo, anonymous()],
      () => manager.post_call(Server.people.invite("Ann", "ann@example.com", :crew)),
      () => manager.post_call(Server.people.invite("Ann", "amy@example.com", :crew)),
    )
  })
}

test "the crew can't tell who is in the book" with scenarios {
  set_time_limit(5m)
  two_worlds.run(play, worlds => {
    (manager, (crew, _)) = (signed_in("admin"), invited("cy", :crew))
    _ = worlds.secretly(
      owner: manager,
      outsiders: [crew, anonymous()],
      () => manager.post_call(Server.neighbors.add(Contact { name: "Morag Reid" })),
    )
  })
}

// What a role may use comes after `except`, so that a route that's added later is refused too.
const closed_to_crew = """
  /_calls/* except /_calls/account/* /_calls/reset/* /_calls/session /_calls/sign_out
  """

const closed_to_liaisons = """
  /_calls/* except /_calls/account/* /_calls/reset/* /_calls/session /_calls/sign_out
  /_calls/answers/* /_calls/asking/* /_calls/chart/* /_calls/dates/* /_calls/good_days/* /_calls/jobs/* /_calls/history/* /_calls/neighbors/* /_calls/overview/*
  """

// This is called for each of two users, on one server.
fn set_up_users(name: Str) -> Customer {
  (crew, signed_out, manager) = (joined(name), joined("old-{name}"), signed_in("admin"))
  expect signed_out.post("/_calls/sign_out", "").status() == 204
  (liaison, _) = invited("liaison-{name}", :liaison)
  (leaver, leaver_id) = invited("left-{name}", :liaison)
  Customer {
    people: [copy crew],
    staff: [copy manager, copy liaison],
    staff_only: [
      "/_calls/people/*", "/_calls/asking/*", "/_calls/booking/*", "/_calls/chart/*", "/_calls/dates/*",
      "/_calls/answers/*", "/_calls/good_days/*", "/_calls/history/*", "/_calls/jobs/*",
      "/_calls/planning/*", "/_calls/neighbors/*", "/_calls/overview/*",
    ],
    refused: [
      (signed_out, "/_calls/account/me"),
      (crew, closed_to_crew),
      (liaison, closed_to_liaisons),
    ],
    leavers: [(leaver, manager.new_call(Server.people.set_disabled(leaver_id, true)))],
  }
}
