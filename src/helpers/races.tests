// Two people acting at once.
import calls { ExportCall }
import tasks
import server/scenarios { TestClient }
import ../../share/period { on }
import ../booking
import ./forests { Forest }
import ./office { as_seen, status_of }

// Makes both calls at once, in many orders. After each, `check` is told which of them were saved.
pub fn race<A: Owned, B: Owned>(
  one: TestClient,
  call: ExportCall<A>,
  other: TestClient,
  other_call: ExportCall<B>,
  check: fn(Bool, Bool),
) {
  at = each(0, 1)
  simulate(only: [], () => {
    statuses = tasks.map_index(2, i => {
      if i == at { one.post_call(call).status() } else { other.post_call(other_call).status() }
    })

    check(statuses[at] < 300, statuses[1 - at] < 300)
  })
}

// The manager books the run from `start` just as Lena makes a call that's against it. Hers has to
// be saved, and leave the job unbooked or contested. `check` is for whatever else it has to do.
pub fn race_with_booking<T: Owned>(forest: Forest, start: Str, call: ExportCall<T>, check: fn()) {
  Forest { manager, lena, job, .. } = copy forest
  booking = Server.booking.book(as_seen(manager, job), on(start))
  race(manager, booking, lena, call, (is_booked, is_saved) => {
    status = status_of(lena, job)
    expect is_saved
    expect if is_booked { status.is_contested() } else { status is :planning }
    check()
  })
}
