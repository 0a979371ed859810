import ./period { days, on }

pub fn lasting(length: Length, first: Str, last: Str) -> Terms {
  Terms { length, windows: [days(first, last)] }
}

fn starts(terms: Terms) -> List<Period> {
  days("03-01", "05-31").stretches(day => terms.run_from(day) is not none)
}

test "a run lies wholly within the possible dates" {
  expect starts(lasting(3, "04-05", "04-09")) == [days("04-05", "04-07")]
  expect starts(lasting(6, "04-05", "04-09")).is_empty()
}

test "a run can cross from one range into the next, but not over a gap" {
  windows: Windows = [days("04-12", "04-14"), days("04-05", "04-06"), days("04-07", "04-10")]
  expect starts(Terms { length: 3, windows }) == [days("04-05", "04-08"), days("04-12", "04-12")]
  expect Terms { length: 3, windows }.span() == days("04-05", "04-14")
}

test "a job that keeps to weekdays doesn't run over a weekend" {
  terms = Terms { ..lasting(4, "04-05", "04-18"), weekdays_only: true }
  expect starts(terms) == [days("04-05", "04-06"), days("04-12", "04-13")]
}

test "no run goes past the end of the calendar" {
  expect lasting(2, "9999-12-01", "9999-12-31").run_from(on("9999-12-31").day_number()) is none
}

test "a job asks for more if it grows, moves or changes, and not if it shrinks" {
  agreed = Terms { ..lasting(3, "04-05", "04-30"), weekdays_only: true }
  expect not Terms { ..agreed, length: 2, windows: [days("04-12", "04-16")] }.asks_more_than(agreed)
  expect Terms { ..agreed, length: 4 }.asks_more_than(agreed)
  expect Terms { ..agreed, windows: [days("04-05", "05-03")] }.asks_more_than(agreed)
  expect Terms { ..agreed, weekdays_only: false }.asks_more_than(agreed)
  expect Terms { ..agreed, kind: :closure }.asks_more_than(agreed)
  expect Terms { ..agreed, place: "Elsewhere" }.asks_more_than(agreed)
}
