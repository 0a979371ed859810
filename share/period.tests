// Tests write a date as "2027-04-12", or as "04-12" if it's in 2027.
pub fn on(date: Str) -> Date {
  Date.parse(date) else Date.parse("2027-{date}") else panic("that isn't a date")
}

pub fn days(first: Str, last: Str) -> Period { Period { first: on(first), last: on(last) } }

test "a period is written without repeating its month or its year" {
  expect days("04-12", "04-12").label() == "Apr 12, 2027"
  expect days("04-12", "04-14").label() == "Apr 12–14, 2027"
  expect days("03-30", "04-02").label() == "Mar 30 – Apr 2, 2027"
  expect days("04-12", "2028-04-14").label() == "Apr 12, 2027 – Apr 14, 2028"

  expect days("04-12", "04-12").long_label() == "Mon, Apr 12, 2027"
  expect days("04-12", "04-18").long_label() == "Mon, Apr 12 – Sun, Apr 18, 2027"
  expect days("12-31", "2028-01-01").long_label() == "Fri, Dec 31, 2027 – Sat, Jan 1, 2028"
}

test "a list of periods has each year once" {
  expect list_label([days("04-10", "04-10"), days("04-17", "04-18")]) == "Apr 10, Apr 17–18, 2027"
  expect list_label([days("12-25", "12-25"), days("2028-01-01", "2028-01-01")])
    == "Dec 25, 2027, Jan 1, 2028"
}

test "periods overlap if they share even one day" {
  expect days("04-01", "04-05").overlaps(days("04-05", "04-09"))
  expect days("04-05", "04-09").overlaps(days("04-01", "04-05"))
  expect not days("04-01", "04-05").overlaps(days("04-06", "04-09"))
}

test "stretches reach both ends of their period" {
  expect days("04-04", "04-17").stretches(is_weekend)
    == [days("04-04", "04-04"), days("04-10", "04-11"), days("04-17", "04-17")]
  expect days("04-05", "04-09").stretches(is_weekend).is_empty()
}
