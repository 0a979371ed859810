import ../share/period { days, on }
import ./plain

pub fn avoiding(first: Str, last: Str, repeat: Repeat = :once) -> Avoided {
  Avoided { id: first, days: days(first, last), repeat }
}

fn covered(avoided: Avoided, first: Str, last: Str) -> List<Text> {
  days(first, last).stretches(day => avoided.covers(day)).map(stretch => stretch.label())
}

test "dates that come once don't come back" {
  expect covered(avoiding("04-03", "04-05"), "2026-01-01", "2029-12-31") == ["Apr 3–5, 2027"]
}

test "lambing comes back every year, from the first one on" {
  expect covered(avoiding("02-20", "03-10", :yearly), "2026-01-01", "2029-12-31")
    == ["Feb 20 – Mar 10, 2027", "Feb 20 – Mar 10, 2028", "Feb 20 – Mar 10, 2029"]
}

test "a season can span the new year" {
  expect covered(avoiding("12-20", "2028-01-03", :yearly), "01-01", "2029-06-01")
    == ["Dec 20, 2027 – Jan 3, 2028", "Dec 20, 2028 – Jan 3, 2029"]
}

test "a season that ends on a leap day ends with February in other years" {
  expect covered(avoiding("2028-02-25", "2028-02-29", :yearly), "2029-01-01", "2029-12-31")
    == ["Feb 25–28, 2029"]
}

test "a weekend comes back every week" {
  expect covered(avoiding("03-06", "03-07", :weekly), "02-01", "03-20")
    == ["Mar 6–7, 2027", "Mar 13–14, 2027", "Mar 20, 2027"]
}

test "dates that repeat can be asked about on the calendar's last day" {
  expect avoiding("12-31", "12-31", each(:yearly, :weekly))
    .touches(days("9999-12-25", "9999-12-31"))
}

test "dates are described as a person would say them" {
  (before, during) = (on("03-01").day_number(), on("03-06").day_number())
  expect avoiding("03-06", "03-07").when(before) == "Mar 6–7, 2027"
  expect avoiding("03-06", "04-07", :yearly).when(before) == "Mar 6 – Apr 7, every year from 2027"
  expect avoiding("03-06", "04-07", :yearly).when(during) == "Mar 6 – Apr 7, every year"
  expect avoiding("03-06", "03-06", :weekly).when(before) == "Every Saturday from Mar 6, 2027"
  expect avoiding("03-06", "03-07", :weekly).when(during) == "Every Saturday to Sunday"
}

test "a season that ends on February 28 takes in each leap day from its first time on" {
  expect covered(avoiding("02-01", "02-28", :yearly), "2028-01-01", "2029-12-31")
    == ["Feb 1–29, 2028", "Feb 1–28, 2029"]
  expect covered(avoiding("2028-02-27", "2028-02-28", :yearly), "2024-01-01", "2028-12-31")
    == ["Feb 27–29, 2028"]
}

test "February 28 or 29 alone is just that day" {
  expect covered(avoiding("02-28", "02-28", :yearly), "2028-01-01", "2028-12-31")
    == ["Feb 28, 2028"]
  expect covered(avoiding("2028-02-29", "2028-02-29", :yearly), "2029-01-01", "2032-12-31")
    == ["Feb 29, 2032"]
}

test "the longest season leaves out nothing, and nor would a longer one" {
  expect covered(avoiding("03-01", "2028-02-28", :yearly), "2031-06-01", "2032-06-01")
    == ["Jun 1, 2031 – Jun 1, 2032"]
  expect covered(avoiding("12-01", "2029-01-05", :yearly), "2030-01-01", "2030-12-31")
    == ["Jan 1 – Dec 31, 2030"]
}

test "any dates that end near the end of February agree with the plain rules, in any year" {
  last = plain.later(on("{each(2027, 2028, 2099)}-02-28"), each(-1..=2))
  first = plain.later(last, 1 - each(1, 2, 3, 28, 90, 364, 365))
  avoided = Avoided { id: "", days: Period { first, last }, repeat: each(:once, :yearly) }
  for year in [2024, 2027, 2028, 2029, 2032, 2100, 2104] {
    for date in on("{year}-02-25").through(on("{year}-03-03")) {
      expect avoided.covers(date.day_number()) == plain.is_taken(avoided, date)
    }
  }
}
