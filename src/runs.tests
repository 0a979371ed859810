import time { Date }
import ../share/period { days, on }
import ../share/terms { lasting }
import ./avoided { Repeat, avoiding }

fn agreed(id: Str, avoided: List<Avoided> = []) -> Party {
  Party { id, answer: Answer { stance: :agreed }, avoided }
}

fn silent(id: Str) -> Party { Party { id, answer: Answer {}, avoided: [] } }

// The days on which a three-day job in April could start, and who would be in the way.
fn starts(parties: [Party], today: Str = "03-01") -> List<Text> {
  openings(lasting(3, "04-01", "04-30"), parties, on(today).day_number()).map(opening => {
    label = Period.between(opening.first_start, opening.last_start).short_label()
    if opening.verdict is :one_away(id) { "{label} but for {id}" } else { label }
  })
}

test "one avoided day blocks every run that it's in, and no other" {
  expect starts([agreed("morag", [avoiding("04-10", "04-10")]), agreed("tom")])
    == ["Apr 1–7", "Apr 8–10 but for morag", "Apr 11–28"]
}

test "a run that two people block isn't offered, even if they block different days of it" {
  morag = agreed("morag", [avoiding("04-01", "04-10")])
  tom = agreed("tom", [avoiding("04-11", "04-20")])
  expect starts([morag, tom]) == ["Apr 1–8 but for morag", "Apr 11–20 but for tom", "Apr 21–28"]
}

test "someone with two reasons is still one person" {
  morag = Party {
    ..silent("morag"),
    avoided: [avoiding("04-01", "04-10"), avoiding("04-05", "04-06")],
  }

  expect starts([morag, agreed("tom")]) == ["Apr 1–28 but for morag"]
}

test "silence isn't agreement" {
  expect starts([silent("morag"), agreed("tom")]) == ["Apr 1–28 but for morag"]
  expect starts([silent("morag"), silent("tom")]).is_empty()
}

test "a run may start today, but not yesterday" {
  expect starts([agreed("tom")], today: "04-20") == ["Apr 20–28"]
  expect starts([agreed("tom")], today: "04-29").is_empty()
}

// ## Against a plain model
// It counts days from December 1, 2027, so that they cross a new year and a leap day.

type Offset = Int where 0 <= it <= 100
type Few = Int where 1 <= it <= 6
data DrawnDates { first: Offset, length: Few, repeat: Repeat, is_from_last_year: Bool }
data DrawnParty { has_agreed: Bool, dates: (DrawnDates?, DrawnDates?) }

fn date_at(offset: Int) -> Date { on("12-01").plus_days(offset) else never }

fn saved(dates: DrawnDates) -> Avoided {
  start = date_at(dates.first - (if dates.is_from_last_year { 365 } else { 0 })).day_number()
  Avoided { id: "", days: Period.between(start, start + dates.length - 1), repeat: dates.repeat }
}

// Lists each day by writing out every time that the dates come round.
fn written_out(avoided: Avoided) -> List<Date> {
  Period { first, last } = copy avoided.days
  var all = first.through(last)
  if avoided.repeat is :weekly {
    for week in 1..80 {
      all.append(first.through(last).filter_map(day => day.plus_days(7 * week)))
    }
  }

  if avoided.repeat is :yearly {
    for year in 1..=2 {
      from = Date.of(first.year + year, first.month, first.day) else continue
      all.append(from.through(last.plus_months(12 * year) else never))
    }

    if first < last and (last.month, last.day) == (2, 28) {
      for year in 0..=2 { all.push(Date.of(last.year + year, 2, 29) else continue) }
    }
  }

  all
}

test "openings match a day-by-day search" (
  drawn: (DrawnParty, DrawnParty, DrawnParty),
  length: Few,
  today: Offset,
) {
  var parties = List<Party>()
  for i, party in [drawn.0, drawn.1, drawn.2] {
    avoided = [party.dates.0, party.dates.1].filter_map(dates => dates.map(saved))
    answer = Answer { stance: if party.has_agreed or i > 0 { :agreed } else { :not_asked } }
    parties.push(Party { id: "{i}", answer, avoided })
  }

  bad_days = parties.map(party => party.avoided.flat_map(written_out))
  terms = Terms { length, windows: [Period { first: date_at(0), last: date_at(100) }] }
  found = openings(terms, parties, date_at(today).day_number())
  for start in 0..=100 {
    run = date_at(start).through(date_at(start + length - 1))
    var blockers = List<Text>()
    for i, party in parties {
      if party.answer.stance is not :agreed or run.any(day => bad_days[i].has(day)) {
        blockers.push(party.id)
      }
    }

    is_possible = start >= today and start + length - 1 <= 100
    expected: List<Verdict> = match blockers {
      [] if is_possible => [:clear]
      [only] if is_possible => [:one_away(only)]
      else => []
    }

    listed = found.filter(opening => opening.has(date_at(start).day_number()))
    expect listed.map(opening => opening.verdict) == expected
  }
}
