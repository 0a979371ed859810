// Compares the search with plain.tests, on jobs that have everything which can hold up a run.
import time { Date }
import ../share/period { Period, days, on }
import ../share/terms { Windows, lasting }
import ./avoided { Repeat, avoiding }
import ./plain
import ./runs { Party, Verdict }

// Days are counted from December 1, 2027, so that they cross a new year and a leap day.
type Offset = Int where 0 <= it <= 120
type Few = Int where 1 <= it <= 6
type Season = Int where 1 <= it <= 365
type YearsAgo = Int where 0 <= it <= 5
type Scope = every_job | this_job | another_job

data DrawnDates {
  last: Offset,
  length: Season,
  years_ago: YearsAgo,
  repeat: Repeat,
  scope: Scope,
  is_given_up: Bool,
  ranges: ((Offset, Offset)?, (Offset, Offset)?),
}

// `edit_to` has the days to which the first of the dates are then edited.
data DrawnNeighbor { stance: Stance, dates: (DrawnDates?, DrawnDates?), edit_to: DrawnDates? }
data DrawnTerms { length: Few, weekdays_only: Bool, ranges: [(Offset, Offset); 3] }

fn date_at(offset: Int) -> Date { plain.later(on("12-01"), offset) }

fn between(a: Int, b: Int) -> Period {
  Period { first: date_at(min(a, b)), last: date_at(max(a, b)) }
}

fn terms_of(drawn: DrawnTerms) -> Terms {
  windows = drawn.ranges.map(((a, b)) => between(a, b))
  Terms {
    length: drawn.length,
    weekdays_only: drawn.weekdays_only,
    windows: Windows.of(windows) else never,
  }
}

fn dates_of(id: Str, drawn: DrawnDates) -> Avoided {
  years_ago = if drawn.repeat is :once { 0 } else { drawn.years_ago }
  length = if drawn.repeat is :weekly { (drawn.length - 1) % 6 + 1 } else { drawn.length }
  last = date_at(drawn.last - 365 * years_ago)
  only_for: Text? = match drawn.scope {
    :every_job => none
    :this_job => "this"
    :another_job => "another"
  }

  Avoided {
    id,
    days: Period { first: plain.later(last, 1 - length), last },
    repeat: drawn.repeat,
    only_for,
  }
}

// Only the first neighbor may not have agreed, or else hardly any run would be worth listing.
fn neighbor_of(drawn: DrawnNeighbor, is_first: Bool) -> (Answer, List<Avoided>) {
  var answer = Answer { stance: if is_first { drawn.stance } else { :agreed } }
  var avoided = List<Avoided>()
  for i, maybe in [drawn.dates.0, drawn.dates.1] {
    dates = maybe else continue
    avoided.push(dates_of("{i}", dates))
    if dates.is_given_up { answer.exceptions.push("{i}") }
    for range in [dates.ranges.0, dates.ranges.1] {
      (a, b) = range else continue
      answer.ranges.push(Range { dates_id: "{i}", days: between(a, b) })
    }
  }

  if drawn.edit_to is some(edit_to) and not avoided.is_empty() {
    to = dates_of("", edit_to)
    avoided[0] = avoided[0].edited(to.days, to.repeat, "", "edited")
    if edit_to.is_given_up { answer.exceptions.push("edited") }
  }

  (answer, avoided)
}

test "the search agrees with the plain rules on any ranges, seasons and exceptions" (
  drawn_terms: DrawnTerms,
  drawn: [DrawnNeighbor; 3],
  today: Offset,
) {
  (terms, ids) = (terms_of(drawn_terms), List.filled_by(3, i => "neighbor {i}"))
  neighbors = List.filled_by(3, i => neighbor_of(drawn[i], is_first: i == 0))
  var job = Job { id: "this", plan: Plan { title: "Thinning", terms, neighbor_ids: ids } }
  for i, id in ids { job.answers[id] = neighbors[i].0 }

  parties = List.filled_by(3, i => Party.of(job, ids[i], neighbors[i].1))
  found = runs.openings(terms, parties, date_at(today).day_number())
  for start in date_at(-1).through(date_at(121)) {
    var expected = List<Verdict>()
    if start >= date_at(today) and plain.run_from(terms, start) is some(run) {
      var in_the_way = List<Text>()
      for i, (answer, avoided) in neighbors {
        if plain.is_in_the_way(job, answer, avoided, run) { in_the_way.push(ids[i]) }
      }

      if in_the_way.is_empty() { expected.push(:clear) }
      if in_the_way is [only] { expected.push(:one_away(only)) }
    }

    expect found.filter(it => it.has(start.day_number())).map(it => it.verdict) == expected
  }
}

test "an exception from before an edit is named by the days that it still gives up" {
  (was, terms) =
    (Avoided { ..avoiding("04-01", "04-10"), reason: "Lambing" }, lasting(3, "04-01", "04-30"))
  for (now, said) in [
    (avoiding("04-01", "04-05"), "Makes an exception for Lambing."),
    (avoiding("04-08", "04-20"), "Gives up Apr 8–10, 2027 (Lambing)."),
    (avoiding("04-03", "04-03", :weekly), "Gives up Apr 3, Apr 10, 2027 (Lambing)."),
    (avoiding("04-11", "04-20"), ""),
  ] {
    edited = was.edited(now.days, now.repeat, was.reason, "edited")
    expect Answer { exceptions: [was.id] }.describe_exceptions([edited], terms).join(" ") == said
  }
}

test "a clash names just the days that are in the run" {
  none_given = Answer {}
  market = Avoided { ..avoiding("03-04", "03-04", :weekly), reason: "Market" }
  expect none_given.describe_clash(avoiding("04-01", "04-10"), days("04-09", "04-12")) == "Apr 9–10"
  expect none_given.describe_clash(market, days("04-01", "04-08")) == "Apr 1 and Apr 8 (Market)"
  expect none_given.describe_clash(market, days("04-01", "04-30")) == "Apr 1 and 4 more (Market)"
}
