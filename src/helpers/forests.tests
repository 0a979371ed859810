// The forests that scenes begin with, and shorthands for their job. It's March 1, 2027.
import calls { Edit }
import server/scenarios { TestClient }
import ../../share/period { Period, days }
import ../../share/stance { Stance }
import ../../share/terms { Length, Terms, lasting }
import ../dates { Details }
import ../good_days
import ../job { Answer, Plan }
import ../planning
import ../ranges { Range }
import ./office {
  add_neighbor, answering, avoid, book_from, change_plan, dates_named, say, thinning,
}
import ./users { invited, signed_in }

// A job in April that affects Morag and Tom, neither of whom has been asked. Lena is a liaison.
pub data Forest { manager: TestClient, lena: TestClient, morag: Text, tom: Text, job: Text }

pub fn small_forest() -> Forest {
  (manager, (lena, _)) = (signed_in("admin"), invited("lena", :liaison))
  (morag, tom) = (add_neighbor(lena, "Morag"), add_neighbor(lena, "Tom"))
  job = manager.send(Server.planning.create(thinning([morag, tom])))
  Forest { manager, lena, morag, tom, job }
}

// The job has these terms, and both have agreed to it.
pub fn forest_with(terms: Terms) -> Forest {
  forest = small_forest()
  change_plan(forest.manager, forest.job, plan => plan.terms = terms)
  for id in [forest.morag, forest.tom] { say(forest.lena, forest.job, id, :agreed) }
  forest
}

// The job takes three days in April, and Morag avoids all of April.
pub fn april_forest() -> Forest {
  forest = forest_with(lasting(3, "04-01", "04-30"))
  avoid(forest.lena, forest.morag, "04-01", "04-30", "Lambing")
  forest
}

// The job takes three days in April, and Morag avoids April 1 to 10.
pub fn early_april_forest() -> Forest {
  forest = forest_with(lasting(3, "04-01", "04-30"))
  avoid(forest.lena, forest.morag, "04-01", "04-10", "Lambing")
  forest
}

// The job takes this many days in April, and Morag avoids Saturdays.
pub fn saturday_forest(length: Length) -> Forest {
  forest = forest_with(lasting(length, "04-01", "04-30"))
  avoid(forest.lena, forest.morag, "04-03", "04-03", "Market", :weekly)
  forest
}

// Both have agreed to three days in April. Morag avoids April 1 to 10 every year, and Tom avoids
// April 9 to 12, for a wedding, and April 27.
pub fn wedding_forest() -> Forest {
  forest = small_forest()
  Forest { lena, morag, tom, job, .. } = copy forest
  for id in [morag, tom] { say(lena, job, id, :agreed) }
  avoid(lena, morag, "2026-04-01", "2026-04-10", "Lambing", :yearly)
  avoid(lena, tom, "04-09", "04-12", "Wedding")
  avoid(lena, tom, "04-27", "04-27")
  forest
}

// The same job, booked for April 13 to 15.
pub fn booked_forest() -> Forest {
  forest = wedding_forest()
  book_from(forest.manager, forest.job, "04-13")
  forest
}

// The job takes three days within April 1 to 10, and both neighbors have agreed.
pub fn agreed_forest() -> Forest {
  forest = small_forest()
  Forest { manager, lena, morag, tom, job } = copy forest
  change_plan(manager, job, plan => {
    plan.description = "Two trucks a day"
    plan.terms = lasting(3, "04-01", "04-10")
  })

  for id in [morag, tom] { say(lena, job, id, :agreed) }
  forest
}

// The same job, booked for April 5 to 7.
pub fn agreed_and_booked() -> Forest {
  forest = agreed_forest()
  book_from(forest.manager, forest.job, "04-05")
  forest
}

// Sets up a job that affects Morag and Tom, who give these answers.
pub fn another_job(forest: Forest, title: Str, terms: Terms, morag: Stance, tom: Stance) -> Text {
  id = forest.manager.send(Server.planning.create(Plan {
    title,
    terms,
    neighbor_ids: [forest.morag, forest.tom],
  }))

  say(forest.lena, id, forest.morag, morag)
  say(forest.lena, id, forest.tom, tom)
  id
}

// ## Morag's dates and exceptions

// The manager edits those of her dates that have this reason.
pub fn edit_dates(forest: Forest, reason: Str, details: Details) {
  dates = dates_named(forest.manager, forest.morag, reason)
  change = Edit.of(dates.details, details)
  _ = forest.manager.send(Server.dates.update(forest.morag, dates.id, change))
}

// A range of her dates that have this reason.
pub fn range(forest: Forest, reason: Str, first: Str, last: Str) -> Range {
  Range { dates_id: dates_named(forest.lena, forest.morag, reason).id, days: days(first, last) }
}

// Saves these as all of her ranges.
pub fn give_up(forest: Forest, given: List<Range>, stance: Stance = :agreed) {
  _ = forest.lena.send(answering(forest.lena, forest.job, forest.morag, Answer {
    stance,
    ranges: given,
  }))
}

pub fn give_up_lambing(forest: Forest, first: Str, last: Str) {
  give_up(forest, [range(forest, "Lambing", first, last)])
}

// ## The job's runs

// How many runs are clear, and how many are one person away.
pub fn run_counts(forest: Forest) -> (Int, Int) {
  found = forest.lena.send(Server.good_days.of_job(forest.job))
  (found.clear.sum(it => it.run_count), found.near_misses.sum(it => it.stretch.run_count))
}

pub fn clear_days(forest: Forest) -> List<Period> {
  forest.lena.send(Server.good_days.of_job(forest.job)).clear.map(it => it.days)
}
