// What a finished job says was given up.
import calls { Edit }
import random { Rng }
import test_tabs { css }
import server/scenarios { TestClient, kill, move_clock, start }
import ../share/period { Period, on }
import ../share/terms { lasting }
import ./answers { Answer }
import ./avoided { Repeat }
import ./booking
import ./dates { Details, NewDates }
import ./draws { one_in, pick }
import ./jobs
import ./main { play }
import ./neighbors
import ./plain
import ./ranges { Range }
import ./state { Contact }
import ./helpers/forests {
  Forest, early_april_forest, edit_dates, forest_with, give_up_lambing, range,
}
import ./helpers/office { answer_on, answering, as_seen, avoid, book_from, dates_named, removing }

test "a finished job keeps its sentences while their dates are edited and removed, but follows a name"
    with scenarios, test_tabs {
  play(() => {
    forest = forest_with(lasting(3, "03-01", "03-30"))
    Forest { manager, lena, morag, job, .. } = copy forest
    avoid(lena, morag, "03-01", "03-10", "Lambing", :yearly)
    given = range(forest, "Lambing", "03-01", "03-03")
    (answer, sentence) = each(
      (Answer { ranges: [given] }, "Gives up Mar 1–3, 2027 (Lambing)."),
      (
        Answer { exceptions: [dates_named(lena, morag, "Lambing").version] },
        "Makes an exception for Lambing.",
      ),
    )
    _ = lena.send(answering(lena, job, morag, Answer { ..answer, stance: :agreed }))
    book_from(manager, job, "03-01")
    manager.send(Server.booking.finish(as_seen(manager, job)))

    lambing = Details { first: on("03-01"), last: on("03-10"), repeat: :yearly, reason: "Lambing" }
    later = Details { ..lambing, first: on("03-03"), last: on("03-13") }
    calving = Details {
      ..lambing,
      first: on("2028-03-08"),
      last: on("2028-03-20"),
      reason: "Calving",
    }

    tab = lena.open_tab("/jobs/{job}")
    for step in ["move", "put off", "remove", "restart", "rename"] {
      match step {
        "move" => _ = lena.send(Server.dates.update(morag, given.dates_id, Edit.of(lambing, later)))
        "put off" =>
          _ = lena.send(Server.dates.update(morag, given.dates_id, Edit.of(later, calving)))
        "remove" => lena.send(removing(lena, morag, given.dates_id))
        "restart" => {
          kill()
          start([])
        }
        else => {
          renaming = Edit.of(Contact { name: "Morag" }, Contact { name: "Morag Reid" })
          _ = lena.send(Server.neighbors.update(morag, renaming))
        }
      }

      tab.reload()
      expect tab.texts(css(".answers .exception")) == [sentence]
    }

    expect tab.texts(css(".answers a")) == ["Morag Reid", "Tom"]
  })
}

test "what a canceled job says was given up still follows the dates" with scenarios, test_tabs {
  play(() => {
    forest = early_april_forest()
    give_up_lambing(forest, "04-08", "04-10")
    forest.manager.send(Server.booking.cancel(as_seen(forest.manager, forest.job)))
    tab = forest.lena.open_tab("/jobs/{forest.job}")
    expect tab.texts(css(".answers .exception")) == ["Gives up Apr 8–10, 2027 (Lambing)."]

    edit_dates(forest, "Lambing", Details {
      first: on("04-01"),
      last: on("04-09"),
      reason: "Lambing",
    })

    tab.reload()
    expect tab.texts(css(".answers .exception")) == ["Gives up Apr 8–9, 2027 (Lambing)."]
  })
}

test "whatever was given up, a finished job says what it did as it was marked as done" (seed: u32)
    with scenarios {
  play(() => {
    forest = forest_with(lasting(1, "03-01", "03-30"))
    Forest { manager, lena, morag, tom, job } = copy forest
    book_from(manager, job, "03-01")
    var rng = random.new(seed)
    for _ in 0..8 {
      id = pick(edit rng, [morag, tom])
      change_dates(edit rng, lena, id)
      if one_in(edit rng, 2) { give_up_some(edit rng, forest, id) }
    }

    // By now it's contested, so it can't be finished until its day has passed.
    move_clock(24h)
    sentences = sentences_of(forest)
    manager.send(Server.booking.finish(as_seen(manager, job)))
    for _ in 0..8 {
      expect sentences_of(forest) == sentences
      id = pick(edit rng, [morag, tom])
      change_dates(edit rng, lena, id)
      if one_in(edit rng, 4) {
        lena.send(Server.neighbors.set_left(id, one_in(edit rng, 2)))
      }
    }
  })
}

fn sentences_of(forest: Forest) -> List<List<Text>> {
  forest.lena.send(Server.jobs.one(forest.job)).affected.map(it => it.exceptions)
}

// Adds, edits or removes some dates, which always have a day in March.
fn change_dates(edit rng: Rng, office: TestClient, id: Text) {
  first = plain.later(on("03-02"), rng.below(20))
  (last, repeat) = (plain.later(first, rng.below(5)), pick(edit rng, Repeat.all))
  reason = pick<Text>(edit rng, ["", "Lambing", "Calving"])
  listed = office.send(Server.dates.diary(id)).listed
  if listed.is_empty() or one_in(edit rng, 4) {
    office.send(Server.dates.add(id, NewDates { first, last, repeat, reason }))
    return
  }

  dates = pick(edit rng, listed)
  if one_in(edit rng, 5) {
    office.send(removing(office, id, dates.id))
  } else {
    change = Edit.of(dates.details, Details { first, last, repeat, reason })
    _ = office.send(Server.dates.update(id, dates.id, change))
  }
}

fn give_up_some(edit rng: Rng, forest: Forest, id: Text) {
  var answer = answer_on(forest.lena, forest.job, id)
  for dates in forest.lena.send(Server.dates.diary(id)).listed {
    first = dates.details.first
    if one_in(edit rng, 3) {
      answer.exceptions.push(dates.version)
    } else {
      days = Period { first, last: plain.later(first, rng.below(10)) }
      answer.ranges.push(Range { dates_id: dates.id, days })
    }
  }

  _ = forest.lena.send(answering(forest.lena, forest.job, id, answer))
}
