// Giving up just some days.
import test_tabs { css }
import server/scenarios { kill, start }
import ../share/period { days, on }
import ../share/terms { lasting }
import ./answers { Answer }
import ./booking
import ./main { play }
import ./neighbors
import ./helpers/forests {
  Forest, another_job, april_forest, clear_days, forest_with, give_up, give_up_lambing, range,
  run_counts, saturday_forest,
}
import ./helpers/office {
  answer_on, answering, as_seen, avoid, book_from, change_plan, dates_named, history_of, removing,
  say, status_of,
}
import ./helpers/races { race_with_booking }
import ./helpers/sheet { open_sheet, range_in, type_range }

test "the last three days of lambing clear one run, of just that job" with scenarios {
  play(() => {
    forest = april_forest()
    Forest { manager, lena, morag, job, .. } = copy forest
    other = another_job(forest, "Gate", lasting(3, "04-01", "04-30"), :agreed, :agreed)
    expect run_counts(forest) == (0, 28)

    give_up_lambing(forest, "04-28", "04-30")
    kill()
    start([])
    expect run_counts(forest) == (1, 27) and run_counts(Forest { ..forest, job: other }) == (0, 28)
    expect history_of(lena, job)[0] == "Morag: Agreed. Gives up Apr 28–30, 2027 (Lambing)."
    expect history_of(lena, morag)[0] == "Thinning: Agreed. Gives up Apr 28–30, 2027 (Lambing)."
    expect book_from(manager, job, "04-27") fails e
      and e.message == "That run isn't clear. Morag avoids Apr 27 (Lambing)."
    book_from(manager, job, "04-28")
  })
}

test "one Saturday isn't every Saturday, however wide its range" with scenarios {
  play(() => {
    forest = saturday_forest(length: 10)
    Forest { lena, morag, job, .. } = copy forest
    saturday = range(forest, "Market", "04-10", "04-10")
    give_up(forest, [saturday])
    before = history_of(lena, job)
    give_up(forest, [range(forest, "Market", "04-05", "04-12")])
    expect clear_days(forest) == [days("04-04", "04-16")] and run_counts(forest).0 == 4
    expect history_of(lena, job) == before

    for idle in [("04-05", "04-09"), ("05-01", "9999-12-31")] {
      expect give_up(forest, [saturday, range(forest, "Market", idle.0, idle.1)]) fails e
        and e.field == "ranges[1].days.first"
    }

    whole = Answer { stance: :agreed, exceptions: [dates_named(lena, morag, "Market").version] }
    expect lena.send(answering(lena, job, morag, Answer { ..whole, ranges: [saturday] })) == whole
    expect run_counts(forest) == (21, 0)
  })
}

test "other dates still count on days that are given up, and a range isn't a yes" with scenarios {
  play(() => {
    forest = april_forest()
    give_up(forest, [range(forest, "Lambing", "04-01", "04-03")], :thinking)
    expect run_counts(forest) == (0, 28)
    give_up_lambing(forest, "04-01", "04-03")
    expect run_counts(forest) == (1, 27)
    avoid(forest.lena, forest.morag, "04-02", "04-02", "Vet")
    expect run_counts(forest) == (0, 28)
  })
}

test "the same days in other ranges aren't a change, but fewer days contest a booking"
    with scenarios {
  play(() => {
    forest = april_forest()
    Forest { manager, lena, job, .. } = copy forest
    (early, late) =
      (range(forest, "Lambing", "04-20", "04-22"), range(forest, "Lambing", "04-23", "04-25"))
    give_up(forest, [late, early])
    expect run_counts(forest).0 == 4
    book_from(manager, job, "04-21")

    before = history_of(lena, job)
    give_up_lambing(forest, "04-20", "04-25")
    give_up(forest, [range(forest, "Lambing", "04-21", "04-25"), early, early])
    expect history_of(lena, job) == before and not status_of(lena, job).is_contested()

    give_up(forest, [early])
    expect status_of(lena, job).is_contested()
    expect manager.send(Server.booking.keep(as_seen(manager, job))) fails e
      and e.message == "That run isn't clear. Morag avoids Apr 23 (Lambing)."
  })
}

test "days that were given up lapse like any other exception" with scenarios {
  play(() => {
    forest = april_forest()
    Forest { manager, lena, morag, tom, job } = copy forest
    give_up_lambing(forest, "04-28", "04-30")
    match each("longer", "changed work", "reopening", "return", "move") {
      "longer" => change_plan(manager, job, plan => plan.terms.length = 4)
      "changed work" =>
        change_plan(manager, job, rewording: :changed_work, plan => plan.title = "Blasting")
      "reopening" => {
        manager.send(Server.booking.cancel(as_seen(manager, job)))
        manager.send(Server.booking.reopen(as_seen(manager, job)))
      }
      "return" => {
        change_plan(manager, job, plan => plan.neighbor_ids = [tom])
        change_plan(manager, job, plan => plan.neighbor_ids = [morag, tom])
      }
      else => lena.send(Server.neighbors.set_left(morag, true))
    }

    for id in [morag, tom] {
      _ = lena.send(answering(lena, job, id, Answer {
        ..answer_on(lena, job, id),
        stance: :agreed,
      }))
    }

    expect answer_on(lena, job, morag) == Answer { stance: :agreed } and run_counts(forest).0 == 0
  })
}

test "a range alone calls for a choice of rewording, and outlasts a correction or a shorter job"
    with scenarios {
  play(() => {
    forest = april_forest()
    Forest { manager, lena, tom, job, .. } = copy forest
    say(lena, job, tom, :thinking)
    give_up(forest, [range(forest, "Lambing", "04-28", "04-30")], :thinking)
    expect change_plan(manager, job, plan => plan.title = "Larch") fails e
      and e.field == "rewording"

    say(lena, job, tom, :agreed)
    give_up_lambing(forest, "04-28", "04-30")
    change_plan(manager, job, rewording: :correction, plan => plan.title = "Larch")
    expect run_counts(forest).0 == 1
    change_plan(manager, job, plan => plan.terms.length = 2)
    expect run_counts(forest).0 == 2
  })
}

test "days that have stopped being possible don't stop an answer, or make it a change"
    with scenarios {
  play(() => {
    forest = april_forest()
    Forest { manager, lena, morag, job, .. } = copy forest
    given = [range(forest, "Lambing", "04-18", "04-22"), range(forest, "Lambing", "04-28", "04-30")]
    give_up(forest, given)
    change_plan(manager, job, plan => plan.terms.windows = [days("04-01", "04-20")])
    book_from(manager, job, "04-18")

    before = history_of(lena, job)
    give_up(forest, given)
    give_up_lambing(forest, "04-18", "04-20")
    expect history_of(lena, job) == before and not status_of(lena, job).is_contested()
    expect give_up_lambing(forest, "04-25", "04-27") fails e and e.kind is :invalid

    give_up(forest, given, :thinking)
    expect answer_on(lena, job, morag).ranges == [range(forest, "Lambing", "04-18", "04-20")]
  })
}

test "a range whose dates have gone is dropped, and doesn't pass to the same dates added again"
    with scenarios {
  play(() => {
    forest = april_forest()
    Forest { lena, morag, job, .. } = copy forest
    (saved, new) =
      (range(forest, "Lambing", "04-28", "04-30"), range(forest, "Lambing", "04-01", "04-03"))
    give_up(forest, [saved])
    lena.send(removing(lena, morag, saved.dates_id))
    avoid(lena, morag, "04-01", "04-30", "Lambing")

    before = history_of(lena, job)
    give_up(forest, [saved, new])
    expect history_of(lena, job) == before and run_counts(forest).0 == 0
  })
}

test "an old screen can't save over a range, or book on one that has changed" with scenarios {
  play(() => {
    forest = april_forest()
    Forest { manager, lena, morag, job, .. } = copy forest
    give_up_lambing(forest, "04-27", "04-30")
    (late, seen) = (answering(lena, job, morag, answer_on(lena, job, morag)), as_seen(manager, job))
    give_up_lambing(forest, "04-28", "04-30")
    expect lena.send(late) fails e and e.code == "changed_elsewhere"
    expect manager.send(Server.booking.book(seen, on("04-28"))) fails e
      and e.code == "changed_elsewhere"
  })
}

test "if taking a day back races with a booking, the job is left unbooked or contested"
    with scenarios {
  play(() => {
    forest = april_forest()
    Forest { lena, morag, job, .. } = copy forest
    give_up_lambing(forest, "04-28", "04-30")
    fewer = Answer { stance: :agreed, ranges: [range(forest, "Lambing", "04-29", "04-30")] }
    race_with_booking(forest, "04-28", answering(lena, job, morag, fewer), () => {
      expect answer_on(lena, job, morag) == fewer
    })
  })
}

test "a range of a yearly season is for one year, and gives up a leap day only by naming it"
    with scenarios {
  play(() => {
    forest = forest_with(lasting(1, "2028-02-01", "2028-03-31"))
    avoid(forest.lena, forest.morag, "02-01", "02-28", "Winter", :yearly)
    expect run_counts(forest).0 == 31
    expect give_up(forest, [range(forest, "Winter", "02-27", "02-28")]) fails e
      and e.kind is :invalid

    give_up(forest, [range(forest, "Winter", "2028-02-28", "2028-02-29")])
    expect run_counts(forest).0 == 33
    give_up(forest, [range(forest, "Winter", "2028-02-28", "2028-02-28")])
    expect clear_days(forest)
      == [days("2028-02-28", "2028-02-28"), days("2028-03-01", "2028-03-31")]
  })
}

// ## The sheet

test "a liaison records ranges under each of the dates, and the list of answers names them"
    with scenarios, test_tabs {
  play(() => {
    forest = april_forest()
    avoid(forest.lena, forest.morag, "04-03", "04-03", "Market", :weekly)
    tab = open_sheet(forest)
    tab.click("Just some days of Lambing")
    type_range(tab, "Lambing, range 1", "04-28", "04-30")
    tab.click("Just some days of Market")
    type_range(tab, "Market, range 1", "04-05", "04-20")
    tab.click("Add another range of Lambing")
    type_range(tab, "Lambing, range 2", "04-09", "04-11")
    tab.click("Save answer")
    expect tab.texts(css(".answers .exception")) == [
      "Gives up Apr 9–11, Apr 28–30, 2027 (Lambing).",
      "Gives up Apr 10, Apr 17, 2027 (Market).",
    ]
    expect clear_days(forest) == [days("04-09", "04-11"), days("04-28", "04-30")]

    // Saved ranges aren't taken for unsaved typing.
    tab.click("Record Morag’s answer")
    tab.click("Close")
    expect tab.count(css("dialog")) == 0

    tab.click("Record Morag’s answer")
    tab.click("Remove Lambing, range 1")
    expect range_in(tab, "Lambing, range 1") == days("04-28", "04-30")
    tab.click("Market (Every Saturday from Apr 3, 2027)")
    tab.click("Save answer")
    expect tab.texts(css(".answers .exception"))
      == ["Gives up Apr 28–30, 2027 (Lambing).", "Makes an exception for Market."]
  })
}

test "a range that's refused says why, and stays in the form" with scenarios, test_tabs {
  play(() => {
    forest = saturday_forest(length: 10)
    (first, last, why) = each(
      ("04-05", "04-09", "That range gives up no day."),
      ("04-12", "04-05", "The last day can't come before the first."),
    )
    tab = open_sheet(forest)
    tab.type("Conditions, or their own words", "Just this once")
    tab.click("Just some days of Market")
    type_range(tab, "Market, range 1", first, last)
    tab.click("Save answer")
    expect tab.has_text(css(".ranges"), why)
    expect answer_on(forest.lena, forest.job, forest.morag) == Answer { stance: :agreed }
    expect tab.value("Market, range 1, first day") == "2027-{first}"
    expect tab.value("Market, range 1, last day") == "2027-{last}"

    type_range(tab, "Market, range 1", "04-05", "04-12")
    tab.click("Save answer")
    expect run_counts(forest).0 == 4 and tab.has_text(css(".answers"), "Just this once")
  })
}

test "an unfinished range doesn't stop the form once it's out of sight" with scenarios, test_tabs {
  play(() => {
    forest = april_forest()
    tab = open_sheet(forest)
    tab.click("Just some days of Lambing")
    tab.type("Lambing, range 1, first day", "2027-04-28")
    if each(true, false) {
      tab.click("Lambing (Apr 1–30, 2027)")
    } else {
      tab.click("Remove Apr 1–30, 2027")
      tab.click("Remove")
    }

    tab.click("Save answer")
    expect tab.count(css("dialog")) == 0 and run_counts(forest).0 == 28
  })
}

test "a sheet saves an answer as it stands after the possible dates shrink"
    with scenarios, test_tabs {
  play(() => {
    forest = april_forest()
    Forest { manager, lena, job, .. } = copy forest
    give_up_lambing(forest, "04-28", "04-30")
    change_plan(manager, job, plan => plan.terms.windows = [days("04-01", "04-20")])
    before = history_of(lena, job)
    tab = open_sheet(forest)
    expect tab.is_visible("Apr 28–30, 2027: no longer possible for this job.")
    tab.click("Save answer")
    expect tab.count(css("dialog")) == 0 and history_of(lena, job) == before
    expect tab.count(css(".answers .exception")) == 0
  })
}

test "a sheet that was left open doesn't bring back a range that has lapsed"
    with scenarios, test_tabs {
  set_time_limit(2m)
  play(() => {
    forest = april_forest()
    Forest { manager, lena, morag, job, .. } = copy forest
    give_up_lambing(forest, "04-28", "04-30")
    tab = open_sheet(forest)
    tab.type("Conditions, or their own words", "Keep the gates shut")
    change_plan(manager, job, rewording: :changed_work, plan => plan.title = "Blasting")
    scenarios.wait(20s)

    // The page stops a press or two, to point out what has changed.
    for _ in 0..3 {
      if tab.is_visible("Save answer") { tab.click("Save answer") }
    }

    expect answer_on(lena, job, morag)
      == Answer { stance: :ask_again, conditions: "Keep the gates shut" }
  })
}
