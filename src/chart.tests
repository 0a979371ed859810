import test_tabs { BrowserTab, css }
import server/scenarios { wait }
import ../share/period { days, on }
import ../share/terms { Terms, lasting }
import ./dates { NewDates }
import ./jobs
import ./main { play }
import ./planning
import ./helpers/forests {
  Forest, another_job, april_forest, forest_with, give_up_lambing, small_forest, wedding_forest,
}
import ./helpers/office { avoid, book_from, change_plan, give_up_all, say, thinning }

fn numbers(tab: BrowserTab, outlook: Str) -> Text {
  tab.texts(css(".chart button.{outlook}")).join(" ")
}

// Reading a style takes Chromium, so the tests that use this are given more time.
// The grid lines that a box lies between. The first day's column begins at line 2.
fn lines(tab: BrowserTab, selector: Str) -> Text { tab.attribute(css(selector), "style") else "" }

test "each day is colored by the best run that it's in" with scenarios, test_tabs {
  play(() => {
    Forest { manager, lena, job, .. } = wedding_forest()
    change_plan(manager, job, plan => plan.terms.windows = [
      days("04-01", "04-19"), days("04-22", "04-30"),
    ])
    tab = lena.open_tab("/jobs/{job}")
    expect numbers(tab, "clear") == "13 14 15 16 17 18 19 22 23 24 25 26 28 29 30"
    expect numbers(tab, "one_away") == "1 2 3 4 5 6 7 8 11 12 27"
    expect numbers(tab, "blocked") == "9 10"
    expect numbers(tab, "impossible") == "20 21"
  })
}

test "each neighbor's row has their answer, and bars under the right days"
    with scenarios, test_tabs {
  set_time_limit(2m)
  play(() => {
    Forest { lena, morag, tom, job, .. } = wedding_forest()
    say(lena, job, tom, :declined)
    tab = lena.open_tab("/jobs/{job}")
    expect tab.texts(css(".neighbor .name")) == ["Morag Agreed", "Tom Said no"]
    expect tab.count(css(".chart .bar")) == 3
    expect lines(tab, "[data-tip='Lambing: Apr 1–10, 2027']") == "grid-column: 2 / 12;"
    expect lines(tab, "[data-tip='Wedding: Apr 9–12, 2027']") == "grid-column: 10 / 14;"

    give_up_all(lena, job, morag, "Lambing")
    tab.reload()
    expect tab.texts(css(".chart .given-up")) == ["Lambing"] and tab.count(css(".chart .bar")) == 3
  })
}

test "days that were given up have a bar of their own, which the legend explains"
    with scenarios, test_tabs {
  set_time_limit(2m)
  play(() => {
    forest = april_forest()
    give_up_lambing(forest, "04-28", "04-30")
    tab = forest.lena.open_tab("/jobs/{forest.job}")
    expect tab.count(css(".chart .bar")) == 2 and numbers(tab, "clear") == "28 29 30"
    expect lines(tab, "[data-tip='Lambing: Apr 1–27, 2027']") == "grid-column: 2 / 29;"
    expect lines(tab, ".chart .given-up") == "grid-column: 29 / 32;"
    expect tab.texts(css(".legend li:has(.given-up)")) == ["Given up for this job"]

    // A day that has stopped being possible isn't given up.
    change_plan(forest.manager, forest.job, plan => plan.terms.windows = [
      days("04-01", "04-28"), days("04-30", "04-30"),
    ])
    row = forest.lena.send(Server.chart.of_job(forest.job)).rows[0]
    expect row.avoided.map(it => it.days.short_label()) == ["Apr 1–27", "Apr 29"]
    expect row.given_up.map(it => it.days.short_label()) == ["Apr 28", "Apr 30"]
  })
}

test "dates that are for another job aren't drawn, even if an exception names them" with scenarios {
  play(() => {
    Forest { manager, lena, morag, job, .. } = small_forest()
    other = manager.send(Server.planning.create(thinning([morag])))
    lena.send(Server.dates.add(morag, NewDates {
      first: on("04-14"),
      reason: "Vet",
      only_for: other,
    }))

    expect lena.send(Server.jobs.one(other)).affected[0].clashing_ids.size == 1
    give_up_all(lena, job, morag, "Vet")
    row = lena.send(Server.chart.of_job(job)).rows[0]
    expect row.avoided.is_empty() and row.given_up.is_empty()
  })
}

test "a click on a green day chooses a clear run that has it" with scenarios, test_tabs {
  set_time_limit(2m)
  play(() => {
    Forest { lena, job, .. } = wedding_forest()
    tab = lena.open_tab("/jobs/{job}")
    tab.click("Mon, Apr 26: Suits everyone")
    expect tab.texts(css(".choice strong")) == ["Sat, Apr 24 – Mon, Apr 26, 2027"]
    expect lines(tab, ".chosen") == "grid-column: 25 / 28;"
    tab.click("Wed, Apr 14: Suits everyone")
    expect tab.texts(css(".choice strong")) == ["Wed, Apr 14 – Fri, Apr 16, 2027"]
  })
}

// Tabs to the next control that matches, and presses it.
fn press_by_keyboard(tab: BrowserTab, selector: Str) {
  for _ in 0..40 {
    if tab.count(css(":is({selector}):focus")) == 1 { return tab.press("enter") }
    tab.press("tab")
  }

  panic("Tab never reaches it")
}

test "a keyboard can choose each run, whoever is in its way" with scenarios, test_tabs {
  set_time_limit(2m)
  play(() => {
    forest = small_forest()
    (morag, tom) =
      each<(Stance, Stance)>((:not_asked, :declined), (:agreed, :thinking), (:agreed, :agreed))

    // The chart begins with a weekend, which isn't possible.
    terms = Terms { ..lasting(3, "04-03", "04-09"), weekdays_only: true }
    tab = forest.lena.open_tab("/jobs/{another_job(forest, "Haul", terms, morag, tom)}")
    press_by_keyboard(tab, "button.day, .clear-runs button")
    for run in [days("04-05", "04-07"), days("04-06", "04-08"), days("04-07", "04-09")] {
      expect tab.texts(css(".choice strong")) == [run.long_label()]
      press_by_keyboard(tab, "[aria-label='A day later']")
    }
  })
}

test "the chart drops days that have passed, but keeps those of work that's under way"
    with scenarios, test_tabs {
  set_time_limit(2m)
  play(() => {
    forest = small_forest()
    job = another_job(forest, "Haul", lasting(3, "02-20", "03-06"), :agreed, :agreed)
    first_day = forest.lena.open_tab("/jobs/{job}")
    expect first_day.texts(css(".chart button.day")).join(" ") == "1 2 3 4 5 6"
    first_day.close()  // An open tab would go on asking for changes all night.

    book_from(forest.manager, job, "03-01")
    wait(16h)
    tab = forest.lena.open_tab("/jobs/{job}")
    expect numbers(tab, "impossible") == "1" and numbers(tab, "clear") == "2 3 4 5 6"
    expect lines(tab, ".chart .booked") == "grid-column: 2 / 5;"
  })
}

test "on a phone, the chart opens at the first clear run, else the first that's one person away"
    with scenarios, test_tabs {
  set_time_limit(2m)
  play(() => {
    forest = forest_with(lasting(3, "04-01", "07-31"))
    Forest { manager, lena, morag, tom, job } = copy forest
    change_plan(manager, job, rewording: :correction, plan => {
      plan.description = "Chainsaws from eight to four. ".repeat(60)
    })

    (last_avoided, first_day) =
      each(("06-13", "Mon, Jun 14: Suits everyone"), ("07-31", "Mon, May 10: One person away"))
    avoid(lena, morag, "04-01", last_avoided)
    avoid(lena, tom, "04-01", "05-09")
    tab = lena.open_tab("/jobs")
    tab.resize(390, 700)
    tab.click("Thinning")
    wait(1s)
    (names, day) = (tab.bounding_box(css(".everyone")), tab.bounding_box(first_day))
    expect 0 <= day.x - (names.x + names.width) <= 60

    // Nothing is chosen, and the page itself stays at its top.
    expect tab.count(css(".choice")) == 0 and tab.bounding_box(css("h1")).y > 0
  })
}
