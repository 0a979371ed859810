// The smallest ask.
import calls { Edit }
import test_tabs { BrowserTab, css }
import server/scenarios { becomes_true, wait }
import ../share/period { days }
import ../share/terms { lasting }
import ./booking
import ./good_days
import ./main { play }
import ./neighbors
import ./state { Contact }
import ./helpers/forests {
  Forest, april_forest, clear_days, forest_with, give_up_lambing, range, run_counts,
  saturday_forest,
}
import ./helpers/office { answer_on, as_seen, avoid, book_from, say, status_of }
import ./helpers/sheet { range_in }

// The ask of each entry under "One person away".
fn asks_of(forest: Forest) -> List<Text> {
  forest.lena.send(Server.good_days.of_job(forest.job)).near_misses.map(it => it.ask.words)
}

test "the smallest ask has the fewest days, and the earliest run wins a tie" with scenarios {
  play(() => {
    if each(true, false) {
      expect asks_of(april_forest()) == ["3 days, Apr 1–3 (Lambing), for the run Apr 1–3, 2027"]
    } else {
      expect asks_of(saturday_forest(length: 10))
        == ["1 day, Apr 10 (Market), for the run Apr 4–13, 2027"]
    }
  })
}

test "a day counts once however many dates take it, and not at all once it's given up"
    with scenarios {
  play(() => {
    forest = april_forest()
    avoid(forest.lena, forest.morag, "04-02", "04-02", "Vet")
    expect asks_of(forest) == ["3 days, Apr 1–3 (Lambing, Vet), for the run Apr 1–3, 2027"]
    give_up_lambing(forest, "04-01", "04-03")
    expect asks_of(forest) == ["1 day, Apr 2 (Vet), for the run Apr 1–3, 2027"]
  })
}

test "each entry has its own smallest ask, and Who to ask has the smallest in the job"
    with scenarios, test_tabs {
  play(() => {
    forest = forest_with(lasting(3, "04-01", "04-30"))
    Forest { lena, morag, tom, job, .. } = copy forest
    avoid(lena, morag, "04-01", "04-14", "Lambing")
    avoid(lena, morag, "04-17", "04-30", "Calving")
    expect asks_of(forest) == ["1 day, Apr 14 (Lambing), for the run Apr 14–16, 2027"]

    avoid(lena, tom, "04-14", "04-14")
    tab = lena.open_tab("/jobs/{job}")
    second = "Smallest ask: 1 day, Apr 17 (Calving), for the run Apr 15–17, 2027."
    expect tab.texts(css(".near-runs strong"))
      == ["Thu, Apr 1 – Tue, Apr 13, 2027", "Thu, Apr 15 – Fri, Apr 30, 2027"]
    expect tab.texts(css(".near-runs .ask"))
      == ["Smallest ask: 3 days, Apr 1–3 (Lambing), for the run Apr 1–3, 2027.", second]
    tab.visit("/ask")
    expect tab.texts(css(".call h2")) == ["Morag"] and tab.texts(css(".ask")) == [second]
  })
}

// ## The sheet

fn ask_shown(tab: BrowserTab) -> List<Text> { tab.texts(css(".ask-box p")) }

fn ask_from_list(forest: Forest) -> BrowserTab {
  tab = forest.lena.open_tab("/ask")
  tab.click("Ask Morag about Thinning")
  tab
}

fn grant(tab: BrowserTab) {
  tab.click("Fill in these days")
  tab.click("Save answer")
}

test "the button fills in just the Saturday that's needed, and saves nothing by itself"
    with scenarios, test_tabs {
  play(() => {
    forest = saturday_forest(length: 10)
    tab = forest.lena.open_tab("/jobs/{forest.job}")
    tab.click("Ask Morag about Apr 1–30, 2027")
    expect ask_shown(tab) == ["Ask for 1 day, Apr 10 (Market), for the run Apr 4–13, 2027."]
    tab.click("Just some days of Market")
    for _ in 0..2 { tab.click("Fill in these days") }
    expect tab.count(css(".ranges .row")) == 1
    expect range_in(tab, "Market, range 1") == days("04-10", "04-10")
    expect run_counts(forest).0 == 0

    tab.press("escape")
    tab.click("Go back")
    tab.click("Save answer")
    expect clear_days(forest) == [days("04-04", "04-16")]
    expect tab.texts(css(".choice.is-clear strong")) == ["Sun, Apr 4 – Tue, Apr 13, 2027"]
  })
}

test "the button fills in each of the dates that take a day, and keeps what was given up"
    with scenarios, test_tabs {
  play(() => {
    forest = april_forest()
    avoid(forest.lena, forest.morag, "04-02", "04-02", "Vet")
    if each(false, true) { give_up_lambing(forest, "04-01", "04-03") }
    grant(ask_from_list(forest))
    expect answer_on(forest.lena, forest.job, forest.morag).ranges
      == [range(forest, "Lambing", "04-01", "04-03"), range(forest, "Vet", "04-02", "04-02")]
    expect clear_days(forest) == [days("04-01", "04-03")]
  })
}

test "a run that's chosen on the chart has its own ask, for just the one in its way"
    with scenarios, test_tabs {
  play(() => {
    forest = april_forest()
    tab = forest.lena.open_tab("/jobs/{forest.job}")
    tab.click("Tue, Apr 20: One person away")
    tab.click("Tom has agreed")
    expect ask_shown(tab).is_empty()
    tab.click("Close")

    tab.click("Ask Morag")
    expect ask_shown(tab) == ["Ask for 3 days, Apr 20–22 (Lambing), for the run Apr 20–22, 2027."]

    // The ask follows dates that come up during the call.
    tab.click("Add dates")
    tab.type("Reason", "Vet")
    tab.type("First day", "2027-04-21")
    tab.click("Save dates")
    grant(tab)
    expect clear_days(forest) == [days("04-20", "04-22")]
  })
}

test "on a bad line, a sheet never shows the ask of the run that was chosen before"
    with scenarios, test_tabs {
  play(() => {
    forest = april_forest()
    tab = forest.lena.open_tab("/jobs/{forest.job}?start=2027-04-20")
    tab.set_network(:offline)
    tab.click("Ask Morag about Apr 1–30, 2027")
    expect ask_shown(tab).is_empty()
    tab.set_network(:ok)
    wait(20s)
    expect ask_shown(tab) == ["Ask for 3 days, Apr 1–3 (Lambing), for the run Apr 1–3, 2027."]
  })
}

test "the button doesn't say yes for someone who is thinking it over" with scenarios, test_tabs {
  play(() => {
    forest = april_forest()
    say(forest.lena, forest.job, forest.morag, :thinking)
    tab = ask_from_list(forest)
    expect ask_shown(tab)
      == ["Ask for their yes and 3 days, Apr 1–3 (Lambing), for the run Apr 1–3, 2027."]
    grant(tab)
    expect answer_on(forest.lena, forest.job, forest.morag).stance is :thinking
    expect run_counts(forest).0 == 0

    tab.click("Ask Morag about Thinning")
    expect ask_shown(tab) == ["Ask for just their yes, for the run Apr 1–3, 2027."]
    expect not tab.is_visible("Fill in these days")
    tab.click("Agreed")
    tab.click("Save answer")
    expect clear_days(forest) == [days("04-01", "04-03")]
  })
}

test "someone in the way of a booking is asked for what the booked run needs"
    with scenarios, test_tabs {
  play(() => {
    forest = april_forest()
    Forest { manager, lena, morag, job, .. } = copy forest
    give_up_lambing(forest, "04-20", "04-25")
    book_from(manager, job, "04-21")
    give_up_lambing(forest, "04-20", "04-22")
    tab = ask_from_list(forest)
    expect tab.texts(css(".ask")) == ["Ask: 1 day, Apr 23 (Lambing), for the run Apr 21–23, 2027."]
    grant(tab)
    manager.send(Server.booking.keep(as_seen(manager, job)))

    avoid(lena, morag, "04-22", "04-22", "Shearing")
    expect status_of(lena, job).is_contested()
    expect becomes_true(3s, () => {
      tab.texts(css(".ask")) == ["Ask: 1 day, Apr 22 (Shearing), for the run Apr 21–23, 2027."]
    })
  })
}

test "a day that has passed can still be given up for work that's under way"
    with scenarios, test_tabs {
  play(() => {
    forest = forest_with(lasting(3, "03-01", "03-10"))
    Forest { manager, lena, morag, job, .. } = copy forest
    book_from(manager, job, "03-01")
    avoid(lena, morag, "03-01", "03-01", "Vet")
    wait(16h)

    tab = lena.open_tab("/jobs/{job}?ask={morag}")
    tab.click("Fill in these days")
    expect range_in(tab, "Vet, range 1") == days("03-01", "03-01")
    tab.click("Save answer")
    manager.send(Server.booking.keep(as_seen(manager, job)))
  })
}

test "on a phone, the ask and its button need no scrolling, however long the notes are"
    with scenarios, test_tabs {
  set_time_limit(2m)
  play(() => {
    forest = april_forest()
    wordy = Contact { name: "Morag", phone: "01632 960 120", notes: "Ring the house. ".repeat(120) }
    _ = forest.lena.send(
      Server.neighbors.update(forest.morag, Edit.of(Contact { name: "Morag" }, wordy))
    )
    tab = forest.lena.open_tab("/ask")
    tab.resize(360, 640)
    tab.click("Ask Morag about Thinning")
    box = tab.bounding_box(css(".ask-box"))
    expect box.y >= 0 and box.y + box.height <= 640

    tab.click("Fill in these days")
    wait(1s)
    for target in ["Lambing, range 1, first day", "Save answer"] {
      filled = tab.bounding_box(target)
      expect filled.y >= 0 and filled.y + filled.height <= 641
    }
  })
}
