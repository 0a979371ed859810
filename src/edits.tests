// Editing dates to avoid.
import calls { Edit }
import test_tabs { BrowserTab, css }
import server/scenarios { TestClient, kill, start, wait }
import ../share/period { days, on }
import ../share/terms { lasting }
import ./asking
import ./avoided { Repeat }
import ./booking
import ./chart
import ./dates { Details, ListedDates, NewDates }
import ./jobs
import ./main { play }
import ./helpers/forests {
  Forest, another_job, clear_days, early_april_forest, forest_with, give_up, range, run_counts,
}
import ./helpers/office {
  answer_on, as_seen, avoid, book_from, give_up_all, giving_up_all, history_of, is_contested,
  removing,
}
import ./helpers/races { race, race_with_booking }
import ./helpers/sheet { fields_of, last_day_field, open_sheet }
import ./helpers/users { invited }

fn listed(forest: Forest) -> List<ListedDates> {
  forest.lena.send(Server.dates.diary(forest.morag)).listed
}

fn entry(first: Str, last: Str, reason: Str = "Lambing", repeat: Repeat = :once) -> Details {
  Details { first: on(first), last: on(last), repeat, reason }
}

// The call that a form for Morag's first dates would make, if it were opened now.
fn editing(forest: Forest, details: Details) -> calls.ExportCall<Details> {
  dates = listed(forest)[0]
  Server.dates.update(forest.morag, dates.id, Edit.of(dates.details, details))
}

fn change_to(
  forest: Forest,
  first: Str,
  last: Str,
  reason: Str = "Lambing",
  repeat: Repeat = :once,
) {
  _ = forest.lena.send(editing(forest, entry(first, last, reason, repeat)))
}

fn give_up_every_day(forest: Forest) {
  give_up_all(forest.lena, forest.job, forest.morag, "Lambing")
}

fn give_up_last_days(forest: Forest) {
  give_up(forest, [range(forest, "Lambing", "04-08", "04-10")])
}

fn clear_count(forest: Forest) -> Int { run_counts(forest).0 }

test "correcting a reason leaves the runs, the answer and the booking as they were" with scenarios {
  play(() => {
    forest = early_april_forest()
    Forest { manager, lena, job, .. } = copy forest
    (is_whole, clear) = each((false, 21), (true, 28))
    if is_whole { give_up_every_day(forest) } else { give_up_last_days(forest) }
    book_from(manager, job, "04-08")
    (before, history) = (as_seen(lena, job), history_of(lena, job))
    expect clear_count(forest) == clear

    change_to(forest, "04-01", "04-10", "Calving")
    page = lena.send(Server.jobs.one(job))
    expect clear_count(forest) == clear and not is_contested(forest.lena, forest.job)
    expect page.standing == before.value and history_of(lena, job) == history
    expect page.thanks.map(it => (it.name, it.days)) == [("Morag", [days("04-08", "04-10")])]
    row = lena.send(Server.chart.of_job(job)).rows[0]
    expect (row.avoided + row.given_up).map(it => it.label)
      == List.filled(if is_whole { 1 } else { 2 }, Text("Calving"))
  })
}

test "shortened dates keep their exceptions, and so do those that are then put back"
    with scenarios {
  play(() => {
    forest = early_april_forest()
    (is_whole, last, clear) = each((true, "04-05", 28), (false, "04-09", 21))
    if is_whole {
      give_up_every_day(forest)
      book_from(forest.manager, forest.job, "04-02")
    } else {
      give_up_last_days(forest)
    }

    for day in [last, "04-10"] {
      change_to(forest, "04-01", day)
      expect clear_count(forest) == clear and not is_contested(forest.lena, forest.job)
    }
  })
}

test "an exception doesn't grow with its dates, even if it's saved after they've grown"
    with scenarios {
  play(() => {
    forest = early_april_forest()
    Forest { lena, job, .. } = copy forest
    (giving, is_late) = (giving_up_all(lena, job, forest.morag, "Lambing"), each(false, true))
    if not is_late { _ = lena.send(giving) }
    change_to(forest, "04-01", "04-20")
    if is_late { _ = lena.send(giving) }
    kill()
    start([])
    expect clear_days(forest) == [days("04-01", "04-10"), days("04-21", "04-30")]

    change_to(forest, "04-08", "04-20")
    expect clear_days(forest) == [days("04-01", "04-10"), days("04-21", "04-30")]
    expect lena.send(Server.jobs.one(job)).affected[0].exceptions
      == ["Gives up Apr 8–10, 2027 (Lambing)."]
    row = lena.send(Server.chart.of_job(job)).rows[0]
    expect row.given_up.map(it => it.days) == [days("04-08", "04-10")]
    expect row.avoided.map(it => it.days) == [days("04-11", "04-20")]

    change_to(forest, "04-03", "04-03", repeat: :weekly)
    expect clear_days(forest)
      == [days("04-01", "04-16"), days("04-18", "04-23"), days("04-25", "04-30")]
  })
}

test "dates that grow contest a booking only on a day that wasn't given up" with scenarios {
  play(() => {
    forest = early_april_forest()
    Forest { manager, lena, job, .. } = copy forest
    if each(true, false) { give_up_every_day(forest) } else { give_up_last_days(forest) }
    book_from(manager, job, "04-10")
    change_to(forest, "03-20", "04-10")
    expect not is_contested(forest.lena, forest.job)

    change_to(forest, "03-20", "04-11")
    expect is_contested(forest.lena, forest.job)
    expect history_of(lena, job)[0]
      == "Booking contested: Morag has changed their dates, and now avoids Apr 11 (Lambing)."
  })
}

test "an edit that gets in a booking's way contests it, until the manager keeps it" with scenarios {
  play(() => {
    forest = early_april_forest()
    Forest { manager, lena, morag, job, .. } = copy forest
    book_from(manager, job, "04-12")
    change_to(forest, "04-01", "04-11")
    expect not is_contested(forest.lena, forest.job)

    change_to(forest, "04-01", "04-12")
    [call] = lena.send(Server.asking.calls()) else panic("only Morag is in the way")
    expect is_contested(forest.lena, forest.job) and call.id == morag
    expect call.questions[0].ask?.ranges == [range(forest, "Lambing", "04-12", "04-12")]

    // These take no more of its days, so they give the job's history nothing to add.
    history = history_of(lena, job)
    change_to(forest, "04-01", "04-12", "Calving")
    change_to(forest, "04-01", "04-10")
    expect is_contested(forest.lena, forest.job) and history_of(lena, job) == history
    manager.send(Server.booking.keep(as_seen(manager, job)))
    expect not is_contested(forest.lena, forest.job)
  })
}

test "an edit is checked as new dates are, and the crew can't make one" with scenarios {
  play(() => {
    (forest, (crew, _)) = (early_april_forest(), invited("cy", :crew))
    Forest { lena, morag, tom, .. } = copy forest
    (before, history) = (listed(forest), history_of(lena, morag))
    expect change_to(forest, "04-10", "04-01") fails e and e.field == "last"
    expect change_to(forest, "02-01", "02-10") fails e and e.field == "first"
    expect change_to(forest, "04-01", "04-10", repeat: :weekly) fails e and e.field == "last"
    expect crew.send(editing(forest, entry("04-01", "04-05"))) fails e and e.kind is :forbidden
    change = Edit.of(before[0].details, entry("04-01", "04-05"))
    expect lena.send(Server.dates.update(tom, before[0].id, change)) fails e and e.kind is :invalid
    expect listed(forest) == before
      and history_of(lena, morag) == history
      and clear_count(forest) == 18

    change_to(forest, "02-01", "02-10", repeat: :yearly)
    expect clear_count(forest) == 28
  })
}

test "the history shows a change to just the first time of dates that repeat" with scenarios {
  play(() => {
    forest = early_april_forest()
    change_to(forest, "2026-02-01", "2026-02-10", "", :yearly)
    change_to(forest, "02-01", "02-10", "", :yearly)
    expect history_of(forest.lena, forest.morag)[0]
      == "Dates to avoid changed from Feb 1–10, every year from 2026 to Feb 1–10, every year from 2027."
  })
}

test "dates that are for one job stay so, and no others change" with scenarios {
  play(() => {
    forest = forest_with(lasting(3, "04-01", "04-30"))
    Forest { lena, morag, tom, job, .. } = copy forest
    other = another_job(forest, "Gate", lasting(3, "04-01", "04-30"), :agreed, :agreed)
    lena.send(Server.dates.add(morag, NewDates {
      first: on("04-01"),
      last: on("04-10"),
      only_for: job,
    }))

    for id in [morag, tom] { avoid(lena, id, "06-01", "06-10") }
    (hers, his) = (listed(forest)[1], lena.send(Server.dates.diary(tom)))

    change_to(forest, "04-01", "04-20")
    expect clear_count(forest) == 8 and clear_count(Forest { ..forest, job: other }) == 28
    expect listed(forest)[1..] == [hers] and lena.send(Server.dates.diary(tom)) == his
  })
}

test "of two edits at once, just one is saved" with scenarios {
  play(() => {
    forest = early_april_forest()
    entries = [entry("04-01", "04-12"), entry("04-01", "04-10", "Calving")]
    edits = entries.map(it => editing(forest, it))
    race(forest.lena, edits[0], forest.manager, edits[1], (is_first, is_second) => {
      expect is_first != is_second
      expect listed(forest).map(it => it.details) == [entries[if is_first { 0 } else { 1 }]]
    })
  })
}

test "if an edit races with a booking that it falls on, the job is left unbooked or contested"
    with scenarios {
  play(() => {
    forest = early_april_forest()
    longer = entry("04-01", "04-12")
    race_with_booking(forest, "04-12", editing(forest, longer), () => {
      expect listed(forest).map(it => it.details) == [longer]
    })
  })
}

// ## The form

fn open_form(office: TestClient, forest: Forest, is_on_sheet: Bool = false) -> BrowserTab {
  Forest { morag, job, .. } = copy forest
  tab = office.open_tab(if is_on_sheet { "/jobs/{job}?ask={morag}" } else { "/neighbors/{morag}" })
  tab.click("Edit Apr 1–10, 2027")
  tab
}

test "a liaison moves lambing and corrects its name, and saving it again adds nothing"
    with scenarios, test_tabs {
  play(() => {
    forest = early_april_forest()
    Forest { lena, morag, job, .. } = copy forest
    before = history_of(lena, morag)
    tab = open_form(lena, forest, is_on_sheet: each(false, true))
    expect fields_of(tab) == ["Lambing", "2027-04-01", "2027-04-10", "once"]
    tab.type("Reason", "Calving")
    tab.type("First day", "2027-04-08")
    tab.type(last_day_field, "2027-04-20")
    tab.click("Save dates")
    expect tab.texts(css(".dates li div")) == ["Apr 8–20, 2027 Calving"]
    expect answer_on(lena, job, morag).stance is :agreed and clear_count(forest) == 13
    expect clear_days(forest) == [days("04-01", "04-07"), days("04-21", "04-30")]

    tab.click("Edit Apr 8–20, 2027")
    expect fields_of(tab) == ["Calving", "2027-04-08", "2027-04-20", "once"]
    tab.click("Save dates")
    expect not tab.is_visible("Save dates")
    expect history_of(lena, morag)
      == [Text("Dates to avoid changed from Apr 1–10, 2027 (Lambing) to Apr 8–20, 2027 (Calving).")]
        + before
  })
}

test "dates can become one day of every week" with scenarios, test_tabs {
  play(() => {
    forest = early_april_forest()
    tab = open_form(forest.manager, forest)
    tab.type("First day", "2027-04-03")
    tab.type(last_day_field, "")
    tab.type("How often", "weekly")
    tab.click("Save dates")
    expect clear_count(forest) == 16
    expect clear_days(forest) == [
      days("04-04", "04-09"), days("04-11", "04-16"), days("04-18", "04-23"),
      days("04-25", "04-30"),
    ]
    tab.click("Edit Every Saturday from Apr 3, 2027")
    expect fields_of(tab) == ["Lambing", "2027-04-03", "", "weekly"]
  })
}

test "an edit that's refused says why, and stays in the form" with scenarios, test_tabs {
  play(() => {
    forest = early_april_forest()
    (first, last, repeat, why) = each(
      ("2027-04-10", "2027-04-01", "once", "The last day can't come before the first."),
      ("2027-02-01", "2027-02-10", "once", "Those dates have already passed."),
      ("2027-04-01", "2027-04-10", "weekly", "can last up to 6 days"),
    )
    tab = open_form(forest.lena, forest)
    tab.type("First day", first)
    tab.type(last_day_field, last)
    tab.type("How often", repeat)
    tab.click("Save dates")
    expect tab.has_text(css(".pair"), why) and fields_of(tab) == ["Lambing", first, last, repeat]
    expect clear_count(forest) == 18
  })
}

test "a form can't save over a colleague's edit or removal, even once its screen shows that"
    with scenarios, test_tabs {
  play(() => {
    forest = early_april_forest()
    (tab, is_removed) =
      (open_form(forest.manager, forest, is_on_sheet: each(false, true)), each(false, true))
    if is_removed {
      forest.lena.send(removing(forest.lena, forest.morag, listed(forest)[0].id))
    } else {
      change_to(forest, "04-01", "04-12")
    }

    wait(each(0s, 20s))
    tab.type("Reason", "Calving")
    for _ in 0..2 {
      tab.click("Save dates")
      expect tab.has_text(
        css("form.card"),
        if is_removed { "Someone has removed" } else { "Someone has changed" },
      )
      expect fields_of(tab) == ["Calving", "2027-04-01", "2027-04-10", "once"]
      expect listed(forest).map(it => it.details)
        == [entry("04-01", "04-12")].filter(_ => not is_removed)
    }

    tab.click("Cancel")
    if not is_removed {
      tab.click("Edit Apr 1–12, 2027")
      expect fields_of(tab) == ["Lambing", "2027-04-01", "2027-04-12", "once"]
    }
  })
}

test "dates that a colleague has just edited aren't removed unseen" with scenarios, test_tabs {
  play(() => {
    forest = early_april_forest()
    tab = forest.manager.open_tab("/neighbors/{forest.morag}")
    tab.click("Remove Apr 1–10, 2027")
    change_to(forest, "04-01", "04-20")

    // The server refuses it, or else the page does, once the edit has reached it.
    (delay, why) = each(
      (0s, "Someone has just changed these dates."),
      (20s, "this has changed since you opened it"),
    )
    wait(delay)
    tab.click("Remove")
    expect tab.screen().contains(why) and clear_count(forest) == 8

    // An edit of their own doesn't stop them.
    tab.click("Edit Apr 1–20, 2027")
    tab.type("Reason", "Calving")
    tab.click("Save dates")
    tab.click("Remove Apr 1–20, 2027")
    tab.click("Remove")
    expect clear_count(forest) == 28
  })
}

// ## Exceptions on the sheet

const as_it_was = "Lambing (Apr 1–10, 2027), before the dates were edited"

fn boxes_of(tab: BrowserTab) -> List<(Text, Bool)> {
  tab.texts(css("dialog legend ~ label")).map(label => (label, tab.is_checked(label)))
}

test "an exception for dates that were shortened keeps their box, and can be saved as it stands"
    with scenarios, test_tabs {
  play(() => {
    forest = early_april_forest()
    give_up_every_day(forest)
    book_from(forest.manager, forest.job, "04-02")
    change_to(forest, "04-01", "04-05")
    tab = open_sheet(forest)
    expect boxes_of(tab) == [("Lambing (Apr 1–5, 2027)", true)]
    tab.click("Save answer")
    expect tab.texts(css(".answers .exception")) == ["Makes an exception for Lambing."]
    expect not is_contested(forest.lena, forest.job)

    tab.click("Record Morag’s answer")
    tab.click("Lambing (Apr 1–5, 2027)")
    tab.click("Save answer")
    expect is_contested(forest.lena, forest.job) and clear_count(forest) == 23
  })
}

test "dates that have grown have a box of their own, and more of their days can be given up"
    with scenarios, test_tabs {
  play(() => {
    forest = early_april_forest()
    give_up_every_day(forest)
    book_from(forest.manager, forest.job, "04-10")
    change_to(forest, "04-01", "04-20")
    tab = open_sheet(forest)
    expect boxes_of(tab) == [("Lambing (Apr 1–20, 2027)", false), (as_it_was, true)]
    expect tab.has_text(css(".ask-box"), "2 days, Apr 11–12 (Lambing)")

    (pressed, clear, said) = each(
      ("Fill in these days", 18, "Gives up Apr 1–12, 2027 (Lambing)."),
      ("Lambing (Apr 1–20, 2027)", 28, "Makes an exception for Lambing."),
      (as_it_was, 8, ""),
    )
    tab.click(pressed)
    tab.click("Save answer")
    expect clear_count(forest) == clear and tab.texts(css(".answers .exception")).join(" ") == said
  })
}

test "a box that's ticked before an edit arrives gives up only the days that it showed"
    with scenarios, test_tabs {
  play(() => {
    forest = early_april_forest()
    tab = open_sheet(forest)
    tab.click("Lambing (Apr 1–10, 2027)")
    change_to(forest, "04-01", "04-20")
    if each(false, true) {
      wait(20s)
      expect boxes_of(tab) == [("Lambing (Apr 1–20, 2027)", false), (as_it_was, true)]
    }

    tab.click("Save answer")
    expect clear_days(forest) == [days("04-01", "04-10"), days("04-21", "04-30")]
  })
}

test "days that are taken back while their dates are elsewhere stay taken back"
    with scenarios, test_tabs {
  play(() => {
    forest = early_april_forest()
    (is_whole, takes_back) = (each(true, false), each(true, false))
    if is_whole { give_up_every_day(forest) } else { give_up_last_days(forest) }
    change_to(forest, "05-01", "05-10")
    history = history_of(forest.lena, forest.job)
    tab = open_sheet(forest)
    if takes_back {
      tab.click(if is_whole { as_it_was } else { "Remove Lambing, range 1" })
    }

    tab.click("Save answer")
    expect tab.count(css("dialog")) == 0
    expect (history_of(forest.lena, forest.job) != history) == takes_back

    change_to(forest, "04-01", "04-10")
    expect clear_count(forest) == (if takes_back { 18 } else if is_whole { 28 } else { 21 })
  })
}
