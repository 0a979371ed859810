// A range that's entered just as its dates are edited.
import calls { Edit }
import test_tabs { BrowserTab, css, wait }
import server/scenarios
import ../share/period { days, on }
import ./answers { Answer }
import ./dates { Details }
import ./main { play }
import ./helpers/forests {
  Forest, early_april_forest, edit_dates, range, run_counts, saturday_forest,
}
import ./helpers/office { answer_on, answering, avoid, book_from }
import ./helpers/races { race }
import ./helpers/sheet { last_day_field, open_sheet, range_in, type_range }

const row = "Market, range 1"
const saturdays = Details { first: on("04-03"), repeat: :weekly, reason: "Market" }
const wednesdays = Details { ..saturdays, first: on("04-07") }

fn enter_range(tab: BrowserTab) {
  tab.click("Just some days of Market")
  type_range(tab, row, "04-05", "04-12")
}

fn given_up(tab: BrowserTab) -> List<Text> { tab.texts(css(".answers .exception")) }

fn expect_refusal(tab: BrowserTab, forest: Forest) {
  expect answer_on(forest.lena, forest.job, forest.morag) == Answer { stance: :agreed }
  expect tab.has_text(css("#answer"), "have been edited since")
  expect range_in(tab, row) == days("04-05", "04-12")
}

test "a range is refused once if its dates have been edited since it was entered"
    with scenarios, test_tabs {
  play(() => {
    forest = saturday_forest(length: 3)
    tab = open_sheet(forest)
    enter_range(tab)
    edit_dates(forest, "Market", wednesdays)
    wait(each(0s, 20s))
    tab.click("Save answer")
    expect_refusal(tab, forest)
    expect run_counts(forest).0 == 16 and tab.has_text(css(".dates"), "Every Wednesday")
    expect book_from(forest.manager, forest.job, "04-06") fails e and e.kind is :invalid

    tab.click("Save answer")
    expect given_up(tab) == ["Gives up Apr 7, 2027 (Market)."] and run_counts(forest).0 == 19
  })
}

test "a refusal names each of the dates that were edited, as they now are"
    with scenarios, test_tabs {
  play(() => {
    forest = early_april_forest()
    avoid(forest.lena, forest.morag, "04-20", "04-25", "Guests")
    tab = open_sheet(forest)
    for (reason, first, last) in [("Lambing", "04-08", "04-10"), ("Guests", "04-20", "04-21")] {
      tab.click("Just some days of {reason}")
      type_range(tab, "{reason}, range 1", first, last)
    }

    for (reason, first, last) in [("Lambing", "04-01", "04-12"), ("Guests", "04-19", "04-25")] {
      edit_dates(forest, reason, Details { first: on(first), last: on(last), reason })
    }

    wait(20s)
    expect tab.texts(css(".dates strong")) == ["Apr 1–12, 2027", "Apr 19–25, 2027"]
    tab.click("Save answer")
    expect tab.texts(css("#answer .form-error")) == [
      "Some dates have been edited since you entered a range of them, and are now: Apr 1–12, 2027 (Lambing) and Apr 19–25, 2027 (Guests). Check those days with Morag, and save again.",
    ]

    tab.click("Save answer")
    expect tab.count(css("dialog")) == 0 and run_counts(forest).0 == 8
  })
}

test "a range that's entered after an edit on the same sheet is saved the first time"
    with scenarios, test_tabs {
  play(() => {
    forest = early_april_forest()
    tab = open_sheet(forest)
    tab.click("Edit Apr 1–10, 2027")
    tab.type(last_day_field, "2027-04-30")
    tab.click("Save dates")
    tab.click("Just some days of Lambing")
    type_range(tab, "Lambing, range 1", "04-28", "04-30")
    tab.click("Save answer")
    expect given_up(tab) == ["Gives up Apr 28–30, 2027 (Lambing)."] and run_counts(forest).0 == 1
  })
}

test "a range stays in the form even if an edit takes its dates out of the job's"
    with scenarios, test_tabs {
  play(() => {
    forest = saturday_forest(length: 3)
    tab = open_sheet(forest)
    enter_range(tab)
    edit_dates(forest, "Market", Details { ..saturdays, first: on("06-05") })
    wait(each(0s, 20s))
    tab.click("Save answer")
    expect_refusal(tab, forest)

    tab.click("Save answer")
    expect tab.has_text(css(".ranges"), "That range gives up no day.")
    tab.click("Remove {row}")
    tab.click("Save answer")
    expect tab.count(css("dialog")) == 0
  })
}

test "a range isn't stopped by a corrected reason, or by an edit to other dates"
    with scenarios, test_tabs {
  play(() => {
    forest = saturday_forest(length: 3)
    avoid(forest.lena, forest.morag, "06-01", "06-02", "Vet")
    tab = open_sheet(forest)
    enter_range(tab)
    edit_dates(forest, "Market", Details { ..saturdays, reason: "Farmers' market" })
    edit_dates(forest, "Vet", Details { first: on("06-08"), reason: "Vet" })
    wait(each(0s, 20s))
    tab.click("Save answer")
    expect given_up(tab) == ["Gives up Apr 10, 2027 (Farmers' market)."]
    expect run_counts(forest).0 == 19
  })
}

test "a ticked box isn't stopped by an edit, and gives up none of the new days"
    with scenarios, test_tabs {
  play(() => {
    forest = saturday_forest(length: 3)
    tab = open_sheet(forest)
    tab.click("Market (Every Saturday from Apr 3, 2027)")
    edit_dates(forest, "Market", wednesdays)
    wait(each(0s, 20s))
    tab.click("Save answer")
    expect tab.count(css("dialog")) == 0 and run_counts(forest).0 == 16
  })
}

test "it's when a range was entered that counts, and not when its sheet or its row was opened"
    with scenarios, test_tabs {
  play(() => {
    forest = saturday_forest(length: 3)
    tab = open_sheet(forest)
    tab.click("Just some days of Market")
    if each(false, true) { type_range(tab, row, "04-10", "04-10") }
    edit_dates(forest, "Market", wednesdays)
    wait(20s)
    type_range(tab, row, "04-05", "04-12")
    tab.click("Save answer")
    expect given_up(tab) == ["Gives up Apr 7, 2027 (Market)."]
  })
}

test "a range is refused if even one of its ends was entered before the edit"
    with scenarios, test_tabs {
  play(() => {
    forest = saturday_forest(length: 3)
    tab = open_sheet(forest)
    tab.click("Just some days of Market")
    tab.type("{row}, first day", "2027-04-05")
    edit_dates(forest, "Market", wednesdays)
    wait(20s)
    tab.type("{row}, last day", "2027-04-12")
    tab.click("Save answer")
    expect_refusal(tab, forest)
  })
}

test "a range is refused after any edit to its days, whatever else is done before the save"
    with scenarios, test_tabs {
  set_time_limit(2m)
  play(() => {
    forest = saturday_forest(length: 3)
    tab = open_sheet(forest)
    enter_range(tab)
    way = each("own edit", "later range", "no signal", "second edit", "ticked box")
    if way == "own edit" {
      tab.click("Edit Every Saturday from Apr 3, 2027")
      tab.type("First day", "2027-04-07")
      tab.click("Save dates")
    } else {
      if way == "ticked box" { tab.click("Market (Every Saturday from Apr 3, 2027)") }
      edit_dates(forest, "Market", wednesdays)
      wait(20s)
    }

    match way {
      "later range" => {
        tab.click("Add another range of Market")
        type_range(tab, "Market, range 2", "04-14", "04-14")
      }
      "no signal" => {
        tab.set_network(:offline)
        tab.click("Save answer")
        wait(1m)
        tab.set_network(:ok)
      }
      "second edit" => {
        tab.click("Save answer")
        wait(1s)
        edit_dates(forest, "Market", Details { ..saturdays, first: on("04-08") })
      }
      else => {}
    }

    tab.click("Save answer")
    expect_refusal(tab, forest)
    tab.click("Save answer")
    expect tab.count(css("dialog")) == 0
  })
}

test "if a range races with an edit, it gives up the Saturday or nothing" with scenarios {
  play(() => {
    forest = saturday_forest(length: 3)
    Forest { manager, lena, morag, job, .. } = copy forest
    given = range(forest, "Market", "04-05", "04-12")
    giving = answering(lena, job, morag, Answer { stance: :agreed, ranges: [given] })
    editing = Server.dates.update(morag, given.dates_id, Edit.of(saturdays, wednesdays))
    race(manager, editing, lena, giving, (is_edited, is_given) => {
      expect is_edited and run_counts(forest).0 == 16
      expect answer_on(lena, job, morag).ranges.map(it => it.days)
        == [days("04-10", "04-10")].filter(_ => is_given)
    })
  })
}
