// What becomes of unsaved work on the answer sheet.
import random { Rng }
import test_tabs { BrowserTab, css, wait }
import server/scenarios
import ../share/period { on }
import ../share/stance { Stance }
import ../share/terms { lasting }
import ./answers { Answer }
import ./dates
import ./draws { one_in, pick }
import ./job { Plan, Rewording }
import ./jobs
import ./main { play }
import ./plain
import ./helpers/forests { Forest, early_april_forest, forest_with, run_counts, small_forest }
import ./helpers/office { answer_on, avoid, book_from, change_plan, say, status_of }
import ./helpers/sheet { key_in, last_day_field, open_sheet }

const conditions = "Conditions, or their own words"
const name_link = "dialog h2 a"
const question = "Close without saving?"

fn stance_of(forest: Forest) -> Stance { answer_on(forest.lena, forest.job, forest.morag).stance }

// Opens Morag's sheet from her own page, so that Back has somewhere to go.
fn come_to_sheet(forest: Forest) -> BrowserTab {
  tab = forest.lena.open_tab("/neighbors/{forest.morag}")
  tab.click("Record their answer to Thinning")
  tab
}

fn leave(tab: BrowserTab, is_by_link: Bool) {
  if is_by_link { tab.click(css(name_link)) } else { tab.back() }
}

// ## Leaving

test "the sheet asks before it closes only if something would be lost" with scenarios, test_tabs {
  play(() => {
    Forest { lena, morag, job, .. } = small_forest()
    tab = lena.open_tab("/jobs/{job}?ask={morag}")
    tab.click("Add dates")
    tab.type("First day", "2027-04-12")
    tab.click("Cancel")
    tab.press("escape")
    expect tab.count(css("dialog")) == 0

    tab.click("Record Morag’s answer")
    tab.click("Agreed")
    tab.click("Close")
    tab.click("Discard it")
    expect tab.count(css("dialog")) == 0 and answer_on(lena, job, morag).stance is :not_asked

    tab.click("Record Morag’s answer")
    tab.click("Add dates")
    tab.click("Said no")
    tab.click("Cancel")
    tab.click("Save answer")
    expect tab.count(css("dialog")) == 0 and answer_on(lena, job, morag).stance is :declined
  })
}

test "nothing typed in the sheet is lost, whatever is pressed next" with scenarios, test_tabs {
  set_time_limit(2m)
  play(() => {
    Forest { lena, morag, job, .. } = small_forest()
    (screen, opener) =
      each(("/jobs/{job}", "Record Morag’s answer"), ("/ask", "Ask Morag about Thinning"))
    tab = lena.open_tab(screen)
    tab.click(opener)
    tab.click("Add dates")
    (has_dates, has_words) = each((true, false), (false, true), (true, true))
    if has_dates { tab.type("First day", "2027-04-12") }
    if has_words { tab.type(conditions, "Keep the gates shut") }

    expect tab.count(css("dialog button")) == 4  // A new one has to be tried below.
    pressed = each("escape", "Close", "Cancel", "Save dates", "Save answer")
    if pressed == "escape" { tab.press("escape") } else { tab.click(pressed) }
    if tab.is_visible(question) { tab.click("Go back") }

    if has_dates
        and pressed != "Cancel"
        and lena.send(Server.dates.diary(morag)).listed.is_empty() {
      expect tab.is_visible("First day") and tab.value("First day") == "2027-04-12"
    }

    if has_words and answer_on(lena, job, morag).conditions.is_empty() {
      expect tab.is_visible("Save answer") and tab.value(conditions) == "Keep the gates shut"
    }
  })
}

test "the sheet asks before a link or Back loses a no, and only then" with scenarios, test_tabs {
  play(() => {
    forest = early_april_forest()
    Forest { manager, lena, morag, job, .. } = copy forest
    book_from(manager, job, "04-12")
    (tab, is_by_link) = (come_to_sheet(forest), each(true, false))
    tab.click("Said no")
    leave(tab, is_by_link)
    expect tab.is_visible(question)
    tab.click("Go back")
    expect tab.is_checked("Said no") and tab.address() == "/jobs/{job}?ask={morag}"
    tab.click("Save answer")
    expect status_of(lena, job).is_contested()

    tab.click("Record Morag’s answer")
    leave(tab, is_by_link)
    expect tab.address() == "/neighbors/{morag}" and tab.browser_messages().is_empty()
  })
}

test "an edit that's discarded is asked about once, and doesn't come back"
    with scenarios, test_tabs {
  play(() => {
    tab = open_sheet(early_april_forest())
    type_dates(tab, is_edit: true)
    tab.click("Close")
    tab.click("Discard it")
    expect tab.count(css("dialog")) == 0 and tab.browser_messages().is_empty()

    tab.click("Record Morag’s answer")
    tab.click("Edit Apr 1–10, 2027")
    expect tab.value(last_day_field) == "2027-04-10"
  })
}

test "a sheet that was opened from Who to ask also asks before a link loses a no"
    with scenarios, test_tabs {
  play(() => {
    forest = forest_with(lasting(3, "04-01", "04-30"))
    say(forest.lena, forest.job, forest.morag, :thinking)
    tab = forest.lena.open_tab("/ask")
    tab.click("Ask Morag about Thinning")
    tab.click("Said no")
    leave(tab, is_by_link: true)
    expect tab.is_visible(question)
    tab.click("Go back")
    expect tab.is_checked("Said no")

    leave(tab, is_by_link: true)
    tab.click("Discard it")
    expect tab.address() == "/neighbors/{forest.morag}" and stance_of(forest) is :thinking
  })
}

test "a yes doesn't come back without the dates that were typed beside it"
    with scenarios, test_tabs {
  set_time_limit(2m)
  play(() => {
    forest = early_april_forest()
    say(forest.lena, forest.job, forest.morag, :thinking)
    (tab, is_edit) = (come_to_sheet(forest), each(true, false))
    type_dates(tab, is_edit)
    tab.click("Agreed")
    way = each("reload", "link", "back")
    if way == "reload" {
      tab.reload()
    } else {
      leave(tab, way == "link")
      if tab.is_visible(question) { tab.click("Discard it") }
      expect tab.address() == "/neighbors/{forest.morag}"
      if way == "link" { tab.back() } else { tab.forward() }
    }

    tab.click("Save answer")
    expect stance_of(forest) is :thinking and run_counts(forest).0 == 0

    tab.click("Record Morag’s answer")
    type_dates(tab, is_edit)
    tab.click("Save dates")
    tab.click("Agreed")
    tab.click("Save answer")
    expect run_counts(forest).0 == 8
  })
}

// Either way, she would then avoid April 1 to 20.
fn type_dates(tab: BrowserTab, is_edit: Bool) {
  tab.click(if is_edit { "Edit Apr 1–10, 2027" } else { "Add dates" })
  if not is_edit { tab.type("First day", "2027-04-11") }
  tab.type(last_day_field, "2027-04-20")
}

// ## A job that changes

fn say_yes_to_three_days(tab: BrowserTab) {
  tab.click("Agreed")
  tab.type(conditions, "Fine for three days")
}

test "a reload doesn't let a yes through for a job that has changed" with scenarios, test_tabs {
  set_time_limit(2m)
  play(() => {
    forest = small_forest()
    Forest { manager, lena, morag, tom, job } = copy forest
    tab = open_sheet(forest)
    say_yes_to_three_days(tab)
    if each(false, true) {
      tab.set_network(:offline)
      tab.click("Save answer")
      wait(1m)
    }

    change = each("length", "description", "title", "place")
    change_plan(manager, job, plan => match change {
      "length" => plan.terms.length = 20
      "description" => plan.description = "With blasting"
      "title" => plan.title = "Clear felling"
      else => plan.terms.place = "Mill Lane"
    })

    tab.set_network(:ok)
    tab.reload()
    tab.click("Save answer")
    expect answer_on(lena, job, morag) == Answer {}

    for id in [morag, tom] { say(lena, job, id, :agreed) }
    expect run_counts(forest).0 == (if change == "length" { 11 } else { 28 })
  })
}

test "a yes is stopped once if the job grows, even if that reaches the sheet with a save of dates"
    with scenarios, test_tabs {
  play(() => {
    forest = small_forest()
    tab = open_sheet(forest)
    say_yes_to_three_days(tab)
    tab.click("Add dates")
    tab.type("First day", "2027-06-01")
    change_plan(forest.manager, forest.job, plan => plan.terms.length = 20)
    tab.click("Save dates")
    tab.click("Save answer")
    expect stance_of(forest) is :not_asked
    expect tab.has_text(css("#answer"), "The manager has just changed this job.")

    tab.click("Save answer")
    expect stance_of(forest) is :agreed
  })
}

test "a yes is stopped if it was entered while the job was briefly smaller"
    with scenarios, test_tabs {
  play(() => {
    forest = small_forest()
    change_plan(forest.manager, forest.job, plan => plan.terms.length = 20)
    tab = open_sheet(forest)
    change_plan(forest.manager, forest.job, plan => plan.terms.length = 3)
    wait(20s)
    say_yes_to_three_days(tab)
    change_plan(forest.manager, forest.job, plan => plan.terms.length = 20)
    wait(each(0s, 20s))
    tab.click("Save answer")
    expect stance_of(forest) is :not_asked
  })
}

// ## Dates that aren't saved

test "a yes isn't saved without the dates that were typed beside it" with scenarios, test_tabs {
  play(() => {
    Forest { lena, morag, job, .. } = small_forest()
    tab = lena.open_tab("/jobs/{job}?ask={morag}")
    tab.click("Add dates")
    tab.type("First day", "2027-04-12")
    tab.click("Agreed")
    tab.click("Save answer")
    expect answer_on(lena, job, morag).stance is :not_asked
    expect tab.has_text(css("dialog"), "Save or cancel the new dates first.")

    tab.click("Save dates")
    tab.click("Save answer")
    expect answer_on(lena, job, morag).stance is :agreed and tab.count(css("dialog")) == 0
    expect lena.send(Server.dates.diary(morag)).listed.map(it => it.when) == ["Apr 12, 2027"]
  })
}

test "an unsaved edit stops the answer, and the sheet asks before it closes on one"
    with scenarios, test_tabs {
  play(() => {
    forest = early_april_forest()
    Forest { manager, lena, morag, job, .. } = copy forest
    avoid(lena, morag, "06-01", "06-02")
    book_from(manager, job, "04-12")
    tab = open_sheet(forest)
    tab.click("Edit Apr 1–10, 2027")
    tab.type(last_day_field, "2027-04-12")
    expect tab.is_disabled("Edit Jun 1–2, 2027") and not tab.is_visible("Add dates")
    tab.click("Thinking it over")
    tab.click("Save answer")
    expect tab.has_text(css("dialog"), "Save or cancel the edited dates first.")
    expect answer_on(lena, job, morag).stance is :agreed

    tab.click("Agreed")
    tab.click("Close")
    tab.click("Go back")
    tab.click("Save dates")
    tab.click("Edit Apr 1–12, 2027")
    tab.click("Cancel")
    tab.click("Save answer")
    expect tab.count(css("dialog")) == 0
    expect tab.texts(css(".banner p")) == [
      "Since it was booked, Morag’s dates to avoid have changed.",
      "Morag avoids Apr 12 (Lambing).",
    ]
  })
}

test "a mistyped or unfinished last day stops the answer, and the sheet asks before it closes"
    with scenarios, test_tabs {
  set_time_limit(3m)
  play(() => {
    forest = small_forest()
    say(forest.lena, forest.job, forest.tom, :agreed)
    avoid(forest.lena, forest.morag, "04-01", "04-01", "Lambing")
    tab = open_sheet(forest)
    tab.click("Edit Apr 1, 2027")
    key_in(tab, last_day_field, each("04312027", "0420"))
    tab.click("Close")
    expect tab.is_visible(question)
    tab.click("Go back")

    tab.click("Save dates")
    tab.click("Agreed")
    tab.click("Save answer")
    expect tab.has_text(css("#answer"), "Save or cancel the edited dates first.")
    expect stance_of(forest) is :not_asked

    tab.type(last_day_field, "2027-04-30")
    tab.click("Save dates")
    tab.click("Save answer")
    expect stance_of(forest) is :agreed and run_counts(forest).0 == 0
  })
}

// A page can't see what's in a date field that doesn't read, so no open form is taken for empty.
test "either form for dates is unsaved work, whatever it holds and whichever way out is tried"
    with scenarios, test_tabs {
  play(() => {
    forest = early_april_forest()
    tab = come_to_sheet(forest)
    tab.click(each("Add dates", "Edit Apr 1–10, 2027"))
    way = each("Close", "escape", "link", "back", "reload", "Save answer")
    match way {
      "Close" | "Save answer" => tab.click(way)
      "escape" => tab.press(way)
      "reload" => tab.reload()
      else => leave(tab, way == "link")
    }

    expect match way {
      "Save answer" => tab.is_visible(way) and tab.has_text(css("#answer"), "dates first.")
      "reload" => tab.browser_messages() == ["Leave site?"]
      else => tab.is_visible(question)
    }
  })
}

test "dates that are begun while an answer is on its way aren't lost when it's saved"
    with scenarios, test_tabs {
  play(() => {
    forest = early_april_forest()
    tab = open_sheet(forest)
    tab.type(conditions, "Keep the gates shut")
    tab.set_network(:late_request(5s))
    tab.click("Save answer")
    type_dates(tab, each(true, false))
    tab.set_network(:ok)
    wait(20s)
    expect tab.is_visible(last_day_field) and tab.value(last_day_field) == "2027-04-20"
    tab.click("Save dates")
    expect run_counts(forest).0 == 8
  })
}

// ## Whatever happens before the save

// An answer that has been entered and not saved, which is known by its words. `work` is the job
// that it was entered for, or that the liaison was last warned of.
data Entry { words: Text, work: Text, has_dates: Bool = false }

test "no answer is saved for other work, or without the dates beside it" with scenarios, test_tabs {
  set_time_limit(5m)
  play(() => {
    forest = early_april_forest()
    say(forest.lena, forest.job, forest.morag, :thinking)
    tab = come_to_sheet(forest)
    var rng = random.new(each(0..24)), entry = enter_answer(tab, "First call")
    var warned_of = work_of(forest)
    for step in 0..25 {
      match rng.below(8) {
        0 | 1 => work_on_dates(edit rng, tab, edit entry)
        2 => change_work(edit rng, forest, step)
        3 => tab.reload()
        4 => leave_and_return(edit rng, tab)
        5 => wait(5s)
        else => save_and_check(tab, forest, not one_in(edit rng, 4), edit entry, edit warned_of)
      }

      wait(1s)
      if not tab.is_visible("Save answer") { tab.click("Record Morag’s answer") }
      is_saved = answer_on(forest.lena, forest.job, forest.morag).conditions == entry.words
      if is_saved or tab.value(conditions) != entry.words {
        entry = enter_answer(tab, "Call {step}")
      }
    }
  })
}

fn work_on(tab: BrowserTab) -> Text { tab.texts(css("dialog .question"))[0] }

fn work_of(forest: Forest) -> Text {
  Plan { title, description, terms, .. } = forest.lena.send(Server.jobs.one(forest.job)).plan
  "{title} {terms.work()}. {terms.summary()}. {description}".trim()
}

// A saved yes would lapse with the work, and the form would then stop for that too.
fn enter_answer(tab: BrowserTab, words: Str) -> Entry {
  tab.click(if tab.is_checked("Said no") { "Thinking it over" } else { "Said no" })
  tab.type(conditions, words)
  Entry { words, work: work_on(tab) }
}

fn work_on_dates(edit rng: Rng, tab: BrowserTab, edit entry: Entry) {
  if tab.is_visible("Save dates") {
    tab.click(pick<Text>(edit rng, ["Save dates", "Cancel"]))
    entry.has_dates = false
    return
  }

  if one_in(edit rng, 2) {
    tab.click("Add dates")
    tab.type("First day", "2027-06-01")
  } else {
    tab.click(css(".dates li:first-child button", text: "Edit"))
    tab.type(last_day_field, "{plain.later(on(tab.value(last_day_field)), 1)}")
  }

  entry.has_dates = true
}

fn change_work(edit rng: Rng, forest: Forest, step: Int) {
  (part, rewording) = (rng.below(4), pick(edit rng, Rewording.all))
  change_plan(forest.manager, forest.job, rewording: rewording, plan => match part {
    0 => plan.title = "Title {step}"
    1 => plan.description = "Description {step}"
    2 => plan.terms.place = "Ride {step}"
    else => plan.terms.length += 1
  })
}

// Every way out has to ask, since there's always an unsaved answer.
fn leave_and_return(edit rng: Rng, tab: BrowserTab) {
  way = pick<Text>(edit rng, ["link", "back", "Close"])
  if way == "Close" { tab.click("Close") } else { leave(tab, way == "link") }
  expect tab.is_visible(question)
  if one_in(edit rng, 2) {
    words = tab.value(conditions)
    tab.click("Go back")
    expect tab.value(conditions) == words
    return
  }

  tab.click("Discard it")
  if way == "link" { tab.back() }
  if way == "back" { tab.forward() }
}

// `warned_of` is the work that was shown at the last warning, or else at the start.
fn save_and_check(
  tab: BrowserTab,
  forest: Forest,
  has_signal: Bool,
  edit entry: Entry,
  edit warned_of: Text,
) {
  if not has_signal { tab.set_network(:offline, optional: true) }
  tab.click("Save answer")
  if not has_signal { wait(35s) }

  if answer_on(forest.lena, forest.job, forest.morag).conditions == entry.words {
    expect work_of(forest) == entry.work and not entry.has_dates
  } else if entry.has_dates {
    expect tab.has_text(css("#answer"), "dates first.")
  } else if tab.has_text(css("#answer"), "changed") {
    expect work_on(tab) != warned_of
    (entry.work, warned_of) = (work_on(tab), work_on(tab))
  } else {
    expect not has_signal
  }

  tab.set_network(:ok)
}
