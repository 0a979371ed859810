// A yes or an exception lasts only as long as what it was given for.
import test_tabs { css }
import server/scenarios { TestClient, kill, start }
import ../share/period { days, on }
import ../share/stance { Stance }
import ../share/terms { lasting }
import ./answers { Answer }
import ./asking
import ./booking
import ./calendar
import ./good_days { GoodDays }
import ./history
import ./jobs
import ./main { play }
import ./neighbors
import ./helpers/forests { Forest, agreed_and_booked, agreed_forest, another_job, small_forest }
import ./helpers/office {
  answer_on, answering, as_seen, avoid, book_from, change_plan, dates_named, history_of, say,
  status_of,
}
import ./helpers/races { race_with_booking }
import ./helpers/users { invited }

// Morag's and Tom's, in that order.
fn stances(office: TestClient, job_id: Str) -> List<Stance> {
  office.send(Server.jobs.one(job_id)).affected.map(it => it.answer.stance)
}

// Morag avoids April 1 to 4, but makes an exception for this job.
fn answer_with_exception(forest: Forest, stance: Stance, conditions: Str = "") {
  Forest { lena, morag, job, .. } = copy forest
  avoid(lena, morag, "04-01", "04-04", "Lambing")
  exceptions = [dates_named(lena, morag, "Lambing").version]
  _ = lena.send(answering(lena, job, morag, Answer { stance, conditions, exceptions }))
}

// ## New words

const description_field = "What the neighbors should know"

test "new words aren't saved over a yes unless the manager says what they mean" with scenarios {
  play(() => {
    Forest { manager, job, .. } = agreed_and_booked()
    (page, history) = (Server.jobs.one(job), Server.history.entries(job))
    before = (manager.send(page), manager.send(history))
    is_title = each(false, true)
    expect change_plan(manager, job, plan => {
      if is_title { plan.title = "Blasting" } else { plan.description = "Blasting all night" }
    }) fails e and e.kind is :invalid

    expect (manager.send(page), manager.send(history)) == before
  })
}

test "changed work asks everyone again, and contests the booking until the manager keeps it"
    with scenarios, test_tabs {
  play(() => {
    (Forest { manager, lena, morag, tom, job }, (crew, _)) =
      (agreed_and_booked(), invited("cy", :crew))
    tab = manager.open_tab("/jobs/{job}/edit")
    tab.type(description_field, "Blasting all night")
    expect not tab.is_checked("Only a correction") and not tab.is_checked("The work has changed")
    tab.click("Save")
    expect tab.is_visible("Say whether this is only a correction, or the work has changed.")
    expect manager.send(Server.jobs.one(job)).plan.description == "Two trucks a day"

    tab.click("The work has changed")
    tab.click("Save")
    expect tab.texts(css(".answers .badge")) == ["Ask again", "Ask again"]
    expect tab.is_visible("Contested: Mon, Apr 5 – Wed, Apr 7, 2027")
    expect tab.texts(css(".banner p")) == [
      "Since it was booked, the work has changed.",
      "Morag has to be asked again.",
      "Tom has to be asked again.",
    ]
    expect tab.texts(css(".history p"))[..2] == [
      "Booking contested: the work has changed.",
      "Plan changed. The description was “Two trucks a day”, and is now “Blasting all night”. The work has changed. Anyone who agreed has to be asked again.",
    ]
    expect lena.send(Server.asking.calls()).map(it => it.id) == [morag, tom]
    expect crew.send(Server.calendar.month_page(none)).upcoming.map(it => (it.run, it.firmness))
      == [(days("04-05", "04-07"), :contested)]

    kill()
    start([])
    for id in [morag, tom] {
      expect manager.send(Server.booking.keep(as_seen(manager, job))) fails e
        and e.message.contains("has to be asked again")
      say(lena, job, id, :agreed)
    }

    expect status_of(lena, job).is_contested()
    manager.send(Server.booking.keep(as_seen(manager, job)))
    expect not status_of(lena, job).is_contested()
  })
}

test "a correction keeps the answers and the booking, and isn't chosen the next time"
    with scenarios, test_tabs {
  play(() => {
    Forest { manager, job, .. } = agreed_and_booked()
    tab = manager.open_tab("/jobs/{job}/edit")
    tab.type(description_field, "Two timber trucks a day")
    tab.click("Only a correction")
    tab.click("Save")
    expect tab.texts(css(".answers .badge")) == ["Agreed", "Agreed"]
    expect tab.is_visible("Booked for Mon, Apr 5 – Wed, Apr 7, 2027")
    expect tab.texts(css(".history p"))[0]
      == "Plan changed. The description was “Two trucks a day”, and is now “Two timber trucks a day”. Only a correction."

    tab.click("Edit")
    expect not tab.is_visible("Only a correction")
    tab.type("Title", "Blasting")
    expect not tab.is_checked("Only a correction") and not tab.is_checked("The work has changed")
  })
}

test "an exception alone calls for a choice, and changed work ends it but keeps a no"
    with scenarios {
  play(() => {
    forest = small_forest()
    Forest { manager, lena, morag, job, .. } = copy forest
    answer_with_exception(forest, :declined, "Not with that contractor")
    expect change_plan(manager, job, plan => plan.title = "Blasting") fails e
      and e.field == "rewording"
    change_plan(manager, job, rewording: :changed_work, plan => plan.title = "Blasting")
    expect answer_on(lena, job, morag)
      == Answer { stance: :declined, conditions: "Not with that contractor" }
    expect status_of(lena, job) is :planning
  })
}

test "with no yes or exception, new words need no choice, and still go in the history"
    with scenarios, test_tabs {
  play(() => {
    Forest { manager, lena, tom, job, .. } = small_forest()
    say(lena, job, tom, :declined)
    tab = manager.open_tab("/jobs/{job}/edit")
    tab.type("Title", "Larch thinning")
    tab.type(description_field, "Two trucks a day")
    expect not tab.is_visible("Only a correction")
    tab.click("Save")
    expect tab.texts(css(".history p"))[0]
      == "Plan changed. The title was “Thinning”, and is now “Larch thinning”. The description was blank, and is now “Two trucks a day”."
  })
}

test "a save that asks for more needs no choice, and can't pass as a correction"
    with scenarios, test_tabs {
  play(() => {
    Forest { manager, lena, job, .. } = agreed_forest()
    if each(true, false) {
      tab = manager.open_tab("/jobs/{job}/edit")
      tab.type("Title", "Felling")
      tab.click("Only a correction")
      tab.type("Days in a row", "4")
      expect not tab.is_visible("Only a correction")
      tab.click("Save")
    } else {
      change_plan(manager, job, rewording: :correction, plan => {
        plan.title = "Felling"
        plan.terms.length = 4
      })
    }

    expect stances(lena, job) == [:ask_again, :ask_again]
    expect history_of(lena, job)[0]
      == "Plan changed. The title was “Thinning”, and is now “Felling”. It now needs 4 days within Apr 1–10, 2027. Anyone who agreed has to be asked again."
  })
}

test "a yes that comes in while new words are on their way calls for a choice too"
    with scenarios, test_tabs {
  play(() => {
    Forest { manager, lena, morag, job, .. } = small_forest()
    tab = manager.open_tab("/jobs/{job}/edit")
    tab.type("Title", "Blasting")
    tab.set_network(:late_request(5s))
    tab.click("Save")
    say(lena, job, morag, :agreed)
    tab.set_network(:ok)
    scenarios.wait(20s)
    expect lena.send(Server.jobs.one(job)).plan.title == "Thinning"

    tab.click("The work has changed")
    tab.click("Save")
    expect tab.is_visible("Blasting") and stances(lena, job) == [:ask_again, :not_asked]
  })
}

test "an answer from a screen that shows older words is refused, and what was typed stays"
    with scenarios, test_tabs {
  play(() => {
    Forest { manager, lena, morag, job, .. } = agreed_and_booked()
    (conditions, is_on_its_way) = ("Conditions, or their own words", each(true, false))
    tab = lena.open_tab("/jobs/{job}?ask={morag}")
    tab.type(conditions, "Keep the gates shut")
    if is_on_its_way {
      tab.set_network(:late_request(5s))
      tab.click("Save answer")
    }

    change_plan(manager, job, rewording: :correction, plan => {
      plan.description = "Two timber trucks a day"
    })

    tab.set_network(:ok)
    scenarios.wait(20s)
    if not is_on_its_way { tab.click("Save answer") }
    expect answer_on(lena, job, morag) == Answer { stance: :agreed }
    expect not status_of(lena, job).is_contested()
    expect tab.has_text(css("dialog"), "Two timber trucks a day")
    expect tab.value(conditions) == "Keep the gates shut"

    tab.click("Save answer")
    expect answer_on(lena, job, morag).conditions == "Keep the gates shut"
  })
}

// ## Moving away

test "a yes doesn't outlast its neighbor, and moving back restores nothing"
    with scenarios, test_tabs {
  play(() => {
    forest = agreed_and_booked()
    Forest { manager, lena, tom, job, .. } = copy forest
    refused = another_job(forest, "Gate", lasting(2, "05-01", "05-30"), :agreed, :declined)
    finished = another_job(forest, "Haul", lasting(1, "03-01", "03-06"), :agreed, :agreed)
    book_from(manager, finished, "03-01")
    manager.send(Server.booking.finish(as_seen(manager, finished)))
    others = [refused, finished].map(id => (as_seen(lena, id).value, history_of(lena, id)))

    (tab, job_tab) = (lena.open_tab("/neighbors/{tom}"), manager.open_tab("/jobs/{job}"))
    tab.click("Mark as moved away")
    for button in ["They’ve moved away", "Mark as back"] {
      tab.click(button)
      job_tab.reload()
      expect job_tab.texts(css(".answers .badge")) == ["Agreed", "Ask again"]
      expect job_tab.is_visible("Contested: Mon, Apr 5 – Wed, Apr 7, 2027")
      expect job_tab.texts(css(".banner p"))
        == ["Since it was booked, Tom has moved away.", "Tom has to be asked again."]
      expect history_of(lena, job)[..2] == [
        "Booking contested: Tom has moved away.",
        "Tom has moved away, which ends any yes or exception that they gave.",
      ]
      expect [refused, finished].map(id => (as_seen(lena, id).value, history_of(lena, id)))
        == others
    }
  })
}

test "marking someone as moved away asks first, and a new yes can still be recorded for them"
    with scenarios, test_tabs {
  play(() => {
    Forest { lena, tom, job, .. } = agreed_forest()
    tab = lena.open_tab("/neighbors/{tom}")
    tab.click("Mark as moved away")
    expect tab.has_text(css("dialog"), "This ends their yeses and exceptions")
    tab.click("Cancel")
    expect not lena.send(Server.neighbors.one(tom)).has_left
    expect stances(lena, job) == [:agreed, :agreed]

    tab.click("Mark as moved away")
    tab.click("They’ve moved away")
    expect stances(lena, job) == [:agreed, :ask_again]
    say(lena, job, tom, :agreed)
    expect stances(lena, job) == [:agreed, :agreed]
  })
}

test "moving away ends an exception too, and keeps the conditions and a no" with scenarios {
  play(() => {
    forest = agreed_forest()
    Forest { lena, morag, job, .. } = copy forest
    (given, left) = each((Stance.agreed, Stance.ask_again), (Stance.declined, Stance.declined))
    answer_with_exception(forest, given, "Keep the gates shut")
    lena.send(Server.neighbors.set_left(morag, true))
    expect answer_on(lena, job, morag) == Answer { stance: left, conditions: "Keep the gates shut" }
    expect status_of(lena, job) is :planning
    expect history_of(lena, job)[0].starts_with("Morag has moved away")
  })
}

test "a move doesn't contest a booking that the neighbor was taken off" with scenarios {
  play(() => {
    Forest { manager, lena, morag, tom, job } = agreed_forest()
    change_plan(manager, job, plan => plan.neighbor_ids = [morag])
    book_from(manager, job, "04-05")
    lena.send(Server.neighbors.set_left(tom, true))
    expect not status_of(lena, job).is_contested()
      and history_of(lena, job)[0].starts_with("Booked")
  })
}

test "the list of jobs doesn't say that a leaver has objected" with scenarios, test_tabs {
  play(() => {
    Forest { lena, morag, tom, job, .. } = agreed_and_booked()
    lena.send(Server.neighbors.set_left(tom, true))
    say(lena, job, morag, :declined)
    expect lena.open_tab("/jobs").is_visible("Contested by Morag.")
  })
}

test "if a move races with a booking, the job is left unbooked or contested" with scenarios {
  play(() => {
    forest = agreed_forest()
    race_with_booking(forest, "04-05", Server.neighbors.set_left(forest.tom, true), () => {
      expect stances(forest.lena, forest.job) == [:agreed, :ask_again]
    })
  })
}

test "a new name keeps the answers, so the form says what to do for a new occupant"
    with scenarios, test_tabs {
  play(() => {
    Forest { lena, tom, job, .. } = agreed_and_booked()
    tab = lena.open_tab("/neighbors/{tom}")
    tab.click("Edit details")
    expect tab.has_text(css("dialog"), "A new occupant needs their own entry")
    tab.type("Name", "Tom Hale")
    tab.click("Save")
    expect tab.texts(css("h1")) == ["Tom Hale"]
    expect stances(lena, job) == [:agreed, :agreed] and not status_of(lena, job).is_contested()
  })
}

// ## Coming back

fn runs_of(office: TestClient, job_id: Str) -> GoodDays {
  office.send(Server.good_days.of_job(job_id))
}

test "a reopened job has to be agreed afresh, as the manager is told before canceling"
    with scenarios, test_tabs {
  play(() => {
    forest = agreed_forest()
    Forest { manager, lena, morag, tom, job } = copy forest
    answer_with_exception(forest, :agreed, "Keep the gates shut")
    expect runs_of(lena, job).clear.sum(it => it.run_count) == 8

    tab = manager.open_tab("/jobs/{job}")
    tab.click("Cancel the job")
    warning = tab.texts(css("dialog"))[0]
    tab.click("Cancel it")
    tab.click("Reopen")
    expect tab.texts(css(".answers .badge")) == ["Ask again", "Ask again"]
    expect warning.contains("each yes then becomes “Ask again”, and every exception ends")
    expect answer_on(lena, job, morag)
      == Answer { stance: :ask_again, conditions: "Keep the gates shut" }
    expect runs_of(lena, job) == GoodDays {}
    expect history_of(lena, job)[0] == "Reopened. Anyone who agreed has to be asked again."

    for id in [morag, tom] { say(lena, job, id, :agreed) }
    expect runs_of(lena, job).clear.map(it => (it.days, it.run_count))
      == [(days("04-05", "04-10"), 4)]
  })
}

test "a neighbor who is put back on a job has to be asked again, and nobody else does"
    with scenarios {
  play(() => {
    Forest { manager, lena, morag, tom, job } = agreed_forest()
    change_plan(manager, job, plan => plan.neighbor_ids = [morag])
    change_plan(manager, job, plan => plan.neighbor_ids = [morag, tom])
    expect stances(lena, job) == [:agreed, :ask_again]
    found = runs_of(lena, job)
    expect found.clear.is_empty()
    expect found.near_misses.map(it => (it.name, it.stretch.run_count)) == [("Tom", 8)]
    expect history_of(lena, job)[0]
      == "Plan changed. Tom added. That ends any yes or exception that they gave before."
  })
}

test "a neighbor who is put back keeps their no and their conditions, but not an exception"
    with scenarios {
  play(() => {
    forest = agreed_forest()
    Forest { manager, lena, morag, tom, job } = copy forest
    answer_with_exception(forest, :declined, "Not with that contractor")
    change_plan(manager, job, plan => plan.neighbor_ids = [tom])
    change_plan(manager, job, plan => plan.neighbor_ids = [morag, tom])
    expect answer_on(lena, job, morag)
      == Answer { stance: :declined, conditions: "Not with that contractor" }
  })
}

test "new words need no choice if the only yes is from someone who is off the job" with scenarios {
  play(() => {
    Forest { manager, lena, morag, tom, job } = small_forest()
    say(lena, job, tom, :agreed)
    change_plan(manager, job, plan => plan.neighbor_ids = [morag])
    change_plan(manager, job, plan => {
      plan.title = "Blasting"
      plan.neighbor_ids = [morag, tom]
    })

    expect stances(lena, job) == [:not_asked, :ask_again]
  })
}

test "releasing the dates keeps the answers" with scenarios {
  play(() => {
    Forest { manager, lena, job, .. } = agreed_and_booked()
    manager.send(Server.booking.release(as_seen(manager, job)))
    expect stances(lena, job) == [:agreed, :agreed]
  })
}

test "a sheet that was left open doesn't bring back a yes or an exception that has lapsed"
    with scenarios, test_tabs {
  set_time_limit(2m)
  play(() => {
    forest = agreed_forest()
    Forest { manager, lena, morag, tom, job } = copy forest
    answer_with_exception(forest, :agreed)
    tab = lena.open_tab("/jobs/{job}?ask={morag}")
    tab.type("Conditions, or their own words", "Keep the gates shut")
    tab.set_network(:late_request(5s))
    tab.click("Save answer")
    match each("changed work", "move", "reopening", "return") {
      "changed work" =>
        change_plan(manager, job, rewording: :changed_work, plan => plan.title = "Blasting")
      "move" => manager.send(Server.neighbors.set_left(morag, true))
      "reopening" => {
        manager.send(Server.booking.cancel(as_seen(manager, job)))
        manager.send(Server.booking.reopen(as_seen(manager, job)))
      }
      else => {
        change_plan(manager, job, plan => plan.neighbor_ids = [tom])
        change_plan(manager, job, plan => plan.neighbor_ids = [morag, tom])
      }
    }

    tab.set_network(:ok)
    scenarios.wait(20s)
    expect answer_on(lena, job, morag) == Answer { stance: :ask_again }

    // The page stops a press or two, to point out what has changed.
    for _ in 0..3 {
      if tab.is_visible("Save answer") { tab.click("Save answer") }
    }

    expect answer_on(lena, job, morag)
      == Answer { stance: :ask_again, conditions: "Keep the gates shut" }
  })
}
