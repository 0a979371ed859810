import tasks
import test_tabs { css }
import server/scenarios { kill, start }
import ../share/period { days }
import ../share/stance { Stance }
import ./booking
import ./dates
import ./jobs
import ./main { play }
import ./planning
import ./helpers/forests { Forest, small_forest, wedding_forest }
import ./helpers/office {
  answer_on, answering, as_seen, avoid, change_plan, give_up_all, say, thinning,
}

test "a liaison records a yes, with a condition and an exception" with scenarios, test_tabs {
  play(() => {
    Forest { lena, morag, tom, job, .. } = small_forest()
    avoid(lena, morag, "04-01", "04-20", "Lambing", :yearly)
    say(lena, job, tom, :thinking)
    tab = lena.open_tab("/jobs/{job}")
    expect tab.texts(css(".answers .badge")) == ["Not asked yet", "Thinking it over"]
    expect tab.is_visible("0 of 2 agreed")

    tab.click("Record Morag’s answer")
    tab.click("Agreed")
    tab.type("Conditions, or their own words", "Keep the gates shut")
    tab.click("Lambing (Apr 1–20, every year from 2027)")
    tab.click("Save answer")
    expect tab.texts(css(".answers .badge")) == ["Agreed", "Thinking it over"]
    expect tab.is_visible("1 of 2 agreed") and tab.has_text(css(".answers"), "Keep the gates shut")
    expect tab.texts(css(".history p"))[0]
      == "Morag: Agreed. “Keep the gates shut” Makes an exception for Lambing."
  })
}

test "a yes has to be asked for again if the job grows, but not if it shrinks"
    with scenarios, test_tabs {
  play(() => {
    Forest { manager, lena, morag, tom, job } = small_forest()
    say(lena, job, morag, :agreed)
    say(lena, job, tom, :declined)
    change_plan(manager, job, plan => plan.terms.length = 2)
    expect answer_on(lena, job, morag).stance is :agreed

    tab = manager.open_tab("/jobs/{job}/edit")
    expect tab.count(css(".alert")) == 0
    tab.type("Days in a row", "9")
    expect tab.has_text(css(".alert"), "Morag will have to be asked again")
    tab.click("Save")
    expect tab.texts(css(".answers .badge")) == ["Ask again", "Said no"]
  })
}

test "giving up this year's lambing doesn't give up next year's, if the job is put off"
    with scenarios, test_tabs {
  play(() => {
    Forest { manager, lena, morag, tom, job } = wedding_forest()
    give_up_all(lena, job, morag, "Lambing")
    change_plan(manager, job, plan => plan.terms.windows = [days("2028-04-01", "2028-04-30")])

    say(lena, job, tom, :agreed)
    tab = lena.open_tab("/jobs/{job}?ask={morag}")
    tab.click("Agreed")
    tab.click("Save answer")
    expect tab.texts(css(".clear-runs strong")) == ["Tue, Apr 11 – Sun, Apr 30, 2028"]
  })
}

test "an answer isn't saved for terms that the neighbor never heard" with scenarios {
  play(() => {
    Forest { manager, lena, morag, job, .. } = small_forest()
    late = answering(lena, job, morag, Answer { stance: :agreed })
    change_plan(manager, job, plan => plan.terms.length = 20)
    expect lena.send(late) fails e
      and e.message.starts_with("The manager has just changed this job.")
  })
}

test "a yes from an old screen doesn't overwrite a newer no" with scenarios {
  play(() => {
    Forest { manager, lena, morag, job, .. } = small_forest()
    late = answering(lena, job, morag, Answer { stance: :agreed })
    say(manager, job, morag, :declined)
    expect lena.send(late) fails e and e.code == "changed_elsewhere"
    expect answer_on(lena, job, morag).stance is :declined
  })
}

test "if two answers race with a job that grows, one at most is saved, and no yes is left"
    with scenarios {
  play(() => {
    Forest { manager, lena, morag, tom, job } = small_forest()
    yes = answering(lena, job, morag, Answer { stance: :agreed })
    no = answering(manager, job, morag, Answer { stance: :declined })
    var longer = thinning([morag, tom])
    longer.terms.length = 20
    growing = Server.planning.update(job, Edit.of(thinning([morag, tom]), longer))
    shift = each(0..3)
    simulate(only: [], () => {
      statuses = tasks.map_index(3, i => match (i + shift) % 3 {
        0 => lena.post_call(yes).status()
        1 => manager.post_call(no).status()
        else => manager.post_call(growing).status()
      })

      saved = List.filled_by(3, call => statuses[(call + 3 - shift) % 3] < 300)
      expected: Stance = match saved {
        [true, false, true] => :ask_again
        [false, true, true] => :declined
        [false, false, true] => :not_asked
        else => panic("the calls got {statuses}")
      }

      expect answer_on(lena, job, morag).stance == expected
    })
  })
}

test "taking a neighbor off a job and putting them back doesn't lose their no" with scenarios {
  play(() => {
    Forest { manager, lena, morag, tom, job } = small_forest()
    say(lena, job, tom, :declined)
    change_plan(manager, job, plan => plan.neighbor_ids = [morag])
    expect say(lena, job, tom, :agreed) fails e
      and e.message == "Tom isn't one of this job's neighbors."
    change_plan(manager, job, plan => plan.neighbor_ids = [morag, tom])
    expect answer_on(lena, job, tom).stance is :declined
  })
}

test "an answer is recorded once, even if it's sent again after a restart" with scenarios {
  play(() => {
    Forest { lena, morag, job, .. } = small_forest()
    call = answering(lena, job, morag, Answer { stance: :agreed })
    same_press = lena.with_header("idempotency-key", "k1")
    _ = same_press.send(call)
    kill()
    start([])
    _ = same_press.send(call)
    expect lena.send(Server.history.entries(job)).map(it => it.text)
      == ["Morag: Agreed.", "Set up."]
  })
}

test "nobody can pad a yes until it can't be taken back, or its job canceled" with scenarios {
  play(() => {
    Forest { manager, lena, morag, tom, job } = small_forest()
    padded = Answer { stance: :agreed, exceptions: ["x".repeat(1_020_000)] }
    for id in [morag, tom] { _ = lena.send(answering(lena, job, id, padded)) }

    no = Answer { ..answer_on(lena, job, morag), stance: :declined }
    expect lena.post_call(answering(lena, job, morag, no)).status() < 300
    expect manager.post_call(Server.booking.cancel(as_seen(manager, job))).status() < 300
  })
}

test "dates can be avoided for just one job" with scenarios, test_tabs {
  play(() => {
    Forest { manager, lena, morag, job, .. } = small_forest()
    other = manager.send(Server.planning.create(thinning([morag])))
    tab = lena.open_tab("/jobs/{job}?ask={morag}")
    tab.click("Add dates")
    tab.type("First day", "2027-04-12")
    tab.type("Applies to", job)
    tab.click("Save dates")
    expect tab.texts(css(".dates li div")) == ["Apr 12, 2027 Only for Thinning"]
    expect lena.send(Server.jobs.one(other)).affected[0].dates.is_empty()
    expect lena.send(Server.dates.diary(morag)).taken.is_empty()
  })
}

test "an exception is offered only for dates that fall within the job's" with scenarios, test_tabs {
  play(() => {
    Forest { lena, morag, job, .. } = small_forest()
    avoid(lena, morag, "04-30", "05-05", "Shearing")
    avoid(lena, morag, "05-01", "05-09", "Holiday")
    tab = lena.open_tab("/jobs/{job}?ask={morag}")
    expect tab.texts(css("dialog legend ~ label")) == ["Shearing (Apr 30 – May 5, 2027)"]
  })
}
