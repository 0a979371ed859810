import test_tabs { BrowserTab, css }
import server/scenarios { becomes_true, wait }
import ../share/period { days }
import ../share/terms { lasting }
import ./booking
import ./main { play }
import ./helpers/forests { Forest, another_job, booked_forest, small_forest, wedding_forest }
import ./helpers/office { as_seen, book_from, change_plan, say }
import ./helpers/users { signed_in }

fn cards(tab: BrowserTab, stage: Str, part: Str) -> List<Text> {
  tab.texts(css(".stage-{stage} {part}"))
}

test "with no jobs, the first screen says how to begin" with scenarios, test_tabs {
  play(() => {
    tab = signed_in("admin").open_tab("/")
    expect tab.address() == "/jobs" and tab.is_visible("No jobs yet") and tab.is_visible("New job")
  })
}

test "jobs are grouped by what they're waiting for, soonest first" with scenarios, test_tabs {
  play(() => {
    forest = wedding_forest()
    _ = another_job(forest, "Culvert", lasting(2, "06-01", "06-30"), :agreed, :declined)
    _ = another_job(forest, "Gate", lasting(2, "05-01", "05-30"), :thinking, :declined)
    _ = another_job(forest, "Ditch", lasting(2, "07-01", "07-30"), :declined, :declined)
    _ = another_job(forest, "Bridge", lasting(5, "04-01", "04-16"), :agreed, :agreed)
    book_from(
      forest.manager,
      another_job(forest, "Haul", lasting(1, "05-03", "05-07"), :agreed, :agreed),
      "05-04",
    )
    dropped = another_job(forest, "Burn", lasting(1, "05-03", "05-07"), :agreed, :agreed)
    forest.manager.send(Server.booking.cancel(as_seen(forest.manager, dropped)))

    tab = forest.lena.open_tab("/jobs")
    expect not tab.is_visible("New job") and tab.count(css(".stage-contested")) == 0
    expect cards(tab, "ready", ".news") == ["13 clear runs, from Tue, Apr 13."]
    expect cards(tab, "gathering", "h3") == ["Bridge", "Gate", "Culvert", "Ditch"]
    expect cards(tab, "gathering", ".news") == [
      "One person away: Morag or Tom.",
      "Waiting for 1 answer.",
      "One person away: Tom.",
      "Every run is blocked by two or more people.",
    ]
    expect cards(tab, "gathering", ".voices small")
      == ["2 of 2 agreed", "0 of 2 agreed", "1 of 2 agreed", "0 of 2 agreed"]
    expect cards(tab, "booked", ".news") == ["Tue, May 4, 2027"]
    expect tab.is_visible("Done or canceled (1)")

    // April 13 to 26 is the first clear stretch.
    expect tab.attribute(css(".stage-ready rect.clear[x='12']"), "width") == "14"
  })
}

test "a contested booking is flagged on every screen" with scenarios, test_tabs {
  play(() => {
    Forest { manager, lena, tom, job, .. } = booked_forest()
    tab = manager.open_tab("/neighbors")
    expect tab.count(css("nav .badge")) == 0
    say(lena, job, tom, :declined)
    expect becomes_true(3s, () => tab.texts(css("nav .badge")) == ["1 contested"])
    tab.visit("/jobs")
    expect cards(tab, "contested", ".by") == ["Contested by Tom."]
    expect cards(tab, "contested", "h3") == ["Thinning"] and cards(tab, "booked", "h3").is_empty()
  })
}

test "a job says so when its days have gone by" with scenarios, test_tabs {
  play(() => {
    forest = small_forest()
    change_plan(forest.manager, forest.job, plan => plan.terms.windows = [days("03-01", "03-03")])
    book_from(
      forest.manager,
      another_job(forest, "Haul", lasting(1, "03-01", "03-07"), :agreed, :agreed),
      "03-01",
    )
    expect forest.lena.send(Server.overview.all()).all(job => not job.is_overdue)

    wait(16h)
    expect forest.lena.open_tab("/jobs").texts(css(".news"))
      == ["Its possible dates have run out.", "Mar 1, 2027 has passed. Is it done?"]
  })
}
