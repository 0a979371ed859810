import test_tabs { BrowserTab, css }
import server/scenarios { becomes_true }
import ../share/period { days, on }
import ../share/terms { lasting }
import ./dates { NewDates }
import ./history
import ./main { play }
import ./planning
import ./helpers/forests { Forest, another_job, small_forest, wedding_forest }
import ./helpers/office { avoid, book_from, change_plan, give_up_all, say, thinning }

fn clear_runs(tab: BrowserTab) -> List<Text> { tab.texts(css(".clear-runs li div")) }
fn near_runs(tab: BrowserTab) -> List<Text> { tab.texts(css(".near-runs li div")) }

test "a job lists the runs that suit everyone, and who is in the way of the others"
    with scenarios, test_tabs {
  play(() => {
    Forest { lena, job, .. } = wedding_forest()
    tab = lena.open_tab("/jobs/{job}")
    expect clear_runs(tab) == [
      "Tue, Apr 13 – Mon, Apr 26, 2027 12 days to start on",
      "Wed, Apr 28 – Fri, Apr 30, 2027 Fits exactly",
    ]
    expect near_runs(tab) == [
      "Thu, Apr 1 – Thu, Apr 8, 2027 Morag avoids Apr 1–8 (Lambing) Smallest ask: 3 days, Apr 1–3 (Lambing), for the run Apr 1–3, 2027.",
      "Sun, Apr 11 – Wed, Apr 14, 2027 Tom avoids Apr 11–12 (Wedding) Smallest ask: 1 day, Apr 12 (Wedding), for the run Apr 12–14, 2027.",
      "Sun, Apr 25 – Thu, Apr 29, 2027 Tom avoids Apr 27 Smallest ask: 1 day, Apr 27, for the run Apr 25–27, 2027.",
    ]
  })
}

test "nothing is clear until the last yes, which shows on the manager's screen at once"
    with scenarios, test_tabs {
  play(() => {
    Forest { manager, lena, morag, tom, job } = small_forest()
    tab = manager.open_tab("/jobs/{job}")
    expect clear_runs(tab).is_empty() and near_runs(tab).is_empty()

    say(lena, job, morag, :agreed)
    expect becomes_true(
      3s,
      () => near_runs(tab) == [
        "Thu, Apr 1 – Fri, Apr 30, 2027 Tom hasn’t been asked Smallest ask: just their yes, for the run Apr 1–3, 2027.",
      ],
    )
    expect clear_runs(tab).is_empty()

    say(lena, job, tom, :agreed)
    expect becomes_true(
      3s,
      () => clear_runs(tab) == ["Thu, Apr 1 – Fri, Apr 30, 2027 28 days to start on"],
    )
  })
}

test "an exception, or dates for one job, make no difference to another job" with scenarios {
  play(() => {
    Forest { manager, lena, morag, job, .. } = wedding_forest()
    other = manager.send(Server.planning.create(thinning([morag])))
    say(lena, other, morag, :agreed)
    give_up_all(lena, job, morag, "Lambing")
    lena.send(Server.dates.add(morag, NewDates { first: on("04-20"), only_for: job }))

    expect lena.send(Server.good_days.of_job(job)).clear.map(it => it.days.short_label())
      == ["Apr 1–8", "Apr 13–19", "Apr 21–26", "Apr 28–30"]
    expect lena.send(Server.good_days.of_job(other)).clear.map(it => it.days.short_label())
      == ["Apr 11–30"]
  })
}

test "stepping through the days says who is in the way of each run" with scenarios, test_tabs {
  play(() => {
    Forest { lena, job, .. } = wedding_forest()
    tab = lena.open_tab("/jobs/{job}")
    tab.click("Choose Apr 13–26, 2027")
    expect tab.texts(css(".choice .verdict")) == [
      "Tue, Apr 13 – Thu, Apr 15, 2027 Clear. Everyone has agreed, and nobody avoids these days.",
    ]
    tab.click("A day earlier")
    expect tab.texts(css(".choice p")) == ["Tom avoids Apr 12 (Wedding)."]
    tab.visit("/jobs/{job}?start=2027-04-10")
    expect tab.texts(css(".choice p"))
      == ["Morag avoids Apr 10 (Lambing).", "Tom avoids Apr 10–12 (Wedding)."]
    tab.visit("/jobs/{job}?start=2027-04-29")
    expect tab.is_visible("A run from Apr 29, 2027 doesn’t fit the possible dates.")
    tab.visit("/jobs/{job}?start=2027-02-28")
    expect tab.is_visible("Feb 28, 2027 has already passed.")
  })
}

test "long lists of runs and of history start short, and can be shown in full"
    with scenarios, test_tabs {
  play(() => {
    Forest { manager, lena, morag, tom, job } = small_forest()
    change_plan(manager, job, plan => plan.terms.windows = [days("04-01", "05-21")])
    for id in [morag, tom] { say(lena, job, id, :agreed) }
    avoid(lena, tom, "04-04", "04-04", "Church", :weekly)
    for number in 1..=3 { lena.send(Server.history.add_note(job, "Note {number}")) }

    // Seven Sundays cut the dates into eight clear stretches.
    tab = lena.open_tab("/jobs/{job}")
    expect clear_runs(tab).size == 5 and tab.count(css(".history p")) == 6
    tab.click("Show 3 more")
    tab.click("Show all 7")
    expect clear_runs(tab).size == 8 and tab.texts(css(".history p")).last() == "Set up."
  })
}

// A one-day job in February or March 2028, to which both neighbors have agreed.
fn leap_year_forest() -> Forest {
  forest = small_forest()
  job = another_job(forest, "Gate", lasting(1, "2028-02-01", "2028-03-31"), :agreed, :agreed)
  Forest { ..forest, job }
}

test "a leap day can't be booked between a neighbor's February and their March"
    with scenarios, test_tabs {
  play(() => {
    Forest { manager, lena, morag, job, .. } = leap_year_forest()
    (first, last) = each(("02-01", "02-28"), ("2028-02-01", "2028-02-28"), ("2026-12-01", "02-28"))
    avoid(lena, morag, first, last, "Winter", :yearly)
    avoid(lena, morag, "03-01", "03-31", "Lambing", :yearly)
    found = lena.send(Server.good_days.of_job(job))
    expect found.clear.is_empty()
    expect found.near_misses.map(it => (it.name, it.stretch.run_count)) == [("Morag", 60)]
    expect near_runs(lena.open_tab("/jobs/{job}")) == [
      "Tue, Feb 1 – Fri, Mar 31, 2028 Morag avoids Feb 1–29 (Winter) and avoids Mar 1–31 (Lambing) Smallest ask: 1 day, Feb 1 (Winter), for the run Feb 1, 2028.",
    ]
    expect book_from(manager, job, "2028-02-29") fails e
      and e.message == "That run isn't clear. Morag avoids Feb 29 (Winter)."
  })
}

test "February 28 alone, and dates that come just once, leave a leap day free" with scenarios {
  play(() => {
    Forest { lena, morag, job, .. } = leap_year_forest()
    from_leap_day = (days("2028-02-29", "2028-03-31"), 32)
    if each(true, false) {
      avoid(lena, morag, "02-28", "02-28", repeat: :yearly)
      expect lena.send(Server.good_days.of_job(job)).clear.map(it => (it.days, it.run_count))
        == [(days("2028-02-01", "2028-02-27"), 27), from_leap_day]
    } else {
      avoid(lena, morag, "2028-02-01", "2028-02-28")
      expect lena.send(Server.good_days.of_job(job)).clear.map(it => (it.days, it.run_count))
        == [from_leap_day]
    }
  })
}
