import test_tabs { BrowserTab, css }
import server/scenarios { wait }
import ../share/terms { lasting }
import ./booking
import ./main { play, play_in }
import ./helpers/forests { another_job, booked_forest, small_forest }
import ./helpers/office { as_seen, book_from, say }
import ./helpers/users { invited }

// Reading a style takes Chromium, so the tests that use this are given more time.
// The grid lines that a bar lies between in the month's nth week. Monday begins at line 1.
fn lines(tab: BrowserTab, week: Int, firmness: Literal) -> Text {
  tab.attribute(css(".week:nth-child({week + 1}) .{firmness}"), "style") else ""
}

test "the crew see what's booked and what's contested, and nothing else" with scenarios, test_tabs {
  set_time_limit(2m)
  play(() => {
    forest = booked_forest()
    _ = another_job(forest, "Not booked", lasting(1, "04-01", "04-30"), :agreed, :agreed)
    book_from(
      forest.manager,
      another_job(forest, "Culvert", lasting(6, "04-28", "05-30"), :agreed, :agreed),
      "04-29",
    )
    say(forest.lena, forest.job, forest.tom, :declined)

    tab = invited("cy", :crew).0.open_tab("/")
    expect tab.address() == "/calendar" and tab.texts(css("nav a")) == ["Calendar"]
    expect tab.is_visible("March 2027")
      and tab.texts(css(".today")) == ["1"]
      and tab.count(css(".work")) == 0
    expect tab.texts(css(".upcoming li")) == [
      "Thinning Tue, Apr 13 – Thu, Apr 15, 2027 Felling Contested: check with the manager",
      "Culvert Thu, Apr 29 – Tue, May 4, 2027 Felling",
    ]

    tab.click("Next month")
    expect tab.texts(css(".work")) == ["Thinning", "Culvert"]
    expect lines(tab, 3, "contested") == "grid-column: 2 / 5;"
      and lines(tab, 5, "booked") == "grid-column: 4 / 6;"
    tab.click("Next month")
    expect lines(tab, 1, "booked") == "grid-column: 6 / 8;"
      and lines(tab, 2, "booked") == "grid-column: 1 / 3;"

    tab.visit("/jobs/{forest.job}")
    expect not tab.screen().contains("Tom")
  })
}

test "today is the forest's own date, and not the one in UTC" with scenarios {
  play_in("HST10", () => {
    page = invited("cy", :crew).0.send(Server.calendar.month_page(none))
    expect "{page.today}" == "2027-02-28"
  })
}

test "work is coming up through its last day, and stays on the calendar once it's done"
    with scenarios {
  play(() => {
    forest = small_forest()
    job = another_job(forest, "Haul", lasting(2, "03-01", "03-06"), :agreed, :agreed)
    book_from(forest.manager, job, "03-01")
    wait(16h)
    expect forest.lena.send(Server.calendar.month_page(none)).upcoming.size == 1

    forest.manager.send(Server.booking.finish(as_seen(forest.manager, job)))
    page = forest.lena.send(Server.calendar.month_page(none))
    expect page.upcoming.is_empty() and page.work.map(it => it.firmness) == [:done]
  })
}
