import test_tabs { css }
import server/scenarios
import ../share/terms { lasting }
import ./booking
import ./main { play }
import ./helpers/forests { another_job, booked_forest, small_forest, wedding_forest }
import ./helpers/office { as_seen, say }

test "the list has one card for each neighbor, with the most urgent first"
    with scenarios, test_tabs {
  play(() => {
    forest = booked_forest()
    _ = another_job(forest, "Gate", lasting(2, "05-01", "05-30"), :thinking, :not_asked)
    _ = another_job(forest, "Culvert", lasting(2, "06-01", "06-30"), :declined, :agreed)
    for note in ["Rang once", "Rang twice"] {
      forest.lena.send(Server.history.add_note(forest.tom, note))
    }

    say(forest.lena, forest.job, forest.tom, :declined)

    tab = forest.lena.open_tab("/ask")
    expect tab.texts(css(".call h2")) == ["Tom", "Morag"]
    expect tab.texts(css(".question div")) == [
      "Thinning Booked for Apr 13–15, 2027, but said no. Ask: just their yes, for the run Apr 13–15, 2027.",
      "Gate 2 days within May 1–30, 2027.",
      "Culvert The only one in the way of Jun 1–30, 2027: said no. Smallest ask: just their yes, for the run Jun 1–2, 2027.",
      "Gate 2 days within May 1–30, 2027.",
    ]
    expect tab.texts(css(".question .badge"))
      == ["Contested", "Not asked yet", "One away", "Thinking it over"]
    expect tab.texts(css(".last-note .quote")) == ["“Rang twice”"]
  })
}

test "nobody is asked again if it wouldn't help" with scenarios, test_tabs {
  play(() => {
    forest = wedding_forest()
    _ = another_job(forest, "Hopeless", lasting(2, "05-01", "05-30"), :declined, :declined)
    dropped = another_job(forest, "Dropped", lasting(2, "05-01", "05-30"), :thinking, :agreed)
    forest.manager.send(Server.booking.cancel(as_seen(forest.manager, dropped)))
    expect forest.lena.open_tab("/ask").is_visible("Nobody to ask")
  })
}

test "a liaison records an answer without leaving the list" with scenarios, test_tabs {
  play(() => {
    tab = small_forest().lena.open_tab("/ask")
    tab.click("Ask Tom about Thinning")
    tab.click("Agreed")
    tab.click("Save answer")
    expect tab.texts(css(".call h2")) == ["Morag"] and tab.count(css("dialog")) == 0
    expect tab.texts(css(".question .badge")) == ["One away"]
  })
}
