import test_tabs { css }
import server/scenarios { TestClient, move_clock, wait }
import ../share/period { days, on }
import ../share/terms { lasting }
import ./main { play, play_in }
import ./planning
import ./helpers/forests { Forest, agreed_and_booked, another_job, small_forest, wedding_forest }
import ./helpers/office { as_seen, avoid, book_from, change_plan, say, status_of, thinning }
import ./helpers/users { signed_in }

test "the manager books a clear run, moves it, and releases it" with scenarios, test_tabs {
  play(() => {
    Forest { manager, job, .. } = wedding_forest()
    tab = manager.open_tab("/jobs/{job}?start=2027-04-12")
    expect not tab.is_visible("Book these days")
    tab.click("A day later")
    tab.click("Book these days")
    expect tab.is_visible("Booked for Tue, Apr 13 – Thu, Apr 15, 2027")

    tab.click("Choose Apr 28–30, 2027")
    tab.click("Move the booking here")
    expect tab.is_visible("Booked for Wed, Apr 28 – Fri, Apr 30, 2027")
    expect not tab.is_visible("Mark as done")

    tab.click("Release the dates")
    tab.click("Release")
    expect tab.texts(css(".history p"))[..3] == [
      "Released Apr 28–30, 2027.",
      "Moved to Wed, Apr 28 – Fri, Apr 30, 2027.",
      "Booked for Tue, Apr 13 – Thu, Apr 15, 2027.",
    ]
  })
}

test "a liaison is offered no decision, and the server refuses each one" with scenarios, test_tabs {
  play(() => {
    Forest { manager, lena, job, .. } = wedding_forest()
    book_from(manager, job, "04-13")
    tab = lena.open_tab("/jobs/{job}?start=2027-04-20")
    expect tab.count(css(".banner button")) == 0 and tab.count(css(".choice .primary")) == 0
    expect not tab.is_visible("Cancel the job")

    seen = as_seen(lena, job)
    for call in [
      Server.booking.book(seen, on("04-20")),
      Server.booking.release(seen),
      Server.booking.finish(seen),
      Server.booking.cancel(seen),
      Server.booking.reopen(seen),
    ] {
      expect lena.send(call) fails e and e.message == "Only a manager can do that."
    }
  })
}

test "a run that isn't clear, doesn't fit or has passed is refused, with a reason" with scenarios {
  play(() => {
    Forest { manager, lena, tom, job, .. } = wedding_forest()
    expect book_from(manager, job, "04-10") fails e
      and e.message
        == "That run isn't clear. Morag avoids Apr 10 (Lambing). Tom avoids Apr 10–12 (Wedding)."
    expect book_from(manager, job, "04-25") fails e and e.message.contains("Tom avoids Apr 27")
    expect book_from(manager, job, "04-29") fails e and e.message.contains("doesn't fit")
    expect book_from(manager, job, "02-28") fails e and e.message.contains("already passed")
    say(lena, job, tom, :thinking)
    expect book_from(manager, job, "04-13") fails e
      and e.message.contains("Tom is thinking it over")
    expect status_of(manager, job) is :planning
  })
}

test "a run may begin on the forest's own today, whatever the date is in UTC" with scenarios {
  (time_zone, yesterday, today) = each(("HST10", "02-27", "02-28"), ("LINT-14", "03-01", "03-02"))
  play_in(time_zone, () => {
    wait(if time_zone == "HST10" { 0s } else { 2h })
    forest = small_forest()
    job = another_job(forest, "Haul", lasting(1, "02-20", "03-06"), :agreed, :agreed)
    expect book_from(forest.manager, job, yesterday) fails e
      and e.message.contains("already passed")
    book_from(forest.manager, job, today)
    forest.manager.send(Server.booking.finish(as_seen(forest.manager, job)))
  })
}

test "nothing is booked from a screen that's behind" with scenarios {
  play(() => {
    Forest { manager, lena, morag, tom, job } = wedding_forest()
    seen = as_seen(manager, job)
    avoid(lena, morag, "04-14", "04-14", "Vet")
    expect manager.send(Server.booking.book(seen, on("04-13"))) fails e
      and e.message.contains("Morag avoids Apr 14 (Vet)")
    say(lena, job, tom, :agreed, "Not before ten")
    expect manager.send(Server.booking.book(seen, on("04-20"))) fails e
      and e.code == "changed_elsewhere"
  })
}

test "a booked job can be reworded, but keeps its terms and its neighbors"
    with scenarios, test_tabs {
  play(() => {
    Forest { manager, morag, job, .. } = wedding_forest()
    book_from(manager, job, "04-13")
    expect manager.open_tab("/jobs/{job}/edit").is_disabled("Days in a row")
    expect change_plan(manager, job, plan => plan.terms.length = 2) fails e
      and e.message.contains("Release")
    expect change_plan(manager, job, plan => plan.neighbor_ids = [morag]) fails e
      and e.message.contains("Release")
    change_plan(manager, job, rewording: :correction, plan => plan.title = "Larch thinning")
    expect status_of(manager, job).booked_run() == days("04-13", "04-15")
  })
}

test "the manager is told of other work on the same days" with scenarios, test_tabs {
  play(() => {
    Forest { manager, morag, job, .. } = wedding_forest()
    book_from(manager, job, "04-13")
    other = manager.send(Server.planning.create(thinning([morag])))
    tab = manager.open_tab("/jobs/{other}?start=2027-04-15")
    expect tab.is_visible("Also booked then: Thinning.")
    tab.click("A day later")
    expect not tab.has_text(css(".choice"), "Also booked")
  })
}

test "a job can be marked as done once it has begun, and then stays as it is"
    with scenarios, test_tabs {
  play(() => {
    Forest { manager, lena, morag, tom, job } = small_forest()
    change_plan(manager, job, plan => plan.terms.windows = [days("03-01", "03-31")])
    for id in [morag, tom] { say(lena, job, id, :agreed) }
    book_from(manager, job, "03-02")
    expect manager.send(Server.booking.finish(as_seen(manager, job))) fails e
      and e.message == "This job hasn't begun yet."

    wait(16h)
    tab = manager.open_tab("/jobs/{job}")
    tab.click("Mark as done")
    tab.click("It’s done")
    expect tab.texts(css(".banner")) == ["Done Tue, Mar 2 – Thu, Mar 4, 2027"]
    expect not tab.is_visible("Record Tom’s answer") and not tab.is_visible("Edit")
    expect say(lena, job, tom, :declined) fails e and e.message.contains("is done")
    expect book_from(manager, job, "03-10") fails e and e.message.contains("is done")
    expect change_plan(manager, job, plan => plan.title = "Other") fails e
      and e.message.contains("is done")
    expect manager.send(Server.booking.reopen(as_seen(manager, job))) fails e and e.kind is :invalid
  })
}

// The job is booked for April 5 to 7, and it's now the 5th. The manager has had to sign in again.
fn on_the_first_day() -> (TestClient, Forest) {
  forest = agreed_and_booked()
  move_clock(24h * 35)
  (signed_in("admin"), forest)
}

test "a contested job can't be marked as done until its last day has passed"
    with scenarios, test_tabs {
  play(() => {
    (manager, Forest { tom, job, .. }) = on_the_first_day()
    say(manager, job, tom, :declined)
    for _ in 5..=7 {
      tab = manager.open_tab("/jobs/{job}")
      tab.click("Mark as done")
      tab.click("It’s done")
      expect status_of(manager, job).is_contested()
      expect tab.screen().contains(
        "This booking is contested, so it can't be marked as done until Apr 7, 2027 has passed. Before then, you can keep its dates once they're clear again, move it to a clear run, or release its dates."
      )
      tab.close()
      move_clock(24h)
    }

    manager.send(Server.booking.finish(as_seen(manager, job)))
    expect status_of(manager, job) == :done(days("04-05", "04-07"))
    expect manager.send(Server.history.entries(job))[0].text
      == "Marked as done. It ended contested."
  })
}

test "a job that isn't contested, or is no longer, can be marked as done on its first day"
    with scenarios {
  play(() => {
    (manager, Forest { tom, job, .. }) = on_the_first_day()
    if each(false, true) {
      say(manager, job, tom, :agreed, "Not before ten")
      manager.send(Server.booking.keep(as_seen(manager, job)))
    }

    manager.send(Server.booking.finish(as_seen(manager, job)))
    expect manager.send(Server.history.entries(job))[0].text == "Marked as done."
  })
}

test "a canceled job loses its booking, and can be reopened" with scenarios, test_tabs {
  play(() => {
    Forest { manager, job, .. } = wedding_forest()
    book_from(manager, job, "04-13")
    tab = manager.open_tab("/jobs/{job}")
    tab.click("Cancel the job")
    tab.click("Cancel it")
    expect book_from(manager, job, "04-13") fails e and e.message.contains("is canceled")
    tab.click("Reopen")
    expect status_of(manager, job) is :planning
  })
}
