import test_tabs { css }
import server/scenarios { becomes_true, kill, start }
import ../share/period { days, on }
import ../share/stance { Stance }
import ../share/terms { lasting }
import ./booking
import ./dates { NewDates }
import ./job { Answer }
import ./main { play }
import ./planning
import ./helpers/forests { Forest, booked_forest, forest_with, wedding_forest }
import ./helpers/office {
  add_neighbor, answer_on, answering, as_seen, avoid, book_from, change_plan, dates_named,
  give_up_all, is_contested, removing, say, status_of, thinning,
}
import ./helpers/races { race_with_booking }
import ./helpers/sheet { open_sheet }

test "any change to an answer contests the booking, and saving it as it was doesn't"
    with scenarios {
  play(() => {
    Forest { lena, tom, job, .. } = booked_forest()
    say(lena, job, tom, :agreed)
    expect not is_contested(lena, job)

    (stance, conditions) =
      each((Stance.declined, ""), (Stance.thinking, ""), (Stance.agreed, "Not before ten"))
    say(lena, job, tom, stance, conditions)
    expect is_contested(lena, job) and status_of(lena, job).booked_run() == days("04-13", "04-15")
  })
}

test "a booking stays contested when the neighbor comes round, until the manager keeps it"
    with scenarios, test_tabs {
  play(() => {
    Forest { manager, lena, tom, job, .. } = booked_forest()
    tab = manager.open_tab("/jobs/{job}")
    say(lena, job, tom, :declined)
    expect becomes_true(3s, () => tab.is_visible("Contested: Tue, Apr 13 – Thu, Apr 15, 2027"))
    expect tab.texts(css(".banner p"))
      == ["Since it was booked, Tom’s answer has changed.", "Tom said no."]
    expect not tab.is_visible("Keep these dates")
    expect manager.send(Server.booking.keep(as_seen(manager, job))) fails e
      and e.message == "That run isn't clear. Tom said no."

    say(lena, job, tom, :agreed)
    expect lena.send(Server.booking.keep(as_seen(lena, job))) fails e and e.kind is :forbidden
    kill()
    start([])
    expect is_contested(lena, job)
    tab.reload()
    tab.click("Keep these dates")
    expect tab.is_visible("Booked for Tue, Apr 13 – Thu, Apr 15, 2027")
  })
}

test "new dates contest just the bookings that they fall on" with scenarios {
  play(() => {
    Forest { manager, lena, morag, tom, job } = booked_forest()
    other = manager.send(Server.planning.create(thinning([morag])))
    say(lena, other, morag, :agreed)
    book_from(manager, other, "04-15")

    avoid(lena, add_neighbor(lena, "Someone else"), "04-01", "04-30")
    avoid(lena, tom, "04-12", "04-12")
    avoid(lena, tom, "04-16", "04-17")
    expect not is_contested(lena, job) and not is_contested(lena, other)

    lena.send(Server.dates.add(morag, NewDates { first: on("04-15"), only_for: other }))
    expect not is_contested(lena, job) and is_contested(lena, other)

    book_from(manager, other, "04-20")
    avoid(lena, morag, "03-04", "03-04", "Market day", :weekly)
    expect is_contested(lena, job) and is_contested(lena, other)
    expect lena.send(Server.history.entries(job))[0].text
      == "Booking contested: Morag now avoids Apr 15 (Market day)."
  })
}

test "dates that are added on the sheet contest the booking, and the sheet stays open"
    with scenarios, test_tabs {
  play(() => {
    forest = forest_with(lasting(3, "04-01", "04-30"))
    book_from(forest.manager, forest.job, "04-12")
    tab = open_sheet(forest)
    tab.click("Add dates")
    tab.type("First day", "2027-04-13")
    tab.click("Save dates")
    expect tab.is_visible("Save answer")
    tab.click("Close")
    expect tab.texts(css(".banner p"))
      == ["Since it was booked, Morag has added dates to avoid.", "Morag avoids Apr 13."]
    expect tab.texts(css(".history p"))[0] == "Booking contested: Morag now avoids Apr 13."
  })
}

test "taking back an exception contests a booking that rested on it" with scenarios, test_tabs {
  play(() => {
    Forest { manager, lena, morag, job, .. } = wedding_forest()
    give_up_all(lena, job, morag, "Lambing")
    book_from(manager, job, "04-02")

    tab = lena.open_tab("/jobs/{job}?ask={morag}")
    expect tab.has_text(css("dialog"), "Changing this answer marks the booking as contested.")
    tab.click("Lambing (Apr 1–10, every year)")
    tab.click("Save answer")
    expect tab.texts(css(".banner p"))
      == ["Since it was booked, Morag’s answer has changed.", "Morag avoids Apr 2–4 (Lambing)."]
  })
}

test "saving an answer again doesn't contest it, even if its exception's dates have gone"
    with scenarios, test_tabs {
  play(() => {
    Forest { manager, lena, morag, job, .. } = wedding_forest()
    give_up_all(lena, job, morag, "Lambing")
    book_from(manager, job, "04-02")
    lena.send(removing(lena, morag, dates_named(lena, morag, "Lambing").id))

    tab = lena.open_tab("/jobs/{job}?ask={morag}")
    tab.click("Save answer")
    expect tab.count(css("dialog")) == 0 and not is_contested(lena, job)
  })
}

test "rewording a job, or removing the dates, leaves it contested" with scenarios {
  play(() => {
    Forest { manager, lena, tom, job, .. } = booked_forest()
    avoid(lena, tom, "04-14", "04-14", "Vet")
    lena.send(removing(lena, tom, dates_named(lena, tom, "Vet").id))
    change_plan(manager, job, rewording: :correction, plan => plan.title = "Larch thinning")
    expect is_contested(lena, job)
  })
}

test "if an objection races with a booking, the job is left unbooked or contested" with scenarios {
  play(() => {
    forest = wedding_forest()
    Forest { lena, tom, job, .. } = copy forest
    if each(true, false) {
      refusal = answering(lena, job, tom, Answer { stance: :declined })
      race_with_booking(forest, "04-13", refusal, () => {
        expect answer_on(lena, job, tom).stance is :declined
      })
    } else {
      new_dates = Server.dates.add(tom, NewDates { first: on("04-15"), reason: "Vet" })
      race_with_booking(forest, "04-13", new_dates, () => {
        expect dates_named(lena, tom, "Vet").when == "Apr 15, 2027"
      })
    }
  })
}

test "a no is never saved without its mark, even if the server crashes or its disk fails"
    with scenarios {
  play(() => {
    Forest { lena, tom, job, .. } = booked_forest()
    refusal = answering(lena, job, tom, Answer { stance: :declined })
    _ = simulate(() => lena.post_call(refusal))
    expect is_contested(lena, job) == (answer_on(lena, job, tom).stance is :declined)
  })
}

test "a booking is made once, whatever the network does" with scenarios, test_tabs {
  play(() => {
    Forest { manager, job, .. } = wedding_forest()
    tab = manager.open_tab("/jobs/{job}?start=2027-04-13")
    tab.set_network(each(:lost_request(1), :lost_reply(1), :repeat(5s)))
    tab.click("Book these days")
    scenarios.wait(45s)
    expect tab.texts(css(".history p")).count(line => line.contains("Apr 13")) == 1
    expect tab.is_visible("Booked for Tue, Apr 13 – Thu, Apr 15, 2027")
  })
}
