import test_tabs { css }
import server/scenarios
import ../share/period { days }
import ../share/terms { lasting }
import ./jobs
import ./main { play }
import ./neighbors
import ./helpers/office { add_neighbor, change_plan, thinning }
import ./helpers/users { invited, signed_in }

test "the manager sets up a job, and then changes it" with scenarios, test_tabs {
  play(() => {
    manager = signed_in("admin")
    for name in ["Morag", "Tom"] { _ = add_neighbor(manager, name) }
    tab = manager.open_tab("/jobs/new")
    tab.type("Title", "Thinning")
    tab.type("Days in a row", "3")
    tab.type("Range 1, first day", "2027-04-01")
    tab.type("Range 1, last day", "2027-04-30")
    tab.click("Add another range")
    tab.type("Range 2, first day", "2027-06-07")
    tab.type("Range 2, last day", "2027-06-01")
    tab.type("Affected neighbors", "mor")
    tab.click(css("[role=option]", text: "Morag"))
    tab.click("Set up the job")
    expect tab.has_text(css("form"), "The last day can't come before the first.")

    tab.type("Range 2, last day", "2027-06-11")
    tab.click("Set up the job")
    expect tab.has_text(css("hgroup"), "3 days within Apr 1–30, 2027 or Jun 7–11, 2027")

    tab.click("Edit")
    tab.click("Remove range 1")
    tab.click("Weekdays only")
    tab.type("Affected neighbors", "tom")
    tab.click(css("[role=option]", text: "Tom"))
    tab.click("Save")
    expect tab.texts(css(".history p"))
      == ["Plan changed. It now needs 3 weekdays within Jun 7–11, 2027. Tom added.", "Set up."]
  })
}

test "a double click on any Remove in the plan takes away only that row" with scenarios, test_tabs {
  set_time_limit(2m)
  play(() => {
    (manager, names) = (signed_in("admin"), ["Morag", "Tom", "Priya"])
    var plan = thinning(names.map(name => add_neighbor(manager, name)))
    plan.terms.windows = [days("04-01", "04-10"), days("05-01", "05-10"), days("06-01", "06-10")]
    id = manager.send(Server.planning.create(plan))
    tab = manager.open_tab("/jobs/{id}/edit")
    at = each(0..3)
    if each(true, false) {
      tab.double_click("Remove range {at + 1}")
      _ = plan.terms.windows.remove(at)
    } else {
      tab.double_click("Remove: {names[at]}")
      _ = plan.neighbor_ids.remove(at)
    }

    tab.click("Save")
    expect manager.send(Server.jobs.one(id)).plan == plan
  })
}

test "a job that could never be booked is refused, with a reason" with scenarios {
  play(() => {
    manager = signed_in("admin")
    plan = thinning([add_neighbor(manager, "Morag")])
    for (terms, reason) in [
      (lasting(3, "02-01", "02-28"), "already passed"),
      (lasting(3, "02-01", "03-02"), "no room for 3 days"),
      (lasting(3, "04-01", "2028-04-01"), "within a year"),
      (Terms { ..lasting(6, "04-01", "04-30"), weekdays_only: true }, "up to 5"),
    ] {
      expect manager.send(Server.planning.create(Plan { ..plan, terms })) fails e
        and e.message.contains(reason)
    }
  })
}

test "a job's neighbors have to be in the book, once each, and still there" with scenarios {
  play(() => {
    manager = signed_in("admin")
    morag = add_neighbor(manager, "Morag")
    id = manager.send(Server.planning.create(thinning([morag])))
    expect manager.send(Server.planning.create(thinning([]))) fails e and e.kind is :invalid
    expect manager.send(Server.planning.create(thinning([morag, morag]))) fails e
      and e.kind is :invalid
    expect manager.send(Server.planning.create(thinning(["nobody"]))) fails e
      and e.kind is :not_found

    manager.send(Server.neighbors.set_left(morag, true))
    expect manager.send(Server.planning.create(thinning([morag]))) fails e
      and e.message == "Morag has moved away."
    change_plan(manager, id, plan => plan.title = "Still editable")
  })
}

test "a liaison can't set up or change a job" with scenarios, test_tabs {
  play(() => {
    (manager, (lena, _)) = (signed_in("admin"), invited("lena", :liaison))
    plan = thinning([add_neighbor(lena, "Morag")])
    id = manager.send(Server.planning.create(plan))
    expect not lena.open_tab("/jobs/{id}").is_visible("Edit")
    expect lena.open_tab("/jobs/new").is_visible("Only a manager can do that.")
    expect lena.send(Server.planning.create(plan)) fails e and e.kind is :forbidden
    expect change_plan(lena, id, it => it.title = "Mine") fails e and e.kind is :forbidden
  })
}
