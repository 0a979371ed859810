import test_tabs { css }
import server/scenarios { wait }
import ../share/terms { lasting }
import ./main { play }
import ./helpers/forests { Forest, early_april_forest, forest_with, run_counts, small_forest }
import ./helpers/office { add_neighbor, avoid, dates_named, history_of, removing }
import ./helpers/sheet { fields_of, key_in, last_day_field, open_sheet }
import ./helpers/users { invited, signed_in }

test "a liaison records lambing time, and removes it again" with scenarios, test_tabs {
  play(() => {
    (lena, _) = invited("lena", :liaison)
    morag = add_neighbor(lena, "Morag")
    tab = lena.open_tab("/neighbors/{morag}")
    expect tab.is_visible("No dates to avoid.")

    tab.click("Add dates")
    tab.type("Reason", "Lambing")
    tab.type("First day", "2026-02-20")
    tab.type("Last day, if it’s more than one", "2026-03-10")
    tab.type("How often", "yearly")
    tab.click("Save dates")
    expect tab.texts(css(".dates strong")) == ["Feb 20 – Mar 10, every year"]

    // The year runs from March 2027 through February 2028, which is 366 days.
    expect tab.attribute(css(".year [data-tip='Mar 1–10, 2027']"), "x") == "0"
    expect tab.attribute(css(".year [data-tip='Feb 20–29, 2028']"), "x") == "356"
    expect tab.attribute(css(".year [data-tip='Feb 20–29, 2028']"), "width") == "10"
    expect tab.count(css(".year [data-tip]")) == 2

    tab.click("Remove Feb 20 – Mar 10, every year")
    tab.click("Remove")
    expect tab.is_visible("No dates to avoid.")
    expect tab.texts(css(".history p"))[0]
      == "Dates to avoid removed: Feb 20 – Mar 10, every year (Lambing)."
  })
}

test "dates that make no sense are refused, with a reason" with scenarios {
  play(() => {
    manager = signed_in("admin")
    morag = add_neighbor(manager, "Morag")
    expect avoid(manager, morag, "04-02", "04-01") fails e
      and e.message == "The last day can't come before the first."
    expect avoid(manager, morag, "02-01", "02-28") fails e
      and e.message == "Those dates have already passed."
    expect avoid(manager, morag, "04-01", "04-07", repeat: :weekly) fails e
      and e.message.contains("up to 6 days")
    expect avoid(manager, morag, "04-01", "2028-04-01", repeat: :yearly) fails e
      and e.message.contains("up to 365 days")
    expect avoid(manager, "nobody", "04-01", "04-02") fails e and e.kind is :not_found
    expect manager.send(Server.dates.diary(morag)).listed.is_empty()
  })
}

test "dates are listed through their last day" with scenarios {
  play(() => {
    manager = signed_in("admin")
    morag = add_neighbor(manager, "Morag")
    avoid(manager, morag, "02-01", "03-01")
    expect manager.send(Server.dates.diary(morag)).listed.size == 1
    wait(16h)
    expect manager.send(Server.dates.diary(morag)).listed.is_empty()
  })
}

test "the history says when dates are, and why if there's a reason" with scenarios {
  play(() => {
    Forest { lena, morag, .. } = forest_with(lasting(3, "04-01", "04-30"))
    avoid(lena, morag, "04-03", "04-04", repeat: :weekly)
    avoid(lena, morag, "02-01", "02-10", "  Lambing ", :yearly)
    lena.send(removing(lena, morag, dates_named(lena, morag, "").id))
    expect history_of(lena, morag)[..3] == [
      "Dates to avoid removed: Every Saturday to Sunday from Apr 3, 2027.",
      "Dates to avoid added: Feb 1–10, every year (Lambing).",
      "Dates to avoid added: Every Saturday to Sunday from Apr 3, 2027.",
    ]
  })
}

test "new dates that are refused stay in their form, which is empty again once they're saved"
    with scenarios, test_tabs {
  play(() => {
    forest = forest_with(lasting(3, "04-01", "04-30"))
    tab = forest.lena.open_tab("/neighbors/{forest.morag}")
    tab.click("Add dates")
    expect not tab.is_visible("Applies to")
    tab.type("Reason", "Guests")
    tab.type("First day", "2027-04-10")
    tab.type(last_day_field, "2027-04-01")
    tab.click("Save dates")
    expect tab.has_text(css(".pair"), "The last day can't come before the first.")
    expect fields_of(tab) == ["Guests", "2027-04-10", "2027-04-01", "once"]

    tab.type(last_day_field, "")
    tab.click("Save dates")
    expect tab.texts(css(".dates strong")) == ["Apr 10, 2027"] and run_counts(forest).0 == 25
    tab.click("Add dates")
    expect fields_of(tab) == ["", "", "", "once"]
  })
}

test "new dates aren't saved with an unfinished last day" with scenarios, test_tabs {
  set_time_limit(2m)
  play(() => {
    Forest { lena, morag, .. } = small_forest()
    tab = lena.open_tab("/neighbors/{morag}")
    tab.click("Add dates")
    tab.type("First day", "2027-04-10")
    key_in(tab, last_day_field, "04")
    tab.click("Save dates")
    expect tab.texts(css(".field-error")) == ["Enter a date."]
    expect tab.is_visible("No dates to avoid.")
  })
}

test "the sheet asks which jobs new dates apply to, but not edited ones" with scenarios, test_tabs {
  play(() => {
    tab = open_sheet(early_april_forest())
    tab.click("Add dates")
    expect tab.is_visible("Applies to")
    tab.click("Cancel")
    tab.click("Edit Apr 1–10, 2027")
    expect tab.is_visible("Save dates") and not tab.is_visible("Applies to")
  })
}
