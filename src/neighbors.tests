import test_tabs { css }
import server/scenarios
import ../share/terms { lasting }
import ./main { play }
import ./planning
import ./helpers/forests { another_job, booked_forest }
import ./helpers/office { add_neighbor, thinning }
import ./helpers/users { invited, signed_in }

test "a liaison adds neighbors, and finds them in order of name" with scenarios, test_tabs {
  play(() => {
    tab = invited("lena", :liaison).0.open_tab("/neighbors")
    expect tab.is_visible("The book is empty")
    for (name, place) in [("Tom Hale", "Mill Cottage"), ("Morag Reid", "High Fold")] {
      tab.visit("/neighbors")
      tab.click("Add a neighbor")
      tab.type("Name", name)
      tab.type("House, farm or business", place)
      tab.click("Add to the book")
    }

    tab.visit("/neighbors")
    expect tab.texts(css("tbody .neighbor-name")) == ["Morag Reid", "Tom Hale"]
    tab.type("Search", "mill")
    expect tab.texts(css("tbody .neighbor-name")) == ["Tom Hale"]
  })
}

test "nobody is in the book twice, however their name is typed" with scenarios {
  play(() => {
    manager = signed_in("admin")
    _ = add_neighbor(manager, "Morag Reid")
    for name in [" morag  REID", "Morag\u{a0}Reid", "Morag \u{202f}Reid", "Morag\u{3000}Reid"] {
      expect add_neighbor(manager, name) fails e
        and e.message.starts_with("Morag Reid is already in the book.")
    }
  })
}

test "a neighbor's page shows how to reach them, and the notes about them"
    with scenarios, test_tabs {
  play(() => {
    (lena, _) = invited("lena", :liaison)
    (morag, tom) = (add_neighbor(lena, "Morag"), add_neighbor(lena, "Tom"))
    lena.send(Server.history.add_note(tom, "About someone else"))
    tab = lena.open_tab("/neighbors")
    tab.click("Morag")
    expect tab.address() == "/neighbors/{morag}"

    tab.click("Edit details")
    tab.type("Phone", "01632 960 114")
    tab.click("Save")
    expect tab.attribute("01632 960 114", "href") == "tel:01632960114"

    tab.type("Note", "Left a message")
    tab.click("Add note")
    tab.click("Mark as moved away")
    tab.click("They’ve moved away")
    expect tab.texts(css(".history p"))
      == ["Moved away.", "Left a message", "Contact details changed.", "Added to the book."]
    expect tab.texts(css(".history small"))[0].starts_with("lena, ")
  })
}

test "an edit doesn't overwrite another liaison's, or take someone else's name" with scenarios {
  play(() => {
    ((lena, _), (omar, _)) = (invited("lena", :liaison), invited("omar", :liaison))
    (morag, _) = (add_neighbor(lena, "Morag"), add_neighbor(lena, "Tom"))
    (was, saved) = (Contact { name: "Morag" }, Contact { name: "Morag", phone: "1" })
    _ = lena.send(Server.neighbors.update(morag, Edit.of(was, saved)))

    late = Edit.of(was, Contact { name: "Morag", phone: "2" })
    expect omar.send(Server.neighbors.update(morag, late)) fails e and e.code == "changed_elsewhere"
    renaming = Edit.of(saved, Contact { name: "tom" })
    expect omar.send(Server.neighbors.update(morag, renaming)) fails e and e.field == "name"
    expect omar.send(Server.neighbors.one(morag)).contact == saved
  })
}

test "a neighbor's page lists the jobs that affect them, with their own answer"
    with scenarios, test_tabs {
  play(() => {
    forest = booked_forest()
    _ = another_job(forest, "Gate", lasting(2, "05-01", "05-30"), :thinking, :declined)
    _ = forest.manager.send(Server.planning.create(thinning([forest.morag])))
    tab = forest.lena.open_tab("/neighbors/{forest.tom}")
    expect tab.texts(css(".affecting li div"))
      == ["Gate Finding dates · 2 days within May 1–30, 2027", "Thinning Booked · Apr 13–15, 2027"]
    expect tab.texts(css(".affecting .badge")) == ["Said no", "Agreed"]
    tab.click("Record their answer to Gate")
    expect tab.is_checked("Said no")
  })
}
