import test_tabs { css }
import server/scenarios { TestClient }
import ./account { signed_in }
import ./main { play }
import ./people { invited }

pub fn add_neighbor(office: TestClient, name: Str) -> Text {
  office.send(Server.neighbors.add(Contact { name }))
}

test "a liaison adds neighbors, and finds them in order of name" with scenarios, test_tabs {
  play(() => {
    tab = invited("lena", :liaison).0.open_tab("/neighbors")
    expect tab.is_visible("The book is empty")
    for (name, place) in [("Tom Hale", "Mill Cottage"), ("Morag Reid", "High Fold")] {
      tab.visit("/neighbors")
      tab.click("Add a neighbor")
      tab.type("Name", name)
      tab.type("House, farm or business", place)
      tab.click("Add to the book")
    }

    tab.visit("/neighbors")
    expect tab.texts(css("tbody .neighbor-name")) == ["Morag Reid", "Tom Hale"]
    tab.type("Search", "mill")
    expect tab.texts(css("tbody .neighbor-name")) == ["Tom Hale"]
  })
}

test "nobody is in the book twice, however their name is typed" with scenarios {
  play(() => {
    manager = signed_in("admin")
    _ = add_neighbor(manager, "Morag Reid")
    expect add_neighbor(manager, " morag  REID") fails e
      and e.message.starts_with("Morag Reid is already in the book.")
  })
}
