// The example in README.md, step by step. Change the two together.
import test_tabs { css, open_tab }
import server/scenarios
import ./main { play }
import ./helpers/sheet { last_day_field, type_range }
import ./helpers/users { sign_in_by_form }

test "a manager gets from an empty book to a booked run" with scenarios, test_tabs {
  play(() => {
    tab = open_tab("/")
    sign_in_by_form(tab, "admin", "a-password")
    for name in ["Tom", "Morag"] {
      tab.click("Neighbors")
      tab.click("Add a neighbor")
      tab.type("Name", name)
      tab.click("Add to the book")
    }

    tab.click("Add dates")
    tab.type("Reason", "Lambing")
    tab.type("First day", "2027-04-01")
    tab.type(last_day_field, "2027-04-30")
    tab.click("Save dates")

    tab.click("Jobs")
    tab.click("New job")
    tab.type("Title", "Thin the larch")
    tab.type("Days in a row", "3")
    type_range(tab, "Range 1", "04-01", "04-30")
    for name in ["Tom", "Morag"] {
      tab.type("Affected neighbors", name)
      tab.click(css("[role=option]", text: name))
    }

    tab.click("Set up the job")

    for name in ["Tom", "Morag"] {
      tab.click("Record {name}’s answer")
      tab.click("Agreed")
      tab.click("Save answer")
    }

    expect tab.count(css(".clear-runs li")) == 0
    expect tab.has_text(css(".near-runs"), "Morag avoids Apr 1–30 (Lambing)")

    tab.click("Ask Morag about Apr 1–30, 2027")
    expect tab.has_text(css(".ask-box"), "3 days, Apr 1–3 (Lambing)")
    tab.click("Fill in these days")
    tab.click("Save answer")

    tab.click("Book these days")
    expect tab.is_visible("Booked for Thu, Apr 1 – Sat, Apr 3, 2027")
    tab.click("Calendar")
    expect tab.has_text(css(".upcoming"), "Thin the larch")
  })
}
