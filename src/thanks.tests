import test_tabs { css }
import server/scenarios
import ./main { play }
import ./helpers/forests { Forest, april_forest, give_up_lambing }
import ./helpers/office { avoid, give_up_all }

test "a run says whose given-up days it uses, before it's booked and after"
    with scenarios, test_tabs {
  play(() => {
    forest = april_forest()
    give_up_lambing(forest, "04-26", "04-30")
    tab = forest.manager.open_tab("/jobs/{forest.job}?start=2027-04-28")
    owed: List<Text> = ["Uses days that Morag gave up: Apr 28–30, 2027."]
    expect tab.texts(css(".choice .thanks")) == owed
    tab.click("Book these days")
    expect tab.texts(css(".banner .thanks")) == owed
  })
}

test "an exception for all of some dates earns thanks for just the days that it frees"
    with scenarios, test_tabs {
  play(() => {
    forest = april_forest()
    Forest { lena, tom, job, .. } = copy forest
    give_up_lambing(forest, "04-01", "04-03")
    avoid(lena, tom, "04-03", "04-03", "Market", :weekly)
    give_up_all(lena, job, tom, "Market")
    tab = lena.open_tab("/jobs/{job}?start=2027-04-01")
    expect tab.texts(css(".thanks")) == [
      "Uses days that Morag gave up: Apr 1–3, 2027.",
      "Uses days that Tom gave up: Apr 3, 2027.",
    ]
    tab.visit("/jobs/{job}?start=2027-04-04")
    expect tab.count(css(".thanks")) == 0
  })
}
