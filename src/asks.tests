// The smallest ask. In the ticket's cases, A is Morag and B is Tom.
import test_tabs { css }
import server/scenarios
import ../share/terms { lasting }
import ./answers { Forest, say }
import ./dates { avoid }
import ./good_days
import ./main { play }
import ./ranges { april_forest, forest_with, give_up_lambing, saturday_forest }

// The ask of each entry under "One person away".
fn asks_of(forest: Forest) -> List<Text> {
  forest.lena.send(Server.good_days.of_job(forest.job)).near_misses.map(it => it.ask.words)
}

test "the smallest ask has the fewest days, and the earliest run wins a tie" with scenarios {
  play(() => {
    if each(true, false) {
      expect asks_of(april_forest()) == ["3 days, Apr 1–3 (Lambing), for the run Apr 1–3, 2027"]
    } else {
      expect asks_of(saturday_forest()) == ["1 day, Apr 10 (Market), for the run Apr 4–13, 2027"]
    }
  })
}

test "a day counts once however many dates take it, and not at all once it's given up"
    with scenarios {
  play(() => {
    forest = april_forest()
    avoid(forest.lena, forest.morag, "04-02", "04-02", "Vet")
    expect asks_of(forest) == ["3 days, Apr 1–3 (Lambing, Vet), for the run Apr 1–3, 2027"]
    give_up_lambing(forest, "04-01", "04-03")
    expect asks_of(forest) == ["1 day, Apr 2 (Vet), for the run Apr 1–3, 2027"]
  })
}

test "each entry has its own smallest ask, and Who to ask has the smallest in the job"
    with scenarios, test_tabs {
  play(() => {
    forest = forest_with(lasting(3, "04-01", "04-30"))
    Forest { lena, morag, tom, job, .. } = copy forest
    avoid(lena, morag, "04-01", "04-14", "Lambing")
    avoid(lena, morag, "04-17", "04-30", "Calving")
    expect asks_of(forest) == ["1 day, Apr 14 (Lambing), for the run Apr 14–16, 2027"]

    avoid(lena, tom, "04-14", "04-14")
    tab = lena.open_tab("/jobs/{job}")
    second = "Smallest ask: 1 day, Apr 17 (Calving), for the run Apr 15–17, 2027."
    expect tab.texts(css(".near-runs strong"))
      == ["Thu, Apr 1 – Tue, Apr 13, 2027", "Thu, Apr 15 – Fri, Apr 30, 2027"]
    expect tab.texts(css(".near-runs .ask"))
      == ["Smallest ask: 3 days, Apr 1–3 (Lambing), for the run Apr 1–3, 2027.", second]
    tab.visit("/ask")
    expect tab.texts(css(".call h2")) == ["Morag"] and tab.texts(css(".ask")) == [second]
  })
}
