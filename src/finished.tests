// What a finished job says was given up. In the ticket's cases, A is Morag.
import calls { Edit }
import test_tabs { css }
import server/scenarios { kill, start }
import ../share/period { on }
import ../share/terms { lasting }
import ./answers { Answer, Forest, answering }
import ./booking { as_seen, book_from }
import ./dates { Details, avoid, removing }
import ./main { play }
import ./ranges { forest_with, range }
import ./state { Contact }
import ./neighbors

test "a finished job keeps its words while their dates are edited and removed, but follows a name"
    with scenarios, test_tabs {
  play(() => {
    forest = forest_with(lasting(3, "03-01", "03-30"))
    Forest { manager, lena, morag, job, .. } = copy forest
    avoid(lena, morag, "03-01", "03-10", "Lambing", :yearly)
    given = range(forest, "Lambing", "03-01", "03-03")
    (answer, words) = each(
      (Answer { ranges: [given] }, "Gives up Mar 1–3, 2027 (Lambing)."),
      (Answer { exceptions: [given.dates_id] }, "Makes an exception for Lambing."),
    )
    _ = lena.send(answering(lena, job, morag, Answer { ..answer, stance: :agreed }))
    book_from(manager, job, "03-01")
    manager.send(Server.booking.finish(as_seen(manager, job)))

    lambing = Details { first: on("03-01"), last: on("03-10"), repeat: :yearly, reason: "Lambing" }
    later = Details { ..lambing, first: on("03-03"), last: on("03-13") }
    calving = Details {
      ..lambing,
      first: on("2028-03-08"),
      last: on("2028-03-20"),
      reason: "Calving",
    }

    tab = lena.open_tab("/jobs/{job}")
    for step in ["move", "put off", "remove", "restart", "rename"] {
      match step {
        "move" => _ = lena.send(Server.dates.update(morag, given.dates_id, Edit.of(lambing, later)))
        "put off" =>
          _ = lena.send(Server.dates.update(morag, given.dates_id, Edit.of(later, calving)))
        "remove" => lena.send(removing(lena, morag, given.dates_id))
        "restart" => {
          kill()
          start([])
        }
        else => {
          renaming = Edit.of(Contact { name: "Morag" }, Contact { name: "Morag Reid" })
          _ = lena.send(Server.neighbors.update(morag, renaming))
        }
      }

      tab.reload()
      expect tab.texts(css(".answers .exception")) == [words]
    }

    expect tab.texts(css(".answers a")) == ["Morag Reid", "Tom"]
  })
}
