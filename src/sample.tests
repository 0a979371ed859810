// A forest with a season's worth of neighbors and jobs, for looking at the screens. README.md shows
// how to take pictures of it.
import calls { Edit }
import server/scenarios { TestClient }
import ../share/period { days }
import ../share/terms { Terms }
import ./account
import ./answers { Answer }
import ./history
import ./job { Plan }
import ./neighbors
import ./planning
import ./ranges { Range }
import ./state { Contact }
import ./helpers/office { answering, avoid, book_from, dates_named, say }
import ./helpers/users { invited, signed_in }

pub data Sample {
  manager: TestClient,
  liaison: TestClient,
  morag: Text,
  larch: Text,
  culvert: Text,
}

pub fn sample_forest() -> Sample {
  (manager, (lena, _)) = (signed_in("admin"), invited("lena", :liaison))
  _ = lena.send(Server.account.rename(Edit.of("lena", "Lena Marsh")))
  morag =
    neighbor(lena, "Morag Reid", "High Fold Farm", "Out on the hill until six. Ring the house.")
  tom = neighbor(lena, "Tom Hale", "Mill Cottage")
  priya = neighbor(lena, "Priya Nair", "Beckside Riding School")
  abbey = neighbor(lena, "Sister Bernadette", "St. Hild’s Retreat House")
  owen = neighbor(lena, "Owen and Jo Pritchard", "Larch Bank B&B")
  avoid(lena, morag, "2026-03-22", "2026-04-16", "Lambing", :yearly)
  avoid(lena, morag, "2026-10-04", "2026-10-10", "Sheep sales", :yearly)
  avoid(lena, tom, "04-29", "05-02", "Daughter’s wedding")
  avoid(lena, priya, "02-27", "02-27", "Lessons on the track", :weekly)
  avoid(lena, abbey, "04-05", "04-11", "Silent retreat")
  avoid(lena, abbey, "05-10", "05-16", "Silent retreat")
  avoid(lena, owen, "07-15", "08-31", "High season", :yearly)

  larch = set_up(
    manager,
    "Thin the larch",
    Terms { place: "Compartment 14", length: 4, windows: [days("04-01", "05-21")] },
    [morag, tom, priya, abbey, owen],
  )
  for id in [morag, tom, priya, abbey] { say(lena, larch, id, :agreed) }
  say(lena, larch, owen, :agreed, "No saws before nine, while the guests have breakfast.")
  lambing = dates_named(lena, morag, "Lambing").id
  last_days = Range { dates_id: lambing, days: days("04-13", "04-16") }
  _ = lena.send(answering(lena, larch, morag, Answer { stance: :agreed, ranges: [last_days] }))

  track = set_up(
    manager,
    "Resurface the beck track",
    Terms {
      kind: :closure,
      place: "Ford to the top gate",
      length: 5,
      windows: [days("06-01", "08-31")],
    },
    [morag, priya, owen],
  )
  for id in [morag, owen] { say(lena, track, id, :agreed) }
  say(lena, track, priya, :declined, "Not unless there’s another way up for the ponies.")
  lena.send(Server.history.add_note(priya, "Walked the detour with her. She’ll think again."))

  ash = set_up(
    manager,
    "Fell the roadside ash",
    Terms { place: "Mill Lane", length: 2, windows: [days("09-06", "10-29")], weekdays_only: true },
    [tom, abbey, owen],
  )
  say(lena, ash, tom, :thinking)

  culvert = set_up(
    manager,
    "Replace the culvert",
    Terms { kind: :closure, place: "Mill Lane", length: 3, windows: [days("03-08", "04-02")] },
    [tom, priya],
  )
  haul = set_up(
    manager,
    "Haul out the windblow",
    Terms { kind: :haulage, place: "North Ride", length: 6, windows: [days("03-01", "03-31")] },
    [tom, owen],
  )
  for (job, id) in [(culvert, tom), (culvert, priya), (haul, tom), (haul, owen)] {
    say(lena, job, id, :agreed)
  }

  book_from(manager, culvert, "03-16")
  book_from(manager, haul, "03-04")
  avoid(lena, tom, "03-17", "03-18", "Oil delivery")
  Sample { manager, liaison: lena, morag, larch, culvert }
}

fn neighbor(office: TestClient, name: Str, place: Str, notes: Str = "") -> Text {
  email = "{name.cut(' ').0.lower_ascii()}@example.com"
  office.send(Server.neighbors.add(Contact {
    name,
    place,
    phone: "01632 960 1{name.size + 10}",
    email,
    notes,
  }))
}

fn set_up(manager: TestClient, title: Str, terms: Terms, neighbor_ids: List<Text>) -> Text {
  description = "Machines will be working from 8 to 4, with up to two trucks a day on the lane."
  manager.send(Server.planning.create(Plan { title, description, terms, neighbor_ids }))
}
