// What a liaison or a manager can do and see, by the calls that their page would make.
import calls { Edit, Seen }
import server/scenarios { TestClient }
import ../../share/period { on }
import ../../share/stance { Stance }
import ../../share/status { Status }
import ../../share/terms { lasting }
import ../answers
import ../avoided { Repeat }
import ../booking
import ../dates { ListedDates, NewDates }
import ../history
import ../job { Answer, Plan, Rewording }
import ../jobs { Standing }
import ../neighbors
import ../planning
import ../state { Contact }

// ## Neighbors and their dates

pub fn add_neighbor(office: TestClient, name: Str) -> Text {
  office.send(Server.neighbors.add(Contact { name }))
}

pub fn avoid(
  office: TestClient,
  neighbor_id: Str,
  first: Str,
  last: Str,
  reason: Str = "",
  repeat: Repeat = :once,
) {
  dates = NewDates { first: on(first), last: on(last), repeat, reason }
  office.send(Server.dates.add(neighbor_id, dates))
}

pub fn dates_named(office: TestClient, neighbor_id: Str, reason: Str) -> ListedDates {
  office.send(Server.dates.diary(neighbor_id)).listed.first_where(it => it.reason == reason)
    else panic("they have no such dates")
}

// The call that the page would make, if it were up to date now.
pub fn removing(office: TestClient, neighbor_id: Str, id: Str) -> calls.ExportCall<()> {
  dates = office.send(Server.dates.diary(neighbor_id)).listed.first_where(it => it.id == id)
    else panic("they have no such dates")
  Server.dates.remove(neighbor_id, id, Seen.of(dates.details))
}

// ## Jobs

// Three days, some time in April 2027.
pub fn thinning(neighbor_ids: List<Text>) -> Plan {
  Plan { title: "Thinning", terms: lasting(3, "04-01", "04-30"), neighbor_ids }
}

pub fn change_plan(
  manager: TestClient,
  id: Str,
  rewording: Rewording? = none,
  make_edit: fn(edit Plan),
) {
  saved = manager.send(Server.jobs.one(id)).plan
  var changed = copy saved
  make_edit(edit changed)
  _ = manager.send(Server.planning.update(id, Edit.of(saved, changed), rewording))
}

pub fn as_seen(office: TestClient, job_id: Str) -> Seen<Standing> {
  Seen.of(office.send(Server.jobs.one(job_id)).standing)
}

pub fn book_from(manager: TestClient, job_id: Str, start: Str) {
  manager.send(Server.booking.book(as_seen(manager, job_id), on(start)))
}

pub fn status_of(office: TestClient, job_id: Str) -> Status {
  office.send(Server.jobs.one(job_id)).status
}

pub fn is_contested(office: TestClient, job_id: Str) -> Bool {
  status_of(office, job_id).is_contested()
}

// The newest line comes first.
pub fn history_of(office: TestClient, id: Str) -> List<Text> {
  office.send(Server.history.entries(id)).map(it => it.text)
}

// ## Answers

pub fn answer_on(office: TestClient, job_id: Str, neighbor_id: Str) -> Answer {
  affected = office.send(Server.jobs.one(job_id)).affected
  affected.first_where(it => it.id == neighbor_id)?.answer else Answer {}
}

// The call that the page would make, if it were up to date now.
pub fn answering(
  office: TestClient,
  job_id: Str,
  neighbor_id: Str,
  answer: Answer,
) -> calls.ExportCall<Answer> {
  page = office.send(Server.jobs.one(job_id))
  Server.answers.record(
    job_id,
    neighbor_id,
    Seen.of(page.proposal),
    Edit.of(answer_on(office, job_id, neighbor_id), answer),
    page.affected.flat_map(it => it.dates).map(dates => dates.version),
  )
}

pub fn say(
  office: TestClient,
  job_id: Str,
  neighbor_id: Str,
  stance: Stance,
  conditions: Str = "",
) {
  _ = office.send(answering(office, job_id, neighbor_id, Answer { stance, conditions }))
}

// A yes, with an exception for all of the dates that have this reason, as they are now.
pub fn giving_up_all(
  office: TestClient,
  job_id: Str,
  neighbor_id: Str,
  reason: Str,
) -> calls.ExportCall<Answer> {
  exceptions = [dates_named(office, neighbor_id, reason).version]
  answering(office, job_id, neighbor_id, Answer { stance: :agreed, exceptions })
}

pub fn give_up_all(office: TestClient, job_id: Str, neighbor_id: Str, reason: Str) {
  _ = office.send(giving_up_all(office, job_id, neighbor_id, reason))
}
