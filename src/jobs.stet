// What the office sees of a job.
import server/backend { Staff }
import ./access
import ./job { Plan }
import ./state { Contact, State }

pub data Affected { key id: Text, contact: Contact, has_left: Bool }
pub data JobPage { id: Text, plan: Plan, affected: List<Affected> }

export query one(staff: Staff, db: State, id: Text) -> JobPage {
  job = access.job(db, staff, id)
  affected = job.plan.neighbor_ids.map(neighbor_id => {
    neighbor = access.neighbor(db, staff, neighbor_id)
    Affected { id: neighbor_id, contact: neighbor.contact, has_left: neighbor.has_left }
  })

  JobPage { id, plan: job.plan, affected }
}
