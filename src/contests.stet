// Marking a booking as contested. Nothing here takes the mark off, which is up to the manager.
import server/backend { Staff, Tx }
import ../share/status { Objection }
import ./access
import ./avoided { Avoided }
import ./history
import ./state { State }

// Saves a neighbor's new dates to avoid, and contests every booking that they fall on.
pub fn add_avoided(edit db: State, edit tx: Tx, staff: Staff, neighbor_id: Str, added: Avoided) {
  objection = Objection { neighbor_id, cause: :dates_added }
  for id in db.jobs.all().keys() {
    var job = db.jobs.get(id) else continue
    run = job.status.booked_run() else continue
    is_affected = job.plan.neighbor_ids.has(neighbor_id) and added.concerns(job.id)
    if not is_affected or not added.touches(run) { continue }

    job.contest(objection)
    db.jobs.put(id, job)
    name = access.name_of(db, staff, neighbor_id)
    clash = added.clash_with(run)
    history.record(edit db, edit tx, id, "Booking contested: {name} now avoids {clash}.")
  }

  var all = db.avoided_by(neighbor_id)
  all.push(added)
  db.avoided.put(neighbor_id, all)
}
