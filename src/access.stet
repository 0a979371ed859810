// Who may see and do what. An export that takes `Staff` is closed to the crew, and the functions
// here decide the rest. Jobs and dates to avoid are kept from the crew by confidential.stet.
import calls
import server/backend { Staff }
import server/private_rows { Private }
import ./job { Job }
import ./roles { Role }
import ./state { Neighbor, State }

pub fn is_in_office(rank: Int) -> Bool { rank >= Role.liaison.rank() }
pub fn is_manager(rank: Int) -> Bool { rank >= Role.manager.rank() }

pub fn check_manager(rank: Int) {
  claim succeeds == (rank >= Role.manager.rank())

  if not is_manager(rank) { fail calls.forbidden("Only a manager can do that.") }
}

// The only way to look inside a private row. It takes a `Staff`, which the server gives only to an
// export that a liaison or a manager has called.
pub fn open<T>(_: Staff, stored: Private<T>) -> read T {
  from stored

  stored.read(private_rows.read_as(stored.owner)) else panic("its owner can always read a row")
}

// Every neighbor, with their id.
pub fn neighbors(db: State, staff: Staff) -> List<(Text, Neighbor)> {
  db.neighbors.all().map(row => (row.key(), open(staff, row.value())))
}

pub fn neighbor(db: State, staff: Staff, id: Str) -> Neighbor {
  stored = db.neighbors.get(id) else fail calls.not_found("That neighbor isn't in the book.")
  open(staff, stored)
}

pub fn name_of(db: State, staff: Staff, neighbor_id: Str) -> Text {
  neighbor(db, staff, neighbor_id).contact.name
}

pub fn job(db: State, staff: Staff, id: Str) -> Job {
  db.job(staff, id) else fail calls.not_found("There's no such job.")
}

pub fn check_open(job: Job) {
  claim succeeds == job.status.is_open()

  if not job.status.is_open() {
    fail calls.invalid("This job is {job.status.label().lower_ascii()}, so it can't be changed.")
  }
}
