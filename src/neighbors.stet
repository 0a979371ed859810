// The neighbor book: who lives around the forest, and how to reach them.
import calls { Edit }
import fields
import unicode
import server/backend { Staff, Tx }
import server/private_rows { Private }
import ../share/stance { Stance }
import ../share/status { Status }
import ./access
import ./contests
import ./history
import ./state { Neighbor, State }

pub type Contact = state.Contact

pub data ListedNeighbor {
  key id: Text,
  name: Text,
  place: Text,
  phone: Text,
  email: Text,
  has_left: Bool,
}

pub ListedNeighbor is fields.Fields

export query list(staff: Staff, db: State) -> List<ListedNeighbor> {
  access.neighbors(db, staff).map(((id, neighbor)) => ListedNeighbor {
    id,
    name: neighbor.contact.name,
    place: neighbor.contact.place,
    phone: neighbor.contact.phone,
    email: neighbor.contact.email,
    has_left: neighbor.has_left,
  })
}

pub data AffectingJob { key id: Text, title: Text, when: Text, status: Status, stance: Stance }

// The newest job comes first.
pub data NeighborPage { contact: Contact, has_left: Bool, jobs: List<AffectingJob> }

export query one(staff: Staff, db: State, id: Text) -> NeighborPage {
  Neighbor { contact, has_left } = access.neighbor(db, staff, id)
  affecting = db.all_jobs(staff).filter(job => job.plan.neighbor_ids.has(id))
  jobs = affecting.reversed().map(job => AffectingJob {
    id: job.id,
    title: job.plan.title,
    when: job.status.days()?.label() else job.plan.terms.summary(),
    status: job.status,
    stance: job.answer_of(id).stance,
  })

  NeighborPage { contact, has_left, jobs }
}

export mutation add(staff: Staff, edit db: State, edit tx: Tx, contact: Contact) -> Text {
  id = tx.new_id()
  check_name_is_free(db, staff, id, contact.name)
  db.neighbors.insert(id, Private(state.office, Neighbor { contact }))
  history.record(edit db, edit tx, id, "Added to the book.")
  id
}

export mutation update(
  staff: Staff,
  edit db: State,
  edit tx: Tx,
  id: Text,
  change: Edit<Contact>,
) -> Contact {
  saved = access.neighbor(db, staff, id)
  contact = change.over(saved.contact)
  if contact == saved.contact { return contact }

  check_name_is_free(db, staff, id, contact.name)
  db.neighbors.put(id, Private(state.office, Neighbor { ..saved, contact }))

  // The old details aren't quoted, so that those which a neighbor wants erased are gone.
  history.record(edit db, edit tx, id, "Contact details changed.")
  contact
}

export mutation set_left(staff: Staff, edit db: State, edit tx: Tx, id: Text, has_left: Bool) {
  // Only moving away changes any job, so moving back restores nothing.
  claim if succeeds {
    every job_id: Text {
      if has_left and not (old db).has_moved_away(id) {
        contests.follows_from_move((old db).saved_job(job_id), db.saved_job(job_id), id)
      } else {
        identical(db.saved_job(job_id), (old db).saved_job(job_id))
      }
    }
  }

  saved = access.neighbor(db, staff, id)
  if has_left == saved.has_left { return }

  db.neighbors.put(id, Private(state.office, Neighbor { ..saved, has_left }))
  history.record(edit db, edit tx, id, if has_left { "Moved away." } else { "Moved back." })
  if has_left {
    contests.end_consent(edit db, edit tx, staff, id, saved.contact.name)
  }
}

// Lists and charts show only the name, so two that are alike would get each other's answers.
fn check_name_is_free(db: State, staff: Staff, id: Str, name: Str) {
  wanted = name_key(name)
  for (other_id, other) in access.neighbors(db, staff) {
    if other_id != id and name_key(other.contact.name) == wanted {
      fail calls.invalid(
        "{other.contact.name} is already in the book. If this is someone else, add something to tell them apart.",
        field: "name",
      )
    }
  }
}

fn name_key(name: Str) -> Text { unicode.name_key(unicode.words(name).join(" ")) }
