// What has happened to each neighbor and each job, with the notes that people add.
import calls
import server/backend { Staff, Tx }
import server/private_rows { Private }
import ./access
import ./account
import ./state { Event, State }

pub type NoteText = Text
  where not it.is_blank() and it.char_count() <= 2_000, "Write a note of up to 2,000 characters."

pub data Entry { key id: Text, at: Moment, author: Text, text: Text, is_note: Bool }

// The subject is a neighbor or a job.
export query entries(staff: Staff, db: State, subject_id: Text) -> List<Entry> {
  newest_first(db, staff, subject_id)
}

pub fn newest_first(db: State, staff: Staff, subject_id: Str) -> List<Entry> {
  db.history.all().under(subject_id).reversed().map(row => {
    stored = row.value()
    event = access.open(staff, stored)
    author = account.name_of(db, event.author_id)
    Entry { id: row.key().1, at: event.at, author, text: event.text, is_note: event.is_note }
  })
}

export mutation add_note(
  staff: Staff,
  edit db: State,
  edit tx: Tx,
  subject_id: Text,
  text: NoteText,
) {
  if not db.neighbors.has(subject_id) and db.job(staff, subject_id) is none {
    fail calls.not_found()
  }

  record(edit db, edit tx, subject_id, text, is_note: true)
}

pub fn record(edit db: State, edit tx: Tx, subject_id: Str, text: Str, is_note: Bool = false) {
  event = Event { at: tx.now, author_id: tx.user_id, text, is_note }
  db.history.insert((subject_id, tx.new_id()), Private(state.office, event))
}

pub spec fn is_only_added_to(before: State, after: State) -> Bool {
  every key: (Text, Text) {
    before.history.row(key) is none or identical(after.history.row(key), before.history.row(key))
  }
}
