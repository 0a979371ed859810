// What the server saves, and the rules that it follows. Rows are held in memory, and each change is
// synced to a log on disk before the reply is sent.
part confidential, dates_rules, privacy, state_rules, verdicts

import time { Date, YearMonth }
import server/backend { Now, ServerZone, Staff, Tx, User }
import server/members
import server/private_rows { Private }
import server/saved_state
import server/store
import ../share/period { Day, Period }
import ../share/status { Booking }
import ../share/terms { Kind }
import ./avoided { Avoided, Version }
import ./calendar { Firmness, Work }
import ./forest_time
import ./job { Answer, Job, Rewording }
import ./job_rules
import ./ranges
import ./roles { Role }
import ./runs { Opening, Party, Verdict }

// A form shows the message that follows each `where`.
pub type Name = Text
  where not it.is_blank() and it.char_count() <= 100, "Enter a name of up to 100 characters."

pub type Line = Text where it.char_count() <= 200, "Keep this to 200 characters."
pub type Paragraph = Text where it.char_count() <= 2_000, "Keep this to 2,000 characters."

// How to reach a neighbor. `place` is their house, farm or business.
pub data Contact {
  name: Name,
  place: Line = "",
  phone: Line = "",
  email: Line = "",
  notes: Paragraph = "",
}

// Someone who has moved away stays in the book, for the sake of the jobs that they were asked
// about.
pub data Neighbor { contact: Contact, has_left: Bool = false }

// A line of a history. A note is one that its author typed.
pub data Event { at: Moment, author_id: Text, text: Text, is_note: Bool = false }

// What a job's page says was given up for it: a sentence for each exception, by neighbor id.
pub type GivenUp = Map<Text, List<Text>>

// The owner of every private row. The liaisons and the managers share them all.
pub const office = "office"

pub type State {
  pub names: store.Table<Text, Name> = store.Table(),                   // by user id
  pub neighbors: store.Table<Text, Private<Neighbor>> = store.Table(),  // by id

  // Other modules reach these three through confidential.stet.
  avoided: store.Table<Text, List<Avoided>> = store.Table(),  // by neighbor id
  jobs: store.Table<Text, Job> = store.Table(),               // by id
  given_up: store.Table<Text, GivenUp> = store.Table(),       // by the id of a finished job

  // By the id of the neighbor or the job that it's about, and then in order of time.
  pub history: store.Table<(Text, Text), Private<Event>> = store.Table(),
}

pub State is store.Tables

// No booking stands unmarked while a neighbor is against it.
pub spec fn State.is_valid(self) -> Bool {
  every id: Text {
    if @jobs.row(id) is some(job)
        and job.status is :booked(booking)
        and booking.objections.is_empty() {
      @suits_everyone(job, booking.run)
    }
  }
}

fn State.has_only_sound_bookings(self) -> Bool {
  claim result == @is_valid()

  @jobs.all().values().all(job => {
    run = job.status.booked_run() else return true
    job.status.is_contested() or @is_clear(job, run)
  })
}

// This goes by the neighbors' dates as they are now.
fn State.describe_given_up(self, job: Job) -> GivenUp {
  Map.of(job.plan.neighbor_ids, id => {
    own = (@avoided.get(id) else []).filter(dates => dates.concerns(job.id))
    (id, job.answer_of(id).describe_exceptions(own, job.plan.terms))
  })
}

pub spec fn State.has_moved_away(self, neighbor_id: Text) -> Bool {
  @neighbors.row(neighbor_id) is some(stored)
    and stored.read(private_rows.read_as(stored.owner))?.has_left == true
}

pub proof fn new_state_is_valid() { claim State {}.is_valid() }

pub const database = saved_state.Database<State>.new()

// Users sign in with an email address that they've shown is theirs. Their session is in a cookie.
pub const store_options: saved_state.Options = saved_state.Options {
  members: members.Options {
    token_transport: :cookie,
    names: :confirmed_emails,
    top_role: Role.manager.rank(),  // so that a manager who leaves can be removed by another
  },
}

pub State is saved_state.Stored {
  keeps_members = true
  keeps_jobs = true
  staff_role = Role.liaison.rank()  // The lowest rank for an export that takes `Staff`.

  // These run after every change, and if one is broken, nothing is saved. Each `proved require` has
  // the prover show that no mutation can break its rule, including any that's added later. What
  // each asks is in state_rules.stet. They're named here, since this is where `stet review` looks.
  fn rules(before: State, after: State, edit tx: saved_state.Tx) {
    // A new table won't compile until it's listed here, so that its rules aren't forgotten.
    State { names: _, neighbors: _, avoided: _, jobs: _, given_up: _, history: _ } = after

    // Who may change what
    tx.guard_rule("only a manager can set someone else's name", names_suit_role(before, after, tx))
    kept_book =
      tx.keeps_rule("only the office keeps the book", book_suits_role(before, after, tx.role))
    proved require kept_book
    kept_roles =
      tx.keeps_rule("only a manager plans or books", jobs_suit_role(before, after, tx.role))
    proved require kept_roles

    // When a yes or an exception lapses
    kept_consent = tx.keeps_rule(
      "no consent is carried over to a job that asks for more",
      asking_more_ends_consent(before, after),
    )
    proved require kept_consent
    kept_unbroken = tx.keeps_rule(
      "no consent comes back that couldn't be withdrawn",
      coming_back_ends_consent(before, after),
    )
    proved require kept_unbroken

    // Bookings
    kept_marks =
      tx.keeps_rule("a changed answer contests the booking", changes_are_marked(before, after))
    proved require kept_marks
    kept_fit =
      tx.keeps_rule("a booking fits its job's length and dates", bookings_fit(before, after))
    proved require kept_fit
    kept_clear = tx.keeps_rule(
      "a job is only booked or moved to a clear run",
      new_runs_are_clear(before, after),
    )
    proved require kept_clear
    kept_plan = tx.keeps_rule(
      "a booked job keeps its terms and its neighbors",
      plans_stay_as_booked(before, after),
    )
    proved require kept_plan
    kept_days = tx.keeps_rule(
      "a job is only done on the days that were booked",
      are_done_as_booked(before, after),
    )
    proved require kept_days

    // Dates to avoid, and the exceptions to them
    kept_ids = tx.keeps_rule(
      "the id of some dates to avoid keeps its meaning",
      ids_keep_their_days(before, after),
    )
    proved require kept_ids
    kept_real = tx.keeps_rule(
      "an exception is for its neighbor's own dates",
      exceptions_are_real(before, after),
    )
    proved require kept_real
    kept_ranges =
      tx.keeps_rule("a range has only days that can be given up", ranges_are_real(before, after))
    proved require kept_ranges

    // Finished jobs and histories
    kept_done = tx.keeps_rule("a finished job never changes", done_is_final(before, after))
    proved require kept_done
    kept_given_up = tx.keeps_rule(
      "what a finished job says was given up never changes",
      given_up_is_final(before, after),
    )
    proved require kept_given_up
    kept_history = tx.keeps_rule("a history is only ever added to", history_is_final(before, after))
    proved require kept_history

    // These have no guard here. That for `is_valid` is in `invariants`, and code that runs would
    // need a `Staff` to see who has moved away.
    if not tx.skips_proof {
      proved require if before.is_valid() { after.is_valid() }
      proved require leavers_give_no_consent(before, after)
      proved require finishing_saves_given_up(before, after)
    }
  }

  // These are true of the rows themselves, so a new release also tests them as it starts.
  fn invariants(before: State, after: State, edit checks: saved_state.Checks) {
    State { neighbors, jobs, .. } = after

    has_neighbors = jobs.all_new_values(
      before.jobs,
      job => job.plan.neighbor_ids,
      ids => job_rules.names_each_neighbor_once(ids),
    )
    kept_neighbors = checks.keeps_rule("a job has neighbors, and none of them twice", has_neighbors)
    proved require kept_neighbors

    are_in_book = jobs.all_new_values(
      before.jobs,
      job => job.plan.neighbor_ids,
      ids => ids.all(id => neighbors.has(id)),
    ) and neighbors.all_changes(before.neighbors, (_, _, now) => now is not none)
    kept_in_book =
      checks.keeps_rule("a job's neighbors are in the book, which loses nobody", are_in_book)
    proved require kept_in_book

    // Dates that are for one job name it by its id, so with another id it would escape them.
    has_own_id =
      jobs.all_changes(before.jobs, (id, was, now) => now?.id == id or now?.id == was?.id)
    kept_id = checks.keeps_rule("a job is saved under its own id, and is never removed", has_own_id)
    proved require kept_id

    // A booking can stop being clear through its job, or through any neighbor's dates to avoid. A
    // forest has few jobs, so each change looks at them all.
    checks.guard_rule("a booking that isn't contested is clear", after.has_only_sound_bookings())
  }
}
