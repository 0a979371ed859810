// What the server saves, and the rules that it follows. Rows are held in memory, and each change is
// synced to a log on disk before the reply is sent.
part confidential, privacy, verdicts

import time { Date, YearMonth }
import server/backend { Now, ServerZone, Staff, Tx, User }
import server/members
import server/private_rows { Private }
import server/saved_state
import server/store
import ../share/period { Day, Period }
import ../share/status { Booking }
import ../share/terms { Kind }
import ./avoided { Avoided, Version }
import ./calendar { Firmness, Work }
import ./forest_time
import ./job { Answer, Job, Rewording }
import ./job_rules
import ./ranges
import ./roles { Role }
import ./runs { Opening, Party, Verdict }

// A form shows the message that follows each `where`.
pub type Name = Text
  where not it.is_blank() and it.char_count() <= 100, "Enter a name of up to 100 characters."

pub type Line = Text where it.char_count() <= 200, "Keep this to 200 characters."
pub type Paragraph = Text where it.char_count() <= 2_000, "Keep this to 2,000 characters."

// How to reach a neighbor. `place` is their house, farm or business.
pub data Contact {
  name: Name,
  place: Line = "",
  phone: Line = "",
  email: Line = "",
  notes: Paragraph = "",
}

// Someone who has moved away stays in the book, for the sake of the jobs that they were asked
// about.
pub data Neighbor { contact: Contact, has_left: Bool = false }

// A line of a history. A note is one that its author typed.
pub data Event { at: Moment, author_id: Text, text: Text, is_note: Bool = false }

// What a job's page says was given up for it: a sentence for each exception, by neighbor id.
pub type GivenUp = Map<Text, List<Text>>

// The owner of every private row. The liaisons and the managers share them all.
pub const office = "office"

pub type State {
  pub names: store.Table<Text, Name> = store.Table(),                   // by user id
  pub neighbors: store.Table<Text, Private<Neighbor>> = store.Table(),  // by id

  // Other modules reach these three through confidential.stet.
  avoided: store.Table<Text, List<Avoided>> = store.Table(),  // by neighbor id
  jobs: store.Table<Text, Job> = store.Table(),               // by id
  given_up: store.Table<Text, GivenUp> = store.Table(),       // by the id of a finished job

  // By the id of the neighbor or the job that it's about, and then in order of time.
  pub history: store.Table<(Text, Text), Private<Event>> = store.Table(),
}

pub State is store.Tables

// No booking stands unmarked while a neighbor is against it.
pub spec fn State.is_valid(self) -> Bool {
  every id: Text {
    if @jobs.row(id) is some(job)
        and job.status is :booked(booking)
        and booking.objections.is_empty() {
      @suits_everyone(job, booking.run)
    }
  }
}

fn State.has_only_sound_bookings(self) -> Bool {
  claim result == @is_valid()

  @jobs.all().values().all(job => {
    run = job.status.booked_run() else return true
    job.status.is_contested() or @is_clear(job, run)
  })
}

// This goes by the neighbors' dates as they are now.
fn State.describe_given_up(self, job: Job) -> GivenUp {
  Map.of(job.plan.neighbor_ids, id => {
    own = (@avoided.get(id) else []).filter(dates => dates.concerns(job.id))
    (id, job.answer_of(id).describe_exceptions(own, job.plan.terms))
  })
}

// None of this neighbor's dates to avoid has the id, and none of their exceptions names it, as one
// still may after its dates are removed.
pub spec fn State.has_no_use_for(self, neighbor_id: Text, id: Text) -> Bool {
  (every dates in (@avoided.row(neighbor_id) else []) { not dates.has_id(id) })
    and (every job_id: Text {
      if @jobs.row(job_id) is some(job) and job.answers.get(neighbor_id) is some(answer) {
        not answer.names(id)
      }
    })
}

fn State.is_unused(self, neighbor_id: Str, id: Str) -> Bool {
  claim result == @has_no_use_for(neighbor_id, id)

  (@avoided.get(neighbor_id) else []).all(dates => not dates.has_id(id))
    and @jobs.all().values().all(job => not job.answer_of(neighbor_id).names(id))
}

// Each of a neighbor's later dates is as it was, or is new under an id that's new, or is an edit.
fn State.keeps_ids(self, neighbor_id: Str, earlier: [Avoided], later: [Avoided]) -> Bool {
  claim result == @ids_keep_meaning(neighbor_id, earlier, later)

  later.all(dates => {
    if earlier.has(dates) { return true }
    has_new_id = @is_unused(neighbor_id, dates.version()) and has_own_version(dates, later)
    is_new(dates, has_new_id)
      or earlier.any(it => not later.has(it) and is_edit(it, dates, has_new_id))
  })
}

pub spec fn State.ids_keep_meaning(
  self,
  neighbor_id: Text,
  earlier: [Avoided],
  later: [Avoided],
) -> Bool {
  opaque

  every dates in later {
    has_new_id = @has_no_use_for(neighbor_id, dates.version()) and has_own_version(dates, later)
    earlier.has(dates)
      or is_new(dates, has_new_id)
      or (any it in earlier { not later.has(it) and is_edit(it, dates, has_new_id) })
  }
}

fn has_own_version(dates: Avoided, all: [Avoided]) -> Bool {
  all.all(other => not other.has_id(dates.version()) or other == dates)
}

fn is_new(dates: Avoided, has_new_id: Bool) -> Bool {
  has_new_id and dates.version() == dates.id and dates.earlier.is_empty()
}

// An edit changes only the reason, or else keeps the days as they were and gives the new ones an
// id.
fn is_edit(was: Avoided, now: Avoided, has_new_id: Bool) -> Bool {
  kept = Version { id: was.version(), days: was.days, repeat: was.repeat }
  now == (Avoided { ..was, reason: now.reason })
    or (has_new_id
      and now.id == was.id
      and now.only_for == was.only_for
      and now.earlier.size == was.earlier.size + 1
      and now.earlier[..was.earlier.size] == was.earlier
      and now.earlier.last() == kept)
}

pub spec fn State.has_moved_away(self, neighbor_id: Text) -> Bool {
  @neighbors.row(neighbor_id) is some(stored)
    and stored.read(private_rows.read_as(stored.owner))?.has_left == true
}

// Whoever has just moved away has no yes or exception left on any open job of theirs.
spec fn leavers_give_no_consent(before: State, after: State) -> Bool {
  every neighbor_id: Text {
    if after.has_moved_away(neighbor_id) and not before.has_moved_away(neighbor_id) {
      every job_id: Text {
        if after.jobs.row(job_id) is some(job)
            and job.status is :planning | :booked(_)
            and job.plan.neighbor_ids.has(neighbor_id) {
          not job.answer_of(neighbor_id).gives_consent()
        }
      }
    }
  }
}

// A job that has just been marked as done is saved with the words that its page had.
spec fn finishing_saves_words(before: State, after: State) -> Bool {
  every id: Text {
    if before.jobs.row(id) is some(was)
        and was.status is not :done(_)
        and after.jobs.row(id)?.status is some(:done(_)) {
      identical(after.given_up.row(id), some(before.describe_given_up(was)))
    }
  }
}

pub proof fn new_state_is_valid() { claim State {}.is_valid() }

pub const database = saved_state.Database<State>.new()

// Users sign in with an email address that they've shown is theirs. Their session is in a cookie.
pub const store_options: saved_state.Options = saved_state.Options {
  members: members.Options {
    token_transport: :cookie,
    names: :confirmed_emails,
    top_role: Role.manager.rank(),  // so that a manager who leaves can be removed by another
  },
}

pub State is saved_state.Stored {
  keeps_members = true
  keeps_jobs = true
  staff_role = Role.liaison.rank()  // The lowest rank for an export that takes `Staff`.

  // These run after every change, and if one is broken, nothing is saved. Each `proved require` has
  // the prover show that no mutation can break its rule, including any that's added later.
  fn rules(before: State, after: State, edit tx: saved_state.Tx) {
    State { names, neighbors, avoided, jobs, given_up, history } = after
    is_manager = tx.role >= Role.manager.rank()
    is_in_office = tx.role >= Role.liaison.rank()

    only_own_name = names.all_changes(before.names, (user_id, _, _) => user_id == tx.user_id)
    tx.guard_rule("only a manager can set someone else's name", is_manager or only_own_name)

    is_untouched = neighbors.all_changes(before.neighbors, (_, _, _) => false)
      and avoided.all_changes(before.avoided, (_, _, _) => false)
      and jobs.all_changes(before.jobs, (_, _, _) => false)
      and history.all_changes(before.history, (_, _, _) => false)
    kept_book = tx.keeps_rule("only the office keeps the book", is_in_office or is_untouched)
    proved require kept_book

    is_liaison_work =
      jobs.all_changes(before.jobs, (_, was, now) => job_rules.liaison_may(was, now))
    kept_roles = tx.keeps_rule("only a manager plans or books", is_manager or is_liaison_work)
    proved require kept_roles

    changes_are_marked =
      jobs.all_changes(before.jobs, (_, was, now) => job_rules.is_marked(was, now))
    kept_marks = tx.keeps_rule("a changed answer contests the booking", changes_are_marked)
    proved require kept_marks

    is_fresh = jobs.all_changes(before.jobs, (_, was, now) => job_rules.consent_is_fresh(was, now))
    kept_consent = tx.keeps_rule("no consent is carried over to a job that asks for more", is_fresh)
    proved require kept_consent

    is_unbroken =
      jobs.all_changes(before.jobs, (_, was, now) => job_rules.consent_is_unbroken(was, now))
    kept_unbroken = tx.keeps_rule("no consent comes back that couldn't be withdrawn", is_unbroken)
    proved require kept_unbroken

    bookings_fit = jobs.all_new_values(
      before.jobs,
      job => (job.status.booked_run(), job.plan.terms),
      ((booked, terms)) => job_rules.fits(booked, terms),
    )
    kept_fit = tx.keeps_rule("a booking fits its job's length and dates", bookings_fit)
    proved require kept_fit

    // Unlike `is_valid`, this holds even if the change leaves the booking contested.
    new_runs_are_clear = jobs.all_changes(before.jobs, (_, was, now) => {
      (some(job), some(run)) = (now, job_rules.new_run(was, now)) else return true
      after.is_clear(job, run)
    })

    kept_clear = tx.keeps_rule("a job is only booked or moved to a clear run", new_runs_are_clear)
    proved require kept_clear

    is_as_booked =
      jobs.all_changes(before.jobs, (_, was, now) => job_rules.keeps_what_was_booked(was, now))
    kept_plan = tx.keeps_rule("a booked job keeps its terms and its neighbors", is_as_booked)
    proved require kept_plan

    is_done_as_booked =
      jobs.all_changes(before.jobs, (_, was, now) => job_rules.is_done_as_booked(was, now))
    kept_days = tx.keeps_rule("a job is only done on the days that were booked", is_done_as_booked)
    proved require kept_days

    done_is_final = jobs.all_old_rows(before.jobs, job => job.status is not :done(_))
    kept_done = tx.keeps_rule("a finished job never changes", done_is_final)
    proved require kept_done

    // A finished job's page is read from these, and not from dates that can still be edited.
    words_are_fixed = given_up.all_changes(before.given_up, (id, was, _) => {
      was is none and jobs.get(id)?.status is some(:done(_))
    })

    kept_words =
      tx.keeps_rule("what a finished job says was given up never changes", words_are_fixed)
    proved require kept_words

    if not tx.skips_proof {
      proved require finishing_saves_words(before, after)
    }

    // Otherwise an exception for one set of days could be turned into one for another.
    ids_keep_their_days = avoided.all_changes(before.avoided, (neighbor_id, was, now) => {
      before.keeps_ids(neighbor_id, was else [], now else [])
    })

    kept_ids = tx.keeps_rule("the id of some dates to avoid keeps its meaning", ids_keep_their_days)
    proved require kept_ids

    // This also limits an answer's size, which matters since edits and decisions send it back.
    exceptions_are_real = jobs.all_changes(before.jobs, (_, was, now) => {
      job = now else return true
      job.answers.all((neighbor_id, answer) => {
        earlier = was?.answer_of(neighbor_id).exceptions else []
        job_rules.are_real_exceptions(earlier, answer.exceptions, avoided.get(neighbor_id) else [])
      })
    })

    kept_real = tx.keeps_rule("an exception is for its neighbor's own dates", exceptions_are_real)
    proved require kept_real

    ranges_are_real = jobs.all_changes(before.jobs, (_, was, now) => {
      job = now else return true
      job.answers.all((neighbor_id, answer) => {
        (earlier, all) =
          (was?.answer_of(neighbor_id).ranges else [], avoided.get(neighbor_id) else [])
        job_rules.are_real_ranges(earlier, answer.ranges, all, job.plan.terms)
      })
    })

    kept_ranges = tx.keeps_rule("a range has only days that can be given up", ranges_are_real)
    proved require kept_ranges

    history_is_fixed = history.all_old_rows(before.history, _ => false)
    kept_history = tx.keeps_rule("a history is only ever added to", history_is_fixed)
    proved require kept_history

    // The guard for this one is in `invariants`, and no mutation ever trips it.
    if not tx.skips_proof {
      proved require if before.is_valid() { after.is_valid() }
    }

    // This one has no guard, since code that runs needs a `Staff` to look inside a neighbor's row.
    if not tx.skips_proof {
      proved require leavers_give_no_consent(before, after)
    }
  }

  // These are true of the rows themselves, so a new release also tests them as it starts.
  fn invariants(before: State, after: State, edit checks: saved_state.Checks) {
    State { neighbors, jobs, .. } = after

    has_neighbors = jobs.all_new_values(
      before.jobs,
      job => job.plan.neighbor_ids,
      ids => job_rules.names_each_neighbor_once(ids),
    )
    kept_neighbors = checks.keeps_rule("a job has neighbors, and none of them twice", has_neighbors)
    proved require kept_neighbors

    are_in_book = jobs.all_new_values(
      before.jobs,
      job => job.plan.neighbor_ids,
      ids => ids.all(id => neighbors.has(id)),
    ) and neighbors.all_changes(before.neighbors, (_, _, now) => now is not none)
    kept_in_book =
      checks.keeps_rule("a job's neighbors are in the book, which loses nobody", are_in_book)
    proved require kept_in_book

    // Dates that are for one job name it by its id, so with another id it would escape them.
    has_own_id =
      jobs.all_changes(before.jobs, (id, was, now) => now?.id == id or now?.id == was?.id)
    kept_id = checks.keeps_rule("a job is saved under its own id, and is never removed", has_own_id)
    proved require kept_id

    // A booking can stop being clear through its job, or through any neighbor's dates to avoid. A
    // forest has few jobs, so each change looks at them all.
    checks.guard_rule("a booking that isn't contested is clear", after.has_only_sound_bookings())
  }
}
