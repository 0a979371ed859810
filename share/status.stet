// How far a job has got.
import ./period { Period }

pub type Cause = answer_changed | dates_added | work_changed | moved_away | dates_changed

// Changed work is the manager's doing, so it names no neighbor.
pub data Objection { neighbor_id: Text?, cause: Cause }

// A booking is contested for as long as it has any objections.
pub data Booking { run: Period, objections: List<Objection> = [] }

pub type Status = planning | booked(Booking) | done(Period) | canceled

pub fn Status.is_open(self) -> Bool { self is :planning | :booked(_) }

// The days of a job that's booked, and not yet done.
pub fn Status.booked_run(self) -> Period? {
  if self is :booked(booking) { booking.run } else { none }
}

// The same, or the days on which it was done.
pub fn Status.days(self) -> Period? {
  if self is :done(run) { run } else { @booked_run() }
}

pub fn Status.is_contested(self) -> Bool {
  self is :booked(booking) and not booking.objections.is_empty()
}

// Someone who has only moved away hasn't objected to anything.
pub fn Status.is_contested_by(self, neighbor_id: Str) -> Bool {
  self is :booked(booking)
    and booking.objections.any(it => it.neighbor_id == neighbor_id and it.cause is not :moved_away)
}

pub fn Status.label(self) -> Str {
  match self {
    :planning => "Finding dates"
    :booked(_) if @is_contested() => "Contested"
    :booked(_) => "Booked"
    :done(_) => "Done"
    :canceled => "Canceled"
  }
}
