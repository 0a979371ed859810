// How far a job has got.
import ./period { Period }

pub data Booking { run: Period }

pub type Status = planning | booked(Booking) | done(Period) | canceled

pub fn Status.is_open(self) -> Bool { self is :planning | :booked(_) }

// The days of a job that's booked, and not yet done.
pub fn Status.booked_run(self) -> Period? {
  if self is :booked(booking) { booking.run } else { none }
}

pub fn Status.label(self) -> Str {
  match self {
    :planning => "Finding dates"
    :booked(_) => "Booked"
    :done(_) => "Done"
    :canceled => "Canceled"
  }
}
