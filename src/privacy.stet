// Proves that the calendar tells nothing of any neighbor, answer or date to avoid, beyond whether
// a booking is contested. Nothing calls this code.
part of state

// All that the crew may know of a job, as NOTES.md lists it.
spec data Notice {
  id: Text,
  title: Text,
  kind: Kind,
  place: Text,
  days: Period,
  is_done: Bool,
  is_contested: Bool,
}

spec fn notice_of(job: Job) -> Notice? {
  (days, is_done, is_contested) = match job.status {
    :booked(booking) => (booking.run, false, not booking.objections.is_empty())
    :done(run) => (run, true, false)
    else => return none
  }

  Notice {
    id: job.id,
    title: job.plan.title,
    kind: job.plan.terms.kind,
    place: job.plan.terms.place,
    days,
    is_done,
    is_contested,
  }
}

spec fn State.notices(self) -> List<Notice> {
  @jobs.entries().map(((_, job)) => job).filter_map(notice_of)
}

// Two forests that have the same notices look the same to the crew, however else they differ. The
// crew have no other query that reads the book.
pub fn calendar_shows_only_notices(
  a: State,
  b: State,
  user: User,
  zone: ServerZone,
  now: Now,
  month: YearMonth?,
) -> ProofOnly<Bool> fails nothing {
  claim result

  spec jobs_a = a.jobs.entries().map(((_, job)) => job)
  spec jobs_b = b.jobs.entries().map(((_, job)) => job)
  proof same_notices_make_same_work(jobs_a, jobs_b)
  in_a = outcome(() => calendar.month_page(user, a, zone, now, month))
  in_b = outcome(() => calendar.month_page(user, b, zone, now, month))
  proof_only(a.notices() != b.notices() or identical(in_a, in_b))
}

// A refusal could give something away too, so it's compared like a reply.
type Outcome<T, E> = replied(T) | refused(E)

fn outcome<T, E>(call: fn() -> T fails E) -> Outcome<T, E> {
  :replied(call() catch refusal { return :refused(refusal) })
}

proof fn same_notices_make_same_work(a: [Job], b: [Job]) {
  decreases a.size + b.size
  claim if a.filter_map(notice_of) == b.filter_map(notice_of) {
    identical(a.filter_map(work_of), b.filter_map(work_of))
  }

  if a.last() is some(job) and notice_of(job) is none {
    same_notices_make_same_work(a[..a.size - 1], b)
  } else if b.last() is some(job) and notice_of(job) is none {
    same_notices_make_same_work(a, b[..b.size - 1])
  } else if a.size > 0 and b.size > 0 {
    same_notices_make_same_work(a[..a.size - 1], b[..b.size - 1])
  }
}
