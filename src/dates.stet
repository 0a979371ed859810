// Adding, editing and removing a neighbor's dates to avoid.
import calls { Edit, Seen }
import time { Date }
import server/backend { Now, ServerZone, Staff, Tx }
import ../share/period { Day, Period }
import ./access
import ./avoided { Avoided, Repeat }
import ./contests
import ./forest_time
import ./history
import ./state { Line, State }

// All that an edit can change. With no `last`, it's a single day.
pub data Details { first: Date, last: Date? = none, repeat: Repeat = :once, reason: Line = "" }

fn details_of(avoided: Avoided) -> Details {
  Period { first, last } = avoided.days
  Details {
    first,
    last: if last == first { none } else { last },
    repeat: avoided.repeat,
    reason: avoided.reason,
  }
}

// Some dates as they were before an edit. `has_all` says that they've only been shortened since.
pub data EarlierDates { key id: Text, when: Text, has_all: Bool }

// `only_for` is a job's title, and `version` is what a new exception for all of them has to name.
pub data ListedDates {
  key id: Text,
  when: Text,
  reason: Text,
  only_for: Text?,
  details: Details,
  version: Text,
  earlier: List<EarlierDates>,
}

// Those that aren't over, in order.
pub fn listed(db: State, staff: Staff, all: [Avoided], today: Day) -> List<ListedDates> {
  current = all.filter(avoided => not avoided.is_over(today))
  current.sorted_by(avoided => avoided.days.start()).map(avoided => ListedDates {
    id: avoided.id,
    when: avoided.when(today),
    reason: avoided.reason,
    only_for: db.job(staff, avoided.only_for else "")?.plan.title,
    details: details_of(avoided),
    version: avoided.version(),
    earlier: avoided.earlier.map(was => EarlierDates {
      id: was.id,
      when: was.dates().when_in_full(),
      has_all: avoided.lies_within(was.dates()),
    }),
  })
}

// `taken` has the stretches of `year`, which begins with this month, that the neighbor avoids
// whatever the job.
pub data Diary { listed: List<ListedDates>, year: Period, taken: List<Period> }

export query diary(
  staff: Staff,
  db: State,
  zone: ServerZone,
  now: Now,
  neighbor_id: Text,
) -> Diary {
  _ = access.neighbor(db, staff, neighbor_id)
  today = forest_time.today(zone, now)
  all = db.avoided_by(staff, neighbor_id)
  standing = all.filter(avoided => avoided.only_for is none)
  year = year_ahead(today)
  Diary {
    listed: listed(db, staff, all, today),
    year,
    taken: year.stretches(day => day >= today and standing.any(avoided => avoided.covers(day))),
  }
}

fn year_ahead(today: Day) -> Period {
  month = Date.from_day_number(today).year_month()
  Period { first: month.first_day(), last: (month.plus_months(11) else month).last_day() }
}

// With no `last`, it's a single day. `only_for` is a job's id.
pub data NewDates {
  first: Date,
  last: Date? = none,
  repeat: Repeat = :once,
  reason: Line = "",
  only_for: Text? = none,
}

export mutation add(
  staff: Staff,
  edit db: State,
  edit tx: Tx,
  zone: ServerZone,
  neighbor_id: Text,
  dates: NewDates,
) {
  // The days are saved as they were entered, after all of the neighbor's others.
  claim if succeeds {
    db.saved_dates(neighbor_id).last() is some(saved)
      and db.saved_dates(neighbor_id) == (old db).saved_dates(neighbor_id) + [saved]
      and saved.days.first == dates.first
      and saved.days.last == (dates.last else dates.first)
      and saved.repeat == dates.repeat
      and saved.only_for == dates.only_for
  }

  _ = access.neighbor(db, staff, neighbor_id)
  if dates.only_for is some(job_id) { _ = access.job(db, staff, job_id) }
  today = forest_time.today(zone, tx.now)
  added = Avoided {
    id: db.new_dates_id(staff, edit tx, neighbor_id),
    days: checked_days(
      Details { first: dates.first, last: dates.last, repeat: dates.repeat },
      today,
    ),
    repeat: dates.repeat,
    reason: dates.reason,
    only_for: dates.only_for,
  }

  contests.save_avoided(edit db, edit tx, staff, neighbor_id, none, added)
  history.record(edit db, edit tx, neighbor_id, "Dates to avoid added: {describe(added, today)}")
}

export mutation update(
  staff: Staff,
  edit db: State,
  edit tx: Tx,
  zone: ServerZone,
  neighbor_id: Text,
  id: Text,
  change: Edit<Details>,
) -> Details {
  _ = access.neighbor(db, staff, neighbor_id)
  was = db.avoided_by(staff, neighbor_id).first_where(avoided => avoided.id == id)
    else fail calls.invalid("Someone has removed these dates, so they can't be edited.")
  entered = change.over(
    details_of(was),
    message: "Someone has changed these dates since you began. Cancel, and then edit them as they are now.",
  )

  days = checked_days(entered, forest_time.today(zone, tx.now))
  var now = Avoided { ..was, reason: entered.reason }
  if days != was.days or entered.repeat != was.repeat {
    now = now.moved(db.new_dates_id(staff, edit tx, neighbor_id), days, entered.repeat)
  }

  if now != was {
    contests.save_avoided(edit db, edit tx, staff, neighbor_id, was, now)
    (before, after) = (was.with_reason(was.when_in_full()), now.with_reason(now.when_in_full()))
    history.record(
      edit db,
      edit tx,
      neighbor_id,
      "Dates to avoid changed from {before} to {after}.",
    )
  }

  details_of(now)
}

fn checked_days(dates: Details, today: Day) -> Period {
  (start, end) = (dates.first.day_number(), (dates.last else dates.first).day_number())
  if end < start {
    fail calls.invalid("The last day can't come before the first.", field: "last")
  }

  days = Period.between(start, end)
  if dates.repeat.max_length is some(limit) and days.length() > limit {
    fail calls.invalid(
      "Dates that come back {dates.repeat.label.lower_ascii()} can last up to {limit} days. Enter just the first time.",
      field: "last",
    )
  }

  if dates.repeat is :once and end < today {
    fail calls.invalid("Those dates have already passed.", field: "first")
  }

  days
}

// If someone else has already removed them, there's nothing left to do. If they've edited them, the
// dates may have days that the caller doesn't know of.
export mutation remove(
  staff: Staff,
  edit db: State,
  edit tx: Tx,
  zone: ServerZone,
  neighbor_id: Text,
  id: Text,
  seen: Seen<Details>,
) {
  claim if succeeds {
    db.saved_dates(neighbor_id) == (old db).saved_dates(neighbor_id).filter(it => it.id != id)
  }

  _ = access.neighbor(db, staff, neighbor_id)
  all = db.avoided_by(staff, neighbor_id)
  removed = all.first_where(avoided => avoided.id == id) else return
  seen.check_unchanged(
    details_of(removed),
    "Someone has just changed these dates. Have another look, and then try again.",
  )

  db.put_avoided(neighbor_id, all.filter(avoided => avoided.id != id))

  description = describe(removed, forest_time.today(zone, tx.now))
  history.record(edit db, edit tx, neighbor_id, "Dates to avoid removed: {description}")
}

fn describe(avoided: Avoided, today: Day) -> Text {
  if avoided.reason.is_blank() { return "{avoided.when(today)}." }
  "{avoided.when(today)} ({avoided.reason.trim()})."
}
