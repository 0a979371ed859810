// Every job at a glance.
import server/backend { Now, ServerZone, Staff }
import ../share/period { Day }
import ../share/stance { Stance }
import ../share/status { Status }
import ../share/terms { Terms }
import ./access
import ./forest_time
import ./good_days { GoodDays }
import ./job { Job }
import ./state { State }

pub data Voice { key id: Text, name: Text, stance: Stance }

// `found` is empty unless the job still needs dates. It's overdue if its booked days have passed,
// or else if no run is left in its possible dates.
pub data Summary {
  key id: Text,
  title: Text,
  terms: Terms,
  status: Status,
  voices: List<Voice>,
  found: GoodDays,
  is_overdue: Bool,
}

// The soonest comes first.
export query all(staff: Staff, db: State, zone: ServerZone, now: Now) -> List<Summary> {
  // A job that still needs dates comes with the same lists as on its own page.
  claim if succeeds {
    every listed in result { is_right(listed, db, forest_time.today(zone, now)) }
  }

  today = forest_time.today(zone, now)
  in_order =
    db.all_jobs(staff).sorted_by(job => (job.status.days() else job.plan.terms.span()).start())
  in_order.map(job => summary(db, staff, job, today))
}

export query contested_count(staff: Staff, db: State) -> Int {
  db.all_jobs(staff).count(job => job.status.is_contested())
}

spec fn is_right(listed: Summary, db: State, today: Day) -> Bool {
  any (_, job) in db.saved_jobs() { is_summary_of(listed, db, job, today) }
}

spec fn is_summary_of(listed: Summary, db: State, job: Job, today: Day) -> Bool {
  listed.id == job.id
    and listed.status == job.status
    and (job.status is not :planning or listed.found.is_right(db, job, today))
}

fn summary(db: State, staff: Staff, job: Job, today: Day) -> Summary {
  claim if succeeds { is_summary_of(result, db, job, today) }

  Summary {
    id: job.id,
    title: job.plan.title,
    terms: job.plan.terms,
    status: job.status,
    voices: job.plan.neighbor_ids.map(id => Voice {
      id,
      name: access.name_of(db, staff, id),
      stance: job.answer_of(id).stance,
    }),
    found: if job.status is :planning {
      good_days.find(db, staff, job, today)
    } else {
      GoodDays {}
    },
    is_overdue: match job.status {
      :planning => not job.plan.terms.has_room_from(today)
      :booked(booking) => booking.run.end() < today
      else => false
    },
  }
}
