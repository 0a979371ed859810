// The calendar of booked work. It's the only part of the book that the crew see, so it has nothing
// about any neighbor.
import time { Date, YearMonth }
import server/backend { Now, ServerZone, User }
import ../share/period { Period }
import ./forest_time
import ./state { State }

pub type Firmness = booked | contested | done

pub data Work { key id: Text, title: Text, what: Text, run: Period, firmness: Firmness }

// `upcoming` has all the work that isn't over yet, whichever month it's in.
pub data MonthPage { month: YearMonth, today: Date, work: List<Work>, upcoming: List<Work> }

// With no month, it's this one.
export query month_page(
  user: User,
  db: State,
  zone: ServerZone,
  now: Now,
  month: YearMonth?,
) -> MonthPage {
  today = Date.from_day_number(forest_time.today(zone, now))
  shown = month else today.year_month()
  days = Period { first: shown.first_day(), last: shown.last_day() }
  all = db.booked_work(user).sorted_by(work => work.run.start())
  MonthPage {
    month: shown,
    today,
    work: all.filter(work => work.run.overlaps(days)),
    upcoming: all.filter(work => work.run.last >= today and work.firmness is not :done),
  }
}
