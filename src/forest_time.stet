// The forest's own date, which is the same for everyone wherever they sign in from. The setting TZ
// names its time zone.
import server/backend { ServerZone }
import ../share/period { Day }

pub fn today(zone: ServerZone, now: Moment) -> Day { zone.to_local(now).date.day_number() }
