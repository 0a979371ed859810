# Notes

## Open questions about the spec
Each has a working answer, which is what the app does today.

1. **May the manager book a run that isn't clear?** The forest only "likes to have" agreement. We
   say no: there is no override.
2. **What counts as a changed answer?** Any change to it, even to its conditions while it stays a
   yes. New dates to avoid contest a booking only if they fall on its days.
3. **Does a booking stop being contested if the neighbor changes back?** No. The manager has to
   look, and then keep, move or release it.
4. **Does a yes survive a change to the job?** Not if the job asks for more: another kind of work,
   more days, or a date that wasn't possible before. Those neighbors have to be asked again.
5. **Does a run skip weekends?** No. A run is consecutive calendar days, since a closed track stays
   closed on Sunday. A job of up to five days can be kept to weekdays.
6. **May two jobs be booked for the same days?** Yes, and the manager is told before booking.

## Rules that must always hold
Who may see and do what:

| | Crew | Liaison | Manager |
|-|-|-|-|
| See the calendar of booked work | yes | yes | yes |
| See neighbors, answers, dates to avoid and histories | | yes | yes |
| Keep the neighbor book, and record answers and dates to avoid | | yes | yes |
| Set up, change, book, release, finish or cancel a job | | | yes |
| Invite people, give roles and disable accounts | | | yes |

- Nobody gets in without an invitation, and a visitor sees nothing. Neighbors have no accounts.
- The crew never learn who a neighbor is, or what they said.
- A run is clear only if every affected neighbor has agreed, and none avoids any day in it.
- A run is "one person away" only if exactly one affected neighbor stands in its way.
- Only the manager books a job, and only for a clear run of the job's length, within its possible
  dates, that hasn't begun before today.
- An answer that changes after booking marks the booking as contested.
- A booking that isn't marked as contested is clear.
- Only the manager takes the contested mark off.
- No yes is carried over to a job that asks for more than the neighbor agreed to.
- A finished job never changes, and nothing in a history is ever changed or removed.
- Nobody overwrites, or decides on, something that has changed since they saw it.
