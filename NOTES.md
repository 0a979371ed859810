# Notes

## Rules that must always hold
### Who may see and do what

| | Crew | Liaison | Manager |
|-|-|-|-|
| See the calendar of booked work | yes | yes | yes |
| See neighbors, answers, dates to avoid and histories | | yes | yes |
| Keep the neighbor book, and record answers and dates to avoid | | yes | yes |
| Set up, change, book, keep, release, finish or cancel a job | | | yes |
| Invite people, give roles and disable accounts | | | yes |

- Nobody gets in without an invitation, and a visitor sees nothing. Neighbors have no accounts.
- The crew never learn who a neighbor is, what they said, or which days they gave up.
- Nobody overwrites, removes or decides on a job, an answer, dates to avoid, contact details or an
  account that differs from what they saw. One that was changed and changed back counts as the same.

### Runs and bookings
- A job has at least one neighbor, all from the book and none twice.
- A run is clear only if every affected neighbor has agreed, and none avoids any day in it. It's "one
  person away" only if exactly one of them stands in its way.
- A neighbor who grants exactly what a run asks of them is no longer in its way. No run that the
  smallest ask was chosen from needs fewer of their days.
- A job is only booked for a clear run of its length, within its possible dates, that hasn't begun
  before today. It then keeps its terms and its neighbors, and is finished on the days that were booked.
- An answer that changes after booking marks the booking as contested, and a booking without that mark
  is clear, leap days included. Only the manager takes the mark off, and a job that has it is never
  marked as done before its last day has passed.

### Yeses and exceptions
- A yes or an exception lasts only as long as what it was given for. None is carried over to a new job,
  and each lapses, until it's recorded again, when:
  - the job asks for more: another kind of work or place, more days, or a date that wasn't possible;
  - the job's title or description changes, unless the manager calls that only a correction;
  - the job is reopened;
  - that neighbor is put back on the job, or moves away while it's booked or finding dates.
- An exception frees only the days that the neighbor gave up, of their own dates, for that job. It
  never comes to stand for other days.
- A yes or a given-up day is never saved, without warning, for other work or other days than it was
  entered for. Nor is an answer saved without the dates typed beside it, unless they were discarded.
- An edit to some dates to avoid changes no answer and no other dates. Correcting only their reason
  changes no run or booking either.

### The record
- No neighbor or job is deleted, and nothing in a history is changed or removed.
- A finished job never changes, and nor does what it says was given up.

## Other rules that a user would notice
### Neighbors and their dates
- Each name is in the book only once, whatever its capitals and spaces.
- "Mark as moved away" asks first, and says that it ends their yeses and exceptions. They then can't be
  added to a job, but count on those that they're on, and can answer, until the manager takes them off.
- Dates to avoid hold up every job, unless they were recorded for just one. Those that repeat apply from
  their first time on. One-off dates are refused if they've passed, and drop off the list once they have.
- A yearly season goes by month and day. One of two or more days that ends on February 28 takes in
  February 29 too. February 28 alone doesn't, and February 29 alone comes back only in leap years.
- An edit can change the reason, the days and the repeat, but not which jobs the dates apply to. It's
  checked as new dates are, and unless nothing changed, the neighbor's history has them before and after.

### Exceptions
- An exception is part of an answer, and is either for all of some dates or for ranges of their days. It
  never stands in for a yes, and the neighbor's other dates still count on its days.
- One for all of some dates is for the days that the screen showed. If April 1–10 becomes April 8–20, it
  gives up just April 8–10, and the sheet has a box for the dates as they were and another for them as
  they are. There's still just one box if the new first and last days lie within the old ones, and the
  dates repeat as before or not at all.
- A range never repeats, and is saved as just the days in it that those dates cover and that are possible
  for the job. So April 5–12 of someone's Saturdays comes back as April 10, which the list of answers and
  both histories name. Saving the same days again isn't a change, however they're split or ordered.
- A new range is refused if it ends before it starts, or gives up no day. It's dropped instead if its
  dates have been removed, or the same answer gives up all of them. One-off dates that have passed can
  still be given up if they fell on the booked run.
- A saved range gives up no day that has stopped being possible, or that an edit has taken out of its
  dates. The answer can still be saved as it stands, and its next change drops those days from the range.
  Until then, given-up days count again if an edit puts them back, so taking them back is a change.

### The answer sheet
- It always opens with the answer as it's saved. It asks before Close, a link, Back or a reload loses an
  unsaved answer or an open form for dates.
- Only one form for dates is open at a time, and the answer can't be saved beside one, even if it looks
  untouched. The sheet stays open after a save if dates were begun meanwhile.
- A save is refused once if the job's title, description or terms have changed since the sheet opened,
  even by a correction. So is a new range whose dates have had their days or their repeat edited since it
  was entered, even on the same sheet or back again. What was entered stays in the form, even if the dates
  have left the job's, and the next save is for what the sheet then shows.
- The ask is at its top when it's opened from either list, or for the only one in the way of the chosen
  run, or else for anyone in the way of the booking. Its button adds those days to the form, and doesn't
  choose "Agreed" or save.

### Jobs and bookings
- A job has up to 12 ranges of possible dates, all within 366 days. A run is consecutive calendar days,
  since a closed track stays closed on Sunday. A job of up to five days can be kept to weekdays.
- When an answer lapses, a yes becomes "Ask again" and its exceptions end, while a no and any conditions
  stay. The job's history says why. Changed work, or a move that changes an answer, contests any booking,
  which keeps its days. The manager is told before canceling that reopening will lapse the answers.
- To change the title or description while anyone on the job has a yes or an exception, the manager must
  choose "Only a correction" or "The work has changed", unless that save asks for more anyway. The history
  has the old words, the new and any choice.
- The manager can take a neighbor off a job that isn't booked, even one who said no. Only the history
  shows it.
- Two jobs may be booked for the same days. The manager is told first, unless the other booking is too
  recent to be on their screen.
- A booked job can be reworded, or moved to another clear run. Any other change needs its dates to be
  released, which keeps the answers.
- Any change to an answer contests a booking, even one to its conditions. New or edited dates do only if
  they come to take one of its days that hasn't been given up. It stays contested if the neighbor changes
  back, until the manager keeps, moves or releases it. The top bar shows that, and no mail is sent about
  it, or ever to a neighbor.
- The manager can mark a job as done from its first day, and nothing contests it after that. If it's
  already contested, they're told what they can do until its last day has passed, and its history then
  says that it ended contested.
- A finished job's list of answers keeps the sentences about exceptions that it had when it was marked as
  done. A canceled job's follow the dates. Names and contact details always follow the book.

### Lists and charts
- "Who to ask" has whoever is in the way of a booking. For a job that needs dates and has runs left, but
  no clear one, it also has whoever alone blocks a run, or hasn't given a yes or a no.
- A run asks a neighbor for the days in it that they still avoid, each counted once, and for their yes if
  it's missing. The smallest ask has the fewest days, and the earliest run wins a tie. An entry under "One
  person away" has the smallest among its runs, and its "Ask" chooses that run on the chart. "Who to ask"
  has a neighbor's smallest in the whole job, or what the booked run asks.
- On the chart, a day that was given up shows as avoided if other dates still count on it. With nothing
  chosen or booked, it opens at the first clear run, else the first that's one person away.
- A chosen run and a booking say whose given-up days they use, and which.
- The crew see a booked job's title, kind, place and days, and whether it's contested.
- A history shows each author's name as it is today, which they can change to anything, even a colleague's.
