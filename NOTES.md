# Notes

## Open questions about the spec
None.

## Rules that must always hold
Who may see and do what:

| | Crew | Liaison | Manager |
|-|-|-|-|
| See the calendar of booked work | yes | yes | yes |
| See neighbors, answers, dates to avoid and histories | | yes | yes |
| Keep the neighbor book, and record answers and dates to avoid | | yes | yes |
| Set up, change, book, release, finish or cancel a job | | | yes |
| Invite people, give roles and disable accounts | | | yes |

- Nobody gets in without an invitation, and a visitor sees nothing. Neighbors have no accounts.
- The crew never learn who a neighbor is, what they said, or which days they gave up.
- A run is clear only if every affected neighbor has agreed, and none avoids any day in it.
- A run is "one person away" only if exactly one affected neighbor stands in its way.
- Only the manager books a job, and only for a clear run of the job's length, within its possible
  dates, that hasn't begun before today.
- A job has at least one neighbor, all from the book and none twice. No neighbor or job is deleted.
- A booked job keeps its terms and its neighbors, and a finished job has the days that were booked.
- An exception is for that neighbor's own dates, and never comes to stand for other days than those
  that they gave up.
- An exception frees only the days that the neighbor gave up, of those dates, for that job.
- Correcting only the reason for some dates to avoid changes no run, answer or booking.
- An edit changes no other dates to avoid, of that neighbor or of anyone else.
- A neighbor who grants exactly what a run asks of them is no longer in its way.
- No run that the smallest ask was chosen from needs fewer of their days.
- An answer that changes after booking marks the booking as contested.
- A booking that isn't marked as contested is clear, leap days included.
- Only the manager takes the contested mark off.
- A contested job is never marked as done before its last day has passed.
- No yes or exception is carried over to a new job, or one that asks for more than it did.
- No yes or exception is carried over to a new title or description, unless the manager calls that
  only a correction.
- After changed work, a move away, a reopening or a return to a job, no yes or exception that it
  touches counts until it's recorded again.
- A yes or a given-up day is never saved, without warning, for other work or other days than it was
  entered for.
- An answer is never saved without the dates that were typed beside it, unless they were discarded.
- A finished job never changes, and nothing in a history is ever changed or removed.
- What a finished job says was given up never changes.
- Nobody overwrites, or decides on, a job, an answer, contact details or an account that differs
  from what they saw, or edits or removes dates to avoid that do. One that was changed and then
  changed back counts as the same.

## Other rules that a user would notice
- A neighbor's dates to avoid hold up every job, unless they were recorded for just one. A neighbor
  can make an exception to them for one job, which is part of their answer. It's either for all of
  those dates or for ranges of days, and every rule here about exceptions covers both kinds.
- A range gives up the days in it that those dates cover and that are possible for the job. It never
  repeats or stands in for a yes, and the neighbor's other dates to avoid still count on those days.
- A new range is refused if it ends before it starts, or gives up no day. It's dropped instead if its
  dates have been removed, or the same answer gives up all of them.
- A new range is also refused if the days or the repeat of its dates have been edited since it was
  entered, even on the same sheet or back again. It stays in the form, even if the dates have left
  the job's, and the next save takes it as being for the dates that the sheet then shows.
- Ranges are saved as just the days that they give up, so April 5–12 of someone's Saturdays comes
  back as April 10. Saving the same days again isn't a change, however they're split or ordered.
- If the possible dates shrink, a saved range gives up only what's still possible, and the answer
  can be saved again as it stands. The rest is dropped when the answer next changes.
- There's no limit on how many ranges an answer or a job has.
- A job's list of answers, its history and the neighbor's history name the days that are given up.
- Dates to avoid that repeat apply from their first time on. One-off dates are refused if they've
  passed, and drop off the list once they have.
- An edit can change the reason, the days and the repeat of some dates, but not which jobs they apply
  to. It's checked as new dates are, and refused if they've been changed or removed since its form
  was opened. Only one form for dates is open at a time.
- The neighbor's history has edited dates as they were and as they are, unless nothing changed.
- An edit changes no answer. An exception for all of April 1–10 still gives up those days once the
  dates are April 8–20, and no others, even if it was saved later from a screen that was behind.
  The sheet then has a box for the dates as they were, and another for them as they are. Dates that
  have only been shortened keep their one ticked box.
- Given-up days that an edit takes out of the dates count again if another puts them back. Until
  then, taking them back is a change to the answer, and any other change drops them from a range.
- A yearly season goes by month and day. One of two or more days that ends on February 28 takes in
  February 29 too, in every leap year from its first time on. February 28 alone doesn't, and
  February 29 alone comes back only in leap years.
- An answer can't be saved while a form for new or edited dates is open beside it, even one that
  looks untouched. Their sheet asks before such a form or an unsaved answer is lost by closing it,
  a link, Back or a reload. It stays open after a save if dates were begun meanwhile.
- A sheet always opens with the answer as it's saved. Nothing unsaved is put back in it.
- Each name is in the book only once, whatever its capitals and spaces.
- A neighbor who has moved away can't be added to a job, but still counts on the jobs that they're
  on, until the manager takes them off. A new answer can still be recorded for them.
- "Mark as moved away" asks first, and says that it ends their yeses and exceptions.
- Moving away turns their yes into "Ask again", and ends their exceptions, on each job of theirs
  that's booked or finding dates. Where that changes their answer, the job's history says why, and a
  booking is contested. Moving back restores nothing, and editing a name keeps the answers.
- A job has up to 12 ranges of possible dates, all within 366 days.
- The manager can't book a run that isn't clear, but can take a neighbor off a job that isn't
  booked, even one who said no. Only the history shows it.
- Reopening a job turns each yes into "Ask again" and ends every exception, as the manager is told
  before they cancel. Putting a neighbor back on a job does the same for that neighbor alone.
- A run is consecutive calendar days, since a closed track stays closed on Sunday. A job of up to
  five days can be kept to weekdays.
- A job asks for more if it has another kind of work or place, more days, or a date that wasn't
  possible before. Each yes then becomes "Ask again", and every exception lapses.
- To change the title or description while anyone on the job has a yes or an exception, the manager
  must choose "Only a correction" or "The work has changed", unless that save asks for more anyway.
  A correction keeps the answers and the booking. Changed work counts as asking for more, and any
  booking keeps its days and is contested. The history has the old words, the new and any choice.
- An answer from a screen that shows older words is refused, even after a correction. So is one
  from a sheet that has shown other words or terms since it opened, but it can then be saved again.
- Whenever a yes or an exception lapses, a no stays a no, and conditions are kept.
- Two jobs may be booked for the same days, and the manager is told before booking. They aren't
  stopped if the other booking was made too recently to be on their screen.
- Any change to an answer contests a booking, even one to its conditions while it stays a yes. New
  dates to avoid contest it only if they fall on its days. An edit does only if it makes them take
  one of its days that they didn't before, and that hasn't been given up.
- A booking stays contested if the neighbor changes back. The manager has to look, and then keep,
  move or release it.
- A booked job can be reworded, or moved to another clear run. Any other change needs its dates to
  be released first. Releasing keeps the answers.
- A booking can be contested until the manager marks it as done, which they can from its first day
  if it isn't contested. If it is, they're told what they can do until its last day has passed, and
  its history then says that it ended contested.
- A finished job's list of answers keeps the sentences about exceptions that it had when it was marked
  as done, even if a reason is corrected later. Its names and contact details follow the book.
- The crew see a booked job's title, kind, place and days, and whether it's contested.
- "Who to ask" has whoever is in the way of a booking. For a job that needs dates and has runs
  left, but no clear one, it also has whoever alone blocks a run, or hasn't given a yes or a no.
- A run asks a neighbor for the days in it that they still avoid, each counted once, and for their
  yes if they haven't given it. The smallest ask has the fewest days, and the earliest run wins a tie.
- Each entry under "One person away" gives the smallest ask among its runs. "Who to ask" gives a
  neighbor's smallest in the whole job, or what the booked run asks if they're in its way.
- The answer sheet has the ask at its top when it's opened from either list, or for the only one in
  the way of the chosen run, or else for anyone in the way of the booking. "Ask" on an entry also
  chooses that ask's run on the chart.
- The sheet's button adds the days that are asked for to those already in the form. It doesn't
  choose "Agreed" or save.
- One-off dates that have passed can still be given up if they fell on the booked run.
- On the chart, a day that was given up shows as avoided if other dates still count on it. With
  nothing chosen or booked, it opens at the first clear run, else the first that's one person away.
- A chosen run and a booking say whose given-up days they use, and which, whether those came from a
  range or from an exception for all of the dates.
- A history shows each author's name as it is today, which they can change to anything, even a
  colleague's.
- The app sends no mail to neighbors, and none about a contested booking. That shows in the top bar.
