# Reviews

## 2027-01-09, at 1a2638d
I read the server and the page, and tried them through scenes and the built server: edits beside
ranges, exceptions, bookings and finished jobs; screens that were behind; a visitor and a demoted
liaison; double clicks, late requests, lost replies, outages and kills; 16 edits at once; odd text
and the calendar's last day; and a job with 200 neighbors. I found no way to book a run that the
server doesn't hold clear, to leave a changed answer uncontested, or to see the book as one of the
crew. I didn't try damaged data files, backups or upgrades.

### Bugs, worst first
Unless a case says otherwise, it's March 1, 2027, the job takes 3 days within April 1–30, and Morag
and Tom have both agreed.

**1. The answer sheet closes on unsaved work without asking, if the name at its top is clicked.**
Morag avoids April 1–10, and April 12–14 is booked. On the job's page, press "Record" for Morag,
choose "Said no", and click "Morag" in the sheet's heading, as one might to read her history.
- Right: "Close without saving?", as for Close and Escape. NOTES.md says that the sheet "asks before
  it closes on anything that's unsaved", and the ticket asks the same for edits.
- Seen: her page opens with no question or notice. "Record" there brings the sheet back with
  "Agreed" chosen, again with no notice. Her no is gone, and the booking isn't contested.

The same click lets a yes be saved without the dates that came with it. With nothing booked and Morag
thinking it over, edit her last day to April 20 on the sheet without saving, choose "Agreed", click
her name, and go Back. "Agreed" is restored, but the edit isn't, and a notice below the Save button
only quotes "2027-04-20". "Save answer" is then accepted, and 18 runs are clear where 8 should be.
Unsaved new dates go the same way.

**2. A range that's saved just after a colleague's edit gives up a day that the neighbor never gave.**
Morag avoids every Saturday from April 3 (Market). On her sheet, a liaison enters April 5–12 under
"Just some days", which is NOTES.md's own example of giving up April 10. Before they save, a
colleague edits Market to every Wednesday from April 7. The liaison's sheet still says "Every
Saturday", and they press "Save answer".
- Right: April 7 stays avoided, or the save is refused. NOTES.md says that an exception "never comes
  to stand for other days than those that they gave up", and README.md said that one saved from a
  screen that was behind "is for the days on that screen". If the answer is saved just before the
  edit, April 6–8 can't be booked.
- Seen: it's saved with no warning, as "Gives up Apr 7, 2027 (Market)". April 6–8 can then be booked,
  and the job says that it "uses days that Morag gave up". Nor is the save stopped if the edit
  reaches the sheet first, after the range was typed.

**3. Editing dates to avoid rewrites what a finished job says that the neighbor gave up.**
The job's possible dates are March 1–30. Morag avoids March 1–10 every year (Lambing), and gives up
March 1–3. That run is booked and marked as done, and its list of answers says "Gives up Mar 1–3,
2027 (Lambing)". Then her lambing is edited to March 3–13.
- Right: the same words as before. NOTES.md says that "a finished job never changes", and so did
  README.md's list of what's proved.
- Seen: "Gives up Mar 3, 2027 (Lambing)", as if two days of the work had needed nothing of her. If
  it's edited to March 8–20 from 2028 instead, as it might be each year, the line disappears. An
  exception for all of the dates changes or disappears too. Only the history still has the answer.

**4. Weekly dates that have only been shortened lose their ticked box.**
Morag avoids every Saturday from April 3, and makes an exception for all of them. April 9–11 is
booked. The first day is edited to April 10.
- Right: one ticked box. NOTES.md says that "dates that have only been shortened keep their one
  ticked box", and she has still given up every one of these days.
- Seen: "Market (Every Saturday from Apr 10, 2027)" is unticked, above a ticked box for the dates
  "before the dates were edited". Ticking it gives up nothing more, but contests the booking.

### For the owner to decide
README.md or NOTES.md allows each of these. I tried them all, and each could hurt someone.
- **A job can be marked as done on its first day, and then can't be contested.** With March 1–10
  marked as done on March 1, Morag's no was refused, and her new dates on March 5–6 marked nothing.
  The job also left the crew's "Coming up". It can't be undone.
- **A mistaken edit can cost a range for good.** Morag gave up April 8–10, and her dates were edited
  to 2028 by a slip. Saving a new condition then dropped the range with no warning, and putting the
  dates right didn't restore it. The ticket says that exceptions stay.
- **One-off dates can't be edited or removed once they've passed, even if they contest a booking.**
  March 1 was entered by mistake during a booking for March 1–5. On March 2, her page said "No dates
  to avoid", and the sheet only offered to record that she gives up that day.
- **A liaison can take the manager's name.** After one renamed herself "Forest manager", all her
  earlier lines in a history looked just like the manager's.
- **A new name keeps the old yes.** After Morag became "Zed Newcomer", the booking stood, and the
  history said only "Contact details changed", without the old name.
- **The manager can take off a neighbor who said no, and book over their dates.** The job then says
  "Everyone has agreed", and only its history shows otherwise.
- **Long jobs slow down both main screens.** With 20 jobs of 170 days, and 400 yearly dates among
  their 40 neighbors, the list of jobs and "Who to ask" each took 4.3 s. With 60 jobs, each took 13 s.
