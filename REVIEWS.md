# Reviews

## 2027-01-09, at 1a2638d
I read the server and the page, and tried them through scenes and the built server: edits beside
ranges, exceptions, bookings and finished jobs; screens that were behind; a visitor and a demoted
liaison; double clicks, late requests, lost replies, outages and kills; 16 edits at once; odd text
and the calendar's last day; and a job with 200 neighbors. I found no way to book a run that the
server doesn't hold clear, to leave a changed answer uncontested, or to see the book as one of the
crew. I didn't try damaged data files, backups or upgrades.

### Bugs, worst first
Unless a case says otherwise, it's March 1, 2027, the job takes 3 days within April 1–30, and Morag
and Tom have both agreed.

**1. The answer sheet closes on unsaved work without asking, if the name at its top is clicked.**
Morag avoids April 1–10, and April 12–14 is booked. On the job's page, press "Record" for Morag,
choose "Said no", and click "Morag" in the sheet's heading, as one might to read her history.
- Right: "Close without saving?", as for Close and Escape. NOTES.md says that the sheet "asks before
  it closes on anything that's unsaved", and the ticket asks the same for edits.
- Seen: her page opens with no question or notice. "Record" there brings the sheet back with
  "Agreed" chosen, again with no notice. Her no is gone, and the booking isn't contested.

The same click lets a yes be saved without the dates that came with it. With nothing booked and Morag
thinking it over, edit her last day to April 20 on the sheet without saving, choose "Agreed", click
her name, and go Back. "Agreed" is restored, but the edit isn't, and a notice below the Save button
only quotes "2027-04-20". "Save answer" is then accepted, and 18 runs are clear where 8 should be.
Unsaved new dates go the same way.

**2. A range that's saved just after a colleague's edit gives up a day that the neighbor never gave.**
Morag avoids every Saturday from April 3 (Market). On her sheet, a liaison enters April 5–12 under
"Just some days", which is NOTES.md's own example of giving up April 10. Before they save, a
colleague edits Market to every Wednesday from April 7. The liaison's sheet still says "Every
Saturday", and they press "Save answer".
- Right: April 7 stays avoided, or the save is refused. NOTES.md says that an exception "never comes
  to stand for other days than those that they gave up", and README.md said that one saved from a
  screen that was behind "is for the days on that screen". If the answer is saved just before the
  edit, April 6–8 can't be booked.
- Seen: it's saved with no warning, as "Gives up Apr 7, 2027 (Market)". April 6–8 can then be booked,
  and the job says that it "uses days that Morag gave up". Nor is the save stopped if the edit
  reaches the sheet first, after the range was typed.

**3. Editing dates to avoid rewrites what a finished job says that the neighbor gave up.**
The job's possible dates are March 1–30. Morag avoids March 1–10 every year (Lambing), and gives up
March 1–3. That run is booked and marked as done, and its list of answers says "Gives up Mar 1–3,
2027 (Lambing)". Then her lambing is edited to March 3–13.
- Right: the same words as before. NOTES.md says that "a finished job never changes", and so did
  README.md's list of what's proved.
- Seen: "Gives up Mar 3, 2027 (Lambing)", as if two days of the work had needed nothing of her. If
  it's edited to March 8–20 from 2028 instead, as it might be each year, the line disappears. An
  exception for all of the dates changes or disappears too. Only the history still has the answer.

**4. Weekly dates that have only been shortened lose their ticked box.**
Morag avoids every Saturday from April 3, and makes an exception for all of them. April 9–11 is
booked. The first day is edited to April 10.
- Right: one ticked box. NOTES.md says that "dates that have only been shortened keep their one
  ticked box", and she has still given up every one of these days.
- Seen: "Market (Every Saturday from Apr 10, 2027)" is unticked, above a ticked box for the dates
  "before the dates were edited". Ticking it gives up nothing more, but contests the booking.

### For the owner to decide
README.md or NOTES.md allows each of these. I tried them all, and each could hurt someone.
- **A job can be marked as done on its first day, and then can't be contested.** With March 1–10
  marked as done on March 1, Morag's no was refused, and her new dates on March 5–6 marked nothing.
  The job also left the crew's "Coming up". It can't be undone.
- **A mistaken edit can cost a range for good.** Morag gave up April 8–10, and her dates were edited
  to 2028 by a slip. Saving a new condition then dropped the range with no warning, and putting the
  dates right didn't restore it. The ticket says that exceptions stay.
- **One-off dates can't be edited or removed once they've passed, even if they contest a booking.**
  March 1 was entered by mistake during a booking for March 1–5. On March 2, her page said "No dates
  to avoid", and the sheet only offered to record that she gives up that day.
- **A liaison can take the manager's name.** After one renamed herself "Forest manager", all her
  earlier lines in a history looked just like the manager's.
- **A new name keeps the old yes.** After Morag became "Zed Newcomer", the booking stood, and the
  history said only "Contact details changed", without the old name.
- **The manager can take off a neighbor who said no, and book over their dates.** The job then says
  "Everyone has agreed", and only its history shows otherwise.
- **Long jobs slow down both main screens.** With 20 jobs of 170 days, and 400 yearly dates among
  their 40 neighbors, the list of jobs and "Who to ask" each took 4.3 s. With 60 jobs, each took 13 s.

## 2027-01-09, second review, at 16c78a7
The code is the same as for the review above, and I've left its findings out. I looked where it
didn't, through scenes, and with real keystrokes in Chromium against the built server:
- **The page:** reloads with unsaved work, impossible and half-typed dates, dates with no reason, a
  job that changes or closes under an open sheet, two managers in one plan, a session that ends,
  tabs left open past midnight, six idle tabs for 35 minutes, and a phone's width.
- **Accounts:** repeated invitations, old links, disabled invitees, and restarts with another
  ADMIN_EMAIL or a wrong TZ.
- **Saved data:** files that were cut short, altered or missing, a linked folder, and two servers on
  one folder. Each time the server either kept the last change or refused to start.
- **Upgrades:** from d373631, 461d1d3 and 6886f86, and back again, with the leap-day steps. All went
  as README.md says.
- **Size:** 300 one-day jobs with a year of possible dates, most of them booked, and 3,000 notes.
  The slowest call that I timed took about 20 ms.

I couldn't try backups, since `stet deploy docker` doesn't run in this copy of Stet.

### Bugs, worst first
The job takes 3 days within April 1–30, 2027, and its neighbors are Morag and Tom. Both have agreed
unless a case says otherwise.

**5. After a reload, a yes that was entered for a smaller job is saved for a bigger one.**
Morag hasn't been asked. On the job's page, a liaison presses "Record", chooses "Agreed" and types
"Fine for three days". Before they save, the manager makes the job 20 days long. The liaison's page
is reloaded, and they press "Save answer".
- Right: the save is stopped, as it is with no reload ("That wasn't saved, because this has changed
  since you opened it"), or the yes isn't put back. NOTES.md says that no yes is carried over to a
  job "that asks for more than it did", or to a new title or description.
- Seen: the sheet comes back with "Agreed" and her words filled in, and no notice. Only the job's
  summary now says 20 days. The save is accepted. Once Tom has agreed again, April 1–20 can be booked,
  and the page says "Everyone has agreed" above her "Fine for three days".

It's the same with a new title and description. It's also the same if a save fails for lack of
signal, the job then grows, and the liaison reloads to try again.

**6. An exception for repeating dates that have no reason is recorded as being for the wrong days.**
Morag avoids every Saturday from April 3, with the reason left blank. On her sheet, tick "Every
Saturday from Apr 3, 2027" and save.
- Right: words that cover all of her Saturdays. NOTES.md says that "a job's list of answers, its
  history and the neighbor's history name the days that are given up".
- Seen: all three say "Makes an exception for Apr 3, 2027." April 16–18 can then be booked, over a
  Saturday that none of them mentions. The histories can't be corrected.

The days named needn't even be in the job. Saturdays since February 6 give "Makes an exception for
Feb 6, 2027", and April 1–10 every year since 2026 gives "Makes an exception for Apr 1–10, 2026".

With a reason, no days are named at all. If she has "Guests" on both April 1–5 and April 20–25, and
moves her exception from one to the other, both lines say "Makes an exception for Guests."

**7. A yes is saved beside an unsaved edit, if the edit's new last day is mistyped or unfinished.**
This needs a real browser. Morag hasn't been asked, and avoids just April 1 (Lambing). She agrees,
but says that lambing now runs to the end of April. On her sheet, press "Edit", and type 04/31/2027
in the blank last day. Choose "Agreed", and press "Save answer".
- Right: "Save or cancel the edited dates first", as for 04/30/2027. The ticket and NOTES.md say that
  an answer can't be saved beside an unsaved edit, and that the sheet asks before it closes on one.
- Seen: the yes is saved, and the sheet closes and drops the edit with no message. 27 runs are clear
  for her, where none should be.

It's the same for 04/20 with no year. With only the edit typed, Close doesn't ask either. A
half-typed first day under "Add dates" does stop the answer.

**8. An unsaved no disappears with no notice if the manager closes the job.** This one is minor.
It's the first day of the booking. A liaison chooses "Said no" on Morag's sheet, and before they
save, the manager marks the job as done.
- Right: the liaison is asked, or told that the no wasn't saved. NOTES.md says that the sheet "asks
  before it closes on anything that's unsaved".
- Seen: the sheet vanishes with no message, and the page says "Done", with Morag as "Agreed".

The same happens if the job is canceled, or she's taken off it. New dates to avoid that were being
typed, which would hold for her other jobs, go too, and are only quoted in a notice.

### For the owner to decide
Nothing rules these out. I tried them all, and each could hurt someone.
- **"Who to ask" sends liaisons to someone who has moved away, and doesn't say so.** Neither Morag's
  card nor the sheet that it opens mentions the move. A yes from whoever now answers her phone is
  saved as hers, and the manager can then keep the booking.
- **Sending an invitation again can give one of the crew the neighbor book.** There's no button to
  resend one, and the form starts at "Liaison". Entering an invited crew member's address again made
  them a liaison, with no warning.
- **A job that's under way can't take a new occupant and keep its days.** README.md says to swap the
  neighbors, which needs the dates to be released. On March 3, the March 1–10 booking then couldn't
  be made again, so the job can't be marked as done for the days that were worked.
- **A job's history doesn't record a new place or kind of work.** After felling at North Ride became
  a track closure at Mill Lane, it said only "It now needs 3 days within Apr 1–30, 2027", which hadn't
  changed, and that everyone had to be asked again. What they had agreed to is recorded nowhere.
