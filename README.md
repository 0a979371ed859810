# Every Neighbor's Good Days

This is a research forest's neighbor book. It gathers the neighbors' agreement to disruptive work, such as felling or closing a track, and finds the days that all of them can live with. The manager sets up and books each job, liaison staff record what the neighbors say, and the crew see only the calendar. NOTES.md has the rules.

## From an empty book to a booked run
Start the server. `--watch` and the tests need Node 22.15 or later.

    ADMIN_EMAIL=you@example.com ADMIN_PASSWORD=a-long-password stet run --watch

Open http://127.0.0.1:8081, and sign in with that address and password. You're the first manager, so you can do every step. If April 2027 has begun, use a later year.

1. Under **Neighbors**, press **Add a neighbor**, and add Tom. Then add Morag.
2. On Morag's page, press **Add dates**. Enter "Lambing", from April 1 to April 30, 2027, and save it.
3. Under **Jobs**, press **New job**. Call it "Thin the larch", give it 3 days in a row within April 1 to April 30, 2027, add both neighbors, and press **Set up the job**.
4. Press **Record** beside each neighbor, choose **Agreed**, and save the answer. A *run* is three days in a row on which the job could be done. None suits everyone yet, and **One person away** says that only Morag is in the way.
5. Press **Ask** there. Her sheet has the smallest ask, which is April 1–3. Suppose that she can spare those days, so press **Fill in these days**, and save the answer. That's an *exception*, and it holds for this job alone.
6. Press **Book these days**. The job now says "Booked for Thu, Apr 1 – Sat, Apr 3, 2027", and it's on the calendar.

If an answer changes after that, the booking is marked as *contested* until you keep, move or release it. Invite your colleagues under **People**. `stet run` prints the mail that it would send them.

`stet test src/first_job.tests` takes these same steps in a simulated browser.

## What's proved, and what's only tested
`stet prove` proves its claims for every input. They're about the server, and about calls that don't panic, and they take the word of Stet's libraries for the store, the calendar and accounts. **All that the page shows and sends is only tested,** and so are the wording of histories and working out today from the time zone.

**Finding runs.** It's proved that repeating dates cover just the days that they should, leap days included. A run is clear exactly when every affected neighbor has agreed and none still avoids a day of it, and is one person away exactly when one neighbor is in its way. The lists, the chart and "Who to ask" have just the days and neighbors that they should, and a run names just the given-up days that it uses. The smallest ask has the fewest days, and a neighbor who grants an ask is no longer in that run's way. It's only tested that the server replies at all, that every job is listed, and that the order, names and sentences are right.

**Booking.** It's proved that only a manager sets up, changes or books a job, and that one whose screen is up to date can book an open job for any clear run from today on, and no other. No decision is taken on a plan, a status or an answer that differs from what the manager saw. A booked job keeps its terms and its neighbors. A changed answer contests the booking, a booking that isn't contested is clear, and only a manager takes the mark off. It's only tested that new dates contest just the bookings that they fall on.

**Answers.** It's proved that an answer is saved as it was entered, with the same days given up, and changes no other job. It's refused if the saved answer, or the job's title, description or terms, differ from what the liaison saw. A new range is refused if it gives up no day, or if the page says that it was entered before its dates were edited. A yes or an exception lapses whenever NOTES.md says that it must, and comes back only by being recorded again. It's only tested that saving the same days again isn't a change, and that the sheet guards unsaved work.

**Dates to avoid.** It's proved that they're saved with the days and the repeat that were entered, and that an edit from an old screen is refused. An edit changes no answer and no other dates, moves no booking, and leaves each saved exception standing for exactly the days that it did. That relies on new ids being unused, which is checked as each is made. It's only tested that dates go only when someone removes them as they saw them, and that an exception which is saved just after an edit is for the days that its screen showed.

**The record.** It's proved that no neighbor or job is deleted, and that a history is only ever added to. A contested job isn't marked as done before its last day has passed. A finished job never changes, and keeps the sentences that it then had about what was given up. It's only tested that those sentences are right, that they're saved for jobs which an earlier release finished, and that finishing and canceling give a job the status that they should.

**The crew.** It's proved that the crew can't change the book. The calendar's reply depends on nothing that's saved but the id, title, kind, place and days of each booked or finished job, and whether it's contested or done. That doesn't cover how long it takes, or a name that a manager types in a title. The compiler checks that contact details and histories are opened only for a liaison or a manager, and keeps jobs, answers and dates inside the state module. It's only tested that no other route tells the crew or a visitor anything about a neighbor.

**The rest is only tested.** That includes accounts and invitations, unique names, the limits on a plan, several people acting at once, lost replies and crashes. src/series.tests compares the server with a plain model over long series of drawn steps. test/large_forest.py times it with 200 neighbors and 20 year-long jobs, where a chart takes about 20 ms and the list of jobs about 0.2 s. `stet test --scripts` runs every test.

Most of the rules in `State.rules` are both proved and checked before each save. That only a manager sets someone else's name is only checked. The proofs are about changes, so a new release also checks the saved jobs' neighbors, ids and bookings as it starts.

## Known limits
These three are bugs, which have been left as they are.
- An exception for all of some dates doesn't name its days in the list of answers or the histories. It gives only their reason, so two sets of "Guests" read alike. If they have no reason, it gives only their first time, so every Saturday reads as "Makes an exception for Apr 3, 2027."
- If the first day of some weekly dates is moved to a later week, an exception for all of them shows as a second box, "before the dates were edited", and their own box is unticked. Ticking it gives up nothing more, but contests any booking.
- If the manager finishes or cancels a job, or takes a neighbor off it, that neighbor's open answer sheet vanishes without asking, and whatever was unsaved on it is lost.

These are for the owner to decide on, since each could hurt someone.
- One-off dates can't be edited or removed once they've passed, even if they were a mistake and contest a booking.
- A new occupant needs their own entry, since a new name keeps the old answers, and the history doesn't say what the name was. So mark the old neighbor as moved away, add the new one, and have the manager swap them on each job. A job that's under way can't do that and keep its days, since its dates have to be released, and a run that has begun can't be booked again.
- "Who to ask" and the answer sheet don't say that a neighbor has moved away, so a yes from whoever now answers their phone is saved as theirs.
- Inviting an address again gives it the role in the form, which starts at "Liaison". That can open the neighbor book to an invited member of the crew, with no warning.
- A job's history doesn't record a new place or kind of work, so what the neighbors had agreed to is recorded nowhere.
- Marking a job as done can't be undone, and takes it off the crew's "Coming up" even if it has days left.
- Long jobs are slow if their neighbors have many repeating dates. When we last timed 20 jobs of 170 days, with 400 yearly dates among their 40 neighbors, the list of jobs and "Who to ask" each took over 4 s. With 60 jobs, each took 13 s.
- An answer with 12,000 ranges made its chart take 2 s, and was too large to save again.

## Reading the code
Start with src/verdicts.stet, which says what a good run is, src/runs.stet, which finds them, and src/asks.stet, which works out what to ask for. src/job.stet says which days an answer gives up, and src/avoided.stet how an exception keeps its days through an edit. src/state.stet has the saved data and names its rules. The other files in src/ export what the screens in site/src/ call, and share/ has what both sides use.

src/access.stet and src/confidential.stet say who may see what. New code inside the state module could get round them, and round most of the proved rules that aren't also checked, so review any change to that module's files.

To take a picture of a screen with a forest's worth of data, in tmp/screenshots:

    stet eval src/main.stet <<'END'
    s = sample_forest(); tab = s.manager.open_tab("/jobs/{s.larch}"); tab.screenshot("job")
    END

The page uses Stet's look, its data table for the neighbor book, and its dialogs, sheet, toasts, tooltips, avatars and MultiSelect. The chart of days and the calendar aren't extra/data_table, since their bars span columns and nothing in them is sorted or filtered. Answers and accounts are short lists with buttons, so they use the look's `list`. A range of days is two plain date fields, like a job's possible dates.

## Putting it online
Stet's pages are experimental, and `stet doc KNOWN.pages` lists their known bugs.

For a hosting service, run `stet release --verify --target x86_64-linux-gnu` and then `stet deploy docker`, which adds a Dockerfile and out/backup. Ship everything in out/, and give it these settings. `stet doc DEPLOY BACKUPS` has the rest.
- HOST=0.0.0.0 serves other machines, and PORT is 8080 by default. HOSTS lists the names that people call it by, separated by commas, such as notes.example.com or a router's nas.lan or nas.fritz.box. The server refuses any other, apart from an address or a local name such as localhost.
- STET_BEHIND_PROXY=https says that a proxy in front of it handles TLS. With no proxy, as on a local network, set it to `none`. Passwords and cookies then travel unencrypted.
- DATA is the folder that it saves in, which has to be on a disk that lasts. After the first start, set DATA_THERE=1, so that it won't start empty if that disk is missing. Back it up with `out/backup --from FOLDER --to NEW_FOLDER`, and never with cp.
- ADMIN_EMAIL and ADMIN_PASSWORD add the first manager. Use an address that's yours, since its mail can reset the password. If no manager can sign in, a new address adds another.
- SMTP is the mail relay's HOST:PORT, and SMTP_LOGIN is user:password@HOST if it needs a login. MAIL_FROM is the sender's address, and SITE_URL is where a mail's links lead.
- TZ is the forest's time zone, such as Europe/London, which decides what day it is. Without it, that's the machine's.

Managers can demote or disable each other. Invitations and forgotten passwords go by mail, so nobody learns another's password.

### Upgrading
Saved data opens as it is, with the one exception in step 2.
1. Take a backup. An earlier release may not start on data that this one has used.
2. If the running release doesn't yet count February 29 in a yearly season that ends on February 28, look at that day on the calendar in each leap year that has bookings. See whether a job that's booked then has a neighbor with such a season, of two or more days, and no exception for it. If so, move or release the booking, or contest it by adding that February 29 to their dates to avoid.
3. Start the new release. If its log names the rule "a booking that isn't contested is clear", it has refused to start and changed nothing, so start the earlier one and go back to step 2. Don't use the log's `skip-invariants` line, which leaves the booking looking agreed.
4. Have everyone reload their open pages. Until then, an answer sheet may lose unsaved work, or be unable to give up days of edited dates.

Upgrading changes no answer, so a yes that an earlier release kept through new words, a move, a reopening or a return stays until someone records "Ask again". For a neighbor who has already moved away, marking them as back and then as moved away does that on all their jobs. If a finished job has no saved sentences about what was given up, it keeps those that it shows at the first start. They may already be wrong if the dates were edited or removed, but its history has each answer as it was recorded.
