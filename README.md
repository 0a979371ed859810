# Every Neighbor's Good Days

A research forest's neighbor book. The manager sets up a job, such as felling or closing a track, with its length, its possible dates and the neighbors it affects. Liaison staff record each neighbor's answer and their dates to avoid, which can come back every year or every week. The app charts the runs of days that suit everyone and those that just one person blocks, and lists who to ask next, with the fewest days that would clear a run. A neighbor can give up just those days, or any others, for that one job. Dates to avoid can be edited, and an exception then stays for just the days that were given up. The manager books a run, and a later change marks the booking as contested. The crew see only the calendar. A yes has to be asked for again once the work changes, the neighbor moves away, the job is reopened or they're put back on it. NOTES.md has the rules.

A new occupant needs their own entry. Editing a name keeps that neighbor's answers, since the app can't tell a correction from a new person. So mark the old neighbor as moved away, add the new one to the book, and have the manager swap them on each job.

## Starting it

    ADMIN_EMAIL=you@example.com ADMIN_PASSWORD=a-long-password stet run --watch

Open http://127.0.0.1:8081, sign in as that first manager, and invite the others on the People screen. `stet run` prints the mail that it would send. The server also starts with no settings, but nobody can sign in until it has a manager. `--watch` and the tests need Node 22.15 or later.

## What's proved
`stet prove` shows these for every input. It takes the word of Stet's libraries for the store, the calendar and accounts. The proofs are about the server, and about calls that don't panic. What the page shows and sends is only tested.

**Which runs are good**
- Dates that repeat cover just their first time and each time a whole number of weeks or years after it. A yearly season of two or more days that ends on February 28 also covers any leap day that follows one of those times.
- A day is possible for a job exactly when it's among the job's possible dates, and is a weekday if the job keeps to those.
- A run is judged clear exactly when every affected neighbor has agreed and none avoids any day of it, leaving out dates that are for another job, and dates or days that they've given up. It's judged one person away exactly when one neighbor is in its way.
- A clear run has a day of someone's dates to avoid only if their answer to that job gives up that day. An exception for all of the dates gives up just the days that they had when it was made.
- "Suits everyone" and "One person away" have every such run from today on and no other, and the second names the right neighbor. The list of jobs has the same runs for each job that needs dates. A chosen run comes with just those who are in its way.
- The chart has each possible day from today on, in the color of the best run that it's in, and offers such a run to choose. Each neighbor's row has their answer, and bars for just the days that they avoid and just those that they've given up.
- "Who to ask" has exactly the neighbors and jobs that NOTES.md says it should.
- What a run asks of a neighbor is just its days that they still avoid, and their yes if it's missing.
- The smallest ask has the fewest days, and the earliest run wins a tie. Each entry under "One person away" has the smallest among its runs. "Who to ask" has a neighbor's smallest in the whole job, or what the booked run asks.
- If a neighbor grants what a possible run asks of them, those days are accepted, and they're no longer in its way.
- A chosen run and a booked job's page name just the neighbors whose given-up days the run uses, and just those days.

For the lists, the chart, asks and given-up days, the proofs cover the days and neighbors in the server's reply. It's only tested that the server replies at all, that every job is listed, and that the order, names and sentences are right.

**What each kind of change does**
- A manager whose screen is up to date can book an open job for any clear run from today on, and for no other. They get the run that they chose, uncontested. They can keep a contested booking exactly when it's clear again.
- No decision about a job is taken if its plan, its status or one of its neighbors' answers differs from what the manager saw. Nobody saves over a plan or an answer that differs from what they saw. An answer is also refused if the job's title, description or terms differ.
- Otherwise an open job takes an answer from any of its neighbors, unless it has a new range that gives up no day, or whose dates have had their days or their repeat edited since it was entered. The page tells the server when that was, which is only tested. An answer changes no other job.
- Plans and answers are saved as they were entered, except that a new exception is dropped if it's for none of the neighbor's dates. A range gives up its possible days that the dates cover when it's saved, so a new one gives up days only of the dates that it was entered for.
- New dates to avoid are saved with the days and the repeat that were entered. Adding or removing dates leaves that neighbor's others alone.
- An edit to some dates to avoid is refused exactly when they've been removed, they differ from what the editor saw, or what was entered wouldn't do as new dates. Otherwise it's saved as entered, for the same jobs, and no other dates change.
- An edit changes no answer and moves no booking, and each saved exception stands for exactly the days that it did before. It contests any booking that it puts the neighbor in the way of, and leaves alone any that they're not in the way of. Correcting only a reason changes no job, and no run for anyone.
- When an answer lapses, a yes becomes "Ask again" and its exceptions end, while a no stays a no and conditions are kept. Changed work, asking for more and reopening each lapse all of a job's answers, and putting a neighbor back lapses only theirs. Changed work also contests any booking, which keeps its days.
- Any other change of plan, such as a correction, keeps the answers and the booking. Releasing dates keeps the answers.
- Moving away lapses that neighbor's answer on each open job of theirs, and contests any booking on which that changes it. Other jobs and answers stay as they are, and moving back changes no job.
- A manager whose screen is up to date can mark a booked job as done exactly from its first day, or once its last day has passed if it's contested.

**What every change has to keep,** including any kind that's added later. These are also checked before each save.
- Only a manager sets up, changes or books a job, or takes the contested mark off. The crew can't change the book.
- A job is only booked or moved to a clear run, which is as long as the job and lies within its possible dates.
- An answer that changes after booking marks the booking as contested, and a booking that isn't contested is clear. Once a job is marked as done, even on its first day, new dates to avoid can fall on it unmarked.
- A booked job keeps its terms and its neighbors, and a finished job has the days that were booked.
- A job has at least one neighbor, all from the book and none twice. No neighbor or job is ever deleted.
- Nobody is left as having agreed to, or made an exception for, a job that's new, or that has grown longer, gained dates, or changed its kind or its place.
- Nobody is left with a yes or an exception on a job that has just been reopened, or that they've just been put back on.
- Saved dates to avoid keep the jobs that they apply to. An exception for all of them keeps its days through an edit, and no saved exception passes to new dates. That relies on new ids being unused, which is checked as each is made.
- Each new exception is for that neighbor's own dates. Each new range has only days that those dates cover, and that are possible for the job.
- A finished job's saved plan, days and answers never change. Nor do the saved words about what was given up for it.
- A history is only ever added to.

**What's proved of every change too, but not checked as it runs.** New code inside the state module could get round all but the first of these. Working out today from the time zone is only tested.
- Someone who has just moved away is left with no yes or exception on any open job that they're on.
- A yes or an exception comes only from recording an answer, so one that has lapsed doesn't count until it's recorded again.
- A new title or description leaves nobody who was on the job with a yes or an exception, unless it's saved as a correction. Editing a plan saves it as one only if the manager's request said so.
- No job is booked or moved to begin before today.
- No contested job is marked as done before its last day has passed.
- A job that's marked as done is saved with the words that it then had about what was given up, and its page is sent those whatever becomes of the dates. That the words are right is only tested, and so is saving them for jobs that were finished earlier.

**What the crew can learn**
- The calendar's reply, or its refusal, depends on nothing that's saved but the id, title, kind, place and days of each booked or finished job, and whether it's contested or done. That doesn't cover how long it takes, or a name that a manager types in a title.
- The compiler checks that contact details and histories are opened only by one function, which needs a liaison or a manager. It also keeps jobs, answers, dates to avoid and what was given up inside the state module. Apart from the calendar's, each way to read them needs a liaison or a manager too. Nothing stops someone from adding a way that doesn't, so review any change to src/confidential.stet and that module's other files.

## What's only checked as it runs
- Before each save, that only a manager sets someone else's name.
- When a new release starts on saved data, the rules about a job's neighbors and its id, and that each uncontested booking is clear. The proofs are about changes, and take those rows as they find them.

## What's only tested
A manager, a liaison and one of the crew take long series of drawn steps, some from old screens, while days pass and the server crashes. After each step, the jobs, lists, charts, "Who to ask" and the calendar are compared with a plain model (src/series.tests). That and the other tests cover:
- That the other valid requests are accepted, and that new dates contest only the bookings that they fall on.
- That saving the same days again, however they're split or ordered, isn't a change.
- That dates to avoid go only when someone removes them, and not if they've been edited since that person saw them.
- That an exception for all of some dates is for the days that the screen showed, even if they've just been edited, and that days which are taken back while an edit has them out of use stay taken back.
- That new words need no choice when nobody on the job has a yes or an exception, or the same save asks for more.
- That finishing and canceling a job give it the status that they should.
- That no other route tells the crew or a visitor anything about a neighbor, even by a count or a refusal.
- Accounts and invitations, names being unique, that someone who has moved away can't be added to a job, and the limit of 366 days.
- That the answer sheet asks before unsaved work is left, and saves no answer for other work than it was entered for, or without the dates beside it. src/unsaved.tests draws series of reloads, links, lost signal and changes to the job, and types wrong dates in Chromium.
- All that the page shows, and what histories say.
- Changes to contact details and accounts from an old screen, several people acting at once, lost replies, crashes and restarts.
- Speed. With 200 neighbors and 20 year-long jobs of 40 neighbors each, a job's chart took about 20 ms on our machine and the list of jobs 0.3 s (test/large_forest.py). The time grows with a job's length and its neighbors' repeating dates: 20 jobs of 170 days, with 400 yearly dates among their neighbors, took the list over 4 s. With 40 neighbors who had each given up days all through a year, no call took over 20 ms. With 12,000 ranges in one answer, the chart took 2 s, and that answer was too large to save again. Some dates that had been edited 3,000 times made no call take over 5 ms. Finishing a job with 6,500 ranges took about 50 ms.

`stet test --scripts` runs all of that.

## Known limits
These three are bugs, which have been left as they are.
- An exception for all of some dates doesn't name its days in the list of answers or the histories. It gives only their reason, so two sets of "Guests" read alike. If they have no reason, it gives only their first time, so every Saturday reads as "Makes an exception for Apr 3, 2027."
- If the first day of some weekly dates is moved to a later week, an exception for all of them shows as a second box, "before the dates were edited", and their own box is unticked. Ticking it gives up nothing more, but contests any booking.
- If the manager finishes or cancels a job, or takes a neighbor off it, that neighbor's open answer sheet vanishes without asking, and whatever was unsaved on it is lost.

These are for the owner to decide on, since each could hurt someone.
- One-off dates can't be edited or removed once they've passed, even if they were a mistake and contest a booking.
- A new occupant needs their own entry, since a new name keeps the old answers, and the history doesn't say what the name was. So mark the old neighbor as moved away, add the new one, and have the manager swap them on each job. A job that's under way can't do that and keep its days, since its dates have to be released, and a run that has begun can't be booked again.
- "Who to ask" and the answer sheet don't say that a neighbor has moved away, so a yes from whoever now answers their phone is saved as theirs.
- Inviting an address again gives it the role in the form, which starts at "Liaison". That can open the neighbor book to an invited member of the crew, with no warning.
- A job's history doesn't record a new place or kind of work, so what the neighbors had agreed to is recorded nowhere.
- Marking a job as done can't be undone, and takes it off the crew's "Coming up" even if it has days left.
- Long jobs are slow if their neighbors have many repeating dates. With 20 jobs of 170 days, and 400 yearly dates among their 40 neighbors, the list of jobs and "Who to ask" each took over 4 s. With 60 jobs, each took 13 s.

## Reading the code
Start with src/verdicts.stet, which says what a good run is, src/runs.stet, which finds them, and src/asks.stet, which works out what to ask for. src/avoided.stet says how an exception keeps its days through an edit. Then read src/state.stet, which has the saved data and its rules, and src/access.stet and src/confidential.stet, which say who may see what. The other files in src/ export what the screens in site/src/ call, and share/ has what both sides use. To look at the screens with a forest's worth of data:

    stet eval src/main.stet <<'END'
    s = sample_forest(); tab = s.manager.open_tab("/jobs/{s.larch}"); tab.screenshot("job")
    END

The page uses Stet's look, its data table for the neighbor book, and its dialogs, sheet, toasts, tooltips, avatars and MultiSelect. The chart of days and the calendar aren't extra/data_table, since their bars span columns and nothing in them is sorted or filtered. Answers and accounts are short lists with buttons, so they use the look's `list`. A range of days is two plain date fields, like a job's possible dates.

## Putting it online
Stet's pages are experimental, and `stet doc KNOWN.pages` lists their known bugs.

For a hosting service, run `stet release --verify --target x86_64-linux-gnu` and then `stet deploy docker`, which adds a Dockerfile and out/backup. Ship everything in out/, and give it these settings. `stet doc DEPLOY BACKUPS` has the rest.
- HOST=0.0.0.0 serves other machines, and PORT is 8080 by default. HOSTS lists the names that people call it by, separated by commas, such as notes.example.com or a router's nas.lan or nas.fritz.box. The server refuses any other, apart from an address or a local name such as localhost.
- STET_BEHIND_PROXY=https says that a proxy in front of it handles TLS. With no proxy, as on a local network, set it to `none`. Passwords and cookies then travel unencrypted.
- DATA is the folder that it saves in, which has to be on a disk that lasts. After the first start, set DATA_THERE=1, so that it won't start empty if that disk is missing. Back it up with `out/backup --from FOLDER --to NEW_FOLDER`, and never with cp.
- ADMIN_EMAIL and ADMIN_PASSWORD add the first manager. Use an address that's yours, since its mail can reset the password. If no manager can sign in, a new address adds another.
- SMTP is the mail relay's HOST:PORT, and SMTP_LOGIN is user:password@HOST if it needs a login. MAIL_FROM is the sender's address, and SITE_URL is where a mail's links lead.
- TZ is the forest's time zone, such as Europe/London, which decides what day it is. Without it, that's the machine's.

Managers can demote or disable each other. Invitations and forgotten passwords go by mail, so nobody learns another's password.

### Before upgrading
Saved data opens as it is. Take a backup first, since an earlier release won't start once this one has run with any finished job. One from before edits won't start once anyone has edited the days of some dates to avoid, and one from before ranges once anyone has given up a range of days.

**A job that was finished under an earlier release** keeps what its page says was given up when this release first starts. We tried that with the built servers of both. If the neighbor's dates were edited or removed between finishing and upgrading, those words may already be wrong or missing, and they stay so. The job's history has each answer as it was recorded.

Have everyone reload any page that was open during the upgrade. Until then, its answer sheet can still lose unsaved work, and can't give up new days of dates that have been edited.

The rest of this section is for data from before the leap-day and lapsing rules.

A yearly season that ends on February 28 now takes in February 29, even if it was saved earlier. If that makes an uncontested booking unclear, this release won't start, and its log names the rule "a booking that isn't contested is clear". Other saved data opens as it is. So, while the earlier release is still running:
1. Take a backup. Once changed work or a move has contested a booking, an earlier release may need it to start.
2. On the calendar, look at February 29 in each leap year that has bookings, such as 2028.
3. For each job that's booked then, see whether one of its neighbors has a yearly season of two or more days that ends on February 28, and has made no exception for it.
4. If so, move the booking or release its dates. Or add that February 29 to the neighbor's dates to avoid, which contests the booking and keeps its days.

If the new release has already refused to start, it has changed nothing. Start the earlier one again and do the same. Don't use the log's `skip-invariants` line, which leaves the booking looking agreed.

Upgrading changes no answer. A yes that an earlier release kept through new words, a move away, a reopening or a return stays until someone records "Ask again". For a neighbor who has already moved away, marking them as back and then as moved away does that on all their jobs.
