# Every Neighbor's Good Days

A research forest's neighbor book. The manager sets up a job, such as felling or closing a track, with its length, its possible dates and the neighbors it affects. Liaison staff record each neighbor's answer and their dates to avoid, which can come back every year or every week. The app charts the runs of days that suit everyone and those that just one person blocks, and lists who to ask next. The manager books a run, and a later change marks the booking as contested. The crew see only the calendar. NOTES.md has the rules, and the open questions.

## Starting it

    ADMIN_EMAIL=you@example.com ADMIN_PASSWORD=a-long-password stet run --watch

Open http://127.0.0.1:8081, sign in as that first manager, and invite the others on the People screen. `stet run` prints the mail that it would send. The server also starts with no settings, but nobody can sign in until it has a manager. `--watch` and the tests need Node 22.15 or later.

## What's proved
`stet prove` shows these for every input. It takes the word of Stet's libraries for the store and for accounts.
- A run is judged clear exactly when every affected neighbor has agreed and none avoids any day of it, leaving out dates that are for another job or that they've made an exception for. It's judged one person away exactly when one neighbor is in its way, and names that one.
- The search finds every such run from today on, and no other.

These are proved for every mutation, including any that's added later. They're also checked before each save.
- Only a manager sets up, changes or books a job, or takes the contested mark off. The crew can't change the book.
- An answer that changes after booking marks the booking as contested.
- A booking that isn't contested is clear.
- A booking is as long as its job, and lies within its possible dates.
- Nobody is left as having agreed to a job that has grown longer, gained dates, or changed its kind or its place.
- A finished job never changes, and a history is only ever added to.

The compiler checks that contact details and histories are opened only by one function, which needs a liaison or a manager.

## What's only tested
- Which days a weekly or yearly repeat covers, and which days count as a job's possible dates. The proofs above rest on both. Repeats are compared with a day-by-day model.
- That a booking doesn't start in the past, and that a clear run can in fact be booked.
- That the crew and visitors learn nothing about neighbors from any route.
- All that the page shows, and the server's code that turns runs into its lists, its chart and its calendar.
- Screens that are out of date, two people acting at once, lost replies, crashes and restarts.
- Speed. With 200 neighbors and 20 year-long jobs of 40 neighbors each, a job's chart took about 20 ms on our machine and the list of jobs 0.4 s (test/large_forest.py).

`stet test --scripts` runs all of that.

## Reading the code
Start with src/runs.stet, which finds the good days, then src/state.stet, which has the saved data and its rules, and src/access.stet, which says who may see what. The other files in src/ export what the screens in site/src/ call, and share/ has what both sides use. To look at the screens with a forest's worth of data:

    stet eval src/main.stet <<'END'
    s = sample_forest(); tab = s.manager.open_tab("/jobs/{s.larch}"); tab.screenshot("job")
    END

The page uses Stet's look, its data table for the neighbor book, and its dialogs, sheet, toasts, tooltips, avatars and MultiSelect. The chart of days and the calendar aren't extra/data_table, since their bars span columns and nothing in them is sorted or filtered. Answers and accounts are short lists with buttons, so they use the look's `list`.

## Putting it online
Stet's pages are experimental, and `stet doc KNOWN.pages` lists their known bugs.

For a hosting service, run `stet release --verify --target x86_64-linux-gnu` and then `stet deploy docker`, which adds a Dockerfile and out/backup. Ship everything in out/, and give it these settings. `stet doc DEPLOY BACKUPS` has the rest.
- HOST=0.0.0.0 serves other machines, and PORT is 8080 by default. HOSTS lists the names that people call it by, separated by commas, such as notes.example.com or a router's nas.lan or nas.fritz.box. The server refuses any other, apart from an address or a local name such as localhost.
- STET_BEHIND_PROXY=https says that a proxy in front of it handles TLS. With no proxy, as on a local network, set it to `none`. Passwords and cookies then travel unencrypted.
- DATA is the folder that it saves in, which has to be on a disk that lasts. After the first start, set DATA_THERE=1, so that it won't start empty if that disk is missing. Back it up with `out/backup --from FOLDER --to NEW_FOLDER`, and never with cp.
- ADMIN_EMAIL and ADMIN_PASSWORD add the first manager. Use an address that's yours, since its mail can reset the password. If no manager can sign in, a new address adds another.
- SMTP is the mail relay's HOST:PORT, and SMTP_LOGIN is user:password@HOST if it needs a login. MAIL_FROM is the sender's address, and SITE_URL is where a mail's links lead.
- TZ is the forest's time zone, such as Europe/London, which decides what day it is. Without it, that's the machine's.

Managers can demote or disable each other. Invitations and forgotten passwords go by mail, so nobody learns another's password.
