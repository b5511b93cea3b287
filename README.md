# Quarry scale

A quarry's ratings of the truck drivers who visit it. Every five clean visits erase a driver's oldest mark, a fault that's repeated before it has been worked off costs one point more, and drivers can contest a mark.

- **Clerks** find the driver on the scale by plate or name, and are told to load as usual, give a warning or supervise the loading. They book the truck in, confirming the warning or naming the supervisor, and see who's on site. As it leaves they rate the visit with one press, mark a fault or close it unrated, and they can take back a slip. Each fault shows what it would cost that driver.
- **Drivers** see their own record on their phone, with their arrivals and how many clean visits will erase each mark. They can contest each mark once.
- **The site manager** sees what upholding or canceling a contested mark would do, and decides. From a driver's record, they can cancel a mark without a contest, or remove a sign-in that was someone else's, which sets its contests aside. Their log has every arrival and every rating without one, and narrows to the exceptions. They also set the faults, their points and the two limits, and invite the staff.

[NOTES.md](NOTES.md) has the rules.

## Starting it

    ADMIN_EMAIL=you@example.com ADMIN_PASSWORD=a-long-password stet run

Open the address that it prints, and sign in as that manager. Invite clerks under People, and give a driver a sign-in from their record. Nobody joins by themselves. Each person chooses their password by a mailed link, and `stet run` prints the mail in place of sending it.

`stet test` runs the tests, which need Chromium and Node 22.15 or later, and `stet prove` checks the proofs. Run `stet accept` after changing a saved type.

## What's proved

For every history of visits (src/standing_proofs.stet):
- The remaining marks and their points are those left when every five clean visits erase the oldest.
- Clean visits aren't saved up. A mark stays until at least five have followed it.
- A mark costs its fault's points, and exactly one more if a mark for the same fault was left just before it. Working off that earlier mark doesn't change it. A first mark for a fault is never a repeat, and nor is one whose earlier ones were all canceled.
- When a mark is worked off depends only on which visits were clean, so being a repeat doesn't change it.
- In a history from before there were repeats, every remaining mark costs just its fault's points. That the old rows are read as such is only tested.
- Canceling marks gives the same remaining marks, points and progress as if those visits had been clean, and never gives more points.
- The points and the two limits decide between loading as usual, a warning and supervision. A driver who has no points is never held up.

For whatever is saved (src/saved_record.stet says what the rows mean, and the claims are on the exports):
- A record is worked out from that driver's saved visits, in order, each with its own verdict. So are the points and handling in the list of drivers, which leaves nobody out.
- A record has each listed fault with what it would cost that driver next, and whether it would be a repeat.
- A record lists each mark once, with its cost and whether it's a repeat, as remaining, canceled, or worked off on the day of the visit that erased it. The clean visits that it says are still needed are exactly enough.
- Each line of the history has its saved visit's time and fault, and the points that were left after it.
- An accepted rating adds that one visit, with its fault's points, to the history, a take-back drops the last, and a decision or a cancellation changes at most that one mark. None of them touches another driver's history, and raising a contest or removing a sign-in changes nobody's.
- Every waiting contest is in the manager's queue.
- Removing a sign-in that's in use as someone else's sets aside every waiting or upheld contest that it has raised since it was last linked. Removing it as the driver's own touches no contest.
- An accepted booking puts a driver who was off site on it, with the points and handling that their record had then. That's the handling that the clerk saw, and they confirmed the warning or named a supervisor if it called for one. An accepted closing takes the driver off site, and keeps that arrival with the reason. Neither changes anyone's history or the limits.
- An accepted rating leaves the driver off site. The visit has the arrival that they were on site under, or else keeps the handling that was due just before it. Taking it back puts them on site under that arrival, if it had one.
- A driver is on site at most once, since each arrival that isn't closed is either rated or is the one for their next visit. An arrival is saved under its visit's number, so no visit can have two.
- The on-site list has everyone who's on site and nobody else, earliest first, with their present handling. It, the record's present arrival and each line of the history show the time, plate, points and handling that were booked.

For the real calls, one after another (src/promises.stet):
- Canceling a mark, with a contest or without, gives the points, handling and visits still needed of a site where that visit had been clean.
- Winning a contest never gives more points or a stricter handling, and losing one leaves the standing as it was.
- What the manager is shown under "If upheld" and "If canceled" is what that verdict gives, if nothing else changes in between.
- Marking a fault adds just the points that the record gave for it, if nothing else changes in between.

For every mutation (src/rules.stet):
- Only staff add a visit, under their own account, at the current time, and clean or with a listed fault. A new mark is never saved as one from before there were repeats.
- A visit is never edited. Only its clerk can remove it, within ten minutes, while it's the driver's latest, has never been contested or canceled, and the driver hasn't been booked in since.
- Only staff book a driver in or close an arrival, under their own account and at the current time. An arrival is never edited, so no cancellation or change of limits rewrites it. It only goes by being closed while it's on site, which keeps it whole, and a closing never changes.
- Only the record's sign-in contests a mark, and a mark has at most one contest that hasn't been set aside. A contest gets one decision at most, by a manager.
- Only a manager sets a contest aside, and only one that came through the sign-in that they're removing and isn't canceled. It's kept whole, with their account and the time, and never changes again.
- Only a manager cancels a mark without a contest, under their own account, at the current time, and only if it has no contest but those set aside. That's never undone, and the mark isn't contested afterward.
- Nobody books in, closes an arrival, rates a visit, decides a contest, sets one aside, cancels a mark or edits the details on a record that is or was linked to their account. Every link that's removed is remembered.
- Only staff link a sign-in to a record or remove one, and never their own. Only a manager links an account that exists, or removes a sign-in that's in use. The rule knows an account that exists by its having a name, and that each is given one is only tested.
- Only a manager renames an account, and never their own.
- Only a manager changes the faults and limits. Only staff add or edit a driver, and none is removed.

Apart from those rules and the store's indexes, one function gives the only way to look inside a saved visit, contest, cancellation, arrival or closing (src/access.stet). It is proved to open a record just for staff and that record's own driver. A driver is given a visit without its clerk, and a clerk is given a contest without its words, and nothing of a cancellation. Only a manager is given a contest once it has been found to be someone else's. A driver's record and history don't tell them who booked, supervised or closed an arrival, or why, and only a manager is given the log.

The proofs take the store's word for what its tables do, and sign-in's for who is calling. They end at what an export returns, and say nothing of a call that panics.

## What's checked as it runs
- That each driver's visits are numbered with no gaps, that every contest and cancellation has its visit, and that no arrival is further on than its driver's next visit. The proofs about saved rows rest on this. It's checked on every change and when a new release starts, and those checks are proved to be enough.
- That a withdrawn invitation's account is really gone, which the rule on removing a sign-in rests on.
- That a record's sign-in keeps its number until it's removed, which is how a contest is known to have come through it.
- That a driver has one sign-in at most, that no driver is given another's name and haulier, and that only staff set someone else's name.

## What's only tested
- That the rightful person's booking, closing, rating, take-back, contest, decision, cancellation, link or removal is accepted, and that a rating, closing, decision or cancellation from an out-of-date screen is stopped.
- That a manager has to say whose a sign-in was, and is told the right number of contests. That they're then shown those contests with the right address, and that a cancellation is saved and shown with the reason that they gave.
- That a mark is saved with the fault and note that the clerk chose, and that the right driver's, clerk's or manager's name is shown beside the proved figures.
- That an arrival is saved with the plate and supervisor that the clerk typed, the closed arrivals that a record lists, the time on site, and when that's overdue.
- What's in the log, its order and its exceptions, and that visits from before there were arrivals aren't in it. That last test starts on a small store that an earlier release wrote (src/before_arrivals/).
- That marks from before there were repeats keep their points after the upgrade, on another such store (src/before_repeats/).
- Which lines are on each page of the history and how they're worded, how a mark's contest is said to stand, and the order of the queue. Generated runs compare those, and the proved figures, with a plain model (src/generated_runs.tests). They compare the on-site list and the log too. They have three drivers, arrivals that are rated, closed or overdue, contests that wait or are set aside, marks that are canceled without one, repeats, changing faults and limits, and restarts. Others pass one record from sign-in to sign-in (src/strangers.tests).
- That no reply at all tells a driver anything of another's record or which staff dealt with them, or tells a clerk what was written in a contest or a cancellation, or tells either what someone else wrote in the driver's place. Drivers' names and plates aren't behind that one function.
- The strip of latest visits, the lists of latest ratings and decisions, what makes a list of faults valid, and which names count as the same, for drivers and for faults. The claims about repeats use the code's own `spelling.key` for that.
- Accounts and who may change a role, mail, and everything that the page shows. That "Take back" is in view after a rating is measured in Chromium.

## What to know before relying on it
- A clerk types the address that a driver's sign-in goes to, so a dishonest one could take the place of a driver who hasn't signed in yet. The address is shown on the record, and a manager can remove it and set its contests aside. That has to be said as it's removed, and can't be changed afterward.
- A contest that was saved before sign-ins were numbered is put down to the present sign-in if it's later than the record's last remembered removal. So one from a sign-in that was removed before removals were remembered would be set aside with the rest.
- The app knows people by their accounts. It can't tell that a manager also drives under a second address, or had a sign-in removed before removals were remembered.
- Any manager can appoint, demote or disable any other.
- An open Scale screen or log asks the server again every 30 seconds, so a line can be flagged overdue that much late.
- With 400 drivers, 200,000 visits and 110,000 entries in the log, its first page took under 1 ms and its last 45 ms, and the server used 120 MB. The on-site list took 17 ms with all 400 on site.
- A standing is worked out afresh from the visits each time. With 400 drivers and about 98,000 visits, the list of every driver took 20 ms, and the server used 70 MB. The manager's queue does that for every waiting contest. It took 0.2 s with 270 waiting from a driver who had 5,000 visits, and over 4 s with 1,500 from two such drivers.
- Finding the repeats adds about 10 to 20% to that list and the queue. The record of a driver with 5,000 remaining marks, for 30 faults, took 18 ms.

## The code
Start with src/standing.stet, which is the idea, and then rows, rules and access.stet. Most other files in src/ export what the screens in site/src/ call.

The page uses Stet's look, data tables, combobox, dialogs, menus, toasts and icons. It leaves out tabs, since a record's marks and visits are read side by side, and shortcuts, since typing and Enter already find a driver and a stray key shouldn't rate one. The on-site list isn't a data table, since it sits in a narrow column and has to show every line in one order.

## Putting it online
For a hosting service, run `stet release --verify --target x86_64-linux-gnu` and then `stet deploy docker`, which adds a Dockerfile and out/backup. Ship everything in out/, and give it these settings. `stet doc DEPLOY BACKUPS` has the rest.
- HOST=0.0.0.0 serves other machines, and PORT is 8080 by default. HOSTS lists the names that people call it by, separated by commas, such as scale.example.com or a router's nas.lan or nas.fritz.box. The server refuses any other, apart from an address or a local name such as localhost.
- STET_BEHIND_PROXY=https says that a proxy in front of it handles TLS. With no proxy, as on a local network, set it to `none`. Passwords and cookies then travel unencrypted.
- DATA is the folder that it saves in, which has to be on a disk that lasts. After the first start, set DATA_THERE=1, so that it won't start empty if that disk is missing. Back it up with `out/backup --from FOLDER --to NEW_FOLDER`, and never with cp.
- ADMIN_EMAIL and ADMIN_PASSWORD add the first manager. Use an address that's yours, since its mail can reset the password. If no manager can sign in, a new address adds another.
- SMTP is the mail relay's HOST:PORT, and SMTP_LOGIN is user:password@HOST if it needs a login. MAIL_FROM is the sender's address, and SITE_URL is where a mail's links lead.
