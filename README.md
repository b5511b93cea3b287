# Quarry scale

A quarry's ratings of the truck drivers who visit it. Every five clean visits erase a driver's oldest mark, a fault that's repeated before it has been worked off costs one point more, and drivers can contest a mark.

- **Clerks** find the driver on the scale by plate or name, and are told to load as usual, give a warning or supervise the loading. They book the truck in, confirming the warning or naming the supervisor, and see who's on site. As it leaves they rate the visit with one press, mark a fault or close it unrated, and they can take back a slip. Each fault shows what it would cost that driver.
- **Drivers** see their own record on their phone, with their arrivals and how many clean visits will erase each mark. They can contest each mark once.
- **The site manager** sees what upholding or canceling a contested mark would do, and decides. From a driver's record, they can cancel a mark without a contest, or remove a sign-in that was someone else's, which sets its contests aside. Their log has every arrival and every rating without one, and narrows to the exceptions. They also set the faults, their points and the two limits, and invite the staff.

[NOTES.md](NOTES.md) has the rules, and [REVIEWS.md](REVIEWS.md) what reviewers have found.

## Starting it

    ADMIN_EMAIL=you@example.com ADMIN_PASSWORD=a-long-password stet run

Open the address that it prints, and sign in as that manager. Invite clerks under People, and give a driver a sign-in from their record. Nobody joins by themselves. Each person chooses their password by a mailed link, and `stet run` prints the mail in place of sending it.

`stet test` runs the tests, which need Chromium and Node 22.15 or later, and `stet prove` checks the proofs. Run `stet accept` after changing a saved type.

## What's proved

The proofs are about what the server saves and answers, and not about what the page then shows. They trust Stet's store to keep the data, and its sign-in to say who is calling. Most say what a request does if it's accepted, and leave it to tests to show that rightful ones are. None covers a request that crashes.

Two gaps run through several of the rules:
- A person is known only by their account. "A driver" is whoever has the record's sign-in, and the same person under a second address counts as someone else.
- Which names count as the same fault, or the same driver, is only tested (src/spelling.tests).

Points, for every history of visits (src/standing_proofs.stet):
- The remaining marks and their points are those left when every five clean visits erase the oldest.
- Clean visits aren't saved up. A mark stays until at least five have followed it.
- A mark costs its fault's points, and exactly one more if the driver still had a mark for the same fault to work off. Working off that earlier mark doesn't change the cost. A first mark for a fault is never a repeat, and nor is one whose earlier ones were all canceled.
- Being a repeat doesn't change when any mark is worked off.
- A mark from before there were repeats costs just its fault's points. That old data is recognized as old is only tested.
- Canceling marks gives the same remaining marks, points and progress as if those visits had been clean, and never gives more points.
- The points and the two limits decide a driver's handling: loading as usual, a warning or supervision. A driver who has no points is never held up.

Records and lists (stated against src/saved_record.stet):
- A record's points and handling come from that driver's saved visits, in order, with each canceled mark counted as clean. So do those in the list of drivers, which leaves nobody out.
- A record says what each fault would cost that driver next, and whether it would be a repeat.
- A record lists each mark once, with its cost and whether it's a repeat. It says whether the mark is remaining, canceled or worked off, and when it was worked off. The clean visits that it says are still needed are exactly enough.
- Each line of the history has its visit's time and fault, and the points that were left after it.
- The on-site list has everyone who's on site and nobody else, earliest first, with their present handling.
- That list, the history and a record's present arrival give the time, plate, points and handling that were saved at booking.
- Every waiting contest is in the manager's queue. The mark's cost and the driver's words that are shown there are only tested.

What each action does (stated against the same file):
- A rating adds one visit, with its fault's points, and taking it back drops that visit. A decision or a cancellation cancels that one mark at most. None of these touches another driver's visits, and raising a contest or removing a sign-in touches nobody's.
- Booking in puts a driver who was off site on it, with the points and handling that they had then. That's the handling that the clerk saw, and the clerk confirmed the warning or named a supervisor if it called for one.
- Closing an arrival takes the driver off site, and keeps the arrival with the reason. Neither that nor booking in changes anyone's standing.
- A rating leaves the driver off site. The visit keeps its arrival, or if there was none, the handling that was due. Taking it back puts the driver on site again under that arrival.
- A driver is on site at most once, and no visit has two arrivals.
- Removing a sign-in that's in use as someone else's sets aside every waiting or upheld contest that it has raised since it was last linked. Removing it as the driver's own touches no contest.

One action after another, if nothing else changes in between (src/promises.stet):
- Canceling a mark, with a contest or without, leaves the points, handling and visits still needed as if that visit had been clean.
- Winning a contest never gives more points or a stricter handling, and losing one leaves the standing as it was.
- A verdict gives the standing that the manager was told under "If upheld" or "If canceled".
- Marking a fault adds just the points that the record said it would.

Who may change what (src/rules.stet). "Staff" are the clerks and managers:
- Only staff rate a visit, under their own account, at the current time, and clean or with a listed fault. A new mark is never saved as one from before there were repeats.
- A visit is never edited. Only its clerk can take it back, within ten minutes, while it's the driver's latest, has never been contested or canceled, and the driver hasn't been booked in since.
- Only staff book a driver in or close an arrival, under their own account and at the current time. An arrival is never edited or lost, and only one that's on site can be closed. A closing is final.
- Only the record's sign-in contests a mark, and a mark has at most one contest that hasn't been set aside. A contest gets one decision at most, by a manager.
- Only a manager sets a contest aside, and only one that came through the sign-in that they're removing and didn't get its mark canceled. It's kept whole, with their account and the time, and never changes again.
- Only a manager cancels a mark without a contest, under their own account, at the current time, and only if it has no contest but those set aside. That's never undone, and the mark isn't contested afterward.
- Nobody books in, closes an arrival, rates a visit, decides a contest, sets one aside, cancels a mark or edits the details on a record that is or was linked to their account.
- Only staff link a sign-in to a record or remove one, and never their own. Only a manager removes one that's in use, or links an account that already exists. That last rule relies on every account having a name, which is only tested.
- Only a manager gives a sign-in to a record that has any contest, or that has had a sign-in removed while it was in use. That removals by earlier releases are recognized, where there's no contest, is only tested (src/before_manager_links/).
- Only a manager changes the name that someone's ratings and decisions are shown under, and never their own. A driver goes by the name on their record, which clerks can edit.
- Only a manager changes the faults and limits. Only staff add or edit a driver, and none is removed.

Who may read what (src/access.stet, which is the only way for a reply to look inside a visit, contest, cancellation or arrival, apart from the store's indexes):
- A record opens just for staff and its own driver, and the log just for managers.
- A driver's record and history don't say who rated, booked, supervised or closed anything, or why an arrival was closed. A driver who is also on the staff is told.
- On anyone else's record, a clerk is told how a contest stands and that a mark was canceled. They aren't told what was written, or by which manager.
- Once a contest has been found to be someone else's, only managers get its words.

## What's checked as it runs
- That each driver's visits are numbered with no gaps, that every contest and cancellation has its visit, and that no arrival is further on than its driver's next visit. The proofs about records and actions rest on this. It's checked on every change and when a new release starts, and those checks are proved to be enough.
- That a withdrawn invitation's account is really gone, which the rule on removing a sign-in rests on.
- That a record's sign-in keeps its number until it's removed, which is how a contest is known to have come through it.
- That a driver has one sign-in at most, that no driver is given another's name and haulier, and that only staff set someone else's name.

## What's only tested
- That the rightful person's booking, closing, rating, take-back, contest, decision, cancellation, link or removal is accepted, and that a rating, closing, decision or cancellation from an out-of-date screen is stopped.
- That a manager has to say whose a sign-in was, and is told the right number of contests. That they're then shown those contests with the right address, and that a cancellation is saved and shown with the reason that they gave.
- That a mark is saved with the fault and note that the clerk chose, and that the right driver's, clerk's or manager's name is shown beside the proved figures.
- That an arrival is saved with the plate and supervisor that the clerk typed, the closed arrivals that a record lists, the time on site, and when that's overdue.
- What's in the log, its order and its exceptions, and that visits from before there were arrivals aren't in it. That last test starts on a small store that an earlier release wrote (src/before_arrivals/).
- That marks from before there were repeats keep their points after the upgrade, on another such store (src/before_repeats/). That saved drivers and faults whose names now count as the same still work, on a third (src/before_respacing/).
- Which lines are on each page of the history and how they're worded, how a mark's contest is said to stand, and the order of the queue. Generated runs compare those, and the proved figures, with a plain model (src/generated_runs.tests). They compare the on-site list, the log and the ratings that each clerk is offered to take back too. They have three drivers, arrivals that are rated, closed or overdue, contests that wait or are set aside, marks that are canceled without one, repeats, changing faults and limits, and restarts. Others pass one record from sign-in to sign-in (src/strangers.tests).
- That no reply at all tells a driver anything of another's record or which staff dealt with them, or tells a clerk what was written in a contest or a cancellation, or tells either what someone else wrote in the driver's place. Nothing forces a reply to read drivers' names and plates through src/access.stet.
- Whom the search at the scale offers, and in what order, on drawn lists of drivers (src/finder.tests).
- The strip of latest visits, the lists of latest ratings and decisions, and what makes a list of faults valid.
- Accounts and who may change a role, mail, and everything that the page shows. That "Take back" is in view after a rating, and that a contest fits on phones from 320 pixels wide, are measured in Chromium.

## What to know before relying on it
- A clerk types the address that a driver's sign-in goes to, so a dishonest one could take the place of a driver who has never signed in. They could then use up that driver's contests, and read why a mark was canceled. The address is shown on the record, and a manager can remove it and set its contests aside. That has to be said as it's removed, and can't be changed afterward.
- Earlier releases let a clerk give any record a sign-in, and didn't save who gave one. Those sign-ins and invitations still work, so after upgrading, check the address on each record that has had an earlier one.
- A contest that was saved before sign-ins were numbered is put down to the present sign-in if it's later than the record's last remembered removal. So one from a sign-in that was removed before removals were remembered would be set aside with the rest.
- The app knows people by their accounts. It can't tell that a manager also drives under a second address, or had a sign-in removed before removals were remembered.
- Capitals, Greek accents and spaces beside punctuation don't tell names apart, but other accents, the punctuation itself and a space in a word do. So "René" and "Rene", "O’Brien" and "O'Brien", or "Ann Marie" and "Annmarie" can be two drivers, and "Tail gate" doesn't repeat "Tailgate".
- Any manager can appoint, demote or disable any other.
- An open Scale screen or log asks the server again every 30 seconds, so a line can be flagged overdue that much late.
- With 400 drivers, 200,000 visits and 110,000 entries in the log, its first page took under 1 ms and its last 45 ms, and the server used 120 MB. The on-site list took 17 ms with all 400 on site.
- A standing is worked out afresh from the visits each time. With 400 drivers and about 98,000 visits, the list of every driver took 20 ms, and the server used 70 MB. The manager's queue does that for every waiting contest. It took 0.2 s with 270 waiting from a driver who had 5,000 visits, and over 4 s with 1,500 from two such drivers.
- With 5,000 drivers, the search at the scale took about 30 ms a key. With 4,800 ratings in the last ten minutes, listing the latest took 4 ms.
- Finding the repeats adds about 10 to 20% to that list and the queue. The record of a driver with 5,000 remaining marks, for 30 faults, took 18 ms.

## The code
Start with src/standing.stet, which is the idea, and then rows, rules and access.stet. Most other files in src/ export what the screens in site/src/ call.

The page uses Stet's look, data tables, combobox, dialogs, menus, toasts and icons. It leaves out tabs, since a record's marks and visits are read side by side, and shortcuts, since typing and Enter already find a driver and a stray key shouldn't rate one. The on-site list isn't a data table, since it sits in a narrow column and has to show every line in one order.

## Putting it online
For a hosting service, run `stet release --verify --target x86_64-linux-gnu` and then `stet deploy docker`, which adds a Dockerfile and out/backup. Ship everything in out/, and give it these settings. `stet doc DEPLOY BACKUPS` has the rest.
- HOST=0.0.0.0 serves other machines, and PORT is 8080 by default. HOSTS lists the names that people call it by, separated by commas, such as scale.example.com or a router's nas.lan or nas.fritz.box. The server refuses any other, apart from an address or a local name such as localhost.
- STET_BEHIND_PROXY=https says that a proxy in front of it handles TLS. With no proxy, as on a local network, set it to `none`. Passwords and cookies then travel unencrypted.
- DATA is the folder that it saves in, which has to be on a disk that lasts. After the first start, set DATA_THERE=1, so that it won't start empty if that disk is missing. Back it up with `out/backup --from FOLDER --to NEW_FOLDER`, and never with cp.
- ADMIN_EMAIL and ADMIN_PASSWORD add the first manager. Use an address that's yours, since its mail can reset the password. If no manager can sign in, a new address adds another.
- SMTP is the mail relay's HOST:PORT, and SMTP_LOGIN is user:password@HOST if it needs a login. MAIL_FROM is the sender's address, and SITE_URL is where a mail's links lead.
