# Quarry scale

This web app keeps a quarry's ratings of the truck drivers who visit it, so that the clerk at the scale knows who needs a warning or a supervised loading. Each visit is rated clean or marked with a fault, and each fault carries points. Every five clean visits erase a driver's oldest mark. A fault that's repeated before it has been worked off costs one point more.

- **Clerks** find a driver by plate or name, book the truck in, and rate the visit as it leaves. They can take back a slip, or close an arrival unrated.
- **Drivers** see their own record on their phone, with how many clean visits will erase each mark. They can contest each mark once.
- **The site manager** upholds or cancels a contested mark, and can cancel one that has no contest. They also read the log of arrivals, set the faults and limits, invite the staff, and can do all that a clerk does.

## Try it

With Stet installed, start the server from this folder:

    ADMIN_EMAIL=you@example.com ADMIN_PASSWORD=a-long-password stet run

1. Open the address that it prints, and sign in with that email and password. You're the site manager, on the Scale screen.
2. Press **New driver**. Enter `Dan Reyes`, `Tor Haulage` and `AB 123`, and press **Add driver**. His screen says "Load as usual".
3. Press **Uncovered load**, and then **Mark the fault**. You're back on the Scale screen.
4. Dan comes back. Type `AB 123` and press Enter. His screen now says "Give a warning", with 3 points and "5 more clean visits will clear the record."
5. Tick **I've given the warning**, and press **Book in**. As he leaves, press his name under "On site", and then **Clean visit**.
6. Do steps 4 and 5 four more times, and watch the visits that he needs count down.
7. Type `AB 123` and press Enter once more. His screen says "Load as usual", with 0 points. **Full record** shows when the mark was worked off.

Nobody joins by themselves. Invite clerks under People, and give a driver a sign-in from their record. Each person chooses their password by a mailed link, and `stet run` prints that mail in place of sending it. The app's data is kept in the folder data/.

[NOTES.md](NOTES.md) has the rules in full.

## What's proved

These are the main guarantees. `stet prove` shows that each holds for every history of visits and every request.

1. **Marks wear off as promised.** A driver's points are those of the marks that are left when every five clean visits erase the oldest. Clean visits can't be saved up, and a repeat costs exactly one point more.
2. **The clerk is told the right thing.** The points and the handling on a record, in the list of drivers and in the on-site list follow from that driver's saved visits and the two limits. A driver who has no points is never held up.
3. **Canceling a mark is exact.** It gives the standing that would have followed if that visit had been clean. That's the one that the manager was shown, if nothing has changed since. Winning a contest never leaves a driver worse off, and losing one changes nothing.
4. **A mark is contested only once.** Only the record's sign-in can contest it, and only a manager decides, once. The mark is open again only if a manager sets its contest aside as someone else's.
5. **A record opens only for its driver and the staff.** Only staff are told who rated a visit, or who booked, supervised or closed an arrival. Only the driver and the managers read what was written in a contest or a cancellation.
6. **Visits aren't rewritten.** Only the clerk who rated one can take it back, and only within ten minutes.
7. **Nobody judges their own record.** They can't rate a visit, book in, decide a contest, cancel a mark or edit the details on one that is or was linked to their account.

The proofs are about what the server saves and answers, and not about what the page then shows. They trust Stet's store to keep the data, and its sign-in to say who is calling. Most say what a request does if it's accepted, and leave it to tests to show that rightful ones are. None covers a request that crashes.

The rest is in the table, and `stet prove --list-claims` prints every claim as it's written.

| What else is proved | Where, in src/ |
|-|-|
| A mark is a repeat just if one for the same fault was left to work off, and that doesn't change when any mark goes. | standing_proofs.stet |
| A record lists each mark once, with its cost and what has become of it. The clean visits that it says are still needed are exactly enough, and marking a fault next adds the points that it said. | records.stet, promises.stet |
| Each line of a history has its visit's time and fault, and the points that it left. | history.stet |
| The lists leave out no driver, nobody who's on site and no waiting contest. The on-site list has the earliest first. Only managers get the queue and the log. | drivers.stet, on_site.stet, contest_queue.stet, site_log.stet |
| A rating adds one visit, taking it back drops that one, and a decision or a cancellation cancels one mark at most. None touches another driver's visits. | scale.stet, ratings.stet, contests.stet, cancellations.stet |
| An arrival keeps the points and handling that the driver had, with the warning confirmed or a supervisor named. A driver is on site at most once. Booking in and closing change nobody's standing. | arrivals.stet, saved_record.stet |
| Removing a sign-in as someone else's sets aside the waiting and upheld contests that it has raised since it was last linked, and changes nobody's standing. Only managers then get its words. | strangers.stet, sign_ins.stet, reading.stet |
| Only staff rate, book in or close, in their own name and at the current time. Only a manager cancels a mark, changes the faults and limits, renames an account or removes a sign-in that's in use. It also takes a manager to link an existing account, or to give a sign-in to a record that has had one in use. | rules.stet, rules/ |

## What's checked as it runs

A change that would break one of these is refused, though it isn't proved that none tries.

- Each driver's visits are numbered with no gaps, every contest and cancellation has its visit, and no arrival is further on than the next visit. The proofs about records rest on this, and a new release checks it as it starts, too.
- A withdrawn invitation's account is really gone, and a record's sign-in keeps its number until it's removed. The proofs about sign-ins and their contests rest on these.
- A driver has one sign-in at most, no driver is given another's name and haulier, and only staff set someone else's name.

## What's only tested

- Everything that the page shows is only tested, and so are the search at the scale, accounts, roles and mail.
- So is which names count as the same fault or the same driver. The proofs about repeats take that as given.
- Tests show that a rightful request is accepted, and that one from an out-of-date screen is stopped.
- They show that a mark is saved with the fault and note that the clerk chose, an arrival with its plate and supervisor, and a cancellation with its reason. They also show that the right names and words appear beside the proved figures, and that every account has a name, which the rule on linking one relies on.
- The log, the paging and wording of a history, the order of the queue, the closed arrivals, the time on site and the lists of latest visits, ratings and decisions are only tested. Generated runs of a whole site compare most of those, and the proved figures, with a slow, plain model.
- Privacy is proved for a record and its history. That no other reply gives anything away is tested, by trying every call as an outsider. Nothing forces a reply to check who's asking before it reads drivers' names and plates.
- That older data still opens and means the same is tested on four small stores that earlier releases wrote. That includes recognizing a mark from before there were repeats, and a sign-in that was removed back then.

## Limits

The app knows people only by their accounts, and trusts its staff in these ways.

- The same person under a second address counts as someone else. So the app can't tell that a manager also drives under one, or had a sign-in removed before removals were remembered.
- An account that's in use can't be renamed. So someone who held a driver's sign-in by mistake, and then joins the staff, rates under that driver's name. Every manager from ADMIN_EMAIL is "Site manager".
- Invite staff takes over a driver's waiting invitation to the same address, with its record.
- A clerk can rename a record and add the driver afresh, rate a record of their own that was never linked, or clear an exception by taking the rating back and booking in.
- A clerk types the address that a driver's sign-in goes to, so a dishonest one could take the place of a driver who has never signed in. They could then use up that driver's contests, and read why a mark was canceled. The address is shown on the record, and a manager can remove it and set its contests aside. That has to be said as it's removed, and can't be changed afterward.
- Any manager can appoint, demote or disable any other. A manager can also invite a second address, which outlasts their being disabled.

Names and times have limits too.

- A record under a slightly different name starts clean, and two records can't be merged. Latin accents, punctuation and a space in a word all tell names apart. So "René" and "Rene", "O’Brien" and "O'Brien", or "Ann Marie" and "Annmarie" can be two drivers, and "Tail gate" doesn't repeat "Tailgate".
- An open Scale screen or log asks the server again every 30 seconds, so a line can be flagged overdue that much late.

If you're upgrading from an early release, there are two more.

- A clerk could once give any record a sign-in, and nothing saved who gave it. Those still work, so check the address on each record that has had an earlier one.
- A contest from before sign-ins were numbered is put down to the present sign-in if it's later than the record's last remembered removal. So one from a sign-in that was removed before removals were remembered would be set aside with the rest.

## How fast it is

A standing is worked out afresh from the visits each time that it's needed.

- With 400 drivers and about 98,000 visits, the list of every driver took 20 ms, and the server used 70 MB.
- The manager's queue works out a standing for every waiting contest. It took 0.2 s with 270 waiting from a driver who had 5,000 visits, and over 4 s with 1,500 from two such drivers.
- Finding the repeats adds about 10 to 20% to those times for the list of every driver and the queue. The record of a driver with 5,000 remaining marks, for 30 faults, took 18 ms.
- With 400 drivers, 200,000 visits and 110,000 entries in the log, the log's first page took under 1 ms and its last 45 ms, and the server used 120 MB. The on-site list took 17 ms with all 400 on site.
- With 5,000 drivers, the search at the scale took about 30 ms a key. With 4,800 ratings in the last ten minutes, listing the latest took 4 ms.

## The code

Start with src/standing.stet, which is the idea. Then rows.stet has what's saved, rules.stet how it may change, and access.stet who may see and do what. Most other files in src/ export what the screens in site/src/ call. [AGENTS.md](AGENTS.md) says what to keep to when you change them.

`stet test` runs the tests, which need Chromium and Node 22.15 or later, and `stet prove` checks the proofs. Run `stet accept` after changing a saved type.

The page uses Stet's look, data tables, combobox, dialogs, menus, toasts and icons. It leaves out tabs, since a record's marks and visits are read side by side, and shortcuts, since typing and Enter already find a driver and a stray key shouldn't rate one. The on-site list isn't a data table, since it sits in a narrow column and has to show every line in one order.

## Putting it online
For a hosting service, run `stet release --verify --target x86_64-linux-gnu` and then `stet deploy docker`, which adds a Dockerfile and out/backup. Ship everything in out/, and give it these settings. `stet doc DEPLOY BACKUPS` has the rest.
- HOST=0.0.0.0 serves other machines, and PORT is 8080 by default. HOSTS lists the names that people call it by, separated by commas, such as scale.example.com or a router's nas.lan or nas.fritz.box. The server refuses any other, apart from an address or a local name such as localhost.
- STET_BEHIND_PROXY=https says that a proxy in front of it handles TLS. With no proxy, as on a local network, set it to `none`. Passwords and cookies then travel unencrypted.
- DATA is the folder that it saves in, which has to be on a disk that lasts. After the first start, set DATA_THERE=1, so that it won't start empty if that disk is missing. Back it up with `out/backup --from FOLDER --to NEW_FOLDER`, and never with cp.
- ADMIN_EMAIL and ADMIN_PASSWORD add the first manager. Use an address that's yours, since its mail can reset the password. If no manager can sign in, a new address adds another.
- SMTP is the mail relay's HOST:PORT, and SMTP_LOGIN is user:password@HOST if it needs a login. MAIL_FROM is the sender's address, and SITE_URL is where a mail's links lead.
