# Notes

There are no open questions about the spec.

## Rules that always hold

### Standing
- Every five clean visits erase the oldest remaining mark, whatever it costs. They needn't be in a row, and a new mark doesn't undo progress on the oldest.
- Clean visits can't be saved up. One that's made with no mark left counts for nothing, so no mark goes until five have followed it.
- A mark costs its fault's points, and exactly one more if it's a repeat, even of a fault of 20 points. It's a repeat if, just before that visit, the driver still had a mark to work off for a fault of the same name. The extra point stays until the repeat itself is worked off.
- A mark that was given before there were repeats is never one, though a new mark can repeat it.
- A driver's points are those of their remaining marks. The points alone decide whether they need a warning or a supervised loading.
- Canceling a mark, with a contest or without, gives exactly the standing that would have followed if that visit had been clean. So the clean visits that went to it go to later marks, a later mark may stop being a repeat, and the driver is never worse off.
- A driver's points change only when a visit is rated or taken back, or a mark is canceled. So a mark counts while its contest is waiting, and after that's upheld or set aside.

### Names, and finding a driver
- Wherever names of drivers, hauliers or faults are compared, capitals don't matter, and a space matters only between two letters or digits. I, İ, ı and i are one letter, and accents on Greek letters don't count. That goes for saved marks too, whenever they were given.
- The search at the scale first offers everyone who's on site under exactly the plate that was typed, and then everyone whose whole usual plate or whole name it is. Capitals, accents, spaces and hyphens don't matter to that order. Partial matches then fill the list up to eight. Within each group the latest rated is first, and Enter opens the first line.
- A plate is found however it's spaced. A name is found by its words, or by any name that counts as the same. So "J.P. Smith" finds "J. P. Smith", but "Annmarie" doesn't find "Ann Marie".

### Arrivals
- A driver is on site at most once. Every arrival is exactly one of on site, closed unrated, or rated as one visit, and no visit has two arrivals.
- An arrival keeps its time, who booked it, today's plate, the points, and the handling that they called for, with the warning confirmed or the supervisor named. No later cancellation or change of limits rewrites that.
- Rating a driver who's on site ends the arrival, whoever rates it, and taking that rating back puts them on site under it again. Nothing is rated or closed by itself.
- Closing an arrival unrated takes a reason of up to 500 characters. It's final, and is no visit.
- A visit that's rated without an arrival keeps whether a warning or supervision was due just before it, unless it was saved before there were arrivals.

### Who may see what
- Someone who isn't signed in sees nothing.
- Staff, who are the clerks and managers, see every driver's visits, arrivals and standing, and who's on site. Only managers see the log.
- A driver sees their own record with its arrivals, and nothing of anyone else's. They aren't told who rated, booked, supervised or closed anything, why an arrival was closed, or what was due at a visit that wasn't booked in.
- Only the driver and the managers read a contest and its reply, or are told that a mark was canceled without one, and by whom, when and why. A clerk sees how a contest stands, and that a mark was canceled.
- Only managers read a contest that came through someone else's sign-in, with its address, any reply, and who removed that sign-in and when. The driver and the clerks see a mark that hasn't been contested, or if that contest got it canceled, one that was contested and canceled.

### Who may do what
- Only staff add drivers, correct their details, give them a sign-in, book them in, close their arrivals and rate their visits. A driver is never removed.
- A visit is rated in the name of whoever rated it, at the time that they did, as clean or with one fault from the site's list.
- A visit is never rewritten. The clerk who rated it can take it back within ten minutes, if it's the driver's latest, has never been contested or canceled, and the driver hasn't been booked in since.
- Only the driver's sign-in can contest their mark, and a mark has at most one contest that hasn't been set aside. A contest is never withdrawn or reworded.
- Only a manager decides a contest, and the decision is final unless the contest is set aside.
- Only a manager cancels a mark without a contest, and gives a reason of up to 500 characters. The mark may be remaining or worked off, but can't be canceled already, or have a contest that hasn't been set aside. It's final, so the mark can't then be contested.
- Nobody books in, closes an arrival, rates a visit, decides a contest, cancels a mark, sets contests aside or edits the details on their own record. That covers every record that their account has ever been linked to, even by mistake.
- Only a manager changes the faults, their points and the two limits, or gives an account a role, disables it or enables it. Removing a disabled account from a record leaves it disabled.
- Only a manager changes the name that someone's ratings and decisions are shown under, and never their own.

### Sign-ins
- A sign-in belongs to one driver at most, and a driver has one at most. It's in use once its password has been chosen.
- A clerk can invite a new address for a record, and can resend or remove any invitation that hasn't been accepted. It takes a manager to link an account that already exists, or to remove a sign-in that's in use. Nobody does either for their own account.
- Once a record's sign-in has been in use, it takes a manager to give it another. A clerk is told to ask one, in the same words whether or not there are contests. A sign-in that an earlier release removed counts if its account is in use now, or if the record has any contest, even one that's set aside.
- A manager who removes a sign-in that's in use says whether it was the driver's own or someone else's. If it was someone else's, each waiting or upheld contest that it has raised since it was last linked to that record is set aside. No other contest ever is, so a canceled mark stays canceled.
- A contest that's set aside is kept whole, but can't be decided, and the driver can contest its mark once.

## Other rules that a user would notice

### Faults and marks
- A new site has six faults of 1 to 4 points, a warning from 3 points, and supervised loading from 6.
- The list has 1 to 30 faults, each worth 1 to 20 points and named in up to 60 characters. Each limit is 1 to 200 points, and the warning's is below the other.
- A mark keeps the name and points that its fault had when it was given, so a fault that's renamed starts afresh. New limits apply to every driver at once.
- No two faults share a name, and no two drivers share both a name and a haulier. If an earlier release let two in, both can be used, and the next edit of the rules or of either driver has to tell them apart.
- A visit has one fault at most, so the clerk marks the worst and can put the rest in a note of up to 500 characters. The driver reads that note.
- Wherever a mark's points are shown, even on a fault's button and its confirmation, they include a repeat's extra one, and a repeat is labeled. A canceled mark is struck out, with what it would cost if it alone still stood.

### At the scale
- A new driver needs no approval, so that no truck has to wait, and nor does their first address. A record follows the person, so two drivers may share a plate.
- Today's plate starts as the usual one, and changing it leaves the record's alone. A plate has up to 16 characters and is saved in capitals, and a supervisor's name has up to 100.
- If the handling has changed since the clerk's screen showed it, a booking is stopped. If only the points have, it's saved with the new ones, as is a mark that a cancellation has made cheaper.
- If a driver has been rated, has arrived or has left since the clerk's screen showed them, a rating or a closing is stopped once, so that one visit isn't counted twice. A rating that has been taken back again doesn't count.
- The search finds today's plate for as long as the driver is on site. An arrival is overdue from two hours after it's booked until it ends.
- The Scale screen lists the site's ten latest ratings, and below them every other that the clerk may still take back. The newest that they can is also at the top of their screen. One that's taken back leaves no trace on the record.
- The log is newest first, by when the driver was booked in or else rated, and leaves out visits from before there were arrivals. Its exceptions are the arrivals that are overdue or were closed unrated, and the ratings without one when a warning or supervision was due. Staff see that last kind in the driver's history too.

### Contests and decisions
- A mark can be contested after it has been worked off, with no deadline.
- A manager who upholds a mark has to say why. They may decide on a mark that they gave themselves, since a site may have only one manager, and the contest shows who gave it.
- A manager who cancels a mark without a contest first sees the standing that would follow. If the mark has been taken back, replaced or contested since they saw it, they're told, and nothing changes. It's listed among the latest decisions, and mailed as one.
- A manager is told how many contests will be set aside, and is stopped if that number changes before they confirm. Those contests leave the queue and the latest decisions.
- A manager who was once linked to a record can remove its sign-in as someone else's only if it has raised no contest. A manager who drives reads a stranger's contests on their own record, as any manager does.

### Accounts and mail
- Whoever has a record's sign-in reads the record, with the driver's earlier contests.
- A driver goes by the name on their record. One who becomes a clerk or a manager keeps that record and that name, and later corrections to the record don't rename them.
- A driver is mailed when they get a mark or a decision, and every manager when there's a contest. The mail has no details. If an account is disabled or hasn't accepted its invitation, its mail is dropped, and isn't sent later.
- "Forgot your password?" gives the same answer whether or not the address has an account, and mails it at most once in ten minutes.
