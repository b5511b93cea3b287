# Notes

## Open questions
- The search was to match the same drivers as before, but also to offer everyone with a whole plate, and to treat the same name alike everywhere. Where those clash, the last two win. So "J.P. Smith" now finds "J. P. Smith", and a plate that was pasted with a no-break space is found. "Annmarie" still doesn't find "Ann Marie", who may be another driver. Should it?

## Rules that always hold

### Standing
- Every five clean visits erase the oldest remaining mark, whatever its points. They needn't be in a row, and a new mark doesn't undo progress on the oldest.
- Clean visits can't be saved up. One that's made with no mark left counts for nothing, so no mark goes until five clean visits have followed it.
- A mark counts while its contest is waiting.
- Canceling a mark, with a contest or without, gives exactly the standing that would have followed if that visit had been clean.
- Winning a contest never leaves a driver worse off, and losing one changes nothing.
- A driver's points are those of their remaining marks. The points alone decide whether they need a warning or a supervised loading.

### Repeats
- A mark costs its fault's points, and exactly one more if it's a repeat, even of a fault of 20 points.
- A mark is a repeat if, just before that visit, the driver still had a mark for the same fault left to work off. Two faults are the same if their names are.
- The extra point is worked off with the repeat, and stays when the earlier mark is worked off. Being a repeat doesn't change when any mark is worked off.
- A canceled mark counts as a clean visit here too. So a later mark stops being a repeat once every mark that it repeated is canceled, or if canceling another means that those would have been worked off in time.
- A mark that was given before there were repeats is never one, so installing them altered nobody's points or handling. A new mark can repeat it.

### Names
- Names of drivers, hauliers or faults that differ only in these ways are the same name, wherever names are compared. A space matters only between two letters or digits, and capitals don't matter. I, İ, ı and i are one letter, and accents on Greek letters don't count.
- Saved marks follow that rule too, whenever they were given. So one that an earlier release took for another fault may now be a repeat.

### Finding a driver at the scale
- Typing a whole plate offers everyone who has it, and never puts a partial match ahead of them.
- First come those on site under exactly the plate that was typed, then those whose whole usual plate or whole name it is, and then the rest. Capitals, accents, spaces and hyphens don't matter to that. Within each group the latest rated is first, and Enter opens the first line.
- The first two groups are offered in full, and the rest fill the list up to eight.

### Arrivals
- A driver is on site at most once. Every arrival is exactly one of on site, closed unrated, or rated as one visit, and no visit has two arrivals.
- Booking in and closing unrated change nobody's standing.
- An arrival says what the driver's record called for at that moment, with the warning confirmed or the supervisor named. It also keeps the time, who booked it, the points and today's plate. No later cancellation or change of limits rewrites that.
- Rating a driver who's on site ends the arrival, whoever rates it, and taking that rating back puts them on site under it again. Nothing is rated or closed by itself.
- Closing an arrival unrated takes a reason of up to 500 characters. It's final, and is no visit.
- A visit that's rated without an arrival keeps whether a warning or supervision was due just before it. One that was saved before there were arrivals says nothing of that.

### Who may see what
- A driver sees their own record, and nothing of anyone else's. The app doesn't tell them which clerk rated them.
- Clerks and managers see every driver's visits and standing.
- What a driver writes in a contest, and the manager's reply, are seen only by that driver and the managers. A clerk sees how the contest stands.
- A contest that came through someone else's sign-in is read only by managers, with its address, any reply, and who removed that sign-in and when. If it's set aside, the driver and clerks see a mark that hasn't been contested.
- That a mark was canceled without a contest, and by whom, when and why, is told only to its driver and the managers. A clerk sees that it was canceled.
- A driver sees their own arrivals, with times, plate and handling. They aren't told who booked, supervised or closed one, or the reason. Staff see all of that, on any record, as they see who rated a visit.
- Only staff see who's on site, and only managers see the log.
- Someone who isn't signed in sees nothing.

### Who may do what
- Only clerks and managers add drivers, correct their details, give them a sign-in, book them in, close their arrivals and rate their visits. A driver is never removed.
- A sign-in belongs to one driver at most, and a driver has one at most.
- Once a record's sign-in has been in use, nobody gets another for it without a manager. A clerk is told to ask one, in the same words whether or not there are contests.
- A clerk can invite a new address for any other record, and can resend or remove any invitation that hasn't been accepted. Only a manager can link an account that already exists, or remove a sign-in that's in use. Nobody does either for their own account.
- Only a manager gives an account a role, disables it or enables it. Removing a disabled account from a record leaves it disabled.
- A visit is rated in the name of whoever rated it, at the time that they did, as clean or with one fault from the site's list.
- A visit is never rewritten. The clerk who rated it can take it back within ten minutes, if it's the driver's latest, has never been contested or canceled, and the driver hasn't been booked in since.
- Only the driver's sign-in can contest their mark, and a mark has at most one contest that hasn't been set aside. A contest is never withdrawn or reworded.
- Only a manager decides a contest, and the decision is final unless the contest is set aside.
- A manager who removes a sign-in that's in use says whether it was the driver's own or someone else's. If it was someone else's, each waiting or upheld contest that it has raised since it was last linked to that record is set aside. No other contest ever is, so a canceled mark stays canceled.
- A contest that's set aside can't be decided, and the driver can contest its mark once. Setting contests aside changes nobody's standing, and loses nothing that was written.
- Only a manager cancels a mark without a contest, and gives a reason of up to 500 characters. The mark may be remaining or worked off, but can't be canceled already, or have a contest that hasn't been set aside. It's final, so the mark can't then be contested.
- Nobody books in, closes an arrival, rates a visit, decides a contest, cancels a mark, sets contests aside or edits the details on their own record. That covers every record that their account has ever been linked to, even by mistake.
- Only a manager changes the name that someone's ratings and decisions are shown under, and never their own.
- Only a manager changes the list of faults, their points and the two limits.

## Other rules that a user would notice
- A new site has six faults of 1 to 4 points, a warning from 3 points, and supervised loading from 6.
- A fault is worth 1 to 20 points, and the list has 1 to 30 of them. The warning's limit is below the other.
- A mark keeps the name and points that its fault had when it was given, so a fault that's renamed starts afresh. New limits apply to every driver at once.
- No two faults in the list have the same name. If an earlier release let two in, both can be marked and each repeats the other, and the next edit of the rules has to tell them apart.
- At the scale, a fault's button and its confirmation show what it would cost this driver, and say when it would be a repeat. If a cancellation has made it cheaper since, the mark is saved at the lower cost.
- Wherever a mark is shown with its points, they include the extra one, and a repeat is labeled. A canceled mark is shown, struck out, with what it would cost if it alone still stood.
- A visit has one fault at most, so the clerk marks the worst and can put the rest in the note. The driver reads that note.
- Today's plate starts as the usual one, and changing it leaves the record's alone. A supervisor's name has up to 100 characters.
- If the handling has changed since the clerk's screen showed it, a booking is stopped. If only the points have, it's saved with the new ones.
- The Scale screen lists who's on site, earliest first, and its search finds today's plate for as long as they are. An arrival is overdue once it has been on site for more than two hours, and stops being so when it ends.
- If a driver has been rated, has arrived or has left since the clerk's screen showed them, a rating or a closing is stopped once, so that one visit isn't counted twice. A rating that has been taken back again doesn't count.
- The log has every arrival, and every rating without one since there have been arrivals. It's newest first, by when the driver was booked in or else rated. Its exceptions are the arrivals that are overdue or were closed unrated, and the ratings without one when a warning or supervision was due.
- Staff also see in a driver's history that a visit wasn't booked in when a warning or supervision was due. The driver doesn't.
- The Scale screen lists the site's ten latest ratings, and below them every other that the clerk may still take back. The newest that they can is also at the top of their screen. One that's taken back leaves no trace on the record.
- A mark can be contested after it has been worked off, with no deadline. Canceling it frees the clean visits that went to it for later marks.
- A manager who upholds a mark has to say why.
- A manager may decide on a mark that they gave themselves, since a site may have only one. The contest shows who gave the mark.
- A manager who cancels a mark without a contest first sees the standing that would follow. If the mark has been taken back, replaced or contested since they saw it, they're told, and nothing changes. It's listed among the latest decisions, and mailed as one.
- It takes one manager to appoint, demote or disable another.
- A driver's first address needs no approval. Whoever has the sign-in reads the record, with the driver's earlier contests.
- A sign-in is in use once its password has been chosen. One that an earlier release removed is taken to have been in use if its account is now, or if the record has any contest, even one that's set aside.
- A manager is told how many contests will be set aside, and is stopped if that number changes before they confirm. Those contests leave the queue and the latest decisions.
- A manager who was once linked to a record can remove its sign-in as someone else's only if it has raised no contest. A manager who drives reads a stranger's contests on their own record, as any manager does.
- If a mark was canceled on someone else's contest, the driver sees that it was contested and canceled, but not the words or the reply.
- A new driver needs no approval, so that no truck has to wait. A record under a slightly different name starts clean, and two records can't be merged.
- A record follows the person, so two drivers may share a plate. Two may not share both a name and a haulier. If an earlier release let two in, both can be used, and the next edit of either has to tell them apart.
- A driver goes by the name on their record. One who becomes a clerk or a manager keeps that record and that name, and later corrections to the record don't rename them.
- A driver is mailed when they get a mark or a decision, and every manager when there's a contest. The mail has no details, and doesn't go to an account that's disabled or hasn't accepted its invitation.
