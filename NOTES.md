# Notes

## Open questions
The brief is silent on these. Each says what the app does until the owner decides otherwise.

1. **Do the five clean visits have to be in a row?** No. A new fault joins the back of the queue, and doesn't undo progress on the oldest one.
2. **Can a mark be contested after it has been worked off?** Yes, with no deadline. Canceling it frees the clean visits that went to it for later marks.
3. **Does a mark count while its contest is waiting?** Yes. Otherwise a contest would be a way to skip a supervised loading.
4. **Can the manager cancel a mark that nobody has contested?** No. So a driver needs an email address, and a sign-in, to have a mark canceled, even one that a clerk gave the wrong driver and didn't take back in time.
5. **May a manager decide on a mark that they gave themselves?** Yes, since a site may have only one manager. The contest shows who gave the mark.
6. **Is a record still someone's own once their sign-in has been removed?** For rating, deciding and editing, yes, for good. The app can't tell a real driver's link from a mistaken one, so a clerk or manager who was linked by mistake has to leave that driver to a colleague.
8. **Should it take two managers to appoint or remove one?** Today it takes one. So a manager who drives can invite a second address as a manager, and cancel their own mark from it. Any manager can also demote or disable all the others.
9. **Should a manager approve new drivers?** Not today, so that no truck has to wait. A second record under a slightly different name starts clean, even if a clerk who drives adds it for themselves. Two records can't be merged.

## Rules that always hold

### Standing
- Every five clean visits erase the oldest remaining mark, whatever its points.
- Clean visits can't be saved up. One that's made with no mark left counts for nothing, so no mark goes until five clean visits have followed it.
- Canceling a mark gives exactly the standing that would have followed if that visit had been clean.
- Winning a contest never leaves a driver worse off, and losing one changes nothing.
- A driver's points are those of their remaining marks. The points alone decide whether they need a warning or a supervised loading.

### Who may see what
- A driver sees their own record, and nothing of anyone else's. The app doesn't tell them which clerk rated them.
- Clerks and managers see every driver's visits and standing.
- What a driver writes in a contest, and the manager's reply, are seen only by that driver and the managers. A clerk sees how the contest stands.
- A contest that came through someone else's sign-in is read only by managers, with its address, any reply, and who removed that sign-in and when. If it's set aside, the driver and clerks see a mark that hasn't been contested.
- Someone who isn't signed in sees nothing.

### Who may do what
- Only clerks and managers add drivers, correct their details, give them a sign-in and rate their visits. A driver is never removed.
- A sign-in belongs to one driver at most, and a driver has one at most.
- A clerk can invite a new address for a driver, and remove an invitation that hasn't been accepted. Only a manager can link an account that already exists, or remove a sign-in that's in use. Nobody does either for their own account.
- Only a manager gives an account a role, disables it or enables it. Removing a disabled account from a record leaves it disabled.
- A visit is rated in the name of whoever rated it, at the time that they did, as clean or with one fault from the site's list.
- A visit is never rewritten. The clerk who rated it can take it back within ten minutes, if it's the driver's latest and has never been contested.
- Only the driver's sign-in can contest their mark, and a mark has at most one contest that hasn't been set aside. A contest is never withdrawn or reworded.
- Only a manager decides a contest, and the decision is final unless the contest is set aside.
- A manager who removes a sign-in that's in use says whether it was the driver's own or someone else's. If it was someone else's, each waiting or upheld contest that it has raised since it was last linked to that record is set aside. No other contest ever is, so a canceled mark stays canceled.
- A contest that's set aside can't be decided, and the driver can contest its mark once. Setting contests aside changes nobody's standing, and loses nothing that was written.
- Nobody rates their own visit, decides their own contest, edits their own record or sets contests aside on it. That covers every record that their account has ever been linked to.
- Only a manager changes the name that someone's ratings and decisions are shown under, and never their own.
- Only a manager changes the list of faults, their points and the two limits.

## Other rules that a user would notice
- A new site has six faults of 1 to 4 points, a warning from 3 points, and supervised loading from 6.
- A fault is worth 1 to 20 points, and the list has 1 to 30 of them. The warning's limit is below the other.
- A mark keeps the name and points that it was given with. New limits apply to every driver at once.
- A visit has one fault at most, so the clerk marks the worst and can put the rest in the note. The driver reads that note.
- If someone else has rated a driver since the clerk's screen showed them, the clerk is stopped once, so that one visit isn't counted twice.
- A rating is taken back from the ten latest on the Scale screen, and leaves no trace on the record.
- A manager who upholds a mark has to say why.
- A driver's address needs no approval. Whoever has the sign-in reads the record, with the driver's earlier contests.
- A manager is told how many contests will be set aside, and is stopped if that number changes before they confirm. Those contests leave the queue and the latest decisions.
- If a mark was canceled on someone else's contest, the driver sees that it was contested and canceled, but not the words or the reply.
- A record follows the person, so two drivers may share a plate. Two may not share both a name and a haulier, however those are spaced or capitalized. If an earlier release let two in, the next edit of either has to tell them apart.
- A driver goes by the name on their record. One who becomes a clerk or a manager keeps that record and that name, and later corrections to the record don't rename them.
- A driver is mailed when they get a mark or a decision, and every manager when there's a contest. The mail has no details, and doesn't go to an account that's disabled or hasn't accepted its invitation.
