# Reviews

Each review describes the commit that it names. Of their bugs, only the first review's third is still open. Of the questions for the owner, the first review's first and fifth are settled, and so is the second's fourth.

## 2027-01-09, of commit 9012c8b

Four bugs, and none loses data or shows a record to the wrong person. I found nothing wrong in working off, canceling or arrivals.

### What I tried
- **The built server,** against a model of my own, for 6,000 random steps: ratings, repeats, bookings, closings, take-backs, contests, decisions, cancellations, changes to the rules and 11 kills. The points, costs, handling and history agreed after each.
- **Strangers and odd input:** a visitor, a driver and a clerk asking for what isn't theirs, extreme visit and page numbers, and blank, long or odd names and addresses. Nothing leaked or panicked.
- **Repeats and races:** eight callers rating or adding the same driver at once, two managers removing each other, and a rating sent again after a kill. One went through each time. With a saved file cut short, the server refused to start and said why.
- **Size:** a driver with 5,000 visits and 1,000 waiting contests, whose record took 13 ms and whose queue took 2.1 s. Paging through a log of 3,584 entries gave each once.
- **The page:** dialogs left open while others act, lost and late calls, Back, reloads with typed text, two managers editing the rules, a last page that empties, search and sorting. I looked at it at 1280 and 390 pixels wide.

I didn't try a real mail relay or a backup, or repeat the upgrades from old data.

### Bugs, worst first

**1. The same driver, spaced or capitalized differently, gets a second, clean record.**
- Input: Dan Reyes of `A&B Haulage` has 7 points and needs supervision. Under New driver, a clerk adds Dan Reyes of `A & B Haulage`.
- Right answer: it's refused as already listed. NOTES.md says that two drivers may not share a name and a haulier "however those are spaced or capitalized", and no word is split here.
- It did: added him with no warning, and showed "Load as usual" and 0 points. The two records can't be merged or removed.
- The same happened with `J.P. Smith` and `J. P. Smith`, `Ali Yıldız` and `ALI YILDIZ`, `İbrahim Yılmaz` and `İBRAHİM YILMAZ`, and `Νίκος Παππάς` and `ΝΙΚΟΣ ΠΑΠΠΑΣ`.

**2. A fault that's only respaced or recapitalized stops counting as a repeat.**
- Input: Dan is marked `No hard hat/hi-vis` (2 points). The manager respells it `No hard hat / hi-vis`, and Dan is marked for it at his next visit.
- Right answer: the button says "+3 repeat", and he has 5 points. NOTES.md says that two faults are the same "however those are spaced or capitalized". Its one exception is a space that splits a word.
- It did: showed "+2", and gave him 4 points with no repeat.
- The same happened with `Speeding,site road` and `Speeding, site road`, `Overloaded (>44t)` and `Overloaded(>44t)`, and `Aşırı yük` and `AŞIRI YÜK`.

**3. A clerk's ratings can be shown under another person's name.**
- Input: Dan Reyes's sign-in goes to pat@example.com by mistake, and Pat accepts it. The manager removes it as someone else's. Later they take Pat on as a clerk. Invite staff refuses the address, as it has an account, so they make that account a clerk. Pat marks Eve.
- Right answer: the mark isn't shown as Dan's. NOTES.md says that a visit is rated in the name of whoever rated it, and that a manager changes the name that ratings are shown under.
- It did: listed the mark as rated by "Dan Reyes". People has no way to rename an account that's in use.

**4. A long word in a fault's name hides what its button costs.**
- Input: name the first fault `Uncovered/unsheeted/unsecured load` (3 points), mark Dan for it, and open him at the scale in a window of 1280 by 800.
- Right answer: the button shows "+4 repeat". NOTES.md says that it shows the cost, and says when it would be a repeat.
- It did: pushed the label under the next button, so that "repeat" couldn't be seen. With a word of 40 letters the cost was hidden too, and on a phone the word ran under the mark's points on the driver's record.

### For the owner to decide
README.md or NOTES.md allows each of these. I tried them, and each could hurt someone.
1. **A clerk can read a driver's contests.** Once a manager has removed a driver's sign-in, any clerk can give the record to a second address of their own, and read all that the driver wrote. The contest form promises that clerks don't. Should a record that has contests need a manager to give its sign-in?
2. **A clerk can use up a driver's contests,** by replacing an invitation that hasn't been accepted with one to themselves. If the manager then removes it as "The driver's own", that can't be put right. The driver can't contest the mark, and sees the clerk's words under "You".
3. **A manager who drives can cancel their own mark,** by inviting a second address as a manager. Should appointing a manager take two?
4. **A clerk can clear an exception from the log.** One who rated a driver without the supervision that was due can take that back, book them in and rate again, which leaves no exception. A truck that had been on site for nine hours also left the exceptions as soon as it was rated.
5. **"Take back" can go well before its ten minutes.** After ten more ratings by a colleague, in under four minutes, the clerk had no button for a wrong mark, at the top of the screen or in the list.
6. **A slightly different name starts a clean record,** even `Sean O’Brien` beside `Sean O'Brien`, where only the keyboard differs. Should a near match be pointed out, or a manager be able to merge two records?

## 2027-01-09, a second look, of commit cbd3da0

Three more bugs, all in the page. None loses data or gets anyone's points wrong. The code is as it was for the review above, so its four are still open.

### What I tried
- **Upgrades:** stores written by four earlier releases (62db49f, edd72c2, 4eefd32 and 66fd0ca), and one that went through them all. Points, marks, contests, arrivals and accounts were the same afterward, and the right number of old contests was set aside. Going back to an old release was refused, and harmed nothing.
- **Mail,** through a small SMTP relay of my own that deferred, refused or hung for some addresses, with a kill partway. Other people's mail wasn't held up, and what had been deferred or had hung arrived later. I also tried 15 odd addresses, expired invitations and changes of ADMIN_EMAIL.
- **The store:** a second server on the same folder, a stopped server's copy reached through a link, a missing folder under DATA_THERE, and a rating pressed during a restart, which was saved once.
- **The page in Chromium:** double clicks and double taps that land on "Clean visit", a list that reorders under the arrow keys, demotion and a session's end with text typed, adding and removing faults, markup in names, time zones, dark mode, and widths from 320 to 1,100 pixels.
- **Size:** 5,000 drivers with 200 on site. The list took 24 ms, and the search under 50 ms a key.

I couldn't try `out/backup`, since this copy of Stet lacks that tool. My relay had no TLS or login.

### Bugs, worst first

**1. Typing a driver's whole plate can leave them off the list, and Enter opens someone else.**
- Input: Dan Reyes drives `TOR 1`, has 7 points and needs supervision. Eight others drive `TOR 10` to `TOR 17`, and each has been rated since he was. A clerk types `TOR 1` at the scale, and presses Enter.
- Right answer: Dan is offered, and Enter opens him, since only he has that plate. README.md says that clerks find a driver by plate, and that "typing and Enter already find a driver".
- It did: offered the other eight and not Dan, with "Type to narrow the list" when there was no more of the plate to type. Enter opened the driver of `TOR 17`, with "Load as usual". `TOR1` did the same.
- Whole names and short plates also come after looser matches. `Dan Reyes` put Jordan Reyes first, and `T 1` put the driver of `T 1` fourth, after two whose plates were `AB·123` and `M-AB 123`.

**2. On a tablet, a manager's "Sign out" is off the screen.**
- Input: sign in as "Site manager", with one contest waiting, in a window 820 pixels wide.
- Right answer: the header fits, as it does for a clerk, and for a manager at 768.
- It did: ran 190 pixels past the edge, so that the whole page scrolled sideways and "Sign out" couldn't be seen. It overflowed at each width that I tried from 770 to 1,000. For Margaret Okonkwo-Williams, a manager who also drives, it was still 187 pixels over at 1,024.

**3. On a phone, a contest runs off the screen if the driver needs supervision either way.**
- Input: Dan is marked Uncovered load and then Ignoring directions twice, and contests the second mark. A manager opens Contests in a window 390 pixels wide.
- Right answer: the card fits, since that's where the manager reads the contest and what each verdict would do.
- It did: spilled out of its card and 39 pixels off the screen, or 69 at a width of 360. That cut off the mark's cost, "If canceled" and the right edge of the driver's words.

### For the owner to decide
Nothing in README.md or NOTES.md rules these out. I tried them, and each could hurt someone.
1. **A clerk can give any driver a clean record, with no trace.** One renamed Dan's record to "Old entry", and added Dan Reyes again with 0 points. The log's past lines then said "Old entry" too. Should an edit of a name be logged, or need a manager once there are marks?
2. **A clerk who drives can work off their own marks,** if their account was never linked to their record. A manager withdrew Dan's unaccepted invitation, and invited the same address as a clerk. Ten presses of "Clean visit" then took him from 7 points to 0. Should Invite staff ask whether the person has a record?
3. **A disabled manager can come back.** One invited a second address as a manager, was disabled, and then accepted the invitation. It's listed under People, but nothing says who sent it. Should disabling someone end the invitations that they sent?
4. **With a shared truck, Enter opens whoever was rated last, and not who's on site.** Ned was booked in with `XY 99`, which is also Max's plate. The plate, Enter and "Clean visit" gave Max the visit, and left Ned on site. Should those on site come first?
5. **Invite staff silently takes over a driver's waiting invitation.** Zoe's had gone to pat@example.com by mistake, and the manager then invited Pat as a clerk. Pat had Zoe's record as "My record", could read her contests, and was offered "Contest this mark". With that link removed, Pat still couldn't rate Zoe, and as a manager was told that her contest was "your own". Should the manager be warned, or be able to undo a mistaken link?
6. **Every manager that ADMIN_EMAIL adds is named "Site manager",** and can't be renamed. With two, nothing on a rating or a decision says which of them made it.
