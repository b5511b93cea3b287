// Who may see and do what. Queries and mutations get their rows from these functions, and don't
// test the user themselves.
import calls
import server/backend { Staff, Tx, User }
import server/members { Member, Members }
import server/private_rows
import server/private_rows { Reader }
import ./policy { Handling }
import ./roles
import ./rows { Arrival, Cancellation, ClosingKey, Contest, Driver, Mark, Verdict, Visit, VisitKey }
import ./saved_record
import ../share/spelling
import ./standing { Outcome }
import ./state { State }

const only_a_manager = "Only the site manager can do that."

pub fn check_manager(rank: Int) {
  claim succeeds == roles.is_manager(rank)

  if not roles.is_manager(rank) { fail calls.forbidden(only_a_manager) }
}

pub fn own_driver_id(db: State, user: User) -> Text? { db.sign_ins.get(user.id) }

fn is_own(db: State, user_id: Str, driver_id: Str) -> Bool { db.sign_ins.get(user_id) == driver_id }

// Removing someone's sign-in doesn't make the record any less theirs.
fn was_ever_own(db: State, user_id: Str, driver_id: Str) -> Bool {
  is_own(db, user_id, driver_id) or db.former_sign_ins.has((user_id, driver_id))
}

// What staff do to a record. Nobody does any of these to their own, and is told `if_own` instead.
pub table Action | needs_manager: Bool | if_own: Str {
  edit_details   | false               | "You can't edit your own record. Ask another clerk."
  rate           | false               | "You can't rate your own visit. Ask another clerk."
  book_in        | false               | "You can't book yourself in. Ask another clerk."
  close          | false               | "You can't close your own arrival. Ask another clerk."
  decide         | true                | "You can't decide your own contest. Ask another manager."
  cancel         | true                | "You can't cancel a mark on your own record. Ask another manager."
  set_aside      | true                | "You can't set contests aside on your own record. Ask another manager."
}

// Returns why this person can't do that, or none if they can. Taking `Staff` is what keeps drivers
// from the actions that need no manager.
fn refusal(db: State, user_id: Str, rank: Int, action: Action, driver_id: Str) -> Str? {
  if action.needs_manager and not roles.is_manager(rank) { return only_a_manager }
  if was_ever_own(db, user_id, driver_id) { action.if_own } else { none }
}

// For a query, so that the page offers only what `check_may` would allow.
pub fn may(db: State, user: User, action: Action, driver_id: Str) -> Bool {
  refusal(db, user.id, user.role, action, driver_id) is none
}

pub fn check_may(db: State, tx: Tx, action: Action, driver_id: Str) {
  if refusal(db, tx.user_id, tx.role, action, driver_id) is some(reason) {
    fail calls.forbidden(reason)
  }
}

// Returns why this member of staff can't take back a rating, or none if they can. The list asks
// this too, so the page offers only what the server would allow.
pub fn take_back_refusal(
  db: State,
  user_id: Str,
  now: Moment,
  key: VisitKey,
  visit: OpenVisit,
) -> Str? {
  if visit.clerk_id != user_id { return "Only the clerk who rated a visit can take it back." }
  if now > visit.take_back_deadline() { return "A rating can only be taken back for ten minutes." }
  if key.1 != db.visits.count_under(key.0) {
    return "The driver has made a later visit, so this one stays."
  }

  if db.has_arrival_after(key) {
    return "The driver has been booked in since, so this one stays."
  }

  if db.contests.has(key) {
    return "The driver has contested this mark, so it's for the manager to decide."
  }

  if db.cancellations.has(key) { return "A manager has canceled this mark, and that's final." }

  // A clerk isn't told that it was ever contested.
  if db.set_aside.has(key) { return "This mark can no longer be taken back." }

  none
}

// ## Sign-ins

// A record's next sign-in reads what its driver wrote, and a clerk could send that to themselves.
// The words don't tell a clerk whether there's anything to read.
pub fn link_refusal(db: State, accounts: Members, rank: Int, driver_id: Str) -> Str? {
  if roles.is_manager(rank) or not db.has_had_sign_in_in_use(accounts, driver_id) { return none }
  "This record has had a sign-in before. Ask a manager to give it another."
}

// A clerk may only link an account that this change has invited, which has no name yet.
pub fn check_may_link(db: State, tx: Tx, account_id: Str, driver_id: Str) {
  if link_refusal(db, tx.members, tx.role, driver_id) is some(reason) {
    fail calls.forbidden(reason)
  }

  if db.sign_ins.has(account_id) {
    fail calls.invalid("That address belongs to another driver.", field: "email")
  }

  is_new = tx.members.get(account_id)?.invited == true and not db.names.has(account_id)
  if not (is_new or roles.is_manager(tx.role)) or account_id == tx.user_id {
    fail calls.forbidden(
      "That address already has an account. Ask a manager to link it. Nobody can link their own."
    )
  }
}

// A clerk can undo a mistyped invitation, but can't take a driver's place and use up their
// contests.
pub fn unlink_refusal(user_id: Str, rank: Int, account: Member) -> Str? {
  if account.id == user_id { return "You can't remove your own sign-in." }
  if account.invited or roles.is_manager(rank) { return none }
  "That sign-in is in use, so only the site manager can remove it."
}

// ## Accounts

pub fn may_manage(user_id: Str, rank: Int, account_id: Str) -> Bool {
  roles.is_manager(rank) and account_id != user_id
}

pub fn check_may_manage(tx: Tx, account_id: Str) {
  check_manager(tx.role)
  if not may_manage(tx.user_id, tx.role, account_id) {
    fail calls.forbidden("You can't change your own account.")
  }
}

// ## Records

// The right to read one driver's record. Only `open_record` makes one.
pub check OpenRecord {
  reader: Reader,
  pub readonly driver: Driver,
  pub readonly is_own: Bool,
  shows_clerks: Bool,
  pub readonly shows_words: Bool,
  pub readonly shows_strangers: Bool,
}

pub fn open_record(db: State, user: User, driver_id: Str) -> OpenRecord {
  // Staff can open any record, and a driver can open their own and no other.
  claim succeeds
    == (db.drivers.has(driver_id) and (user.role >= 1 or db.sign_ins.get(user.id) == driver_id))
  claim if succeeds { result.reader.owner == driver_id }

  // A driver isn't told which clerk rated them, or who booked them in or supervised them.
  claim if succeeds { result.shows_clerks == (user.role >= 1) }

  // What's written in a contest or a cancellation is for its driver and the managers.
  claim if succeeds {
    result.shows_words == (user.role >= 5 or db.sign_ins.get(user.id) == driver_id)
  }

  // What someone else wrote in the driver's place is only for the managers.
  claim if succeeds { result.shows_strangers == (user.role >= 5) }

  driver = db.drivers.get(driver_id) else fail no_such_record()
  is_theirs = is_own(db, user.id, driver_id)
  if not is_theirs and not roles.is_staff(user.role) { fail no_such_record() }
  OpenRecord {
    reader: private_rows.read_as(driver_id),
    driver,
    is_own: is_theirs,
    shows_clerks: roles.is_staff(user.role),
    shows_words: is_theirs or roles.is_manager(user.role),
    shows_strangers: roles.is_manager(user.role),
  }
}

pub fn record_to_contest(db: State, user: User, tx: Tx) -> OpenRecord {
  driver_id =
    db.sign_ins.get(tx.user_id) else fail calls.forbidden("Only a driver can contest a mark.")
  open_record(db, user, driver_id)
}

pub fn all_records(db: State, staff: Staff) -> List<OpenRecord> {
  db.drivers.all().keys().map(id => open_record(db, User.of_staff(staff), id))
}

// Someone else's record gets the same answer as one that doesn't exist.
fn no_such_record() -> calls.CallError { calls.not_found("That record wasn't found.") }

pub fn OpenRecord.driver_id(self) -> Str { @reader.owner }

pub fn OpenRecord.visit_count(self, db: State) -> Size { db.visits.count_under(@driver_id()) }

// `clerk_id` and `due` are none if the reader isn't told who rated it.
pub data OpenVisit { at: Moment, clerk_id: Text?, mark: Mark?, due: Handling? }

pub const take_back_time = 10m

pub fn OpenVisit.take_back_deadline(self) -> Moment { @at + take_back_time }

pub fn OpenRecord.visit(self, db: State, number: Int) -> OpenVisit? {
  claim if result is some(visit) { (visit.clerk_id is not none) == @shows_clerks }

  stored = try db.visits.get((@driver_id(), number))
  Visit { at, clerk_id, mark, due } = try stored.read(@reader)
  if not @shows_clerks { return OpenVisit { at, clerk_id: none, mark, due: none } }
  OpenVisit { at, clerk_id, mark, due }
}

// `position` is the visit's place in `outcomes`.
pub fn OpenRecord.visit_at(self, db: State, position: Size) -> OpenVisit {
  @visit(db, position + 1) else panic("a driver's visits are numbered with no gaps")
}

// A driver is given no `clerk_id` or `supervisor`.
pub data OpenArrival {
  at: Moment,
  plate: Text,
  points: Int,
  handling: Handling,
  clerk_id: Text?,
  supervisor: Text?,
}

// The arrival that the visit with this number was rated under, or is to be.
pub fn OpenRecord.arrival(self, db: State, number: Int) -> OpenArrival? {
  stored = try db.arrivals.get((@driver_id(), number))
  @opened(stored.read(@reader) else panic("an arrival is filed under its owner"))
}

pub fn OpenRecord.on_site(self, db: State) -> OpenArrival? { @arrival(db, @visit_count(db) + 1) }

// The row itself, for moving it when it's closed. It names people, so a driver is given none.
pub fn OpenRecord.saved_arrival(self, db: State, number: Int) -> Arrival? {
  claim if result is not none { @shows_clerks }

  if not @shows_clerks { return none }
  stored = try db.arrivals.get((@driver_id(), number))
  stored.read(@reader)
}

// A driver is given no `clerk_id` or `reason`.
pub data OpenClosing { arrival: OpenArrival, at: Moment, clerk_id: Text?, reason: Text? }

// `key` is that of one of this driver's closings.
pub fn OpenRecord.closing(self, db: State, key: ClosingKey) -> OpenClosing {
  stored = db.closings.get(key) else panic("its key has just been listed")
  closing = stored.read(@reader) else panic("a closing is filed under its owner")
  OpenClosing {
    arrival: @opened(closing.arrival),
    at: closing.at,
    clerk_id: if @shows_clerks { closing.clerk_id } else { none },
    reason: if @shows_clerks { Text(closing.reason) } else { none },
  }
}

// The driver's arrivals that were closed unrated, oldest first.
pub fn OpenRecord.closings(self, db: State) -> List<OpenClosing> {
  db.closings.all().under(@driver_id()).keys().map(key => @closing(db, key))
}

fn OpenRecord.opened(self, arrival: Arrival) -> OpenArrival {
  Arrival { at, clerk_id, plate, points, precaution } = arrival
  OpenArrival {
    at,
    plate,
    points,
    handling: precaution.handling(),
    clerk_id: if @shows_clerks { clerk_id } else { none },
    supervisor: if @shows_clerks and precaution is :supervised(name) { name } else { none },
  }
}

// How a contest stands, which anyone who can open the record may know. `verdict` is none while it's
// waiting.
pub data ContestStatus { at: Moment, verdict: Verdict? }

pub fn OpenRecord.contest_status(self, db: State, number: Int) -> ContestStatus? {
  contest = try @any_contest(db, number)
  ContestStatus { at: contest.at, verdict: contest.decision?.verdict }
}

// Returns none to a clerk, who isn't shown what was written, and to a driver if it wasn't theirs.
pub fn OpenRecord.contest(self, db: State, number: Int) -> Contest? {
  claim if result is some(contest) {
    @shows_words and (contest.stranger is none or @shows_strangers)
  }

  if not @shows_words { return none }
  contest = try @any_contest(db, number)
  if contest.stranger is none or @shows_strangers { contest } else { none }
}

// The contests of this mark that have been set aside, oldest first. Only a manager is given any.
pub fn OpenRecord.set_aside(self, db: State, number: Int) -> List<Contest> {
  claim result.is_empty() or @shows_strangers

  if not @shows_strangers { return [] }
  stored = db.set_aside.get((@driver_id(), number)) else return []
  stored.read(@reader) else panic("a contest is filed under its owner")
}

// Returns none to a clerk, who is only told that the mark was canceled.
pub fn OpenRecord.cancellation(self, db: State, number: Int) -> Cancellation? {
  claim if result is not none { @shows_words }

  if not @shows_words { return none }
  stored = try db.cancellations.get((@driver_id(), number))
  stored.read(@reader)
}

fn OpenRecord.any_contest(self, db: State, number: Int) -> Contest? {
  stored = try db.contests.get((@driver_id(), number))
  stored.read(@reader)
}

// What came of each of the driver's visits, oldest first.
pub fn OpenRecord.outcomes(self, db: State) -> List<Outcome> {
  spec id = @driver_id()
  claim if saved_record.is_in_order(db) { result == saved_record.history(db, id) }

  var found = List<Outcome>(), keys = spelling.Keys()
  for row in db.visits.all().under(@driver_id()) {
    invariant found.size + _rest.rows_left().size() == saved_record.visit_count(db, id)
    invariant if saved_record.is_in_order(db) {
      every key: VisitKey {
        _rest.rows_left().has(key)
          == (key.0 == id and key.1 > found.size and db.visits.row(key) is not none)
      }
    }

    invariant if saved_record.is_in_order(db) {
      every i, outcome in found { outcome == saved_record.outcome(db, id, i + 1) }
    }

    // The walk is in order, so the visit before this one has been passed, and this is the next.
    proof if saved_record.is_in_order(db) {
      spec number = row.key().1
      prove number > found.size
      prove number == 1 or db.visits.row((id, number - 1)) is not none
      prove number == 1 or not _rest.rows_left().has((id, number - 1))
      prove number == found.size + 1
    }

    found.push(row.read(stored => {
      visit = stored.read(@reader) else panic("a visit is filed under its owner")
      if visit.mark is none { return Outcome.clean }
      if db.cancellations.has(row.key()) { return visit.outcome(:canceled, edit keys) }
      visit.outcome(@contest_status(db, row.key().1)?.verdict, edit keys)
    }))

    prove if saved_record.is_in_order(db) {
      found.last() == saved_record.outcome(db, id, found.size)
    }
  }

  found
}
