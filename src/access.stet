// Who may see and do what. Queries and mutations ask these functions, and don't test the user
// themselves, beyond taking `Staff`. reading.stet gives them the rows that they may see.
import calls
import server/backend { Tx, User }
import server/members { Member, Members }
import ./reading { OpenVisit }
import ./roles
import ./rows { VisitKey }
import ./state { State }
import ./who

const only_a_manager = "Only the site manager can do that."

pub fn check_manager(rank: Int) {
  claim succeeds == roles.is_manager(rank)

  if not roles.is_manager(rank) { fail calls.forbidden(only_a_manager) }
}

// ## Seeing a record

pub fn own_driver_id(db: State, user: User) -> Text? { db.sign_ins.get(user.id) }

pub fn is_own(db: State, user_id: Str, driver_id: Str) -> Bool {
  db.sign_ins.get(user_id) == driver_id
}

// The parts of a record that not all of its readers are shown.
pub data Visibility {
  // Who rated, booked, supervised or closed anything, why an arrival was closed, and what was due
  // at a visit that wasn't booked in.
  staff_details: Bool,
  // What's written in a contest or a cancellation, and by which manager.
  words: Bool,
  // The contests that someone else raised in the driver's place.
  strangers: Bool,
}

// Returns none if they may see nothing of this record.
pub fn visibility(db: State, user: User, driver_id: Str) -> Visibility? {
  // Staff can open any record, and a driver can open their own and no other.
  claim (result is not none)
    == (who.is_staff(user.role) or who.is_the_driver(db, user.id, driver_id))

  // A driver isn't told which clerk rated them, or who booked them in or supervised them.
  claim if result is some(shows) { shows.staff_details == who.is_staff(user.role) }

  // What's written in a contest or a cancellation is for its driver and the managers.
  claim if result is some(shows) {
    shows.words == (who.is_manager(user.role) or who.is_the_driver(db, user.id, driver_id))
  }

  // What someone else wrote in the driver's place is only for the managers.
  claim if result is some(shows) { shows.strangers == who.is_manager(user.role) }

  is_theirs = is_own(db, user.id, driver_id)
  if not is_theirs and not roles.is_staff(user.role) { return none }
  Visibility {
    staff_details: roles.is_staff(user.role),
    words: is_theirs or roles.is_manager(user.role),
    strangers: roles.is_manager(user.role),
  }
}

// ## Acting on a record

// Removing someone's sign-in doesn't make the record any less theirs.
fn was_ever_own(db: State, user_id: Str, driver_id: Str) -> Bool {
  is_own(db, user_id, driver_id) or db.former_sign_ins.has((user_id, driver_id))
}

// What staff do to a record. Nobody does any of these to their own, and is told `if_own` instead.
pub table Action | needs_manager: Bool | if_own: Str {
  edit_details   | false               | "You can't edit your own record. Ask another clerk."
  rate           | false               | "You can't rate your own visit. Ask another clerk."
  book_in        | false               | "You can't book yourself in. Ask another clerk."
  close          | false               | "You can't close your own arrival. Ask another clerk."
  decide         | true                | "You can't decide your own contest. Ask another manager."
  cancel         | true                | "You can't cancel a mark on your own record. Ask another manager."
  set_aside      | true                | "You can't set contests aside on your own record. Ask another manager."
}

// Returns why this person can't do that, or none if they can. Taking `Staff` is what keeps drivers
// from the actions that need no manager.
fn refusal(db: State, user_id: Str, rank: Int, action: Action, driver_id: Str) -> Str? {
  if action.needs_manager and not roles.is_manager(rank) { return only_a_manager }
  if was_ever_own(db, user_id, driver_id) { action.if_own } else { none }
}

// For a query, so that the page offers only what `check_may` would allow.
pub fn may(db: State, user: User, action: Action, driver_id: Str) -> Bool {
  refusal(db, user.id, user.role, action, driver_id) is none
}

pub fn check_may(db: State, tx: Tx, action: Action, driver_id: Str) {
  if refusal(db, tx.user_id, tx.role, action, driver_id) is some(reason) {
    fail calls.forbidden(reason)
  }
}

pub fn driver_who_contests(db: State, tx: Tx) -> Text {
  db.sign_ins.get(tx.user_id) else fail calls.forbidden("Only a driver can contest a mark.")
}

pub const take_back_time = 10m

pub fn take_back_deadline(visit: OpenVisit) -> Moment { visit.at + take_back_time }

// Returns why this member of staff can't take back a rating, or none if they can. The list asks
// this too, so the page offers only what the server would allow.
pub fn take_back_refusal(
  db: State,
  user_id: Str,
  now: Moment,
  key: VisitKey,
  visit: OpenVisit,
) -> Str? {
  if visit.clerk_id != user_id { return "Only the clerk who rated a visit can take it back." }
  if now > take_back_deadline(visit) { return "A rating can only be taken back for ten minutes." }
  if key.1 != db.visits.count_under(key.0) {
    return "The driver has made a later visit, so this one stays."
  }

  if db.has_arrival_after(key) {
    return "The driver has been booked in since, so this one stays."
  }

  if db.contests.has(key) {
    return "The driver has contested this mark, so it's for the manager to decide."
  }

  if db.cancellations.has(key) { return "A manager has canceled this mark, and that's final." }

  // A clerk isn't told that it was ever contested.
  if db.set_aside.has(key) { return "This mark can no longer be taken back." }

  none
}

// ## Sign-ins

// A record's next sign-in reads what its driver wrote, and a clerk could send that to themselves.
// The words don't tell a clerk whether there's anything to read.
pub fn link_refusal(db: State, accounts: Members, rank: Int, driver_id: Str) -> Str? {
  if roles.is_manager(rank) or not db.has_had_sign_in_in_use(accounts, driver_id) { return none }
  "This record has had a sign-in before. Ask a manager to give it another."
}

// A clerk may only link an account that this change has invited, which has no name yet.
pub fn check_may_link(db: State, tx: Tx, account_id: Str, driver_id: Str) {
  if link_refusal(db, tx.members, tx.role, driver_id) is some(reason) {
    fail calls.forbidden(reason)
  }

  if db.sign_ins.has(account_id) {
    fail calls.invalid("That address belongs to another driver.", field: "email")
  }

  is_new = tx.members.get(account_id)?.invited == true and not db.names.has(account_id)
  if not (is_new or roles.is_manager(tx.role)) or account_id == tx.user_id {
    fail calls.forbidden(
      "That address already has an account. Ask a manager to link it. Nobody can link their own."
    )
  }
}

// A clerk can undo a mistyped invitation, but can't take a driver's place and use up their
// contests.
pub fn unlink_refusal(user_id: Str, rank: Int, account: Member) -> Str? {
  if account.id == user_id { return "You can't remove your own sign-in." }
  if account.invited or roles.is_manager(rank) { return none }
  "That sign-in is in use, so only the site manager can remove it."
}

// ## Accounts

pub fn may_manage(user_id: Str, rank: Int, account_id: Str) -> Bool {
  roles.is_manager(rank) and account_id != user_id
}

pub fn check_may_manage(tx: Tx, account_id: Str) {
  check_manager(tx.role)
  if not may_manage(tx.user_id, tx.role, account_id) {
    fail calls.forbidden("You can't change your own account.")
  }
}
