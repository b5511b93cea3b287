// Giving a driver a sign-in for their record, and taking one away.
import calls
import calls { Seen }
import server/backend { After, Staff, Tx, User }
import server/members
import server/members { Member }
import server/password_reset
import ./access
import ./account_mail
import ./people
import ./reading
import ./roles
import ./rows { VisitKey }
import ./saved_record
import ./state { database, State }
import ./strangers

// `is_invited` is true until they've chosen a password.
pub data SignIn { key driver_id: Text, email: Text, is_invited: Bool }

// `to_set_aside` is how many contests would be if it were removed as someone else's, and is none
// if the reader can't do that.
pub data ShownSignIn { sign_in: SignIn, is_disabled: Bool, may_remove: Bool, to_set_aside: Int? }

export query of_driver(staff: Staff, driver_id: Text) -> ShownSignIn? {
  db = database.state()
  record = reading.open_record(db, User.of_staff(staff), driver_id)
  member = try database.members().get(try db.account_of(driver_id))
  may_remove = access.unlink_refusal(staff.id, staff.role, member) is none
  ShownSignIn {
    sign_in: SignIn(driver_id, member),
    is_disabled: member.disabled,
    may_remove,
    to_set_aside: if may_remove and not member.invited {
      strangers.count_to_set_aside(db, User.of_staff(staff), record)
    } else {
      none
    },
  }
}

// Why the reader can't give a sign-in to this record, if it has none and they can't.
export query refusal_to_give(staff: Staff, driver_id: Text) -> Text? {
  db = database.state()
  if db.account_of(driver_id) is not none { return none }
  Text(try access.link_refusal(db, database.members(), staff.role, driver_id))
}

fn SignIn.new(driver_id: Str, member: Member) -> SignIn {
  SignIn { driver_id, email: member.name, is_invited: member.invited }
}

// Mails the driver a link to choose a password. Until they've used it, this sends a new one.
export mutation give(_: Staff, driver_id: Text, email: Text) -> After<Invitation, ()> {
  account_mail.check_can_send()
  After(Invitation { driver_id, email })
}

data Invitation { driver_id: Text, email: Text }

Invitation is backend.Change {
  fn save(self, staff: Staff, edit db: State, edit tx: Tx) {
    driver = reading.open_record(db, User.of_staff(staff), @driver_id).driver
    existing = tx.members.by_name(@email)
    if db.account_of(@driver_id) is some(account_id) {
      if existing?.id != account_id or existing?.invited != true {
        fail calls.invalid("{driver.name} already has a sign-in.")
      }

      _ = password_reset.invite(edit tx, @email, members.as_staff(staff), database)
    } else {
      member =
        existing else password_reset.invite(edit tx, @email, members.as_staff(staff), database)
      access.check_may_link(db, tx, member.id, @driver_id)
      db.sign_ins.insert(member.id, @driver_id)
      if existing is none { db.names.put(member.id, driver.name) }
    }
  }
}

// Whose a sign-in was. `told` is how many contests the manager was told would be set aside.
pub type Holder = driver | someone_else(told: Int)

// The record stays. So does an account that has been used, made staff or disabled, but it no longer
// opens the record. An invitation needs no `holder`, since it can't have raised a contest.
export mutation remove(
  staff: Staff,
  edit db: State,
  edit tx: Tx,
  seen: Seen<SignIn>,
  holder: Holder?,
) {
  // Nobody's standing changes, whosever it was.
  claim saved_record.keeps_every_standing(old db, db)

  claim if holder is not some(:someone_else(_)) {
    db.contests.contents() == (old db).contests.contents()
  }

  // No contest of a stranger's is left to stand in the driver's way, or to be shown as theirs.
  claim if succeeds
      and holder is some(:someone_else(_))
      and (old db).account_of(seen.value.driver_id) is some(account)
      and (old tx).members.get(account)?.invited == false {
    every key: VisitKey {
      if key.0 == seen.value.driver_id and saved_record.is_from_sign_in(old db, key) {
        saved_record.contest_at(db, key) is not some(left)
          or (left.is_canceled() and left.stranger is not none)
      }
    }
  }

  driver_id = seen.value.driver_id
  account_id = db.account_of(driver_id) else return
  member = tx.members.get(account_id) else panic("a sign-in goes when its account does")
  seen.check_unchanged(SignIn(driver_id, member))
  if access.unlink_refusal(tx.user_id, tx.role, member) is some(reason) {
    fail calls.forbidden(reason)
  }

  if not member.invited {
    whose = holder else fail calls.invalid("Say whether it was the driver's own or someone else's.")
    if whose is :someone_else(told) {
      record = reading.open_record(db, User.of_staff(staff), driver_id)
      strangers.set_aside(edit db, tx, record, member.name, told)
    }
  }

  db.remove_sign_in(account_id, tx.now, is_in_use: not member.invited)
  if member.invited and not member.disabled and not roles.is_staff(member.role) {
    people.remove_invited(staff, edit db, edit tx, account_id)
  }
}
