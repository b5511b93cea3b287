// What becomes of the contests that came through a sign-in which was someone else's.
import calls
import server/backend { Tx, User }
import server/private_rows { Private }
import ./access
import ./reading { OpenRecord }
import ./rows { Contest, Stranger, VisitKey }
import ./saved_record
import ./state { State }
import ./who

// How many contests would be set aside, or none if this manager couldn't do that.
pub fn count_to_set_aside(db: State, user: User, record: OpenRecord) -> Int? {
  driver_id = record.driver_id()
  raised = db.contests.all()
    .under(driver_id)
    .keys()
    .filter_map(key => record.contest(db, key.1))
    .filter(contest => db.came_through_sign_in(driver_id, contest))
  if not raised.is_empty() and not access.may(db, user, :set_aside, driver_id) { return none }
  raised.count(contest => not contest.is_canceled())
}

// Call this before removing the sign-in. `told` is how many contests the manager was told would go.
pub fn set_aside(edit db: State, tx: Tx, record: OpenRecord, email: Text, told: Int) {
  spec id = record.driver_id()
  spec finding = Stranger { email, manager_id: tx.user_id, at: tx.now }
  spec may_judge = who.is_manager(tx.role) and not who.was_ever_the_driver(old db, tx.user_id, id)

  // A manager has opened it, so no contest is hidden.
  require record.shows.words and record.shows.strangers
  claim only_contests_differ(old db, db)
  claim saved_record.keeps_every_standing(old db, db)
  claim if succeeds {
    every key: VisitKey {
      if key.0 == id and saved_record.is_from_sign_in(old db, key) {
        may_judge and is_put_down_to(finding, old db, db, key)
      } else {
        is_untouched(old db, db, key)
      }
    }
  }

  stranger = Stranger { email, manager_id: tx.user_id, at: tx.now }
  keys = db.contests.all().under(record.driver_id()).keys()
  var count = 0
  for done, key in keys {
    invariant only_contests_differ(old db, db)
    invariant every other: VisitKey {
      if keys[..done].has(other) and saved_record.is_from_sign_in(old db, other) {
        may_judge and is_put_down_to(finding, old db, db, other)
      } else {
        is_untouched(old db, db, other)
      }
    }

    contest = record.contest(db, key.1) else continue
    if not db.came_through_sign_in(key.0, contest) { continue }

    access.check_may(db, tx, :set_aside, key.0)
    theirs = Contest { ..contest, stranger }
    if contest.is_canceled() {
      db.contests.put(key, Private(key.0, theirs))
    } else {
      db.set_aside.put(key, Private(key.0, record.set_aside(db, key.1) + [theirs]))
      db.contests.remove(key)
      count += 1
    }
  }

  if count != told {
    fail calls.invalid("The number of contests to set aside has changed. Look again.")
  }
}

// Whether the contest is kept whole under the stranger's address. It's set aside unless it's
// canceled.
pub spec fn is_put_down_to(stranger: Stranger, before: State, after: State, key: VisitKey) -> Bool {
  contest = saved_record.contest_at(before, key) else return false
  theirs = Contest { ..contest, stranger }
  if contest.decision?.verdict is some(:canceled) {
    saved_record.contest_at(after, key) == theirs
      and identical(after.set_aside.row(key), before.set_aside.row(key))
  } else {
    after.contests.row(key) is none
      and saved_record.set_aside(after, key) == saved_record.set_aside(before, key) + [theirs]
  }
}

pub spec fn is_untouched(before: State, after: State, key: VisitKey) -> Bool {
  identical(after.contests.row(key), before.contests.row(key))
    and identical(after.set_aside.row(key), before.set_aside.row(key))
}

pub spec fn only_contests_differ(before: State, after: State) -> Bool {
  identical(after, State { ..before, contests: after.contests, set_aside: after.set_aside })
}
