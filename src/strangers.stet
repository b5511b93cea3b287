// What becomes of the contests that came through a sign-in which was someone else's.
import calls
import server/backend { Tx }
import server/private_rows { Private }
import ./access
import ./access { OpenRecord }
import ./rows { Contest, Stranger }
import ./state { State }

// The contests that the record's sign-in has raised since it was last linked, with their visits.
fn raised(db: State, record: OpenRecord) -> List<(Int, Contest)> {
  db.contests.all().under(record.driver_id()).keys().filter_map(key => {
    contest = try record.contest(db, key.1)
    if db.came_through_sign_in(key.0, contest) { some((key.1, contest)) } else { none }
  })
}

// How many contests would be set aside, or none if this user couldn't do that.
pub fn count_to_set_aside(db: State, user_id: Str, rank: Int, record: OpenRecord) -> Int? {
  contests = raised(db, record)
  is_refused = access.set_aside_refusal(db, user_id, rank, record.driver_id()) is not none
  if is_refused and not contests.is_empty() { return none }
  contests.count(((_, contest)) => not contest.is_canceled())
}

// Call this before removing the sign-in. `told` is how many contests the manager was told would go.
pub fn set_aside(edit db: State, tx: Tx, record: OpenRecord, email: Text, told: Int) {
  driver_id = record.driver_id()
  contests = raised(db, record)
  if access.set_aside_refusal(db, tx.user_id, tx.role, driver_id) is some(reason)
      and not contests.is_empty() {
    fail calls.forbidden(reason)
  }

  if contests.count(((_, contest)) => not contest.is_canceled()) != told {
    fail calls.invalid("The number of contests to set aside has changed. Look again.")
  }

  stranger = Stranger { email, manager_id: tx.user_id, at: tx.now }
  for (visit, contest) in contests {
    key = (Text(driver_id), visit)
    theirs = Contest { ..contest, stranger }
    if contest.is_canceled() {
      db.contests.put(key, Private(driver_id, theirs))
    } else {
      db.set_aside.put(key, Private(driver_id, record.set_aside(db, visit) + [theirs]))
      db.contests.remove(key)
    }
  }
}
