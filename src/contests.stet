// A driver contests a mark.
import calls
import server/backend { Tx, User }
import server/private_rows { Private }
import ./access
import ./rows { Contest, Reason }
import ./state { State }

// The visit is one of the caller's own.
export mutation raise(user: User, edit db: State, edit tx: Tx, visit: Int, reason: Reason) {
  record = access.record_to_contest(db, user, tx)
  if record.visit(db, visit)?.mark is none { fail calls.not_found("That visit has no mark.") }

  key = (Text(record.driver_id()), visit)
  if db.contests.has(key) {
    fail calls.invalid("You've already contested this mark, and each can be contested only once.")
  }

  db.contests.insert(key, Private(key.0, Contest { at: tx.now, reason }))
}
