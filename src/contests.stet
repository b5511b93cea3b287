// A driver contests a mark, and a manager upholds or cancels it.
import calls
import server/backend { Staff, Tx, User }
import server/private_rows { Private }
import ./access
import ./rows { Contest, Decision, Note, Reason, Verdict }
import ./state { State }

// The visit is one of the caller's own.
export mutation raise(user: User, edit db: State, edit tx: Tx, visit: Int, reason: Reason) {
  record = access.record_to_contest(db, user, tx)
  if record.visit(db, visit)?.mark is none { fail calls.not_found("That visit has no mark.") }

  key = (Text(record.driver_id()), visit)
  if db.contests.has(key) {
    fail calls.invalid("You've already contested this mark, and each can be contested only once.")
  }

  db.contests.insert(key, Private(key.0, Contest { at: tx.now, reason }))
}

// A contest can't change until it's decided, so the manager has seen all that there is to see.
export mutation decide(
  staff: Staff,
  edit db: State,
  edit tx: Tx,
  driver_id: Text,
  visit: Int,
  verdict: Verdict,
  reply: Note,
) {
  access.check_may_decide(db, tx, driver_id)
  record = access.open_record(db, User.of_staff(staff), driver_id)
  var contest =
    record.contest(db, visit) else fail calls.not_found("That mark hasn't been contested.")
  if contest.decision is some(earlier) {
    fail calls.invalid("This mark has already been {earlier.verdict.name}, and that's final.")
  }

  if verdict is :upheld and reply.is_blank() {
    fail calls.invalid("Tell the driver why the mark stands.", field: "reply")
  }

  contest.decision = Decision { verdict, reply, manager_id: tx.user_id, at: tx.now }
  db.contests.put((driver_id, visit), Private(driver_id, contest))
}
