// The site's policy, which everyone reads and a manager changes.
import calls { Edit }
import server/backend { Tx, User }
import ./access
import ./policy { Policy }
import ./state { State }

export query current(_user: User, db: State) -> Policy { db.policy }

// A mark keeps the name and the points that it was given with, so this rewrites nobody's record.
// allow(mass-assignment): a manager may set every part of a policy.
export mutation change(edit db: State, edit tx: Tx, policy: Edit<Policy>) -> Policy {
  access.check_manager(tx.role)
  changed = policy.over(db.policy)
  if changed.problem() is some(problem) { fail calls.invalid(problem) }
  db.policy = changed
  changed
}
